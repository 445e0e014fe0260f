// Says which blocks a worker has, and what's in them.

part of forkheap

// Like check_block, this looks only at the block's first page.
spec fn Machine.has_block(self, space: SpaceId, block: Block) -> Bool {
  opaque
  block.address % granule_size == 0
    and @state(space, block.first_page())
      .blocks()
      .has_block(block.from(block.first_page()), block.length())
}

// Each of the block's pieces has this usage.
spec fn Machine.is_for(self, space: SpaceId, block: Block, usage: Usage) -> Bool {
  opaque
  every page: Page {
    if block.is_on(page) {
      @state(space, page).blocks().usage_at(block.from(page)) == usage
    }
  }
}

spec fn Machine.has_sound_blocks(self, space: SpaceId) -> Bool {
  @has_complete_blocks(space) and @has_no_stray_piece(space)
}

// Each piece belongs to a block, so no room is ever lost.
spec fn Machine.has_no_stray_piece(self, space: SpaceId) -> Bool {
  opaque
  every page: Page, from: Granule, to: Length, is_first: Bool {
    if @state(space, page).blocks().has_piece(from, to, is_first) {
      any block: Block {
        @has_block(space, block) and block.is_on(page) and block.from(page) == from
      }
    }
  }
}

// Each block has a piece on every page that it covers.
spec fn Machine.has_complete_blocks(self, space: SpaceId) -> Bool {
  opaque
  every block: Block, page: Page {
    if @has_block(space, block) and block.is_on(page) { @has_piece(space, block, page) }
  }
}

spec fn Machine.has_piece(self, space: SpaceId, block: Block, page: Page) -> Bool {
  @state(space, page)
    .blocks()
    .has_piece(block.from(page), block.to(page), page == block.first_page())
}

// The number of granules that the block takes.
spec fn Block.length(self) -> Int { max((@size + granule_size - 1) / granule_size, 1) }

// The address after those granules.
pub spec fn Block.end(self) -> Int { @address + @length() * granule_size }

pub spec fn Block.is_apart_from(self, other: Block) -> Bool {
  @end() <= other.address or other.end() <= @address
}

spec fn Block.first_page(self) -> Page { @address / page_size }

spec fn Block.last_page(self) -> Page { (@end() - 1) / page_size }

spec fn Block.is_on(self, page: Page) -> Bool {
  @first_page() <= page and page * page_size < @end()
}

// These are the ends of the block's piece on a page, in granules.
spec fn Block.from(self, page: Page) -> Int {
  max(@address / granule_size - page * granules_per_page, 0)
}

spec fn Block.to(self, page: Page) -> Int {
  min(@address / granule_size + @length() - page * granules_per_page, granules_per_page)
}

spec fn has_same_blocks(before: Machine, from: SpaceId, after: Machine, to: SpaceId) -> Bool {
  (every block: Block { after.has_block(to, block) == before.has_block(from, block) })
    and every block: Block, usage: Usage {
      after.is_for(to, block, usage) == before.is_for(from, block, usage)
    }
}

// Each block that the worker has in the first has the same usage in the second.
spec fn keeps_usages(fewer: Machine, more: Machine, space: SpaceId) -> Bool {
  every block: Block, usage: Usage {
    if fewer.has_block(space, block) {
      more.is_for(space, block, usage) == fewer.is_for(space, block, usage)
    }
  }
}

spec fn keeps_others(before: Machine, after: Machine, space: SpaceId) -> Bool {
  leaves_others_alone(before.memory, after.memory, space) and every other: SpaceId {
    other == space or has_same_blocks(before, other, after, other)
  }
}

// No block has an address on an unused page, so the 0 for one is never read.
spec fn Machine.byte_at(self, space: SpaceId, address: Int) -> u8 {
  opaque
  page = Page.of(address / page_size) else return 0
  @memory.contents(space, page).get(address % page_size) else 0
}

spec fn Machine.bytes_of(self, space: SpaceId, block: Block) -> [u8] {
  opaque

  claim result.size == block.size
  claim every at in 0..block.size { result[at] == @byte_at(space, block.address + at) }

  range_list(0, block.size).map(at => @byte_at(space, block.address + at))
}

// The worker's bytes are as they were, except that this many have been written at the address.
spec fn has_written(
  before: Machine,
  after: Machine,
  space: SpaceId,
  address: Int,
  bytes: [u8],
  count: Int,
) -> Bool {
  count <= bytes.size and every at: Int {
    after.byte_at(space, at)
      == if address <= at < address + count {
        bytes[at - address]
      } else {
        before.byte_at(space, at)
      }
  }
}

// Lists a copy for each shared page that these addresses are on.
spec fn Machine.copies_for(
  self,
  space: SpaceId,
  address: Int,
  size: Int,
  cause: Cause,
) -> [PageCopy] {
  @copies_of_pages(space, address / page_size, page_after(address, size), cause)
}

spec fn Machine.copies_of_pages(
  self,
  space: SpaceId,
  from: Int,
  to: Int,
  cause: Cause,
) -> [PageCopy] {
  decreases max(to - from, 0)

  if to <= from { return [] }
  page = Page.of(to - 1) else return []
  state = @state(space, page)
  earlier = @copies_of_pages(space, from, to - 1, cause)
  if state.is_shared {
    earlier + [PageCopy { page, usage: state.blocks().usage(), cause }]
  } else {
    earlier
  }
}

spec fn page_after(address: Int, size: Int) -> Int {
  if size == 0 { address / page_size } else { (address + size - 1) / page_size + 1 }
}

// The worker has the same blocks in both, except that it only has this one in the second.
spec fn lacks_block(fewer: Machine, more: Machine, space: SpaceId, block: Block) -> Bool {
  more.has_block(space, block) and every page: Page {
    if block.is_on(page) {
      lacks_piece_of(fewer.state(space, page), more.state(space, page), block, page)
    } else {
      identical(fewer.state(space, page).blocks(), more.state(space, page).blocks())
    }
  }
}

spec fn lacks_piece_of(fewer: PageState, more: PageState, block: Block, page: Page) -> Bool {
  lacks_piece_or_page(
    fewer.blocks(),
    more.blocks(),
    block.from(page),
    block.to(page),
    page == block.first_page(),
  )
}

// This is layout.lacks_piece, except that a page which has lost its last piece may be unused, and
// so have a blank layout.
spec fn lacks_piece_or_page(
  fewer: Layout,
  more: Layout,
  from: Int,
  to: Int,
  is_first: Bool,
) -> Bool {
  opaque
  layout.lacks_piece(fewer, more, from, to, is_first)
    or (identical(fewer, Layout.blank())
      and more.has_piece(from, to, is_first)
      and every start: Granule, end: Length, first: Bool {
        start == from or not more.has_piece(start, end, first)
      })
}

spec fn keeps_bytes(before: Machine, after: Machine, space: SpaceId, block: Block) -> Bool {
  every at in block.address..block.address + block.size {
    after.byte_at(space, at) == before.byte_at(space, at)
  }
}

// The worker has gained a block of zeros, and its other blocks are as they were.
spec fn adds_block(before: Machine, after: Machine, space: SpaceId, block: Block) -> Bool {
  after.is_sound()
    and keeps_workers(before, after, space)
    and keeps_others(before, after, space)
    and keeps_usages(before, after, space)
    and after.has_block(space, block)
    and (every at in block.address..block.end() { after.byte_at(space, at) == 0 })
    and (every other: Block {
      before.has_block(space, other)
        == (after.has_block(space, other) and other.address != block.address)
    })
    and every other: Block {
      if before.has_block(space, other) {
        block.is_apart_from(other) and keeps_bytes(before, after, space, other)
      }
    }
}

// The same, in terms of pages.
spec fn adds_pieces(before: Machine, after: Machine, space: SpaceId, block: Block) -> Bool {
  after.has_sound_pages()
    and keeps_workers(before, after, space)
    and leaves_others_alone(before.memory, after.memory, space)
    and (every other: SpaceId, page: Page {
      other == space or keeps_blocks(before.state(other, page), after.state(other, page))
    })
    and lacks_block(before, after, space, block)
    and every at: Int {
      after.byte_at(space, at)
        == if block.address <= at < block.end() { 0 } else { before.byte_at(space, at) }
    }
}
