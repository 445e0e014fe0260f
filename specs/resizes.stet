// Says what a resize does to a worker's blocks.

part of forkheap

// The worker has the resized block in place of the old one, and its other blocks are as they were.
spec fn replaces_block(
  before: Machine,
  after: Machine,
  space: SpaceId,
  block: Block,
  resized: Block,
) -> Bool {
  after.is_sound()
    and keeps_workers(before, after, space)
    and keeps_others(before, after, space)
    and swaps_block(before, after, space, block, resized)
    and (every other: Block {
      if before.has_block(space, other) and other.address != block.address {
        keeps_bytes(before, after, space, other)
      }
    })
    and every at in 0..resized.size {
      after.byte_at(space, resized.address + at)
        == if at < block.size { before.byte_at(space, block.address + at) } else { 0 }
    }
}

// The same, for the blocks and their usages, and not their bytes.
spec fn swaps_block(
  before: Machine,
  after: Machine,
  space: SpaceId,
  block: Block,
  resized: Block,
) -> Bool {
  after.has_block(space, resized)
    and (every other: Block {
      (before.has_block(space, other) and other.address != block.address)
        == (after.has_block(space, other) and other.address != resized.address)
    })
    and (every other: Block, usage: Usage {
      if before.has_block(space, other)
          and after.has_block(space, other)
          and before.is_for(space, other, usage) {
        after.is_for(space, other, usage)
      }
    })
    and every usage: Usage {
      if before.is_for(space, block, usage) { after.is_for(space, resized, usage) }
    }
}

// The same, in terms of pages, for a block that stays where it is.
spec fn resizes_pieces(
  before: Machine,
  after: Machine,
  space: SpaceId,
  block: Block,
  resized: Block,
) -> Bool {
  resized.address == block.address
    and after.state(space, block.first_page()).blocks().overflow == resized.overflow()
    and every page: Page {
      resizes_piece(
        before.state(space, page).blocks(),
        after.state(space, page).blocks(),
        block,
        resized,
        page,
      )
    }
}

spec fn resizes_piece(
  before: Layout,
  after: Layout,
  block: Block,
  resized: Block,
  page: Page,
) -> Bool {
  opaque
  is_first = page == block.first_page()
  layout.moves_end(before, after, block.from(page), block.to(page), resized.to(page), is_first)
    and (is_first
      or after.overflow == before.overflow
      or identical(before, Layout.blank())
      or identical(after, Layout.blank()))
}

spec fn Block.overflow(self) -> Int { max(@length() - granules_per_page, 0) }

spec fn Machine.first_usage(self, space: SpaceId, block: Block) -> Usage {
  @state(space, block.first_page()).blocks().usage_at(block.from(block.first_page()))
}

// A block's bytes have gone to the start of another, and it has been freed.
spec fn moves_bytes(
  before: Machine,
  after: Machine,
  space: SpaceId,
  block: Block,
  moved: Block,
) -> Bool {
  after.is_sound()
    and keeps_workers(before, after, space)
    and keeps_others(before, after, space)
    and after.copies(space) == before.copies(space)
    and keeps_usages(after, before, space)
    and (every other: Block {
      after.has_block(space, other)
        == (before.has_block(space, other) and other.address != block.address)
    })
    and (every other: Block {
      if after.has_block(space, other) and other.address != moved.address {
        keeps_bytes(before, after, space, other)
      }
    })
    and every at in 0..moved.size {
      after.byte_at(space, moved.address + at) == before.byte_at(
        space,
        if at < block.size { block.address + at } else { moved.address + at },
      )
    }
}

// The block's piece on its last page has the larger one's end, and zeros in the added bytes.
spec fn grows_last_piece(
  before: Machine,
  after: Machine,
  space: SpaceId,
  block: Block,
  larger: Block,
) -> Bool {
  last = block.last_page()
  was = before.state(space, last)
  now = after.state(space, last)
  changes_pages(before, after, space, last, last + 1)
    and leaves_others_alone(before.memory, after.memory, space)
    and now.is_sound()
    and now.is_in_use()
    and now.blocks().overflow == was.blocks().overflow
    and resizes_piece(was.blocks(), now.blocks(), block, larger, last)
    and has_zeroed(
      before,
      after,
      space,
      block.address + block.size,
      min(larger.end(), (last + 1) * page_size),
    )
}

// The block has a new page for each one that it reaches after the one that was its last.
spec fn adds_later_pages(
  before: Machine,
  after: Machine,
  space: SpaceId,
  larger: Block,
  last: Page,
  usage: Usage,
) -> Bool {
  changes_pages(before, after, space, last + 1, larger.last_page() + 1)
    and leaves_others_alone(before.memory, after.memory, space)
    and after.copies(space) == before.copies(space)
    and (every page in last + 1..larger.last_page() + 1 {
      after.state(space, page).is_new_page_of(larger, page, usage)
    })
    and every at: Int { after.byte_at(space, at) == before.byte_at(space, at) }
}

// The block still has all of its pieces, but already has the smaller one's overflow.
spec fn Machine.can_free_end(self, space: SpaceId, block: Block, smaller: Block) -> Bool {
  @has_sound_pages()
    and block.address % granule_size == 0
    and block.has_shape()
    and smaller.address == block.address
    and smaller.size <= block.size
    and @state(space, block.first_page()).blocks().overflow == smaller.overflow()
    and every page: Page {
      if block.is_on(page) { @has_piece(space, block, page) }
    }
}

// This many of the block's bytes have been freed from the smaller one's end on, a page at a time.
spec fn has_freed_end(
  before: Machine,
  after: Machine,
  space: SpaceId,
  block: Block,
  smaller: Block,
  done: Int,
) -> Bool {
  cut = smaller.end()
  0 <= done <= block.end() - cut
    and (done == 0 or cut + done == block.end() or (cut + done) % page_size == 0)
    and after.has_sound_pages()
    and only_lets_go(before, after, space)
    and changes_pages(before, after, space, cut / page_size, page_after(cut, done))
    and after.state(space, block.first_page()).blocks().overflow == smaller.overflow()
    and every page: Page {
      if cut / page_size <= page < page_after(cut, done) {
        resizes_piece(
          before.state(space, page).blocks(),
          after.state(space, page).blocks(),
          block,
          smaller,
          page,
        )
      }
    }
}

// Nothing but a page's overflow has changed.
spec fn changes_overflow(before: Machine, after: Machine, space: SpaceId, page: Page) -> Bool {
  changes_only(before, after, space, page)
    and identical(after.memory, before.memory)
    and after.state(space, page).is_sound()
    and after.state(space, page).is_in_use()
    and layout.has_same_pieces(
      before.state(space, page).blocks(),
      after.state(space, page).blocks(),
    )
}

// At this size, the block would be clear of the worker's other blocks, and within its capacity. It
// would lie on one page or start one, and any further page that it reached would be unused.
spec fn Machine.blocks_leave_room(self, space: SpaceId, block: Block, size: Size) -> Bool {
  larger = Block { ..block, size }
  larger.has_shape()
    and larger.end() <= @capacity(space) * page_size
    and (every other: Block {
      if @has_block(space, other) and other.address != block.address { other.is_apart_from(larger) }
    })
    and every other: Block, page: Page {
      if @has_block(space, other) and other.is_on(page) and larger.is_on(page) { block.is_on(page) }
    }
}

// This is the same room as the books record it, in the layout of the block's last page and the list
// of unused pages.
spec fn Machine.books_list_room(self, space: SpaceId, block: Block, larger: Block) -> Bool {
  last = block.last_page()
  larger.has_shape()
    and @state(space, last).blocks().used.is_hole(block.to(last), larger.to(last))
    and every page: Page {
      if last < page <= larger.last_page() { @state(space, page).is_listed_unused }
    }
}

// A block lies on one page, or starts at the start of one.
spec fn Block.has_shape(self) -> Bool { @address % page_size == 0 or @last_page() == @first_page() }

// The worker's bytes are as they were, except that these are zero.
spec fn has_zeroed(before: Machine, after: Machine, space: SpaceId, from: Int, to: Int) -> Bool {
  every at: Int {
    after.byte_at(space, at) == if from <= at < to { 0 } else { before.byte_at(space, at) }
  }
}

// The worker's list has gained no copy, or just one, which has this cause.
spec fn copies_at_most_one(before: Machine, after: Machine, space: SpaceId, cause: Cause) -> Bool {
  after.copies(space) == before.copies(space) or any page: Page {
    before.state(space, page).is_shared and reports_copy(before, after, space, page, cause)
  }
}
