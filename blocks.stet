// Says which blocks a worker has, and what's in them. It's only for proofs.

part of forkheap

// Like check_block, this looks only at the block's first page.
spec fn Machine.has_block(self, space: SpaceId, block: Block) -> Bool {
  opaque
  block.address % granule_size == 0
    and @state(space, block.first_page())
      .blocks()
      .has_block(block.from(block.first_page()), block.length())
}

// Each block has a piece on every page that it covers.
spec fn Machine.has_complete_blocks(self, space: SpaceId) -> Bool {
  opaque
  every block: Block, page: Page {
    if @has_block(space, block) and block.is_on(page) { @has_piece(space, block, page) }
  }
}

spec fn Machine.has_piece(self, space: SpaceId, block: Block, page: Page) -> Bool {
  @state(space, page)
    .blocks()
    .has_piece(block.from(page), block.to(page), page == block.first_page())
}

// The number of granules that the block takes.
spec fn Block.length(self) -> Int { max((@size + granule_size - 1) / granule_size, 1) }

// The address after those granules.
pub spec fn Block.end(self) -> Int { @address + @length() * granule_size }

pub spec fn Block.is_apart_from(self, other: Block) -> Bool {
  @end() <= other.address or other.end() <= @address
}

spec fn Block.first_page(self) -> Page { @address / page_size }

spec fn Block.is_on(self, page: Page) -> Bool {
  @first_page() <= page and page * page_size < @end()
}

// These are the ends of the block's piece on a page, in granules.
spec fn Block.from(self, page: Page) -> Int {
  max(@address / granule_size - page * granules_per_page, 0)
}

spec fn Block.to(self, page: Page) -> Int {
  min(@address / granule_size + @length() - page * granules_per_page, granules_per_page)
}

spec fn has_same_blocks(before: Machine, from: SpaceId, after: Machine, to: SpaceId) -> Bool {
  every block: Block { after.has_block(to, block) == before.has_block(from, block) }
}

proof fn blocks_follow_pages(before: Machine, from: SpaceId, after: Machine, to: SpaceId) {
  require before.has_complete_blocks(from)
  require every page: Page {
    identical(after.state(to, page).blocks(), before.state(from, page).blocks())
  }

  claim has_same_blocks(before, from, after, to)
  claim after.has_complete_blocks(to)
}

proof fn others_keep_blocks(before: Machine, after: Machine, space: SpaceId) {
  require every other: SpaceId { before.has_complete_blocks(other) }
  require every other: SpaceId, page: Page {
    other == space or keeps_blocks(before.state(other, page), after.state(other, page))
  }

  claim every other: SpaceId {
    if other != space {
      after.has_complete_blocks(other) and has_same_blocks(before, other, after, other)
    }
  } by {
    blocks_follow_pages(before, other, after, other)
  }
}

spec fn keeps_others(before: Machine, after: Machine, space: SpaceId) -> Bool {
  leaves_others_alone(before.memory, after.memory, space) and every other: SpaceId {
    other == space or has_same_blocks(before, other, after, other)
  }
}
