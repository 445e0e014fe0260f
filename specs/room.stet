// Says where a worker has room for a block, and where one should go.

part of forkheap

spec fn Machine.has_room(self, space: SpaceId, size: Size) -> Bool {
  @has_room_without_copy(space, size) or @has_hole(space, size, :shared)
}

spec fn Machine.has_room_without_copy(self, space: SpaceId, size: Size) -> Bool {
  @has_unused_pages(space, size) or @has_hole(space, size, :private)
}

spec fn Machine.has_hole(self, space: SpaceId, size: Size, status: PageStatus) -> Bool {
  any page: Page, start: Granule {
    @state(space, page).status() == status and @state(space, page).has_hole(start, length_of(size))
  }
}

spec fn Machine.has_unused_pages(self, space: SpaceId, size: Size) -> Bool {
  space < @books.size and any first: Page {
    @books[space].unused.has_run(first, length_of(size).ceil_div(granules_per_page))
  }
}

spec fn is_well_placed(
  before: Machine,
  after: Machine,
  space: SpaceId,
  block: Block,
  usage: Usage,
) -> Bool {
  if before.has_unused_pages(space, block.size) {
    copies_nothing(before, after, space) and is_among_its_kind(after, space, block, usage)
  } else if before.has_hole(space, block.size, :private) {
    copies_nothing(before, after, space)
  } else {
    reports_copy(before, after, space, block.first_page(), :allocation(block))
  }
}

// If a private page of the block's own kind had room for it, it's on a page that was private.
spec fn reuses_hole(before: Machine, space: SpaceId, block: Block, usage: Usage) -> Bool {
  opaque
  before.state(space, block.first_page()).is_private()
    or before.is_search_result(space, length_of(block.size), same(usage), :private, none)
}

// If the block is on a page that was kept, every better place had been tried.
spec fn spares_kept_pages(before: Machine, space: SpaceId, block: Block) -> Bool {
  opaque
  every page: Page {
    if block.is_on(page) and before.state(space, page).is_kept() {
      page == block.first_page()
        and length_of(block.size) <= granules_per_page
        and not before.has_unused_pages(space, block.size)
        and before.has_only_kept_holes(space, block.size, :private)
        and (before.state(space, page).is_private()
          or before.has_only_kept_holes(space, block.size, :shared))
    }
  }
}

spec fn Machine.has_only_kept_holes(self, space: SpaceId, size: Size, status: PageStatus) -> Bool {
  every page: Page, start: Granule {
    state = @state(space, page)
    if state.status() == status and state.has_hole(start, length_of(size)) { state.is_kept() }
  }
}

spec fn reports_copy(
  before: Machine,
  after: Machine,
  space: SpaceId,
  page: Page,
  cause: Cause,
) -> Bool {
  usage = before.state(space, page).blocks().usage()
  after.copies(space) == before.copies(space) + [PageCopy { page, usage, cause }]
}

// No copy is reported, and just the same pages are shared.
spec fn copies_nothing(before: Machine, after: Machine, space: SpaceId) -> Bool {
  after.copies(space) == before.copies(space) and every each: SpaceId, page: Page {
    after.memory.shares(each, page) == before.memory.shares(each, page)
  }
}

spec fn Machine.owns_pages(self, space: SpaceId, block: Block) -> Bool {
  every page: Page {
    if block.is_on(page) { @state(space, page).is_private() }
  }
}

// Everything on the block's pages has this usage.
spec fn is_among_its_kind(machine: Machine, space: SpaceId, block: Block, usage: Usage) -> Bool {
  every page: Page {
    if block.is_on(page) { machine.state(space, page).blocks().is_only_for(usage) }
  }
}

// A search returns a hole of the kind that it was asked for, and none only if there's none.
spec fn Machine.is_search_result(
  self,
  space: SpaceId,
  length: Size,
  kind: PageKind,
  status: PageStatus,
  found: Place?,
) -> Bool {
  opaque
  if found is some(hole) {
    hole.status == status and @state(space, hole.page).offers(hole.start, length, kind, status)
  } else {
    every page: Page, start: Granule { not @state(space, page).offers(start, length, kind, status) }
  }
}

spec fn Block.is_at(self, place: Place) -> Bool {
  @address == place.page * page_size + place.start * granule_size
}

// The place has the status that it says, and room for a block of this size.
spec fn Machine.fits(self, space: SpaceId, place: Place, size: Size) -> Bool {
  if place.status == :unused {
    space < @books.size
      and place.start == 0
      and @books[space].unused.has_run(place.page, length_of(size).ceil_div(granules_per_page))
      and not @books[space].unused.has(place.page - 1)
  } else {
    state = @state(space, place.page)
    state.status() == place.status and state.has_hole(place.start, length_of(size))
  }
}

// The block fits this place, and no better one. This doesn't rank the usages of pages that aren't
// kept, apart from putting the block's own first among private ones.
spec fn Machine.is_best_place(
  self,
  space: SpaceId,
  place: Place,
  size: Size,
  usage: Usage,
) -> Bool {
  state = @state(space, place.page)
  has_own_hole = not @is_search_result(space, length_of(size), same(usage), :private, none)
  is_kept_last = not state.is_kept() or @has_only_kept_holes(space, size, place.status)
  @fits(space, place, size) and match place.status {
    :unused => not has_own_hole
    :private =>
      state.blocks().kind() == same(usage) or (not @has_unused_pages(space, size) and is_kept_last)
    :shared => not @has_room_without_copy(space, size) and is_kept_last
  }
}

// The worker has gained a block in this place, on private pages. That copied nothing unless the
// place was shared, and only mixed the usages if its page had the other one.
spec fn fills_place(
  before: Machine,
  after: Machine,
  space: SpaceId,
  place: Place,
  block: Block,
  usage: Usage,
) -> Bool {
  was_alike = place.status == :unused or before.state(space, place.page).blocks().is_only_for(usage)
  adds_pieces(before, after, space, block)
    and after.is_for(space, block, usage)
    and after.owns_pages(space, block)
    and (place.status == :shared or copies_nothing(before, after, space))
    and (not was_alike or is_among_its_kind(after, space, block, usage))
}

spec fn PageState.offers(
  self,
  start: Granule,
  length: Size,
  kind: PageKind,
  status: PageStatus,
) -> Bool {
  @status() == status and @blocks().kind() == kind and @has_hole(start, length)
}

spec fn PageState.is_new_page_of(self, block: Block, page: Page, usage: Usage) -> Bool {
  is_first = page == block.first_page()
  @is_sound()
    and @is_private()
    and @blocks().is_only_for(usage)
    and @blocks().has_only(block.to(page), is_first)
    and (not is_first or @blocks().overflow == block.length() - block.to(page))
}

// The spot is aligned, lies on one page that's in use, and is clear of the worker's blocks.
spec fn Machine.is_hole(self, space: SpaceId, spot: Block) -> Bool {
  spot.address % granule_size == 0
    and spot.end() <= (spot.first_page() + 1) * page_size
    and @state(space, spot.first_page()).is_in_use()
    and every block: Block {
      if @has_block(space, block) { block.is_apart_from(spot) }
    }
}

// The spot starts a page, is within the worker's capacity, and shares no page with its blocks.
spec fn Machine.is_unused(self, space: SpaceId, spot: Block) -> Bool {
  spot.address % page_size == 0
    and spot.end() <= @capacity(space) * page_size
    and every block: Block, page: Page {
      if @has_block(space, block) and block.is_on(page) { not spot.is_on(page) }
    }
}
