// Lemmas that the indexes and counts show all the room that a worker really has.

part of forkheap

proof fn index_lists_holes(machine: Machine, space: SpaceId, length: Size) {
  require machine.has_sound_pages()
  claim every page: Page, start: Granule {
    state = machine.state(space, page)
    if state.has_hole(start, length) {
      machine.books.get(space) is some(books)
        and length
          <= (if state.is_shared { books.shared_holes } else { books.private_holes }).bound(
            state.blocks().kind(),
            page,
          )
    }
  }
}

proof fn listed_page_is_in_use(state: PageState, kind: PageKind) {
  require state.is_sound()
  claim if state.private_bounds.of(kind) > 0 {
    state.is_private()
      and state.blocks().kind() == kind
      and state.note is none
      and state.overflow is none
  }

  claim if state.shared_bounds.of(kind) > 0 {
    state.is_in_use() and state.is_shared and state.blocks().kind() == kind
  }
}

// A run has just been taken from the worker's unused pages, and nothing else has changed.
proof fn taken_pages_are_blank(
  before: Machine,
  after: Machine,
  space: SpaceId,
  first: Page,
  count: Size,
) {
  require before.has_sound_pages(), space < before.books.size, first + count <= 1 << 56
  require before.books[space].unused.has_run(first, count)
  require identical(after, Machine { ..before, books: after.books }),
    after.books.size == before.books.size
  require every each in 0..before.books.size {
    identical(
      after.books[each],
      if each == space {
        Books { ..before.books[each], unused: after.books[each].unused }
      } else {
        before.books[each]
      },
    )
  }

  require after.books[space].unused.is_sound(),
    after.books[space].unused.capacity == before.books[space].unused.capacity
  require every page: Page {
    after.books[space].unused.has(page)
      == (before.books[space].unused.has(page) and not first <= page < first + count)
  }

  claim changes_pages(before, after, space, first, first + count)
  claim every page in first..first + count {
    not before.state(space, page).is_in_use()
      and identical(after.state(space, page), PageState { is_within_capacity: true })
  } by {
    prove before.state(space, page).is_sound() and before.state(space, page).is_listed_unused
  }
}

proof fn new_page_has_one_piece(state: PageState, block: Block, page: Page, usage: Usage) {
  require state.is_new_page_of(block, page, usage), block.from(page) == 0
  claim lacks_piece_of(PageState {}, state, block, page)
}

proof fn new_pages_are_alike(machine: Machine, space: SpaceId, block: Block, usage: Usage) {
  require block.address % page_size == 0
  require every page: Page {
    if block.is_on(page) {
      machine.state(space, page).is_new_page_of(block, page, usage)
    }
  }

  claim machine.is_for(space, block, usage) and is_among_its_kind(machine, space, block, usage)
  claim machine.owns_pages(space, block)
}

proof fn granule_is_in_block(machine: Machine, space: SpaceId, page: Page, at: Granule) {
  require machine.is_sound(), machine.state(space, page).is_in_use()
  claim if machine.state(space, page).blocks().used.holds(at) {
    any block: Block {
      machine.has_block(space, block)
        and block.is_on(page)
        and block.from(page) <= at < block.to(page)
    }
  }

  blocks = machine.state(space, page).blocks()
  prove machine.state(space, page).is_consistent() and machine.has_no_stray_piece(space)
  if blocks.used.holds(at) { layout.granule_is_in_piece(blocks, at) }
  prove every block: Block, from: Granule, to: Length, is_first: Bool {
    if machine.has_block(space, block)
        and block.is_on(page)
        and blocks.has_piece(from, to, is_first)
        and from == block.from(page) {
      to == block.to(page)
    }
  } by {
    prove machine.has_piece(space, block, page)
    layout.pieces_are_apart(blocks, from, to, is_first)
  }
}

proof fn layout_shows_hole(machine: Machine, space: SpaceId, spot: Block) {
  require machine.is_sound(), machine.is_hole(space, spot)
  claim machine.has_hole(space, spot.size, machine.state(space, spot.first_page()).status())
  claim machine.state(space, spot.first_page())
    .has_hole(spot.from(spot.first_page()), length_of(spot.size))

  page = spot.first_page()

  prove every at in spot.from(page)..spot.to(page) {
    not machine.state(space, page).blocks().used.holds(at)
  } by {
    granule_is_in_block(machine, space, page, at)
  }

  prove machine.state(space, page).has_hole(spot.from(page), length_of(spot.size))
}

proof fn page_has_block(machine: Machine, space: SpaceId, page: Page) {
  require machine.is_sound(), machine.state(space, page).is_in_use()
  claim any block: Block { machine.has_block(space, block) and block.is_on(page) }

  prove every at: Granule {
    if machine.state(space, page).blocks().used.holds(at) {
      any block: Block { machine.has_block(space, block) and block.is_on(page) }
    }
  } by {
    granule_is_in_block(machine, space, page, at)
  }
}

proof fn books_show_unused_pages(machine: Machine, space: SpaceId, spot: Block) {
  require machine.is_sound(), machine.is_unused(space, spot)
  claim machine.has_unused_pages(space, spot.size)

  unused = machine.books[space].unused
  prove every page: Page {
    if spot.is_on(page) { unused.has(page) }
  } by {
    if machine.state(space, page).is_in_use() { page_has_block(machine, space, page) }
  }
}

proof fn count_shows_private(heap: Heap, worker: Worker, page: Page) {
  claim heap.is_private(worker, page)
    == (heap.runs(worker) and heap.machine.memory.owns(worker.space, page))

  machine = heap.machine
  memory.sharer_exists(machine.memory, worker.space, page)
  prove every space: SpaceId {
    if machine.memory.frame(space, page) != frames.no_frame {
      space < machine.books.size
        and heap.runs(Worker { space, generation: machine.books[space].generation })
    }
  } by {
    prove machine.state(space, page).is_in_use() and machine.state(space, page).is_consistent()
  }
}

proof fn neighbors_are_alike(heap: Heap, worker: Worker, block: Block, usage: Usage) {
  require is_among_its_kind(heap.machine, worker.space, block, usage)
  claim heap.has_alike_neighbors(worker, block, usage)

  prove heap.machine.has_complete_blocks(worker.space)
}

// A page that begins with the rest of a block is that block's last, if it has a hole.
proof fn kind_shows_kept_page(heap: Heap, worker: Worker, spot: Block) {
  require heap.is_hole(worker, spot), heap.machine.state(worker.space, spot.first_page()).is_kept()
  claim heap.is_on_kept_page(worker, spot)

  machine = heap.machine
  page = spot.first_page()
  granule_is_in_block(machine, worker.space, page, 0)
  prove every block: Block {
    if machine.has_block(worker.space, block) and block.is_on(page) and block.from(page) == 0 {
      block.size > page_size and block.last_page() == page
    }
  } by {
    block_has_shape(machine, worker.space, block)
  }
}

proof fn searches_add_up(first: Machine, second: Machine, third: Machine, space: SpaceId) {
  about only_searches(first, second, space), only_searches(second, third, space)

  require only_searches(first, second, space), only_searches(second, third, space)

  claim only_searches(first, third, space)
}

proof fn search_leaves_results(
  before: Machine,
  after: Machine,
  space: SpaceId,
  length: Size,
  kind: PageKind,
  status: PageStatus,
  found: Place?,
) {
  about only_searches(before, after, space),
    after.is_search_result(space, length, kind, status, found)

  require only_searches(before, after, space),
    after.is_search_result(space, length, kind, status, found)

  claim before.is_search_result(space, length, kind, status, found)
}

proof fn searches_show_holes(machine: Machine, space: SpaceId, size: Size, status: PageStatus) {
  spec length = length_of(size)
  spec only_kept = machine.is_search_result(space, length, :read_mostly, status, none)
    and machine.is_search_result(space, length, :busy, status, none)
    and machine.is_search_result(space, length, :mixed, status, none)

  require status != :unused

  claim if only_kept { machine.has_only_kept_holes(space, size, status) }
  claim machine.has_hole(space, size, status)
    != (only_kept and machine.is_search_result(space, length, :kept, status, none))
  claim every kind: PageKind, found: Place? {
    if machine.is_search_result(space, length, kind, status, found) and found is some(place) {
      place.status == status
        and machine.fits(space, place, size)
        and machine.has_hole(space, size, status)
        and machine.state(space, place.page).blocks().kind() == kind
    }
  }
}

proof fn best_place_is_well_chosen(
  machine: Machine,
  space: SpaceId,
  place: Place,
  block: Block,
  usage: Usage,
) {
  require machine.has_sound_pages(),
    machine.is_best_place(space, place, block.size, usage),
    block.is_at(place)
  claim spares_kept_pages(machine, space, block) and reuses_hole(machine, space, block, usage)

  prove block.first_page() == place.page

  if place.status == :unused {
    prove every page: Page {
      if block.is_on(page) { not machine.state(space, page).is_in_use() }
    }
  }
}

proof fn search_then_fill(
  before: Machine,
  searched: Machine,
  after: Machine,
  space: SpaceId,
  place: Place,
  block: Block,
  usage: Usage,
) {
  require before.is_sound(), only_searches(before, searched, space), block.is_at(place)
  require before.is_best_place(space, place, block.size, usage),
    fills_place(searched, after, space, place, block, usage)
  require place.status != :shared
    or reports_copy(searched, after, space, place.page, :allocation(block))
  claim adds_block(before, after, space, block)
    and is_well_placed(before, after, space, block, usage)

  pieces_make_block(before, after, space, block)
}

proof fn last_page_is_kept(machine: Machine, space: SpaceId, large: Block) {
  require machine.is_sound(), machine.has_block(space, large), large.size > page_size
  claim machine.state(space, large.last_page()).is_kept()

  block_has_shape(machine, space, large)
}

proof fn kept_page_came_last(heap: Heap, worker: Worker, block: Block) {
  require spares_kept_pages(heap.machine, worker.space, block), heap.is_on_kept_page(worker, block)
  claim not heap.has_unused_page(worker) and heap.is_last_resort(worker, block)

  machine = heap.machine
  space = worker.space
  page = block.first_page()
  prove every large: Block {
    if heap.has_block(worker, large) and large.size > page_size {
      machine.state(space, large.last_page()).is_kept()
    }
  } by {
    last_page_is_kept(machine, space, large)
  }

  prove heap.runs(worker)
    and any each: Page { block.is_on(each) and machine.state(space, each).is_kept() }
  prove machine.state(space, page).is_kept() and length_of(block.size) <= granules_per_page
  prove not machine.has_unused_pages(space, block.size)
  prove every spot: Block { not heap.is_unused(worker, spot) } by {
    if heap.is_unused(worker, spot) {
      books_show_unused_pages(machine, space, spot)
      prove machine.has_unused_pages(space, block.size)
    }
  }

  count_shows_private(heap, worker, page)
  prove every spot: Block {
    if spot.size == block.size
        and heap.is_hole(worker, spot)
        and not heap.is_on_kept_page(worker, spot) {
      heap.is_private(worker, page) and not heap.is_private(worker, spot.first_page())
    }
  } by {
    layout_shows_hole(machine, space, spot)
    count_shows_private(heap, worker, spot.first_page())
    if machine.state(space, spot.first_page()).is_kept() {
      kind_shows_kept_page(heap, worker, spot)
    }
  }
}

proof fn search_finds_own_hole(
  heap: Heap,
  worker: Worker,
  spot: Block,
  block: Block,
  usage: Usage,
) {
  require heap.is_private_hole_for(worker, spot, usage), block.size == spot.size
  require not heap.is_on_kept_page(worker, spot)
  require reuses_hole(heap.machine, worker.space, block, usage)
  claim heap.is_private(worker, block.first_page())

  page = spot.first_page()
  layout_shows_hole(heap.machine, worker.space, spot)
  count_shows_private(heap, worker, page)
  if heap.machine.state(worker.space, page).is_kept() { kind_shows_kept_page(heap, worker, spot) }
  blocks = heap.machine.state(worker.space, page).blocks()
  prove not blocks.used.is_hole(0, granules_per_page) by {
    prove heap.machine.state(worker.space, page).is_sound()
  }

  prove heap.machine.state(worker.space, page)
    .offers(spot.from(page), length_of(spot.size), same(usage), :private)
}
