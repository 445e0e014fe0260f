// Lemmas that lead from the pieces of a resized block to the whole of it.

part of forkheap

proof fn block_has_shape(machine: Machine, space: SpaceId, block: Block) {
  require machine.is_sound(), machine.has_block(space, block)
  claim block.address % granule_size == 0 and block.has_shape()
  claim machine.state(space, block.first_page()).blocks().overflow == block.overflow()
  claim every page: Page {
    if block.is_on(page) {
      machine.has_piece(space, block, page) and machine.state(space, page).is_in_use()
    }
  }

  page = block.first_page()
  blocks = machine.state(space, page).blocks()
  prove machine.has_complete_blocks(space)
  prove machine.has_piece(space, block, page) and machine.state(space, page).is_consistent()
  layout.pieces_are_apart(blocks, block.from(page), block.to(page), true)
  layout.overflow_fills_page(blocks)
}

proof fn same_end_is_no_change(
  before: Layout,
  after: Layout,
  block: Block,
  resized: Block,
  page: Page,
) {
  require resized.address == block.address,
    block.address % granule_size == 0,
    layout.has_same_pieces(before, after)
  require page == block.first_page() or after.overflow == before.overflow
  require if block.is_on(page) {
    block.to(page) == resized.to(page)
      and before.has_piece(block.from(page), block.to(page), page == block.first_page())
  } else {
    not resized.is_on(page)
  }

  claim resizes_piece(before, after, block, resized, page)
}

proof fn page_has_resized_piece(
  before: Layout,
  after: Layout,
  block: Block,
  resized: Block,
  page: Page,
) {
  require resizes_piece(before, after, block, resized, page)
  require resized.address == block.address, block.address % granule_size == 0, resized.is_on(page)
  claim after.has_piece(resized.from(page), resized.to(page), page == resized.first_page())

  prove layout.moves_end(
    before,
    after,
    block.from(page),
    block.to(page),
    resized.to(page),
    page == block.first_page(),
  )
}

proof fn page_keeps_other_blocks(
  before: Layout,
  after: Layout,
  block: Block,
  resized: Block,
  page: Page,
  start: Granule,
) {
  require resizes_piece(before, after, block, resized, page)
  require page != block.first_page() or start != block.from(page)
  require page != block.first_page()
    or after.overflow == before.overflow
    or before.has_piece(0, granules_per_page, true)
    or after.has_piece(0, granules_per_page, true)
  require page != block.first_page() or after.overflow == before.overflow or block.from(page) == 0
  claim every length: Int {
    after.has_block(start, length) == before.has_block(start, length)
  }

  prove every end: Length {
    after.has_piece(start, end, true) == before.has_piece(start, end, true)
  }

  prove after.overflow == before.overflow
    or every end: Length { not before.has_piece(start, end, true) }
}

proof fn other_blocks_stay(
  before: Machine,
  after: Machine,
  space: SpaceId,
  block: Block,
  resized: Block,
) {
  require before.is_sound(), before.has_block(space, block), resized.has_shape()
  require resizes_pieces(before, after, space, block, resized)
  claim every page: Page {
    if resized.is_on(page) { after.has_piece(space, resized, page) }
  }

  claim after.has_block(space, resized)
  claim every other: Block {
    other.address == block.address
      or after.has_block(space, other) == before.has_block(space, other)
  }

  block_has_shape(before, space, block)
  prove every page: Page {
    if resized.is_on(page) { after.has_piece(space, resized, page) }
  } by {
    page_has_resized_piece(
      before.state(space, page).blocks(),
      after.state(space, page).blocks(),
      block,
      resized,
      page,
    )
  }

  first = block.first_page()
  prove after.has_piece(space, resized, first) and before.has_piece(space, block, first)
  prove every other: Block {
    if other.address != block.address and other.address % granule_size == 0 {
      after.has_block(space, other) == before.has_block(space, other)
    }
  } by {
    page = other.first_page()
    was = before.state(space, page).blocks()
    now = after.state(space, page).blocks()
    page_keeps_other_blocks(was, now, block, resized, page, other.from(page))
  }
}

proof fn other_pieces_stay(
  before: Machine,
  after: Machine,
  space: SpaceId,
  block: Block,
  resized: Block,
  other: Block,
  page: Page,
) {
  require before.is_sound(),
    before.has_block(space, block),
    resizes_pieces(before, after, space, block, resized)
  require before.has_block(space, other), other.address != block.address, other.is_on(page)
  claim after.has_piece(space, other, page)
  claim after.state(space, page).blocks().usage_at(other.from(page))
    == before.state(space, page).blocks().usage_at(other.from(page))

  block_has_shape(before, space, block)
  block_has_shape(before, space, other)
  prove before.has_piece(space, other, page)
  prove other.from(page) != block.from(page) or other.to(page) != block.to(page)
  prove resizes_piece(
    before.state(space, page).blocks(),
    after.state(space, page).blocks(),
    block,
    resized,
    page,
  )
}

proof fn one_block_per_address(machine: Machine, space: SpaceId, block: Block) {
  require machine.has_block(space, block)
  claim every other: Block {
    if other.address == block.address {
      machine.has_block(space, other) == (other.length() == block.length())
    }
  }

  page = block.first_page()
  blocks = machine.state(space, page).blocks()
  layout.pieces_are_apart(
    blocks,
    block.from(page),
    block.from(page) + block.length() - blocks.overflow,
    true,
  )
}

proof fn resized_blocks_are_sound(
  before: Machine,
  after: Machine,
  space: SpaceId,
  block: Block,
  resized: Block,
) {
  require before.is_sound(), before.has_block(space, block), resized.has_shape()
  require resizes_pieces(before, after, space, block, resized)
  claim after.has_complete_blocks(space)
  claim after.has_no_stray_piece(space)

  block_has_shape(before, space, block)
  other_blocks_stay(before, after, space, block, resized)
  one_block_per_address(before, space, block)
  prove every other: Block, page: Page {
    if after.has_block(space, other) and other.is_on(page) { after.has_piece(space, other, page) }
  } by {
    if other.address == block.address {
      prove other.length() == resized.length() and after.has_piece(space, resized, page)
    } else {
      other_pieces_stay(before, after, space, block, resized, other, page)
    }
  }

  prove every page: Page, from: Granule, to: Length, is_first: Bool {
    if after.state(space, page).blocks().has_piece(from, to, is_first) {
      any owner: Block {
        after.has_block(space, owner) and owner.is_on(page) and owner.from(page) == from
      }
    }
  } by {
    was = before.state(space, page).blocks()
    prove resizes_piece(was, after.state(space, page).blocks(), block, resized, page)
    if resized.is_on(page) and from == resized.from(page) {
      prove after.has_block(space, resized)
    } else {
      prove was.has_piece(from, to, is_first)
      prove not (block.is_on(page) and from == block.from(page)) by {
        if block.is_on(page) { prove before.has_piece(space, block, page) }
      }

      prove every owner: Block {
        if before.has_block(space, owner) and owner.is_on(page) and owner.from(page) == from {
          after.has_block(space, owner)
        }
      }
    }
  }
}

// A page that the block didn't reach before has to have the block's usage.
proof fn pieces_resize_block(
  before: Machine,
  after: Machine,
  space: SpaceId,
  block: Block,
  resized: Block,
) {
  require before.is_sound(), before.has_block(space, block), resized.has_shape()
  require resizes_pieces(before, after, space, block, resized)
  require every page: Page {
    if resized.is_on(page) and not block.is_on(page) {
      after.state(space, page).blocks().usage_at(0) == before.first_usage(space, block)
    }
  }

  claim after.has_sound_blocks(space) and swaps_block(before, after, space, block, resized)

  block_has_shape(before, space, block)
  other_blocks_stay(before, after, space, block, resized)
  resized_blocks_are_sound(before, after, space, block, resized)
  prove every page: Page {
    if resized.is_on(page) and block.is_on(page) {
      after.state(space, page).blocks().usage_at(block.from(page))
        == before.state(space, page).blocks().usage_at(block.from(page))
    }
  } by {
    prove before.has_piece(space, block, page) and after.has_piece(space, resized, page)
    prove resizes_piece(
      before.state(space, page).blocks(),
      after.state(space, page).blocks(),
      block,
      resized,
      page,
    )
  }

  prove every usage: Usage {
    if before.is_for(space, block, usage) { after.is_for(space, resized, usage) }
  }

  prove every other: Block, page: Page {
    if before.has_block(space, other) and after.has_block(space, other) and other.is_on(page) {
      after.state(space, page).blocks().usage_at(other.from(page))
        == before.state(space, page).blocks().usage_at(other.from(page))
    }
  } by {
    if other.address != block.address {
      other_pieces_stay(before, after, space, block, resized, other, page)
    }
  }
}

proof fn resize_keeps_bytes(
  before: Machine,
  after: Machine,
  space: SpaceId,
  block: Block,
  resized: Block,
) {
  require before.is_sound(), after.is_sound(), before.has_block(space, block)
  require swaps_block(before, after, space, block, resized), resized.address == block.address
  require has_zeroed(before, after, space, block.address + block.size, resized.end())
  claim every other: Block {
    if before.has_block(space, other) and other.address != block.address {
      keeps_bytes(before, after, space, other)
    }
  } by {
    blocks_are_apart(after, space, resized, other)
  }
}

proof fn bytes_stay_in_use(before: Machine, after: Machine, space: SpaceId) {
  require after.is_sound(), only_lets_go(before, after, space)
  claim every block: Block {
    if after.has_block(space, block) { keeps_bytes(before, after, space, block) }
  } by {
    is_on_pages_in_use(after, space, block)
  }
}

proof fn new_page_resizes_piece(
  state: PageState,
  block: Block,
  larger: Block,
  page: Page,
  usage: Usage,
) {
  require state.is_new_page_of(larger, page, usage),
    larger.address == block.address,
    page > block.first_page()
  claim resizes_piece(Layout.blank(), state.blocks(), block, larger, page)
  claim state.blocks().usage_at(0) == usage

  prove block.from(page) == 0
}

// Growing changes the first page's overflow after it has changed the pieces.
proof fn overflow_can_change_last(
  before: Layout,
  between: Layout,
  after: Layout,
  block: Block,
  resized: Block,
  page: Page,
) {
  require resizes_piece(before, between, block, resized, page)
  require identical(between, after)
    or (page == block.first_page() and layout.has_same_pieces(between, after))
  claim resizes_piece(before, after, block, resized, page)
}

// Shrinking changes that overflow before it changes the pieces.
proof fn overflow_can_change_first(
  before: Layout,
  between: Layout,
  after: Layout,
  block: Block,
  resized: Block,
  page: Page,
) {
  require identical(before, between)
    or (page == block.first_page() and layout.has_same_pieces(before, between))
  require resizes_piece(between, after, block, resized, page)
  claim resizes_piece(before, after, block, resized, page)
}

proof fn growth_can_begin(machine: Machine, space: SpaceId, block: Block, larger: Block) {
  require machine.is_sound(),
    machine.has_block(space, block),
    machine.books_list_room(space, block, larger)
  claim block.address % granule_size == 0 and machine.has_piece(space, block, block.last_page())
  claim machine.state(space, block.last_page()).is_in_use()
  claim every page in block.last_page() + 1..larger.last_page() + 1 {
    not machine.state(space, page).is_in_use()
  } by {
    prove machine.state(space, page).is_sound() and machine.state(space, page).is_listed_unused
  }

  block_has_shape(machine, space, block)
}

proof fn later_pages_are_a_run(machine: Machine, space: SpaceId, last: Page, count: Size) {
  spec first = last + 1

  require machine.has_sound_pages(),
    machine.state(space, last).is_in_use(),
    count > 0,
    last + count <= 1 << 56
  require every page in first..first + count { machine.state(space, page).is_listed_unused }

  claim machine.books.get(space) is some(books)
    and books.unused.has_run(first, count)
    and not books.unused.has(last)

  prove machine.state(space, last + count).is_within_capacity
}

proof fn first_piece_has_grown(
  before: Machine,
  extended: Machine,
  added: Machine,
  space: SpaceId,
  block: Block,
  larger: Block,
  usage: Usage,
) {
  spec first = added.state(space, block.first_page())

  require before.is_sound(),
    before.has_block(space, block),
    larger.address == block.address,
    larger.size > block.size
  require grows_last_piece(before, extended, space, block, larger)
  require adds_later_pages(extended, added, space, larger, block.last_page(), usage)

  claim added.has_sound_pages() and added.has_piece(space, larger, block.first_page())
  claim first.is_in_use() and first.blocks().overflow == block.overflow()

  block_has_shape(before, space, block)
  last = block.last_page()
  page_has_resized_piece(
    before.state(space, last).blocks(),
    extended.state(space, last).blocks(),
    block,
    larger,
    last,
  )
  prove before.has_piece(space, block, block.first_page())
}

proof fn growth_replaces_block(
  before: Machine,
  extended: Machine,
  added: Machine,
  after: Machine,
  space: SpaceId,
  block: Block,
  larger: Block,
  usage: Usage,
) {
  require before.is_sound(),
    before.has_block(space, block),
    usage == before.first_usage(space, block)
  require larger.address == block.address,
    larger.size > block.size,
    before.books_list_room(space, block, larger)
  require grows_last_piece(before, extended, space, block, larger)
  require adds_later_pages(extended, added, space, larger, block.last_page(), usage)
  require changes_overflow(added, after, space, block.first_page())
  require after.state(space, block.first_page()).blocks().overflow == larger.overflow()
  claim replaces_block(before, after, space, block, larger)

  block_has_shape(before, space, block)
  growth_can_begin(before, space, block, larger)
  last = block.last_page()
  prove every page: Page {
    resizes_piece(
      before.state(space, page).blocks(),
      after.state(space, page).blocks(),
      block,
      larger,
      page,
    )
  } by {
    was = before.state(space, page).blocks()
    now = after.state(space, page).blocks()
    if page == last {
      overflow_can_change_last(was, extended.state(space, page).blocks(), now, block, larger, page)
    } else if page > last and larger.is_on(page) {
      new_page_resizes_piece(after.state(space, page), block, larger, page, usage)
    } else {
      same_end_is_no_change(was, now, block, larger, page)
    }
  }

  prove every page: Page {
    if page > last and larger.is_on(page) { after.state(space, page).blocks().usage_at(0) == usage }
  }

  prove changes_pages(before, after, space, block.first_page(), larger.last_page() + 1)
  others_keep_blocks(before, after, space)
  pieces_resize_block(before, after, space, block, larger)
  prove every at in (last + 1) * page_size..larger.end() { before.byte_at(space, at) == 0 } by {
    unused_page_has_no_bytes(before, space, at)
  }

  resize_keeps_bytes(before, after, space, block, larger)
}

proof fn end_can_now_be_freed(
  before: Machine,
  whole: Machine,
  space: SpaceId,
  block: Block,
  smaller: Block,
) {
  require before.is_sound(), before.has_block(space, block)
  require smaller.address == block.address, smaller.size <= block.size
  require changes_overflow(before, whole, space, block.first_page())
  require whole.state(space, block.first_page()).blocks().overflow == smaller.overflow()
  claim whole.can_free_end(space, block, smaller)

  block_has_shape(before, space, block)
  prove before.has_piece(space, block, block.first_page())
    and whole.has_piece(space, block, block.first_page())
  prove whole.has_sound_pages()
}

proof fn shrinking_replaces_block(
  before: Machine,
  whole: Machine,
  after: Machine,
  space: SpaceId,
  block: Block,
  smaller: Block,
) {
  require before.is_sound(), before.has_block(space, block), smaller.size <= block.size
  require changes_overflow(before, whole, space, block.first_page())
  require after.has_sound_pages(), only_lets_go(whole, after, space)
  require changes_pages(whole, after, space, block.first_page(), block.last_page() + 1)
  require resizes_pieces(whole, after, space, block, smaller)
  claim replaces_block(before, after, space, block, smaller)

  block_has_shape(before, space, block)
  prove every page: Page {
    resizes_piece(
      before.state(space, page).blocks(),
      after.state(space, page).blocks(),
      block,
      smaller,
      page,
    )
  } by {
    overflow_can_change_first(
      before.state(space, page).blocks(),
      whole.state(space, page).blocks(),
      after.state(space, page).blocks(),
      block,
      smaller,
      page,
    )
  }

  others_keep_blocks(before, after, space)
  pieces_resize_block(before, after, space, block, smaller)
  bytes_stay_in_use(before, after, space)
}

proof fn next_piece_can_be_freed(
  whole: Machine,
  machine: Machine,
  space: SpaceId,
  block: Block,
  smaller: Block,
  done: Int,
  piece: Piece,
) {
  spec state = machine.state(space, piece.page)

  require whole.can_free_end(space, block, smaller),
    has_freed_end(whole, machine, space, block, smaller, done)
  require piece.is_at(smaller.end() + done, block.end())

  claim identical(state, whole.state(space, piece.page)) and block.is_on(piece.page)
  claim machine.has_piece(space, block, piece.page)
    and smaller.to(piece.page) < block.to(piece.page)
  claim piece.from() == max(smaller.to(piece.page), 0) and piece.to() == block.to(piece.page)
  claim state.is_in_use()
    and state.is_consistent()
    and state.blocks().can_free(piece.from(), piece.to())

  prove identical(state, whole.state(space, piece.page)) and block.is_on(piece.page)
  prove whole.has_piece(space, block, piece.page) and state.is_in_use() and state.is_consistent()
  end_piece_can_be_freed(state.blocks(), block, smaller, piece.page)
}

proof fn freed_end_resizes_pieces(
  before: Machine,
  after: Machine,
  space: SpaceId,
  block: Block,
  smaller: Block,
) {
  spec cut = smaller.end()

  require before.can_free_end(space, block, smaller)
  require has_freed_end(before, after, space, block, smaller, block.end() - cut)

  claim resizes_pieces(before, after, space, block, smaller)

  prove every page: Page {
    if page < cut / page_size or page >= page_after(cut, block.end() - cut) {
      resizes_piece(
        before.state(space, page).blocks(),
        after.state(space, page).blocks(),
        block,
        smaller,
        page,
      )
    }
  } by {
    same_end_is_no_change(
      before.state(space, page).blocks(),
      after.state(space, page).blocks(),
      block,
      smaller,
      page,
    )
  }
}

proof fn end_piece_can_be_freed(blocks: Layout, block: Block, smaller: Block, page: Page) {
  require blocks.is_sound(),
    blocks.has_piece(block.from(page), block.to(page), page == block.first_page())
  require smaller.address == block.address,
    block.address % granule_size == 0,
    block.is_on(page),
    block.has_shape()
  require smaller.to(page) < block.to(page),
    page != block.first_page() or blocks.overflow == smaller.overflow()
  claim blocks.can_free(max(smaller.to(page), 0), block.to(page))
}

proof fn freeing_resizes_piece(
  before: Layout,
  after: Layout,
  block: Block,
  smaller: Block,
  page: Page,
) {
  require before.is_sound(),
    before.has_piece(block.from(page), block.to(page), page == block.first_page())
  require smaller.address == block.address, block.address % granule_size == 0, block.is_on(page)
  require smaller.to(page) < block.to(page),
    layout.frees(before, after, max(smaller.to(page), 0), block.to(page))
  claim resizes_piece(before, after, block, smaller, page)
  claim page != block.first_page() or after.overflow == before.overflow

  layout.freeing_moves_end(
    before,
    after,
    block.from(page),
    block.to(page),
    page == block.first_page(),
    max(smaller.to(page), 0),
  )
}

proof fn move_replaces_block(
  before: Machine,
  placed: Machine,
  after: Machine,
  space: SpaceId,
  block: Block,
  moved: Block,
) {
  require before.has_block(space, block), adds_block(before, placed, space, moved)
  require placed.is_for(space, moved, before.first_usage(space, block)),
    moves_bytes(placed, after, space, block, moved)
  claim replaces_block(before, after, space, block, moved)

  prove moved.address != block.address and keeps_bytes(before, placed, space, block)

  prove swaps_block(before, after, space, block, moved)
  prove keeps_others(before, after, space)
}

proof fn search_leaves_blocks(before: Machine, after: Machine, space: SpaceId) {
  require before.is_sound(), only_searches(before, after, space)
  claim after.is_sound()
    and keeps_workers(before, after, space)
    and keeps_others(before, after, space)
  claim has_same_blocks(before, space, after, space) and after.copies(space) == before.copies(space)
  claim every page: Page {
    after.state(space, page).is_listed_unused == before.state(space, page).is_listed_unused
  }

  others_keep_blocks(before, after, space)
  blocks_follow_pages(before, space, after, space)
}

proof fn search_is_no_change(
  before: Machine,
  searched: Machine,
  after: Machine,
  space: SpaceId,
  block: Block,
  resized: Block,
) {
  require before.is_sound(), only_searches(before, searched, space)
  require replaces_block(searched, after, space, block, resized)
  claim replaces_block(before, after, space, block, resized)

  search_leaves_blocks(before, searched, space)
  prove every at: Int { searched.byte_at(space, at) == before.byte_at(space, at) }
  prove swaps_block(before, after, space, block, resized)
  prove keeps_others(before, after, space)
}

proof fn books_show_room_to_grow(machine: Machine, space: SpaceId, block: Block, size: Size) {
  require machine.is_sound(), machine.has_block(space, block), size > block.size
  require machine.blocks_leave_room(space, block, size)
  claim machine.books_list_room(space, block, Block { ..block, size })

  larger = Block { ..block, size }
  last = block.last_page()
  block_has_shape(machine, space, block)
  prove every at in block.to(last)..larger.to(last) {
    not machine.state(space, last).blocks().used.holds(at)
  } by {
    granule_is_in_block(machine, space, last, at)
  }

  prove every page: Page {
    if last < page <= larger.last_page() { machine.state(space, page).is_listed_unused }
  } by {
    if machine.state(space, page).is_in_use() { page_has_block(machine, space, page) }
    prove not machine.state(space, page).is_in_use()
      and machine.state(space, page).is_within_capacity
  }
}
