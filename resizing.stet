// Changes the size of a block, and leaves as many of its pages shared as it can.

part of forkheap

// What a block does to grow.
type Growth = stay | move(Place)

fn Machine.resize(edit self, space: SpaceId, block: Block, size: Size, label: Str) -> Block
    fails Problem {
  proved require @is_sound()
  claim @is_sound() and keeps_others(old self, self, space) and keeps_workers(old self, self, space)
  claim if (old self).has_block(space, block) {
    succeeds or fails :out_of_room
  } else {
    fails :no_such_block and identical(self, old self)
  }

  claim if (old self).has_block(space, block) and (old self).has_room(space, size) { succeeds }
  claim if fails {
    only_corrects_bounds(old self, self, space) and has_same_blocks(old self, space, self, space)
  }

  claim if succeeds {
    result.size == size and replaces_block(old self, self, space, block, result)
  }

  claim if succeeds {
    copies_at_most_one(old self, self, space, :resize(Resize { from: block, to: result, label }))
  }

  claim if succeeds and result.address != block.address {
    spares_kept_pages(old self, space, result)
  }

  claim if (old self).has_hole(space, size, :private) { @copies(space) == (old self).copies(space) }
  claim if (old self).has_block(space, block) and size <= block.size {
    succeeds
      and result.address == block.address
      and only_lets_go(old self, self, space)
      and @memory.frames_in_use() <= (old @memory).frames_in_use()
  }

  claim if (old self).has_block(space, block)
      and size > block.size
      and (old self).books_list_room(space, block, Block { ..block, size }) {
    succeeds
      and (result.address == block.address
        or (size <= page_size and (old self).state(space, block.first_page()).is_shared))
  }

  @check_block(space, block)
  in_place = Block { ..block, size }
  if size <= block.size {
    @shrink(space, block, in_place)
    return in_place
  }

  usage = @usage_of(space, block)
  chosen = @choose_growth(space, block, size, usage)
  spec searched = self
  proof search_leaves_blocks(old self, self, space)
  growth = chosen else fail :out_of_room
  resized = match growth {
    :stay => {
      @grow(space, block, in_place, usage, label)
      in_place
    }
    :move(place) => @move(space, block, place, size, usage, label)
  }

  proof if growth is :move(place) {
    best_place_is_well_chosen(old self, space, place, resized, usage)
  }

  proof search_is_no_change(old self, searched, self, space, block, resized)
  resized
}

// Makes README.md's four choices for a block that grows, and returns none if it has no room.
inline fn Machine.choose_growth(
  edit self,
  space: SpaceId,
  block: Block,
  size: Size,
  usage: Usage,
) -> Growth? {
  spec can_stay = (old self).books_list_room(space, block, Block { ..block, size })
  spec is_costly = size <= page_size and (old self).state(space, block.first_page()).is_shared

  proved require @is_sound() and @has_block(space, block) and size > block.size
  claim only_searches(old self, self, space)
  claim (result is not none) == (can_stay or (old self).has_room(space, size))
  claim if result is some(:stay) {
    can_stay and not (is_costly and (old self).has_room_without_copy(space, size))
  }

  claim if result is some(:move(place)) {
    (old self).is_best_place(space, place, size, usage) and (not can_stay or is_costly)
  }

  // 1. It stays if that copies nothing, or if it's large, since it would lose more by moving.
  has_room = @finds_room_after(space, block, size)
  if has_room and (size > page_size or not @is_shared(space, first_page_of(block))) { return :stay }

  // 2. It moves if that copies nothing.
  found = @find_place(space, size, usage, may_copy: not has_room)
  if found is some(place) and place.status != :shared { return :move(place) }

  // 3. It stays, and its page is copied.
  if has_room { return :stay }

  // 4. It moves to a shared page, which is copied.
  :move(try found)
}

fn Machine.usage_of(self, space: SpaceId, block: Block) -> Usage {
  proved require @is_sound() and @has_block(space, block)
  claim result == @first_usage(space, block)

  @layout_at(space, first_page_of(block)).usage_of(start_of(block))
}

// Puts a block of the new size in this place, and has it take over from the old one.
inline fn Machine.move(
  edit self,
  space: SpaceId,
  block: Block,
  place: Place,
  size: Size,
  usage: Usage,
  label: Str,
) -> Block fails Problem {
  spec cause = Cause.resize(Resize { from: block, to: block_at(place, size), label })

  proved require @is_sound() and @has_block(space, block) and usage == @first_usage(space, block)
  proved require size > block.size and @fits(space, place, size)
  claim succeeds and result == block_at(place, size) and result.address != block.address
  claim if succeeds { replaces_block(old self, self, space, block, result) }
  claim if place.status == :shared {
    reports_copy(old self, self, space, place.page, cause)
  } else {
    @copies(space) == (old self).copies(space)
  }

  moved = block_at(place, size)
  @fill(space, place, moved, usage, () => :resize(Resize { from: block, to: moved, label }))
  proof pieces_make_block(old self, self, space, moved)
  spec placed = self
  @move_bytes(space, block, moved)
  proof move_replaces_block(old self, placed, self, space, block, moved)
  moved
}

// Copies a block's bytes to a larger one that has just been placed, and frees it. Only a block that
// starts a page can cross pages, so each piece lands on one page.
fn Machine.move_bytes(edit self, space: SpaceId, block: Block, moved: Block) fails Problem {
  proved require @is_sound() and @has_block(space, block) and @has_block(space, moved)
  proved require block.is_apart_from(moved)
    and block.size <= moved.size
    and @owns_pages(space, moved)
  claim succeeds and moves_bytes(old self, self, space, block, moved)

  each_piece(block.address, block.size, (done, piece) => {
    invariant 0 <= done <= block.size
    invariant changes_pages(old self, self, space, 0, 0)
      and leaves_others_alone(old @memory, @memory, space)
    invariant @copies(space) == (old self).copies(space)
    invariant every at: Int {
      @byte_at(space, at) == (old self).byte_at(
        space,
        if moved.address <= at < moved.address + done {
          at - moved.address + block.address
        } else {
          at
        },
      )
    }

    bytes = copy @memory.load(space, piece.page)[piece.offset..piece.offset + piece.size]
    prove every at in 0..piece.size { bytes[at] == @byte_at(space, block.address + done + at) }
    address = moved.address + done
    @store(space, address / page_size, address % page_size, bytes)
  })

  proof others_keep_blocks(old self, self, space)
  proof blocks_follow_pages(old self, space, self, space)
  prove every other: Block {
    if (old self).has_block(space, other) and other.address != moved.address {
      keeps_bytes(old self, self, space, other)
    }
  } by {
    blocks_are_apart(old self, space, moved, other)
  }

  @free(space, block)
}

// Looks in the books for the room that a block needs to grow to this size where it is.
fn Machine.finds_room_after(self, space: SpaceId, block: Block, size: Size) -> Bool {
  proved require @is_sound() and @has_block(space, block) and size > block.size
  claim result == @books_list_room(space, block, Block { ..block, size })
  claim never panics  // The size is the caller's, and nothing has checked it yet.

  proof block_has_shape(self, space, block)
  offset = block.address % page_size
  if offset > 0 and offset + size > page_size { return false }

  larger = Block { ..block, size }
  page = last_page_of(block)
  prove @state(space, page).is_consistent()
  used = @books[space].own_blocks(page, @layout_at(space, page)).used
  prove every each: Page {
    @state(space, each).is_listed_unused == @books[space].unused.has(each)
  }

  used.next_present(end_on(block, page)) >= end_on(larger, page)
    and @books[space].unused.run_after(page) >= last_page_of(larger) - page
}

fn Machine.grow(edit self, space: SpaceId, block: Block, larger: Block, usage: Usage, label: Str) {
  proved require @is_sound() and @has_block(space, block) and usage == @first_usage(space, block)
  proved require larger.address == block.address
    and larger.size > block.size
    and @books_list_room(space, block, larger)
  claim replaces_block(old self, self, space, block, larger)
  claim copies_at_most_one(old self, self, space, :resize(Resize {
    from: block,
    to: larger,
    label,
  }))

  claim (old self).state(space, block.last_page()).is_shared
    or @copies(space) == (old self).copies(space)

  proof growth_can_begin(self, space, block, larger)
  @grow_on_last_page(space, block, larger, label)
  spec extended = self
  @grow_onto_unused_pages(space, larger, last_page_of(block), usage)
  spec added = self
  proof first_piece_has_grown(old self, extended, added, space, block, larger, usage)
  @update_overflow(space, block, larger)
  proof growth_replaces_block(old self, extended, added, self, space, block, larger, usage)
}

// Copies the block's last page if it's shared, unless no added byte lands there.
fn Machine.grow_on_last_page(edit self, space: SpaceId, block: Block, larger: Block, label: Str) {
  spec last = block.last_page()
  spec was = (old self).state(space, last)

  proved require @has_sound_pages() and was.is_in_use() and @has_piece(space, block, last)
  proved require block.address % granule_size == 0
    and larger.address == block.address
    and larger.size > block.size
  proved require was.blocks().used.is_hole(block.to(last), larger.to(last))
  claim grows_last_piece(old self, self, space, block, larger)
  claim @copies(space) == (old self).copies(space)
    or (was.is_shared and reports_copy(old self, self, space, last, :resize(Resize {
      from: block,
      to: larger,
      label,
    })))

  page = last_page_of(block)
  offset = block.address + block.size - page * page_size
  if offset == page_size { return }

  if @is_shared(space, page) {
    @copy_page(space, page, :resize(Resize { from: block, to: larger, label }))
  }

  prove every at: Int { @byte_at(space, at) == (old self).byte_at(space, at) }
  @extend_piece(space, page, block, larger)
  @store(space, page, offset, zeros[offset..end_on(larger, page) * granule_size])
}

// The page's bound in the hole index can stay, since its holes only get shorter.
fn Machine.extend_piece(edit self, space: SpaceId, page: Page, block: Block, larger: Block) {
  spec was = (old self).state(space, page)

  proved require @has_sound_pages() and was.is_private() and @has_piece(space, block, page)
  proved require block.address % granule_size == 0 and larger.address == block.address
  proved require was.blocks().used.is_hole(block.to(page), larger.to(page))
  claim changes_only(old self, self, space, page) and identical(@memory, old @memory)
  claim @state(space, page).is_sound() and @state(space, page).is_private()
  claim @state(space, page).blocks().overflow == was.blocks().overflow
  claim resizes_piece(was.blocks(), @state(space, page).blocks(), block, larger, page)

  spec is_first = page == block.first_page()
  end = end_on(block, page)
  new_end = end_on(larger, page)
  prove end == block.to(page) and new_end == larger.to(page)
  proof owner_is_alone(@memory, space, page)
  prove was.note is none and was.overflow is none and was.is_consistent()
  edit blocks = @layout_at(space, page)
  prove identical(blocks, was.blocks()) and blocks.has_piece(block.from(page), end, is_first)
  proof layout.piece_is_in_use(blocks, block.from(page), end, is_first)
  blocks.extend(end, new_end)
  proof layout.longer_piece_leaves_others(
    was.blocks(),
    blocks,
    block.from(page),
    end,
    new_end,
    is_first,
  )
  prove blocks.is_sound() and blocks.kind() == was.blocks().kind()
  prove every from: Granule, to: Length {
    if blocks.used.is_hole(from, to) { was.blocks().used.is_hole(from, to) }
  }

  prove identical(@state(space, page), PageState { ..was, layout: blocks })
}

// Gives a block any pages that it reaches after the one that was its last.
fn Machine.grow_onto_unused_pages(
  edit self,
  space: SpaceId,
  larger: Block,
  last: Page,
  usage: Usage,
) {
  proved require @has_sound_pages()
    and @state(space, last).is_in_use()
    and larger.is_on(last)
    and larger.has_shape()
  proved require every page in last + 1..larger.last_page() + 1 {
    @state(space, page).is_listed_unused
  }

  claim adds_later_pages(old self, self, space, larger, last, usage)

  count = last_page_of(larger) - last
  if count == 0 { return }
  proof later_pages_are_a_run(self, space, last, count)
  @books[space].unused.take_from(last + 1, count)
  proof taken_pages_are_blank(old self, self, space, last + 1, count)
  @add_pages(space, larger, last + 1, usage)
}

fn Machine.shrink(edit self, space: SpaceId, block: Block, smaller: Block) {
  proved require @is_sound() and @has_block(space, block)
  proved require smaller.address == block.address and smaller.size <= block.size
  claim replaces_block(old self, self, space, block, smaller)
    and only_lets_go(old self, self, space)
  claim @memory.frames_in_use() <= (old @memory).frames_in_use()
  claim Memory.copy_page never called and Memory.store never called

  proof block_has_shape(self, space, block)
  @update_overflow(space, block, smaller)
  spec whole = self
  proof end_can_now_be_freed(old self, whole, space, block, smaller)
  @free_end(space, block, smaller)
  proof shrinking_replaces_block(old self, whole, self, space, block, smaller)
}

// Frees the granules that a block has and the smaller one doesn't.
fn Machine.free_end(edit self, space: SpaceId, block: Block, smaller: Block) {
  proved require @can_free_end(space, block, smaller)
  claim @has_sound_pages()
    and changes_pages(old self, self, space, block.first_page(), block.last_page() + 1)
  claim only_lets_go(old self, self, space)
    and @memory.frames_in_use() <= (old @memory).frames_in_use()
  claim resizes_pieces(old self, self, space, block, smaller)

  each_piece(end_of(smaller), end_of(block) - end_of(smaller), (done, piece) => {
    invariant has_freed_end(old self, self, space, block, smaller, done)

    spec was = @state(space, piece.page).blocks()
    proof next_piece_can_be_freed(old self, self, space, block, smaller, done, piece)
    @free_piece(space, piece)
    proof freeing_resizes_piece(was, @state(space, piece.page).blocks(), block, smaller, piece.page)
  })

  proof freed_end_resizes_pieces(old self, self, space, block, smaller)
}

// Records a large block's new length at its first page, which stays shared if it is.
fn Machine.update_overflow(edit self, space: SpaceId, block: Block, resized: Block) {
  spec first = block.first_page()
  spec was = (old self).state(space, first)

  proved require @has_sound_pages()
    and was.is_in_use()
    and was.blocks().overflow == block.overflow()
  proved require resized.overflow() == block.overflow()
    or was.blocks().has_piece(0, granules_per_page, true)
  claim changes_overflow(old self, self, space, first)
  claim @state(space, first).blocks().overflow == resized.overflow()

  overflow = overflow_of(resized)
  if overflow == overflow_of(block) { return }
  page = first_page_of(block)
  prove was.is_consistent()
  proof layout.overflow_leaves_pieces(was.blocks(), overflow)
  if @is_shared(space, page) {
    @books[space].overflows[page] = overflow
    prove identical(@state(space, page), PageState { ..was, overflow })
  } else {
    proof owner_is_alone(@memory, space, page)
    prove was.is_private() and was.note is none and was.overflow is none
    prove identical(@layout_at(space, page), was.blocks())
    @layout_at(space, page).set_overflow(overflow)
    prove identical(@state(space, page), PageState {
      ..was,
      layout: was.blocks().with_overflow(overflow),
    })
  }

  prove identical(@state(space, page).blocks(), was.blocks().with_overflow(overflow))
}
