// Chooses where a new block goes.

part of forkheap

// What a page is to one worker.
type PageStatus = unused | private | shared

data Hole { page: Page, start: Granule }

const zeros = [u8(0); page_size]

fn Machine.allocate(edit self, space: SpaceId, size: Size, usage: Usage) -> Block fails Problem {
  proved require @is_sound() and space < @books.size
  claim @is_sound() and keeps_others(old self, self, space)
  claim if (old self).has_room(space, size) { succeeds } else { fails :out_of_room }
  claim if fails {
    only_corrects_bounds(old self, self, space) and has_same_blocks(old self, space, self, space)
  }

  claim if succeeds {
    result.size == size and adds_block(old self, self, space, result)
  }

  claim if succeeds { is_well_placed(old self, self, space, result, usage) }
  claim if succeeds {
    @is_for(space, result, usage) and reuses_hole(old self, space, result, usage)
  }

  claim if succeeds { spares_kept_pages(old self, space, result) }

  block = @place(space, size, usage) else {
    proof others_keep_blocks(old self, self, space)
    proof blocks_follow_pages(old self, space, self, space)
    fail :out_of_room
  }

  proof pieces_make_block(old self, self, space, block)
  block
}

// Tries the places in order of the harm that they do. Copying a shared page comes last, because it
// costs as much memory as an unused page does, and gives less room. A kept page is the last of the
// private ones to be tried, and the last of the shared ones.
fn Machine.place(edit self, space: SpaceId, size: Size, usage: Usage) -> Block? {
  proved require @has_sound_pages() and space < @books.size
  claim (result is not none) == (old self).has_room(space, size)
  claim if result is none {
    only_corrects_bounds(old self, self, space) and has_same_pages(old self, self)
  }

  claim if result is some(block) {
    block.size == size and adds_pieces(old self, self, space, block)
  }

  claim if result is some(block) { is_well_placed(old self, self, space, block, usage) }
  claim if result is some(block) { @is_for(space, block, usage) }
  claim if result is some(block) { reuses_hole(old self, space, block, usage) }
  claim if result is some(block) { spares_kept_pages(old self, space, block) }
  claim before Machine.copy_page(_, _, _, _) {
    Machine.private_hole(_, space, length_of(size), :read_mostly) returned none
      and Machine.private_hole(_, space, length_of(size), :busy) returned none
      and Machine.private_hole(_, space, length_of(size), :mixed) returned none
      and Machine.private_hole(_, space, length_of(size), :kept) returned none
  }

  if @place_without_copy(space, size, usage) is some(block) { return block }
  spec searched = self
  found = @any_shared_hole(space, size, usage)
  proof search_leaves_holes(old self, searched, space, size, :shared, found)
  hole = try found
  proof hole_spares_kept_pages(old self, space, hole, size)
  @fill_shared_hole(space, hole, size, usage, :allocation(block_in(hole, size)))
}

inline fn Machine.place_without_copy(
  edit self,
  space: SpaceId,
  size: Size,
  usage: Usage,
) -> Block? {
  proved require @has_sound_pages() and space < @books.size
  claim (result is not none)
    == ((old self).has_unused_pages(space, size) or (old self).has_hole(space, size, :private))
  claim if result is none {
    only_corrects_bounds(old self, self, space) and has_same_pages(old self, self)
  }

  claim if result is some(block) {
    block.size == size and adds_pieces(old self, self, space, block)
  }

  claim if result is some(block) { is_well_placed(old self, self, space, block, usage) }
  claim if result is some(block) { @is_for(space, block, usage) }
  claim if result is some(block) { reuses_hole(old self, space, block, usage) }
  claim if result is some(block) { spares_kept_pages(old self, space, block) }
  claim if result is some(block) {
    @owns_pages(space, block) and copies_nothing(old self, self, space)
  }

  length = length_of(size)
  if @private_hole(space, length, same(usage)) is some(hole) {
    proof hole_spares_kept_pages(old self, space, hole, size)
    return @fill_hole(space, hole, size, usage)
  }

  if @place_on_unused_pages(space, size, usage) is some(block) { return block }
  spec searched = self
  found = @other_private_hole(space, size, usage)
  proof search_leaves_holes(old self, searched, space, size, :private, found)
  hole = try found
  proof hole_spares_kept_pages(old self, space, hole, size)
  @fill_hole(space, hole, size, usage)
}

// Tries the rest of the private pages, once those for the block's own usage have had no room.
inline fn Machine.other_private_hole(edit self, space: SpaceId, size: Size, usage: Usage) -> Hole? {
  proved require @has_sound_pages()
    and @is_search_result(space, length_of(size), same(usage), :private, none)
  claim only_corrects_bounds(old self, self, space) and has_same_pages(old self, self)
  claim (old self).is_best_hole(space, size, :private, result)

  length = length_of(size)
  @private_hole(space, length, :mixed)
    else @private_hole(space, length, opposite(usage))
    else @private_hole(space, length, :kept)
}

fn Machine.any_shared_hole(edit self, space: SpaceId, size: Size, usage: Usage) -> Hole? {
  proved require @has_sound_pages()
  claim (result is not none) == (old self).has_hole(space, size, :shared)
  claim only_corrects_bounds(old self, self, space) and has_same_pages(old self, self)
  claim if result is some(hole) {
    @state(space, hole.page).is_shared
      and @state(space, hole.page).has_hole(hole.start, length_of(size))
  }

  claim (old self).is_best_hole(space, size, :shared, result)

  length = length_of(size)
  found = @shared_hole(space, length, same(usage))
    else @shared_hole(space, length, :mixed)
    else @shared_hole(space, length, opposite(usage))
    else @shared_hole(space, length, :kept)
  prove if found is some(hole) {
    (old self).state(space, hole.page).is_shared
      and (old self).state(space, hole.page).has_hole(hole.start, length)
  }

  found
}

fn Machine.fill_shared_hole(
  edit self,
  space: SpaceId,
  hole: Hole,
  size: Size,
  usage: Usage,
  take cause: Cause,
) -> Block {
  spec was = (old self).state(space, hole.page)

  proved require @has_sound_pages() and was.is_shared and was.has_hole(hole.start, length_of(size))
  claim result == block_in(hole, size) and adds_pieces(old self, self, space, result)
  claim @is_for(space, result, usage) and reports_copy(old self, self, space, hole.page, cause)
  claim @owns_pages(space, result)

  @copy_page(space, hole.page, cause)
  prove every each: SpaceId, page: Page {
    keeps_blocks((old self).state(each, page), @state(each, page))
  }

  prove every at: Int { @byte_at(space, at) == (old self).byte_at(space, at) }
  @fill_hole(space, hole, size, usage)
}

table same(usage: Usage) -> PageKind {
  :read_mostly => :read_mostly
  :busy        => :busy
}

table opposite(usage: Usage) -> PageKind {
  :read_mostly => :busy
  :busy        => :read_mostly
}

// Returns the lowest hole that fits, on a private page of this kind.
inline fn Machine.private_hole(edit self, space: SpaceId, length: Size, kind: PageKind) -> Hole? {
  proved require @has_sound_pages() and length > 0
  claim only_corrects_bounds(old self, self, space) and has_same_pages(old self, self)
  claim (old self).is_search_result(space, length, kind, :private, result)

  proof index_lists_holes(self, space, length)
  if length >= granules_per_page { return none }
  edit holes = @books[space].private_holes
  loop {
    invariant only_corrects_bounds(old self, self, space) and has_same_pages(old self, self)

    spec before = self
    proof index_lists_holes(self, space, length)
    page = try holes.first_candidate(kind, length)
    proof listed_page_is_in_use(@state(space, page), kind)
    used = @layout_at(space, page).used
    if used.first_hole(length) is some(start) { return Hole { page, start } }
    holes.set(kind, page, used.longest_hole())
    prove changes_only(before, self, space, page) and @state(space, page).is_sound()
  }
}

// Returns a hole that fits on a shared page of this kind. It picks the page with the longest
// hole, so that the copy is likely to serve later blocks too.
inline fn Machine.shared_hole(edit self, space: SpaceId, length: Size, kind: PageKind) -> Hole? {
  proved require @has_sound_pages() and length > 0
  claim only_corrects_bounds(old self, self, space) and has_same_pages(old self, self)
  claim (old self).is_search_result(space, length, kind, :shared, result)

  proof index_lists_holes(self, space, length)
  if length >= granules_per_page { return none }
  edit books = @books[space]
  loop {
    invariant only_corrects_bounds(old self, self, space) and has_same_pages(old self, self)

    spec before = self
    proof index_lists_holes(self, space, length)
    (page, bound) = try books.shared_holes.best_candidate(kind, length)
    proof listed_page_is_in_use(@state(space, page), kind)
    used = books.own_blocks(page, @layout_at(space, page)).used
    longest = used.longest_hole()
    if longest == bound {
      return Hole { page, start: used.first_hole(length) else panic("the longest hole fits") }
    }

    books.shared_holes.set(kind, page, longest)
    prove changes_only(before, self, space, page) and @state(space, page).is_sound()
  }
}

fn Machine.fill_hole(edit self, space: SpaceId, hole: Hole, size: Size, usage: Usage) -> Block {
  spec was = (old self).state(space, hole.page)

  proved require @has_sound_pages()
    and was.is_private()
    and was.has_hole(hole.start, length_of(size))
  claim result == block_in(hole, size) and adds_pieces(old self, self, space, result)
  claim copies_nothing(old self, self, space) and @is_for(space, result, usage)
  claim @owns_pages(space, result)
  claim if was.blocks().is_only_for(usage) { is_among_its_kind(self, space, result, usage) }

  length = length_of(size)
  block = block_in(hole, size)
  proof owner_is_alone(@memory, space, hole.page)
  prove was.note is none and was.overflow is none and was.is_consistent()
  proof layout.overflow_fills_page(was.blocks())
  prove was.is_sound() and not was.blocks().used.is_hole(0, granules_per_page)
  prove not was.blocks().used.holds(hole.start)
  prove was.blocks().overflow == 0
  edit blocks = @layout_at(space, hole.page)
  old_kind = blocks.kind()
  blocks.add_block(hole.start, length, usage)
  @books[space].private_holes.move(hole.page, old_kind, blocks.kind())
  prove every from: Granule, to: Length {
    if @state(space, hole.page).blocks().used.is_hole(from, to) {
      was.blocks().used.is_hole(from, to)
    }
  }

  prove layout.lacks_piece(
    was.blocks(),
    @state(space, hole.page).blocks(),
    hole.start,
    hole.start + length,
    true,
  )
  prove changes_only(old self, self, space, hole.page) and @state(space, hole.page).is_sound()
  @store(space, hole.page, hole.start * granule_size, zeros[..length * granule_size])
  block
}

fn block_in(hole: Hole, size: Size) -> Block {
  Block { address: hole.page * page_size + hole.start * granule_size, size }
}

fn Machine.place_on_unused_pages(edit self, space: SpaceId, size: Size, usage: Usage) -> Block? {
  proved require @has_sound_pages() and space < @books.size
  claim (result is not none) == (old self).has_unused_pages(space, size)
  claim if result is none { identical(self, old self) }
  claim if result is some(block) {
    block.size == size
      and @is_for(space, block, usage)
      and @owns_pages(space, block)
      and adds_pieces(old self, self, space, block)
      and copies_nothing(old self, self, space)
      and is_among_its_kind(self, space, block, usage)
      and spares_kept_pages(old self, space, block)
  }

  count = page_count_of(size)
  first = try @books[space].unused.find_run(count)
  @books[space].unused.take_from(first, count)
  block = Block { address: first * page_size, size }
  prove every page in first..first + count { not (old self).state(space, page).is_in_use() }
  prove every page in first..first + count {
    identical(@state(space, page), PageState { is_within_capacity: true })
  } by {
    prove (old self).state(space, page).is_sound()
  }

  prove changes_pages(old self, self, space, first, first + count)
  @add_pages(space, block, first, usage)
  prove @state(space, first).is_new_page_of(block, first, usage) and @has_block(space, block)
  prove every page in first..first + count {
    lacks_piece_of((old self).state(space, page), @state(space, page), block, page)
  } by {
    new_page_has_one_piece(@state(space, page), block, page, usage)
  }

  prove every at in block.address..block.end() { (old self).byte_at(space, at) == 0 } by {
    unused_page_has_no_bytes(old self, space, at)
  }

  block
}

// Gives a block its pages from this one on, which have just been taken from the unused ones.
inline fn Machine.add_pages(edit self, space: SpaceId, block: Block, from: Page, usage: Usage) {
  proved require @is_well_formed() and block.address % page_size == 0 and block.is_on(from)
  proved require every page: Page {
    if page >= from and block.is_on(page) {
      identical(@state(space, page), PageState { is_within_capacity: true })
    }
  }

  claim changes_pages(old self, self, space, from, block.last_page() + 1)
  claim leaves_others_alone(old @memory, @memory, space) and copies_nothing(old self, self, space)
  claim every page in from..block.last_page() + 1 {
    @state(space, page).is_new_page_of(block, page, usage)
  }

  claim every at: Int { @byte_at(space, at) == (old self).byte_at(space, at) }

  for page in from..last_page_of(block) + 1 {
    invariant changes_pages(old self, self, space, from, page)

    // Each page so far is private, and has just the block's piece on it.
    invariant every each in from..page { @state(space, each).is_new_page_of(block, each, usage) }

    end = end_on(block, page)
    blocks = if page == first_page_of(block) {
      Layout.first_page(usage, end, overflow_of(block))
    } else {
      Layout.later_page(usage, end)
    }

    @add_page(space, page, blocks, granules_per_page - end)
  }
}

inline fn Machine.add_page(edit self, space: SpaceId, page: Page, blocks: Layout, hole: Length) {
  proved require @is_well_formed()
    and identical(@state(space, page), PageState { is_within_capacity: true })
  proved require blocks.is_sound() and blocks.used.holds(0) and blocks.used.has_no_hole_over(hole)
  claim changes_only(old self, self, space, page) and copies_nothing(old self, self, space)
  claim leaves_others_alone(old @memory, @memory, space)
  claim @state(space, page).is_sound() and identical(@state(space, page).blocks(), blocks)
  claim @state(space, page).is_private()
  claim every at: Int { @byte_at(space, at) == (old self).byte_at(space, at) }

  frame = @memory.map(space, page)
  proof owner_is_alone(@memory, space, page)
  @set_layout(frame, blocks)
  @books[space].private_holes.set(blocks.kind(), page, hole)
}

// Frames are numbered in the order of their first use, so a new one is next in the list.
fn Machine.set_layout(edit self, frame: FrameId, blocks: Layout) {
  if frame == @layouts.size { @layouts.push(blocks) } else { @layouts[frame] = blocks }
}
