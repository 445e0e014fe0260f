// Chooses where a new block goes, and puts it there.

part of forkheap

// What a page is to one worker.
type PageStatus = unused | private | shared

// Where a block could go, which is a hole or else the first of a run of unused pages.
data Place { page: Page, start: Granule, status: PageStatus }

const zeros = [u8(0); page_size]

fn Machine.allocate(edit self, space: SpaceId, size: Size, usage: Usage) -> Block fails Problem {
  proved require @is_sound() and space < @books.size
  claim @is_sound() and keeps_others(old self, self, space)
  claim if (old self).has_room(space, size) { succeeds } else { fails :out_of_room }
  claim if fails {
    only_corrects_bounds(old self, self, space) and has_same_blocks(old self, space, self, space)
  }

  claim if succeeds {
    result.size == size and adds_block(old self, self, space, result)
  }

  claim if succeeds { is_well_placed(old self, self, space, result, usage) }
  claim if succeeds {
    @is_for(space, result, usage) and reuses_hole(old self, space, result, usage)
  }

  claim if succeeds { spares_kept_pages(old self, space, result) }
  claim before Machine.copy_page(_, _, _, _) {
    Machine.private_hole(_, space, length_of(size), :read_mostly) returned none
      and Machine.private_hole(_, space, length_of(size), :busy) returned none
      and Machine.private_hole(_, space, length_of(size), :mixed) returned none
      and Machine.private_hole(_, space, length_of(size), :kept) returned none
  }

  found = @find_place(space, size, usage, may_copy: true)
  spec searched = self
  proof search_leaves_blocks(old self, self, space)
  place = found else fail :out_of_room
  block = block_at(place, size)
  @fill(space, place, block, usage, () => :allocation(block))
  proof best_place_is_well_chosen(old self, space, place, block, usage)
  proof search_then_fill(old self, searched, self, space, place, block, usage)
  block
}

// Tries README.md's six places, in order of the harm that they do. Copying a shared page comes
// last, because it costs as much memory as an unused page does, and gives less room.
inline fn Machine.find_place(
  edit self,
  space: SpaceId,
  size: Size,
  usage: Usage,
  may_copy: Bool,
) -> Place? {
  proved require @has_sound_pages() and space < @books.size
  claim only_searches(old self, self, space)
  claim (result is not none)
    == if may_copy {
      (old self).has_room(space, size)
    } else {
      (old self).has_room_without_copy(space, size)
    }

  claim if result is some(place) { (old self).is_best_place(space, place, size, usage) }

  proof searches_show_holes(self, space, size, :private)
  proof searches_show_holes(self, space, size, :shared)
  length = length_of(size)

  // Places 1 to 4 copy nothing. The third is a mixed page, or else one for the other usage.
  without_copy = @private_hole(space, length, same(usage))
    else @unused_pages(space, size)
    else @private_hole(space, length, :mixed)
    else @private_hole(space, length, opposite(usage))
    else @private_hole(space, length, :kept)
  if without_copy is not none or not may_copy { return without_copy }

  // Places 5 and 6 copy a page. The fifth is any that isn't kept.
  @shared_hole(space, length, same(usage))
    else @shared_hole(space, length, :mixed)
    else @shared_hole(space, length, opposite(usage))
    else @shared_hole(space, length, :kept)
}

table same(usage: Usage) -> PageKind {
  :read_mostly => :read_mostly
  :busy        => :busy
}

table opposite(usage: Usage) -> PageKind {
  :read_mostly => :busy
  :busy        => :read_mostly
}

// Returns the lowest hole that fits, on a private page of this kind.
inline fn Machine.private_hole(edit self, space: SpaceId, length: Size, kind: PageKind) -> Place? {
  proved require @has_sound_pages() and length > 0
  claim only_searches(old self, self, space)
  claim (old self).is_search_result(space, length, kind, :private, result)

  proof index_lists_holes(self, space, length)
  if length >= granules_per_page { return none }
  edit holes = @books[space].private_holes
  loop {
    invariant only_corrects_bounds(old self, self, space) and has_same_pages(old self, self)

    spec before = self
    proof index_lists_holes(self, space, length)
    page = try holes.first_candidate(kind, length)
    proof listed_page_is_in_use(@state(space, page), kind)
    used = @layout_at(space, page).used
    if used.first_hole(length) is some(start) { return Place { page, start, status: :private } }
    holes.set(kind, page, used.longest_hole())
    prove changes_only(before, self, space, page) and @state(space, page).is_sound()
  }
}

// Returns the lowest run of unused pages that fits.
inline fn Machine.unused_pages(self, space: SpaceId, size: Size) -> Place? {
  proved require @has_sound_pages() and space < @books.size
  claim (result is not none) == @has_unused_pages(space, size)
  claim if result is some(place) { place.status == :unused and @fits(space, place, size) }

  page = try @books[space].unused.find_run(page_count_of(size))
  Place { page, start: 0, status: :unused }
}

// Returns a hole that fits on a shared page of this kind. It picks the page with the longest
// hole, so that the copy is likely to serve later blocks too.
inline fn Machine.shared_hole(edit self, space: SpaceId, length: Size, kind: PageKind) -> Place? {
  proved require @has_sound_pages() and length > 0
  claim only_searches(old self, self, space)
  claim (old self).is_search_result(space, length, kind, :shared, result)

  proof index_lists_holes(self, space, length)
  if length >= granules_per_page { return none }
  edit books = @books[space]
  loop {
    invariant only_corrects_bounds(old self, self, space) and has_same_pages(old self, self)

    spec before = self
    proof index_lists_holes(self, space, length)
    (page, bound) = try books.shared_holes.best_candidate(kind, length)
    proof listed_page_is_in_use(@state(space, page), kind)
    used = books.own_blocks(page, @layout_at(space, page)).used
    longest = used.longest_hole()
    if longest == bound {
      start = used.first_hole(length) else panic("the longest hole fits")
      return Place { page, start, status: :shared }
    }

    books.shared_holes.set(kind, page, longest)
    prove changes_only(before, self, space, page) and @state(space, page).is_sound()
  }
}

fn block_at(place: Place, size: Size) -> Block {
  Block { address: place.page * page_size + place.start * granule_size, size }
}

// Puts a block of zeros in a place that fits it. The cause is only asked for if a page is copied.
inline fn Machine.fill(
  edit self,
  space: SpaceId,
  place: Place,
  block: Block,
  usage: Usage,
  cause: pure fn() -> Cause,
) {
  proved require @has_sound_pages() and @fits(space, place, block.size) and block.is_at(place)
  claim fills_place(old self, self, space, place, block, usage)
  claim if place.status == :shared { reports_copy(old self, self, space, place.page, cause()) }

  match place.status {
    :unused => @fill_unused_pages(space, place, block, usage)
    :private => @fill_hole(space, place, block, usage)
    :shared => @fill_shared_hole(space, place, block, usage, cause())
  }
}

fn Machine.fill_shared_hole(
  edit self,
  space: SpaceId,
  hole: Place,
  block: Block,
  usage: Usage,
  take cause: Cause,
) {
  proved require @has_sound_pages()
    and hole.status == :shared
    and @fits(space, hole, block.size)
    and block.is_at(hole)
  claim fills_place(old self, self, space, hole, block, usage)
  claim reports_copy(old self, self, space, hole.page, cause)

  @copy_page(space, hole.page, cause)
  prove every each: SpaceId, page: Page {
    keeps_blocks((old self).state(each, page), @state(each, page))
  }

  prove every at: Int { @byte_at(space, at) == (old self).byte_at(space, at) }
  @fill_hole(space, Place { ..hole, status: :private }, block, usage)
}

inline fn Machine.fill_hole(edit self, space: SpaceId, hole: Place, block: Block, usage: Usage) {
  spec was = (old self).state(space, hole.page)

  proved require @has_sound_pages()
    and hole.status == :private
    and @fits(space, hole, block.size)
    and block.is_at(hole)
  claim fills_place(old self, self, space, hole, block, usage)

  length = length_of(block.size)
  proof owner_is_alone(@memory, space, hole.page)
  prove was.note is none and was.overflow is none and was.is_consistent()
  proof layout.overflow_fills_page(was.blocks())
  prove was.is_sound() and not was.blocks().used.is_hole(0, granules_per_page)
  prove not was.blocks().used.holds(hole.start)
  prove was.blocks().overflow == 0
  edit blocks = @layout_at(space, hole.page)
  old_kind = blocks.kind()
  blocks.add_block(hole.start, length, usage)
  @books[space].private_holes.move(hole.page, old_kind, blocks.kind())
  prove every from: Granule, to: Length {
    if @state(space, hole.page).blocks().used.is_hole(from, to) {
      was.blocks().used.is_hole(from, to)
    }
  }

  prove layout.lacks_piece(
    was.blocks(),
    @state(space, hole.page).blocks(),
    hole.start,
    hole.start + length,
    true,
  )
  prove changes_only(old self, self, space, hole.page) and @state(space, hole.page).is_sound()
  @store(space, hole.page, hole.start * granule_size, zeros[..length * granule_size])
  prove block.first_page() == hole.page and block.last_page() == hole.page
  prove block.from(hole.page) == hole.start and block.to(hole.page) == hole.start + length
  prove lacks_block(old self, self, space, block)
  prove adds_pieces(old self, self, space, block)
  prove @is_for(space, block, usage)
}

inline fn Machine.fill_unused_pages(
  edit self,
  space: SpaceId,
  place: Place,
  block: Block,
  usage: Usage,
) {
  proved require @has_sound_pages()
    and place.status == :unused
    and @fits(space, place, block.size)
    and block.is_at(place)
  claim fills_place(old self, self, space, place, block, usage)

  first = place.page
  count = page_count_of(block.size)
  @books[space].unused.take_from(first, count)
  proof taken_pages_are_blank(old self, self, space, first, count)
  @add_pages(space, block, first, usage)
  prove @state(space, first).is_new_page_of(block, first, usage) and @has_block(space, block)
  prove every page in first..first + count {
    lacks_piece_of((old self).state(space, page), @state(space, page), block, page)
  } by {
    new_page_has_one_piece(@state(space, page), block, page, usage)
  }

  prove every at in block.address..block.end() { (old self).byte_at(space, at) == 0 } by {
    unused_page_has_no_bytes(old self, space, at)
  }

  proof new_pages_are_alike(self, space, block, usage)
  prove adds_pieces(old self, self, space, block)
}

// Gives a block its pages from this one on, which have just been taken from the unused ones.
inline fn Machine.add_pages(edit self, space: SpaceId, block: Block, from: Page, usage: Usage) {
  proved require @is_well_formed() and block.address % page_size == 0 and block.is_on(from)
  proved require every page: Page {
    if page >= from and block.is_on(page) {
      identical(@state(space, page), PageState { is_within_capacity: true })
    }
  }

  claim changes_pages(old self, self, space, from, block.last_page() + 1)
  claim leaves_others_alone(old @memory, @memory, space) and copies_nothing(old self, self, space)
  claim every page in from..block.last_page() + 1 {
    @state(space, page).is_new_page_of(block, page, usage)
  }

  claim every at: Int { @byte_at(space, at) == (old self).byte_at(space, at) }

  for page in from..last_page_of(block) + 1 {
    invariant changes_pages(old self, self, space, from, page)

    // Each page so far is private, and has just the block's piece on it.
    invariant every each in from..page { @state(space, each).is_new_page_of(block, each, usage) }

    end = end_on(block, page)
    blocks = if page == first_page_of(block) {
      Layout.first_page(usage, end, overflow_of(block))
    } else {
      Layout.later_page(usage, end)
    }

    @add_page(space, page, blocks, granules_per_page - end)
  }
}

inline fn Machine.add_page(edit self, space: SpaceId, page: Page, blocks: Layout, hole: Length) {
  proved require @is_well_formed()
    and identical(@state(space, page), PageState { is_within_capacity: true })
  proved require blocks.is_sound() and blocks.used.holds(0) and blocks.used.has_no_hole_over(hole)
  claim changes_only(old self, self, space, page) and copies_nothing(old self, self, space)
  claim leaves_others_alone(old @memory, @memory, space)
  claim @state(space, page).is_sound() and identical(@state(space, page).blocks(), blocks)
  claim @state(space, page).is_private()
  claim every at: Int { @byte_at(space, at) == (old self).byte_at(space, at) }

  frame = @memory.map(space, page)
  proof owner_is_alone(@memory, space, page)
  @set_layout(frame, blocks)
  @books[space].private_holes.set(blocks.kind(), page, hole)
}

// Frames are numbered in the order of their first use, so a new one is next in the list.
fn Machine.set_layout(edit self, frame: FrameId, blocks: Layout) {
  if frame == @layouts.size { @layouts.push(blocks) } else { @layouts[frame] = blocks }
}
