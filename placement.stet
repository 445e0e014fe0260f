// Chooses where a new block goes.

part of forkheap

data Hole { page: Page, start: Granule }

const zeros = [u8(0); page_size]

// Tries the places in order of the harm that they do. Copying a shared page comes last, because it
// costs as much memory as an unused page does, and gives less room.
fn Machine.place(edit self, space: SpaceId, size: Size, usage: Usage) -> Block? {
  claim before Memory.copy_page(_, _, _) {
    Machine.private_hole(_, space, length_of(size), :read_mostly) returned none
      and Machine.private_hole(_, space, length_of(size), :busy) returned none
  }

  length = length_of(size)
  if @private_hole(space, length, usage) is some(hole) { return @fill_hole(space, hole, size) }
  if @place_on_unused_pages(space, size, usage) is some(block) { return block }
  other = opposite(usage)
  if @private_hole(space, length, other) is some(hole) { return @fill_hole(space, hole, size) }

  hole = try (@shared_hole(space, length, usage) else @shared_hole(space, length, other))
  @copy_page(space, hole.page, :allocation(block_in(hole, size)))
  @fill_hole(space, hole, size)
}

table opposite(usage: Usage) -> Usage {
  :read_mostly => :busy
  :busy        => :read_mostly
}

// Returns the lowest hole that fits, on a private page for this usage.
fn Machine.private_hole(edit self, space: SpaceId, length: Size, usage: Usage) -> Hole? {
  if length >= granules_per_page { return none }
  edit holes = @books[space].private_holes
  loop {
    page = try holes.first_candidate(usage, length)
    used = @layouts[@memory.frame_in_use(space, page)].used
    if used.first_hole(length) is some(start) { return Hole { page, start } }
    holes.set(usage, page, used.longest_hole())
  }
}

// Returns a hole that fits on a shared page for this usage. It picks the page with the longest
// hole, so that the copy is likely to serve later blocks too.
fn Machine.shared_hole(edit self, space: SpaceId, length: Size, usage: Usage) -> Hole? {
  if length >= granules_per_page { return none }
  edit books = @books[space]
  loop {
    (page, bound) = try books.shared_holes.best_candidate(usage, length)
    var used = @layouts[@memory.frame_in_use(space, page)].used
    if books.notes.get(page) is some(freed) { used = used.minus(freed) }
    longest = used.longest_hole()
    if longest == bound {
      return Hole { page, start: used.first_hole(length) else panic("the longest hole fits") }
    }

    books.shared_holes.set(usage, page, longest)
  }
}

// The hole's page has to be private.
fn Machine.fill_hole(edit self, space: SpaceId, hole: Hole, size: Size) -> Block {
  length = length_of(size)
  @layouts[@memory.frame_in_use(space, hole.page)].add_block(hole.start, length)
  @memory.store(space, hole.page, hole.start * granule_size, zeros[..length * granule_size])
  block_in(hole, size)
}

fn block_in(hole: Hole, size: Size) -> Block {
  Block { address: hole.page * page_size + hole.start * granule_size, size }
}

// What the block leaves of its last page is a hole like any other.
fn Machine.place_on_unused_pages(edit self, space: SpaceId, size: Size, usage: Usage) -> Block? {
  length = length_of(size)
  count = length.ceil_div(granules_per_page)
  first = try @books[space].unused.take_run(count)
  for index in 0..count {
    here = min(length - index * granules_per_page, granules_per_page)
    frame = @memory.map(space, first + index)
    @set_layout(
      frame,
      if index == 0 {
        Layout.first_page(usage, here, length - here)
      } else {
        Layout.later_page(usage, here)
      },
    )

    @books[space].private_holes.set(usage, first + index, granules_per_page - here)
  }

  Block { address: first * page_size, size }
}

// Frames are numbered in the order of their first use, so a new one is next in the list.
fn Machine.set_layout(edit self, frame: FrameId, blocks: Layout) {
  if frame == @layouts.size { @layouts.push(blocks) } else { @layouts[frame] = blocks }
}
