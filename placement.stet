// Chooses where a new block goes.

part of forkheap

data Hole { page: Page, start: Granule }

const zeros = [u8(0); page_size]

fn Heap.place(edit self, space: SpaceId, size: Size, usage: Usage) -> Block? {
  length = length_of(size)
  if @private_hole(space, length, usage) is some(hole) { return @fill_hole(space, hole, size) }
  @place_on_unused_pages(space, size, usage)
}

// Returns the lowest hole that fits, on a private page for this usage.
fn Heap.private_hole(edit self, space: SpaceId, length: Size, usage: Usage) -> Hole? {
  if length >= granules_per_page { return none }
  edit holes = @books[space].private_holes
  loop {
    page = try holes.first_candidate(usage, length)
    used = @layouts[@memory.frame_in_use(space, page)].used
    if used.first_hole(length) is some(start) { return Hole { page, start } }
    holes.set(usage, page, used.longest_hole())
  }
}

// The hole's page has to be private.
fn Heap.fill_hole(edit self, space: SpaceId, hole: Hole, size: Size) -> Block {
  length = length_of(size)
  @layouts[@memory.frame_in_use(space, hole.page)].add_block(hole.start, length)
  @memory.store(space, hole.page, hole.start * granule_size, zeros[..length * granule_size])
  block_in(hole, size)
}

fn block_in(hole: Hole, size: Size) -> Block {
  Block { address: hole.page * page_size + hole.start * granule_size, size }
}

// What the block leaves of its last page is a hole like any other.
fn Heap.place_on_unused_pages(edit self, space: SpaceId, size: Size, usage: Usage) -> Block? {
  length = length_of(size)
  count = length.ceil_div(granules_per_page)
  first = try @books[space].unused.take_run(count)
  for index in 0..count {
    here = min(length - index * granules_per_page, granules_per_page)
    frame = @memory.map(space, first + index)
    @set_layout(
      frame,
      if index == 0 {
        Layout.first_page(usage, here, length - here)
      } else {
        Layout.later_page(usage, here)
      },
    )

    @books[space].private_holes.set(usage, first + index, granules_per_page - here)
  }

  Block { address: first * page_size, size }
}

// Frames are numbered in the order of their first use, so a new one is next in the list.
fn Heap.set_layout(edit self, frame: FrameId, blocks: Layout) {
  if frame == @layouts.size { @layouts.push(blocks) } else { @layouts[frame] = blocks }
}
