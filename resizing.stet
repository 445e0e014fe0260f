// Changes the size of a block, and leaves as many of its pages shared as it can.

part of forkheap

fn Machine.resize(edit self, space: SpaceId, block: Block, size: Size, label: Str) -> Block
    fails Problem {
  @check_block(space, block)
  in_place = Block { ..block, size }
  if size <= block.size {
    @shrink(space, block, in_place)
    return in_place
  }

  // A small block would rather move than copy its page. A large one would lose more by moving.
  usage = @usage_of(space, block)
  has_room = @has_room_to_grow(space, block, size)
  if has_room and (size > page_size or not @is_shared(space, block.address / page_size)) {
    @grow(space, block, in_place, usage, label)
    return in_place
  }

  if @place_without_copy(space, size, usage) is some(moved) {
    @move(space, block, moved)
    return moved
  }

  if has_room {
    @grow(space, block, in_place, usage, label)
    return in_place
  }

  hole = @any_shared_hole(space, size, usage) else fail :out_of_room
  cause = Cause.resize(Resize { from: block, to: block_in(hole, size), label })
  moved = @fill_shared_hole(space, hole, size, usage, cause)
  @move(space, block, moved)
  moved
}

fn Machine.usage_of(self, space: SpaceId, block: Block) -> Usage {
  frame = @memory.frame_in_use(space, block.address / page_size)
  @layouts[frame].usage_of(block.address % page_size / granule_size)
}

// Copies a block's bytes to a larger one that has just been placed, and frees it. Only a block that
// starts a page can cross pages, so each piece lands on one page.
fn Machine.move(edit self, space: SpaceId, block: Block, moved: Block) fails Problem {
  each_piece(block.address, block.size, (done, piece) => {
    bytes = copy @memory.load(space, piece.page)[piece.offset..piece.offset + piece.size]
    address = moved.address + done
    @store(space, address / page_size, address % page_size, bytes)
  })

  @free(space, block)
}

fn Machine.has_room_to_grow(self, space: SpaceId, block: Block, size: Size) -> Bool {
  offset = block.address % page_size
  if offset > 0 and offset + size > page_size { return false }

  larger = Block { ..block, size }
  page = last_page_of(block)
  used = @books[space].own_blocks(page, @layouts[@memory.frame_in_use(space, page)]).used
  used.next_present(end_on(block, page)) >= end_on(larger, page)
    and @books[space].unused.run_after(page) >= last_page_of(larger) - page
}

// Of the block's own pages, this writes only to the last, and only if added bytes land there.
fn Machine.grow(edit self, space: SpaceId, block: Block, larger: Block, usage: Usage, label: Str) {
  page = last_page_of(block)
  offset = block.address + block.size - page * page_size
  if offset < page_size {
    if @is_shared(space, page) {
      @copy_page(space, page, :resize(Resize { from: block, to: larger, label }))
    }

    end = end_on(larger, page)
    @layouts[@memory.frame_in_use(space, page)].extend(end_on(block, page), end)
    @store(space, page, offset, zeros[offset..end * granule_size])
  }

  if last_page_of(larger) > page {
    @books[space].unused.take_from(page + 1, last_page_of(larger) - page)
    @add_pages(space, larger, page + 1, usage)
  }

  @update_overflow(space, block, larger)
}

fn Machine.shrink(edit self, space: SpaceId, block: Block, smaller: Block) {
  @update_overflow(space, block, smaller)
  each_piece(end_of(smaller), end_of(block) - end_of(smaller), (_, piece) => {
    @free_piece(space, piece)
  })
}

// Records a large block's new length at its first page, which stays shared if it is.
fn Machine.update_overflow(edit self, space: SpaceId, block: Block, resized: Block) {
  overflow = overflow_of(resized)
  if overflow == overflow_of(block) { return }
  page = block.address / page_size
  if @is_shared(space, page) {
    @books[space].overflows[page] = overflow
  } else {
    @layouts[@memory.frame_in_use(space, page)].set_overflow(overflow)
  }
}

// Counts a block's granules that lie past its first page.
fn overflow_of(block: Block) -> Size { max(length_of(block.size) - granules_per_page, 0) }

fn last_page_of(block: Block) -> Page { (end_of(block) - 1) / page_size }

// Returns where a block's piece on this page ends, in granules.
fn end_on(block: Block, page: Page) -> Length {
  min(end_of(block) / granule_size - page * granules_per_page, granules_per_page)
}
