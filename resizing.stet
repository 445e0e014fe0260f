// Changes the size of a block, and leaves as many of its pages shared as it can.

part of forkheap

fn Machine.resize(edit self, space: SpaceId, block: Block, size: Size) -> Block fails Problem {
  @check_block(space, block)
  in_place = Block { ..block, size }
  if size > block.size { todo() }
  @shrink(space, block, in_place)
  in_place
}

fn Machine.shrink(edit self, space: SpaceId, block: Block, smaller: Block) {
  @update_overflow(space, block, smaller)
  each_piece(end_of(smaller), end_of(block) - end_of(smaller), (_, piece) => {
    @free_piece(space, piece)
  })
}

// Records a large block's new length at its first page, which stays shared if it is.
fn Machine.update_overflow(edit self, space: SpaceId, block: Block, resized: Block) {
  overflow = overflow_of(resized)
  if overflow == overflow_of(block) { return }
  page = block.address / page_size
  if @is_shared(space, page) {
    @books[space].overflows[page] = overflow
  } else {
    @layouts[@memory.frame_in_use(space, page)].set_overflow(overflow)
  }
}

// Counts a block's granules that lie past its first page.
fn overflow_of(block: Block) -> Size { max(length_of(block.size) - granules_per_page, 0) }
