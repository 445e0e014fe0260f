// Finds blocks, and reads and writes their bytes.

part of forkheap

fn Machine.write(edit self, space: SpaceId, block: Block, offset: Size, bytes: [u8], label: Str)
    fails Problem {
  @check_range(space, block, offset, bytes.size)
  each_piece(block.address + offset, bytes.size, piece => {
    if @is_shared(space, piece.page) {
      @copy_page(space, piece.page, :write(Write { block, offset, size: bytes.size, label }))
    }

    @memory.store(space, piece.page, piece.offset, bytes[piece.done..piece.done + piece.size])
  })
}

fn Machine.read_into(self, space: SpaceId, block: Block, offset: Size, edit buffer: [u8])
    fails Problem {
  @check_range(space, block, offset, buffer.size)
  each_piece(block.address + offset, buffer.size, piece => {
    bytes = @memory.load(space, piece.page)[piece.offset..piece.offset + piece.size]
    buffer[piece.done..piece.done + piece.size].copy_from(bytes)
  })
}

fn Machine.check_range(self, space: SpaceId, block: Block, offset: Size, size: Size) fails Problem {
  @check_block(space, block)
  if offset + size > block.size { fail :out_of_bounds }
}

fn Machine.check_block(self, space: SpaceId, block: Block) fails Problem {
  if block.address % granule_size != 0 { fail :no_such_block }
  page = block.address / page_size
  start = block.address % page_size / granule_size
  frame = @memory.frame_at(space, page) else fail :no_such_block
  if @layouts[frame].block_length(start) != length_of(block.size) { fail :no_such_block }
  if @books[space].notes.get(page) is some(freed) and freed.has(start) { fail :no_such_block }
}

// Returns the number of granules that a block takes. An empty one still needs its own address.
fn length_of(size: Size) -> Size { max(size.ceil_div(granule_size), 1) }

// The part of a range of addresses that's on one page. `done` counts the range's bytes before it.
data Piece { page: Page, offset: Size, size: Size, done: Size }

fn each_piece(address: Size, size: Size, visit: fn(Piece)) {
  var done: Size = 0
  while done < size {
    at = address + done
    offset = at % page_size
    piece = Piece { page: at / page_size, offset, size: min(size - done, page_size - offset), done }
    visit(piece)
    done += piece.size
  }
}
