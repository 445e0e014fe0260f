// Finds blocks, and reads and writes their bytes.

part of forkheap

fn Machine.write(edit self, space: SpaceId, block: Block, offset: Size, bytes: [u8], label: Str)
    fails Problem {
  spec address = block.address + offset
  spec cause = Cause.write(Write { block, offset, size: bytes.size, label })

  proved require @is_sound()
  claim @is_sound()
  claim succeeds == ((old self).has_block(space, block) and offset + bytes.size <= block.size)
  claim if fails { identical(self, old self) }
  claim succeeds
    or if @has_block(space, block) { fails :out_of_bounds } else { fails :no_such_block }
  claim keeps_workers(old self, self, space) and keeps_others(old self, self, space)
  claim has_same_blocks(old self, space, self, space)
  claim if succeeds {
    has_written(old self, self, space, address, bytes, bytes.size)
  }

  claim if succeeds {
    @copies(space)
      == (old self).copies(space) + (old self).copies_for(space, address, bytes.size, cause)
  }

  @check_range(space, block, offset, bytes.size)
  each_piece(block.address + offset, bytes.size, (done, piece) => {
    invariant 0 <= done <= bytes.size
    invariant done == 0 or done == bytes.size or (address + done) % page_size == 0
    invariant @has_sound_pages() and leaves_others_alone(old @memory, @memory, space)
    invariant changes_pages(old self, self, space, address / page_size, page_after(address, done))
    invariant every page: Page {
      keeps_blocks((old self).state(space, page), @state(space, page))
    }

    invariant has_written(old self, self, space, address, bytes, done)
    invariant @copies(space)
      == (old self).copies(space) + (old self).copies_for(space, address, done, cause)

    if @is_shared(space, piece.page) {
      @copy_page(space, piece.page, :write(Write { block, offset, size: bytes.size, label }))
    }

    @store(space, piece.page, piece.offset, bytes[done..done + piece.size])
  })

  proof others_keep_blocks(old self, self, space)
  proof blocks_follow_pages(old self, space, self, space)
}

// This is Memory.store, with its claims put in terms of addresses and page states.
inline fn Machine.store(edit self, space: SpaceId, page: Page, offset: Size, bytes: [u8]) {
  proved require @is_well_formed() and @state(space, page).is_private()
  claim changes_only(old self, self, space, page)
  claim identical(@state(space, page), (old self).state(space, page))
  claim leaves_others_alone(old @memory, @memory, space)
  claim has_written(old self, self, space, page * page_size + offset, bytes, bytes.size)

  @memory.store(space, page, offset, bytes)
}

fn Machine.read_into(self, space: SpaceId, block: Block, offset: Size, edit buffer: [u8])
    fails Problem {
  proved require @is_sound()
  claim succeeds == (@has_block(space, block) and offset + buffer.size <= block.size)
  claim if fails { buffer == old buffer }
  claim succeeds
    or if @has_block(space, block) { fails :out_of_bounds } else { fails :no_such_block }
  claim if succeeds {
    every at in 0..buffer.size { buffer[at] == @byte_at(space, block.address + offset + at) }
  }

  @check_range(space, block, offset, buffer.size)
  each_piece(block.address + offset, buffer.size, (done, piece) => {
    // The buffer is right as far as it has been filled.
    invariant every at in 0..min(done, buffer.size) {
      buffer[at] == @byte_at(space, block.address + offset + at)
    }

    bytes = @memory.load(space, piece.page)[piece.offset..piece.offset + piece.size]
    buffer[done..done + piece.size].copy_from(bytes)
  })
}

fn Machine.check_range(self, space: SpaceId, block: Block, offset: Size, size: Size) fails Problem {
  proved require @has_sound_pages()

  // The numbers are the caller's. The two exceptions only have guards on the heap's own records.
  claim never panics except [Memory.frame_at, Layout.block_length]

  @check_block(space, block)
  if offset + size > block.size { fail :out_of_bounds }
}

fn Machine.check_block(self, space: SpaceId, block: Block) fails Problem {
  proved require @has_sound_pages()
  claim if @has_block(space, block) { succeeds } else { fails :no_such_block }

  if block.address % granule_size != 0 { fail :no_such_block }
  page = first_page_of(block)
  frame = @memory.frame_at(space, page) else fail :no_such_block
  blocks = @books[space].own_blocks(page, @layouts[frame])
  prove identical(blocks, @state(space, page).blocks()) and @state(space, page).is_consistent()
  if blocks.block_length(start_of(block)) != length_of(block.size) { fail :no_such_block }
}
