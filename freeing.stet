// Frees blocks. Nothing here writes to a page.

part of forkheap

fn Machine.free(edit self, space: SpaceId, block: Block) fails Problem {
  @check_block(space, block)
  each_piece(
    block.address,
    length_of(block.size) * granule_size,
    (_, piece) => @free_piece(space, piece),
  )
}

// Frees the part of a block that's on one page.
fn Machine.free_piece(edit self, space: SpaceId, piece: Piece) {
  start = piece.offset / granule_size
  freed = Granules.span(start, start + piece.size / granule_size)
  if @is_shared(space, piece.page) { return @note_free(space, piece.page, start, freed) }

  edit blocks = @layouts[@memory.frame_in_use(space, piece.page)]
  blocks.remove(freed)
  if blocks.used.is_empty() { return @give_back(space, piece.page) }
  @books[space].private_holes.add_hole(blocks.usage, piece.page, blocks.used.hole_around(start))
}

fn Machine.note_free(edit self, space: SpaceId, page: Page, start: Granule, freed: Granules) {
  blocks = @layouts[@memory.frame_in_use(space, page)]
  edit note = @books[space].notes.get_or_insert(page, Granules.empty())
  note = note.plus(freed)
  used = blocks.used.minus(note)
  if used.is_empty() { return @give_back(space, page) }
  @books[space].shared_holes.add_hole(blocks.usage, page, used.hole_around(start))
}

// Gives up a page on which the worker has no blocks left.
fn Machine.give_back(edit self, space: SpaceId, page: Page) {
  usage = @layouts[@memory.frame_in_use(space, page)].usage
  edit books = @books[space]
  books.private_holes.set(usage, page, 0)
  books.shared_holes.set(usage, page, 0)
  books.notes.swap_remove(page)
  books.unused.give_back(page)
  @unmap(space, page)
}
