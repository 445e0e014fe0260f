// Frees blocks. Nothing here writes to a page.

part of forkheap

fn Machine.free(edit self, space: SpaceId, block: Block) fails Problem {
  proved require @is_sound()
  claim @is_sound()
  claim if (old self).has_block(space, block) { succeeds } else { fails :no_such_block }
  claim if fails { identical(self, old self) }
  claim keeps_workers(old self, self, space) and keeps_others(old self, self, space)
  claim only_lets_go(old self, self, space) and keeps_usages(self, old self, space)
  claim if succeeds {
    every other: Block {
      @has_block(space, other)
        == ((old self).has_block(space, other) and other.address != block.address)
    }
  }

  claim every other: Block {
    if @has_block(space, other) { keeps_bytes(old self, self, space, other) }
  } by {
    is_on_pages_in_use(self, space, other)
  }

  @check_block(space, block)

  // An importer with claims proves this again with no saved proofs, and needs the steps here.
  proof block_has_shape(self, space, block)
  each_piece(block.address, length_of(block.size) * granule_size, (done, piece) => {
    invariant 0 <= done <= block.end() - block.address
    invariant done == 0
      or block.address + done == block.end()
      or (block.address + done) % page_size == 0

    // Each page stays sound, though the block is incomplete until its last piece has gone.
    invariant @has_sound_pages() and only_lets_go(old self, self, space)
    invariant changes_pages(
      old self,
      self,
      space,
      block.first_page(),
      page_after(block.address, done),
    )
    invariant every page: Page {
      if block.first_page() <= page < page_after(block.address, done) {
        lacks_piece_of(@state(space, page), (old self).state(space, page), block, page)
      }
    }

    prove piece.is_at(block.address + done, block.end()) and block.is_on(piece.page)
    prove (old self).has_piece(space, block, piece.page)
    prove piece.from() == block.from(piece.page) and piece.to() == block.to(piece.page)
    spec was = @state(space, piece.page)
    spec is_first = piece.page == block.first_page()
    prove was.is_consistent()
    proof layout.end_can_be_freed(was.blocks(), piece.from(), piece.to(), is_first, piece.from())
    @free_piece(space, piece)
    proof freeing_removes_piece(
      was.blocks(),
      @state(space, piece.page).blocks(),
      piece.from(),
      piece.to(),
      is_first,
    )
  })

  proof others_keep_blocks(old self, self, space)
  proof only_one_block_differs(self, old self, space, block)
  proof blocks_stay_complete(self, old self, space, block)
  proof no_piece_strays(self, old self, space, block)
  proof usages_stay(self, old self, space, block)
}

// Frees the part of a block that's on one page, or the end of that part.
fn Machine.free_piece(edit self, space: SpaceId, piece: Piece) {
  spec was = (old self).state(space, piece.page)

  proved require @has_sound_pages()
    and was.is_in_use()
    and was.blocks().can_free(piece.from(), piece.to())
  claim changes_pages(old self, self, space, piece.page, piece.page + 1)
  claim @state(space, piece.page).is_sound() and only_lets_go(old self, self, space)
  claim @memory.frames_in_use() <= (old @memory).frames_in_use()
  claim layout.frees(was.blocks(), @state(space, piece.page).blocks(), piece.from(), piece.to())

  page = piece.page
  start = piece.offset / granule_size
  end = start + piece.size / granule_size
  is_shared = @is_shared(space, page)
  (old_kind, left) = if is_shared {
    @note_free(space, page, start, end)
  } else {
    @free_in_layout(space, page, start, end)
  }

  proof freeing_keeps_page_consistent(was, @state(space, page), left, start, end)
  if left.used.is_empty() { return @give_back(space, page, is_shared) }

  spec freed = @state(space, page)
  @list_hole(space, page, is_shared, old_kind, left, start)
  proof listed_hole_restores_page(was, freed, @state(space, page), left, start, end)
}

// Frees granules on a private page. It returns the kind that the page had, and the blocks that are
// left on it.
inline fn Machine.free_in_layout(
  edit self,
  space: SpaceId,
  page: Page,
  start: Granule,
  end: Length,
) -> (PageKind, Layout) {
  spec was = (old self).state(space, page)

  proved require @has_sound_pages() and was.is_private() and was.blocks().can_free(start, end)
  claim records_free(old self, self, space, page, start, end)
  claim result.0 == was.blocks().kind() and layout.frees(was.blocks(), result.1, start, end)

  proof owner_is_alone(@memory, space, page)
  prove was.note is none and was.overflow is none and was.is_consistent()
  edit blocks = @layout_at(space, page)
  old_kind = blocks.kind()
  blocks.remove(Granules.span(start, end))
  prove layout.frees(was.blocks(), blocks, start, end)
  proof layout.freeing_leaves_hole(was.blocks(), blocks, start, end)
  prove identical(@state(space, page), PageState { ..was, layout: blocks })
  (old_kind, blocks)
}

// Does the same on a shared page, whose layout can't change, by adding to the worker's note.
inline fn Machine.note_free(
  edit self,
  space: SpaceId,
  page: Page,
  start: Granule,
  end: Length,
) -> (PageKind, Layout) {
  spec was = (old self).state(space, page)

  proved require @has_sound_pages() and was.is_in_use() and was.blocks().can_free(start, end)
  proved require was.is_shared
  claim records_free(old self, self, space, page, start, end)
  claim result.0 == was.blocks().kind() and layout.frees(was.blocks(), result.1, start, end)

  var blocks = @books[space].own_blocks(page, @layout_at(space, page))
  prove identical(blocks, was.blocks()) and was.is_consistent()
  old_kind = blocks.kind()
  freed = Granules.span(start, end)
  blocks.remove(freed)
  edit note = @books[space].notes.get_or_insert(page, Granules.empty())
  note = note.plus(freed)
  proof note_frees_span(was, note, start, end)
  prove changes_only(old self, self, space, page)
  prove identical(@state(space, page), PageState { ..was, note })
  (old_kind, blocks)
}

// Tells the page's index about the hole around a granule that has just been freed, and about the
// page's new kind.
inline fn Machine.list_hole(
  edit self,
  space: SpaceId,
  page: Page,
  is_shared: Bool,
  old_kind: PageKind,
  left: Layout,
  at: Granule,
) {
  spec was = (old self).state(space, page)

  proved require @is_well_formed()
    and was.is_in_use()
    and was.is_shared == is_shared
    and was.bounds().are_only_for(old_kind)
  claim changes_only(old self, self, space, page) and identical(@memory, old @memory)
  claim @state(space, page).lists_hole(was, old_kind, left, at)

  edit books = @books[space]
  edit holes = if is_shared { books.shared_holes } else { books.private_holes }
  kind = left.kind()
  holes.move(page, old_kind, kind)
  holes.add_hole(kind, page, left.used.hole_around(at))
}

// Gives up a page on which the worker has no blocks left.
fn Machine.give_back(edit self, space: SpaceId, page: Page, is_shared: Bool) {
  proved require @is_well_formed() and @state(space, page).is_consistent()
  proved require @state(space, page).is_shared == is_shared and @state(space, page).has_one_status()
  proved require every other: SpaceId { other == space or @state(other, page).is_sound() }
  claim changes_pages(old self, self, space, page, page + 1) and only_lets_go(old self, self, space)
  claim @state(space, page).is_sound() and not @state(space, page).is_in_use()

  edit books = @books[space]
  if is_shared {
    books.shared_holes.remove(page)
    books.drop_note(page)
  } else {
    books.private_holes.remove(page)
  }

  books.unused.give_back(page)
  prove changes_only(old self, self, space, page)
  @unmap(space, page)
}
