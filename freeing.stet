// Frees blocks. Nothing here writes to a page.

part of forkheap

fn Machine.free(edit self, space: SpaceId, block: Block) fails Problem {
  proved require @is_sound()
  claim @is_sound()
  claim if (old self).has_block(space, block) { succeeds } else { fails :no_such_block }
  claim if fails { identical(self, old self) }
  claim keeps_workers(old self, self, space) and keeps_others(old self, self, space)
  claim only_lets_go(old self, self, space) and keeps_usages(self, old self, space)
  claim if succeeds {
    every other: Block {
      @has_block(space, other)
        == ((old self).has_block(space, other) and other.address != block.address)
    }
  }

  claim every other: Block {
    if @has_block(space, other) { keeps_bytes(old self, self, space, other) }
  } by {
    is_on_pages_in_use(self, space, other)
  }

  @check_block(space, block)
  each_piece(block.address, length_of(block.size) * granule_size, (done, piece) => {
    invariant done == 0
      or block.address + done == block.end()
      or (block.address + done) % page_size == 0

    // Each page stays sound, though the block is incomplete until its last piece has gone.
    invariant @has_sound_pages() and only_lets_go(old self, self, space)
    invariant changes_pages(
      old self,
      self,
      space,
      block.first_page(),
      page_after(block.address, done),
    )
    invariant every page: Page {
      if block.first_page() <= page < page_after(block.address, done) {
        lacks_piece_of(@state(space, page), (old self).state(space, page), block, page)
      }
    }

    prove (old self).has_piece(space, block, piece.page)
    prove piece.from() == block.from(piece.page) and piece.to() == block.to(piece.page)
    spec was = @state(space, piece.page)
    spec is_first = piece.page == block.first_page()
    prove was.is_consistent()
    proof layout.end_can_be_freed(was.blocks(), piece.from(), piece.to(), is_first, piece.from())
    @free_piece(space, piece)
    proof freeing_removes_piece(
      was.blocks(),
      @state(space, piece.page).blocks(),
      piece.from(),
      piece.to(),
      is_first,
    )
  })

  proof others_keep_blocks(old self, self, space)
  proof only_one_block_differs(self, old self, space, block)
  proof blocks_stay_complete(self, old self, space, block)
  proof no_piece_strays(self, old self, space, block)
  proof usages_stay(self, old self, space, block)
}

// Frees the part of a block that's on one page, or the end of that part.
fn Machine.free_piece(edit self, space: SpaceId, piece: Piece) {
  spec was = (old self).state(space, piece.page)

  proved require @has_sound_pages()
    and was.is_in_use()
    and was.blocks().can_free(piece.from(), piece.to())
  claim changes_pages(old self, self, space, piece.page, piece.page + 1)
  claim @state(space, piece.page).is_sound() and only_lets_go(old self, self, space)
  claim @memory.frames_in_use() <= (old @memory).frames_in_use()
  claim layout.frees(was.blocks(), @state(space, piece.page).blocks(), piece.from(), piece.to())

  start = piece.offset / granule_size
  end = start + piece.size / granule_size
  if @is_shared(space, piece.page) { return @note_free(space, piece.page, start, end) }

  freed = Granules.span(start, end)
  proof owner_is_alone(@memory, space, piece.page)
  prove was.is_private() and was.note is none and was.overflow is none and was.is_consistent()

  edit blocks = @layout_at(space, piece.page)
  old_kind = blocks.kind()
  blocks.remove(freed)
  prove layout.frees(was.blocks(), blocks, start, end)
  proof layout.freeing_leaves_hole(was.blocks(), blocks, start, end)
  prove changes_only(old self, self, space, piece.page)
  prove identical(@state(space, piece.page), PageState { ..was, layout: blocks })
  if blocks.used.is_empty() { return @give_back(space, piece.page) }
  kind = blocks.kind()
  @books[space].private_holes.move(piece.page, old_kind, kind)
  @books[space].private_holes.add_hole(kind, piece.page, blocks.used.hole_around(start))
  proof granules.one_hole_grows(
    was.blocks().used,
    blocks.used,
    start,
    end,
    was.private_bounds.of(old_kind),
  )
  prove changes_only(old self, self, space, piece.page)
}

fn Machine.note_free(edit self, space: SpaceId, page: Page, start: Granule, end: Length) {
  spec was = (old self).state(space, page)

  proved require @has_sound_pages() and was.is_in_use() and was.blocks().can_free(start, end)
  proved require was.is_shared
  claim changes_pages(old self, self, space, page, page + 1)
  claim @state(space, page).is_sound() and only_lets_go(old self, self, space)
  claim layout.frees(was.blocks(), @state(space, page).blocks(), start, end)

  blocks = @layout_at(space, page)
  prove identical(was.layout, blocks) and was.is_consistent()

  old_kind = @books[space].own_blocks(page, blocks).kind()
  prove old_kind == was.blocks().kind()
  prove every other: PageKind { other == old_kind or was.shared_bounds.of(other) == 0 }
  edit note = @books[space].notes.get_or_insert(page, Granules.empty())
  note = note.plus(Granules.span(start, end))
  proof note_frees_span(was, note, start, end)
  prove changes_only(old self, self, space, page)
  prove identical(@state(space, page), PageState { ..was, note })
  spec noted = @state(space, page).blocks()
  proof layout.freeing_leaves_hole(was.blocks(), noted, start, end)

  var left = copy blocks
  left.remove(note)
  proof if was.overflow is some(overflow) { layout.overflow_leaves_pieces(left, overflow) }
  prove identical(left.used, noted.used) and left.kind() == noted.kind()
  if left.used.is_empty() { return @give_back(space, page) }
  kind = left.kind()
  @books[space].shared_holes.move(page, old_kind, kind)
  @books[space].shared_holes.add_hole(kind, page, left.used.hole_around(start))
  proof granules.one_hole_grows(
    was.blocks().used,
    left.used,
    start,
    end,
    was.shared_bounds.of(old_kind),
  )
  prove changes_only(old self, self, space, page)
}

// Gives up a page on which the worker has no blocks left.
fn Machine.give_back(edit self, space: SpaceId, page: Page) {
  proved require @is_well_formed() and @state(space, page).is_consistent()
  proved require every other: SpaceId { other == space or @state(other, page).is_sound() }
  claim changes_pages(old self, self, space, page, page + 1) and only_lets_go(old self, self, space)
  claim @state(space, page).is_sound() and not @state(space, page).is_in_use()

  edit books = @books[space]
  books.private_holes.remove(page)
  books.shared_holes.remove(page)
  books.notes.swap_remove(page)
  books.overflows.swap_remove(page)
  books.unused.give_back(page)
  prove changes_only(old self, self, space, page)
  @unmap(space, page)
}
