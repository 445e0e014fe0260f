// Keeps the books right when a shared page becomes private. That happens to a worker that copies
// the page, and also to the last one that's left with the original.

part of forkheap

fn Machine.is_shared(self, space: SpaceId, page: Page) -> Bool {
  claim result == @memory.shares(space, page) and @memory.frame(space, page) != frames.no_frame

  @memory.is_shared(@memory.frame_in_use(space, page))
}

fn Machine.copy_page(edit self, space: SpaceId, page: Page, take cause: Cause) {
  spec was = (old self).state(space, page)

  proved require @has_sound_pages() and was.is_in_use() and was.is_shared
  claim changes_pages(old self, self, space, page, page + 1)
  claim keeps_blocks(was, @state(space, page)) and @state(space, page).is_private()
  claim every each: SpaceId { same_bytes(old @memory, @memory, each) }
  claim @copies(space)
    == (old self).copies(space) + [PageCopy { page, usage: was.blocks().usage(), cause }]

  blocks = @layout_at(space, page)
  usage = @books[space].own_blocks(page, blocks).usage()
  @books[space].copies.push(PageCopy { page, usage, cause })
  heir = @memory.copy_page(space, page)
  @set_layout(@memory.frame_in_use(space, page), blocks)
  proof owner_is_alone(@memory, space, page)
  prove identical(@state(space, page), PageState { ..was, is_shared: false })
  prove leaves_to_heir(old self, self, space, page, heir)
  prove if heir is some(other) {
    (old self).state(other, page).is_in_use() and (old self).state(other, page).is_consistent()
  }

  @adopt(space, page)
  if heir is some(other) { @adopt(other, page) }
}

fn Machine.unmap(edit self, space: SpaceId, page: Page) {
  proved require @is_well_formed()
  proved require every other: SpaceId { other == space or @state(other, page).is_sound() }
  claim changes_pages(old self, self, space, page, page + 1)
  claim identical(@state(space, page), PageState {
    ..(old self).state(space, page),
    layout: none,
    is_shared: false,
  })

  claim only_lets_go(old self, self, space)

  heir = @memory.unmap(space, page)
  prove leaves_to_heir(old self, self, space, page, heir)
  if heir is some(other) { @adopt(other, page) }
}

// Applies a worker's note to a page that has just become its own, and offers the holes for reuse.
fn Machine.adopt(edit self, space: SpaceId, page: Page) {
  proved require @is_well_formed()
    and @memory.owns(space, page)
    and @state(space, page).is_consistent()
    and @state(space, page).private_bounds.are_zero()
    and @state(space, page).shared_bounds.are_only_for(@state(space, page).blocks().kind())
  claim changes_only(old self, self, space, page) and identical(@memory, old @memory)
  claim keeps_blocks((old self).state(space, page), @state(space, page))
  claim @state(space, page).is_sound() and @state(space, page).is_private()

  proof owner_is_alone(@memory, space, page)
  edit blocks = @layout_at(space, page)
  edit books = @books[space]
  blocks = books.own_blocks(page, blocks)
  books.drop_note(page)
  kind = blocks.kind()
  books.shared_holes.set(kind, page, 0)
  books.private_holes.set(kind, page, blocks.used.longest_hole())
}
