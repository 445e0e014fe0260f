// Keeps the books right when a shared page becomes private. That happens to a worker that copies
// the page, and also to the last one that's left with the original.

part of forkheap

fn Machine.is_shared(self, space: SpaceId, page: Page) -> Bool {
  @memory.is_shared(@memory.frame_in_use(space, page))
}

fn Machine.copy_page(edit self, space: SpaceId, page: Page, take cause: Cause) {
  blocks = @layouts[@memory.frame_in_use(space, page)]
  @books[space].copies.push(PageCopy { page, usage: blocks.usage, cause })
  heir = @memory.copy_page(space, page)
  @set_layout(@memory.frame_in_use(space, page), blocks)
  @adopt(space, page)
  if heir is some(other) { @adopt(other, page) }
}

fn Machine.unmap(edit self, space: SpaceId, page: Page) {
  if @memory.unmap(space, page) is some(heir) { @adopt(heir, page) }
}

// Applies a worker's note to a page that has just become its own, and offers the holes for reuse.
fn Machine.adopt(edit self, space: SpaceId, page: Page) {
  edit blocks = @layouts[@memory.frame_in_use(space, page)]
  edit books = @books[space]
  if books.notes.swap_remove(page) is some(freed) { blocks.remove(freed) }
  books.shared_holes.set(blocks.usage, page, 0)
  books.private_holes.set(blocks.usage, page, blocks.used.longest_hole())
}
