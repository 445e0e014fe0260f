import forkheap { Block, Cause, PageCopy, Resize, page_size }
import ./sevens { Loaded, allocate_sevens, loaded, sevens }

test "a block that's hemmed in moves, and leaves a hole" {
  var Loaded { heap, parent, block } = loaded(100)
  _ = allocate_sevens(edit heap, parent, 100)
  moved = heap.resize(parent, block, 200)
  expect moved == Block { address: 0xe0, size: 200 }
  expect heap.read(parent, moved) == sevens(100, zeros: 100)
  expect heap.allocate(parent, 100, :read_mostly).address == 0
}

test "a small inherited block moves to an unused page, and copies none" {
  var Loaded { heap, parent, block } = loaded(100)
  child = heap.fork(parent)

  // Even one byte in the block's last granule would land on the shared page.
  size = each(200, 101)
  expect heap.resize(child, block, size) == Block { address: 0x1000, size }
  expect "{heap.report(child)}" == "1 private page, 0 shared, 0 bytes of notes"
  expect heap.read(parent, block) == sevens(100)
}

test "a large inherited block that moves becomes private, and needs room for both" {
  var Loaded { heap, parent, block } = loaded(10_000, pages: 7)
  _ = allocate_sevens(edit heap, parent, 100)
  child = heap.fork(parent)
  expect heap.resize(child, block, 4 * page_size + 1) fails :out_of_room
  moved = heap.resize(child, block, 13_000)
  expect moved.address == 3 * page_size and heap.read(child, moved) == sevens(10_000, zeros: 3000)
  expect "{heap.report(child)}" == "4 private pages, 1 shared, 40 bytes of notes"
}

test "a move onto a shared page is blamed for the copy, which is taken like any other" {
  var Loaded { heap, parent, block } = loaded(100, pages: 1)
  _ = allocate_sevens(edit heap, parent, 100)
  child = heap.fork(parent)
  moved = heap.resize(child, block, 200, "two\nlines")
  copies = heap.take_copies(child)
  cause = Cause.resize(Resize { from: block, to: moved, label: "two\nlines" })
  expect copies == [PageCopy { page: 0, usage: :read_mostly, cause }]
  expect "{copies[0]}"
    == "read-mostly page 0 was copied by a resize to 200 bytes at 0xe0 (two lines)"
}

test "a resize that's refused gives the first problem that applies, and changes nothing" {
  var Loaded { heap, parent, block } = loaded(100)
  exited = heap.fork(parent)
  heap.exit(exited)
  child = heap.fork(parent)
  before = heap.report(child)
  made_up = Block { address: 0, size: 200 }
  size = each(10 * page_size + 1, 1 << 56)
  expect heap.resize(exited, made_up, size) fails :no_such_worker
  expect heap.resize(child, made_up, size) fails :no_such_block
  expect heap.resize(child, block, size) fails :out_of_room
  expect heap.report(child) == before and heap.read(child, block) == sevens(100)
}
