import forkheap { Block, Cause, PageCopy, Resize, page_size }
import ./start { sevens, start }

test "a block grows where it is, and what it gave up comes back as zeros" {
  var (heap, parent, [block]) = start([100])
  larger = heap.resize(parent, heap.resize(parent, block, 50), 300)
  expect larger == Block { address: 0, size: 300 }
  expect heap.read(parent, larger) == sevens(50, zeros: 250)
  expect heap.read(parent, block) fails :no_such_block
  expect heap.pages_in_use() == 1
}

test "the old size is the one in the Block that's passed, and nothing after it survives" {
  var (heap, parent, _) = start([112])
  if each(false, true) { _ = heap.fork(parent) }
  size = each(97..=112)
  larger = heap.resize(parent, Block { address: 0, size }, 113)
  expect heap.read(parent, Block { ..larger, size: 128 }) == sevens(size, zeros: 128 - size)
}

test "growing doesn't uncover a freed block's bytes, even past the new size" {
  var (heap, parent, [block, neighbor]) = start([100, 1000])
  heap.free(parent, neighbor)
  larger = heap.resize(parent, block, 200)
  expect heap.read(parent, Block { ..larger, size: 208 }) == sevens(100, zeros: 108)
}

test "a large inherited block copies only the page that its added bytes land on" {
  var (heap, parent, [block]) = start([10_000])
  child = heap.fork(parent)
  larger = heap.resize(child, block, 13_000, label: "add a theme")
  expect larger == Block { address: 0, size: 13_000 }
  expect heap.read(child, larger) == sevens(10_000, zeros: 3000)
  report = heap.report(child)
  expect report.private_pages == [2, 3] and report.shared_page_count == 2
  expect report.copies.map(made => "{made}")
    == ["read-mostly page 2 was copied by a resize to 13,000 bytes at 0x0 (add a theme)"]
  expect heap.pages_in_use() == 5
  expect heap.read(parent, block) == sevens(10_000)
  expect heap.read(parent, larger) fails :no_such_block
}

test "an inherited block that fills its pages grows without a copy" {
  pages = each(1, 2)
  var (heap, parent, [block]) = start([pages * page_size])
  child = heap.fork(parent)
  larger = heap.resize(child, block, block.size + 1)
  expect larger.address == 0 and heap.read(child, larger) == sevens(block.size, zeros: 1)
  expect "{heap.report(child)}" == "1 private page, {pages} shared, 0 bytes of notes"
}

test "in a full heap a block stays if it has room, and else moves on a shared page" {
  var (heap, parent, [first, second]) = start([100, 100], pages: 1)
  stays = heap.fork(parent)
  moves = heap.fork(parent)
  expect heap.resize(stays, second, 200) == Block { address: 0x70, size: 200 }
  expect heap.report(stays).copies.map(made => "{made}")
    == ["read-mostly page 0 was copied by a resize to 200 bytes at 0x70"]
  expect heap.resize(moves, first, 200) == Block { address: 0xe0, size: 200 }
  expect heap.report(moves).copies.map(made => "{made}")
    == ["read-mostly page 0 was copied by a resize to 200 bytes at 0xe0"]
  expect heap.resize(parent, first, 4000) fails :out_of_room
  expect heap.read(parent, first) == sevens(100)
}

test "a block that's hemmed in moves, and leaves a hole" {
  var (heap, parent, [block, _]) = start([100, 100])
  moved = heap.resize(parent, block, 200)
  expect moved == Block { address: 0xe0, size: 200 }
  expect heap.read(parent, moved) == sevens(100, zeros: 100)
  expect heap.allocate(parent, 100, :read_mostly).address == 0
}

test "a small inherited block moves to an unused page, and copies none" {
  var (heap, parent, [block]) = start([100])
  child = heap.fork(parent)

  // Even one byte in the block's last granule would land on the shared page.
  size = each(200, 101)
  expect heap.resize(child, block, size) == Block { address: 0x1000, size }
  expect "{heap.report(child)}" == "1 private page, 0 shared, 0 bytes of notes"
  expect heap.read(parent, block) == sevens(100)
}

test "a large inherited block that moves becomes private, and needs room for both" {
  // A block only lands right behind a large one while the heap is full.
  var (heap, parent, [block, filler, _]) = start([10_000, 4 * page_size, 100], pages: 7)
  heap.free(parent, filler)
  child = heap.fork(parent)
  expect heap.resize(child, block, 4 * page_size + 1) fails :out_of_room
  moved = heap.resize(child, block, 13_000)
  expect moved.address == 3 * page_size and heap.read(child, moved) == sevens(10_000, zeros: 3000)
  expect "{heap.report(child)}" == "4 private pages, 1 shared, 40 bytes of notes"
}

test "a move onto a shared page is blamed for the copy, which is taken like any other" {
  var (heap, parent, [block, _]) = start([100, 100], pages: 1)
  child = heap.fork(parent)
  moved = heap.resize(child, block, 200, "two\nlines")
  copies = heap.take_copies(child)
  cause = Cause.resize(Resize { from: block, to: moved, label: "two\nlines" })
  expect copies == [PageCopy { page: 0, usage: :read_mostly, cause }]
  expect "{copies[0]}"
    == "read-mostly page 0 was copied by a resize to 200 bytes at 0xe0 (two lines)"
}

test "a resize that's refused gives the first problem that applies, and changes nothing" {
  var (heap, parent, [block]) = start([100])
  exited = heap.fork(parent)
  heap.exit(exited)
  child = heap.fork(parent)
  before = heap.report(child)
  made_up = Block { address: 0, size: 200 }
  size = each(10 * page_size + 1, 1 << 56)
  expect heap.resize(exited, made_up, size) fails :no_such_worker
  expect heap.resize(child, made_up, size) fails :no_such_block
  expect heap.resize(child, block, size) fails :out_of_room
  expect heap.report(child) == before and heap.read(child, block) == sevens(100)
}
