// The last page of a block that's larger than a page is kept for that block to grow into.

import forkheap { Block, Usage, page_size }
import ./start { start }

test "a header doesn't stop 48 workers from growing their parent's index where it is" {
  var (heap, parent, [index]) = start([1_000_000], pages: 1000)
  expect heap.allocate(parent, 32, :read_mostly).address == 0xf5000
  workers = List.filled_by(48, _ => heap.fork(parent))
  for worker in workers { expect heap.resize(worker, index, 1_000_100).address == 0 }
  expect heap.pages_in_use() == 294
}

test "a large block has the rest of its last page to grow into, and no more" {
  var (heap, parent, [block]) = start([5000])
  expect heap.allocate(parent, 100, :read_mostly).address == 0x2000
  expect heap.allocate(parent, 100, :read_mostly).address == 0x2070
  larger = heap.resize(parent, block, 8192)
  expect larger.address == 0
  expect heap.resize(parent, larger, 8193).address == 0x3000
}

test "a block that moves passes over a kept page" {
  var (heap, parent, [block, _, _]) = start([100, 3500, 5000])
  expect heap.resize(parent, block, 1000).address == 0x3000
}

test "the kept page follows a block's end, until the block shrinks to a page or less" {
  var (heap, parent, [block]) = start([100])
  large = heap.resize(parent, heap.resize(parent, block, 10_000), 5000)
  expect heap.allocate(parent, 100, :read_mostly).address == 0x2000
  _ = heap.resize(parent, large, 3000)
  expect heap.allocate(parent, 100, :read_mostly).address == 0xbc0
}

test "a page for the other usage comes before a kept page" {
  var (heap, parent, _) = start([5000], pages: 3)
  expect heap.allocate(parent, 100, :busy).address == 0x2000
  expect heap.allocate(parent, 3900, :read_mostly).address == 0x2070
  expect heap.allocate(parent, 100, :read_mostly).address == 0x1390
}

test "a block on a kept page may grow there, and the page is like any other once it isn't kept" {
  var (heap, parent, [large]) = start([5000], pages: 2)
  small = heap.allocate(parent, 100, :read_mostly)
  expect small.address == 0x1390
  expect heap.resize(parent, small, 200).address == 0x1390
  heap.free(parent, large)
  expect heap.allocate(parent, 100, :read_mostly).address == 0x1000
}

test "a shared kept page is copied rather than have a block refused" {
  var (heap, parent, _) = start([5000], pages: 2)
  child = heap.fork(parent)
  expect heap.allocate(child, 4000, :read_mostly) fails :out_of_room
  expect heap.allocate(child, 100, :read_mostly).address == 0x1390
  expect heap.report(child).copies.map(made => "{made}")
    == ["read-mostly page 1 was copied by an allocation of 100 bytes at 0x1390"]
}

test "a block moves to a kept page rather than be refused" {
  var (heap, parent, [block, _, _]) = start([100, 3900, 5000], pages: 3)
  if each(false, true) { _ = heap.fork(parent) }
  expect heap.resize(parent, block, 1000).address == 0x2390
}

test "a private kept page is used before any page is copied" {
  var (heap, parent, [small]) = start([100], pages: 3)
  child = heap.fork(parent)
  _ = heap.allocate(child, 5000, :read_mostly)

  // Page 0 is shared, and has room for either.
  block = if each(false, true) {
    heap.resize(child, small, 200)
  } else {
    heap.allocate(child, 200, :read_mostly)
  }

  expect block == Block { address: 0x2390, size: 200 } and heap.report(child).copies == []
}

test "any other shared page is copied before a kept one" {
  var (heap, parent, _) = start([5000], pages: 3)
  _ = heap.allocate(parent, 3000, :busy)
  expect heap.allocate(heap.fork(parent), 100, :read_mostly).address == 0x2bc0
}

test "among kept pages, the lowest private hole or the longest shared one wins, for any usage" {
  var (heap, parent, _) = start([page_size + 2048], each(Usage.all), pages: 4)
  _ = heap.allocate(parent, page_size + 16, each(Usage.all))
  is_shared = each(false, true)
  if is_shared { _ = heap.fork(parent) }
  expect heap.allocate(parent, 100, :busy).address == if is_shared { 0x3010 } else { 0x1800 }
}

test "an inherited page is kept only for the workers that still have the large block" {
  var (heap, parent, [large]) = start([5000], pages: 3)
  filler = heap.allocate(parent, page_size, :busy)
  small = heap.allocate(parent, 100, :read_mostly)
  heap.free(parent, filler)
  keeps = heap.fork(parent)
  drops = heap.fork(parent)
  if each(false, true) { heap.free(drops, large) } else { _ = heap.resize(drops, large, page_size) }

  for worker in [keeps, drops] { heap.write(worker, small, 0, [1]) }
  expect heap.allocate(keeps, 100, :read_mostly).address == 0x2000
  expect heap.allocate(drops, 100, :read_mostly).address == 0x1000
}
