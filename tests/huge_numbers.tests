// Passes sizes, offsets and addresses that are far too large, as a caller's input might be.

import ./start { start }

const largest = 1 << 56

test "a resize that would end near the largest address is refused, and the block can still grow" {
  pages = each(10, 1 << 44)
  var (heap, parent, _) = start([100], pages: pages)
  views = heap.allocate(parent, 8, :busy)
  expect views.address == 0x1000
  heap.write(parent, views, 0, [1, 2, 3, 4, 5, 6, 7, 8])

  // This would end just at the largest address, which only the smaller heap has no room for.
  if pages == 10 {
    expect heap.resize(parent, views, largest - 4096) fails :out_of_room
  }

  for size in [largest - 4095, largest] {
    expect heap.resize(parent, views, size) fails :out_of_room
  }

  expect heap.read(parent, views) == [1, 2, 3, 4, 5, 6, 7, 8] and heap.pages_in_use() == 2
  expect heap.resize(parent, views, 5000).address == 0x1000 and heap.pages_in_use() == 3
}

test "a huge resize of an inherited block is refused, and copies nothing" {
  var (heap, parent, [_, index]) = start([100, 5000])
  expect index.address == 0x1000
  child = heap.fork(parent)

  expect heap.resize(child, index, largest) fails :out_of_room
  expect "{heap.report(child)}" == "0 private pages, 3 shared, 0 bytes of notes"
  expect heap.pages_in_use() == 3
}
