// Passes sizes, offsets and addresses that are far too large, as a caller's input might be.

import forkheap { Heap }

const largest = 1 << 56

test "a resize that would end past the largest address is refused, and the block can still grow" {
  var heap = Heap.new(each(10, 1 << 44))
  parent = heap.first_worker()
  _ = heap.allocate(parent, 100, :read_mostly)
  views = heap.allocate(parent, 8, :busy)
  expect views.address == 0x1000
  heap.write(parent, views, 0, [1, 2, 3, 4, 5, 6, 7, 8])

  for size in [largest - 4095, largest] {
    expect heap.resize(parent, views, size) fails :out_of_room
  }

  expect heap.read(parent, views) == [1, 2, 3, 4, 5, 6, 7, 8] and heap.pages_in_use() == 2
  expect heap.resize(parent, views, 5000).address == 0x1000 and heap.pages_in_use() == 3
}

test "a resize that would end just at the largest address is refused by a smaller heap" {
  var heap = Heap.new(10)
  parent = heap.first_worker()
  _ = heap.allocate(parent, 100, :read_mostly)
  views = heap.allocate(parent, 8, :busy)
  expect heap.resize(parent, views, largest - 4096) fails :out_of_room
  expect heap.read(parent, views) == List.filled(8, u8(0)) and heap.pages_in_use() == 2
}

test "a huge resize of an inherited block is refused, and copies nothing" {
  var heap = Heap.new(10)
  parent = heap.first_worker()
  _ = heap.allocate(parent, 100, :read_mostly)
  index = heap.allocate(parent, 5000, :read_mostly)
  expect index.address == 0x1000
  child = heap.fork(parent)

  expect heap.resize(child, index, largest) fails :out_of_room
  expect "{heap.report(child)}" == "0 private pages, 3 shared, 0 bytes of notes"
  expect heap.pages_in_use() == 3
}
