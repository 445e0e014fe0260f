import forkheap { Block, Problem, page_size }
import ./start { sevens, start }

test "the room that an inherited block gives up is noted, and reused once its page is private" {
  var (heap, parent, [block]) = start([1000])
  child = heap.fork(parent)
  smaller = heap.resize(child, block, 100)
  expect smaller == Block { address: 0, size: 100 }
  expect "{heap.report(child)}" == "0 private pages, 1 shared, 40 bytes of notes"

  heap.write(child, smaller, 0, [1])
  expect heap.allocate(child, 800, :read_mostly).address == 0x70
  expect heap.read(parent, block) == sevens(1000)
}

test "a large block lets go of the pages that it gives up, and keeps its size through a fork" {
  var (heap, parent, [block]) = start([20_000])
  child = heap.fork(parent)
  smaller = heap.resize(child, block, 5000)
  expect smaller == Block { address: 0, size: 5000 }
  report = heap.report(child)
  expect report.private_pages == [] and report.shared_page_count == 2 and report.copies == []
  expect heap.pages_in_use() == 5

  grandchild = heap.fork(child)
  expect heap.read(grandchild, smaller) == sevens(5000)
  expect heap.read(grandchild, block) fails :no_such_block
  expect heap.read(parent, block) == sevens(20_000)

  heap.exit(parent)
  expect heap.pages_in_use() == 2
  for worker in [child, grandchild] { expect heap.read(worker, smaller) == sevens(5000) }
}

test "a block shrinks where it is in a full heap, even to nothing" {
  var (heap, parent, [block]) = start([2 * page_size], pages: 2)
  child = heap.fork(parent)
  size = each(0, 1, page_size - 16, page_size, page_size + 1, 2 * page_size)
  smaller = heap.resize(child, block, size)
  expect smaller == Block { address: 0, size } and heap.read(child, smaller) == sevens(size)
  expect heap.report(child).private_pages == [] and heap.pages_in_use() == 2

  heap.free(child, smaller)
  expect "{heap.report(child)}" == "0 private pages, 0 shared, 0 bytes of notes"
}

test "a shrink that gives up no room notes nothing, and the old Block still matches" {
  var (heap, parent, [block]) = start([100])
  child = heap.fork(parent)
  _ = heap.resize(child, block, each(97, 100))
  expect "{heap.report(child)}" == "0 private pages, 1 shared, 0 bytes of notes"
  expect heap.read(child, block) == sevens(100)
}

test "a large inherited block keeps its smaller size once its first page is copied" {
  var (heap, parent, _) = start<0>([])
  block = heap.allocate(parent, 10_000, :read_mostly)
  child = heap.fork(parent)
  smaller = heap.resize(child, block, 5000)
  heap.write(child, smaller, 0, [1])
  expect "{heap.report(child)}" == """
    1 private page, 1 shared, 40 bytes of notes
      read-mostly page 0 was copied by a write of 1 byte at 0x0
    """
  expect heap.pages_in_use() == 4
  expect heap.read(child, smaller) == List.filled(1, u8(1)) + List.filled(4999, u8(0))
  expect heap.read(parent, block) == List.filled(10_000, u8(0))
  expect heap.free(child, block) fails :no_such_block
  expect "{Problem.no_such_block}" == "the worker has no block with that address and size"
}
