import forkheap { Problem, page_size }
import ./start { sevens, start }

test "a clone sees its parent's blocks, and costs no pages" {
  var (heap, parent, blocks) = start([1024; 4])
  child = heap.fork(parent)
  expect heap.read(child, blocks[3]) == sevens(1024) and heap.pages_in_use() == 1
}

test "a write is seen only by the worker that makes it" {
  var (heap, parent, blocks) = start([1024; 4])
  child = heap.fork(parent)
  grandchild = heap.fork(child)
  workers = [parent, child, grandchild]
  writer = workers[each(0..3)]
  heap.write(writer, blocks[0], 0, "THEME")
  heap.write(writer, blocks[1], 0, "THEME")
  expect heap.pages_in_use() == 2
  for worker in workers {
    bytes = heap.read(worker, blocks[0])
    expect if worker == writer { bytes.starts_with("THEME") } else { bytes == sevens(1024) }
  }
}

test "a write copies only the pages that it lands on" {
  var (heap, parent, [block]) = start([5 * page_size], :busy)
  child = heap.fork(parent)
  heap.write(child, block, 10, "")
  expect heap.pages_in_use() == 5
  heap.write(child, block, 2 * page_size - 1, "ab")
  expect heap.pages_in_use() == 7 and heap.read(parent, block) == sevens(block.size)
}

test "freeing an inherited block copies nothing, and others keep it" {
  var (heap, parent, blocks) = start([1024; 4])
  child = heap.fork(parent)
  heap.free(child, blocks[1])
  expect heap.pages_in_use() == 1 and heap.read(parent, blocks[1]) == sevens(1024)
  expect heap.read(child, blocks[1]) fails :no_such_block
  expect heap.free(child, blocks[1]) fails :no_such_block
}

test "a clone inherits its parent's notes, and keeps its own from then on" {
  var (heap, parent, blocks) = start([1024; 4])
  child = heap.fork(parent)
  heap.free(child, blocks[0])
  grandchild = heap.fork(child)
  heap.free(grandchild, blocks[1])
  expect heap.read(grandchild, blocks[0]) fails :no_such_block
  expect heap.read(child, blocks[1]) succeeds
}

test "a hole on a shared page is left alone" {
  var (heap, parent, blocks) = start([1024; 4])
  child = heap.fork(parent)
  heap.free(child, blocks[1])
  expect heap.allocate(child, 16, :read_mostly).address == page_size
}

test "a parent stops using its holes once it has forked" {
  var (heap, parent, _) = start([16], :busy)
  _ = heap.fork(parent)
  expect heap.allocate(parent, 16, :busy).address == page_size
}

test "a noted hole is reused once its page is private, whichever worker made the copy" {
  var (heap, parent, blocks) = start([1024; 4])
  child = heap.fork(parent)
  heap.free(child, blocks[1])
  heap.write(each(parent, child), blocks[0], 0, "x")
  expect heap.allocate(child, blocks[1].size, :read_mostly) == blocks[1]
  expect heap.pages_in_use() == 2 and heap.read(parent, blocks[1]) == sevens(1024)
}

test "a worker that frees all of a shared page lets go of it" {
  var (heap, parent, blocks) = start([1024; 4])
  child = heap.fork(parent)
  for block in blocks { heap.free(child, block) }
  heap.write(parent, blocks[0], 0, "x")
  expect heap.pages_in_use() == 1
  expect heap.allocate(child, page_size, :busy).address == 0
}

test "an exit frees the worker's own pages, and leaves the others' alone" {
  var (heap, parent, blocks) = start([1024; 4])
  child = heap.fork(parent)
  _ = heap.allocate(child, 3 * page_size, :busy)
  heap.exit(child)
  expect heap.pages_in_use() == 1 and heap.read(parent, blocks[0]) == sevens(1024)
  heap.exit(parent)
  expect heap.pages_in_use() == 0
}

test "a clone that outlives its parent owns the pages, and reuses its noted holes" {
  var (heap, parent, blocks) = start([1024; 4])
  child = heap.fork(parent)
  heap.free(child, blocks[2])
  heap.exit(parent)
  expect heap.allocate(child, blocks[2].size, :read_mostly) == blocks[2]
  expect heap.report(child).private_pages == [0] and heap.report(child).copies == []
}

test "a hole that's freed while a clone runs joins its neighbors once the clone exits" {
  var (heap, parent, blocks) = start([16; 256])
  for index in [0, 2] { heap.free(parent, blocks[index]) }
  child = heap.fork(parent)
  heap.free(parent, blocks[1])
  heap.exit(child)

  expect heap.allocate(parent, 48, :read_mostly).address == 0
  expect "{heap.report(parent)}" == "1 private page, 0 shared, 0 bytes of notes"
  expect heap.pages_in_use() == 1
}

test "a worker that has exited isn't mistaken for the one that replaces it" {
  var (heap, parent, blocks) = start([1024; 4])
  child = heap.fork(parent)
  heap.exit(child)
  replacement = heap.fork(parent)
  expect heap.write(child, blocks[0], 0, "x") fails :no_such_worker
  expect heap.read(child, blocks[0]) fails :no_such_worker
  expect heap.free(child, blocks[0]) fails :no_such_worker
  expect heap.allocate(child, 1, :busy) fails :no_such_worker
  expect heap.fork(child) fails :no_such_worker
  expect heap.report(child) fails :no_such_worker
  expect heap.exit(child) fails :no_such_worker
  expect heap.read(replacement, blocks[0]) == sevens(1024)
}

test "another heap's worker can't bring an exited one back" {
  var (ours, our_parent, _) = start([100])
  var (theirs, their_parent, _) = start([100])
  ours.exit(ours.fork(our_parent))
  theirs.exit(theirs.fork(their_parent))
  stranger = theirs.fork(their_parent)
  expect ours.exit(stranger) fails :no_such_worker
}

test "a worker that this heap never had is refused" {
  (ours, _, _) = start<0>([], pages: 1)
  var (theirs, their_parent, _) = start([100])
  expect ours.report(theirs.fork(their_parent)) fails :no_such_worker
}

test "an empty write copies nothing, and a write of the same bytes copies its page" {
  var (heap, parent, _) = start<0>([])
  block = heap.allocate(parent, 8, :busy)
  child = heap.fork(parent)
  expect heap.write(child, block, 8, "") succeeds
  expect heap.write(child, block, 9, "") fails :out_of_bounds
  expect "{Problem.out_of_bounds}" == "those bytes go past the end of the block"
  expect heap.pages_in_use() == 1

  heap.write(child, block, 0, [0])
  expect heap.report(child).copies.map(made => "{made}")
    == ["busy page 0 was copied by a write of 1 byte at 0x0"]
  expect heap.pages_in_use() == 2
}
