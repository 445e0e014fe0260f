import forkheap { Heap, page_size }
import ./family { Family, family }

test "a clone sees its parent's blocks, and costs no pages" {
  Family { heap, child, blocks, .. } = family()
  expect heap.read(child, blocks[3]).starts_with("theme") and heap.pages_in_use() == 1
}

test "a write is seen only by the worker that makes it" {
  var Family { heap, parent, child, blocks } = family()
  grandchild = heap.fork(child)
  workers = [parent, child, grandchild]
  writer = workers[each(0..3)]
  heap.write(writer, blocks[0], 0, "THEME")
  heap.write(writer, blocks[1], 0, "THEME")
  expect heap.pages_in_use() == 2
  for worker in workers {
    expect heap.read(worker, blocks[0])
      .starts_with(if worker == writer { "THEME" } else { "theme" })
  }
}

test "a write copies only the pages that it lands on" {
  var heap = Heap.new(10)
  parent = heap.first_worker()
  block = heap.allocate(parent, 5 * page_size, :busy)
  child = heap.fork(parent)
  heap.write(child, block, 10, "")
  expect heap.pages_in_use() == 5
  heap.write(child, block, 2 * page_size - 1, "ab")
  expect heap.pages_in_use() == 7 and heap.read(parent, block).all(byte => byte == 0)
}

test "freeing an inherited block copies nothing, and others keep it" {
  var Family { heap, parent, child, blocks } = family()
  heap.free(child, blocks[1])
  expect heap.pages_in_use() == 1 and heap.read(parent, blocks[1]).starts_with("theme")
  expect heap.read(child, blocks[1]) fails :no_such_block
  expect heap.free(child, blocks[1]) fails :no_such_block
}

test "a clone inherits its parent's notes, and keeps its own from then on" {
  var Family { heap, child, blocks, .. } = family()
  heap.free(child, blocks[0])
  grandchild = heap.fork(child)
  heap.free(grandchild, blocks[1])
  expect heap.read(grandchild, blocks[0]) fails :no_such_block
  expect heap.read(child, blocks[1]) succeeds
}

test "a hole on a shared page is left alone" {
  var Family { heap, child, blocks, .. } = family()
  heap.free(child, blocks[1])
  expect heap.allocate(child, 16, :read_mostly).address == page_size
}

test "a parent stops using its holes once it has forked" {
  var heap = Heap.new(10)
  parent = heap.first_worker()
  _ = heap.allocate(parent, 16, :busy)
  _ = heap.fork(parent)
  expect heap.allocate(parent, 16, :busy).address == page_size
}

test "a noted hole is reused once its page is private, whichever worker made the copy" {
  var Family { heap, parent, child, blocks } = family()
  heap.free(child, blocks[1])
  heap.write(each(parent, child), blocks[0], 0, "x")
  expect heap.allocate(child, blocks[1].size, :read_mostly) == blocks[1]
  expect heap.pages_in_use() == 2 and heap.read(parent, blocks[1]).starts_with("theme")
}

test "a worker that frees all of a shared page lets go of it" {
  var Family { heap, parent, child, blocks } = family()
  for block in blocks { heap.free(child, block) }
  heap.write(parent, blocks[0], 0, "x")
  expect heap.pages_in_use() == 1
  expect heap.allocate(child, page_size, :busy).address == 0
}

test "an exit frees the worker's own pages, and leaves the others' alone" {
  var Family { heap, parent, child, blocks } = family()
  _ = heap.allocate(child, 3 * page_size, :busy)
  heap.exit(child)
  expect heap.pages_in_use() == 1 and heap.read(parent, blocks[0]).starts_with("theme")
  heap.exit(parent)
  expect heap.pages_in_use() == 0
}

test "a clone that outlives its parent owns the pages, and reuses its noted holes" {
  var Family { heap, parent, child, blocks } = family()
  heap.free(child, blocks[2])
  heap.exit(parent)
  expect heap.allocate(child, blocks[2].size, :read_mostly) == blocks[2]
  expect heap.report(child).private_pages == [0] and heap.report(child).copies == []
}

test "a hole that's freed while a clone runs joins its neighbors once the clone exits" {
  var heap = Heap.new(10)
  parent = heap.first_worker()
  blocks = List.filled_by(256, _ => heap.allocate(parent, 16, :read_mostly))
  for index in [0, 2] { heap.free(parent, blocks[index]) }
  child = heap.fork(parent)
  heap.free(parent, blocks[1])
  heap.exit(child)

  expect heap.allocate(parent, 48, :read_mostly).address == 0
  expect "{heap.report(parent)}" == "1 private page, 0 shared, 0 bytes of notes"
  expect heap.pages_in_use() == 1
}

test "a worker that has exited isn't mistaken for the one that replaces it" {
  var Family { heap, parent, child, blocks } = family()
  heap.exit(child)
  replacement = heap.fork(parent)
  expect heap.write(child, blocks[0], 0, "x") fails :no_such_worker
  expect heap.read(child, blocks[0]) fails :no_such_worker
  expect heap.free(child, blocks[0]) fails :no_such_worker
  expect heap.allocate(child, 1, :busy) fails :no_such_worker
  expect heap.fork(child) fails :no_such_worker
  expect heap.report(child) fails :no_such_worker
  expect heap.exit(child) fails :no_such_worker
  expect heap.read(replacement, blocks[0]).starts_with("theme")
}

test "another heap's worker can't bring an exited one back" {
  var ours = family(), theirs = family()
  ours.heap.exit(ours.child)
  theirs.heap.exit(theirs.child)
  stranger = theirs.heap.fork(theirs.parent)
  expect ours.heap.exit(stranger) fails :no_such_worker
}

test "a worker that this heap never had is refused" {
  heap = Heap.new(1)
  expect heap.report(family().child) fails :no_such_worker
}
