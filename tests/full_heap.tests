// What a worker does when it has no unused page left.

import forkheap { Block, PageCopy, Problem, Usage, page_size }
import ./start { sevens, start }

test "a private hole comes before a shared page, even if it's for the other usage" {
  var (heap, parent, blocks) = start([1024; 4], pages: 2)
  child = heap.fork(parent)
  heap.free(child, blocks[1])
  _ = heap.allocate(child, page_size - 32, :busy)
  expect heap.allocate(child, 32, :read_mostly).address == 2 * page_size - 32
  expect heap.report(child).copies == []
}

test "a shared page is copied as a last resort, and the allocation is blamed" {
  var (heap, parent, blocks) = start([1024; 4], pages: 1)
  child = heap.fork(parent)
  heap.free(child, blocks[1])
  block = heap.allocate(child, 32, each(Usage.all))
  expect block.address == blocks[1].address and heap.read(child, block).all(byte => byte == 0)
  expect heap.read(parent, blocks[1]) == sevens(1024)

  copies = heap.report(child).copies
  expect copies == [PageCopy { page: 0, usage: :read_mostly, cause: :allocation(block) }]
  expect "{copies[0]}" == "read-mostly page 0 was copied by an allocation of 32 bytes at 0x400"
}

test "the shared page with the longest hole is the one that's copied" {
  var (heap, parent, _) = start([4000, 3000, 3500], :busy, pages: 3)
  child = heap.fork(parent)
  expect heap.allocate(child, 16, :busy) == Block { address: page_size + 3008, size: 16 }
}

test "a page for the same usage is copied before a roomier one for the other" {
  var (heap, parent, _) = start([16], pages: 2)
  _ = heap.allocate(parent, 4000, :busy)
  child = heap.fork(parent)
  expect heap.allocate(child, 16, :busy).address == page_size + 4000
}

test "a block that fits nowhere copies nothing" {
  var (heap, parent, blocks) = start([1024; 4], pages: 1)
  child = heap.fork(parent)
  heap.free(child, blocks[1])
  before = heap.report(child)
  expect heap.allocate(child, blocks[1].size + 1, :read_mostly) fails :out_of_room
  expect heap.report(child) == before
}

test "counters stay off the themes' pages, though the themes were loaded into a full heap" {
  var (heap, parent, buffers) = start([2080; 11], :busy, pages: 11)
  for _ in 0..10 { _ = heap.allocate(parent, page_size - 2080, :read_mostly) }
  for buffer in buffers[..10] {
    heap.free(parent, buffer)
    _ = heap.allocate(parent, 2080 - 16, :read_mostly)
  }

  // This leaves an unused page, and ten that have only themes and a hole of 16 bytes.
  heap.free(parent, buffers[10])
  counters = List.filled_by(10, _ => heap.allocate(parent, 8, :busy))
  child = heap.fork(parent)
  for counter in counters { heap.write(child, counter, 0, [1]) }
  expect heap.report(child).private_pages == [10]
}

test "a page is mixed only for the workers that still have both kinds of block on it" {
  var (heap, parent, [theme]) = start([16], pages: 1)
  views = heap.allocate(parent, 8, :busy)
  with_theme = heap.fork(parent)
  without_theme = heap.fork(parent)
  heap.free(without_theme, theme)
  for worker in [with_theme, without_theme] { heap.write(worker, views, 0, [1]) }

  expect "{heap.report(with_theme).copies[0]}"
    == "mixed page 0 was copied by a write of 1 byte at 0x10"
  expect heap.report(without_theme).copies[0].usage == :busy
}

test "a private page that's already mixed comes before one for the other usage" {
  var (heap, parent, _) = start([3500, 3000], pages: 2)
  expect heap.allocate(parent, 800, :busy).address == 0x1bc0
  expect heap.allocate(parent, 100, :busy).address == 0x1ee0
}

test "a mixed page is copied after one for the same usage, and before one for the other" {
  var (heap, parent, _) = start([3000, 3000], pages: 2)
  expect heap.allocate(parent, 500, :busy).address == 0xbc0
  first = heap.fork(parent)
  second = heap.fork(parent)

  // Page 1 has the longer hole.
  _ = heap.allocate(first, 100, :busy)
  expect heap.report(first).copies.map(made => "{made}")
    == ["mixed page 0 was copied by an allocation of 100 bytes at 0xdc0"]
  _ = heap.allocate(second, 100, :read_mostly)
  expect heap.report(second).copies.map(made => "{made}")
    == ["read-mostly page 1 was copied by an allocation of 100 bytes at 0x1bc0"]
  expect heap.pages_in_use() == 4
}

test "holes on two neighboring pages don't count as one" {
  var (heap, parent, blocks) = start([2048; 4], pages: 2)
  for block in blocks[1..3] { heap.free(parent, block) }
  expect heap.allocate(parent, 2049, :read_mostly) fails :out_of_room
  expect "{Problem.out_of_room}"
    == "the worker has no room for the block, within the heap's pages_per_worker"
  for address in [0x800, 0x1000] {
    expect heap.allocate(parent, 2048, :read_mostly).address == address
  }
}

test "a heap of no pages refuses every block, and its workers still fork and exit" {
  var (heap, parent, _) = start<0>([], pages: 0)
  expect heap.allocate(parent, 0, :read_mostly) fails :out_of_room
  child = heap.fork(parent)
  heap.exit(parent)
  grandchild = heap.fork(child)
  expect heap.exit(heap.first_worker()) fails :no_such_worker
  expect "{heap.report(grandchild)}" == "0 private pages, 0 shared, 0 bytes of notes"
  expect heap.pages_in_use() == 0
}
