// Resizes a large block many times, and fails if that takes a second. It would take minutes if a
// resize that stays took time by the size of the whole block.

import forkheap { Heap, page_size }

fn within_a_second<E>(title: Str, work: fn() fails E) fails E {
  start = Clock.monotonic()
  work()
  elapsed = Clock.monotonic() - start
  Console.print("{title}: {elapsed}")
  if elapsed >= 1s { panic("that should take under a second") }
}

fn grow_and_fork() {
  var heap = Heap.new(3000)
  parent = heap.first_worker()
  var index = heap.allocate(parent, 0, :read_mostly)
  for _ in 0..100_000 {
    index = heap.resize(parent, index, index.size + 100)
    if index.address != 0 { panic("the index should never move") }
  }

  if heap.pages_in_use() != 2442 { panic("the index should end on 2,442 pages") }
  workers = List.filled_by(48, _ => heap.fork(parent))
  for worker in workers { _ = heap.resize(worker, index, index.size + 100) }
  if heap.pages_in_use() != 2490 { panic("each worker should add one page") }
}

fn main() {
  within_a_second("grow 100,000 times, and once in each of 48 workers", () => grow_and_fork())

  var heap = Heap.new(1 << 16)
  index = heap.allocate(heap.first_worker(), (1 << 16) * page_size, :read_mostly)
  worker = heap.fork(heap.first_worker())
  within_a_second("cut the end off an inherited 256 MiB and regrow it, 100,000 times", () => {
    for _ in 0..100_000 {
      _ = heap.resize(worker, heap.resize(worker, index, index.size - 5000), index.size)
    }
  })
}
