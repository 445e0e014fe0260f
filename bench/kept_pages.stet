// Allocates among 10,000 kept pages, and fails if that takes two seconds. It would take minutes if
// a search had to step over each of them.

import forkheap { Heap }

fn main() {
  start = Clock.monotonic()
  var heap = Heap.new(40_000)
  parent = heap.first_worker()
  for _ in 0..10_000 { _ = heap.allocate(parent, 5000, :read_mostly) }
  for _ in 0..1_000_000 {
    block = heap.allocate(parent, 100, :read_mostly)
    if block.address != 0x4e20000 { panic("each block should go on the first unused page") }
    heap.free(parent, block)
  }

  elapsed = Clock.monotonic() - start
  Console.print("allocate and free 1,000,000 times, past 10,000 kept pages: {elapsed}")
  if elapsed >= 2s { panic("that should take under two seconds") }
}
