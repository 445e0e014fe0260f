// Measures the real memory that a clone's books take, which no report shows.

import forkheap { Heap, Worker, page_size }
import sim

fn cost_of_clone(edit heap: Heap, parent: Worker) -> Int {
  // This leaves a vacant address space, so that the list of them doesn't have to grow.
  heap.exit(heap.fork(parent))
  sim.bytes_allocated(() => { _ = heap.fork(parent) })
}

test "a clone doesn't pay for the old themes that its parent has freed" {
  var heap = Heap.new(3000)
  parent = heap.first_worker()
  _ = heap.allocate(parent, 16, :busy)
  before = cost_of_clone(edit heap, parent)

  themes = List.filled_by(4000, _ => heap.allocate(parent, page_size / 2, :read_mostly))
  old_worker = heap.fork(parent)
  for first in 0..4 {
    for index in first..themes.size by 4 { heap.free(parent, themes[index]) }
  }

  heap.exit(old_worker)
  expect heap.pages_in_use() == 1
  expect cost_of_clone(edit heap, parent) <= before
}
