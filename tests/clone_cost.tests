// Measures the real memory that a clone's books take, which no report shows.

import forkheap { Heap, Usage, Worker, page_size }
import random
import sim
import ./start { start }

fn cost_of_clone(edit heap: Heap, parent: Worker) -> Int {
  // This leaves a vacant address space, so that the list of them doesn't have to grow.
  heap.exit(heap.fork(parent))
  sim.bytes_allocated(() => { _ = heap.fork(parent) })
}

test "a clone doesn't pay for the old themes that its parent has freed" {
  var (heap, parent, _) = start([16], :busy, pages: 3000)
  before = cost_of_clone(edit heap, parent)

  themes = List.filled_by(4000, _ => heap.allocate(parent, page_size / 2, :read_mostly))
  old_worker = heap.fork(parent)
  for first in 0..4 {
    for index in first..themes.size by 4 { heap.free(parent, themes[index]) }
  }

  heap.exit(old_worker)
  expect heap.pages_in_use() == 1
  expect cost_of_clone(edit heap, parent) <= before
}

type FewPages = Int where 0 <= it <= 64

// The frees come in any order, and before or after a fork, so each table and index grows large.
test "a clone's cost depends only on the pages that are left" (seed: u32, left: FewPages) {
  var (heap, parent, _) = start<0>([], pages: 3000)
  var rng = random.new(seed)
  var blocks = List.filled_by(3000, _ => {
    heap.allocate(parent, rng.below(page_size), Usage.all[rng.below(2)])
  })

  rng.shuffle(edit blocks)
  fork_at = rng.below(blocks.size)
  for index, block in blocks {
    if index == fork_at { _ = heap.fork(parent) }
    if block.address >= left * page_size or rng.chance(0.5) { heap.free(parent, block) }
  }

  // A page takes 10 bytes, and may have a note or begin a gap. Either takes up to 112 in the
  // clone's hash tables, and 48 while the parent's are shrunk.
  expect cost_of_clone(edit heap, parent) <= 128 + (10 + 112 + 48) * left
}
