// Forks one worker at a time from a parent with many holes, so that each exit hands every page back
// to the parent. It fails if that takes time by the number of holes.

import forkheap { Block, Heap, Usage }
import random

const pages = 16_384

// The parent fills its pages with blocks of one size, and frees every other one.
fn with_holes(size: Size, count: Size) -> Heap {
  var heap = Heap.new(20_000)
  parent = heap.first_worker()
  blocks = List.filled_by(count, _ => heap.allocate(parent, size, :read_mostly))
  for index in 0..count by 2 { heap.free(parent, blocks[index]) }
  heap
}

// The same number of pages, with small blocks of any size and usage, and any share of them freed.
fn with_random_holes(edit rng: random.Rng) -> Heap {
  var heap = Heap.new(pages), blocks = List<Block>()
  parent = heap.first_worker()
  largest = rng.between(16, 100)
  while heap.pages_in_use() < pages {
    blocks.push(heap.allocate(parent, rng.below(largest), Usage.all[rng.below(2)]))
  }

  percent = rng.between(10, 90)
  for block in blocks {
    if rng.below(100) < percent { heap.free(parent, block) }
  }

  heap
}

fn time_worker(edit heap: Heap) -> Duration {
  start = Clock.monotonic()
  heap.exit(heap.fork(heap.first_worker()))
  Clock.monotonic() - start
}

// The heaps take turns, and each one's best turn counts, since the machine may be busy.
fn compare(title: Str, edit many: Heap, edit few: Heap, turns: Size) {
  var with_many = 1h, with_few = 1h
  for _ in 0..turns {
    with_many = min(with_many, time_worker(edit many))
    with_few = min(with_few, time_worker(edit few))
  }

  Console.print("{title}: a fork and an exit take {with_many}, against {with_few}")
  if with_many > with_few * 2 { panic("more holes should take at most twice as long") }
}

fn check_holes_are_reused(edit heap: Heap) {
  parent = heap.first_worker()
  if heap.allocate(parent, 16, :read_mostly) != (Block { address: 0, size: 16 })
      or not heap.report(parent).copies.is_empty()
      or heap.pages_in_use() != pages {
    panic("the parent's next block should go in its first hole, with no copy")
  }
}

fn main() {
  var few = with_holes(200, 311_296)
  for seed in 0..8 {
    var rng = random.new(seed)
    var drawn = with_random_holes(edit rng)
    compare("random holes, from seed {seed}", edit drawn, edit few, turns: 100)
  }

  var many = with_holes(16, 4_194_304)
  compare("blocks of 16 bytes, and of 200", edit many, edit few, turns: 1000)
  check_holes_are_reused(edit many)
  check_holes_are_reused(edit few)
}
