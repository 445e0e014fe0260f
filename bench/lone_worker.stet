// Forks one worker at a time from a parent with many holes, so that each exit hands every page back
// to the parent. It fails if that takes time by the number of holes.

import forkheap { Block, Heap }

const pages = 16_384

// The parent fills its pages with blocks of one size, and frees every other one.
fn with_holes(size: Size, count: Size) -> Heap {
  var heap = Heap.new(20_000)
  parent = heap.first_worker()
  blocks = List.filled_by(count, _ => heap.allocate(parent, size, :read_mostly))
  for index in 0..count by 2 { heap.free(parent, blocks[index]) }
  heap
}

fn time_workers(edit heap: Heap, count: Size) -> Duration {
  start = Clock.monotonic()
  for _ in 0..count { heap.exit(heap.fork(heap.first_worker())) }
  Clock.monotonic() - start
}

// The heaps take turns, and each one's best turn counts, since the machine may be busy.
fn compare(title: Str, edit many: Heap, edit few: Heap, turns: Size) {
  var with_many = 1h, with_few = 1h
  for _ in 0..turns {
    with_many = min(with_many, time_workers(edit many, 10) / 10)
    with_few = min(with_few, time_workers(edit few, 10) / 10)
  }

  Console.print("{title}: a fork and an exit take {with_many}, against {with_few}")
  if with_many > with_few * 2 { panic("more holes should take at most twice as long") }
}

fn check_holes_are_reused(edit heap: Heap) {
  parent = heap.first_worker()
  if heap.allocate(parent, 16, :read_mostly) != (Block { address: 0, size: 16 })
      or not heap.report(parent).copies.is_empty()
      or heap.pages_in_use() != pages {
    panic("the parent's next block should go in its first hole, with no copy")
  }
}

fn main() {
  var many = with_holes(16, 4_194_304), few = with_holes(200, 311_296)
  compare("blocks of 16 bytes, and of 200", edit many, edit few, turns: 100)
  check_holes_are_reused(edit many)
  check_holes_are_reused(edit few)
}
