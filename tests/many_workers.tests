import forkheap { Block, Heap, Worker, page_size }
import random
import ./start { sevens, start }

// Each block begins with a number that nothing else has.
data Stamped { block: Block, stamp: u64 }

fn stamped(edit heap: Heap, worker: Worker, block: Block, edit rng: random.Rng) -> Stamped {
  stamp = rng.next()
  heap.write(worker, block, 0, stamp.le_bytes())
  Stamped { block, stamp }
}

fn any_size(edit rng: random.Rng) -> Size {
  rng.between(8, if rng.chance(0.05) { 5 * page_size } else { 2000 })
}

// The plain version compares every byte of every worker after each step, which is too slow for this
// many workers and turns. So this only checks a stamp in each block.
test "dozens of workers take turns on hundreds of pages, and each keeps its own bytes" {
  set_time_limit(120s)
  var (heap, parent, _) = start<0>([], pages: 2000)
  var rng = random.new(each(1, 2))
  var workers: List<Worker> = [parent]
  var owned: List<List<Stamped>> = [
    List.filled_by(1500, _ => {
      block = heap.allocate(workers[0], any_size(edit rng), :read_mostly)
      stamped(edit heap, workers[0], block, edit rng)
    }),
  ]

  for turn in 0..20_000 {
    who = rng.below(workers.size)
    if turn % 400 == 0 {
      workers.push(heap.fork(workers[who]))
      owned.push(owned[who])
    }

    edit item = owned[who][rng.below(1500)]
    if rng.chance(0.8) {
      heap.free(workers[who], item.block)
      item.block = heap.allocate(workers[who], any_size(edit rng), :busy)
    }

    item = stamped(edit heap, workers[who], item.block, edit rng)
  }

  for who, worker in workers {
    for item in owned[who] {
      expect heap.read(worker, item.block).load_le64(0) == item.stamp
    }

    for item in owned[who] { heap.free(worker, item.block) }
  }

  expect heap.pages_in_use() == 0
}

test "48 workers that resize their parent's index add at most a page each" {
  (size, pages) = each((1_000_100, 245 + 48), (500_000, 245))
  var (heap, parent, [block]) = start([1_000_000], pages: 1000)
  workers = List.filled_by(48, _ => heap.fork(parent))
  resized = workers.map(worker => heap.resize(worker, block, size))
  expect heap.pages_in_use() == pages and heap.read(parent, block) == sevens(1_000_000)

  expected = sevens(min(size, block.size), zeros: max(size - block.size, 0))
  for who, worker in workers { expect heap.read(worker, resized[who]) == expected }
}
