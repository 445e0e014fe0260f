// Times each call, on a gibibyte of small blocks that 64 workers share, and then some awkward
// heaps.

import forkheap { Block, Heap, Usage, Worker, page_size }
import random

const pages = 1 << 18
const worker_count = 64

fn timed<E>(title: Str, work: fn() -> Int fails E) fails E {
  start = Clock.monotonic()
  calls = work()
  elapsed = Clock.monotonic() - start
  each = (elapsed.float_seconds() * 1e9 / F64(calls)).to_fixed(0)
  Console.print("{title.pad_end(44)}{each.pad_start(10)} ns  x {calls.with_commas()}")
}

fn small_size(edit rng: random.Rng) -> Size { rng.between(16, 512) }

// Keeps 1,000 blocks alive, and replaces one at random in each round.
fn churn(edit heap: Heap, worker: Worker, rounds: Size, edit rng: random.Rng) {
  var live = List.filled_by(1000, _ => heap.allocate(worker, small_size(edit rng), :busy))
  for _ in 0..rounds {
    index = rng.below(live.size)
    heap.free(worker, live[index])
    live[index] = heap.allocate(worker, small_size(edit rng), :busy)
  }
}

fn platform() {
  var heap = Heap.new(2 * pages), rng = random.new(1), blocks = List<Block>()
  var workers = List<Worker>(), buffer = [u8(0); 16]
  parent = heap.first_worker()
  timed("allocate, to fill 1 GiB", () => {
    while heap.pages_in_use() < pages {
      blocks.push(heap.allocate(parent, small_size(edit rng), :read_mostly))
    }

    blocks.size
  })

  timed("fork", () => {
    for _ in 0..worker_count { workers.push(heap.fork(parent)) }
    worker_count
  })

  timed("free and allocate, among 1,000 blocks", () => {
    for worker in workers { churn(edit heap, worker, 100_000, edit rng) }
    worker_count * 100_000
  })

  timed("read 16 bytes at random", () => {
    for _ in 0..2_000_000 {
      heap.read_into(workers[0], blocks[rng.below(blocks.size)], 0, edit buffer)
    }

    2_000_000
  })

  timed("write that copies a page", () => {
    for worker in workers {
      for index in 0..500 { heap.write(worker, blocks[index * 1000], 0, buffer) }
    }

    worker_count * 500
  })

  timed("report", () => {
    for worker in workers { _ = heap.report(worker) }
    worker_count
  })

  rng.shuffle(edit blocks)
  timed("free every inherited block, at random", () => {
    for block in blocks { heap.free(workers[0], block) }
    blocks.size
  })

  timed("exit", () => {
    for worker in workers { heap.exit(worker) }
    worker_count
  })
}

// Every page is in use and shared, and has one small hole.
fn full_heap() {
  var heap = Heap.new(pages / 4)
  parent = heap.first_worker()
  for _ in 0..pages / 4 { _ = heap.allocate(parent, page_size - 32, :busy) }
  child = heap.fork(parent)
  timed("allocation that's refused", () => {
    for _ in 0..1_000_000 {
      _ = heap.allocate(child, 64, :busy) catch :out_of_room { continue }
    }

    1_000_000
  })

  timed("allocation that copies a page", () => {
    for _ in 0..pages / 4 { _ = heap.allocate(child, 32, :busy) }
    pages / 4
  })
}

// Every other page is unused, and so is every other granule of the first page.
fn fragmented_heap() {
  var heap = Heap.new(pages)
  worker = heap.first_worker()
  crumbs = List.filled_by(256, _ => heap.allocate(worker, 16, :busy))
  blocks = List.filled_by(pages / 4, _ => heap.allocate(worker, page_size, :busy))
  for index in 0..blocks.size by 2 { heap.free(worker, blocks[index]) }
  for index in 0..crumbs.size by 2 { heap.free(worker, crumbs[index]) }
  heap.free(worker, crumbs[255])
  timed("allocate and free, past 127 small holes", () => {
    for _ in 0..1_000_000 { heap.free(worker, heap.allocate(worker, 32, :busy)) }
    1_000_000
  })

  timed("allocate and free 8 KiB, past 32,768 gaps", () => {
    for _ in 0..1_000_000 {
      heap.free(worker, heap.allocate(worker, 2 * page_size, :busy))
    }

    1_000_000
  })

  timed("allocate and free, on an empty page", () => {
    for _ in 0..1_000_000 { heap.free(worker, heap.allocate(worker, 32, :read_mostly)) }
    1_000_000
  })
}

fn main() {
  platform()
  full_heap()
  fragmented_heap()
}
