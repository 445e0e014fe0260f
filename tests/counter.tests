import forkheap { Block, Heap, Worker }

pub data Counter { heap: Heap, parent: Worker, count: Block }

// A parent has one busy block of 8 bytes, at address 0, and hasn't forked yet.
pub fn counter(pages: Size = 10) -> Counter {
  var heap = Heap.new(pages)
  parent = heap.first_worker()
  count = heap.allocate(parent, 8, :busy)
  Counter { heap, parent, count }
}
