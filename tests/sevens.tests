import forkheap { Block, Heap, Worker }

// Returns the bytes of a block that has some sevens, and then some zeros.
pub fn sevens(count: Size, zeros: Size = 0) -> List<u8> {
  List.filled(count, u8(7)) + List.filled(zeros, u8(0))
}

pub fn allocate_sevens(edit heap: Heap, worker: Worker, size: Size) -> Block {
  block = heap.allocate(worker, size, :read_mostly)
  heap.write(worker, block, 0, sevens(size))
  block
}

pub data Loaded { heap: Heap, parent: Worker, block: Block }

// A parent has one read-mostly block of sevens, at address 0, and hasn't forked yet.
pub fn loaded(size: Size, pages: Size = 10) -> Loaded {
  var heap = Heap.new(pages)
  parent = heap.first_worker()
  block = allocate_sevens(edit heap, parent, size)
  Loaded { heap, parent, block }
}
