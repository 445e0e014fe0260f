// The one way that a test starts a heap, and the bytes that its first blocks hold.

import forkheap { Block, Heap, Usage, Worker }

// Returns a new heap, its first worker, and a block of each size, which that worker has allocated
// in order. They're full of sevens, so that their bytes can be told from a new block's. For a heap
// with no blocks, write `start<0>([])`.
pub fn start<n>(
  sizes: [Size; n],
  usage: Usage = :read_mostly,
  pages: Size = 10,
) -> (Heap, Worker, [Block; n]) {
  var heap = Heap.new(pages), blocks = [Block { address: 0, size: 0 }; n]
  parent = heap.first_worker()
  for index, size in sizes {
    blocks[index] = heap.allocate(parent, size, usage)
    heap.write(parent, blocks[index], 0, sevens(size))
  }

  (heap, parent, blocks)
}

// Returns the bytes of a block that has some sevens, and then some zeros.
pub fn sevens(count: Size, zeros: Size = 0) -> List<u8> {
  List.filled(count, u8(7)) + List.filled(zeros, u8(0))
}
