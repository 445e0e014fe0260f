import forkheap { Block, Heap, Worker, page_size }

pub data Family { heap: Heap, parent: Worker, child: Worker, blocks: List<Block> }

// A parent fills its first page with four read-mostly blocks, which say "theme", and then forks.
pub fn family(pages: Size = 100) -> Family {
  var heap = Heap.new(pages)
  parent = heap.first_worker()
  blocks = List.filled_by(4, _ => heap.allocate(parent, page_size / 4, :read_mostly))
  for block in blocks { heap.write(parent, block, 0, "theme") }
  child = heap.fork(parent)
  Family { heap, parent, child, blocks }
}
