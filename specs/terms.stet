// Defines the words that the Heap's own claims use.

part of forkheap

pub spec fn Heap.runs(self, worker: Worker) -> Bool { @machine.runs(worker) }

pub spec fn Heap.has_exited(self, worker: Worker) -> Bool {
  claim if result { not @runs(worker) }

  @machine.has_exited(worker)
}

pub spec fn Heap.has_block(self, worker: Worker, block: Block) -> Bool {
  @runs(worker) and @machine.has_block(worker.space, block)
}

pub spec fn Heap.has_block_for(self, worker: Worker, block: Block, usage: Usage) -> Bool {
  @has_block(worker, block) and @machine.is_for(worker.space, block, usage)
}

// The block shares no page with one of the worker's that has another usage.
pub spec fn Heap.has_alike_neighbors(self, worker: Worker, block: Block, usage: Usage) -> Bool {
  opaque
  every other: Block, page: Page, kind: Usage {
    if @has_block_for(worker, other, kind) and other.is_on(page) and block.is_on(page) {
      kind == usage
    }
  }
}

// This is the old name of has_alike_neighbors, which an importer's claims may still use.
pub spec fn Heap.is_kept_apart(self, worker: Worker, block: Block, usage: Usage) -> Bool {
  @has_alike_neighbors(worker, block, usage)
}

// This is why a call that names a block is refused, if it is.
pub spec fn Heap.problem_with(self, worker: Worker, block: Block) -> Problem {
  if not @runs(worker) { return :no_such_worker }
  if @has_block(worker, block) { :out_of_bounds } else { :no_such_block }
}

// These are the bytes that `read` returns, or none if it fails.
pub spec fn Heap.sees(self, worker: Worker, block: Block) -> [u8]? {
  if @has_block(worker, block) { @machine.bytes_of(worker.space, block) } else { none }
}

pub spec fn Heap.copies(self, worker: Worker) -> [PageCopy] { @machine.copies(worker.space) }

pub spec fn Heap.capacity(self, worker: Worker) -> Int { @machine.capacity(worker.space) }

// Every other worker still runs if it did, and has the same blocks, bytes and list of copies.
pub spec fn affects_only(before: Heap, after: Heap, worker: Worker) -> Bool {
  every other: Worker, block: Block {
    if other != worker {
      after.runs(other) == before.runs(other)
        and after.sees(other, block) == before.sees(other, block)
        and (after.copies(other) == before.copies(other) or not before.runs(other))
    }
  }
}

// At every other address, the worker has the same blocks, with the same bytes.
pub spec fn changes_one_block(before: Heap, after: Heap, worker: Worker, block: Block) -> Bool {
  every other: Block {
    other.address == block.address or after.sees(worker, other) == before.sees(worker, other)
  }
}

// The worker holds this page, and no other worker does.
pub spec fn Heap.is_private(self, worker: Worker, page: Size) -> Bool {
  opaque
  frame = @machine.memory.frame(worker.space, page)
  @runs(worker) and frame != frames.no_frame and every other: Worker {
    if @runs(other) and other != worker { @machine.memory.frame(other.space, page) != frame }
  }
}

pub spec fn Heap.shared_pages_below(self, worker: Worker, end: Size) -> Int {
  range_list(0, end)
    .count(page => Page.of(page) is some(each) and @machine.memory.shares(worker.space, each))
}

// A block could go at this spot, which is on a private page and clear of the worker's blocks.
pub spec fn Heap.is_private_hole(self, worker: Worker, spot: Block) -> Bool {
  @is_hole(worker, spot) and @is_private(worker, spot.first_page())
}

// The same, where everything on that page has this usage.
pub spec fn Heap.is_private_hole_for(self, worker: Worker, spot: Block, usage: Usage) -> Bool {
  @is_private_hole(worker, spot) and is_among_its_kind(@machine, worker.space, spot, usage)
}

pub spec fn Heap.is_hole(self, worker: Worker, spot: Block) -> Bool {
  @runs(worker) and @machine.is_hole(worker.space, spot)
}

pub spec fn Heap.is_unused(self, worker: Worker, spot: Block) -> Bool {
  @runs(worker) and @machine.is_unused(worker.space, spot)
}

pub spec fn Heap.has_unused_page(self, worker: Worker) -> Bool {
  any spot: Block { @is_unused(worker, spot) }
}

// The spot is on the last page of one of the worker's blocks that's larger than a page.
pub spec fn Heap.is_on_kept_page(self, worker: Worker, spot: Block) -> Bool {
  opaque
  any large: Block {
    @has_block(worker, large) and large.size > page_size and spot.is_on(large.last_page())
  }
}

// A block on a kept page had no better hole to go in. If it would have fit on a page that isn't
// kept, that page is shared and the block's page is private, so going there would have cost a copy.
pub spec fn Heap.is_last_resort(self, worker: Worker, block: Block) -> Bool {
  opaque
  every spot: Block {
    if spot.size == block.size and @is_hole(worker, spot) and not @is_on_kept_page(worker, spot) {
      @is_private(worker, block.first_page()) and not @is_private(worker, spot.first_page())
    }
  }
}

// The worker has this block, and could grow it to this size without moving it.
pub spec fn Heap.has_room_to_grow(self, worker: Worker, block: Block, size: Size) -> Bool {
  @has_block(worker, block)
    and size > block.size
    and @machine.blocks_leave_room(worker.space, block, size)
}

spec fn is_control(byte: u8) -> Bool { byte <= 31 or byte == 127 }

spec fn is_one_line(text: [u8]) -> Bool {
  every byte in text { not is_control(byte) }
}
