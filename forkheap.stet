// An allocator for workers that are cloned from a parent, and share its pages until they write.
//
// A Heap is one simulated machine. Each call names the worker that makes it, and sees that
// worker's memory. A call that fails changes nothing. The claims' words are defined in specs/,
// beginning with terms.stet.

pub module

part machine, extent, access, placement, freeing, resizing, sharing, report
part specs/terms, specs/soundness, specs/blocks, specs/room, specs/resizes
part proofs/block_lemmas, proofs/room_lemmas, proofs/resize_lemmas

// These three can't go in internals/. Each has functions with a `proved require`, which have to be
// `internal` and not `pub`, or every importer's release would prove them again (NOTES.md, rule 12).
import ./frames { FrameId, SpaceId }
import ./layout { Layout, PageKind }
import ./memory { Memory, Page, leaves_others_alone, owner_is_alone, same_bytes }

import ./internals/granules { Granule, Granules, Length, granule_size, granules_per_page }
import ./internals/hole_index { HoleIndex }
import ./internals/unused_pages { UnusedPages }

// Every copy is made by the one function that reports it.
claim never uses Memory.copy_page except [Machine.copy_page]

pub const page_size = frames.page_size

// With more pages than this, an address wouldn't fit in a Size.
pub type PageCount = Int where 0 <= it <= 1 << 44

// Allocate a block as :read_mostly if it will seldom be written after a fork, and else as :busy.
pub type Usage = layout.Usage

// A page is :read_mostly or :busy if all of a worker's blocks there are, and otherwise :mixed.
pub type PageUsage = layout.PageUsage

// Like a pointer and its size, a Block is only numbers, which can be stored in other blocks.
pub data Block { address: Size, size: Size }

// Refers to a worker of the Heap that it came from. Once the worker has exited, it's refused.
pub type Worker { space: SpaceId, generation: Size }

pub Worker is Equal

pub type Problem = out_of_room | no_such_worker | no_such_block | out_of_bounds

Problem is Shown {
  fn text(self) -> Text {
    match self {
      :out_of_room => "the worker has no room for the block, within the heap's pages_per_worker"
      :no_such_worker => "the worker isn't running on this heap"
      :no_such_block => "the worker has no block with that address and size"
      :out_of_bounds => "those bytes go past the end of the block"
    }
  }
}

pub type Heap { machine: Machine }
  claim @machine.is_sound()
  claim every pub method {
    every each: Worker {
      if @runs(each) and (old self).runs(each) { @capacity(each) == (old self).capacity(each) }
    }
  }

  // A Worker that has exited can never reach the memory of a later one.
  claim every pub method {
    every each: Worker { @has_exited(each) or not (old self).has_exited(each) }
  }

  // While a worker runs, no copy leaves its list unless it's taken, and new ones go at the end.
  claim every pub method except [take_copies] {
    every each: Worker {
      if @runs(each) and (old self).runs(each) {
        (old self).copies(each).is_prefix_of(@copies(each))
      }
    }
  }

  // A block keeps the usage that it was allocated with.
  claim every pub method {
    every each: Worker, block: Block, kind: Usage {
      if (old self).has_block_for(each, block, kind) and @has_block(each, block) {
        @has_block_for(each, block, kind)
      }
    }
  }

// A worker's blocks never overlap. Two that only differ before they're rounded up are the same one.
pub proof fn blocks_never_overlap(heap: Heap, worker: Worker, one: Block, other: Block) {
  require heap.has_block(worker, one), heap.has_block(worker, other)
  claim one.is_apart_from(other) or (one.address == other.address and one.end() == other.end())

  blocks_are_apart(heap.machine, worker.space, one, other)
}

// Makes a heap with one worker, whose addresses can cover this many pages. A page takes no memory
// until it's used.
pub fn Heap.new(pages_per_worker: PageCount) -> Heap {
  claim result.runs(result.first_worker())
    and result.capacity(result.first_worker()) == pages_per_worker
  claim every worker: Worker, block: Block { not result.has_block(worker, block) }

  Heap { machine: Machine.new(pages_per_worker) }
}

// Returns the worker that the heap began with.
pub fn Heap.first_worker(self) -> Worker { Worker { space: 0, generation: 0 } }

// Clones a worker. The clone has all of the same blocks, and no page is copied until one of them
// writes to it.
pub fn Heap.fork(edit self, parent: Worker) -> Worker fails Problem {
  claim every space: SpaceId, page: Page {
    if (old @machine.memory).contents(space, page) != [] {
      @machine.memory.contents(space, page) == (old @machine.memory).contents(space, page)
    }
  }

  claim if succeeds {
    every page: Page {
      @machine.memory.contents(result.space, page)
        == (old @machine.memory).contents(parent.space, page)
    }
  }

  claim if (old self).runs(parent) { succeeds } else { fails :no_such_worker }
  claim if succeeds {
    affects_only(old self, self, result) and not (old self).runs(result)
  }

  claim if succeeds {
    @runs(result)
      and @copies(result) == []
      and @capacity(result) == @capacity(parent)
      and every block: Block { @sees(result, block) == @sees(parent, block) }
  }

  claim every block: Block, usage: Usage {
    if succeeds {
      @has_block_for(result, block, usage) == @has_block_for(parent, block, usage)
    }
  }

  claim Memory.copy_page never called
  claim @pages_in_use() == (old self).pages_in_use()
  claim if fails { identical(self, old self) }

  @machine.fork(@machine.space_of(parent))
}

// Ends a worker, and lets go of its pages. Its clones carry on.
pub fn Heap.exit(edit self, worker: Worker) fails Problem {
  claim leaves_others_alone(old @machine.memory, @machine.memory, worker.space)
  claim if fails { identical(self, old self) }
  claim if (old self).runs(worker) { succeeds } else { fails :no_such_worker }
  claim affects_only(old self, self, worker) and not @runs(worker)
  claim if succeeds { @has_exited(worker) }

  @machine.exit(@machine.space_of(worker))
}

// Counts the pages of real memory that all the workers use together. A shared page counts once.
pub fn Heap.pages_in_use(self) -> Size {
  claim result == @machine.memory.held_count()

  @machine.memory.frames_in_use()
}

// Returns a new block of zeros, whose address is a multiple of 16. This copies a shared page only
// if the worker has no unused page, and no hole that fits on a private one. While it has an unused
// page, the last page of each block that's larger than a page is kept for that block to grow into.
pub fn Heap.allocate(edit self, worker: Worker, size: Size, usage: Usage) -> Block fails Problem {
  claim leaves_others_alone(old @machine.memory, @machine.memory, worker.space)
  claim affects_only(old self, self, worker)
  claim if succeeds {
    @sees(worker, result) == repeated_byte(0, size)
      and @has_block_for(worker, result, usage)
      and changes_one_block(old self, self, worker, result)
  }

  claim every other: Block {
    if succeeds and (old self).has_block(worker, other) { result.is_apart_from(other) }
  }

  // It isn't refused if the block would fit in a hole, on any of the worker's pages, even a kept
  // one.
  claim every spot: Block {
    if spot.size == size and (old self).is_hole(worker, spot) { succeeds }
  } by {
    layout_shows_hole(old @machine, worker.space, spot)
  }

  // It takes no new page if it would fit in a hole on a private page for its own usage, unless that
  // page is kept.
  claim every spot: Block {
    if succeeds
        and spot.size == size
        and (old self).is_private_hole_for(worker, spot, usage)
        and not (old self).is_on_kept_page(worker, spot) {
      (old self).is_private(worker, result.first_page())
    }
  } by {
    search_finds_own_hole(old self, worker, spot, result, usage)
  }

  // No shared page is disturbed if it would fit in a hole on a private page, for either usage.
  claim every spot: Block {
    if spot.size == size and (old self).is_private_hole(worker, spot) {
      copies_nothing(old @machine, @machine, worker.space)
    }
  } by {
    // The layout shows that hole, and the count shows that its page is private.
    layout_shows_hole(old @machine, worker.space, spot)
    count_shows_private(old self, worker, spot.first_page())
  }

  // Nor is one if it would fit on unused pages.
  claim every spot: Block {
    if spot.size == size and (old self).is_unused(worker, spot) {
      succeeds and copies_nothing(old @machine, @machine, worker.space)
    }
  } by {
    books_show_unused_pages(old @machine, worker.space, spot)
  }

  // And then it shares no page with the other usage, whatever a full heap has mixed before.
  claim every spot: Block {
    if succeeds and spot.size == size and (old self).is_unused(worker, spot) {
      @has_alike_neighbors(worker, result, usage)
    }
  } by {
    books_show_unused_pages(old @machine, worker.space, spot)
    neighbors_are_alike(self, worker, result, usage)
  }

  // A kept page is the last resort, so it's left alone while the worker has an unused page.
  claim if succeeds and (old self).is_on_kept_page(worker, result) {
    not (old self).has_unused_page(worker) and (old self).is_last_resort(worker, result)
  } by {
    kept_page_came_last(old self, worker, result)
  }

  claim if succeeds {
    copies_nothing(old @machine, @machine, worker.space)
      or reports_copy(
        old @machine,
        @machine,
        worker.space,
        result.first_page(),
        :allocation(result),
      )
  }

  claim if (old self).runs(worker) { succeeds or fails :out_of_room } else { fails :no_such_worker }

  // A search that finds nothing may still correct the hole indexes, which no caller can see.
  claim if fails { only_corrects_bounds(old @machine, @machine, worker.space) }

  @machine.allocate(@machine.space_of(worker), size, usage)
}

// Frees a block in this worker alone. That never copies a page, even if the block was inherited.
pub fn Heap.free(edit self, worker: Worker, block: Block) fails Problem {
  claim leaves_others_alone(old @machine.memory, @machine.memory, worker.space)
  claim Memory.copy_page never called and Memory.store never called
  claim @pages_in_use() <= (old self).pages_in_use()
  claim if fails { identical(self, old self) }
  claim succeeds == (old self).has_block(worker, block)
  claim if fails problem { problem == (old self).problem_with(worker, block) }
  claim affects_only(old self, self, worker) and changes_one_block(old self, self, worker, block)
  claim not @has_block(worker, block) and @copies(worker) == (old self).copies(worker)

  @machine.free(@machine.space_of(worker), block)
}

// Changes a block's size in this worker alone, and returns the Block to use from then on. Bytes
// that are added are zeros. A block that grows may move, and may copy one shared page, and the
// worker's report then names the resize by its label.
pub fn Heap.resize(edit self, worker: Worker, block: Block, size: Size, label: Str = "") -> Block
    fails Problem {
  claim leaves_others_alone(old @machine.memory, @machine.memory, worker.space)
  claim affects_only(old self, self, worker)
  claim if succeeds and (old self).sees(worker, block) is some(was) {
    @sees(worker, result)
      == was[..min(size, block.size)] + repeated_byte(0, max(size - block.size, 0))
  }

  claim every usage: Usage {
    if succeeds and (old self).has_block_for(worker, block, usage) {
      @has_block_for(worker, result, usage)
    }
  }

  // The worker's other blocks are as they were, and it has none besides those and the result.
  claim every other: Block {
    if succeeds and (old self).has_block(worker, other) and other.address != block.address {
      @sees(worker, other) == (old self).sees(worker, other) and other.address != result.address
    }
  }

  claim every other: Block {
    if succeeds and @has_block(worker, other) and other.address != result.address {
      (old self).has_block(worker, other) and other.address != block.address
    }
  }

  // Shrinking is never refused, and doesn't move the block, or copy or change a page.
  claim if (old self).has_block(worker, block) and size <= block.size {
    succeeds
      and result.address == block.address
      and @pages_in_use() <= (old self).pages_in_use()
      and only_lets_go(old @machine, @machine, worker.space)
  }

  // A block with room where it is only moves if it's small, and its page is shared.
  claim if (old self).has_room_to_grow(worker, block, size) {
    succeeds
      and (result.address == block.address
        or (size <= page_size and not (old self).is_private(worker, block.first_page())))
  } by {
    books_show_room_to_grow(old @machine, worker.space, block, size)
    count_shows_private(old self, worker, block.first_page())
  }

  // If it moves, a kept page is the last resort, as for a new block.
  claim if succeeds
      and result.address != block.address
      and (old self).is_on_kept_page(worker, result) {
    not (old self).has_unused_page(worker) and (old self).is_last_resort(worker, result)
  } by {
    kept_page_came_last(old self, worker, result)
  }

  // It copies at most one page, and none if it would fit in a hole on a private page.
  claim if succeeds {
    cause = Cause.resize(Resize { from: block, to: result, label })
    copies_at_most_one(old @machine, @machine, worker.space, cause)
  }

  claim every spot: Block {
    if spot.size == size and (old self).is_private_hole(worker, spot) {
      @copies(worker) == (old self).copies(worker)
    }
  } by {
    layout_shows_hole(old @machine, worker.space, spot)
    count_shows_private(old self, worker, spot.first_page())
  }

  // Nor is it refused if a new block of that size would fit in a hole, or on unused pages.
  claim every spot: Block {
    if (old self).has_block(worker, block)
        and spot.size == size
        and (old self).is_hole(worker, spot) {
      succeeds
    }
  } by {
    layout_shows_hole(old @machine, worker.space, spot)
  }

  claim every spot: Block {
    if (old self).has_block(worker, block)
        and spot.size == size
        and (old self).is_unused(worker, spot) {
      succeeds
    }
  } by {
    books_show_unused_pages(old @machine, worker.space, spot)
  }

  claim if (old self).has_block(worker, block) {
    succeeds or (fails :out_of_room and only_corrects_bounds(old @machine, @machine, worker.space))
  } else {
    fails problem
      and problem == (old self).problem_with(worker, block)
      and identical(self, old self)
  }

  @machine.resize(@machine.space_of(worker), block, size, label)
}

// Writes bytes into a block, starting at an offset from its beginning. This copies each shared
// page that the bytes land on, and the worker's report then names the write by its label.
pub fn Heap.write(
  edit self,
  worker: Worker,
  block: Block,
  offset: Size,
  bytes: [u8],
  label: Str = "",
) fails Problem {
  claim leaves_others_alone(old @machine.memory, @machine.memory, worker.space)
  claim if fails { identical(self, old self) }
  claim succeeds == ((old self).has_block(worker, block) and offset + bytes.size <= block.size)
  claim if fails problem { problem == (old self).problem_with(worker, block) }
  claim affects_only(old self, self, worker)
  claim changes_one_block(old self, self, worker, block) by {
    prove every other: Block {
      if succeeds and other.address != block.address and (old self).has_block(worker, other) {
        keeps_bytes(old @machine, @machine, worker.space, other)
      }
    } by {
      blocks_never_overlap(old self, worker, block, other)
    }
  }

  claim if succeeds and (old self).sees(worker, block) is some(was) {
    @sees(worker, block) == was[..offset] + bytes + was[offset + bytes.size..]
  }

  claim if succeeds {
    cause = Cause.write(Write { block, offset, size: bytes.size, label })
    @copies(worker)
      == (old self).copies(worker)
        + (old @machine).copies_for(worker.space, block.address + offset, bytes.size, cause)
  }

  @machine.write(@machine.space_of(worker), block, offset, bytes, label)
}

// Returns a copy of all of a block's bytes.
pub fn Heap.read(self, worker: Worker, block: Block) -> List<u8> fails Problem {
  claim succeeds == @has_block(worker, block)
  claim if fails problem { problem == @problem_with(worker, block) }
  claim if succeeds { @sees(worker, block) == result }

  // The size can't be trusted until the block has been found.
  @machine.check_block(@machine.space_of(worker), block)
  var bytes = List.filled(block.size, u8(0))
  @read_into(worker, block, 0, edit bytes)
  bytes
}

// Fills a buffer from a block, starting at an offset from its beginning.
pub fn Heap.read_into(self, worker: Worker, block: Block, offset: Size, edit buffer: [u8])
    fails Problem {
  claim succeeds == (@has_block(worker, block) and offset + buffer.size <= block.size)
  claim if fails problem { problem == @problem_with(worker, block) }
  claim if succeeds and @sees(worker, block) is some(bytes) {
    buffer == bytes[offset..offset + buffer.size]
  }

  claim if fails { buffer == old buffer }

  @machine.read_into(@machine.space_of(worker), block, offset, edit buffer)
}
