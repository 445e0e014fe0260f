// An allocator for workers that are cloned from a parent, and share its pages until they write.
//
// A Heap is one simulated machine. Each call names the worker that makes it, and sees that
// worker's memory. A call that fails changes nothing.

pub module

part placement, freeing, sharing, report

import ./internals/frames { FrameId, SpaceId }
import ./internals/granules { Granule, Granules, Length, granule_size, granules_per_page }
import ./internals/hole_index { HoleIndex }
import ./internals/layout { Layout }
import ./internals/memory { Memory, Page, leaves_others_alone }
import ./internals/unused_pages { UnusedPages }

pub const page_size = frames.page_size

// With more pages than this, an address wouldn't fit in a Size.
pub type PageCount = Int where 0 <= it <= 1 << 44

// Allocate a block as :read_mostly if it will seldom be written after a fork, and else as :busy.
pub type Usage = layout.Usage

// Like a pointer and its size, a Block is only numbers, which can be stored in other blocks.
pub data Block { address: Size, size: Size }

// Refers to a worker of the Heap that it came from. Once the worker has exited, it's refused.
pub type Worker { space: SpaceId, generation: Size }

pub type Problem = out_of_room | no_such_worker | no_such_block | out_of_bounds

Problem is Shown {
  fn text(self) -> Text {
    match self {
      :out_of_room => "the worker has no room for the block, within the heap's pages_per_worker"
      :no_such_worker => "the worker isn't running on this heap"
      :no_such_block => "the worker has no block with that address and size"
      :out_of_bounds => "those bytes go past the end of the block"
    }
  }
}

// What the allocator keeps for one worker.
type Books {
  is_running: Bool = true,
  generation: Size = 0,  // This counts the workers that have exited from this address space.
  unused: UnusedPages = UnusedPages.new(0),
  private_holes: HoleIndex = HoleIndex.new(),
  shared_holes: HoleIndex = HoleIndex.new(),

  // A shared frame's layout never changes. A note says what this worker has freed there.
  notes: Map<Page, Granules> = Map(),
  copies: List<PageCopy> = [],
}

// There's a layout for each frame, and books for each address space.
pub type Heap {
  memory: Memory,
  layouts: List<Layout>,
  books: List<Books>,
  vacant_spaces: List<SpaceId> = [],
}

// Makes a heap with one worker, whose addresses can cover this many pages. A page takes no memory
// until it's used.
pub fn Heap.new(pages_per_worker: PageCount) -> Heap {
  var heap = Heap { memory: Memory.new(), layouts: [], books: [] }
  first = heap.add_space()
  heap.books[first].unused = UnusedPages.new(pages_per_worker)
  heap
}

// Returns the worker that the heap began with.
pub fn Heap.first_worker(self) -> Worker { Worker { space: 0, generation: 0 } }

// Clones a worker. The clone has all of the same blocks, and no page is copied until one of them
// writes to it.
pub fn Heap.fork(edit self, parent: Worker) -> Worker fails Problem {
  claim every space: SpaceId, page: Page {
    if (old @memory).contents(space, page) != [] {
      @memory.contents(space, page) == (old @memory).contents(space, page)
    }
  }

  claim if succeeds {
    every page: Page {
      @memory.contents(result.space, page) == (old @memory).contents(parent.space, page)
    }
  }

  claim Memory.copy_page never called
  claim if fails { identical(self, old self) }

  from = @space_of(parent)
  space = @vacant_spaces.pop() else { @add_space() }
  generation = @books[space].generation
  @memory.fork(from, space)

  // All of the parent's pages are shared now.
  edit books = @books[from]
  books.shared_holes.add_all(replace(edit books.private_holes, HoleIndex.new()))
  @books[space] = Books {
    generation,
    unused: books.unused,
    shared_holes: books.shared_holes,
    notes: books.notes,
  }

  Worker { space, generation }
}

// Ends a worker, and lets go of its pages. Its clones carry on.
pub fn Heap.exit(edit self, worker: Worker) fails Problem {
  claim leaves_others_alone(old @memory, @memory, worker.space)
  claim if fails { identical(self, old self) }

  space = @space_of(worker)
  for page in 0..@memory.top(space) {
    if @memory.frame_at(space, page) is not none { @unmap(space, page) }
  }

  @books[space] = Books { is_running: false, generation: worker.generation + 1 }
  @vacant_spaces.push(space)
}

// Counts the pages of real memory that all the workers use together. A shared page counts once.
pub fn Heap.pages_in_use(self) -> Size { @memory.frames_in_use() }

// Returns a new block of zeros, whose address is a multiple of 16. This copies a shared page only
// if the worker has no unused page, and no hole that fits on a private one.
pub fn Heap.allocate(edit self, worker: Worker, size: Size, usage: Usage) -> Block fails Problem {
  claim leaves_others_alone(old @memory, @memory, worker.space)

  // A search that finds nothing may still correct the hole indexes, which no caller can see.
  claim if fails {
    identical(@memory, old @memory) and identical(@layouts, old @layouts)
  }

  space = @space_of(worker)
  @place(space, size, usage) else fail :out_of_room
}

// Frees a block in this worker alone. That never copies a page, even if the block was inherited.
pub fn Heap.free(edit self, worker: Worker, block: Block) fails Problem {
  claim leaves_others_alone(old @memory, @memory, worker.space)
  claim Memory.copy_page never called and Memory.store never called
  claim @pages_in_use() <= (old self).pages_in_use()
  claim if fails { identical(self, old self) }

  space = @space_of(worker)
  @check_block(space, block)
  each_piece(
    block.address,
    length_of(block.size) * granule_size,
    piece => @free_piece(space, piece),
  )
}

// Writes bytes into a block, starting at an offset from its beginning. This copies each shared
// page that the bytes land on, and the worker's report then names the write by its label.
pub fn Heap.write(
  edit self,
  worker: Worker,
  block: Block,
  offset: Size,
  bytes: [u8],
  label: Str = "",
) fails Problem {
  claim leaves_others_alone(old @memory, @memory, worker.space)
  claim if fails { identical(self, old self) }

  space = @space_of(worker)
  @check_range(space, block, offset, bytes.size)
  each_piece(block.address + offset, bytes.size, piece => {
    if @is_shared(space, piece.page) {
      @copy_page(space, piece.page, :write(Write { block, offset, size: bytes.size, label }))
    }

    @memory.store(space, piece.page, piece.offset, bytes[piece.done..piece.done + piece.size])
  })
}

// Returns a copy of all of a block's bytes.
pub fn Heap.read(self, worker: Worker, block: Block) -> List<u8> fails Problem {
  // The size can't be trusted until the block has been found.
  @check_block(@space_of(worker), block)
  var bytes = List.filled(block.size, u8(0))
  @read_into(worker, block, 0, edit bytes)
  bytes
}

// Fills a buffer from a block, starting at an offset from its beginning.
pub fn Heap.read_into(self, worker: Worker, block: Block, offset: Size, edit buffer: [u8])
    fails Problem {
  space = @space_of(worker)
  @check_range(space, block, offset, buffer.size)
  each_piece(block.address + offset, buffer.size, piece => {
    bytes = @memory.load(space, piece.page)[piece.offset..piece.offset + piece.size]
    buffer[piece.done..piece.done + piece.size].copy_from(bytes)
  })
}

fn Heap.add_space(edit self) -> SpaceId {
  @books.push(Books {})
  @memory.add_space()
}

fn Heap.space_of(self, worker: Worker) -> SpaceId fails Problem {
  books = @books.get(worker.space) else fail :no_such_worker
  if not books.is_running or books.generation != worker.generation { fail :no_such_worker }
  worker.space
}

fn Heap.check_range(self, space: SpaceId, block: Block, offset: Size, size: Size) fails Problem {
  @check_block(space, block)
  if offset + size > block.size { fail :out_of_bounds }
}

fn Heap.check_block(self, space: SpaceId, block: Block) fails Problem {
  if block.address % granule_size != 0 { fail :no_such_block }
  page = block.address / page_size
  start = block.address % page_size / granule_size
  frame = @memory.frame_at(space, page) else fail :no_such_block
  if @layouts[frame].block_length(start) != length_of(block.size) { fail :no_such_block }
  if @books[space].notes.get(page) is some(freed) and freed.has(start) { fail :no_such_block }
}

// Returns the number of granules that a block takes. An empty one still needs its own address.
fn length_of(size: Size) -> Size { max(size.ceil_div(granule_size), 1) }

// The part of a range of addresses that's on one page. `done` counts the range's bytes before it.
data Piece { page: Page, offset: Size, size: Size, done: Size }

fn each_piece(address: Size, size: Size, visit: fn(Piece)) {
  var done: Size = 0
  while done < size {
    at = address + done
    offset = at % page_size
    piece = Piece { page: at / page_size, offset, size: min(size - done, page_size - offset), done }
    visit(piece)
    done += piece.size
  }
}
