// The state inside a Heap, and how its workers begin and end.

part of forkheap

// What the allocator keeps for one worker.
type Books {
  is_running: Bool = true,
  generation: Size = 0,  // This counts the workers that have exited from this address space.
  unused: UnusedPages = UnusedPages.new(0),
  private_holes: HoleIndex = HoleIndex.new(),
  shared_holes: HoleIndex = HoleIndex.new(),

  // A shared frame's layout never changes. A note says what this worker has freed there.
  notes: Map<Page, Granules> = Map(),

  // Nor does its overflow, so this has the worker's own, once it has resized the block there.
  overflows: Map<Page, Size> = Map(),
  copies: List<PageCopy> = [],
}

// Returns a frame's layout, as this worker's frees and resizes have left it. All code that applies
// a note does it here.
inline fn Books.own_blocks(self, page: Page, all: Layout) -> Layout {
  var blocks = all
  if @notes.get(page) is some(freed) { blocks.remove(freed) }
  if @overflows.get(page) is some(overflow) { blocks.set_overflow(overflow) }
  blocks
}

// Forgets this worker's frees and resizes on a page that it no longer shares.
inline fn Books.drop_note(edit self, page: Page) {
  @notes.swap_remove(page)
  @overflows.swap_remove(page)
}

// A table keeps the largest size that it ever had, and so would each clone's copy of it.
fn Books.shrink_to_fit(edit self) {
  @unused.shrink_to_fit()
  @shared_holes.shrink_to_fit()
  @notes.shrink_to_fit()
  @overflows.shrink_to_fit()
}

// There's a layout for each frame, and books for each address space.
type Machine {
  memory: Memory,
  layouts: List<Layout>,
  books: List<Books>,
  vacant_spaces: List<SpaceId> = [],
}

// Returns the layout of the frame behind a page that's in use. If the page is shared, that has
// every block that was there when it became so, and mustn't be changed.
inline fn Machine.layout_at(self, space: SpaceId, page: Page) -> edit Layout {
  @layouts[@memory.frame_in_use(space, page)]
}

fn Machine.new(pages_per_worker: PageCount) -> Machine {
  claim result.is_sound() and result.books.size == 1
  claim result.runs(Worker { space: 0, generation: 0 }) and result.capacity(0) == pages_per_worker
  claim every block: Block { not result.has_block(0, block) }

  var machine = Machine { memory: Memory.new(), layouts: [], books: [] }
  first = machine.add_space()
  machine.books[first].unused = UnusedPages.new(pages_per_worker)
  machine
}

fn Machine.fork(edit self, from: SpaceId) -> Worker {
  proved require @is_sound() and from < @books.size and @books[from].is_running
  claim @is_sound()
  claim keeps_others(old self, self, result.space)
    and keeps_other_books(old self, self, result.space)
  claim @copies(result.space) == [] and @capacity(result.space) == @capacity(from)
  claim has_same_blocks(old self, from, self, result.space)
  claim every page: Page {
    @memory.contents(result.space, page) == (old @memory).contents(from, page)
  }

  claim every page: Page { (old @memory).contents(result.space, page) == [] }
  claim every worker: Worker {
    @runs(worker) == ((old self).runs(worker) or worker == result)
  }

  claim every worker: Worker { worker.space != result.space or not (old self).runs(worker) }
  claim keeps_exits(old self, self)
  claim @memory.frames_in_use() == (old @memory).frames_in_use()

  space = @vacant_spaces.pop() else { @add_space() }
  generation = @books[space].generation
  @memory.fork(from, space)

  // All of the parent's pages are shared now.
  edit books = @books[from]
  books.shared_holes.add_all(replace(edit books.private_holes, HoleIndex.new()))
  books.shrink_to_fit()
  @books[space] = Books {
    generation,
    unused: books.unused,
    shared_holes: books.shared_holes,
    notes: books.notes,
    overflows: books.overflows,
  }

  prove every other: SpaceId, page: Page {
    other == space or other == from or identical(@state(other, page), (old self).state(other, page))
  }

  prove every page: Page {
    identical(@state(from, page), (old self).state(from, page).forked())
  }

  prove every page: Page { identical(@state(space, page), @state(from, page)) }
  proof others_keep_blocks(old self, self, space)
  proof blocks_follow_pages(old self, from, self, space)
  Worker { space, generation }
}

fn Machine.exit(edit self, space: SpaceId) {
  proved require @is_sound() and space < @books.size and @books[space].is_running
  claim @is_sound()
  claim keeps_others(old self, self, space) and keeps_other_books(old self, self, space)
  claim every worker: Worker {
    @runs(worker) == ((old self).runs(worker) and worker.space != space)
  }

  claim keeps_exits(old self, self) and @books[space].generation > old @books[space].generation

  for page in 0..@memory.top(space) {
    invariant changes_pages(old self, self, space, 0, page)
    invariant every each in 0..page { not @state(space, each).is_in_use() }

    if @memory.frame_at(space, page) is not none { @unmap(space, page) }
  }

  spec unmapped = self
  prove every page: Page { not @state(space, page).is_in_use() }
  @books[space] = Books { is_running: false, generation: @books[space].generation + 1 }
  @vacant_spaces.push(space)
  prove every other: SpaceId, page: Page {
    other == space or identical(@state(other, page), unmapped.state(other, page))
  }

  prove every page: Page { identical(@state(space, page), PageState {}) } by {
    prove not unmapped.state(space, page).is_in_use()
  }

  prove @has_sound_blocks(space)
  proof others_keep_blocks(old self, self, space)
}

fn Machine.add_space(edit self) -> SpaceId {
  @books.push(Books {})
  @memory.add_space()
}

fn Machine.space_of(self, worker: Worker) -> SpaceId fails Problem {
  books = @books.get(worker.space) else fail :no_such_worker
  if not books.is_running or books.generation != worker.generation { fail :no_such_worker }
  worker.space
}
