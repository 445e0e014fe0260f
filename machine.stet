// The state inside a Heap, and how its workers begin and end.

part of forkheap

// What the allocator keeps for one worker.
type Books {
  is_running: Bool = true,
  generation: Size = 0,  // This counts the workers that have exited from this address space.
  unused: UnusedPages = UnusedPages.new(0),
  private_holes: HoleIndex = HoleIndex.new(),
  shared_holes: HoleIndex = HoleIndex.new(),

  // A shared frame's layout never changes. A note says what this worker has freed there.
  notes: Map<Page, Granules> = Map(),
  copies: List<PageCopy> = [],
}

// There's a layout for each frame, and books for each address space.
type Machine {
  memory: Memory,
  layouts: List<Layout>,
  books: List<Books>,
  vacant_spaces: List<SpaceId> = [],
}

fn Machine.new(pages_per_worker: PageCount) -> Machine {
  var machine = Machine { memory: Memory.new(), layouts: [], books: [] }
  first = machine.add_space()
  machine.books[first].unused = UnusedPages.new(pages_per_worker)
  machine
}

fn Machine.fork(edit self, from: SpaceId) -> Worker {
  space = @vacant_spaces.pop() else { @add_space() }
  generation = @books[space].generation
  @memory.fork(from, space)

  // All of the parent's pages are shared now.
  edit books = @books[from]
  books.shared_holes.add_all(replace(edit books.private_holes, HoleIndex.new()))
  @books[space] = Books {
    generation,
    unused: books.unused,
    shared_holes: books.shared_holes,
    notes: books.notes,
  }

  Worker { space, generation }
}

fn Machine.exit(edit self, space: SpaceId) {
  for page in 0..@memory.top(space) {
    if @memory.frame_at(space, page) is not none { @unmap(space, page) }
  }

  @books[space] = Books { is_running: false, generation: @books[space].generation + 1 }
  @vacant_spaces.push(space)
}

fn Machine.add_space(edit self) -> SpaceId {
  @books.push(Books {})
  @memory.add_space()
}

fn Machine.space_of(self, worker: Worker) -> SpaceId fails Problem {
  books = @books.get(worker.space) else fail :no_such_worker
  if not books.is_running or books.generation != worker.generation { fail :no_such_worker }
  worker.space
}
