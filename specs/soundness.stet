// Says what's true of a Machine between calls, and what a call may change.

part of forkheap

spec fn Machine.is_sound(self) -> Bool {
  @has_sound_pages()
    and (every space: SpaceId { @has_sound_blocks(space) })
    and (every space in 0..@books.size {
      @books[space].is_running or @books[space].unused.capacity == 0
    })
    and (every space in @vacant_spaces { space < @books.size and not @books[space].is_running })
    and every i in 0..@vacant_spaces.size {
      every j in 0..i { @vacant_spaces[i] != @vacant_spaces[j] }
    }
}

spec fn Machine.has_sound_pages(self) -> Bool {
  @is_well_formed() and every space: SpaceId, page: Page { @state(space, page).is_sound() }
}

// This much holds even while a page is changing hands.
spec fn Machine.is_well_formed(self) -> Bool {
  @books.size == @memory.space_count()
    and (every space in 0..@books.size { @books[space].unused.is_sound() })
    and every space: SpaceId, page: Page {
      frame = @memory.frame(space, page)
      frame == frames.no_frame or (frame < @layouts.size and space < @books.size)
    }
}

// All that one worker knows about one of its pages.
spec data PageState {
  layout: Layout? = none,  // This is the layout of its frame, if it has one.
  is_shared: Bool = false,
  note: Granules? = none,
  // This is the worker's own, if it has resized the block that starts here.
  overflow: Size? = none,
  is_within_capacity: Bool = false,
  is_listed_unused: Bool = false,
  private_bounds: Bounds = Bounds {},
  shared_bounds: Bounds = Bounds {},
}

spec fn Machine.state(self, space: SpaceId, page: Page) -> PageState {
  opaque
  books = @books.get(space) else return PageState {}
  frame = @memory.frame(space, page)
  PageState {
    layout: if frame != frames.no_frame and frame < @layouts.size { @layouts[frame] } else { none },
    is_shared: @memory.shares(space, page),
    note: if books.notes.has(page) { books.notes[page] } else { none },
    overflow: if books.overflows.has(page) { books.overflows[page] } else { none },
    is_within_capacity: page < books.unused.capacity,
    is_listed_unused: books.unused.has(page),
    private_bounds: bounds_in(books.private_holes, page),
    shared_bounds: bounds_in(books.shared_holes, page),
  }
}

spec fn PageState.is_in_use(self) -> Bool { @layout is not none }

spec fn PageState.is_private(self) -> Bool { @is_in_use() and not @is_shared }

spec fn PageState.status(self) -> PageStatus {
  if @is_shared { :shared } else if @is_in_use() { :private } else { :unused }
}

spec fn PageState.is_kept(self) -> Bool { @is_in_use() and @blocks().kind() == :kept }

// The blocks that the worker has on the page. That leaves out the room in its note, which it has
// freed or shrunk a block out of, and has its own length for a large block that it has resized.
spec fn PageState.blocks(self) -> Layout {
  all = @layout else return Layout.blank()
  left = if @note is some(freed) { all.without(freed) } else { all }
  if @overflow is some(overflow) { left.with_overflow(overflow) } else { left }
}

// A page in use has a block on it, and just one index lists it, with a bound that covers its holes.
// Only a shared page has a note, or an overflow of the worker's own.
spec fn PageState.is_sound(self) -> Bool {
  opaque
  if @is_in_use() {
    bounds = @bounds()
    @is_consistent()
      and not @blocks().used.is_hole(0, granules_per_page)
      and @blocks().used.has_no_hole_over(bounds.of(@blocks().kind()))
      and bounds.are_only_for(@blocks().kind())
      and @has_one_status()
  } else {
    @note is none
      and @overflow is none
      and @private_bounds.are_zero()
      and @shared_bounds.are_zero()
      and @is_listed_unused == @is_within_capacity
  }
}

// The books have no record of a shared page as private, or of a private one as shared.
spec fn PageState.has_one_status(self) -> Bool {
  if @is_shared {
    @private_bounds.are_zero()
  } else {
    @shared_bounds.are_zero() and @note is none and @overflow is none
  }
}

// What the index that should list the page has for it.
spec fn PageState.bounds(self) -> Bounds {
  if @is_shared { @shared_bounds } else { @private_bounds }
}

// What's still true of a page in use that has just become private, or empty.
spec fn PageState.is_consistent(self) -> Bool {
  @layout is some(all)
    and all.is_sound()
    and @blocks().is_sound()
    and @is_within_capacity
    and not @is_listed_unused
}

spec fn PageState.has_hole(self, start: Granule, length: Int) -> Bool {
  @is_in_use() and @blocks().has_hole(start, length)
}

// What a fork makes of a page, in both the parent and the clone.
spec fn PageState.forked(self) -> PageState {
  opaque

  claim keeps_blocks(self, result)

  PageState {
    ..self,
    is_shared: @is_in_use(),
    private_bounds: Bounds {},
    shared_bounds: Bounds {
      read_mostly: max(@shared_bounds.read_mostly, @private_bounds.read_mostly),
      busy: max(@shared_bounds.busy, @private_bounds.busy),
      mixed: max(@shared_bounds.mixed, @private_bounds.mixed),
      kept: max(@shared_bounds.kept, @private_bounds.kept),
    },
  }
}

// What a hole index has for one page.
spec data Bounds { read_mostly: Int = 0, busy: Int = 0, mixed: Int = 0, kept: Int = 0 }

spec fn bounds_in(holes: HoleIndex, page: Page) -> Bounds {
  Bounds {
    read_mostly: holes.bound(:read_mostly, page),
    busy: holes.bound(:busy, page),
    mixed: holes.bound(:mixed, page),
    kept: holes.bound(:kept, page),
  }
}

spec fn Bounds.of(self, kind: PageKind) -> Int {
  match kind {
    :read_mostly => @read_mostly
    :busy => @busy
    :mixed => @mixed
    :kept => @kept
  }
}

spec fn Bounds.are_only_for(self, kind: PageKind) -> Bool {
  (kind == :read_mostly or @read_mostly == 0)
    and (kind == :busy or @busy == 0)
    and (kind == :mixed or @mixed == 0)
    and (kind == :kept or @kept == 0)
}

spec fn Bounds.are_zero(self) -> Bool {
  @read_mostly == 0 and @busy == 0 and @mixed == 0 and @kept == 0
}

// The page has the same blocks, though it may have become shared or private.
spec fn keeps_blocks(before: PageState, after: PageState) -> Bool {
  after.is_in_use() == before.is_in_use()
    and identical(after.blocks(), before.blocks())
    and (after.is_sound() or not before.is_sound())
}

// One worker has changed some of its pages. The others can at most have become their last holders.
spec fn changes_pages(before: Machine, after: Machine, space: SpaceId, from: Int, to: Int) -> Bool {
  after.is_well_formed()
    and keeps_workers(before, after, space)
    and (every page: Page {
      from <= page < to or identical(after.state(space, page), before.state(space, page))
    })
    and every other: SpaceId, page: Page {
      other == space or keeps_blocks(before.state(other, page), after.state(other, page))
    }
}

// No worker has begun or ended, and no other has made a copy.
spec fn keeps_workers(before: Machine, after: Machine, space: SpaceId) -> Bool {
  after.books.size == before.books.size
    and after.vacant_spaces == before.vacant_spaces
    and every each in 0..before.books.size {
      after.books[each].is_running == before.books[each].is_running
        and after.books[each].generation == before.books[each].generation
        and after.books[each].unused.capacity == before.books[each].unused.capacity
        and (each == space or after.books[each].copies == before.books[each].copies)
    }
}

// One worker has changed one page, with no copy, and no effect on any other page.
spec fn changes_only(before: Machine, after: Machine, space: SpaceId, page: Page) -> Bool {
  after.is_well_formed()
    and keeps_workers(before, after, space)
    and after.copies(space) == before.copies(space)
    and every other: SpaceId, each: Page {
      (other == space and each == page)
        or identical(after.state(other, each), before.state(other, each))
    }
}

// One worker has freed these granules, in a private page's layout or a shared page's note. The hole
// indexes have yet to hear of it.
spec fn records_free(
  before: Machine,
  after: Machine,
  space: SpaceId,
  page: Page,
  from: Int,
  to: Int,
) -> Bool {
  was = before.state(space, page)
  now = after.state(space, page)
  changes_only(before, after, space, page)
    and identical(after.memory, before.memory)
    and now.has_freed(was, from, to)
}

spec fn PageState.has_freed(self, was: PageState, from: Int, to: Int) -> Bool {
  layout.frees(was.blocks(), @blocks(), from, to)
    and @layout is some(all)
    and all.is_sound()
    and identical(
      self,
      if was.is_shared {
        PageState { ..was, note: @note }
      } else {
        PageState { ..was, layout: @layout }
      },
    )
}

// Only the page's index has changed. It has the page under its new kind, with a bound that covers
// the old one and the hole around this granule.
spec fn PageState.lists_hole(
  self,
  was: PageState,
  old_kind: PageKind,
  left: Layout,
  at: Granule,
) -> Bool {
  bound = @bounds().of(left.kind())
  identical(
    self,
    if was.is_shared {
      PageState { ..was, shared_bounds: @shared_bounds }
    } else {
      PageState { ..was, private_bounds: @private_bounds }
    },
  )
    and @bounds().are_only_for(left.kind())
    and bound >= was.bounds().of(old_kind)
    and every from: Granule, to: Length {
      if from <= at < to and left.used.is_hole(from, to) { to - from <= bound }
    }
}

// One worker has let go of a frame, and its heir has yet to adopt it.
spec fn leaves_to_heir(
  before: Machine,
  after: Machine,
  space: SpaceId,
  page: Page,
  heir: SpaceId?,
) -> Bool {
  every other: SpaceId, each: Page {
    was = before.state(other, each)
    (other == space and each == page)
      or identical(
        after.state(other, each),
        if each == page and heir == other { PageState { ..was, is_shared: false } } else { was },
      )
  }
}

// The worker may have let go of pages, but hasn't copied or written one.
spec fn only_lets_go(before: Machine, after: Machine, space: SpaceId) -> Bool {
  after.copies(space) == before.copies(space)
    and leaves_others_alone(before.memory, after.memory, space)
    and every page: Page {
      after.memory.frame(space, page) == frames.no_frame
        or (after.memory.frame(space, page) == before.memory.frame(space, page)
          and after.memory.contents(space, page) == before.memory.contents(space, page))
    }
}

spec fn keeps_other_books(before: Machine, after: Machine, space: SpaceId) -> Bool {
  every other: SpaceId {
    if other != space {
      after.copies(other) == before.copies(other)
        and after.capacity(other) == before.capacity(other)
    }
  }
}

spec fn Machine.capacity(self, space: SpaceId) -> Int {
  if space < @books.size { @books[space].unused.capacity } else { 0 }
}

spec fn Machine.copies(self, space: SpaceId) -> [PageCopy] {
  if space < @books.size { @books[space].copies } else { [] }
}

spec fn Machine.with_copies(self, space: SpaceId, copies: List<PageCopy>) -> Machine {
  books = @books.get(space) else return self
  Machine { ..self, books: @books.with_item_at(space, Books { ..books, copies }) }
}

spec fn Machine.runs(self, worker: Worker) -> Bool {
  worker.space < @books.size
    and @books[worker.space].is_running
    and @books[worker.space].generation == worker.generation
}

spec fn Machine.has_exited(self, worker: Worker) -> Bool {
  worker.space < @books.size and @books[worker.space].generation > worker.generation
}

spec fn keeps_exits(before: Machine, after: Machine) -> Bool {
  every worker: Worker { after.has_exited(worker) or not before.has_exited(worker) }
}

// A search may lower the bounds that misled it. They still cover every hole.
spec fn only_corrects_bounds(before: Machine, after: Machine, space: SpaceId) -> Bool {
  after.has_sound_pages()
    and identical(after, Machine { ..before, books: after.books })
    and after.books.size == before.books.size
    and every each in 0..before.books.size {
      now = after.books[each]
      was = before.books[each]
      identical(
        now,
        if each == space {
          Books { ..was, private_holes: now.private_holes, shared_holes: now.shared_holes }
        } else {
          was
        },
      )
    }
}

spec fn only_searches(before: Machine, after: Machine, space: SpaceId) -> Bool {
  opaque

  claim if result {
    after.has_sound_pages() and after.books.size == before.books.size
  }

  only_corrects_bounds(before, after, space) and has_same_pages(before, after)
}

spec fn has_same_pages(before: Machine, after: Machine) -> Bool {
  every space: SpaceId, page: Page {
    keeps_blocks(before.state(space, page), after.state(space, page))
      and after.state(space, page).is_shared == before.state(space, page).is_shared
  }
}
