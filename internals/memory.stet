// Simulated copy-on-write memory. This plays the part of the operating system, and knows nothing
// about blocks.
//
// An address space has a page table, which says which frame is behind each of its pages. A page is
// shared if other spaces hold its frame too.

import ./frames { FrameId, Frames, SpaceId, no_frame, page_size }

pub type Page = Size

// A table has no_frame for an unused page, which keeps it at four bytes for each page.
pub type Memory { frames: Frames, tables: List<List<FrameId>> }
  claim every id: FrameId {
    id == no_frame or @frames.holders(id) == references(@tables, id)
  }

pub fn Memory.new() -> Memory { Memory { frames: Frames.new(), tables: [] } }

// Adds an address space with no pages.
pub fn Memory.add_space(edit self) -> SpaceId {
  claim every space: SpaceId { same_bytes(old self, self, space) }

  @tables.push([])
  @tables.size - 1
}

pub fn Memory.frames_in_use(self) -> Size { @frames.in_use() }

// Returns the page after the last one that the space uses.
pub fn Memory.top(self, space: SpaceId) -> Page { @tables[space].size }

pub fn Memory.frame_at(self, space: SpaceId, page: Page) -> FrameId? {
  frame = try @tables[space].get(page)
  if frame == no_frame { none } else { frame }
}

pub fn Memory.frame_in_use(self, space: SpaceId, page: Page) -> FrameId {
  @frame_at(space, page) else panic("the page is in use")
}

pub fn Memory.is_shared(self, frame: FrameId) -> Bool { @frames.is_shared(frame) }

// Lets an empty space share all of the parent's pages.
pub fn Memory.fork(edit self, parent: SpaceId, child: SpaceId) {
  require @top(child) == 0
  claim leaves_others_alone(old self, self, child)
  claim every page: Page { @contents(child, page) == (old self).contents(parent, page) }

  for page, frame in @tables[parent] {
    invariant every id: FrameId {
      id == no_frame
        or @frames.holders(id) == (old @frames).holders(id) + @tables[parent][..page].count_of(id)
    }

    if frame != no_frame { @frames.share(frame, child) }
  }

  @tables[child] = @tables[parent]
}

// Puts a private frame of zeros behind an unused page.
pub fn Memory.map(edit self, space: SpaceId, page: Page) -> FrameId {
  require @frame_at(space, page) is none
  claim leaves_others_alone(old self, self, space)

  frame = @frames.acquire(space)
  @frames.clear(frame)
  @tables[space].grow_to(page + 1, no_frame)
  @tables[space][page] = frame
  frame
}

// Gives up a page. If that leaves one other space alone with the frame, it returns that heir.
pub fn Memory.unmap(edit self, space: SpaceId, page: Page) -> SpaceId? {
  claim leaves_others_alone(old self, self, space)
  claim @frames_in_use() <= (old self).frames_in_use()

  frame = @frame_in_use(space, page)
  @tables[space][page] = no_frame
  trim(edit @tables[space])
  @frames.release(frame, space)
}

fn trim(edit table: List<FrameId>) {
  claim every id: FrameId {
    id == no_frame or table.count_of(id) == (old table).count_of(id)
  }

  while table.last() == no_frame { _ = table.pop() }
}

// Replaces a shared page with a private copy. Like unmap, it returns the original's heir.
pub fn Memory.copy_page(edit self, space: SpaceId, page: Page) -> SpaceId? {
  claim every each: SpaceId { same_bytes(old self, self, each) }

  original = @frame_in_use(space, page)
  if not @is_shared(original) { panic("only a shared page is copied") }

  duplicate = @frames.acquire(space)
  @frames.copy_bytes(original, duplicate)
  @tables[space][page] = duplicate
  @frames.release(original, space)
}

pub fn Memory.load(self, space: SpaceId, page: Page) -> [u8] {
  claim result == @contents(space, page)

  @frames.load(@frame_in_use(space, page))
}

// Changes bytes on one page, which the caller has to make private first.
pub fn Memory.store(edit self, space: SpaceId, page: Page, offset: Size, bytes: [u8]) {
  require offset + bytes.size <= page_size
  claim leaves_others_alone(old self, self, space)

  frame = @frame_in_use(space, page)
  if @is_shared(frame) { panic("a shared page is copied before it's written") }

  @frames.store(frame, offset, bytes)
}

// The bytes that a space sees on a page. An unused page has none.
pub spec fn Memory.contents(self, space: SpaceId, page: Page) -> [u8] {
  if space < @tables.size and page < @tables[space].size {
    @frames.bytes(@tables[space][page])
  } else {
    []
  }
}

pub spec fn same_bytes(before: Memory, after: Memory, space: SpaceId) -> Bool {
  every page: Page { after.contents(space, page) == before.contents(space, page) }
}

pub spec fn leaves_others_alone(before: Memory, after: Memory, space: SpaceId) -> Bool {
  every other: SpaceId { other == space or same_bytes(before, after, other) }
}

spec fn references(tables: [List<FrameId>], id: FrameId) -> Int {
  tables.sum(table => table.count_of(id))
}
