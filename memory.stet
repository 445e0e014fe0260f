// Simulated copy-on-write memory. This plays the part of the operating system, and knows nothing
// about blocks.
//
// An address space has a page table, which says which frame is behind each of its pages. A page is
// shared if other spaces hold its frame too.

import ./frames { FrameId, Frames, SpaceId, is_overwritten, is_zeroed, no_frame, page_size }

pub type Page = Size

// A table has no_frame for an unused page, which keeps it at four bytes for each page.
pub type Memory { frames: Frames, tables: List<List<FrameId>> }
  claim every id: FrameId {
    id == no_frame or @frames.holders(id) == references(@tables, id)
  }

  // All of a frame's holders have it at the same page, and nowhere else.
  claim every space: SpaceId, page: Page, other: SpaceId {
    id = entry(@tables, space, page)
    id == no_frame or @frames.is_held_by(id, other) == (entry(@tables, other, page) == id)
  }

  claim every space: SpaceId, page: Page, other: SpaceId, elsewhere: Page {
    id = entry(@tables, space, page)
    id == no_frame or page == elsewhere or entry(@tables, other, elsewhere) != id
  }

pub fn Memory.new() -> Memory {
  claim result.space_count() == 0
  claim every space: SpaceId, page: Page { result.frame(space, page) == no_frame }

  Memory { frames: Frames.new(), tables: [] }
}

// Adds an address space with no pages.
pub fn Memory.add_space(edit self) -> SpaceId {
  claim every space: SpaceId { same_bytes(old self, self, space) }
  claim result == (old self).space_count() and @space_count() == result + 1
  claim every space: SpaceId, page: Page {
    @frame(space, page) == (old self).frame(space, page)
      and @shares(space, page) == (old self).shares(space, page)
  }

  @tables.push([])
  @tables.size - 1
}

pub fn Memory.frames_in_use(self) -> Size { @frames.in_use() }

// Returns the page after the last one that the space uses.
pub fn Memory.top(self, space: SpaceId) -> Page {
  claim every page: Page { page < result or @frame(space, page) == no_frame }

  @tables[space].size
}

pub fn Memory.frame_at(self, space: SpaceId, page: Page) -> FrameId? {
  claim result != no_frame and (result else no_frame) == @frame(space, page)

  frame = try @tables[space].get(page)
  if frame == no_frame { none } else { frame }
}

pub fn Memory.frame_in_use(self, space: SpaceId, page: Page) -> FrameId {
  @frame_at(space, page) else panic("the page is in use")
}

pub fn Memory.is_shared(self, frame: FrameId) -> Bool { @frames.is_shared(frame) }

// Lets an empty space share all of the parent's pages.
pub fn Memory.fork(edit self, parent: SpaceId, child: SpaceId) {
  require @top(child) == 0
  claim leaves_others_alone(old self, self, child)
  claim @frames_in_use() == (old self).frames_in_use()
  claim every page: Page { @contents(child, page) == (old self).contents(parent, page) }
  claim @space_count() == (old self).space_count()
  claim every space: SpaceId, page: Page {
    @frame(space, page) == (old self).frame(if space == child { parent } else { space }, page)
  }

  claim every space: SpaceId, page: Page {
    @shares(space, page)
      == if space == parent or space == child {
        @frame(space, page) != no_frame
      } else {
        (old self).shares(space, page)
      }
  }

  for page, frame in @tables[parent] {
    invariant @frames.in_use() == (old @frames).in_use()
    invariant every id: FrameId {
      id == no_frame
        or @frames.holders(id) == (old @frames).holders(id) + @tables[parent][..page].count_of(id)
    }

    invariant every id: FrameId, space: SpaceId {
      id == no_frame
        or @frames.is_held_by(id, space)
          == ((old @frames).is_held_by(id, space)
            or (space == child and @tables[parent][..page].has(id)))
    }

    prove frame == entry(@tables, parent, page) and entry(@tables, child, page) == no_frame
    prove every earlier in 0..page { @tables[parent][earlier] == entry(@tables, parent, earlier) }
    if frame != no_frame { @frames.share(frame, child) }
  }

  @tables[child] = @tables[parent]

  // Only the parent's frames have gained a holder, so another space that has one shared it already.
  prove every space: SpaceId, page: Page {
    if space != parent and space != child { @shares(space, page) == (old self).shares(space, page) }
  } by {
    id = (old self).frame(space, page)
    prove @frame(space, page) == id
    if id != no_frame and (old @tables)[parent].find(id) is some(at) {
      prove entry(old @tables, parent, at) == id and at == page
      prove (old @frames).is_held_by(id, parent) and (old @frames).is_held_by(id, space)
      prove (old @frames).holders(id) > 1
    }
  }
}

// Puts a private frame of zeros behind an unused page.
internal fn Memory.map(edit self, space: SpaceId, page: Page) -> FrameId {
  proved require @frame(space, page) == no_frame
  claim leaves_others_alone(old self, self, space)
  claim changes_one_page(old self, self, space, page, none)
  claim @owns(space, page) and result == @frame(space, page) and is_zeroed(@contents(space, page))

  frame = @frames.acquire(space)
  @frames.clear(frame)
  @tables[space].grow_to(page + 1, no_frame)
  @tables[space][page] = frame
  frame
}

// Gives up a page. If that leaves one other space alone with the frame, it returns that heir.
pub fn Memory.unmap(edit self, space: SpaceId, page: Page) -> SpaceId? {
  claim leaves_others_alone(old self, self, space)
  claim @frames_in_use() <= (old self).frames_in_use()
  claim changes_one_page(old self, self, space, page, result) and @frame(space, page) == no_frame

  frame = @frame_in_use(space, page)
  @tables[space][page] = no_frame
  trim(edit @tables[space])
  @frames.release(frame, space)
}

fn trim(edit table: List<FrameId>) {
  claim every id: FrameId {
    id == no_frame or table.count_of(id) == (old table).count_of(id)
  }

  claim every page: Page {
    (table.get(page) else no_frame) == ((old table).get(page) else no_frame)
  }

  while table.last() == no_frame { _ = table.pop() }
}

// Replaces a shared page with a private copy. Like unmap, it returns the original's heir.
internal fn Memory.copy_page(edit self, space: SpaceId, page: Page) -> SpaceId? {
  proved require @shares(space, page)
  claim every each: SpaceId { same_bytes(old self, self, each) }
  claim changes_one_page(old self, self, space, page, result) and @owns(space, page)

  original = @frame_in_use(space, page)
  duplicate = @frames.acquire(space)
  @frames.copy_bytes(original, duplicate)
  @tables[space][page] = duplicate
  @frames.release(original, space)
}

pub fn Memory.load(self, space: SpaceId, page: Page) -> [u8] {
  claim result == @contents(space, page)

  @frames.load(@frame_in_use(space, page))
}

// Changes bytes on one page, which the caller has to make private first.
internal fn Memory.store(edit self, space: SpaceId, page: Page, offset: Size, bytes: [u8]) {
  require offset + bytes.size <= page_size
  proved require @owns(space, page)
  claim leaves_others_alone(old self, self, space)
  claim changes_one_page(old self, self, space, page, none)
  claim @owns(space, page) and @frame(space, page) == (old self).frame(space, page)
  claim is_overwritten((old self).contents(space, page), @contents(space, page), offset, bytes)

  @frames.store(@frame_in_use(space, page), offset, bytes)
}

// The number of different frames in the spaces' tables.
pub spec fn Memory.held_count(self) -> Int { @frames.held_count() }

pub spec fn Memory.space_count(self) -> Int { @tables.size }

// This is no_frame for an unused page.
pub spec fn Memory.frame(self, space: SpaceId, page: Page) -> FrameId {
  entry(@tables, space, page)
}

spec fn entry(tables: [List<FrameId>], space: SpaceId, page: Page) -> FrameId {
  opaque
  if space < tables.size and page < tables[space].size { tables[space][page] } else { no_frame }
}

pub spec fn Memory.shares(self, space: SpaceId, page: Page) -> Bool {
  opaque
  @frame(space, page) != no_frame and @frames.holders(@frame(space, page)) > 1
}

pub spec fn Memory.owns(self, space: SpaceId, page: Page) -> Bool {
  @frame(space, page) != no_frame and not @shares(space, page)
}

pub proof fn owner_is_alone(memory: Memory, space: SpaceId, page: Page) {
  require memory.owns(space, page)
  claim every other: SpaceId, each: Page {
    if memory.frame(other, each) == memory.frame(space, page) { other == space and each == page }
  }
}

pub proof fn sharer_exists(memory: Memory, space: SpaceId, page: Page) {
  claim if memory.shares(space, page) {
    any other: SpaceId {
      other != space and memory.frame(other, page) == memory.frame(space, page)
    }
  }

  if memory.shares(space, page) {
    frames.another_holder(memory.frames, memory.frame(space, page), space)
  }
}

// Every other page of every space stays as it was, except that the heir's is no longer shared.
pub spec fn changes_one_page(
  before: Memory,
  after: Memory,
  space: SpaceId,
  page: Page,
  heir: SpaceId?,
) -> Bool {
  after.space_count() == before.space_count()
    and (if heir is some(other) { other != space and before.shares(other, page) } else { true })
    and every other: SpaceId, each: Page {
      if other != space or each != page {
        after.frame(other, each) == before.frame(other, each)
          and after.contents(other, each) == before.contents(other, each)
          and after.shares(other, each)
            == (before.shares(other, each) and (each != page or heir != other))
      }
    }
}

// The bytes that a space sees on a page. An unused page has none.
pub spec fn Memory.contents(self, space: SpaceId, page: Page) -> [u8] {
  if space < @tables.size and page < @tables[space].size {
    @frames.bytes(@tables[space][page])
  } else {
    []
  }
}

pub spec fn same_bytes(before: Memory, after: Memory, space: SpaceId) -> Bool {
  every page: Page { after.contents(space, page) == before.contents(space, page) }
}

pub spec fn leaves_others_alone(before: Memory, after: Memory, space: SpaceId) -> Bool {
  every other: SpaceId { other == space or same_bytes(before, after, other) }
}

spec fn references(tables: [List<FrameId>], id: FrameId) -> Int {
  tables.sum(table => table.count_of(id))
}
