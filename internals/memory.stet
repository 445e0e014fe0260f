// Simulated copy-on-write memory. This plays the part of the operating system, and knows nothing
// about blocks.
//
// A frame is a page's worth of real bytes. An address space has a page table, which says which
// frame is behind each of its pages. A page is shared if other spaces hold its frame too.

pub const page_size = 4096

pub type SpaceId = Size
pub type Page = Size
pub type FrameId = u32

// Marks an unused page, which keeps a page table at four bytes for each page.
const no_frame: FrameId = 0xffff_ffff

// holder_sum adds up the ids of the holders. When one is left, that's its id, with no search.
type Frame { bytes: Box<[u8; page_size]>, holders: Size, holder_sum: Size }

pub type Memory { frames: List<Frame>, vacant: List<FrameId>, tables: List<List<FrameId>> }

pub fn Memory.new() -> Memory { Memory { frames: [], vacant: [], tables: [] } }

// Adds an address space with no pages.
pub fn Memory.add_space(edit self) -> SpaceId {
  @tables.push([])
  @tables.size - 1
}

pub fn Memory.frames_in_use(self) -> Size { @frames.size - @vacant.size }

// Returns the page after the last one that the space uses.
pub fn Memory.top(self, space: SpaceId) -> Page { @tables[space].size }

pub fn Memory.frame_at(self, space: SpaceId, page: Page) -> FrameId? {
  frame = try @tables[space].get(page)
  if frame == no_frame { none } else { frame }
}

pub fn Memory.is_shared(self, frame: FrameId) -> Bool { @frames[frame].holders > 1 }

// Lets an empty space share all of the parent's pages.
pub fn Memory.fork(edit self, parent: SpaceId, child: SpaceId) {
  require @top(child) == 0

  for frame in @tables[parent] {
    if frame == no_frame { continue }
    @frames[frame].holders += 1
    @frames[frame].holder_sum += child
  }

  @tables[child] = @tables[parent]
}

// Puts a private frame of zeros behind an unused page.
pub fn Memory.map(edit self, space: SpaceId, page: Page) -> FrameId {
  require @frame_at(space, page) is none

  frame = @acquire(space)
  @frames[frame].bytes.fill(0)
  @tables[space].grow_to(page + 1, no_frame)
  @tables[space][page] = frame
  frame
}

// Gives up a page. If that leaves one other space alone with the frame, it returns that heir.
pub fn Memory.unmap(edit self, space: SpaceId, page: Page) -> SpaceId? {
  frame = @frame_in_use(space, page)
  edit table = @tables[space]
  table[page] = no_frame
  while table.last() == no_frame { _ = table.pop() }
  @release(frame, space)
}

// Replaces a shared page with a private copy. Like unmap, it returns the original's heir.
pub fn Memory.copy_page(edit self, space: SpaceId, page: Page) -> SpaceId? {
  original = @frame_in_use(space, page)
  if not @is_shared(original) { panic("only a shared page is copied") }

  duplicate = @acquire(space)
  @frames.edit_two(duplicate, original, (to, from) => to.bytes.copy_from(from.bytes))
  @tables[space][page] = duplicate
  @release(original, space)
}

pub fn Memory.load(self, space: SpaceId, page: Page) -> [u8] {
  @frames[@frame_in_use(space, page)].bytes
}

// Changes bytes on one page, which the caller has to make private first.
pub fn Memory.store(edit self, space: SpaceId, page: Page, offset: Size, bytes: [u8]) {
  frame = @frame_in_use(space, page)
  if @is_shared(frame) { panic("a shared page is copied before it's written") }

  @frames[frame].bytes[offset..offset + bytes.size].copy_from(bytes)
}

pub fn Memory.frame_in_use(self, space: SpaceId, page: Page) -> FrameId {
  @frame_at(space, page) else panic("the page is in use")
}

// Returns a frame that only this space holds. It may have old bytes in it.
fn Memory.acquire(edit self, space: SpaceId) -> FrameId {
  frame = @vacant.pop() else { @add_frame() }
  @frames[frame].holders = 1
  @frames[frame].holder_sum = space
  frame
}

fn Memory.add_frame(edit self) -> FrameId {
  if @frames.size >= no_frame { panic("the simulated memory has reached 16 TiB") }
  @frames.push(Frame { bytes: Box.of([0; page_size]), holders: 0, holder_sum: 0 })
  u32(@frames.size - 1)
}

fn Memory.release(edit self, id: FrameId, space: SpaceId) -> SpaceId? {
  edit frame = @frames[id]
  frame.holders -= 1
  frame.holder_sum -= space
  if frame.holders == 0 { @vacant.push(id) }
  if frame.holders == 1 { frame.holder_sum } else { none }
}
