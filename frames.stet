// The real memory behind the simulated pages. A frame is a page's worth of bytes, with a count of
// the address spaces that hold it.

pub const page_size = 4096

pub type SpaceId = Size
pub type FrameId = u32

// No frame has this id.
pub const no_frame: FrameId = 0xffff_ffff

// holder_sum adds up the ids of the holders. When one is left, that's its id, with no search.
type Frame {
  bytes: Box<[u8; page_size]>,
  holders: Size,
  holder_sum: Size,
  spaces: ProofOnly<List<SpaceId>>,
}
  claim @holders == @spaces.size and @holder_sum == @spaces.sum()
  claim every i in 0..@spaces.size {
    every j in 0..i { @spaces[i] != @spaces[j] }
  }

pub type Frames { all: List<Frame>, vacant: List<FrameId> }
  claim @all.size <= no_frame
  claim @all.size - @vacant.size == @held_count()
  claim every id in @vacant { id < @all.size and @all[id].holders == 0 }
  claim every i in 0..@vacant.size {
    every j in 0..i { @vacant[i] != @vacant[j] }
  }

pub fn Frames.new() -> Frames { Frames { all: [], vacant: [] } }

pub fn Frames.in_use(self) -> Size {
  claim result == @held_count()

  @all.size - @vacant.size
}

pub fn Frames.is_shared(self, id: FrameId) -> Bool { @all[id].holders > 1 }

pub fn Frames.load(self, id: FrameId) -> [u8] { @all[id].bytes }

// Returns a frame that only this space holds. It may have old bytes in it.
pub fn Frames.acquire(edit self, space: SpaceId) -> FrameId {
  claim result != no_frame and (old self).holders(result) == 0
  claim every id: FrameId { @holders(id) == (old self).holders(id) + Int(id == result) }
  claim sets_holder(old self, self, result, space, true)
  claim every other: SpaceId { not (old self).is_held_by(result, other) }
  claim keeps_other_frames(old self, self, result)

  if @vacant.pop() is some(id) {
    @all[id].holders = 1
    @all[id].holder_sum = space
    @all[id].spaces = proof_only([space])
    return id
  }

  if @all.size >= no_frame { panic("the simulated memory has reached 16 TiB") }
  @all.push(Frame {
    bytes: Box.of([0; page_size]),
    holders: 1,
    holder_sum: space,
    spaces: proof_only([space]),
  })

  u32(@all.size - 1)
}

internal fn Frames.share(edit self, id: FrameId, space: SpaceId) {
  proved require @holders(id) > 0 and not @is_held_by(id, space)
  claim sets_holder(old self, self, id, space, true)
  claim every each: FrameId { @holders(each) == (old self).holders(each) + Int(each == id) }
  claim every each: FrameId { @bytes(each) == (old self).bytes(each) }
  claim @in_use() == (old self).in_use()

  @all[id].holders += 1
  @all[id].holder_sum += space
  @all[id].spaces = proof_only(@all[id].spaces + [space])
}

// If this leaves one space alone with the frame, it returns that heir.
internal fn Frames.release(edit self, id: FrameId, space: SpaceId) -> SpaceId? {
  proved require @is_held_by(id, space)
  claim sets_holder(old self, self, id, space, false)
  claim (result is not none) == (@holders(id) == 1)
  claim if result is some(heir) {
    @is_held_by(id, heir) and every other: SpaceId { other == heir or not @is_held_by(id, other) }
  }

  claim every each: FrameId { @holders(each) == (old self).holders(each) - Int(each == id) }
  claim every each: FrameId { @bytes(each) == (old self).bytes(each) }
  claim @in_use() <= (old self).in_use()

  edit frame = @all[id]
  frame.holders -= 1
  frame.holder_sum -= space
  frame.spaces = proof_only(frame.spaces.without(frame.spaces.find(space) else 0))
  if frame.holders == 0 { @vacant.push(id) }
  if frame.holders == 1 { frame.holder_sum } else { none }
}

pub fn Frames.store(edit self, id: FrameId, offset: Size, bytes: [u8]) {
  claim keeps_holders(old self, self) and keeps_other_frames(old self, self, id)
  claim is_overwritten((old self).bytes(id), @bytes(id), offset, bytes)

  @all[id].bytes[offset..offset + bytes.size].copy_from(bytes)
}

pub fn Frames.clear(edit self, id: FrameId) {
  claim keeps_holders(old self, self) and keeps_other_frames(old self, self, id)
  claim is_zeroed(@bytes(id))

  @all[id].bytes.fill(0)
}

pub fn Frames.copy_bytes(edit self, from: FrameId, to: FrameId) {
  claim keeps_holders(old self, self) and keeps_other_frames(old self, self, to)
  claim @bytes(to) == (old self).bytes(from)

  @all.edit_two(from, to, (source, target) => target.bytes.copy_from(source.bytes))
}

pub spec fn Frames.held_count(self) -> Int {
  opaque
  @all.count(frame => frame.holders > 0)
}

pub spec fn Frames.holders(self, id: FrameId) -> Int {
  if id < @all.size { @all[id].holders } else { 0 }
}

pub spec fn Frames.is_held_by(self, id: FrameId, space: SpaceId) -> Bool {
  opaque

  claim if result { @holders(id) > 0 }

  id < @all.size and @all[id].spaces.has(space)
}

pub proof fn another_holder(frames: Frames, id: FrameId, one: SpaceId) {
  require frames.holders(id) > 1
  claim any other: SpaceId { other != one and frames.is_held_by(id, other) }
}

pub spec fn Frames.bytes(self, id: FrameId) -> [u8] {
  if id < @all.size { @all[id].bytes } else { [] }
}

pub spec fn keeps_holders(before: Frames, after: Frames) -> Bool {
  (every id: FrameId { after.holders(id) == before.holders(id) })
    and every id: FrameId, space: SpaceId {
      after.is_held_by(id, space) == before.is_held_by(id, space)
    }
}

pub spec fn sets_holder(
  before: Frames,
  after: Frames,
  id: FrameId,
  space: SpaceId,
  holds: Bool,
) -> Bool {
  every each: FrameId, other: SpaceId {
    after.is_held_by(each, other)
      == if each == id and other == space { holds } else { before.is_held_by(each, other) }
  }
}

pub spec fn is_overwritten(before: [u8], after: [u8], offset: Int, bytes: [u8]) -> Bool {
  before.size == page_size and after.size == page_size and every at in 0..page_size {
    after[at] == if offset <= at < offset + bytes.size { bytes[at - offset] } else { before[at] }
  }
}

// Every frame but this one has the bytes that it had.
pub spec fn keeps_other_frames(before: Frames, after: Frames, changed: FrameId) -> Bool {
  every id: FrameId { id == changed or after.bytes(id) == before.bytes(id) }
}

pub spec fn is_zeroed(bytes: [u8]) -> Bool {
  every at in 0..bytes.size { bytes[at] == 0 }
}
