// Says where the blocks on one frame are. It's kept beside the frame, and not in it.

import ./granules { Granule, Granules, Length }

// A read-mostly block is written once, or seldom. A busy one keeps changing.
pub type Usage = read_mostly | busy

// A block runs from its start up to the next start or hole. A large block fills its first page,
// and overflow counts its granules on the pages after that one, where it has no start.
pub type Layout {
  pub readonly usage: Usage,
  pub readonly used: Granules,
  starts: Granules,
  overflow: Size,
}

// Describes a page with just one block, which begins there and may go on past its end.
pub fn Layout.first_page(usage: Usage, length: Length, overflow: Size) -> Layout {
  Layout { usage, used: Granules.span(0, length), starts: Granules.span(0, 1), overflow }
}

// Describes a page that has only a part of a block that began before it.
pub fn Layout.later_page(usage: Usage, length: Length) -> Layout {
  Layout { usage, used: Granules.span(0, length), starts: Granules.empty(), overflow: 0 }
}

pub fn Layout.add_block(edit self, start: Granule, length: Length) {
  @used = @used.plus(Granules.span(start, start + length))
  @starts.add(start)
}

pub fn Layout.remove(edit self, freed: Granules) {
  @used = @used.minus(freed)
  @starts = @starts.minus(freed)
}

// Returns the length in granules of the block that starts here, if one does.
pub fn Layout.block_length(self, start: Granule) -> Size? {
  if not @starts.has(start) { return none }
  min(@starts.next_present(start + 1), @used.next_absent(start)) - start + @overflow
}
