// Says where the blocks on one frame are. It's stored beside the frame, and not in it.

import ./internals/granules { Granule, Granules, Length, granules_per_page }

// A read-mostly block is written once, or seldom. A busy one keeps changing.
pub type Usage = read_mostly | busy

// A page is mixed while it has blocks of both usages.
pub type PageUsage = read_mostly | busy | mixed

// The search for a hole tries one kind of page at a time. A page's kind is its usage, unless it's
// kept for a large block to grow into.
pub type PageKind = read_mostly | busy | mixed | kept

// A block runs from its start up to the next start or hole. A large block fills its first page,
// and overflow counts its granules on the pages after that one, where it has no start.
pub type Layout {
  pub readonly used: Granules,
  starts: Granules,
  busy: Granules,  // This only has a meaning for the granules that are in use.
  pub readonly overflow: Size,
}

// Describes a page with just one block, which begins there and may go on past its end.
internal fn Layout.first_page(usage: Usage, length: Length, overflow: Size) -> Layout {
  proved require length > 0 and (overflow == 0 or length == granules_per_page)
  claim result.is_only_for(usage) and result.overflow == overflow and result.has_only(length, true)

  used = Granules.span(0, length)
  Layout {
    used,
    starts: Granules.span(0, 1),
    busy: marked(Granules.empty(), used, usage),
    overflow,
  }
}

// Describes a page that has only a part of a block that began before it.
internal fn Layout.later_page(usage: Usage, length: Length) -> Layout {
  proved require length > 0
  claim result.is_only_for(usage) and result.overflow == 0 and result.has_only(length, false)

  used = Granules.span(0, length)
  Layout {
    used,
    starts: Granules.empty(),
    busy: marked(Granules.empty(), used, usage),
    overflow: 0,
  }
}

// Returns the granules that are busy once a block has been given these ones.
fn marked(busy: Granules, block: Granules, usage: Usage) -> Granules {
  match usage {
    :read_mostly => busy.minus(block)
    :busy => busy.plus(block)
  }
}

pub fn Layout.add_block(edit self, start: Granule, length: Length, usage: Usage) {
  claim every at: Granule {
    @usage_at(at) == if start <= at < start + length { usage } else { (old self).usage_at(at) }
  }

  claim if (old self).is_only_for(usage) { @is_only_for(usage) }
  claim every at: Granule { @used.holds(at) or not (old @used).holds(at) }
  claim if (old self).is_sound()
      and old @overflow == 0
      and length > 0
      and (old @used).is_hole(start, start + length) {
    @is_sound() and lacks_piece(old self, self, start, start + length, true)
  }

  block = Granules.span(start, start + length)
  @used = @used.plus(block)
  @busy = marked(@busy, block, usage)
  @starts.add(start)
  prove if (old self).is_sound() and length > 0 and (old @used).is_hole(start, start + length) {
    lacks_piece(old self, self, start, start + length, true)
  } by {
    new_piece_leaves_others(old self, self, start, start + length)
  }
}

// Lengthens the piece that ends here, into the hole after it.
pub fn Layout.extend(edit self, end: Length, new_end: Length) {
  claim @overflow == old @overflow
  claim every at: Granule { @used.holds(at) or not (old @used).holds(at) }
  claim if (old @used).holds(end - 1) and (old @used).is_hole(end, new_end) {
    @kind() == (old self).kind()
  }

  claim extends(old self, self, end, new_end)

  added = Granules.span(end, new_end)
  @used = @used.plus(added)
  @busy = marked(@busy, added, @usage_of(end - 1))
  prove every at: Granule {
    @used.holds(at) == ((old @used).holds(at) or end <= at < new_end)
  }

  prove every at: Granule {
    @usage_at(at) == (old self).usage_at(if end <= at < new_end { end - 1 } else { at })
  }

  prove every usage: Usage {
    if (old @used).holds(end - 1) and (old @used).is_hole(end, new_end) {
      @is_only_for(usage) == (old self).is_only_for(usage)
    }
  }
}

pub fn Layout.remove(edit self, freed: Granules) {
  claim identical(self, (old self).without(freed))

  @used = @used.minus(freed)
  @starts = @starts.minus(freed)
}

pub fn Layout.set_overflow(edit self, overflow: Size) {
  claim identical(self, (old self).with_overflow(overflow))

  @overflow = overflow
}

// Returns the length in granules of the block that starts here, if one does.
pub fn Layout.block_length(self, start: Granule) -> Size? {
  claim if @is_sound() {
    every length: Size { (result == length) == @has_block(start, length) }
  }

  if not @starts.has(start) { return none }
  min(@starts.next_present(start + 1), @used.next_absent(start)) - start + @overflow
}

pub fn Layout.usage_of(self, at: Granule) -> Usage {
  claim result == @usage_at(at)

  if @busy.has(at) { :busy } else { :read_mostly }
}

pub fn Layout.usage(self) -> PageUsage {
  claim (result == :busy) == @is_only_for(:busy)
  claim (result == :mixed) == not (@is_only_for(:busy) or @is_only_for(:read_mostly))

  read_mostly = @used.minus(@busy)
  if read_mostly.is_empty() { return :busy }
  if @used.minus(read_mostly).is_empty() { :read_mostly } else { :mixed }
}

// A page is kept if it begins with the rest of a block from the page before. That takes in a large
// block's middle pages as well as its last, but they have no holes.
pub fn Layout.kind(self) -> PageKind {
  claim (result == :kept) == @continues(0)
  claim if result != :kept {
    (result == :busy) == @is_only_for(:busy)
      and (result == :mixed) == not (@is_only_for(:busy) or @is_only_for(:read_mostly))
  }

  if @used.has(0) and not @starts.has(0) { return :kept }
  match @usage() {
    :read_mostly => :read_mostly
    :busy => :busy
    :mixed => :mixed
  }
}

pub spec fn Layout.usage_at(self, at: Int) -> Usage {
  if @busy.holds(at) { :busy } else { :read_mostly }
}

pub spec fn Layout.is_only_for(self, usage: Usage) -> Bool {
  opaque
  every at: Granule { @usage_at(at) == usage or not @used.holds(at) }
}

pub spec fn Layout.blank() -> Layout {
  opaque

  claim every from: Granule, to: Length, is_first: Bool { not result.has_piece(from, to, is_first) }

  Layout { used: Granules.empty(), starts: Granules.empty(), busy: Granules.empty(), overflow: 0 }
}

// A piece is all that one block has on this page. A block's first piece has its start.
pub spec fn Layout.has_piece(self, from: Int, to: Int, is_first: Bool) -> Bool {
  opaque

  claim if result {
    0 <= from < to <= granules_per_page and (is_first or from == 0)
  }

  claim if result { @used.holds(from) }

  0 <= from < to <= granules_per_page
    and (is_first or from == 0)
    and @used.holds(from)
    and @starts.holds(from) == is_first
    and not @continues(to)
    and every at in from + 1..to { @continues(at) }
}

spec fn Layout.continues(self, at: Int) -> Bool { @used.holds(at) and not @starts.holds(at) }

pub spec fn Layout.has_block(self, start: Int, length: Int) -> Bool {
  @has_piece(start, start + length - @overflow, true)
}

pub spec fn Layout.has_hole(self, start: Int, length: Int) -> Bool {
  opaque
  @used.is_hole(start, start + length)
}

// Each granule in use belongs to a piece, and a block that overflows has the page to itself.
pub spec fn Layout.is_sound(self) -> Bool {
  opaque
  (every at: Granule { @used.holds(at) or not @starts.holds(at) })
    and (every at in 1..granules_per_page { @used.holds(at - 1) or not @continues(at) })
    and (@overflow == 0
      or @used.is_hole(0, granules_per_page)
      or @has_piece(0, granules_per_page, true))
}

pub spec fn Layout.has_only(self, length: Int, is_first: Bool) -> Bool {
  @is_sound()
    and @has_piece(0, length, is_first)
    and @used.has_no_hole_over(granules_per_page - length)
    and every from: Granule, to: Length, first: Bool {
      if @has_piece(from, to, first) { from == 0 and to == length and first == is_first }
    }
}

// The two layouts are the same, except that only the second has this piece.
pub spec fn lacks_piece(fewer: Layout, more: Layout, from: Int, to: Int, is_first: Bool) -> Bool {
  fewer.overflow == more.overflow
    and (every at: Granule {
      fewer.usage_at(at) == more.usage_at(at) or not fewer.used.holds(at)
    })
    and more.has_piece(from, to, is_first)
    and every start: Granule, end: Length, first: Bool {
      fewer.has_piece(start, end, first) == (more.has_piece(start, end, first) and start != from)
    }
}

pub spec fn Layout.without(self, freed: Granules) -> Layout {
  opaque

  claim result.overflow == @overflow
  claim identical(result.used, @used.minus(freed))

  Layout { ..self, used: @used.minus(freed), starts: @starts.minus(freed) }
}

pub spec fn Layout.with_overflow(self, overflow: Size) -> Layout {
  opaque

  claim result.overflow == overflow and identical(result.used, @used)

  Layout { ..self, overflow }
}

// The layouts differ at most in their overflow.
pub spec fn has_same_pieces(before: Layout, after: Layout) -> Bool {
  identical(after.used, before.used)
    and after.kind() == before.kind()
    and (every at: Granule { after.usage_at(at) == before.usage_at(at) })
    and every from: Granule, to: Length, is_first: Bool {
      after.has_piece(from, to, is_first) == before.has_piece(from, to, is_first)
    }
}

// One piece has a new end, and the others are as they were. An end that isn't past the piece's
// start means that there's no such piece.
pub spec fn moves_end(
  before: Layout,
  after: Layout,
  from: Int,
  to: Int,
  new_to: Int,
  is_first: Bool,
) -> Bool {
  (every start: Granule, end: Length, first: Bool {
    is_moved = start == from and first == is_first
    after.has_piece(start, end, first)
      == ((is_moved and end == new_to and from < new_to)
        or (before.has_piece(start, end, first) and not (is_moved and end == to)))
  })
    and every at: Granule {
      if before.used.holds(at) and after.used.holds(at) {
        after.usage_at(at) == before.usage_at(at)
      }
    }
}

// The second layout is the first with these granules added to the piece before them.
pub spec fn extends(before: Layout, after: Layout, end: Int, new_end: Int) -> Bool {
  opaque
  after.overflow == before.overflow
    and identical(after.starts, before.starts)
    and every at: Granule {
      is_added = end <= at < new_end
      after.used.holds(at) == (before.used.holds(at) or is_added)
        and (is_added or after.usage_at(at) == before.usage_at(at))
    }
}

// These granules are a piece, or the end of one that doesn't overflow.
pub spec fn Layout.can_free(self, from: Int, to: Int) -> Bool {
  opaque

  claim if result { 0 <= from < to <= granules_per_page and @used.holds(from) }

  0 <= from < to <= granules_per_page
    and @used.holds(from)
    and not @continues(to)
    and (from == 0 or @overflow == 0)
}

// The second layout is the first without these granules.
pub spec fn frees(before: Layout, after: Layout, from: Int, to: Int) -> Bool {
  opaque
  (after.overflow == before.overflow or identical(after, Layout.blank())) and every at: Granule {
    is_freed = from <= at < to
    after.used.holds(at) == (before.used.holds(at) and not is_freed)
      and after.starts.holds(at) == (before.starts.holds(at) and not is_freed)
      and (after.usage_at(at) == before.usage_at(at) or not after.used.holds(at))
  }
}

pub proof fn pieces_are_apart(blocks: Layout, from: Int, to: Int, is_first: Bool) {
  require blocks.has_piece(from, to, is_first)
  claim every start: Granule, end: Length, first: Bool {
    if blocks.has_piece(start, end, first) {
      end <= from or to <= start or (start == from and end == to and first == is_first)
    }
  }
}

proof fn new_piece_leaves_others(before: Layout, after: Layout, start: Int, end: Int) {
  require before.is_sound(), start < end, before.used.is_hole(start, end)
  require every at: Granule {
    after.used.holds(at) == (before.used.holds(at) or start <= at < end)
      and after.starts.holds(at) == (before.starts.holds(at) or at == start)
  }

  claim after.has_piece(start, end, true)
  claim every from: Granule, to: Length, is_first: Bool {
    before.has_piece(from, to, is_first) == (after.has_piece(from, to, is_first) and from != start)
  }
}

pub proof fn overflow_fills_page(blocks: Layout) {
  require blocks.is_sound()
  claim blocks.overflow == 0
    or blocks.used.is_hole(0, granules_per_page)
    or (blocks.has_piece(0, granules_per_page, true)
      and every at: Granule { blocks.used.holds(at) })
}

pub proof fn longer_piece_leaves_others(
  before: Layout,
  after: Layout,
  from: Int,
  to: Int,
  new_to: Int,
  is_first: Bool,
) {
  require before.is_sound(), before.has_piece(from, to, is_first), before.used.is_hole(to, new_to)
  require extends(before, after, to, new_to)
  claim after.is_sound() and moves_end(before, after, from, to, new_to, is_first)

  pieces_are_apart(after, from, new_to, is_first)
}

pub proof fn piece_is_in_use(blocks: Layout, from: Int, to: Int, is_first: Bool) {
  require blocks.has_piece(from, to, is_first)
  claim every at in from..to { blocks.used.holds(at) }
}

pub proof fn overflow_leaves_pieces(blocks: Layout, overflow: Size) {
  claim has_same_pieces(blocks, blocks.with_overflow(overflow))
  claim if blocks.is_sound() and blocks.has_piece(0, granules_per_page, true) {
    blocks.with_overflow(overflow).is_sound()
  }
}

pub proof fn end_can_be_freed(blocks: Layout, from: Int, to: Int, is_first: Bool, cut: Int) {
  require blocks.is_sound(), blocks.has_piece(from, to, is_first), from <= cut < to
  require cut == from or blocks.overflow == 0
  claim blocks.can_free(cut, to)
}

pub proof fn freeing_leaves_hole(before: Layout, after: Layout, from: Int, to: Int) {
  require before.is_sound(), before.can_free(from, to), frees(before, after, from, to)
  claim after.is_sound()
  claim every at: Granule {
    after.used.holds(at) == (before.used.holds(at) and not from <= at < to)
  }

  claim if after.used.is_hole(0, granules_per_page) { frees(before, Layout.blank(), from, to) }
}

pub proof fn freeing_moves_end(
  before: Layout,
  after: Layout,
  from: Int,
  to: Int,
  is_first: Bool,
  cut: Int,
) {
  require before.is_sound(), before.has_piece(from, to, is_first), from <= cut < to
  require frees(before, after, cut, to)
  claim moves_end(before, after, from, to, cut, is_first)
  claim after.overflow == before.overflow or identical(after, Layout.blank())
  claim every at: Granule { before.used.holds(at) or not after.used.holds(at) }

  if from < cut { prove after.has_piece(from, cut, is_first) }
}

// These two return the ends of the piece that a granule is in.
spec fn Layout.piece_start(self, at: Granule) -> Granule {
  claim result <= at and (result == 0 or not @continues(result))
  claim every each in result + 1..=at { @continues(each) }

  if at > 0 and @continues(at) { @piece_start(at - 1) } else { at }
}

spec fn Layout.piece_end(self, at: Granule) -> Length {
  decreases granules_per_page - at
  claim at < result and not @continues(result)
  claim every each in at + 1..result { @continues(each) }

  if at + 1 < granules_per_page and @continues(at + 1) { @piece_end(at + 1) } else { at + 1 }
}

pub proof fn granule_is_in_piece(blocks: Layout, at: Granule) {
  require blocks.is_sound(), blocks.used.holds(at)
  claim any from: Granule, to: Length, is_first: Bool {
    blocks.has_piece(from, to, is_first) and from <= at < to
  }

  start = blocks.piece_start(at)
  prove blocks.has_piece(start, blocks.piece_end(at), blocks.starts.holds(start))
}
