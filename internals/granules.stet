// Sets of the granules of one page, as bitmaps. A granule is the unit that blocks are measured in.
//
// Where a set holds the granules that are in use, a hole is a run of those that it lacks. So holes
// that touch are one hole, with no work to join them.

import ./frames { page_size }

pub const granule_size = 16
pub const granules_per_page = page_size / granule_size

pub type Granule = Int where 0 <= it < granules_per_page

// A number of granules, or the position of a boundary between two.
pub type Length = Int where 0 <= it <= granules_per_page

const word_count = granules_per_page / 64

pub type Granules { words: [u64; word_count] }

pub fn Granules.empty() -> Granules { Granules { words: [0; word_count] } }

// prefixes[n] is the set of the first n granules.
const prefixes: List<Granules> = List.filled_by(granules_per_page + 1, length => prefix(length))

fn prefix(length: Int) -> Granules {
  var words = [u64(0); word_count]
  for i in 0..word_count { words[i] = low_bits(length - 64 * i) }
  Granules { words }
}

pub fn Granules.span(from: Length, to: Length) -> Granules { prefixes[to].minus(prefixes[from]) }

// Returns a word whose bits below the limit are set. The limit may lie outside the word.
fn low_bits(limit: Int) -> u64 {
  if limit >= 64 { u64.max_value() } else { (u64(1) << max(limit, 0)) - 1 }
}

pub fn Granules.has(self, at: Granule) -> Bool { ((@words[at / 64] >> (at % 64)) & 1) == 1 }

pub fn Granules.is_empty(self) -> Bool { @words.all(word => word == 0) }

pub fn Granules.add(edit self, at: Granule) { @words[at / 64] |= u64(1) << (at % 64) }

pub fn Granules.plus(self, other: Granules) -> Granules {
  var words = @words
  for i in 0..word_count { words[i] |= other.words[i] }
  Granules { words }
}

pub fn Granules.minus(self, other: Granules) -> Granules {
  var words = @words
  for i in 0..word_count { words[i] &= ~other.words[i] }
  Granules { words }
}

// Returns the first granule of the set from this position on, or else the end of the page.
pub fn Granules.next_present(self, from: Length) -> Length { @next_bit(from, 0) }

// Returns the first granule that the set lacks from this position on, or else the end of the page.
pub fn Granules.next_absent(self, from: Length) -> Length { @next_bit(from, u64.max_value()) }

inline fn Granules.next_bit(self, from: Length, flip: u64) -> Length {
  var wanted = u64.max_value() <<% (from % 64)
  for i in from / 64..word_count {
    found = (@words[i] ^ flip) & wanted
    if found != 0 { return 64 * i + found.trailing_zeros() }
    wanted = u64.max_value()
  }

  granules_per_page
}

// Returns the start of the lowest hole that has at least this length.
pub fn Granules.first_hole(self, length: Length) -> Granule? {
  require length > 0

  // These are the granules that have `reach` free ones from there on. Each round doubles the reach,
  // so the time doesn't depend on the number of holes.
  var starts = prefixes[granules_per_page].minus(self), reach = 1
  while reach < length {
    step = min(min(reach, length - reach), 63)
    starts = starts.with_successor_at(step)
    reach += step
  }

  Granule.of(starts.next_present(0))
}

// Keeps each granule for which the set also has the one that's this far after it.
inline fn Granules.with_successor_at(self, distance: Int) -> Granules {
  require 0 < distance < 64

  var words = @words
  for i in 0..word_count {
    carry = if i + 1 < word_count { @words[i + 1] <<% (64 - distance) } else { 0 }
    words[i] &= (@words[i] >> distance) | carry
  }

  Granules { words }
}

pub fn Granules.longest_hole(self) -> Length {
  var longest: Length = 0, start = @next_absent(0)
  while start + longest < granules_per_page {
    end = @next_present(start)
    longest = max(longest, end - start)
    start = @next_absent(end)
  }

  longest
}

// Returns the length of the hole that this granule is in.
pub fn Granules.hole_around(self, at: Granule) -> Length {
  end = @next_present(at)
  var wanted = low_bits(at % 64)
  for i in reverse 0..at / 64 + 1 {
    found = @words[i] & wanted
    if found != 0 { return end - (64 * i + found.bit_width()) }
    wanted = u64.max_value()
  }

  end
}
