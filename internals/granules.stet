// Sets of the granules of one page, as bitmaps. A granule is the unit that blocks are measured in.
//
// Where a set holds the granules that are in use, a hole is a run of those that it lacks. So holes
// that touch are one hole, with no work to join them.

import ../frames { page_size }

pub const granule_size = 16
pub const granules_per_page = page_size / granule_size

pub type Granule = Int where 0 <= it < granules_per_page

// A number of granules, or the position of a boundary between two.
pub type Length = Int where 0 <= it <= granules_per_page

const word_count = granules_per_page / 64

pub type Granules { words: [u64; word_count] }

pub fn Granules.empty() -> Granules {
  claim every at: Granule { not result.holds(at) }

  Granules { words: [0; word_count] }
}

// Item n is the set of the first n granules. The build checks that of the table below.
type Prefixes = List<Granules>
  where every length in 0..it.size {
    every at in 0..granules_per_page { it[length].has(at) == (at < length) }
  }

const prefixes: Prefixes = List.filled_by(granules_per_page + 1, length => prefix(length))

fn prefix(length: Int) -> Granules {
  var words = [u64(0); word_count]
  for i in 0..word_count { words[i] = low_bits(length - 64 * i) }
  Granules { words }
}

pub fn Granules.span(from: Length, to: Length) -> Granules {
  claim every at: Granule { result.holds(at) == (from <= at < to) }

  prefixes[to].minus(prefixes[from])
}

// Returns a word whose bits below the limit are set. The limit may lie outside the word.
fn low_bits(limit: Int) -> u64 {
  if limit >= 64 { u64.max_value() } else { (u64(1) << max(limit, 0)) - 1 }
}

pub fn Granules.has(self, at: Granule) -> Bool {
  claim result == @holds(at)

  ((@words[at / 64] >> (at % 64)) & 1) == 1
}

pub fn Granules.is_empty(self) -> Bool {
  claim result == @is_hole(0, granules_per_page)

  @words.all(word => word == 0)
}

pub fn Granules.add(edit self, at: Granule) {
  claim every each: Granule { @holds(each) == ((old self).holds(each) or each == at) }

  @words[at / 64] |= u64(1) << (at % 64)
}

pub fn Granules.plus(self, other: Granules) -> Granules {
  claim every at: Granule { result.holds(at) == (@holds(at) or other.holds(at)) }

  var words = @words
  for i in 0..word_count { words[i] |= other.words[i] }
  Granules { words }
}

pub fn Granules.minus(self, other: Granules) -> Granules {
  claim every at: Granule { result.holds(at) == (@holds(at) and not other.holds(at)) }

  var words = @words
  for i in 0..word_count { words[i] &= ~other.words[i] }
  Granules { words }
}

// Returns the first granule of the set from this position on, or else the end of the page.
pub fn Granules.next_present(self, from: Length) -> Length {
  claim @is_hole(from, result) and (result == granules_per_page or @holds(result))

  @next_bit(from, 0)
}

// Returns the first granule that the set lacks from this position on, or else the end of the page.
pub fn Granules.next_absent(self, from: Length) -> Length {
  claim from <= result and not @holds(result) and every at in from..result { @holds(at) }

  @next_bit(from, u64.max_value())
}

inline fn Granules.next_bit(self, from: Length, flip: u64) -> Length {
  proved require flip == 0 or flip == u64.max_value()
  claim from <= result and (result == granules_per_page or @holds(result) == (flip == 0))
  claim every at in from..result { @holds(at) != (flip == 0) }

  var wanted = u64.max_value() <<% (from % 64)
  for i in from / 64..word_count {
    invariant every k in 0..64 { has_bit(wanted, k) == (64 * i + k >= from) }
    invariant every at in from..64 * i { @holds(at) != (flip == 0) }

    found = (@words[i] ^ flip) & wanted
    prove every k in 0..64 {
      has_bit(found, k) == (has_bit(wanted, k) and has_bit(@words[i], k) == (flip == 0))
    }

    if found != 0 { return 64 * i + found.trailing_zeros() }
    wanted = u64.max_value()
  }

  granules_per_page
}

// Returns the start of the lowest hole that has at least this length.
pub fn Granules.first_hole(self, length: Length) -> Granule? {
  require length > 0
  claim if result is some(start) { @is_hole(start, start + length) }
  claim every at: Granule {
    if @is_hole(at, at + length) { result is some(start) and start <= at }
  }

  // These are the granules that have `reach` free ones from there on. Each round doubles the reach,
  // so the time doesn't depend on the number of holes.
  var starts = prefixes[granules_per_page].minus(self), reach = 1
  while reach < length {
    invariant every at: Granule { starts.holds(at) == @is_hole(at, at + reach) }

    step = min(min(reach, length - reach), 63)
    starts = starts.with_successor_at(step)
    reach += step
  }

  Granule.of(starts.next_present(0))
}

// Keeps each granule for which the set also has the one that's this far after it.
inline fn Granules.with_successor_at(self, distance: Int) -> Granules {
  require 0 < distance < 64
  claim every at: Granule { result.holds(at) == (@holds(at) and @holds(at + distance)) }

  var words = @words
  for i in 0..word_count {
    carry = if i + 1 < word_count { @words[i + 1] <<% (64 - distance) } else { 0 }
    words[i] &= (@words[i] >> distance) | carry
  }

  Granules { words }
}

// This takes a few steps for each word, however many holes there are.
pub fn Granules.longest_hole(self) -> Length {
  claim @has_no_hole_over(result)

  full_words = @next_absent(0) / 64
  var longest: Length = 0, start: Length = 64 * full_words
  for i in full_words..word_count {
    // The last hole so far begins at `start`, and may go on into this word.
    invariant start <= 64 * i and (start == 0 or @holds(start - 1)) and @is_hole(start, 64 * i)
    invariant every from: Granule, to: Length {
      if from < start and @is_hole(from, to) { to - from <= longest }
    }

    word = @words[i]
    if word == 0 { continue }
    first = 64 * i + word.trailing_zeros()
    longest = max(longest, first - start)
    if longest < 64 and has_inner_zeros(word) { longest = max(longest, longest_zeros(word)) }
    start = 64 * i + word.bit_width()
    prove @holds(first) and @holds(start - 1) and @is_hole(64 * i, first)
    prove @is_hole(start, 64 * i + 64)
    prove every from: Granule, to: Length {
      if first < from < to < start and @is_hole(from, to) { to - from <= longest }
    } by {
      hole_is_zeros(self, i, from - 64 * i, to - from)
    }
  }

  max(longest, granules_per_page - start)
}

// Says whether a word has more than one run of ones.
inline fn has_inner_zeros(word: u64) -> Bool {
  claim every k in 0..64 {
    if word.trailing_zeros() < k < word.bit_width() and not has_bit(word, k) { result }
  } by bits

  run_starts = word & ~(word <<% 1)
  (run_starts & (run_starts -% 1)) != 0
}

// Returns the length of the longest run of zeros in a word, by a binary search.
inline fn longest_zeros(word: u64) -> Length {
  proved require word != 0
  claim every at in 0..64 {
    every length in 0..=64 {
      if has_zeros(word, at, length) { length <= result }
    }
  }

  // Item k marks where each run of 2^k zeros starts.
  var runs = [~word; 6]
  for k in 1..6 {
    invariant every j in 0..k { marks_zeros(runs[j], word, 1 << j) }

    runs[k] = runs[k - 1] & (runs[k - 1] >> (1 << (k - 1)))
  }

  var starts = u64.max_value(), length = 0
  for k in reverse 0..6 {
    invariant 0 <= length <= 64 - (1 << k) and marks_zeros(starts, word, length)
    invariant every at in 0..64 { not has_zeros(word, at, length + (1 << k)) }

    longer = starts & (runs[k] >> length)
    if longer != 0 {
      starts = longer
      length += 1 << k
    }
  }

  length
}

// Returns the length of the hole that this granule is in.
pub fn Granules.hole_around(self, at: Granule) -> Length {
  claim every from: Granule, to: Length {
    if from <= at < to and @is_hole(from, to) { to - from <= result }
  }

  end = @next_present(at)
  var wanted = low_bits(at % 64)
  for i in reverse 0..at / 64 + 1 {
    found = @words[i] & wanted
    prove if found != 0 {
      has_bit(@words[i], found.bit_width() - 1) and has_bit(wanted, found.bit_width() - 1)
    }

    if found != 0 { return end - (64 * i + found.bit_width()) }
    wanted = u64.max_value()
  }

  end
}

// This is `has`, for any number.
pub spec fn Granules.holds(self, at: Int) -> Bool {
  opaque
  0 <= at < granules_per_page and has_bit(@words[at / 64], at % 64)
}

// Any part of a hole counts as one too.
pub spec fn Granules.is_hole(self, from: Int, to: Int) -> Bool {
  0 <= from <= to <= granules_per_page and every at in from..to { not @holds(at) }
}

pub spec fn Granules.has_no_hole_over(self, length: Int) -> Bool {
  every from: Granule, to: Length {
    if @is_hole(from, to) { to - from <= length }
  }
}

// When a span is freed, the only hole that can be longer than the old ones is the one around it.
pub proof fn one_hole_grows(
  before: Granules,
  after: Granules,
  from: Granule,
  to: Length,
  bound: Int,
) {
  require before.has_no_hole_over(bound), from < to
  require every at: Granule {
    after.holds(at) == (before.holds(at) and not from <= at < to)
  }

  claim every start: Granule, end: Length {
    if after.is_hole(start, end) {
      end - start <= bound or (from < end and after.is_hole(min(start, from), end))
    }
  }
}

spec fn has_zeros(word: u64, at: Int, length: Int) -> Bool {
  at + length <= 64 and every k in at..at + length { not has_bit(word, k) }
}

// The marks have a bit wherever this many zeros start in the word.
spec fn marks_zeros(marks: u64, word: u64, length: Int) -> Bool {
  every at in 0..64 {
    if has_zeros(word, at, length) { has_bit(marks, at) }
  }
}

proof fn hole_is_zeros(set: Granules, i: Int, at: Int, length: Int) {
  require 0 <= i < word_count, 0 <= at < at + length <= 64
  require set.is_hole(64 * i + at, 64 * i + at + length)
  claim has_zeros(set.words[i], at, length) and not has_bit(set.words[i], at)
}
