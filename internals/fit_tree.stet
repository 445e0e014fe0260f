// Keeps a number for each page, and finds the first page whose number is large enough, in a few
// steps however many pages there are. It takes just over a byte for each page.

import ../memory { Page }

// A row is one vector, so searching it takes a few instructions.
const row_size = 16

type Row = [u8; row_size]

// The first level has the pages' numbers. Each later one has the largest number of each row in the
// level before it, and the last is a single row.
pub type FitTree { levels: List<List<Row>> }
  claim has_shape(@levels)
  claim every depth in 1..@levels.size { summarizes(@levels[depth], @levels[depth - 1]) }

// Every page's number starts at 0.
pub fn FitTree.new() -> FitTree {
  claim every page: Page { result.number(page) == 0 }

  FitTree { levels: [] }
}

pub fn FitTree.get(self, page: Page) -> u8 {
  claim result == @number(page)

  if page < @page_count() { @levels[0][page / row_size][page % row_size] } else { 0 }
}

pub fn FitTree.set(edit self, page: Page, number: u8) {
  claim every each: Page {
    @number(each) == if each == page { number } else { (old self).number(each) }
  }

  if page >= @page_count() {
    if number == 0 { return }
    @grow_to(page + 1)
  }

  var at = page, value = number
  spec was = @levels
  for depth, edit level in @levels {
    invariant every d in depth..was.size { identical(@levels[d], was[d]) }
    invariant every d in 1..depth { summarizes(@levels[d], @levels[d - 1]) }
    invariant if depth == 0 { at == page and value == number }
    invariant if depth > 0 {
      every each: Page {
        entry(@levels[0], each) == if each == page { number } else { entry(was[0], each) }
      }
    }

    invariant if 0 < depth < was.size {
      every each: Page {
        row_largest(@levels[depth - 1], each)
          == if each == at { value } else { entry(was[depth], each) }
      }
    }

    edit row = level[at / row_size]
    before = row[at % row_size]
    if before == value { return }

    // Reading a row just after a write to it is slow, and only needed if its largest may have gone.
    largest = largest_in(row)
    row[at % row_size] = value
    if before < largest and value <= largest { return }
    if value < largest { value = largest_in(row) }
    at /= row_size
  }
}

// Raises each page's number to the one that it has in the other tree.
pub fn FitTree.raise_to(edit self, other: FitTree) {
  claim every page: Page {
    @number(page) == max((old self).number(page), other.number(page))
  }

  for page in 0..other.page_count() {
    invariant every each: Page {
      @number(each)
        == max((old self).number(each), if each < page { other.number(each) } else { 0 })
    }

    if other.get(page) > @get(page) { @set(page, other.get(page)) }
  }
}

// Drops the rows after the last number that isn't 0.
pub fn FitTree.shrink_to_fit(edit self) {
  claim every page: Page { @number(page) == (old self).number(page) }

  if @levels.first() is some(leaves) and leaves.last() is some(row) and largest_in(row) == 0 {
    larger = replace(edit self, FitTree.new())
    @raise_to(larger)
  }
}

pub fn FitTree.largest(self) -> u8 {
  claim every page: Page { @number(page) <= result } by {
    if @levels.size > 0 { root_is_largest(self, 0, page) }
  }

  if @levels.last() is some(root) { largest_in(root[0]) } else { 0 }
}

// Returns the first page whose number is at least the one that's wanted.
pub fn FitTree.first_fit(self, wanted: u8) -> Page? {
  require wanted > 0
  claim if result is some(found) { @number(found) >= wanted }
  claim every page: Page {
    if @number(page) >= wanted { result is some(found) and found <= page }
  }

  if @levels.is_empty() { return none }
  var at: Page = 0
  for depth, level in reverse @levels {
    invariant if depth == @levels.size { at == 0 }
    invariant if depth < @levels.size {
      entry(@levels[depth], at) >= wanted
        and every each in 0..at { entry(@levels[depth], each) < wanted }
    }

    fits = fits_in(level[at], wanted)
    prove if depth + 1 < @levels.size { row_largest(level, at) >= wanted }
    prove if fits == 0 { row_largest(level, at) < wanted }
    prove if fits == 0 { @largest() < wanted }
    if fits == 0 { return none }
    at = at * row_size + fits.trailing_zeros()
  }

  at
}

fn FitTree.page_count(self) -> Int {
  if @levels.first() is some(leaves) { leaves.size * row_size } else { 0 }
}

fn FitTree.grow_to(edit self, pages: Size) {
  proved require pages > @page_count()
  claim every page: Page { @number(page) == (old self).number(page) }
  claim @levels.size > 0

  spec was = @levels
  var rows = pages.ceil_div(row_size), depth = 0
  loop {
    invariant 0 <= depth and rows > 0 and @levels.size == max(depth, was.size)
    invariant every d in depth..was.size { identical(@levels[d], was[d]) }
    invariant if depth < was.size { rows >= was[depth].size }
    invariant every d in 0..depth { @levels[d].size > 1 }
    invariant every d in 1..depth { @levels[d].size == rows_above(@levels[d - 1]) }
    invariant if depth > 0 { rows == rows_above(@levels[depth - 1]) }
    invariant every d in 1..@levels.size { summarizes(@levels[d], @levels[d - 1]) }
    invariant if depth == @levels.size and depth > 0 {
      every each: Page { each == 0 or row_largest(@levels[depth - 1], each) == 0 }
    }

    if depth == @levels.size {
      // The old root's pages are all under the first number of the new one.
      var root: Row = [0; row_size]
      if depth > 0 { root[0] = largest_in(@levels[depth - 1][0]) }
      @levels.push([root])
    }

    pad(edit @levels[depth], rows)
    if rows == 1 { return }
    rows = rows.ceil_div(row_size)
    depth += 1
  }
}

fn pad(edit level: List<Row>, rows: Size) {
  claim level.size == max(old level.size, rows)
  claim every at: Page { entry(level, at) == entry(old level, at) }
  claim every at: Page { row_largest(level, at) == row_largest(old level, at) }

  level.grow_to(rows, [0; row_size])
}

inline fn largest_in(row: Row) -> u8 {
  claim row.has(result) and every k in 0..row_size { row[k] <= result }

  var largest: u8 = 0
  for k in 0..row_size { largest = max(largest, row[k]) }
  largest
}

// Returns a bit for each number in the row that's large enough.
inline fn fits_in(row: Row, wanted: u8) -> u32 {
  claim result < 1 << row_size
  claim every k in 0..row_size { has_bit32(result, k) == (row[k] >= wanted) }

  var fits: u32 = 0
  for k in 0..row_size {
    fits |= if row[k] >= wanted { u32(1) << k } else { 0 }
  }

  fits
}

// This is `get`, for proofs.
pub spec fn FitTree.number(self, page: Page) -> u8 {
  opaque
  if @levels.size == 0 { 0 } else { entry(@levels[0], page) }
}

spec fn entry(level: [Row], at: Int) -> u8 {
  if 0 <= at < level.size * row_size { level[at / row_size][at % row_size] } else { 0 }
}

spec fn row_largest(level: [Row], at: Int) -> u8 {
  if 0 <= at < level.size { largest_in(level[at]) } else { 0 }
}

spec fn summarizes(upper: [Row], lower: [Row]) -> Bool {
  every at: Page { entry(upper, at) == row_largest(lower, at) }
}

spec fn rows_above(level: [Row]) -> Int { (level.size + row_size - 1) / row_size }

spec fn has_shape(levels: [List<Row>]) -> Bool {
  (every depth in 1..levels.size {
    levels[depth - 1].size > 1 and levels[depth].size == rows_above(levels[depth - 1])
  }) and (levels.size == 0 or levels[levels.size - 1].size == 1)
}

proof fn root_is_largest(tree: FitTree, depth: Size, at: Page) {
  require depth < tree.levels.size
  decreases tree.levels.size - depth
  claim entry(tree.levels[depth], at) <= row_largest(tree.levels[tree.levels.size - 1], 0)

  if depth + 1 < tree.levels.size { root_is_largest(tree, depth + 1, at / row_size) }
}
