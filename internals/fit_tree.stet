// Keeps a number for each page, and finds the first page whose number is large enough, in a few
// steps however many pages there are. It takes just over a byte for each page.

import ./memory { Page }

// A row is one vector, so searching it takes a few instructions.
const row_size = 16

type Row = [u8; row_size]

// The first level has the pages' numbers. Each later one has the largest number of each row in the
// level before it, and the last is a single row.
pub type FitTree { levels: List<List<Row>> }

// Every page's number starts at 0.
pub fn FitTree.new() -> FitTree { FitTree { levels: [] } }

pub fn FitTree.get(self, page: Page) -> u8 {
  if page < @page_count() { @levels[0][page / row_size][page % row_size] } else { 0 }
}

pub fn FitTree.set(edit self, page: Page, number: u8) {
  if page >= @page_count() {
    if number == 0 { return }
    @grow_to(page + 1)
  }

  var at = page, value = number
  for edit level in @levels {
    edit row = level[at / row_size]
    before = row[at % row_size]
    if before == value { return }
    row[at % row_size] = value
    value = largest_in(row)
    at /= row_size
  }
}

// Raises each page's number to the one that it has in the other tree.
pub fn FitTree.raise_to(edit self, other: FitTree) {
  for page in 0..other.page_count() {
    if other.get(page) > @get(page) { @set(page, other.get(page)) }
  }
}

pub fn FitTree.largest(self) -> u8 {
  if @levels.last() is some(root) { largest_in(root[0]) } else { 0 }
}

// Returns the first page whose number is at least the one that's wanted.
pub fn FitTree.first_fit(self, wanted: u8) -> Page? {
  require wanted > 0

  if @levels.is_empty() { return none }
  var at: Page = 0
  for level in reverse @levels {
    fits = fits_in(level[at], wanted)
    if fits == 0 { return none }
    at = at * row_size + fits.trailing_zeros()
  }

  at
}

fn FitTree.page_count(self) -> Int {
  if @levels.first() is some(leaves) { leaves.size * row_size } else { 0 }
}

fn FitTree.grow_to(edit self, pages: Size) {
  var rows = pages.ceil_div(row_size), depth = 0
  loop {
    if depth == @levels.size {
      // The old root's pages are all under the first number of the new one.
      var root: Row = [0; row_size]
      if depth > 0 { root[0] = largest_in(@levels[depth - 1][0]) }
      @levels.push([root])
    }

    @levels[depth].grow_to(rows, [0; row_size])
    if rows == 1 { return }
    rows = rows.ceil_div(row_size)
    depth += 1
  }
}

inline fn largest_in(row: Row) -> u8 {
  var largest: u8 = 0
  for k in 0..row_size { largest = max(largest, row[k]) }
  largest
}

// Returns a bit for each number in the row that's large enough.
inline fn fits_in(row: Row, wanted: u8) -> u32 {
  var fits: u32 = 0
  for k in 0..row_size {
    fits |= if row[k] >= wanted { u32(1) << k } else { 0 }
  }

  fits
}
