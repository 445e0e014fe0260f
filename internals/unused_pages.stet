// Tracks which pages of an address space are unused, and hands out the lowest run that fits.

import ./fit_tree { FitTree }
import ./memory { Page }

// The tree can't hold a larger number, so this one stands for every longer gap too.
const long_gap = 255

// Every page from the top on is unused. A gap is a run of unused pages below the top, with a page
// in use after it. Each can be looked up by either of its ends, so that neighbors join at once.
pub type UnusedPages {
  capacity: Size,
  top: Page = 0,
  end_by_start: Map<Page, Page> = Map(),
  start_by_end: Map<Page, Page> = Map(),
  length_by_start: FitTree = FitTree.new(),
}

pub fn UnusedPages.new(capacity: Size) -> UnusedPages { UnusedPages { capacity } }

// Marks a run of pages as used, and returns the first of them.
pub fn UnusedPages.take_run(edit self, count: Size) -> Page? {
  require count > 0

  if @first_gap(count) is some(start) {
    end = @remove_gap(start)
    if start + count < end { @add_gap(start + count, end) }
    return start
  }

  if count > @capacity - @top { return none }
  @top += count
  @top - count
}

pub fn UnusedPages.give_back(edit self, page: Page) {
  var start = page, end = page + 1
  if @end_by_start.has(end) { end = @remove_gap(end) }
  if @start_by_end.has(page) {
    start = @start_by_end[page]
    _ = @remove_gap(start)
  }

  if end == @top { @top = start } else { @add_gap(start, end) }
}

fn UnusedPages.first_gap(self, count: Size) -> Page? {
  if count <= long_gap { return @length_by_start.first_fit(u8(count)) }
  if @length_by_start.largest() < long_gap { return none }

  // Such a run is at least a megabyte, so it's rare and slow to fill anyway.
  @end_by_start.filter_map((start, end) => if end - start >= count { start } else { none }).min()
}

fn UnusedPages.add_gap(edit self, start: Page, end: Page) {
  @end_by_start[start] = end
  @start_by_end[end] = start
  @length_by_start.set(start, u8(min(end - start, long_gap)))
}

// Returns the page after the gap.
fn UnusedPages.remove_gap(edit self, start: Page) -> Page {
  end = @end_by_start.swap_remove(start) else panic("a gap starts at this page")
  @start_by_end.swap_remove(end)
  @length_by_start.set(start, 0)
  end
}
