// Tracks which pages of an address space are unused, and finds the lowest run that fits.

import ./fit_tree { FitTree }
import ../memory { Page }

// The tree can't hold a larger number, so this one stands for every longer gap too.
const long_gap = 255

// Every page from the top on is unused. A gap is a run of unused pages below the top, with a page
// in use after it. Each can be looked up by either of its ends, so that neighbors join at once.
pub type UnusedPages {
  pub readonly capacity: Size,
  top: Page = 0,
  end_by_start: Map<Page, Page> = Map(),
  start_by_end: Map<Page, Page> = Map(),
  length_by_start: FitTree = FitTree.new(),
}

pub fn UnusedPages.new(capacity: Size) -> UnusedPages {
  claim result.is_sound() and every page: Page { result.has(page) == (page < capacity) }

  UnusedPages { capacity }
}

// Returns the first page of the lowest run of this many, which take_from can then take.
pub fn UnusedPages.find_run(self, count: Size) -> Page? {
  require count > 0
  claim if @is_sound() and result is some(first) { @has_run(first, count) and not @has(first - 1) }
  claim every page: Page {
    if @is_sound() and @has_run(page, count) { result is some(first) and first <= page }
  } by {
    run_is_in_one_gap(self, page, count)
  }

  if @first_gap(count) is some(start) { return start }
  if count > @capacity - @top { none } else { @top }
}

// Counts the unused pages that come straight after one that's in use.
pub fn UnusedPages.run_after(self, page: Page) -> Size {
  claim if @is_sound() and page < @capacity and not @has(page) {
    @has_run(page + 1, result) and not @has(page + 1 + result)
  }

  next = page + 1
  end = if next == @top { @capacity } else { @end_by_start.get(next) else next }
  end - next
}

// Marks the first pages of a gap as used, or else the first ones from the top.
pub fn UnusedPages.take_from(edit self, start: Page, count: Size) {
  claim @capacity == old @capacity
  claim if (old self).is_sound()
      and count > 0
      and (old self).has_run(start, count)
      and not (old self).has(start - 1) {
    @is_sound() and every page: Page {
      @has(page) == ((old self).has(page) and not start <= page < start + count)
    }
  }

  proof run_fits_gap(self, start, count)
  if start == @top {
    @top += count
  } else {
    end = @remove_gap(start)
    if start + count < end { @add_gap(start + count, end) }
  }
}

pub fn UnusedPages.give_back(edit self, page: Page) {
  claim @capacity == old @capacity
  claim if (old self).is_sound() and page < @capacity and not (old self).has(page) {
    @is_sound() and every each: Page { @has(each) == ((old self).has(each) or each == page) }
  }

  var start = page, end = page + 1
  if @end_by_start.has(end) { end = @remove_gap(end) }
  if @start_by_end.has(page) {
    start = @start_by_end[page]
    _ = @remove_gap(start)
  }

  if end == @top { @top = start } else { @add_gap(start, end) }
}

pub fn UnusedPages.shrink_to_fit(edit self) {
  claim @capacity == old @capacity and @is_sound() == (old self).is_sound()
  claim every page: Page { @has(page) == (old self).has(page) }

  @end_by_start.shrink_to_fit()
  @start_by_end.shrink_to_fit()
  @length_by_start.shrink_to_fit()
}

fn UnusedPages.first_gap(self, count: Size) -> Page? {
  proved require count > 0
  claim if @is_sound() and result is some(start) { @gap_at(start) >= count }
  claim every page: Page {
    if @is_sound() and @gap_at(page) >= count { result is some(start) and start <= page }
  }

  if count <= long_gap { return @length_by_start.first_fit(u8(count)) }
  if @length_by_start.largest() < long_gap { return none }

  // Such a run is at least a megabyte, so it's rare and slow to fill anyway.
  @end_by_start.filter_map((start, end) => if end - start >= count { start } else { none }).min()
}

fn UnusedPages.add_gap(edit self, start: Page, end: Page) {
  @end_by_start[start] = end
  @start_by_end[end] = start
  @length_by_start.set(start, u8(min(end - start, long_gap)))
}

// Returns the page after the gap.
fn UnusedPages.remove_gap(edit self, start: Page) -> Page {
  end = @end_by_start.swap_remove(start) else panic("a gap starts at this page")
  @start_by_end.swap_remove(end)
  @length_by_start.set(start, 0)
  end
}

pub spec fn UnusedPages.has(self, page: Int) -> Bool {
  opaque
  @top <= page < @capacity or any start: Page { start <= page < start + @gap_at(start) }
}

pub spec fn UnusedPages.has_run(self, first: Page, count: Int) -> Bool {
  first + count <= @capacity and every page in first..first + count { @has(page) }
}

// Returns the length of the gap that starts here, or else 0.
spec fn UnusedPages.gap_at(self, start: Page) -> Int {
  (@end_by_start.get(start) else start) - start
}

// The two maps and the tree have the same gaps, and no gap touches another or the top.
pub spec fn UnusedPages.is_sound(self) -> Bool {
  opaque
  @top <= @capacity
    and (every start: Page {
      if @end_by_start.get(start) is some(end) {
        start < end < @top and @start_by_end.get(end) == start
      }
    })
    and (every end: Page {
      if @start_by_end.get(end) is some(start) { @end_by_start.get(start) == end }
    })
    and (every start: Page {
      @length_by_start.number(start) == min(@gap_at(start), long_gap)
    })
    and every start: Page, later: Page {
      if start < later and @end_by_start.has(later) { start + @gap_at(start) < later }
    }
}

proof fn run_is_in_one_gap(pages: UnusedPages, first: Page, count: Size) {
  require pages.is_sound(), pages.has_run(first, count), count > 0
  claim first >= pages.top or any start: Page { start <= first and pages.gap_at(start) >= count }

  prove every start: Page {
    pages.gap_at(start) == 0 or not pages.has(start + pages.gap_at(start))
  }
}

proof fn run_fits_gap(pages: UnusedPages, first: Page, count: Size) {
  claim if pages.is_sound()
      and count > 0
      and pages.has_run(first, count)
      and not pages.has(first - 1) {
    first == pages.top or pages.gap_at(first) >= count
  }

  if pages.is_sound() and count > 0 and pages.has_run(first, count) and not pages.has(first - 1) {
    if first < pages.top { prove not pages.has(first + pages.gap_at(first)) }
  }
}
