// Finds pages that may have a hole of some length, among those for each usage.
//
// It keeps a bound for each page, which is never less than that page's longest hole. Allocating
// leaves the bound as it is, and a later search that's misled by it corrects it.

import ./fit_tree { FitTree }
import ./granules { Length }
import ./layout { PageUsage }
import ./memory { Page }

// A page with no blocks is given back, so a hole is shorter than a page, and its length fits a u8.
pub type HoleIndex { trees: [FitTree; 3] }

pub fn HoleIndex.new() -> HoleIndex {
  claim every usage: PageUsage, page: Page { result.bound(usage, page) == 0 }

  HoleIndex { trees: [FitTree.new(), FitTree.new(), FitTree.new()] }
}

pub fn HoleIndex.set(edit self, usage: PageUsage, page: Page, longest: Length) {
  claim sets_bound(old self, self, usage, page, longest)

  @trees[Int(usage)].set(page, u8(longest))
}

// Records that a page has a hole of this length, beside any others.
pub fn HoleIndex.add_hole(edit self, usage: PageUsage, page: Page, length: Length) {
  claim sets_bound(old self, self, usage, page, max((old self).bound(usage, page), length))

  if length > @trees[Int(usage)].get(page) { @set(usage, page, length) }
}

// Keeps a page's bound when its usage changes.
pub fn HoleIndex.move(edit self, page: Page, from: PageUsage, to: PageUsage) {
  claim every usage: PageUsage, each: Page {
    @bound(usage, each)
      == if each == page and usage == to {
        (old self).bound(from, page)
      } else if each == page and usage == from {
        0
      } else {
        (old self).bound(usage, each)
      }
  }

  if from == to { return }
  @set(to, page, @trees[Int(from)].get(page))
  @set(from, page, 0)
}

pub fn HoleIndex.remove(edit self, page: Page) {
  claim every usage: PageUsage, each: Page {
    @bound(usage, each) == if each == page { 0 } else { (old self).bound(usage, each) }
  }

  for edit tree in @trees { tree.set(page, 0) }
}

pub fn HoleIndex.first_candidate(self, usage: PageUsage, length: Length) -> Page? {
  claim if result is some(found) { @bound(usage, found) >= length }
  claim every page: Page {
    if @bound(usage, page) >= length { result is some(found) and found <= page }
  }

  @trees[Int(usage)].first_fit(u8(length))
}

// Returns the page with the largest bound, and that bound, if it's at least this length.
pub fn HoleIndex.best_candidate(self, usage: PageUsage, length: Length) -> (Page, Length)? {
  claim if result is some(found) { @bound(usage, found.0) >= length }
  claim if result is none {
    every page: Page { @bound(usage, page) < length }
  }

  tree = @trees[Int(usage)]
  bound = tree.largest()
  if bound < length { none } else { (try tree.first_fit(bound), bound) }
}

pub fn HoleIndex.add_all(edit self, other: HoleIndex) {
  claim every usage: PageUsage, page: Page {
    @bound(usage, page) == max((old self).bound(usage, page), other.bound(usage, page))
  }

  for index, tree in other.trees { @trees[index].raise_to(tree) }
}

pub fn HoleIndex.shrink_to_fit(edit self) {
  claim every usage: PageUsage, page: Page { @bound(usage, page) == (old self).bound(usage, page) }

  for edit tree in @trees { tree.shrink_to_fit() }
}

pub spec fn HoleIndex.bound(self, usage: PageUsage, page: Page) -> Int {
  opaque

  claim 0 <= result <= 255

  @trees[Int(usage)].number(page)
}

pub spec fn sets_bound(
  before: HoleIndex,
  after: HoleIndex,
  usage: PageUsage,
  page: Page,
  bound: Int,
) -> Bool {
  every kind: PageUsage, each: Page {
    after.bound(kind, each)
      == if kind == usage and each == page { bound } else { before.bound(kind, each) }
  }
}
