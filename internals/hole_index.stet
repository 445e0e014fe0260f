// Finds pages that may have a hole of some length, among those of each kind.
//
// It keeps a bound for each page, which is never less than that page's longest hole. Allocating
// leaves the bound as it is, and a later search that's misled by it corrects it.

import ./fit_tree { FitTree }
import ./granules { Length }
import ../layout { PageKind }
import ../memory { Page }

// A page with no blocks is given back, so a hole is shorter than a page, and its length fits a u8.
pub type HoleIndex { trees: [FitTree; 4] }

pub fn HoleIndex.new() -> HoleIndex {
  claim every kind: PageKind, page: Page { result.bound(kind, page) == 0 }

  HoleIndex { trees: [FitTree.new(), FitTree.new(), FitTree.new(), FitTree.new()] }
}

pub fn HoleIndex.set(edit self, kind: PageKind, page: Page, longest: Length) {
  claim sets_bound(old self, self, kind, page, longest)

  @trees[Int(kind)].set(page, u8(longest))
}

// Records that a page has a hole of this length, beside any others.
pub fn HoleIndex.add_hole(edit self, kind: PageKind, page: Page, length: Length) {
  claim sets_bound(old self, self, kind, page, max((old self).bound(kind, page), length))

  if length > @trees[Int(kind)].get(page) { @set(kind, page, length) }
}

// Keeps a page's bound when its kind changes.
pub fn HoleIndex.move(edit self, page: Page, from: PageKind, to: PageKind) {
  claim every kind: PageKind, each: Page {
    @bound(kind, each)
      == if each == page and kind == to {
        (old self).bound(from, page)
      } else if each == page and kind == from {
        0
      } else {
        (old self).bound(kind, each)
      }
  }

  if from == to { return }
  @set(to, page, @trees[Int(from)].get(page))
  @set(from, page, 0)
}

pub fn HoleIndex.remove(edit self, page: Page) {
  claim every kind: PageKind, each: Page {
    @bound(kind, each) == if each == page { 0 } else { (old self).bound(kind, each) }
  }

  for edit tree in @trees { tree.set(page, 0) }
}

pub fn HoleIndex.first_candidate(self, kind: PageKind, length: Length) -> Page? {
  claim if result is some(found) { @bound(kind, found) >= length }
  claim every page: Page {
    if @bound(kind, page) >= length { result is some(found) and found <= page }
  }

  @trees[Int(kind)].first_fit(u8(length))
}

// Returns the page with the largest bound, and that bound, if it's at least this length.
pub fn HoleIndex.best_candidate(self, kind: PageKind, length: Length) -> (Page, Length)? {
  claim if result is some(found) { @bound(kind, found.0) >= length }
  claim if result is none {
    every page: Page { @bound(kind, page) < length }
  }

  tree = @trees[Int(kind)]
  bound = tree.largest()
  if bound < length { none } else { (try tree.first_fit(bound), bound) }
}

pub fn HoleIndex.add_all(edit self, other: HoleIndex) {
  claim every kind: PageKind, page: Page {
    @bound(kind, page) == max((old self).bound(kind, page), other.bound(kind, page))
  }

  for index, tree in other.trees { @trees[index].raise_to(tree) }
}

pub fn HoleIndex.shrink_to_fit(edit self) {
  claim every kind: PageKind, page: Page { @bound(kind, page) == (old self).bound(kind, page) }

  for edit tree in @trees { tree.shrink_to_fit() }
}

pub spec fn HoleIndex.bound(self, kind: PageKind, page: Page) -> Int {
  opaque

  claim 0 <= result <= 255

  @trees[Int(kind)].number(page)
}

pub spec fn sets_bound(
  before: HoleIndex,
  after: HoleIndex,
  kind: PageKind,
  page: Page,
  bound: Int,
) -> Bool {
  every other: PageKind, each: Page {
    after.bound(other, each)
      == if other == kind and each == page { bound } else { before.bound(other, each) }
  }
}
