// Finds pages that may have a hole of some length, among those for each usage.
//
// It keeps a bound for each page, which is never less than that page's longest hole. Allocating
// leaves the bound as it is, and a later search that's misled by it corrects it.

import ./fit_tree { FitTree }
import ./granules { Length }
import ./layout { Usage }
import ./memory { Page }

// A page with no blocks is given back, so a hole is shorter than a page, and its length fits a u8.
pub type HoleIndex { trees: [FitTree; 2] }

pub fn HoleIndex.new() -> HoleIndex { HoleIndex { trees: [FitTree.new(), FitTree.new()] } }

pub fn HoleIndex.set(edit self, usage: Usage, page: Page, longest: Length) {
  @trees[Int(usage)].set(page, u8(longest))
}

// Records that a page has a hole of this length, beside any others.
pub fn HoleIndex.add_hole(edit self, usage: Usage, page: Page, length: Length) {
  if length > @trees[Int(usage)].get(page) { @set(usage, page, length) }
}

pub fn HoleIndex.first_candidate(self, usage: Usage, length: Length) -> Page? {
  @trees[Int(usage)].first_fit(u8(length))
}

// Returns the page with the largest bound, and that bound, if it's at least this length.
pub fn HoleIndex.best_candidate(self, usage: Usage, length: Length) -> (Page, Length)? {
  tree = @trees[Int(usage)]
  bound = tree.largest()
  if bound < length { none } else { (try tree.first_fit(bound), bound) }
}

pub fn HoleIndex.add_all(edit self, other: HoleIndex) {
  for index, tree in other.trees { @trees[index].raise_to(tree) }
}
