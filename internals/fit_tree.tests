// These are enough pages for four levels.
type TestPage = Int where 0 <= it < 5000

test "the tree agrees with a plain list" (changes: [(TestPage, u8)], wanted: u8) {
  var tree = FitTree.new(), plain = List.filled(5000, u8(0))
  for (page, number) in changes {
    tree.set(page, number)
    plain[page] = number
    expect tree.get(page) == number and tree.largest() == plain.max()
    if wanted > 0 {
      expect tree.first_fit(wanted) == plain.find_where(each => each >= wanted)
    }
  }
}

test "numbers are found in order as the earlier ones are cleared" {
  var tree = FitTree.new()
  pages = [0, 15, 16, 255, 256, 4095, 4096, 70_000]
  for page in pages { tree.set(page, 9) }
  for page in pages {
    expect tree.first_fit(9) == page and tree.first_fit(10) is none
    tree.set(page, 8)
  }

  expect tree.first_fit(9) is none and tree.largest() == 8
}

test "setting a far page to 0 takes no memory" {
  var tree = FitTree.new()
  tree.set(1 << 40, 0)
  expect tree.levels.is_empty() and tree.get(1 << 40) == 0 and tree.first_fit(1) is none
}

test "raising keeps the larger of each page's numbers" {
  var tree = FitTree.new(), other = FitTree.new()
  for page in [1, 2] { tree.set(page, 5) }
  for (page, number) in [(1, u8(3)), (2, 7), (300, 9)] { other.set(page, number) }
  tree.raise_to(other)
  expect tree.get(1) == 5 and tree.get(2) == 7 and tree.first_fit(8) == 300
}
