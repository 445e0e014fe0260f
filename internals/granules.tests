import random

// Returns the same set twice: as a bitmap, and as a Bool for each granule.
fn both(runs: [(Granule, u8)]) -> (Granules, List<Bool>) {
  var set = Granules.empty(), plain = List.filled(256, false)
  for (from, length) in runs {
    to = min(from + length % 70, 256)
    set = set.plus(Granules.span(from, to))
    plain[from..to].fill(true)
  }

  (set, plain)
}

fn plain_holes(plain: [Bool]) -> List<(Int, Int)> {
  var holes = List<(Int, Int)>(), start = 0
  for end in 0..=plain.size {
    if end < plain.size and not plain[end] { continue }
    if end > start { holes.push((start, end - start)) }
    start = end + 1
  }

  holes
}

test "the bitmap agrees with a list of Bools" (runs: [(Granule, u8)], from: Length, to: Length) {
  (set, plain) = both(runs)
  rest = set.minus(Granules.span(from, to))
  expect set.is_empty() == not plain.has(true)
  for at in 0..256 {
    expect set.has(at) == plain[at]
    expect rest.has(at) == (plain[at] and not from <= at < to)
  }

  expect set.next_present(from) == from + (plain[from..].find(true) else (256 - from))
  expect set.next_absent(from) == from + (plain[from..].find(false) else (256 - from))
}

test "holes are found as a plain scan finds them" (runs: [(Granule, u8)]) {
  (set, plain) = both(runs)
  holes = plain_holes(plain)
  expect set.longest_hole() == (holes.map(hole => hole.1).max() else 0)
  for length in 1..=256 {
    expect set.first_hole(length) == holes.first_where(hole => hole.1 >= length).map(hole => hole.0)
  }

  for (start, length) in holes {
    for at in start..start + length { expect set.hole_around(at) == length }
  }
}

// Each round thins the set out, so its holes get longer.
test "the longest hole is found among many short ones" (seed: u32) {
  var rng = random.new(seed), set = Granules.span(0, 256)
  for _ in 0..40 {
    for at in 0..256 {
      if rng.chance(0.1) { set = set.minus(Granules.span(at, at + 1)) }
    }

    holes = plain_holes(List.filled_by(256, at => set.has(at)))
    expect set.longest_hole() == (holes.map(hole => hole.1).max() else 0)
  }
}

test "a lone hole has its length, wherever it begins and ends" {
  from = each(0..256)
  for to in from..=256 {
    expect Granules.span(0, 256).minus(Granules.span(from, to)).longest_hole() == to - from
  }
}

test "one granule splits a page into two holes, wherever it is" {
  at = each(0..256)
  var set = Granules.empty()
  set.add(at)
  expect set.longest_hole() == max(at, 255 - at)
  expect set.first_hole(at + 1) == if at < 255 - at { at + 1 } else { none }
}

expect Granules.span(0, 256).first_hole(1) is none
expect Granules.empty().first_hole(256) == 0
