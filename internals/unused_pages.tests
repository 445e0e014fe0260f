type Count = Int where 1 <= it <= 400
type Step = take_run(Count) | give_back(u16, Count)

fn UnusedPages.take_run(edit self, count: Size) -> Page? {
  first = try @find_run(count)
  @take_from(first, count)
  first
}

fn first_plain_run(is_used: [Bool], count: Count) -> Int? {
  var length = 0
  for page, used in is_used {
    length = if used { 0 } else { length + 1 }
    if length == count { return page + 1 - count }
  }

  none
}

test "runs are found as a plain scan finds them" (steps: List<Step>) {
  var pages = UnusedPages.new(1000), is_used = List.filled(1000, false)
  for step in steps {
    match step {
      :take_run(count) => {
        found = pages.take_run(count)
        expect found == first_plain_run(is_used, count)
        if found is some(start) { is_used[start..start + count].fill(true) }
      }
      :give_back(pick, count) => for page in pick % 1000..min(pick % 1000 + count, 1000) {
        if is_used[page] { pages.give_back(page) }
        is_used[page] = false
      }
    }
  }
}

test "a long run goes in the lowest gap that's long enough" {
  var pages = UnusedPages.new(1000)
  expect pages.take_run(1000) == 0
  for (from, to) in [(650, 999), (0, 299), (300, 600)] {
    for page in from..to { pages.give_back(page) }
  }

  expect pages.take_run(350) is none and pages.take_run(300) == 300 and pages.take_run(300) == 650
}

test "gaps join each other, and then the top" {
  var pages = UnusedPages.new(5)
  expect pages.take_run(4) == 0
  for page in [0, 2, 1, 3] { pages.give_back(page) }
  expect pages.end_by_start.is_empty() and pages.take_run(5) == 0
}
