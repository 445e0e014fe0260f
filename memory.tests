// Returns a memory whose spaces all share page 0, which begins with "old".
fn family(spaces: Size) -> Memory {
  var memory = Memory.new()
  parent = memory.add_space()
  _ = memory.map(parent, 0)
  memory.store(parent, 0, 0, "old")
  for _ in 1..spaces {
    child = memory.add_space()
    memory.fork(parent, child)
  }

  memory
}

test "a fork shares its parent's frames" {
  memory = family(3)
  expect memory.frames_in_use() == 1 and memory.is_shared(memory.frame_in_use(2, 0))
  expect memory.load(2, 0).starts_with("old")
}

test "a write to a copy leaves the original as it was" {
  var memory = family(3)
  _ = memory.copy_page(1, 0)
  memory.store(1, 0, 1, "dd")
  expect memory.load(1, 0).starts_with("odd")
  expect memory.load(0, 0).starts_with("old") and memory.load(2, 0).starts_with("old")
  expect memory.frames_in_use() == 2
}

test "the last holder of a frame is its heir" {
  var memory = family(4)
  expect memory.unmap(0, 0) is none and memory.copy_page(3, 0) is none
  expect memory.copy_page(1, 0) == 2
  expect not memory.is_shared(memory.frame_in_use(2, 0))
}

test "a frame that nobody holds is reused, and comes back as zeros" {
  var memory = family(1)
  expect memory.unmap(0, 0) is none and memory.frames_in_use() == 0
  expect memory.map(0, 5) == 0 and memory.load(0, 5).all(byte => byte == 0)
}

test "the top comes down past unused pages" {
  var memory = family(1)
  _ = memory.map(0, 5)
  expect memory.top(0) == 6 and memory.frame_at(0, 3) is none
  _ = memory.unmap(0, 5)
  expect memory.top(0) == 1
}
