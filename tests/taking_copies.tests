import forkheap { Block, Heap, PageCopy, Worker, Write }
import runtime
import tasks
import ./start { start }

// The parent writes while a clone shares its page, which makes one copy.
fn write_beside_clone(edit heap: Heap, parent: Worker, count: Block, label: Str) {
  clone = heap.fork(parent)
  heap.write(parent, count, 0, [1], label)
  heap.exit(clone)
}

fn copy_by(label: Str) -> PageCopy {
  write = Write { block: Block { address: 0, size: 8 }, offset: 0, size: 1, label }
  PageCopy { page: 0, usage: :busy, cause: :write(write) }
}

test "copies are taken oldest first, and later reports list only those made since" {
  var (heap, parent, [count]) = start([8], :busy)
  for label in ["a", "b", "c"] { write_beside_clone(edit heap, parent, count, label) }
  expect heap.take_copies(parent) == [copy_by("a"), copy_by("b"), copy_by("c")]
  expect "{heap.report(parent)}" == "1 private page, 0 shared, 0 bytes of notes"
  expect heap.take_copies(parent) == []

  _ = heap.fork(parent)
  heap.write(parent, count, 0, [1], "d")
  for _ in 0..2 { expect heap.report(parent).copies == [copy_by("d")] }
}

test "taking copies leaves the pages, the notes and another worker's list alone" {
  var (heap, parent, [count]) = start([8], :busy)
  themes = List.filled_by(2, _ => heap.allocate(parent, 100, :read_mostly))
  first = heap.fork(parent)
  second = heap.fork(parent)
  heap.free(first, themes[1])
  heap.write(first, count, 0, [1], "first")
  heap.write(second, count, 0, [1], "second")
  expect heap.pages_in_use() == 4

  expect heap.take_copies(first) == [copy_by("first")]
  expect "{heap.report(first)}" == "1 private page, 1 shared, 40 bytes of notes"
  expect heap.report(second).copies == [copy_by("second")]
  expect heap.pages_in_use() == 4
}

test "a worker that has exited can't take the copies of the one that replaced it" {
  var (heap, parent, [count]) = start([8], :busy)
  exited = heap.fork(parent)
  heap.exit(exited)
  replacement = heap.fork(parent)
  heap.write(replacement, count, 0, [1])
  expect heap.take_copies(exited) fails :no_such_worker
  expect heap.report(replacement).copies == [copy_by("")]
}

test "a copy that an allocation made is taken too" {
  var (heap, parent, _) = start([8], :busy, pages: 1)
  clone = heap.fork(parent)
  _ = heap.allocate(clone, 8, :busy)
  expect heap.take_copies(clone).map(taken => "{taken}")
    == ["busy page 0 was copied by an allocation of 8 bytes at 0x10"]
}

// The runtime counts a task's memory to the byte, but only if the task has a limit.
const counted = tasks.Limits { memory: 1 << 30 }

fn memory_held() -> Int {
  counted.memory - (runtime.read(:memory_left) else panic("the task has a memory limit"))
}

test "a parent that takes its copies holds no more memory after a million than after a thousand" {
  set_time_limit(120s)
  tasks.isolated(limits: counted, () => {
    var (heap, parent, [count]) = start([8], :busy)
    var held_at_first = 0
    for taking in 0..1000 {
      for _ in 0..1000 { write_beside_clone(edit heap, parent, count, "a") }
      expect heap.take_copies(parent).size == 1000
      held = memory_held()
      if taking == 0 { held_at_first = held }
      expect held <= held_at_first
    }
  })
}

test "the heap keeps none of a taken list's memory, however long it was" (rounds: u8) {
  tasks.isolated(limits: counted, () => {
    var (heap, parent, [count]) = start([8], :busy)

    // This leaves a vacant address space and a vacant frame, which later rounds reuse.
    write_beside_clone(edit heap, parent, count, "first")
    _ = heap.take_copies(parent)
    before = memory_held()

    for _ in 0..=rounds { write_beside_clone(edit heap, parent, count, "later") }
    with_list = memory_held()
    _ = heap.take_copies(parent)
    after = memory_held()
    expect after == before and after < with_list

    // A value is dropped after its last use, so this keeps the heap until it's been measured.
    expect heap.report(parent).copies == []
  })
}
