import forkheap { Cause, PageCopy, Report, Write, page_size }
import ./start { start }

test "a new clone has nothing of its own" {
  var (heap, parent, _) = start([1024; 4])
  child = heap.fork(parent)
  expect heap.report(child)
    == Report { private_pages: [], shared_page_count: 1, note_bytes: 0, copies: [] }
}

test "a copy is blamed on the write that caused it, and not on later ones" {
  var (heap, parent, blocks) = start([1024; 4])
  child = heap.fork(parent)
  heap.write(child, blocks[1], 8, "ab", "count a view")
  heap.write(child, blocks[2], 0, "c", "too late")
  heap.write(parent, blocks[2], 0, "d", "already alone")
  write = Write { block: blocks[1], offset: 8, size: 2, label: "count a view" }
  expect heap.report(child).copies
    == [PageCopy { page: 0, usage: :read_mostly, cause: :write(write) }]
  expect heap.report(child).private_pages == [0]
  expect heap.report(parent).copies == [] and heap.report(parent).private_pages == [0]
}

test "a clone isn't blamed for its parent's copies" {
  var (heap, parent, blocks) = start([1024; 4])
  child = heap.fork(parent)
  heap.write(child, blocks[0], 0, "x")
  grandchild = heap.fork(child)
  expect heap.report(grandchild).copies == []
  expect heap.report(child).copies.size == 1 and heap.report(child).private_pages == []
}

test "one small note holds all the frees on a page, and goes when the page is copied" {
  var (heap, parent, blocks) = start([16; 256], :busy)
  child = heap.fork(parent)
  for block in blocks[1..] { heap.free(child, block) }
  expect heap.report(child)
    == Report { private_pages: [], shared_page_count: 1, note_bytes: 40, copies: [] }

  heap.write(child, blocks[0], 0, "x")
  expect heap.report(child).note_bytes == 0
}

test "a report prints a line for each copy" {
  var (heap, parent, blocks) = start([1024; 4])
  child = heap.fork(parent)
  large = heap.allocate(child, 2 * page_size, :busy)
  _ = heap.fork(child)
  heap.write(child, blocks[1], 1, "x", "count a view")
  heap.write(child, large, page_size - 1, "ab")
  expect "{heap.report(child)}" == """
    3 private pages, 0 shared, 0 bytes of notes
      read-mostly page 0 was copied by a write of 1 byte at 0x401 (count a view)
      busy page 1 was copied by a write of 2 bytes at 0x1fff
      busy page 2 was copied by a write of 2 bytes at 0x1fff
    """
}

test "a label's line break prints as spaces, and stays in the report's data" {
  var (heap, parent, [count]) = start([8], :busy)
  clone = heap.fork(parent)
  heap.write(clone, count, 0, [1], "GET /\r\nHost: blog")
  report = heap.report(clone)
  expect "{report}" == """
    1 private page, 0 shared, 0 bytes of notes
      busy page 0 was copied by a write of 1 byte at 0x0 (GET /  Host: blog)
    """
  expect report.copies[0].cause is :write(write) and write.label == "GET /\r\nHost: blog"
}

test "a label's tab prints as a space, and its accent and backslash as they were given" {
  var (heap, parent, [count]) = start([8], :busy)
  clone = heap.fork(parent)
  heap.write(clone, count, 0, [1], "café\ta\\b")
  expect "{heap.report(clone)}".ends_with(`(café a\b)`)
}

fn expect_label_prints_as(label: Str, shown: Str) {
  var (heap, parent, [count]) = start([8], :busy)
  clone = heap.fork(parent)
  heap.write(clone, count, 0, [1], label)
  report = heap.report(clone)
  page_copy = report.copies[0]
  expect page_copy.cause == Cause.write(Write { block: count, offset: 0, size: 1, label })

  cause = "a write of 1 byte at 0x0" + if label.is_empty() { "" } else { " ({shown})" }
  line = "busy page 0 was copied by {cause}"
  expect "{page_copy.cause}" == cause
  expect "{page_copy}" == line
  expect "{report}" == "1 private page, 0 shared, 0 bytes of notes\n  {line}"
}

type ControlCode = u8 where it <= 31 or it == 127
type OtherChar = Char where Int(it) > 31 and Int(it) != 127
type LabelPart = control(ControlCode) | other(OtherChar)

test "each control character prints as one space, and the rest as given" (parts: List<LabelPart>) {
  var label = "", shown = ""
  for part in parts {
    (given, printed) = match part {
      :control(code) => (Char(code), ' ')
      :other(char) => (char, char)
    }

    label.push_char(given)
    shown.push_char(printed)
  }

  expect_label_prints_as(label, shown)
}

test "just the codes 0 to 31, and 127, count as control characters" {
  code = each(0..=255)
  label = "{Char(u8(code))}"
  expect_label_prints_as(label, if code is 0..=31 | 127 { " " } else { label })
}

test "Unicode's separators and marks print as they were given" {
  label = "\u{2028}\u{2029}\u{202e}\u{feff}"
  expect_label_prints_as(label, label)
}
