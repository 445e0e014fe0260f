import system { FakeLog, FakeStdout }

test "the workers cost a page each, where an ordinary allocator's cost hundreds" {
  set_time_limit(120s)
  var stdout = FakeStdout.new()
  code = with Console = edit stdout, Log = FakeLog.new() { main() }
  expect code == 0
  expect stdout.out.utf8_lossy() == """
    With forkheap:
      the themes take 5.4 MB
      with 48 workers, that's 5.6 MB
      the first has 1 private page, 1324 shared, 7800 bytes of notes
      busy page 8 was copied by a write of 8 bytes at 0x81a0 (count a view)
    With an ordinary allocator's habits:
      the themes take 5.4 MB
      with 48 workers, that's 56.3 MB
      the first copied 260 pages, and 195 were for its free list

    """
}
