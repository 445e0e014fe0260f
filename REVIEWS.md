# Reviews

## 2027-01-08, after kept pages
One bug, a minor one. Nothing broke SPEC.md's three guarantees.

### Bug: a resize to a huge size panics, where it should be refused
```stet
var heap = Heap.new(10)
parent = heap.first_worker()
_ = heap.allocate(parent, 100, :read_mostly)
views = heap.allocate(parent, 8, :busy)  // This is at 0x1000.
_ = heap.resize(parent, views, Size.largest()) catch _ { views }
```
- **Right answer:** it fails with `:out_of_room`, and changes nothing. The size is a valid `Size`, and README.md says that's the only way that `resize` refuses a block that the worker has. `allocate` refuses the same size that way, and so does `resize` for a block at 0x0 or 0x70.
- **What it did:** the built program stopped with code 101 and `stopped: Where at …/access.stet:110 (not a valid Size)`, which `catch` doesn't handle. For this block, 2^56 - 4,096 is refused properly, and 2^56 - 4,095 panics. A caller could meet it by passing on a length from outside, and relying on the heap to refuse it.

### For the owner to decide
README.md or NOTES.md allows each of these, so they aren't counted as bugs. I saw each one happen.
1. **The ticket's blow-up comes back one page later.** With its index of 1,000,000 bytes and its header, 48 workers that each add 3,520 bytes use 294 pages. If they add 3,521, they use 12,054. With an index of exactly 1 MiB, adding one byte takes 12,593. No report lists a copy, so none names the cause.
2. **Many large blocks that grow in turns are slow,** since they keep moving. Growing 100 blocks to 10 MB each, by 1,000 bytes at a time, took 84 s and moved 196 GB. Growing 50 took 26 s, and growing one block to the same total as those 50 took 0.6 s.
3. **A small block can take a large one's room when it needn't** (the open question in NOTES.md). In a heap of 3 pages, P allocates 100 bytes and 5,000, and forks A. A writes the large block's last byte, and resizes the small one to 200. That has room where it is, but moves to 0x2390 to save a copy. Resizing the large block to 5,100 then fails with `:out_of_room`, though page 0 is unused by then.
4. **An out-of-date Block or another heap's Worker can lose data, with no error.**
   - Allocate 100 bytes, free them, allocate 110, and free the first Block again. The second block is gone.
   - Resize a block from 100 to 110, write its last 10 bytes, and resize it to 200 by the first Block. Those 10 bytes are zeros.
   - Shrink a block from 16 bytes to 1, and the first Block still reads all 16.
   - One heap accepts another's first worker and its matching Block, and frees its own block.
5. **A label can still break a line for some readers.** U+0085, U+2028 and the terminal code U+009B print as given. Python's `splitlines` splits at the first two.
6. **Room goes unused.** A parent that keeps 32 bytes after each of 1,000 forks takes 1,000 pages. A heap of 3 pages with one block of 16 bytes refuses 8,193, with 12,272 free.

### What I tried
- A built caller in another package, against a new model in Python that follows README.md and NOTES.md. About 780,000 random calls, in heaps of 1 to 33 pages with up to 5 workers, used sizes at the edges of 16 bytes and of a page. The addresses, refusals, bytes, page counts and printed copies all agreed. It didn't compare `note_bytes`.
- Sizes, offsets and addresses of 2^56, heaps of 0 and 2^44 pages, empty blocks, workers that have exited, and odd labels.
- Times with 10,000 and 100,000 kept pages, for allocating, being refused, growing, shrinking, forking and reporting. None grew faster than the pages that it touched. Also 200,000 workers at once, and blocks of 1 MiB among 100,000 gaps, which take 0.16 ms each.
- The demo and the three benchmarks, which bear out README.md's figures.
- I didn't try running the machine out of memory.
