# Reviews
Each review describes the code as it was then. Both bugs below have since been fixed, and README.md and NOTES.md say what holds today.

## 2027-01-08, after kept pages
One bug, a minor one. Nothing broke SPEC.md's three guarantees.

### Bug: a resize to a huge size panics, where it should be refused
```stet
var heap = Heap.new(10)
parent = heap.first_worker()
_ = heap.allocate(parent, 100, :read_mostly)
views = heap.allocate(parent, 8, :busy)  // This is at 0x1000.
_ = heap.resize(parent, views, Size.largest()) catch _ { views }
```
- **Right answer:** it fails with `:out_of_room`, and changes nothing. The size is a valid `Size`, and README.md says that's the only way that `resize` refuses a block that the worker has. `allocate` refuses the same size that way, and so does `resize` for a block at 0x0 or 0x70.
- **What it did:** the built program stopped with code 101 and `stopped: Where at …/access.stet:110 (not a valid Size)`, which `catch` doesn't handle. For this block, 2^56 - 4,096 is refused properly, and 2^56 - 4,095 panics. A caller could meet it by passing on a length from outside, and relying on the heap to refuse it.

### For the owner to decide
README.md or NOTES.md allows each of these, so they aren't counted as bugs. I saw each one happen.
1. **The ticket's blow-up comes back one page later.** With its index of 1,000,000 bytes and its header, 48 workers that each add 3,520 bytes use 294 pages. If they add 3,521, they use 12,054. With an index of exactly 1 MiB, adding one byte takes 12,593. No report lists a copy, so none names the cause.
2. **Many large blocks that grow in turns are slow,** since they keep moving. Growing 100 blocks to 10 MB each, by 1,000 bytes at a time, took 84 s and moved 196 GB. Growing 50 took 26 s, and growing one block to the same total as those 50 took 0.6 s.
3. **A small block can take a large one's room when it needn't** (the open question in NOTES.md). In a heap of 3 pages, P allocates 100 bytes and 5,000, and forks A. A writes the large block's last byte, and resizes the small one to 200. That has room where it is, but moves to 0x2390 to save a copy. Resizing the large block to 5,100 then fails with `:out_of_room`, though page 0 is unused by then.
4. **An out-of-date Block or another heap's Worker can lose data, with no error.**
   - Allocate 100 bytes, free them, allocate 110, and free the first Block again. The second block is gone.
   - Resize a block from 100 to 110, write its last 10 bytes, and resize it to 200 by the first Block. Those 10 bytes are zeros.
   - Shrink a block from 16 bytes to 1, and the first Block still reads all 16.
   - One heap accepts another's first worker and its matching Block, and frees its own block.
5. **A label can still break a line for some readers.** U+0085, U+2028 and the terminal code U+009B print as given. Python's `splitlines` splits at the first two.
6. **Room goes unused.** A parent that keeps 32 bytes after each of 1,000 forks takes 1,000 pages. A heap of 3 pages with one block of 16 bytes refuses 8,193, with 12,272 free.

### What I tried
- A built caller in another package, against a new model in Python that follows README.md and NOTES.md. About 780,000 random calls, in heaps of 1 to 33 pages with up to 5 workers, used sizes at the edges of 16 bytes and of a page. The addresses, refusals, bytes, page counts and printed copies all agreed. It didn't compare `note_bytes`.
- Sizes, offsets and addresses of 2^56, heaps of 0 and 2^44 pages, empty blocks, workers that have exited, and odd labels.
- Times with 10,000 and 100,000 kept pages, for allocating, being refused, growing, shrinking, forking and reporting. None grew faster than the pages that it touched. Also 200,000 workers at once, and blocks of 1 MiB among 100,000 gaps, which take 0.16 ms each.
- The demo and the three benchmarks, which bear out README.md's figures.
- I didn't try running the machine out of memory.

## 2027-01-08, a second look: importers, large heaps and real memory
One new bug, which stops a user from shipping. The heap gave no wrong answer. The code hasn't changed since the review above, so that one's bug is still open.

### Bug: a program that imports the package and calls `fork` can't be released
Make a project with `stet new app tool empty`, and run `stet add PATH/TO/THIS/FOLDER local/forkheap` in it. Put README.md's example in src/main.stet, or just this, and run `stet release`:
```stet
import local/forkheap { Heap }

fn main() {
  var heap = Heap.new(10)
  _ = heap.fork(heap.first_worker())
}
```
- **Right answer:** it releases out/main. SPEC.md asks for "a package that other programs import", forking is what it's for, and README.md gives these steps. The caller has no claims of its own.
- **What it did:** with README.md's example, it searched for about two minutes, built nothing, and printed the line below. The short program ends with the same line.
  ```text
  release: FAILED: the claim at deps/local.forkheap/internals/memory.stet:81 isn't proved.
  ```
- **It's repeatable.** The example failed in three new projects without the cache's help: plainly, with `--fresh --thorough`, and with `--fresh` after I copied in this package's proofs/found/. The importer's `stet prove --thorough` stops at the same claim.
- **What does work:** the importer's `stet run`, `stet build` and `stet prove deps`, and the release of an importer that uses the other calls but not `fork`. Inside this package, `stet release --no-tests` passes, and so does the demo's. So the claim is true, and it's only in an importer that its proof isn't found. test/importer.sh checks and runs an importer, but doesn't release one.

### For the owner to decide
None of these breaks a rule, so they aren't counted as bugs. I saw each one happen.
1. **Freed pages keep their real memory until the whole heap is dropped.** I allocated 1 GiB, forked 200 workers, ended them all and freed the block. `pages_in_use` was 0, and the program still held all of its 1.6 GB. README.md and NOTES.md don't say so.
2. **A report can show a small part of what a worker really costs.** Each of those workers allocated 16 bytes. The first reported 1 private page, and on average each took 2.4 MB of real memory. That's within README.md's 10 bytes for each page, and NOTES.md says that bookkeeping isn't counted.
3. **Running one worker at a time is much slower than keeping a spare one.** The parent has 256 MiB of 200-byte blocks, and has freed every other one. A fork and an exit take 12 ms together, or 0.75 ms while another clone sits idle. With blocks of 16 bytes, it's 97 ms against 0.65 ms.
4. **One small block at a high address keeps forks slow.** A parent allocates 1 GiB of scratch and then 100 bytes, and frees the scratch. It holds one page, but a fork and an exit take 2.3 ms, and a report takes 0.2 ms.

### What I tried
- A built importer against a new model in Go, over 2.8 million random calls. The heaps had 17 to 9,000 pages, began full, and had up to 48 workers. Some blocks and gaps were about 255 pages long. The addresses, refusals, bytes, page counts and printed copies all agreed, and so did `note_bytes` in 150,000 reports. Nothing panicked.
- README.md's example in a new project, which prints what README.md shows.
- A million generations, in which each worker forks the next and exits, and the next resizes a block. They took 0.8 s, and left 2 pages in use.
- An index that grows between 400,000 small allocations (0.5 s), and refused allocations among 100,000 gaps (0.2 ms each).
- Copying a whole `Heap` and changing both, which stayed apart.
- Running out of memory, under a limit of 500 MB on the process. It stops with "The program ran out of memory", as README.md warns.
- I didn't try a build for JavaScript or for another machine.
