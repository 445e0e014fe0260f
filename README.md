# forkheap
An allocator that keeps its own writes off pages shared with a parent process, so that many cloned workers stay nearly free. A `Heap` simulates the workers and their copy-on-write pages of 4,096 bytes, and reports what each worker costs.

- Read-mostly and busy blocks go on separate pages, unless the worker has no unused page.
- Freeing an inherited block only sets bits in a private note, of 40 bytes for each page.
- Once a page is private, its holes are reused, including those in the note.

## Using it
Add the package with `stet add PATH/TO/THIS/FOLDER local/forkheap`, and then:

```stet
import local/forkheap { Heap }

fn main() {
  var heap = Heap.new(pages_per_worker: 1000)
  parent = heap.first_worker()
  theme = heap.allocate(parent, 100, :read_mostly)
  draft = heap.allocate(parent, 100, :read_mostly)
  views = heap.allocate(parent, 8, :busy)
  heap.write(parent, theme, 0, "<html>")

  worker = heap.fork(parent)
  heap.free(worker, draft)  // This copies nothing.
  heap.write(worker, views, 0, [1], label: "count a view")  // This copies one page.
  Console.print("{heap.report(worker)}")
}
```
```text
1 private page, 1 shared, 40 bytes of notes
  busy page 1 was copied by a write of 1 byte at 0x1000 (count a view)
```

| Call | What it does |
|-|-|
| `Heap.new(pages_per_worker)` | Makes a heap with one worker, which `first_worker()` returns. |
| `fork(worker)`, `exit(worker)` | Clones a worker, or ends one. |
| `allocate(worker, size, usage)` | Returns a `Block` of zeros. The usage is `:read_mostly` or `:busy`. |
| `free(worker, block)` | Frees a block in that worker alone. |
| `write(worker, block, offset, bytes, label)` | Writes into a block. The label is optional, and is for the report. |
| `read(worker, block)`, `read_into(worker, block, offset, edit buffer)` | Returns all of a block's bytes, or fills a buffer with some of them. |
| `report(worker)` | Lists the worker's private pages, and the write that caused each copy. |
| `take_copies(worker)` | Returns the copies that its report would list, oldest first, and empties that list. The list has no limit, so call this now and then for a long-lived worker. |
| `pages_in_use()` | Counts the real pages of all the workers together. |

A call fails with `:out_of_room`, `:no_such_worker`, `:no_such_block` or `:out_of_bounds`. NOTES.md has the finer rules.

When a report, a copy or a cause is printed, each control character of a label (codes 0 to 31, and 127) shows as one space, and every other character as it was given. The label in the report's data isn't changed.

A new block goes in the first of these places that fits:
1. A hole on a private page whose blocks all have the same usage as it.
2. Unused pages.
3. A hole on another private page, trying first those that are already `:mixed`, with blocks of both usages.
4. A hole on a shared page, which is copied.

## What to watch for
- A Block and a Worker are only numbers. A second free can free a later block at the same address, and a Worker is only meant for its own heap.
- A parent that allocates and keeps a small block after each fork takes a new page each time, so 1,000 blocks of 32 bytes take 1,000 pages. Allocating them before the forks avoids that.
- A block can be refused though enough bytes are free across the boundary between two pages.
- The heap has no total limit. If the machine runs out of real memory, the program stops, and doesn't get `:out_of_room`.

## The demo and the benchmark
`stet build demo/main.stet -o tmp/demo && tmp/demo` runs a blogging platform with 5.4 MB of themes and 48 workers. Together they take 5.6 MB of pages. When the demo imitates an ordinary allocator, they take 56.3 MB.

`stet build bench/main.stet -o tmp/bench && tmp/bench` times 64 workers on 1 GiB of small blocks, and needs 1.6 GB. On a small cloud machine, a free and an allocation together take about 200 ns, and a fork takes 2 ms. Beside its pages and notes, a new worker costs about 10 bytes for each page up to the last one that it holds, for its page table and indexes. With their hash tables, a note takes up to 80 bytes, and a gap between its pages up to 112.

## What's proved
These hold after any series of calls, for any number of workers and pages. They're numbered like the rules in NOTES.md. The claims are in forkheap.stet and report.stet, and specs/ defines their words.

1. Whatever one worker does, `read` and `read_into` give every other worker the same bytes as before, and refuse the same blocks. A clone reads just what its parent does. No shared page is ever written. A worker that has exited is refused from then on.
2. `free` never copies a page, writes to one or raises the number in use. `fork` never copies one, or changes that number. `pages_in_use` counts each real page that a worker holds, once.
3. If a block would fit among the worker's blocks on any page that it alone holds, `allocate` succeeds and copies nothing. The same goes for a long enough run of unused pages. If it would only fit on a shared page, it still succeeds. If it would fit on a private page where everything has its usage, it goes on a page that was already private.
4. A worker's blocks never overlap. A new one reads as zeros, and a write changes just the bytes that it's given. An allocation, a write or a free leaves the worker's other blocks as they were. A freed block is refused, until a later one matches it.
5. If a new block would fit on unused pages, it isn't put on a page where the worker has a block that was allocated for the other usage.
6. A report lists each page that the worker alone holds, once and in order, and no other, and counts those that it shares. A write adds one copy to its list for each shared page that it lands on, and each names that write. An allocation that copies a page adds one too. Apart from `take_copies`, nothing else changes the list, and a clone's starts empty.
7. A refused call changes nothing, except that a refused `allocate` may correct the worker's indexes of holes, which still cover every hole. No other call is refused unless its worker isn't running, it has no such block, or the bytes go past the block's end, and it gives the first of those problems that applies. `allocate` only refuses a running worker with `:out_of_room`.
8. `take_copies` returns just the copies that `report` would list, in that order, and leaves none. No other call drops or reorders a running worker's copies. So what's been taken, followed by what's listed, is each copy that the worker has made, once and in order.
9. Apart from that worker's list, the heap is exactly the same after `take_copies` as before.
10. A printed report has one line for its totals and one for each copy, and no control character but the line feeds between them. A printed copy or cause has no control character at all.

Between calls, a worker only has notes for pages that it still shares, and only holds pages that it has a block on.

## What's checked as it runs
The proofs are about calls that return or are refused. That no call panics or loops forever is only tested. Indexes and sums that aren't proved safe are checked as they run, and so are a few of the helpers' assumptions, such as that a clone's address space starts empty.

## What's only tested
Random runs are compared, after every step, with a slow and plain version of the heap (tests/plain.tests). Most have up to 12 pages. Others start from a full heap of 300, or have blocks and gaps of about 255 pages. Beside the rules above, that covers:
- Which of the places that fit is chosen, where rules 3 and 5 leave a choice.
- Each report's `note_bytes`.

The memory that a new clone's books take is measured after random frees in its parent. That the heap lets go of a taken list's memory is measured too, over a million copies. The printed report's wording is tested by examples, and what each character of a label prints as by random labels. test/importer.sh uses the package from another one.
