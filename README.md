# forkheap
An allocator that keeps its own writes off pages shared with a parent process, so that many cloned workers stay nearly free. A `Heap` simulates the workers and their copy-on-write pages of 4,096 bytes, and reports what each worker costs.

- Read-mostly and busy blocks go on separate pages.
- Freeing an inherited block only sets bits in a private note, of 40 bytes for each page.
- Once a page is private, its holes are reused, including those in the note.

## Using it
Add the package with `stet add PATH/TO/THIS/FOLDER local/forkheap`, and then:

```stet
import local/forkheap { Heap }

fn main() {
  var heap = Heap.new(pages_per_worker: 1000)
  parent = heap.first_worker()
  theme = heap.allocate(parent, 100, :read_mostly)
  draft = heap.allocate(parent, 100, :read_mostly)
  views = heap.allocate(parent, 8, :busy)
  heap.write(parent, theme, 0, "<html>")

  worker = heap.fork(parent)
  heap.free(worker, draft)  // This copies nothing.
  heap.write(worker, views, 0, [1], label: "count a view")  // This copies one page.
  Console.print("{heap.report(worker)}")
}
```
```text
1 private page, 1 shared, 40 bytes of notes
  busy page 1 was copied by a write of 1 byte at 0x1000 (count a view)
```

| Call | What it does |
|-|-|
| `Heap.new(pages_per_worker)` | Makes a heap with one worker, which `first_worker()` returns. |
| `fork(worker)`, `exit(worker)` | Clones a worker, or ends one. |
| `allocate(worker, size, usage)` | Returns a `Block` of zeros. The usage is `:read_mostly` or `:busy`. |
| `free(worker, block)` | Frees a block in that worker alone. |
| `write(worker, block, offset, bytes, label)` | Writes into a block. The label is optional, and is for the report. |
| `read(worker, block)`, `read_into(worker, block, offset, edit buffer)` | Returns all of a block's bytes, or fills a buffer with some of them. |
| `report(worker)` | Lists the worker's private pages, and the write that caused each copy. |
| `pages_in_use()` | Counts the real pages of all the workers together. |

A call fails with `:out_of_room`, `:no_such_worker`, `:no_such_block` or `:out_of_bounds`. NOTES.md has the finer rules.

A new block goes in the first of these places that fits:
1. A hole on a private page for the same usage.
2. Unused pages.
3. A hole on a private page for the other usage.
4. A hole on a shared page, which is copied.

## The demo and the benchmark
`stet build demo/main.stet -o tmp/demo && tmp/demo` runs a blogging platform with 5.4 MB of themes and 48 workers. Together they take 5.6 MB of pages. When the demo imitates an ordinary allocator, they take 56.3 MB.

`stet build bench/main.stet -o tmp/bench && tmp/bench` times 64 workers on 1 GiB of small blocks, and needs 1.6 GB. On a small cloud machine, a free and an allocation together take about 200 ns, and a fork takes 2 ms. Beside its pages and notes, a worker costs about 10 bytes for each page that it can see, for its page table and indexes.

## What's proved
These are about what a call can't do. That each call does its job is only tested.
- No `allocate`, `free`, `write` or `exit` changes a byte on another worker's pages. A `fork` changes no byte on any worker's pages, and the clone's pages have its parent's bytes.
- `free` never copies a page, writes to one or raises the number in use. `fork` never copies one.
- An allocation copies a page only after searches for a private hole, for both usages, have found none. That a search finds a hole whenever there is one is only tested.
- A refused `fork`, `exit`, `free` or `write` changes nothing. A refused `allocate` changes no page.

That a shared page is copied before it's written is checked on every write, and the first proof relies on that check. Indexes and sums that aren't proved safe are checked as they run too.

## What's only tested
Random runs are compared, after every step, with a slow and plain version of the heap (tests/plain.tests). That covers where each block goes, that blocks don't overlap and keep their bytes, that one worker's free leaves the block usable in the others, which calls are refused, and the pages and copies in each report. The size of the notes and the printed report are tested by examples.
