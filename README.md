# forkheap
forkheap is a memory allocator for a program that loads its data once and then clones many workers. The workers share memory until one of them writes to it. An ordinary allocator spoils that sharing just by updating its own lists. This one keeps its writes off the shared memory, so that the workers stay nearly free, and it reports what each one costs.

The workers and their memory are simulated. A `Heap` is an ordinary value in your program, which starts no process or thread, and each call says which worker makes it.

## The words it uses
- A *worker* stands for a process, and has its own addresses. To *fork* a worker is to make a *clone* of it, and the original is then the clone's *parent*.
- A *block* is some bytes that a worker has allocated. A clone *inherits* all of its parent's blocks, and from then on neither sees the other's changes.
- A block's *usage* is `:read_mostly` if it will seldom be written after a fork, and otherwise `:busy`.
- A *page* is 4,096 bytes of a worker's addresses. A worker holds a page while it has a block there, and otherwise the page is *unused*. A page is *mixed* while the worker has blocks of both usages on it.
- A page is *shared* while another worker holds the same real memory, and otherwise it's *private*. A fork makes all of the parent's pages shared, and a page becomes private again when only one worker is left with it.
- To *copy* a page is to give a worker a private duplicate of a shared one, which has to happen before it can write there. Moving a block to unused pages isn't a copy, though it takes as much memory as the block.
- A *hole* is free room within one page that the worker holds.
- A *note* is a worker's own record of what it has freed on one shared page, and takes 40 bytes.
- A page is *kept*, for a worker, while it's the last page of one of that worker's blocks that's larger than a page. The rest of it is left for that block to grow into.

The heap saves memory in four ways:
- It puts read-mostly and busy blocks on separate pages, unless the worker has no unused page.
- It frees an inherited block by making a note, and doesn't copy its page.
- It reuses a page's holes once the page is private, including those that were in its note.
- It copies at most one page to resize an inherited block where it is, and the rest stay shared.

## Getting started
Make a project, and add this package to it:
```sh
stet new blog tool empty
cd blog
stet add PATH/TO/THIS/FOLDER local/forkheap
```

Put this program in src/main.stet:
```stet
import local/forkheap { Heap }

fn main() {
  var heap = Heap.new(pages_per_worker: 1000)
  parent = heap.first_worker()
  theme = heap.allocate(parent, 100, :read_mostly)
  draft = heap.allocate(parent, 100, :read_mostly)
  views = heap.allocate(parent, 8, :busy)
  heap.write(parent, theme, 0, "<html>")

  worker = heap.fork(parent)
  heap.free(worker, draft)  // This copies nothing.
  heap.write(worker, views, 0, [1], label: "count a view")  // This copies one page.
  Console.print("{heap.report(worker)}")
}
```

Then `stet run` prints what the worker costs, and which write was to blame:
```text
1 private page, 1 shared, 40 bytes of notes
  busy page 1 was copied by a write of 1 byte at 0x1000 (count a view)
```

For a larger example, run `stet build demo/main.stet -o tmp/demo && tmp/demo` in this package's folder. It's a blogging platform with 5.4 MB of themes and 48 workers, which together take 5.6 MB of pages. When the demo imitates an ordinary allocator, they take 56.3 MB.

## The calls
| Call | What it does |
|-|-|
| `Heap.new(pages_per_worker)` | Makes a heap with one worker, which `first_worker()` returns. Each worker's addresses cover that many pages. |
| `fork(worker)`, `exit(worker)` | Clones a worker, or ends one. |
| `allocate(worker, size, usage)` | Returns a `Block` of zeros. The usage is `:read_mostly` or `:busy`. |
| `free(worker, block)` | Frees a block in that worker alone. |
| `resize(worker, block, size, label)` | Changes a block's size in that worker alone, and returns the `Block` to use from then on. Added bytes are zeros. The label is optional, and is for the report. |
| `write(worker, block, offset, bytes, label)` | Writes into a block. The label is optional, and is for the report. |
| `read(worker, block)`, `read_into(worker, block, offset, edit buffer)` | Returns all of a block's bytes, or fills a buffer with some of them. |
| `report(worker)` | Lists the worker's private pages, and the write, allocation or resize that caused each copy. |
| `take_copies(worker)` | Returns the copies that its report would list, oldest first, and empties that list. The list has no limit, so call this now and then for a long-lived worker. |
| `pages_in_use()` | Counts the real pages of all the workers together. |

A call fails with `:out_of_room`, `:no_such_worker`, `:no_such_block` or `:out_of_bounds`, and then changes nothing. NOTES.md has the finer rules.

Sizes, offsets and addresses are `Size`s, from 0 to 2^56, and any of those is safe to pass. An `Int` outside that range stops your own code as it's converted, so check one from outside with `Size.of`. `PageCount.of` does that for `pages_per_worker`, which goes up to 2^44.

When a report, a copy or a cause is printed, each control character of a label (codes 0 to 31, and 127) shows as one space, and every other character as it was given. The label in the report's data isn't changed.

## Where a new block goes
A new block goes in the first of these places that fits:
1. A hole on a private page that isn't kept, and whose blocks all have the same usage as it.
2. Unused pages.
3. A hole on another private page that isn't kept, trying first those that are already mixed.
4. A hole on a private page that's kept, whatever its usage.
5. A hole on a shared page that isn't kept. The page is copied.
6. A hole on a shared page that's kept, whatever its usage. The page is copied.

The fourth comes before the fifth because no page is ever copied to place a block while a private one has room for it.

Whether a page is kept goes by the blocks that the worker has now, whether it allocated, inherited or resized them. Keeping pages can cost up to one more page for each large block.

## How a block is resized
A block keeps its usage, and its bytes up to the smaller size. Its old size is the one in the `Block` that you pass, which is accepted afterward only if it still matches.

A block that shrinks, or keeps its size, stays at its address. That writes nothing, and the room that it gives up is freed.

A block that grows has room where it is if it would overlap no other block, stay within the worker's addresses, lie on one page or start at the start of one, and reach no further page that's in use. The first of these that applies decides where it goes:
1. It stays if it has room, and either no added byte lands on a shared page or the new size is larger than a page. A shared page that added bytes land on is copied.
2. It moves to where a new block would go, if that copies no page, even if it's on a kept one.
3. It stays if it has room, and its page is copied.
4. It moves to where a new block would go, on a shared page, which is copied.

A copy's cause is then `:resize(Resize { from, to, label })`, with the `Block` that was passed and the one that was returned:
```text
read-mostly page 2 was copied by a resize to 13,000 bytes at 0x0 (add a theme)
```

A large block can still be forced to move in two ways:
- It outgrows its last page, and a further page that it needs is in use, or past the worker's addresses. Only the last page is kept, and the one after it often goes to the very next block. So an index of 1,000,000 bytes can count on growing by 3,520, and one that fills its last page can't count on any room.
- It grows into a block that was put on its last page while the worker had no unused page. That block stays there even once pages are unused again, and may grow there itself.

## What to watch for
- A resize that moves a block needs room for both the old block and the new one, and fails with `:out_of_room` without it.
- Moving an inherited block makes all of its bytes private, though the report lists no copy for the pages that it moves to.
- A `Block` and a `Worker` are only numbers. A second free can free a later block at the same address, and a `Worker` is only meant for its own heap.
- A parent that allocates and keeps a small block after each fork takes a new page each time, so 1,000 blocks of 32 bytes take 1,000 pages. Allocating them before the forks avoids that.
- A block can be refused though enough bytes are free across the boundary between two pages.
- Freed pages keep their real memory, for any worker's later blocks. After you allocate 1 GiB and free it, `pages_in_use()` is 0, but the program still holds that 1 GiB. It's only given back when the whole `Heap` is dropped, and not when its workers exit.
- Large blocks that grow in turns are slow, since each is in another's way and keeps moving. Growing 50 blocks to 10 MB each, by 1,000 bytes at a time, takes about 25 s and moves 59 GB. To avoid that, keep each block's length yourself, and give it room to spare. Doubling a block whenever it's full takes 0.5 s, with up to twice the memory, and allocating the final sizes at the start takes 0.2 s.
- The heap has no total limit. If the machine runs out of real memory, the program stops, and doesn't get `:out_of_room`.
- A program that says `must not panic` or `must terminate` can't be released with this package, which doesn't prove either.

## What it costs
These figures are from a small cloud machine. Unless they say otherwise, they're for 64 workers that share 1 GiB of small blocks.

### Time
A free and an allocation together take about 200 ns. Kept pages have their own index, so a search never steps over them. Among 10,000 of them, allocating and freeing a block a million times takes about 0.4 s.

A resize that stays where it is takes time by the bytes that it adds or gives up. Growing one block to 10 MB in 100,000 steps, and then once in each of 48 workers, takes about 15 ms. That block never has to move, unlike those that grow in turns.

A fork takes 2 ms. A fork and an exit take time by the number of pages up to the last one that the worker holds, and not by the number of blocks or holes.
- An idle clone helps. When an exit leaves one worker alone with a page, that page becomes private, and the next fork has to share it again. If you fork one worker at a time from 16,384 pages with holes, each fork and exit take about 1.1 ms together. That's 0.15 ms if you fork one more clone once the parent has loaded, and leave it idle. The price is that the parent's own writes then copy pages, and what it frees stays in use.
- One block at a high address counts for all the pages below it, even unused ones. A parent that allocates 1 GiB of scratch and then 100 bytes, and frees the scratch, holds one page, but a fork and an exit take 2 ms. So allocate your long-lived blocks first.

### Memory
Beside its pages and notes, a new worker costs about 10 bytes for each page up to the last one that it holds, for its page table and indexes. With their hash tables, a note takes up to 80 bytes, and a gap between the worker's pages takes up to 112. A large block that's been resized takes one more entry in a hash table, while its first page is shared.

## What's proved
Stet's prover has shown that these hold after any series of calls, for any number of workers and pages. They're numbered like the first eleven rules in NOTES.md.

1. Whatever one worker does, `read` and `read_into` give every other worker the same bytes as before, and refuse the same blocks. A new clone reads just what its parent does. No shared page is ever written. A worker that has exited is refused from then on.
2. `free` never copies a page, writes to one or raises the number in use. `fork` never copies one, or changes that number. `pages_in_use` counts each real page that a worker holds, once.
3. If a new block would fit in a hole on a private page, or on a run of unused pages, `allocate` succeeds and copies nothing. It takes no unused page if it would fit on a private one that isn't kept, and whose blocks all have its usage. A resize copies nothing if the new size would fit in a hole on a private page.
4. A worker's blocks never overlap. A new one reads as zeros, and a write changes just the bytes that it's given. An allocation, a write or a free leaves the worker's other blocks as they were. A freed block is refused, until a later one matches it.

   A resized block keeps its usage and its bytes up to the smaller size, and the rest read as zeros. After a resize, the worker's other blocks are as they were, and it has none besides those and the resized one.
5. If a new block would fit on unused pages, it isn't put on a page where the worker has a block that was allocated for the other usage.

   A new or moved block only goes on a page that was already kept if the worker has no unused page, and the block fits no hole on a page that isn't kept. The one exception is that a private kept page comes before any shared page.
6. A report lists each of the worker's private pages, once and in order, and no other, and counts its shared ones. A write adds one copy to the worker's list for each shared page that it lands on, and each names that write. An allocation or a resize that copies a page adds one too. Apart from `take_copies`, nothing else changes the list, and a clone's starts empty.

   `take_copies` returns just the copies that `report` would list, in that order, and leaves none. No other call drops or reorders a running worker's copies. So what's been taken, followed by what's listed, is each copy that the worker has made, once and in order.
7. A refused call changes no block, byte, page or report. A call is refused only for the first of these that applies: its worker isn't running, the worker has no such block, the bytes go past the block's end, or `allocate` or `resize` has no room. A resize has room if the block can grow where it is, or if a new block of that size would fit while the old one is still there.
8. After `take_copies`, the heap is exactly the same as before, apart from that worker's list.
9. A printed report has one line for its totals and one for each copy, and no control character but the line feeds between them. A printed copy or cause has none at all. That only covers codes 0 to 31, and 127, so a label can still print Unicode's other line breaks, such as U+2028.
10. A resize copies at most one page, and the copy names that resize. A block with room to grow where it is stays there, if the new size is larger than a page or its page is private. Shrinking is never refused for room. It doesn't move the block, copy or change a page, or raise the number in use.
11. An allocation or a resize isn't refused for room if a block of that size would fit in a hole on any of the worker's pages, kept or not.

Between calls, a worker only has notes for pages that it still shares, and only holds pages that it has a block on.

## What's checked as it runs
The proofs are about calls that return or are refused. They don't rule out a call that panics or loops forever, which is only tested. Two steps that take a caller's unchecked numbers are proved not to panic: asking whether a block has room to grow, and checking a block and an offset, apart from that check's lookups in the heap's own tables. Indexes and sums that aren't proved safe are checked as they run, and so are a few of the helpers' assumptions, such as that a clone's address space starts empty.

## What's only tested
Random runs are compared, after every step, with a slow and plain version of the heap (tests/plain.tests). Most have up to 12 pages. Others start from a full heap of 300, or have blocks and gaps of about 255 pages. Beside the rules above, that covers:
- Which of the places that fit is chosen, where rules 3, 5 and 10 leave a choice.
- That a block that moves goes where a new one would, and so stays off pages for the other usage, as rule 5 asks.
- That a block that fills its last page grows without a copy.
- Each report's `note_bytes`.
- That each call refuses a size, an offset or an address that's far too large, with no panic, even in a heap of 2^44 pages.

The memory that a new clone's books take is measured after random frees in its parent. That the heap lets go of a taken list's memory is measured too, over a million copies. The printed report's wording is tested by examples, and what each character of a label prints as by random labels. test/benchmarks.sh times resizes of large blocks and allocations among kept pages in built programs, and compares forks and exits in heaps with many holes and with few.

test/importer.sh uses the package from another one. test/release.sh releases the example above and a program that makes every call, and checks that neither has to prove any of this package's claims. A program whose own claims rest on them does prove them again, which takes a minute or two. slow/release_with_claims.sh releases one.

## Running the benchmarks
Each file in bench/ is a program. To run one, build it as in `stet build bench/main.stet -o tmp/bench && tmp/bench`.

| File | What it times |
|-|-|
| main.stet | It times the calls of 64 workers on 1 GiB of small blocks, and needs 1.6 GB. |
| lone_worker.stet | It forks and ends one worker at a time, from a parent with many holes. |
| kept_pages.stet | It allocates and frees among 10,000 kept pages. |
| growing_index.stet | It resizes a large block that never has to move. |
| growing_in_turns.stet | It grows 50 blocks in turns, in each of the three ways that are described above. |

## A map of the files
Importers only see forkheap.stet, which has the `Heap`, its calls and their claims. These files are parts of the same module:

| File | What it does |
|-|-|
| report.stet | It has the reports, the calls that return them and their claims. |
| machine.stet | It has the `Machine` inside a `Heap`, each worker's bookkeeping, and forks and exits. |
| placement.stet | It chooses where a new block goes, and puts it there. |
| resizing.stet | It shrinks, grows and moves blocks. |
| freeing.stet | It frees blocks, and makes the notes. |
| access.stet | It finds blocks, and reads and writes their bytes. |
| sharing.stet | It copies pages, and updates the bookkeeping when a page becomes private. |
| extent.stet | It works out which pages a block covers, and which of their 16-byte *granules*. |
| specs/ | These define the words that the claims use, beginning with terms.stet. |
| proofs/ | These are the lemmas, and found/ has the proofs that took a long search. |

These modules lie beneath the `Heap`, and know nothing about it:

| File | What it does |
|-|-|
| memory.stet | It plays the operating system, with a page table for each worker. |
| frames.stet | It holds the real memory behind the pages, in *frames* of a page each. |
| layout.stet | It says where the blocks on one frame are. |
| internals/ | These are the bitmaps of granules, and the indexes of holes and unused pages. |

The `Heap`'s tests are in tests/, and each starts its heap with start.tests. The scripts in test/ check built programs and importers, and the one in slow/ is run by hand.
