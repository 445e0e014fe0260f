# Notes
README.md explains the words that these rules use.

## Rules that must always hold
1. Nothing that one worker does changes another's blocks or bytes.
2. Freeing an inherited block never copies a page.
3. A fitting hole on a private page is always chosen before a shared page is disturbed. So a resize copies nothing if the resized block would fit in such a hole.
4. A block never overlaps another of that worker's blocks, and keeps its bytes until it's freed or a resize gives them up. A resize keeps them up to the smaller size, adds only zeros, and changes no other block.
5. While a worker has an unused page, no new or moved block goes on a page that was already kept, or on one with a block of that worker's that has the other usage.
6. A worker's report lists exactly its private pages. The copies that have been taken from a running worker, followed by those that its report lists now, are all that it has made, once each and in order, and each names the call that caused it.
7. A call either succeeds, or is refused and changes nothing. No size, offset or address that a caller can pass stops the program, unless real memory runs out.
8. Taking a worker's copies changes nothing but that worker's list.
9. A printed report has one line for its totals and one for each copy that it lists, whatever the labels are.
10. A resize copies at most one page. Shrinking copies none, and never moves a block or raises the number of pages in use.
11. No allocation or resize is refused just because the hole that it needs is on a kept page.
12. This package never keeps a program that imports it from being released, whichever calls it makes. So no `pub` function has a `proved require`, which each importer would have to prove again, with all the claims that it rests on.

## Other rules
- A block's address is a multiple of 16, and it takes its size rounded up to 16. An empty block takes 16.
- A block of up to a page never crosses pages. A larger one needs a run of unused pages, and starts at the first.
- Among private holes or unused pages that are equally good, the lowest address that fits is chosen. Among shared pages, it's the one with the longest hole. Of those that aren't kept, the pages for the same usage are tried first, then mixed ones, and then those for the other usage.
- A page has the usage of the blocks that the worker now has on it. A copy is reported with the usage that the page had just before.
- A write copies a shared page even if its bytes are the ones that were there. An empty write copies nothing.
- A resize's added bytes count as landing on a shared page even if they fit in the block's rounded-up size, or were zeros already.
- Growing also zeroes the rest of the block's rounded-up size. Shrinking leaves the bytes that it cuts off, so a Block that still matches can read them, up to that size.
- The room that a moving block is about to leave doesn't count as a hole for it, even in rule 3.
- A Block matches if the worker has a block at that address, of the same size when rounded up.
- A Worker from another heap is refused only if this heap has no running worker with the same numbers.
- A block takes its real memory as soon as it's allocated.
- The heap lets go of the memory of a worker's list of copies when the list is taken, or when the worker exits.
- The bookkeeping is outside the simulated pages, so it isn't counted among a worker's private pages. `note_bytes` counts just the notes, and not the hash table that finds them, or the new length of a large block whose first page is shared. A resize only adds a note where it gives up part of a shared page.
