# Notes

## Open question
Does rule 16 cover a program that says `must not panic` or `must terminate`? It's taken to be about which calls a program makes. Those two lines ask for proofs of the package that it has never had, so such a program doesn't release. One that says `must only panic explicitly` or `must be proved` does.

## Rules that must always hold
1. Nothing that one worker does changes another's bytes.
2. Freeing an inherited block never copies a page.
3. A fitting hole on a private page is always chosen before a shared page is disturbed.
4. A block keeps its bytes until it's freed or a resize gives them up, and never overlaps another of that worker's blocks.
5. While the worker has an unused page, a new block never goes on a page with one of its blocks of the other usage.
6. A worker's report lists exactly its private pages, and for each copy that hasn't been taken, the call that caused it.
7. A call that's refused changes nothing.
8. Everything that's been taken from a running worker, followed by what its report lists now, is every copy that it has made, once each and in order.
9. Taking a worker's copies changes nothing but that worker's list.
10. A printed report has one line for its totals and one for each copy that it lists, whatever the labels are.
11. A resize keeps the block's bytes up to the smaller size, adds only zeros, and changes no other block, nor any block of another worker's.
12. Shrinking never moves a block, copies a page or raises the number of pages in use.
13. A resize copies at most one page, and none if the resized block would fit in a hole on a private page.
14. While a worker has an unused page, no new or moved block goes on a page that was already kept. A page is kept, for a worker, while it's the last page of one of that worker's blocks that's larger than a page.
15. No allocation or resize is refused just because the hole that it needs is on a kept page.
16. This package never keeps a program that imports it from being released, whichever calls it makes. So no `pub` function has a `proved require`, which each importer would have to prove again, with all the claims that it rests on.
17. No size, offset or address that a caller can pass stops the program, unless real memory runs out. The call succeeds, or is refused and changes nothing.

## Other rules
- A block's address is a multiple of 16, and it takes its size rounded up to 16. An empty block takes 16.
- A block of up to a page never crosses pages, so holes on two neighboring pages don't count as one.
- A larger block needs a run of unused pages, and starts at the first.
- A hole on a private page with blocks of the other usage comes after an unused page, and before a kept or shared page.
- A hole on a kept page comes after those on all other private pages if it's private, and after every other place if it's shared. Among kept pages, usage doesn't count.
- A worker never copies a shared page to spare a kept one, even for a small block that could have grown where it is.
- Every hole on a kept page counts as kept, even one with another block between it and the large one.
- A hole on a shared page is used only when the worker has no unused page.
- Among private holes or unused pages, the lowest address that fits is chosen. Among shared pages, it's the one with the longest hole, trying those for the same usage first, then mixed ones, then those for the other usage, and then kept ones.
- A page has the usage of the blocks that the worker now has on it, and is mixed while it has both kinds. A copy is reported with the usage that the page had just before.
- Once a worker has freed everything on a page, it lets go of it, even if it's shared, and the page is unused again.
- A page is private when no other worker holds it. So a fork makes all of the parent's pages shared, and the last holder of a page gets it without a copy.
- A write copies a shared page even if its bytes are the ones that were there. An empty write copies nothing.
- A resize's added bytes count as landing on a shared page even if they fit in the block's rounded-up size, or were zeros already.
- Growing also zeroes the rest of the block's rounded-up size. Shrinking writes nothing, so a Block that still matches can read what was cut off, up to that size.
- A block that moves is placed as a new one, so rules 5 and 14 cover it. The room that it's about to leave doesn't count as a hole, for rule 13 or for `:out_of_room`.
- A block that stays may grow on a mixed or kept page, even if the worker has an unused one.
- A Block and a Worker are plain numbers, with no serial number or heap id.
- A Block is accepted if the worker has a block at that address, of the same size when rounded up. So, as with a pointer, a freed Block reaches a later one that matches it.
- A Worker from another heap is refused only if this heap has no running worker with the same numbers.
- A worker's list of copies starts empty, and has no limit. The heap lets go of its memory when it's taken, or when the worker exits.
- Only each worker's addresses are limited, and the heap has no total limit. A block takes its real memory as soon as it's allocated.
- The bookkeeping is outside the simulated pages, so it isn't counted among a worker's private pages.
- `note_bytes` counts the notes themselves, and not the hash table that finds them. A resize only adds a note where it gives up part of a shared page. The new length of a large block whose first page is shared is bookkeeping, and isn't counted.
