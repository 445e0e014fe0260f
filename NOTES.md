# Notes

## Open questions about the spec
- **Is a hole for busy blocks ever "fitting" for a read-mostly one, or the other way round?** The spec asks both to keep the two apart and to reuse private holes. We keep them apart while the worker has an unused page, since taking one disturbs nothing shared. When it has none, a private hole of the other kind still comes before any shared page.
- **When is a hole on a shared page worth using?** Copying that page costs as much memory as an unused page does, and gives less room. So we only do it when the worker has no unused page left.
- **Does the allocator's bookkeeping live in the simulated pages?** We keep it outside them, so it isn't counted among a worker's private pages. The notes are reported separately, in bytes.
- **Should a stale Block, or another heap's Worker, be refused?** Both are only numbers, like a pointer and a process id. So a double free can free that worker's later block at the same address, and one heap's first worker is accepted by every heap. Refusing them would take a serial number for each block, and an id for each heap.
- **May a block use holes that cross pages?** We don't let it. So a shared page can be copied though two neighboring private pages have room across their boundary. And a heap of three pages with one block of 16 bytes refuses one of 8,193. Allowing it would pack tighter, but a write to a small block could then copy two pages.
- **Should a worker's list of copies have a limit?** We keep them all, since the spec asks for the cause of each. A parent that writes after each of a million forks gathers about 80 MB of them. The alternative is a call that takes the list and clears it.
- **Should the whole heap have a limit?** Only each worker's addresses do, and a block takes its real memory as soon as it's allocated. If the machine has too little, the program stops, and doesn't get `:out_of_room`. With a limit, a write that has to copy a page could be refused too.

## Rules that must always hold
1. Nothing that one worker does changes another's bytes.
2. Freeing an inherited block never copies a page.
3. A fitting hole on a private page is always chosen before a shared page is disturbed.
4. A block keeps its bytes until it's freed, and never overlaps another of that worker's blocks.
5. While the worker has an unused page, a new block never goes on a page with one of its blocks of the other usage.
6. A worker's report lists exactly its private pages, and for each copy the write that caused it.
7. A call that's refused changes nothing.

## Other rules
- A block's address is a multiple of 16, and it takes its size rounded up to 16. An empty block takes 16.
- A block of up to a page never crosses pages, so holes on two neighboring pages don't count as one.
- A larger block needs a run of unused pages, and starts at the first. The rest of its last page is a hole like any other.
- Among private holes or unused pages, the lowest address that fits is chosen. Among shared pages, it's the one with the longest hole, trying those for the same usage first, and then mixed ones.
- A page has the usage of the blocks that the worker now has on it, and is mixed while it has both kinds. A copy is reported with the usage that the page had just before.
- Once a worker has freed everything on a page, it lets go of it, even if it's shared, and the page is unused again.
- A page is private when no other worker holds it. So a fork makes all of the parent's pages shared, and the last holder of a page gets it without a copy.
- A write copies a shared page even if its bytes are the ones that were there. An empty write copies nothing.
- A Block is accepted if the worker has a block at that address, of the same size when rounded up. So, as with a pointer, a freed Block reaches a later one that matches it.
- A Worker from another heap is refused only if this heap has no running worker with the same numbers.
- A worker's list of copies starts empty, and grows until it exits.
- `note_bytes` counts the notes themselves, and not the hash table that finds them.
- A printed report shows a label as it was given, even if it has line breaks.
