# Notes

## Open questions about the spec
- **Is a hole for busy blocks ever "fitting" for a read-mostly one, or the other way round?** The spec asks both to keep the two apart and to reuse private holes. We keep them apart while the worker has an unused page, since taking one disturbs nothing shared. When it has none, a private hole of the other kind still comes before any shared page.
- **When is a hole on a shared page worth using?** Copying that page costs as much memory as an unused page does, and gives less room. So we only do it when the worker has no unused page left.
- **Does the allocator's bookkeeping live in the simulated pages?** We keep it outside them, so it isn't counted among a worker's private pages. The notes are reported separately, in bytes.

## Rules that must always hold
1. Nothing that one worker does changes another's bytes.
2. Freeing an inherited block never copies a page.
3. A fitting hole on a private page is always chosen before a shared page is disturbed.
4. A block keeps its bytes until it's freed, and never overlaps another of that worker's blocks.
5. Read-mostly and busy blocks get separate pages, for as long as the worker has an unused page.
6. A worker's report lists exactly its private pages, and for each copy the write that caused it.
7. A call that's refused changes nothing.
