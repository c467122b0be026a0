# Notes

## Rules that must always hold
Here "a collection" includes the one that compacting or making room counts as.

1. An object that I can still reach is never freed or changed by a collection. Only compacting and
   making room move it, and they change only addresses, so from my roots I reach the same objects,
   with the same data and the same links.
2. After a collection, every byte outside the objects that I can reach is free, and a trimmed object
   takes no more room than one that was allocated at that size.
3. No two free stretches touch, so a gap is never too broken up for an object that would fit in it.
4. A dead object is never read. A collection's prefetch counts as a read.
5. The collector switches to the bitmap only when the workspace fills, and I get the identical free
   list whether or not it switched.
6. A new object never overlaps one that's in use, and is refused only if no free stretch can hold it.
   After I make room for its size, it's refused only if all the free bytes together are too few.
7. An Object from one heap never reads, changes or keeps alive anything in another. The chance that
   one such use gets through is below one in 10^15.
8. Chance decides no address, report or free list, so if I give each heap only its own Objects, I get
   the same answers on every run.
9. Trimming keeps an object's address, its links, and the data that I asked to keep.
10. A program that has no call of `trim` is built without trimming. So trimming costs it no more than
    a tenth in speed, and no call makes its proofs forget an object's size.
11. No trim takes longer because the heap or its free list is larger, or because I've trimmed more.
12. Unless it switches, a collection's time and memory depend on its survivors, and not on the heap's
    size or on dead objects, trimmed or not.
13. Neither compacting nor making room needs a second heap or a copy of the survivors' data.

## Other rules
- The workspace has filled when it holds as many stretches as it may, and a split needs one more.
  The collector doesn't switch back.
- Whether the workspace fills is decided by one order of marking. It takes the roots as they're
  given, follows 16 references at a time, and goes on with the nearest of their objects. That needs
  little workspace where it leads through the survivors roughly in order of address. Any other order
  is used only where it can't change the report.
- Only the stretches have a fixed workspace. The marking stack, the bitmap and the finished free list
  take what they need, outside the heap.
- A new object goes in the stretch that the last one came from if it fits, and otherwise in the next
  that's large enough, going up and then around. After a collection that starts from the lowest.
- The bytes that are trimmed off the newest object rejoin the stretch that it came from, and
  allocation goes on as if the smaller size had got that address.
- The allocator may prefetch the free bytes that it's about to overwrite, though a dead object was
  there.
