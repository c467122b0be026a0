# Notes

## Open questions about the spec
- Does a package that imports this one count as a program that never trims? I took it that it doesn't,
  since its own importers might trim. Released on its own with `must only panic explicitly`, it can't
  prove an object's size past a write to the heap, as it could before trimming. A test in every
  `allocate` would mend that, except for roots after a collection, but README.md's first example then
  ran 6% to 22% more instructions, where a tenth is allowed.

## Rules that must always hold
1. An object that I can still reach is never freed or changed by a collection, and is never moved by
   an ordinary one.
2. After a collection, every byte outside the objects that I can reach is free.
3. No two free stretches touch, so a gap is never too broken up for an object that would fit in it.
4. A dead object is never read.
5. The collector switches to the bitmap only when the workspace fills.
6. I get the identical free list whether or not it switched.
7. A new object never overlaps one that's in use, and is refused only if no free stretch can hold it.
8. An Object from one heap never reads, changes or keeps alive anything in another. The chance that
   one such use gets through is below one in 10^15.
9. Chance decides no address, report or free list, so if I give each heap only its own Objects, I get
   the same answers on every run.
10. Compacting and making room change only addresses. From my roots I reach the same objects, with the
    same data and the same links, as after an ordinary collection.
11. After I make room for a size, an object of that size is refused only if all the free bytes
    together are too few.
12. Compacting and making room each count as one collection, and the rules above on collections, free
    stretches and dead objects hold for them too.
13. Trimming keeps an object's address, its links, and the data that I asked to keep.
14. After the next collection, a trimmed object takes no more room than one that was allocated at that
    size.
15. A program that never trims builds as it did before trimming, and is about as fast.
16. No trim takes longer because the heap is larger, or because I've trimmed more.
17. Unless it switches, a collection's time depends on its survivors, and not on dead objects, trimmed
    or not.

## Other rules
- The workspace is sized in stretches, and has filled when it holds that many and a split needs one
  more. That may happen partway through marking, even if the survivors turn out to be all neighbors.
  The collector doesn't switch back.
- Only the stretches have a fixed workspace. The marking stack, the bitmap and the finished free list
  take what they need, outside the heap.
- Padding is part of its object, so none of it is free while the object is reachable.
- A collection's prefetch counts as a read, so it prefetches only survivors. The allocator does
  prefetch the free bytes that it's about to overwrite.
- A heap that the system has no memory for may end the program.
- An object has fewer than 2^32 references and fewer than 2^32 bytes of data, which is what its
  header can hold.
- A new object goes in the stretch that the last one came from if it fits, and otherwise in the next
  that's large enough, going up and then around. After a collection that starts from the lowest.
- Whether the workspace fills is decided by one order of marking. It takes the roots as they're
  given, follows 16 references at a time, and goes on with the nearest of their objects. That needs
  little workspace where it leads through the survivors roughly in order of address. Any other order
  is used only where it can't change the report.
- Neither compacting nor making room may need a second heap or a copy of the survivors' data. Unless
  the collection switches, their time and memory depend on the survivors and not on the heap's size.
  When nothing has to move, making room costs about what collecting does.
- The newest object is one that no successful allocation and no collection has followed. When it's
  trimmed, its spare bytes are free at once, as part of the stretch that it came from, and allocation
  goes on as if the smaller size had got that address. Any other object's are free only after the
  next collection.
- Trimming expires nothing. Every Object for a trimmed object has the new size, whenever I got it,
  and they're all still equal.
- A program never trims if it has no call of `trim`. One that has a call that never runs pays a
  little for it, which is 18% more instructions in README.md's first example.
- A trim's time doesn't grow with the free list either.
