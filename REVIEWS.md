# Reviews

## 2027-01-09: independent review
All of this was tried from a program that imports the package, in an optimized build.

- 41,520 collections of random graphs of up to 260,000 objects, with workspaces from one stretch up, gave the free list and the count that a plain model does. Four in five switched to the bitmap. `stet test --for 2m` found nothing either.
- The README's example, an object with 2^32 - 1 bytes of data, one with 100 million references, a 16 GiB heap and a workspace of 10 million stretches all work.
- I timed allocation in a fragmented heap, and tried each gap that README.md and NOTES.md name. I found no fair call that panics, and no collection that doesn't end.

### Bugs
1. **Allocating in a fragmented heap can take a thousand times too long.** Leave a million holes of 960 bytes in a 1 GB heap. Then make a million objects of the yield analysis's sizes, and store each that's refused as three smaller ones. That should take well under a second, and it took 18 s, or 1.7 ms for each refusal. It needs no refusal, either: with 5,000 holes of different sizes below a million small ones, filling those from the largest down took 4.6 s.
2. **NOTES.md promises too much of the marking order.** It says that a list, a tree or an array whose objects were allocated together needs little workspace. With no garbage at all, so that one stretch is left, the default workspace was filled by a search tree of 400,000 random keys, and by a list of a million cells whose records have 8 to 207 bytes of data and a part each. The free lists were right. The list took 87 ms, against 83 ms for one with equal records, which didn't switch.

### For the owner to decide
- **An Object from another heap corrupts this one without warning.** Allocate `x` with 32 bytes of data in one heap, and two objects of 8 bytes in another, `b`. Then `b.is_usable(x)` is true, and `b.bytes(x).fill(0)` wipes the second object's data and its header, so the next collection frees half of it. A program that moves to a larger heap, or makes one for each wafer, could easily do this.
- **A workspace can fill though the survivors are all neighbors,** as in bug 2. SPEC.md has the switch for survivors that are scattered.
- **A heap that's larger than the machine's memory ends the program** in `ObjectHeap.new`, however little of it would be used. That was 64 GiB on a machine with 24.
