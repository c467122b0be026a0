# Reviews

## 2027-01-09: after trimming was added
All of this was tried from a program that imports the package, and timed in an optimized build. I found no wrong answer, no lost data, and no correct call that panics.

- 102,000 random programs, in heaps of 0 bytes to 39 MiB, gave the addresses, data, links, free lists, survivors and moves that a new plain model does. They had 1.4 million collections, half of them compacting or making room and a tenth ending in the bitmap, 196 million trims and 224 million refusals.
- Two million survivors were collected and slid as roots, a list, a tree and an array, in five orders, with workspaces from one stretch to three million. No such call took over 1.5 s.
- Two objects with 2^32 - 1 bytes of data, one of them with 100 million references and then trimmed, were slid down by 8 bytes in a heap of 10 GiB.
- Each misuse that I tried panics, including a write to the bytes that were just trimmed off. An Object stays the same Map key after a trim, and heaps in four tasks work side by side.

### Bugs
Both are about time, and come from one run, which is the ticket's case 8 carried on until the heap is full. Allocate an object with one reference and 65,536 bytes of data, and trim it to 200, until one is refused. Then collect, with the first 1,000 as the roots. The last column is the same run with objects that are allocated at 200 bytes.

| Heap | Trims | Slowest trim | The collection | The collection, with nothing trimmed |
|-|-:|-:|-:|-:|
| 256 MiB | 1.2 million | 13 ms | 0.4 ms | 0.06 ms |
| 1 GiB | 5 million | 57 ms | 1.1 ms | 0.06 ms |
| 4 GiB | 20 million | 230 to 350 ms | 2 ms | 0.07 ms |
| 16 GiB | 80 million | 1.7 s | 60 ms | 0.06 ms |

1. **One trim can stall for over a second, and the larger the heap that's being filled, the longer.** The ticket and NOTES.md say that a trim's time doesn't grow with the heap, so the slowest trim should take about as long in each row. It grew in proportion. Trimming from 64 bytes to 24 took up to 1.3 s in a heap of just 4 GiB. The average stays small. README.md mentions the stall, but only as 33 ms.
2. **A collection's time grows with the dead objects, if they were trimmed.** README.md says that the time depends on the survivors and not on the heap's size, which is the point of SPEC.md. So the last two columns should be about the same. With the same 1,000 survivors, and no switch, it was 7 to 1,000 times as long. That's still little beside the time to fill the heap.

### For the owner to decide
- **Trimming small objects can double the program's memory.** Filling a heap of 4 GiB with objects that are trimmed from 64 bytes of data to 24 peaked at 8.0 GiB, against 4.0 GiB for ones allocated at 24. The 16 GiB run above peaked at 18.8 GiB. Each of those trims was of the newest object, and nearly all the objects were temporary. NOTES.md allows "a little memory outside the heap", and README.md says about 25 bytes for each. A heap that was sized to the machine would run it out of memory.
- **One trim slows the use of every object, until the next collection.** Writing 200 MB a byte at a time through `bytes`, to an object that was never trimmed, went from 7 ms to 110 ms. Walking a list of four million objects took 165 ms if they had all been trimmed, and 8 ms if none had.
- **A workspace can fill though the survivors are all neighbors,** as NOTES.md says. A list of 400,000 neighbors took 55 ms and switched when it was linked in a random order, and 3.5 ms in order of address.
- **A heap that's larger than the machine's memory ends the program** in `ObjectHeap.new`, as README.md says. That was 64 GiB on a machine with 24. A workspace takes most of its memory at once, so asking for a billion stretches, to rule out a switch in a heap of 1 GiB, took 8 GiB and 6.5 s.
- **Asking for 4 GiB of data panics,** where a size that's merely too large for the heap fails with `NoRoom`. NOTES.md has the limit, but README.md doesn't.
- **Under a fake `Random` that repeats its bytes, a heap accepts another's Objects,** as README.md warns. A test's usual `Random` tells them apart.

## 2027-01-09: a second look, where that review didn't
The code hasn't changed since, so its two bugs are still open. I too found no wrong answer, no lost data, and no correct call that panics.

- I released the same importing programs against today's package and against 10c50bc, the last commit before trimming. Both bugs below come from that.
- 180 fillings of heaps from 4 KiB to 70 MiB, built from known survivors and partly trimmed, gave the right free lists and kept their data through making room and compacting. The answers were the same on one core, inside a parallel loop and in `tasks.isolated`.
- The compiler refuses each way that I tried to forge an Object, copy a heap, or hold an object's `bytes` across a compaction, a trim or an allocation.
- These all took under a second: trims at strides from 16 bytes to 64 KiB, eight million survivors that keep the workspace nearly full, and 5,000 objects that all refer to each other.
- I didn't run a JavaScript or Wasm build.

### Bugs
The ticket says, "Programs that never trim compile unchanged, get the same answers, and are no slower." They did get the same answers.

1. **A program that never trims can no longer be released, if it has `must only panic explicitly`.** This one passes `stet release` against 10c50bc, so it should today. It fails at the `store_le64`, also with `--thorough`: "unproved: This call may not satisfy a `require` clause". `stet build` still works.

   ```stet
   must only panic explicitly

   import plant/marksplit { ObjectHeap }

   fn record(edit heap: ObjectHeap, reading: u64) {
     sample = heap.allocate(1, 8)
     heap.set_reference(sample, 0, none)
     heap.bytes(sample).store_le64(0, reading)
   }

   fn main() {
     var heap = ObjectHeap.new(1 << 20)
     record(edit heap, 7)
   }
   ```

   Two more used to pass and now fail in the same way. One allocates two objects of 8 bytes and then writes to each. The other allocates 800 bytes and runs `for i in 0..100 { heap.bytes(sample).store_le64(8 * i, reading) }`. One or two writes straight after `allocate` still pass.
2. **Programs that never trim take up to 60% longer, and README.md's first example is one of them.** NOTES.md also says that they "don't pay for it in speed", so the two times in each row should be the same. Each is the middle of 11 runs of a release, taken in turns, and no run of today's was as fast as the slowest from before. Callgrind counted the instructions. The `few` run of bench/analysis.stet doesn't show it.

   | Program | Before | Today | Instructions, in billions |
   |-|-:|-:|-:|
   | README.md's first example, with 500 million readings | 0.50 s | 0.81 s | 12.1, now 16.2 |
   | Copy one object's 100,000 references to another, 10,000 times | 0.77 s | 1.10 s | 17.0, now 28.0 |
   | Count which of 100,000 references are set (half are), 10,000 times | 0.32 s | 0.46 s | 8.9, now 14.3 |
   | Sum a word from each node of a binary tree of a million, by recursion, 200 times | 0.66 s | 0.88 s | 16.2, now 20.9 |

### For the owner to decide
- **Trimming and making room, each used as README.md shows, take minutes together where compacting takes seconds.** In a heap of 256 MiB, do this 2.5 million times: allocate an object with one reference and 65,536 bytes of data, trim it to 200, and keep one in 100 as a root. On a refusal, make room for the size that it gives, and retry. That took 179 s and 238,914 collections, since each made room for only about five more lists. Calling `compact` on a refusal took 1.6 s and 2 collections. With 1 GiB and 10 million lists, I stopped it after 400 s, against 6 s. Every call does what its ticket asks, so I don't count it as a bug. But this is the load that trimming was added for, and README.md gives no warning.
- **With many small survivors, a slide takes nearly as much memory as a second heap.** Fill 2 GiB with objects of 24 bytes, and keep every second one in a list. The program peaked at 2,053 MiB before collecting, at 2,793 MiB with `collect`, and at 4,020 MiB with `compact`, or with a `make_room` that moved just 48 bytes. That's within README.md's figures for each stretch, but NOTES.md says that neither may need a second heap.

## Since those reviews
All four bugs above have been mended, and so has the memory that trims take. README.md has today's figures.
