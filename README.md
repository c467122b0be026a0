# marksplit
A heap with a mark-split garbage collector, for programs that make a great many objects and keep few. A collection starts with one free stretch that covers everything, and splits it around each object that it can reach. When marking ends, what's left is the free list. Dead objects are never visited, so the time depends on the survivors and not on the heap's size.

The stretches are in a workspace of a fixed size. If survivors are so scattered that it fills, or are reached in so scattered an order, the collector converts its progress to a bitmap, finishes there and sweeps. That gives the identical free list, but the sweep's time does grow with the heap.

An ordinary collection moves nothing. If a few scattered survivors leave no stretch that's large enough, you can ask for them to be slid together.

## Using it
Add it with `stet add DIR plant/marksplit`, where DIR is this folder. Each heap draws a random number to tell its objects from other heaps', so add this line to your package.stet, just below the one that begins `package plant/marksplit`. It needs no other grant.

```grant
  may use Random
```

This program then runs with `stet run`.

```stet
import plant/marksplit { ObjectHeap }

fn main() {
  var heap = ObjectHeap.new(1 << 20)

  // This object has one reference and eight bytes of data.
  var roots = [heap.allocate(1, 8)]
  for reading in 0..1_000_000 {
    // When the heap is full, collect and try again.
    sample = heap.allocate(0, 64) catch _ {
      _ = heap.collect(edit roots)
      heap.allocate(0, 64)
    }

    heap.bytes(sample).store_le64(0, u64(reading))
    if reading == 123 { heap.set_reference(roots[0], 0, sample) }
  }

  report = heap.collect(edit roots)
  kept = heap.reference(roots[0], 0) else panic("reading 123 was kept")
  Console.print("{report.survivors} survivors, with reading {heap.bytes(kept).load_le64(0)}")
  for stretch in heap.free_list() { Console.print("free: {stretch.start}..{stretch.end}") }
}
```
```text
2 survivors, with reading 123
free: 24..8880
free: 8952..1048576
```

| Call | What it does |
|-|-|
| `ObjectHeap.new(size, workspace)` | Makes a heap of `size` bytes, a multiple of 8. The workspace holds 65,536 stretches unless you say otherwise, at about 80 bytes each. If the system refuses so much memory, the program ends, however little of it would be used. |
| `allocate(references, data_size)` | Makes an object with empty references and zeroed data. It fails with `NoRoom` if no stretch is large enough, and never collects by itself. |
| `reference(object, i)`, `set_reference(object, i, target)`, `reference_count(object)` | Read and write an object's references. |
| `bytes(object)` | Returns its data, which you can change in place. |
| `trim(object, data_size)` | Cuts its data down to the first `data_size` bytes, from 0 up to the size that it has. A larger size panics before anything changes. |
| `collect(edit roots)` | Frees all that the roots don't reach. It reports the number of survivors, and whether it finished by `:splitting` or in the `:bitmap`. |
| `make_room(edit roots, size)` | Collects, and then slides as few bytes of survivors as it can to leave a stretch of `size` bytes, which may be any Int from 0 up. Its report adds `moved_objects`, `moved_bytes` and `has_room`. |
| `compact(edit roots)` | Collects, and then packs all the survivors from address 0, which leaves the rest of the heap as one stretch. Its report adds `moved_objects` and `moved_bytes`. |
| `free_list()`, `free_bytes()` | Return the free stretches in order of address, and their total size. |

**An `Object` lasts until the next collection,** which renews the ones in `roots`. Get any other survivor again by following references from a root. Using an expired one panics, where it might otherwise corrupt the heap, and `is_usable(object)` tells you beforehand.

**An `Object` works only with the heap that it came from,** wherever you move that heap. For any other, `is_usable` is false, and every other call panics before it changes anything. That's so even once its own heap is gone, and Objects from different heaps aren't equal.

That rests on chance. A heap draws one of 2^62 *stamps* when it's made, adds one at each collection, and accepts only Objects that carry its current stamp. So one use of another heap's `Object` gets through with a chance of at most 1 in 2^62, which is less than 1 in 4 × 10^18, whatever the heaps' sizes, contents and numbers of collections. The same goes for one comparison. Chance decides no address, report or free list, and a heap always refuses its own expired Objects.

Only `make_room` and `compact` move objects. Each object takes 8 bytes for a header, 8 for each reference, and its data rounded up to 8. An `Object` that you hold takes 24. An object has fewer than 2^32 references and fewer than 2^32 bytes of data, and asking for more panics.

demo/main.stet analyzes three wafers, and draws what each leaves in the heap. Build it with `stet build demo/main.stet -o tmp/demo`, and run `tmp/demo`.

## Making room
When an allocation is refused, make room for the size that the refusal gives, and try again. It's then refused only if all the free bytes together are too few, which `has_room` tells you beforehand.

```stet
import plant/marksplit { NoRoom, Object, ObjectHeap }

fn main() {
  // This fills the heap with objects of 64 bytes, and keeps one in every 4 KiB.
  var heap = ObjectHeap.new(1 << 20), roots = List<Object>()
  for i in 0..16_384 {
    reading = heap.allocate(0, 56)
    if i % 64 == 0 { roots.push(reading) }
  }

  map = heap.allocate(0, 10_000) catch NoRoom { size } {
    report = heap.make_room(edit roots, size)
    Console.print("moved {report.moved_objects} of {report.survivors} survivors")
    heap.allocate(0, 10_000)
  }

  Console.print("the map is at {map.address}, and the second root is now at {roots[1].address}")
}
```
```text
moved 2 of 256 survivors
the map is at 192, and the second root is now at 64
```

**Addresses that you've noted down go stale** at `make_room` or `compact`, and nothing checks them. That includes one that you use as a key, or keep in an object's data, since data is never taken for a reference. The roots that you pass are renewed with their new addresses, and every reference follows its target.

Each call counts as one collection, so every other `Object` expires, even if it didn't move. Survivors keep their order of address, their shape and their data, and `moved_bytes` includes their headers and padding. Allocation then starts from the lowest stretch.

`make_room` looks at the runs of consecutive free stretches that total at least `size`. It takes the one with the fewest bytes of survivors between its stretches, or the lowest of equals, and slides just those to the run's start. So nothing moves if one stretch is large enough already. Nothing moves if there's no such run either, and the collection still stands. There's always room for 0.

## Trimming
If you don't know how much data an object needs until you've written it, allocate plenty, and then trim it.

```stet
import plant/marksplit { ObjectHeap }

fn main() {
  var heap = ObjectHeap.new(1 << 20)
  for wafer in 1..=3 {
    defects = heap.allocate(0, 65_536)
    count = 25 * wafer
    for i in 0..count { heap.bytes(defects).store_le64(8 * i, u64(i)) }
    heap.trim(defects, 8 * count)
    Console.print("{heap.bytes(defects).size} bytes at {defects.address}")
  }

  for stretch in heap.free_list() { Console.print("free: {stretch.start}..{stretch.end}") }
}
```
```text
200 bytes at 0
400 bytes at 208
600 bytes at 616
free: 1224..1048576
```

The object keeps its address and its references, and from then on takes as many bytes as one that was allocated at that size. You can trim it again. Nothing expires, and every `Object` for it sees the new size and stays equal to the others.

The *newest* object is one that no successful allocation and no collection has followed. Its spare bytes are free at once, and allocation goes on as if you'd asked for the smaller size. Any other object's are free after the next collection.

**Trims take memory outside the heap, up to 60% of its size.** How much depends on the smallest size that you leave a trimmed object with, counting its header and references. The memory is kept for later trims, so these limits hold however often you fill the heap and collect.

| Trimmed objects are left with | Plan for this share of the heap | The most that was measured |
|-|-:|-:|
| 32 bytes or more | 20% | 16% |
| 16 bytes or more | 35% | 32% |
| Any size | 60% | 57% |

Larger or fewer objects take less. Each 32 KiB of the heap that has a trim takes about 700 bytes, and 4 to 8 more for each trimmed object there, and the limits leave room for what the system's allocator wastes. A heap of 4 GiB that's filled with objects trimmed from 80 bytes to 40 peaks at 4,748 MiB, against 4,102 MiB with no trims. Every heap also has 1/4,096 of its size for finding them.

**A program that has no call of `trim` is built without it.** It runs as fast, and can prove as much about its objects' sizes, as if the package couldn't trim. Two kinds of code don't get that:
- A program that calls `trim` anywhere, even if that call never runs. The first example above then runs 18% more instructions. Using objects is slower still from a heap's first trim until its next collection. Under `must only panic explicitly`, the prover knows an object's size from `allocate` until you trim or collect. After that, test `bytes(object).size` just before you write.
- A package of yours that's released on its own, since its importers might trim. There the prover knows an object's size only until the next write to the heap, so test it in the same way.

## Speed
- **Allocating** takes bytes from a small zeroed buffer, and prefetches the ones after it. A heap's pages take memory only once the allocator nears them, and past the first 16 MiB all the cores map them, 16 MiB at a time.
- **Trimming** writes a header, zeroes at most 8 KiB and adds to a list of at most 16 KiB, which comes to about 25 ns for a small object, whatever the heap, its free list and the trims before. The slowest is one for which the system has to map more memory, and that took under 3 ms in heaps from 256 MiB to 16 GiB. A collection reads each root's header again if there were trims, and does nothing else for them.
- **Finding a stretch** that's large enough, or that there's none, stays fast in a fragmented heap, since a search remembers which parts of the free list have only small ones.
- **Splitting** keeps the stretches in a B+ tree, with a cursor on the last one that was carved, so a survivor's neighbor needs no search. They also serve as the marks, so a collection writes nothing to the heap.
- **Scattered survivors** are followed along 32 paths at once, so that their cache misses overlap. That's done only where the order can't change the report: when they're too few to fill the workspace, and after it has filled. One long list is still one miss after another.
- **The bitmap,** when it's needed, takes 1/64 of the heap's size until that collection ends, and all the cores sweep it. The free list takes 16 bytes for each stretch.
- **Sliding** works from the free list. It visits every survivor once to mend its references, however few of them move, and then copies each run of neighbors within the heap. It takes about 32 bytes for each free stretch until it ends, and nothing that grows with the heap's size. If nothing has to move, it visits no survivor.

The times here are from a four-core AMD EPYC virtual machine, whose runs differ by a third or more.

bench/analysis.stet fills a 4 GiB heap ten times, with about 400 million objects in all, and holds what it kept from the last four fillings in lists, trees and arrays. Allocating includes its own work of choosing each object's shape and writing to it. Build it with `stet build bench/analysis.stet -o tmp/analysis`, and run `tmp/analysis few`.

| Run | Survivors | Allocating | Ten collections | Peak memory |
|-|-|-:|-:|-:|
| `few` | 40,000 scattered | 2.5 s | 39 ms | 4,103 MiB |
| `neighbors` | 1,500,000 in runs of 500 | 2.6 s | 230 ms | 4,106 MiB |
| `many` | 1,500,000 scattered | 2.7 s | 640 ms, after switching | 4,196 MiB |

bench/main.stet times one collection of a 4 GiB heap that's full of 64-byte objects. "Bitmap only" is the same collector with a workspace of one stretch, and includes making the bitmap. Build it in the same way, and give it the heap's size in MiB.

| Survivors | Bitmap only | Mark-split |
|-|-:|-:|
| 1,000 scattered, in a list | 3.1 ms | 0.04 ms |
| 50,000 scattered, in a list | 7.0 ms | 1.9 ms |
| 50,000 scattered, linked at random | 6.1 ms | 2.7 ms |
| 1,000,000 neighbors, in a list | 13 ms | 9.1 ms |
| 1,000,000 scattered, linked at random | 27 ms | 34 ms, after switching |

In a 16 GiB heap, the first row is 13 ms against 0.03 ms.

bench/main.stet also times the calls that move, on the same 4 GiB heaps. These times are the middle of three runs on a slower machine, a four-core Intel Xeon, and each includes the collection. "Making room" asks for 8 bytes more than the largest stretch.

| Survivors | Collecting | Making room, with nothing to move | Making room | Compacting |
|-|-:|-:|-:|-:|
| 1,000 scattered, in a list | 0.03 ms | 0.03 ms | 0.05 ms | 0.06 ms |
| 50,000 scattered, in a list | 8.6 ms | 8.1 ms | 10 ms | 8.1 ms |
| 50,000 scattered, linked at random | 3.2 ms | 3.3 ms | 4.8 ms | 6.7 ms |
| 1,000,000 neighbors, in a list | 35 ms | 36 ms | 46 ms | 59 ms |
| 1,000,000 scattered, linked at random | 61 ms | 70 ms | 120 ms | 220 ms |

In a 16 GiB heap, the first row is the same. Compacting 4 GiB in which every second object survives, 33 million in all, took 2.8 s.

## What's proved, and what's tested
The proofs cover heaps and workspaces of every size, and every sequence of calls in which a heap accepts only its own `Object`s. So each rule still holds after objects have been moved or trimmed. Most of the claims are on the methods in marksplit.stet, and proved.stet has the rest. gc/graph.stet says what "reachable" means in them, and gc/move.stet says what a slide has to do. Proving a program that imports the package proves some of them again, which takes about 20 seconds the first time.

**Proved of an ordinary collection,** which is also how `make_room` and `compact` begin:
- The free stretches then cover exactly the bytes outside reachable objects, in order of address, and no two touch. The report counts exactly the reachable objects.
- It changes no byte of the heap, and moves no object.
- It reads and prefetches only the headers and references of reachable objects, before and after a switch.
- It switches to the bitmap only when the workspace holds as many stretches as you allowed, and a reachable object would split one of them in two.
- The free list is identical for any two workspaces, whether or not either fills.
- Following 32 paths at once, which it may try first for speed, never causes a switch or changes the report.

**Proved of making room and compacting:**
- Only addresses change. The renewed roots reach the same objects as before, in the same order of address, with the same shapes, data and links.
- The free stretches then cover exactly the bytes outside those objects, and no two touch.
- Compacting packs the survivors from address 0. Making room packs those in the cheapest run, or the lowest of equals, and moves no others. Neither depends on the workspace.
- If `has_room` is true, one stretch has at least the size that you asked for, or you asked for 0. If it's false, all the free bytes together are too few.
- After you make room for an object's size, that object is refused only if all the free bytes together are too few. That `NoRoom` gives you the right size to ask for is only tested.
- The report has the collection's method and survivors, and exactly the objects and bytes that changed address.
- Sliding reads only the headers and references of reachable objects, and copies only reachable objects.
- Each counts as one collection.

**Proved of trimming:**
- The object keeps its address, its references and the data that you asked to keep, through any `Object` for it. No other object changes, nothing expires, and every reference gives an `Object` that's equal to the one that it gave before.
- It then takes as many bytes as a new object of that size, and a collection keeps no more than those for it.
- Its spare bytes are free at once if it's the newest object, and otherwise they wait for a collection. No other bytes are taken or freed. A refused allocation doesn't change which object is the newest.
- `trim` returns only if the `Object` is usable and has that much data.

**Proved of the other calls:**
- A new object's bytes were free, and no others are taken or freed. It overlaps no other object, has the shape that you asked for, and starts as zeros. It's refused only if no free stretch can hold it.
- Allocating changes no other object, even when it maps pages or zeroes a buffer.
- `set_reference` changes one word, and `reference` then returns that target, or none. `reference_count` is the number that you asked for.
- `bytes` is all of an object's data, and writing through it changes nothing else.
- `free_list` and `free_bytes` give those same free stretches, and their total.

**Proved of stamps:**
- A new heap's stamp is a fresh draw from 2^62 numbers, and its `collections` is 0. A collection adds one to each, whether or not it moves anything, and no other call changes them.
- Every `Object` that a heap gives out or renews has its current stamp, and Objects whose stamps differ aren't equal.
- Given an `Object` with any other stamp, `is_usable` is false and no other call returns.
- For any `Object` and any number of collections, at most one of a heap's 2^62 possible draws lets it through.

**Where the proofs stop:**
- They're about calls that return. That a correct call never panics, even with a full workspace, and that a collection or a slide ends, are only tested.
- That a call changes nothing before it panics is proved only in part. The checks come before `set_reference` touches the heap's bytes, and before the main work of collecting, sliding or trimming begins. That `trim` and `collect` change nothing else before their checks isn't proved.
- That two heaps' stamps differ is chance, and isn't proved. The figure of 1 in 2^62 assumes that the system's random numbers are uniform and independent, which a fake `Random` that repeats itself isn't. An `Object` from another heap whose stamp did match would get through, and could corrupt this one. So if you give a heap such Objects, all that's proved of its contents rests on that chance.
- Collecting and sliding reach the heap's bytes through six one-line functions in gc/memory.stet and gc/movable.stet. The rules on what they read trust those to touch only the addresses that they're given. The compiler checks that neither collecting nor sliding uses the allocator's way to the bytes, and that carving out a survivor never allocates memory, so the workspace can't grow.
- They assume Stet's own library, that a parallel loop gives a plain loop's result, and that the functions that gc/trims.stet stores return.

**Only tested,** against plain models on random graphs and random programs, in heaps of up to 73 MiB:
- Marking goes in the order that NOTES.md gives, so a collection switches exactly when that order needs one more stretch than the workspace holds. A script checks each side of the default limit, in a heap of over 4 GiB.
- A new object goes where a plain next fit puts it, also after survivors have moved or objects have been trimmed. A script checks that this stays fast among 200,000 holes.
- Among several heaps that are made, moved, replaced and collected, an `Object` is usable in just the one that gave it. The lowest and highest draws give the same answers.
- Unless it switches, a collection's work depends on its survivors, and not on the heap's size. So does a slide's. A script checks that a heap full of trimmed objects is collected about as fast as one with none.
- A script makes room and compacts in a heap of 4 GiB, and with three million roots, under a time limit. The times and the extra memory given above are only measured.
- A script trims 100,000 objects of 64 KiB in a heap of 1 GiB, and the largest object that there can be. It also trims after each refusal among a million holes, under a time limit.
- test/trimming_costs.stet fills a heap of 256 MiB with trimmed objects of many sizes, and checks the limits on memory above, and that no trim stalls. slow/full_of_trims.stet does that for three loads in 4 GiB, which takes two minutes, so the gate leaves it out.
- A script releases programs that say `must only panic explicitly`, and write to an object after each of the other calls. A second checks that a write to trimmed bytes is refused. A third counts the instructions of programs that never trim, which have to be within a tenth of those from before the package could.
- A script adds the package to a new project, gives it just the grant above, and checks what each example prints.
- test/short_fillings.stet runs the three analyses, with ten fillings of a 256 MiB heap, and compares the totals of their addresses, survivors and free bytes with an earlier version's. slow/ten_fillings.stet does the same at 4 GiB, which takes over a minute, so the gate leaves it out.

**Checked on every call:** that an `Object` is from this heap and hasn't expired, that a reference's index is in range, and that a trim's size is no larger than the object's.
