# marksplit
This package is a heap with a garbage collector, for programs that make a great many objects and keep few. A collection starts with one free stretch that covers the whole heap, and splits it around each object that it can reach. It never visits a dead object, so its time depends on the survivors and not on the heap's size.

The stretches are kept in a workspace of a fixed size. That can fill if the survivors are scattered, or if they're neighbors that are linked in a scattered order. The collector then finishes in a bitmap, which gives the identical free list, but takes longer in a larger heap.

## Getting started
Run `stet add DIR plant/marksplit` in your project, where DIR is this folder. Each heap draws a random number, so add this line to your package.stet, just below the one that begins `package plant/marksplit`.

```grant
  may use Random
```

Put this program in src/main.stet, and `stet run` prints the lines below it.

```stet
import plant/marksplit { ObjectHeap }

fn main() {
  var heap = ObjectHeap.new(1 << 20)

  // This object has one reference and eight bytes of data.
  var roots = [heap.allocate(1, 8)]
  for reading in 0..1_000_000 {
    // When the heap is full, collect and try again.
    sample = heap.allocate(0, 64) catch _ {
      _ = heap.collect(edit roots)
      heap.allocate(0, 64)
    }

    heap.bytes(sample).store_le64(0, u64(reading))
    if reading == 123 { heap.set_reference(roots[0], 0, sample) }
  }

  report = heap.collect(edit roots)
  kept = heap.reference(roots[0], 0) else panic("reading 123 was kept")
  Console.print("{report.survivors} survivors, with reading {heap.bytes(kept).load_le64(0)}")
  for stretch in heap.free_list() { Console.print("free: {stretch.start}..{stretch.end}") }
}
```
```text
2 survivors, with reading 123
free: 24..8880
free: 8952..1048576
```

| Call | What it does |
|-|-|
| `ObjectHeap.new(size, workspace)` | Makes a heap of `size` bytes, a multiple of 8. The workspace holds 65,536 stretches unless you give another number, from 1 up. |
| `allocate(references, data_size)` | Makes an object with empty references and zeroed data. It fails with `NoRoom` if no stretch is large enough, and never collects by itself. |
| `reference(object, i)`, `set_reference(object, i, target)`, `reference_count(object)` | Read and write an object's references. |
| `bytes(object)` | Returns its data, which you can change in place. |
| `trim(object, data_size)` | Keeps only the first `data_size` bytes of its data. |
| `collect(edit roots)` | Frees all that the roots don't reach, and moves nothing. It reports the number of survivors, and whether it finished by `:splitting` or in the `:bitmap`. |
| `compact(edit roots)` | Collects, and then packs the survivors from address 0. Its report adds `moved_objects` and `moved_bytes`, which counts headers and padding. |
| `make_room(edit roots, size)` | Collects, and then moves as few bytes as it can to leave a stretch of `size` bytes. Its report adds those two and `has_room`. |
| `free_list()`, `free_bytes()` | Return the free stretches in order of address, and their total size. |

For a larger example, run `stet build demo/main.stet -o tmp/demo` in this folder, and then `tmp/demo`.

## Limits
- **An `Object` lasts until the next collection,** which renews the ones in `roots`. Get any other survivor again by following references from a root. Using an expired one panics, and `is_usable(object)` tells you beforehand.
- **An `Object` works only with the heap that it came from.** Any other heap panics before it changes anything, and Objects from different heaps aren't equal. That rests on each heap's random *stamp*, so one such use or comparison gets through with a chance of at most 1 in 2^62, and could then corrupt the heap. A fake `Random` that repeats itself loses that protection.
- **An object has fewer than 2^32 references and fewer than 2^32 bytes of data.** Asking for more panics, and doesn't fail with `NoRoom`. A negative size, an index that's out of range, and a trim to a larger size panic too.
- **If the system refuses a heap's memory, the program ends,** however little of it would be used. The workspace takes about 80 bytes for each stretch, most of them at once.

An object takes 8 bytes for a header, 8 for each reference, and its data rounded up to 8. An `Object` that you hold takes 24. Outside the heap, the free list takes 16 bytes for each stretch, and a collection that switches to the bitmap takes 1/64 of the heap's size until it ends.

## Making room
A few scattered survivors can leave no stretch that's large enough. `make_room` and `compact` slide them together, in the order of address that they had.

```stet
import plant/marksplit { NoRoom, Object, ObjectHeap }

fn main() {
  // This fills the heap with objects of 64 bytes, and keeps one in every 4 KiB.
  var heap = ObjectHeap.new(1 << 20), roots = List<Object>()
  for i in 0..16_384 {
    reading = heap.allocate(0, 56)
    if i % 64 == 0 { roots.push(reading) }
  }

  map = heap.allocate(0, 10_000) catch NoRoom { size } {
    report = heap.make_room(edit roots, size)
    Console.print("moved {report.moved_objects} of {report.survivors} survivors")
    heap.allocate(0, 10_000)
  }

  Console.print("the map is at {map.address}, and the second root is now at {roots[1].address}")
}
```
```text
moved 2 of 256 survivors
the map is at 192, and the second root is now at 64
```

**Make room for just the refused size only when one large object is the problem,** as it is here. That moves the least, but may leave so little room that the next refusal comes at once. **In a long run, compact, or ask for a large share of the heap** if you'd rather move fewer survivors. That share has to be at least the refused size. One run allocated 2.5 million objects of 64 KiB in a heap of 256 MiB, trimmed each to 200 bytes, and kept one in a hundred:

| At each refusal, it | Collections | Time |
|-|-:|-:|
| made room for the refused size | 238,914 | 237 s |
| made room for a quarter of the heap | 5 | 4.2 s |
| compacted | 2 | 4.3 s |

**Asking for more than is free moves nothing,** though it still collects, and `has_room` is then false. So if a large share isn't there, compact before you try again. Otherwise `make_room` joins the run of stretches that's large enough and has the fewest bytes of survivors between them, or the lowest of equals. Nothing moves if one stretch is enough already.

**Addresses that you've noted down go stale** at either call, and nothing checks them. That includes one that you use as a key, or keep in an object's data, since data is never taken for a reference. Each call counts as one collection, so every `Object` but the roots expires, even if it didn't move.

If nothing has to move, either call costs about what `collect` does. Otherwise it visits every survivor, and takes about 32 bytes for each free stretch until it ends. With tens of millions of small, scattered survivors, that can be nearly as much as the heap.

## Trimming
If you don't know how much data an object needs until you've written it, allocate plenty, and then trim it.

```stet
import plant/marksplit { ObjectHeap }

fn main() {
  var heap = ObjectHeap.new(1 << 20)
  for wafer in 1..=3 {
    defects = heap.allocate(0, 65_536)
    count = 25 * wafer
    for i in 0..count { heap.bytes(defects).store_le64(8 * i, u64(i)) }
    heap.trim(defects, 8 * count)
    Console.print("{heap.bytes(defects).size} bytes at {defects.address}")
  }

  for stretch in heap.free_list() { Console.print("free: {stretch.start}..{stretch.end}") }
}
```
```text
200 bytes at 0
400 bytes at 208
600 bytes at 616
free: 1224..1048576
```

The object keeps its address and its references, and you can trim it again. Nothing expires, and every `Object` for it sees the new size and stays equal to the others. The bytes that it gives up are free at once if it's the *newest* object, which is one that no successful allocation and no collection has followed. Otherwise they're free after the next collection.

**Trims take memory outside the heap, up to 60% of its size,** which is kept for later trims. Plan for 20% if every trimmed object is left with 32 bytes or more, counting its header and references, and 35% for 16 or more. Larger or fewer objects take less. Every heap also takes 1/4,096 of its size for finding them.

**A program that has no call of `trim` is built without it.** Two kinds of code don't get that:
- A program that calls `trim` anywhere is slower, even if that call never runs. The first example above then runs a third more instructions. From a heap's first trim until its next collection, using any of its objects is slower still, and a tight loop over `bytes` can take many times as long. Under `must only panic explicitly`, the prover knows an object's size from `allocate` until you trim or collect. After that, test `bytes(object).size` just before you write.
- A package of yours that's released on its own counts as trimming, since its importers might. There the prover knows an object's size only until the next write to the heap, so test it in the same way.

## Speed
bench/analysis.stet fills a heap of 4 GiB ten times, with about 400 million objects in all. Build it with `stet build bench/analysis.stet -o tmp/analysis`, and run `tmp/analysis few`. These times are from a four-core virtual machine, whose runs differ by a third or more.

| Run | Survivors | Allocating | Ten collections | Peak memory |
|-|-|-:|-:|-:|
| `few` | 40,000 scattered | 2.5 s | 39 ms | 4,103 MiB |
| `neighbors` | 1,500,000 in runs of 500 | 2.6 s | 230 ms | 4,106 MiB |
| `many` | 1,500,000 scattered | 2.7 s | 640 ms, after switching | 4,196 MiB |

bench/main.stet times single calls, and takes the heap's size in MiB. In 4 GiB, collecting 1,000 scattered survivors takes 0.04 ms, where a bitmap alone takes 3 ms or more. Compacting them takes under 0.1 ms, and compacting a million takes up to 0.4 s. A trim takes about 25 ns, or a few milliseconds if the system has to map more memory for it. All the cores help to map a large heap's pages, and to sweep the bitmap.

## What's proved, and what's tested
The proofs cover heaps and workspaces of every size, and every sequence of calls in which a heap accepts only its own Objects. The claims are in marksplit.stet and proved.stet. Proving a program that imports the package proves some of them again, which takes about 20 seconds the first time.

**These are proved:**
- After a collection, the free stretches cover exactly the bytes outside reachable objects, and no two touch. `free_list` and `free_bytes` give those stretches and their total. The report counts exactly those objects. `collect` changes no byte of the heap.
- A collection reads only the headers and references of reachable objects. Moving them reads the same, and copies only those objects.
- A collection switches to the bitmap only when the workspace is full and a survivor would split a stretch. The free list is identical for any two workspaces.
- Compacting and making room change only addresses, so the roots reach the same objects, with the same data and links. Each moves just the survivors that this page says, and reports them exactly.
- `has_room` is true only if one stretch has the size that you asked for, or that was 0. It's false only if all the free bytes together are too few. After you make room for an object's size, that object is refused only if they are.
- A new object takes only free bytes, starts as zeros, and changes no other object. It's refused only if no stretch can hold it.
- `set_reference` changes one word, and `reference` then gives that target. Writing through `bytes` changes only that object's data.
- A trim keeps the object's address, its links and the data that you asked for, and changes no other object. The bytes that it gives up are freed when this page says.
- Given an `Object` with another stamp, `is_usable` is false and no other call returns. A collection always changes the stamp, and at most one of a heap's 2^62 possible draws lets a given `Object` through.

The proofs are about calls that return. They assume Stet's own library, that a parallel loop gives a plain loop's result, and that the functions that gc/trims.stet stores return. They trust six one-line functions, in gc/memory.stet and gc/movable.stet, to touch only the addresses that they're given. The chance of 1 in 2^62 assumes that the system's random numbers are uniform and independent. That a call changes nothing before it panics is proved only in part, since for `trim` and `collect` the claims say just that the main work comes after the checks.

**These are only tested,** against plain models in heaps of up to 73 MiB, and by scripts in heaps of up to 4 GiB or so:
- A correct call never panics, even with a full workspace, and every call ends.
- `NoRoom` gives the size to make room for.
- New objects go where NOTES.md says, and a collection switches exactly when its order of marking fills the workspace.
- Among several heaps, an `Object` is usable in just the one that gave it, and the draw changes no other answer.
- Unless it switches, a collection's work depends only on its survivors. Allocating stays fast among 200,000 holes, and trims stay within the memory above and don't stall. The other figures for time and memory are only measured.
- A program with no call of `trim` keeps its speed and its proofs of objects' sizes, and `must only panic explicitly` refuses a write to bytes that were trimmed off.
- Each example on this page prints what's shown.

**These are checked on every call:** that an `Object` is from this heap and hasn't expired, that a reference's index is in range, and that a trim's size is no larger than the object's.

To run the checks, use `stet prove --thorough` and `stet test --thorough --scripts`. They leave out two programs that repeat the scripts' loads in 4 GiB. Once built, slow/ten_fillings.stet takes 9 to 21 seconds, and slow/full_of_trims.stet about two minutes.
