# marksplit
A heap with a mark-split garbage collector, for programs that make a great many objects and keep few. A collection starts with one free stretch that covers everything, and splits it around each object that it can reach. When marking ends, what's left is the free list. Dead objects are never visited, so the time depends on the survivors and not on the heap's size.

The stretches are in a workspace of a fixed size. If survivors are so scattered that it fills, the collector converts its progress to a bitmap, finishes there and sweeps, which gives the identical free list.

## Using it
Add it with `stet add DIR plant/marksplit`, where DIR is this folder.

```stet
import plant/marksplit { ObjectHeap }

fn main() {
  var heap = ObjectHeap.new(1 << 20)

  // This object has one reference and eight bytes of data.
  var roots = [heap.allocate(1, 8)]
  for reading in 0..1_000_000 {
    // When the heap is full, collect and try again.
    sample = heap.allocate(0, 64) catch _ {
      _ = heap.collect(edit roots)
      heap.allocate(0, 64)
    }

    heap.bytes(sample).store_le64(0, u64(reading))
    if reading == 123 { heap.set_reference(roots[0], 0, sample) }
  }

  report = heap.collect(edit roots)
  kept = heap.reference(roots[0], 0) else panic("reading 123 was kept")
  Console.print("{report.survivors} survivors, with reading {heap.bytes(kept).load_le64(0)}")
  for stretch in heap.free_list() { Console.print("free: {stretch.start}..{stretch.end}") }
}
```
```text
2 survivors, with reading 123
free: 24..8880
free: 8952..1048576
```

| Call | What it does |
|-|-|
| `ObjectHeap.new(size, workspace)` | Makes a heap of `size` bytes, a multiple of 8. The workspace holds 65,536 stretches unless you say otherwise, at about 80 bytes each. |
| `allocate(references, data_size)` | Makes an object with empty references and zeroed data. It fails with `NoRoom` if no stretch is large enough, and never collects by itself. |
| `reference(object, i)`, `set_reference(object, i, target)`, `reference_count(object)` | Read and write an object's references. |
| `bytes(object)` | Returns its data, which you can change in place. |
| `collect(edit roots)` | Frees all that the roots don't reach. It reports the number of survivors, and whether it finished by `:splitting` or in the `:bitmap`. |
| `free_list()`, `free_bytes()` | Return the free stretches in order of address, and their total size. |

**An `Object` lasts until the next collection,** which renews the ones in `roots`. Get any other survivor again by following references from a root. Using an expired one panics, where it might otherwise corrupt the heap, and `is_usable(object)` tells you beforehand. Use an `Object` only with the heap that it came from, since that isn't checked.

Objects never move. Each takes 8 bytes for a header, 8 for each reference, and its data rounded up to 8. An `Object` that you hold takes 24.

demo/main.stet analyzes three wafers, and draws what each leaves in the heap. Build it with `stet build demo/main.stet -o tmp/demo`, and run `tmp/demo`.

## Speed
- **Allocating** takes bytes from a small zeroed buffer, and prefetches the ones after it. A heap's pages take memory only once the allocator nears them, and past the first 16 MiB all the cores map them, 16 MiB at a time.
- **Splitting** keeps the stretches in a B+ tree, with a cursor on the last one that was carved, so a survivor's neighbor needs no search. They also serve as the marks, so a collection writes nothing to the heap.
- **Scattered survivors** are followed along 32 paths at once, so that their cache misses overlap. That's done only where the order can't change the report: when they're too few to fill the workspace, and after it has filled. One long list is still one miss after another.
- **The bitmap,** when it's needed, takes 1/64 of the heap's size until that collection ends, and all the cores sweep it. The free list takes 16 bytes for each stretch.

The times here are from a four-core AMD EPYC virtual machine, whose runs differ by a third or more.

bench/analysis.stet fills a 4 GiB heap ten times, with about 400 million objects in all, and holds what it kept from the last four fillings in lists, trees and arrays. Allocating includes its own work of choosing each object's shape and writing to it. Build it with `stet build bench/analysis.stet -o tmp/analysis`, and run `tmp/analysis few`.

| Run | Survivors | Allocating | Ten collections | Peak memory |
|-|-|-:|-:|-:|
| `few` | 40,000 scattered | 2.5 s | 39 ms | 4,103 MiB |
| `neighbors` | 1,500,000 in runs of 500 | 2.6 s | 230 ms | 4,106 MiB |
| `many` | 1,500,000 scattered | 2.7 s | 640 ms, after switching | 4,196 MiB |

bench/main.stet times one collection of a 4 GiB heap that's full of 64-byte objects. "Bitmap only" is the same collector with a workspace of one stretch, and includes making the bitmap. Build it in the same way, and give it the heap's size in MiB.

| Survivors | Bitmap only | Mark-split |
|-|-:|-:|
| 1,000 scattered, in a list | 3.1 ms | 0.04 ms |
| 50,000 scattered, in a list | 7.0 ms | 1.9 ms |
| 50,000 scattered, linked at random | 6.1 ms | 2.7 ms |
| 1,000,000 neighbors, in a list | 13 ms | 9.1 ms |
| 1,000,000 scattered, linked at random | 27 ms | 34 ms, after switching |

In a 16 GiB heap, the first row is 13 ms against 0.03 ms.

## What's proved, and what's tested
Proved, for calls that don't panic:
- The collector switches to the bitmap only when the workspace's count of stretches is at its capacity. The workspace refuses just the survivors that would then split a stretch, and a refusal changes nothing. That the count is right is only tested.
- Carving out a survivor never allocates memory, so the workspace can't grow.
- The free list lends the allocator only bytes that it held, gives up exactly those, and refuses only when none of its stretches is large enough. It takes back just as many as it's told to, and its count of bytes is its stretches' total. How the allocator divides what it borrows among objects is only tested.
- Headers and references read back as they were encoded, an object's size is its parts' total, and the bitmap's two bit tricks are exact.

Only tested, against plain models on random graphs and random programs:
- The free stretches cover exactly the bytes outside reachable objects, and no two touch.
- A collection reads or prefetches no dead object. These tests give the collector a memory that has only the survivors' headers and references.
- The free list is identical whether or not it switched, and it switches exactly when marking in the order that NOTES.md gives needs one more stretch than the workspace holds. A script checks the exact list on each side of that limit, in a heap of over 4 GiB.
- Survivors keep their data and references. A new object overlaps none of them, starts as zeros and goes where a plain next fit puts it. `free_bytes` is the total of `free_list`.
- A script runs the three analyses in full, and compares the totals of their addresses, survivors and free bytes with those from before the package was tuned.

Checked on every call: that an `Object` hasn't expired, and that a reference's index is in range.
