// A yield analysis. It makes a temporary object for every die on a wafer, and keeps only the dies
// that failed. Then it collects, and draws what's left of the heap.

import marksplit { Object, ObjectHeap }
import random

const heap_size = 64 << 20
const dies_per_wafer = 400_000
const map_width = 64

// The failed dies are in a list. A die's one reference is the die that failed before it, and its
// data is its number, and room for its readings.
const die_size = 128

// Probes a wafer, and adds the dies that fail to the list at roots[0].
fn probe(edit heap: ObjectHeap, edit roots: [Object], has_failed: fn(Int) -> Bool) {
  for number in 0..dies_per_wafer {
    die = heap.allocate(1, die_size)
    heap.bytes(die).store_le64(0, u64(number))
    if has_failed(number) {
      heap.set_reference(die, 0, roots[0])
      roots[0] = die
    }
  }
}

// Draws each part of the heap as wholly free (.), mostly free (:) or mostly in use (#).
fn draw(heap: ObjectHeap) -> Text {
  part = heap_size / map_width
  free_list = heap.free_list()
  var map = ""
  for start in 0..heap_size by part {
    free = free_list.sum(it => max(0, min(it.end, start + part) - max(it.start, start)))
    map.add(if free == part { "." } else if free > part / 2 { ":" } else { "#" })
  }

  map
}

fn analyze(title: Str, has_failed: fn(Int) -> Bool) {
  var heap = ObjectHeap.new(heap_size, workspace: 1000)
  var roots = [heap.allocate(0, 0)]  // This object ends the list.
  probe(edit heap, edit roots, has_failed)

  report = heap.collect(edit roots)
  kept = report.survivors.with_noun("survivor", "survivors")
  free = heap.free_list().size.with_noun("free stretch", "free stretches")
  Console.print("{title}: {kept}, {free}, by {report.method}\n  {draw(heap)}")
}

fn main() {
  var rng = random.new(7)
  analyze("A clean wafer", _ => rng.below(40_000) == 0)
  analyze("A scratch", number => 150_000 <= number < 200_000)
  analyze("Dust everywhere", _ => rng.below(50) == 0)
}
