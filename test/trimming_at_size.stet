// Trims in heaps of the real size: many lists of defects, the largest object that there can be, and
// a great many holes.

import marksplit { NoRoom, Object, ObjectHeap, Stretch }
import ./helpers/check { check }

// The holes take under a second, and would take minutes if each trim made a search look at them
// all.
const time_limit = 20s

// Untrimmed, a sixth of these would fill the heap.
fn keep_defect_lists() {
  count = 100_000
  var heap = ObjectHeap.new(1 << 30), roots = List<Object>()
  for number in 0..count {
    list = heap.allocate(1, 65_536)
    heap.bytes(list).store_le64(0, u64(number))
    heap.trim(list, 200)
    heap.set_reference(list, 0, roots.pop())
    roots.push(list)
  }

  free = [Stretch { start: 21_600_000, end: 1_073_741_824 }]
  check(heap.collections == 0 and heap.free_list() == free, "the free list")
  check(heap.collect(edit roots).survivors == count, "the survivors")
  check(heap.free_list() == free, "the free list after collecting")

  var next: Object? = roots[0]
  for number in reverse 0..count {
    list = next else panic("the chain is too short")
    check(heap.bytes(list).size == 200, "the size of list {number}")
    check(heap.bytes(list).load_le64(0) == u64(number), "the data of list {number}")
    next = heap.reference(list, 0)
  }

  check(next is none, "the end of the chain")
}

fn trim_the_largest_object() {
  size = (1 << 32) + 8
  var heap = ObjectHeap.new(size)
  largest = heap.allocate(0, (1 << 32) - 1)
  heap.bytes(largest).fill(255)
  heap.trim(largest, 3)
  check(heap.bytes(largest) == [255; 3], "what's left of the largest object")
  check(heap.free_list() == [Stretch { start: 16, end: size }], "its spare bytes")
  next = heap.allocate(0, size - 24)
  check(next.address == 16 and heap.bytes(next).all(byte => byte == 0), "the next object")
}

// Each hole is filled, and then a refusal comes before the trim that gives most of it back.
fn trim_between_refusals() {
  count = 1_000_000
  var heap = ObjectHeap.new(72 * count), roots = List<Object>()
  for _ in 0..count {
    _ = heap.allocate(0, 56)
    roots.push(heap.allocate(0, 0))
  }

  _ = heap.collect(edit roots)
  var refused = 0
  started = Clock.monotonic()
  for i in 0..count {
    object = heap.allocate(0, 56)
    _ = heap.allocate(0, 64) catch NoRoom(_) { refused += 1 }
    heap.trim(object, 0)
    check(object.address == 72 * i and Clock.monotonic() - started < time_limit, "a hole, in time")
  }

  check(refused == count, "the refusals")

  // The search goes on from the last hole, and then around.
  for i in 0..count {
    check(
      heap.allocate(0, 48).address == 72 * ((count - 1 + i) % count) + 8,
      "a hole's spare bytes",
    )
  }

  check(heap.free_bytes() == 0, "the free bytes")
}

fn main() {
  keep_defect_lists()
  trim_the_largest_object()
  trim_between_refusals()
}
