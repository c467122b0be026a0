// Compacts and makes room in heaps of the real size: a few survivors scattered over 4 GiB, and
// millions of survivors that are all roots.

import marksplit { CompactReport, NoRoom, Object, ObjectHeap, RoomReport, Stretch }
import random
import ./helpers/check { check }

const heap_size = 4 << 30
const wafer_map_size = 16 << 20

// Each call takes under a second, and would take hours if it looked at every stretch for each root.
const time_limit = 20s

// Fills the heap with objects of 64 bytes, and keeps every 65,536th in a list. Returns its head.
fn scatter(edit heap: ObjectHeap) -> List<Object> {
  var roots = List<Object>()
  _ = heap.collect(edit roots)
  for number in 0..heap_size / 64 {
    object = heap.allocate(1, 48)
    if number % 65_536 != 0 { continue }
    heap.bytes(object).store_le64(40, u64(number))
    heap.set_reference(object, 0, roots.pop())
    roots.push(object)
  }

  roots
}

// The list runs from the last object that was kept to the first.
fn check_list(heap: ObjectHeap, head: Object, address_of: fn(Int) -> Int) {
  var next: Object? = head
  for i in reverse 0..1024 {
    object = next else panic("the list is too short")
    check(object.address == address_of(i), "the address of survivor {i}")
    check(heap.bytes(object).load_le64(40) == u64(i * 65_536), "the data of survivor {i}")
    next = heap.reference(object, 0)
  }

  check(next is none, "the end of the list")
}

fn make_room_for_a_wafer_map(edit heap: ObjectHeap) {
  var roots = scatter(edit heap), needed = 0
  _ = heap.collect(edit roots)
  _ = heap.allocate(0, wafer_map_size) catch NoRoom { size } { needed = size }
  check(needed == 16_777_224, "the refusal")

  expected = RoomReport {
    method: :splitting,
    survivors: 1024,
    moved_objects: 4,
    moved_bytes: 256,
    has_room: true,
  }

  check(heap.make_room(edit roots, needed) == expected, "the report of making room")
  check(heap.free_list()[0] == Stretch { start: 320, end: 20_971_520 }, "the first stretch")
  map = heap.allocate(0, wafer_map_size)
  check(map.address == 320 and heap.bytes(map).all(byte => byte == 0), "the wafer map")
  check_list(heap, roots[0], i => if i <= 4 { 64 * i } else { i << 22 })
}

fn compact_a_few(edit heap: ObjectHeap) {
  var roots = scatter(edit heap)
  expected = CompactReport {
    method: :splitting,
    survivors: 1024,
    moved_objects: 1023,
    moved_bytes: 65_472,
  }

  check(heap.compact(edit roots) == expected, "the report of compacting")
  check(heap.free_list() == [Stretch { start: 65_536, end: heap_size }], "the free list")
  check_list(heap, roots[0], i => 64 * i)
}

// Each root holds its place in the list, and refers to the next root. Their order is random, and
// there's a hole of 8 bytes below each.
fn move_millions() {
  count = 3_000_000
  var heap = ObjectHeap.new(32 * count), roots = List<Object>(), rng = random.new(1)
  for _ in 0..count {
    _ = heap.allocate(0, 0)
    roots.push(heap.allocate(1, 8))
  }

  rng.shuffle(edit roots)
  for i, root in roots {
    heap.bytes(root).store_le64(0, u64(i))
    heap.set_reference(root, 0, roots[(i + 1) % count])
  }

  numbers = roots.map(root => root.address / 32)
  started = Clock.monotonic()
  room = heap.make_room(edit roots, 8 * (count / 2))
  check(room.has_room and room.moved_objects == count / 2 - 1, "making room among millions")
  compacted = heap.compact(edit roots)
  check(Clock.monotonic() - started < time_limit, "the time for millions")
  check(compacted.moved_objects == count / 2 + 1, "compacting millions")
  check(heap.free_list() == [Stretch { start: 24 * count, end: 32 * count }], "the free list")
  for i, root in roots {
    check(root.address == 24 * numbers[i] and heap.bytes(root).load_le64(0) == u64(i), "a root")
    check(heap.reference(root, 0) == roots[(i + 1) % count], "a link")
  }
}

fn main() {
  var heap = ObjectHeap.new(heap_size)
  make_room_for_a_wafer_map(edit heap)
  compact_a_few(edit heap)
  move_millions()
}
