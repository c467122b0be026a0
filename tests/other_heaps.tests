// A heap refuses every Object that came from another heap.

import marksplit { Object, ObjectHeap }
import ../gc/plain { stretches }
import ./helpers { expect_panic, not_usable }

test "another heap's Object can't overwrite this heap's readings" {
  var a = ObjectHeap.new(1024), b = ObjectHeap.new(1024)
  x = a.allocate(0, 32)
  var roots = [b.allocate(0, 8), b.allocate(0, 8)]
  b.bytes(roots[0]).store_le64(0, 11)
  b.bytes(roots[1]).store_le64(0, 22)
  expect a.is_usable(x) and not b.is_usable(x)
  expect_panic(not_usable, () => { _ = b.bytes(x).size })

  expect b.collect(edit roots).survivors == 2 and b.free_list() == stretches([(32, 1024)])
  expect roots.map(root => b.bytes(root).load_le64(0)) == [11, 22]
}

// Makes a heap, and an object at address 0 with one reference.
fn heap_with_object() -> (ObjectHeap, Object) {
  var heap = ObjectHeap.new(1024)
  object = heap.allocate(1, 8)
  (heap, object)
}

test "Objects from two heaps differ, even with the same address and shape" {
  (_, p) = heap_with_object()
  (_, q) = heap_with_object()
  expect p.address == 0 and q.address == 0 and p != q
}

type Call =
  | reference_count
  | reference
  | set_source
  | set_target
  | only_root
  | first_root
  | last_root

test "every call panics on another heap's Object" {
  call = each(Call.all)
  (_, p) = heap_with_object()
  expect_panic(not_usable, () => {
    var (b, q) = heap_with_object()
    match call {
      :reference_count => _ = b.reference_count(p)
      :reference => _ = b.reference(p, 0)
      :set_source => b.set_reference(p, 0, none)
      :set_target => b.set_reference(q, 0, p)
      :only_root => collect(edit b, [p])
      :first_root => collect(edit b, [p, q])
      :last_root => collect(edit b, [q, p])
    }
  })
}

fn collect(edit heap: ObjectHeap, take roots: List<Object>) { _ = heap.collect(edit roots) }

test "an Object that's found by a reference belongs to that heap alone" {
  var (a, p) = heap_with_object()
  (b, _) = heap_with_object()
  a.set_reference(p, 0, p)
  found = try a.reference(p, 0)
  expect found == p and a.is_usable(found) and not b.is_usable(found)
}

test "a heap refuses a root from the heap that it replaced" {
  expect_panic(not_usable, () => {
    var heap = ObjectHeap.new(1024)
    _ = heap.allocate(0, 88)
    root = heap.allocate(0, 8)
    expect root.address == 96
    heap = ObjectHeap.new(2048)
    collect(edit heap, [root])
  })
}

test "two heaps that collect in turn can each use only their own current root" {
  var (a, p) = heap_with_object()
  var (b, q) = heap_with_object()
  var a_roots = [p], b_roots = [q], expired = List<Object>()
  for turn in 0..6 {
    if turn % 2 == 0 {
      expired.push(a_roots[0])
      _ = a.collect(edit a_roots)
    } else {
      expired.push(b_roots[0])
      _ = b.collect(edit b_roots)
    }

    expect a.is_usable(a_roots[0]) and not a.is_usable(b_roots[0])
    expect b.is_usable(b_roots[0]) and not b.is_usable(a_roots[0])
    expect not expired.any(object => a.is_usable(object) or b.is_usable(object))
  }

  expect a.collections == 3 and a.free_list() == stretches([(24, 1024)])
  expect b.collections == 3 and b.free_list() == stretches([(24, 1024)])
}

fn tiny_heap_with_object() -> (ObjectHeap, Object) {
  var heap = ObjectHeap.new(64)
  object = heap.allocate(0, 8)
  (heap, object)
}

test "a thousand heaps that were moved into a list each know their own Object" {
  var heaps = List<ObjectHeap>(), objects = List<Object>()
  for _ in 0..1000 {
    (heap, object) = tiny_heap_with_object()
    heaps.push(heap)
    objects.push(object)
  }

  for i, heap in heaps {
    expect heap.is_usable(objects[i]) and objects.count(object => heap.is_usable(object)) == 1
  }
}
