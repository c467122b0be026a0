// Compacting and making room, on small heaps that are worked by hand.

import marksplit {
  CompactReport, Method, NoRoom, Object, ObjectHeap, RoomReport, default_workspace,
}
import ../gc/plain { stretches }
import ./helpers { expect_panic, expect_zeros_at, not_usable, workspace_for }

type Sample { heap: ObjectHeap, a: Object, b: Object, d: Object }

// Most of these are also survivors' addresses, and mustn't change when those do.
const numbers: List<u64> = [16, 17, 80, 168, 224]

fn add_dead(edit heap: ObjectHeap, data_size: Int) {
  object = heap.allocate(0, data_size)
  heap.bytes(object).fill(255)
}

// Its survivors are a at 16..40, b at 80..144, c at 168..192 and d at 224..240.
fn sample(workspace: Int = default_workspace) -> Sample {
  var heap = ObjectHeap.new(256, workspace)
  add_dead(edit heap, 8)
  a = heap.allocate(1, 8)
  add_dead(edit heap, 32)
  b = heap.allocate(2, 40)
  add_dead(edit heap, 16)
  c = heap.allocate(1, 5)
  add_dead(edit heap, 24)
  d = heap.allocate(0, 8)
  expect [a, b, c, d].map(object => Int(object.address)) == [16, 80, 168, 224]

  heap.set_reference(a, 0, b)
  heap.set_reference(b, 0, c)
  heap.set_reference(b, 1, d)
  heap.set_reference(c, 0, a)
  heap.bytes(a).store_le64(0, 7)
  for i, number in numbers { heap.bytes(b).store_le64(8 * i, number) }
  heap.bytes(c).copy_from([1, 2, 3, 4, 5])
  heap.bytes(d).store_le64(0, 9)
  Sample { heap, a, b, d }
}

// Checks the sample's links and data, and returns the addresses of a, b, c and d.
fn addresses(heap: ObjectHeap, a: Object) -> List<Int> {
  b = heap.reference(a, 0) else panic("a refers to b")
  c = heap.reference(b, 0) else panic("b refers to c")
  d = heap.reference(b, 1) else panic("b refers to d")
  expect heap.reference(c, 0) == a
  expect [a, b, c, d].map(object => Int(heap.reference_count(object))) == [1, 2, 1, 0]
  expect heap.bytes(a) == u64(7).le_bytes() and heap.bytes(d) == u64(9).le_bytes()
  expect heap.bytes(b) == numbers.flat_map(number => number.le_bytes().list())
  expect heap.bytes(c) == [1, 2, 3, 4, 5]
  [a, b, c, d].map(object => Int(object.address))
}

test "an ordinary collection moves nothing" {
  var Sample { heap, a, .. } = sample()
  var roots = [a]
  expect heap.collect(edit roots).survivors == 4
  expect addresses(heap, roots[0]) == [16, 80, 168, 224]
  expect heap.free_list() == stretches([(0, 16), (40, 80), (144, 168), (192, 224), (240, 256)])
}

test "compacting packs the survivors from address 0, by either method" {
  method = each(Method.all)
  var Sample { heap, a, .. } = sample(workspace_for(method))
  var roots = [a].list()
  expect heap.compact(edit roots)
    == CompactReport { method, survivors: 4, moved_objects: 4, moved_bytes: 128 }
  expect addresses(heap, roots[0]) == [0, 24, 88, 112]
  expect heap.free_list() == stretches([(128, 256)]) and heap.free_bytes() == 128

  again = heap.compact(edit roots)
  expect (again.survivors, again.moved_objects, again.moved_bytes) == (4, 0, 0)

  roots.push(expect_zeros_at(edit heap, 128, 120))
  expect heap.compact(edit roots).survivors == 5 and heap.free_list().is_empty()
  expect heap.make_room(edit roots, 0).has_room and not heap.make_room(edit roots, 1).has_room
  expect addresses(heap, roots[0]) == [0, 24, 88, 112]
}

test "compacting is one collection, and renews a root that's given twice" {
  var Sample { heap, a, b, d } = sample()
  var roots = [d, a, d]
  _ = heap.compact(edit roots)
  expect roots.map(root => Int(root.address)) == [112, 0, 112] and heap.collections == 1
  expect roots.all(root => heap.is_usable(root)) and not [a, b, d].any(it => heap.is_usable(it))
  expect addresses(heap, roots[1]) == [0, 24, 88, 112]
}

test "making room moves nothing if one stretch is enough, or all of them are too little" {
  (size, has_room) =
    each((0, true), (40, true), (129, false), (1 << 40, false), (Int.max_value(), false))
  var Sample { heap, a, .. } = sample()
  var roots = [a]
  expect heap.make_room(edit roots, size)
    == RoomReport { method: :splitting, survivors: 4, moved_objects: 0, moved_bytes: 0, has_room }
  expect addresses(heap, roots[0]) == [16, 80, 168, 224] and heap.collections == 1
  expect heap.free_list() == stretches([(0, 16), (40, 80), (144, 168), (192, 224), (240, 256)])
}

// Makes room in the sample, checks the report, and returns the heap and its survivors' addresses.
fn with_room(
  size: Int,
  method: Method,
  moved_objects: Int,
  moved_bytes: Int,
) -> (ObjectHeap, List<Int>) {
  var Sample { heap, a, .. } = sample(workspace_for(method))
  var roots = [a]
  expect heap.make_room(edit roots, size)
    == RoomReport { method, survivors: 4, moved_objects, moved_bytes, has_room: true }
  found = addresses(heap, roots[0])
  (heap, found)
}

test "making room moves just the survivors in the cheapest run, by either method" {
  var (heap, found) = with_room(each(41, 48), each(Method.all), 1, 16)
  expect found == [16, 80, 168, 192]
  expect heap.free_list() == stretches([(0, 16), (40, 80), (144, 168), (208, 256)])
  _ = expect_zeros_at(edit heap, 208, 40)
}

test "of two runs that cost the same, making room takes the lower" {
  (heap, found) = with_room(each(49, 56), :splitting, 1, 24)
  expect found == [0, 80, 168, 224]
  expect heap.free_list() == stretches([(24, 80), (144, 168), (192, 224), (240, 256)])
}

test "making room can join three stretches" {
  (heap, found) = with_room(64, :splitting, 2, 40)
  expect found == [16, 80, 144, 168]
  expect heap.free_list() == stretches([(0, 16), (40, 80), (184, 256)])
}

test "making room for all the free bytes gives what compacting does" {
  (heap, found) = with_room(128, :splitting, 4, 128)
  expect found == [0, 24, 88, 112] and heap.free_list() == stretches([(128, 256)])
}

test "making room expires even an Object that didn't move" {
  var Sample { heap, a, b, .. } = sample()
  var roots = [a]
  _ = heap.make_room(edit roots, 48)
  expect addresses(heap, roots[0])[1] == b.address and not heap.is_usable(b)
  expect heap.collections == 1
}

test "a refused allocation succeeds after making room for the size that it gives" {
  var Sample { heap, a, .. } = sample()
  var roots = [a]
  _ = heap.collect(edit roots)
  object = heap.allocate(1, 41) catch NoRoom { size } {
    expect size == 64 and heap.make_room(edit roots, size).has_room
    heap.allocate(1, 41)
  }

  expect object.address == 184 and heap.collections == 2

  // The next search starts from the lowest stretch again.
  _ = heap.make_room(edit roots, 0)
  _ = expect_zeros_at(edit heap, 0, 8)
}

test "an object can slide by less than its size, and still refer to itself" {
  var heap = ObjectHeap.new(1024)
  add_dead(edit heap, 0)
  var roots = [heap.allocate(1, 1000)].list()
  data = List.filled_by(1000, i => u8(i % 251))
  heap.set_reference(roots[0], 0, roots[0])
  heap.bytes(roots[0]).copy_from(data)

  expect heap.make_room(edit roots, 8).moved_objects == 0 and roots[0].address == 8
  report = heap.compact(edit roots)
  expect (report.moved_objects, report.moved_bytes) == (1, 1016) and roots[0].address == 0
  expect heap.bytes(roots[0]) == data and heap.reference(roots[0], 0) == roots[0]
  expect heap.free_list() == stretches([(1016, 1024)])

  roots.clear()
  expect heap.compact(edit roots).survivors == 0 and heap.free_list() == stretches([(0, 1024)])
}

test "a heap of no bytes" {
  var heap = ObjectHeap.new(0), roots = List<Object>()
  expect heap.compact(edit roots)
    == CompactReport { method: :splitting, survivors: 0, moved_objects: 0, moved_bytes: 0 }
  expect heap.make_room(edit roots, 0).has_room and not heap.make_room(edit roots, 1).has_room
  expect heap.free_list().is_empty()
}

test "a root that's expired, or another heap's, panics" {
  (is_expired, compacts) = (each(true, false), each(true, false))
  expect_panic(not_usable, () => {
    var Sample { heap, a, b, .. } = sample()
    var kept = [a]
    _ = heap.collect(edit kept)
    var roots = [kept[0], if is_expired { b } else { sample().b }]
    if compacts { _ = heap.compact(edit roots) } else { _ = heap.make_room(edit roots, 48) }
  })
}
