// Trimming, on small heaps that are worked by hand.

import marksplit {
  CompactReport, Method, NoRoom, Object, ObjectHeap, Report, RoomReport, default_workspace,
}
import ../gc/plain { stretches }
import ./helpers { expect_panic, expect_zeros_at, not_usable, workspace_for }

fn counting(first: Int, last: Int) -> List<u8> {
  List.filled_by(last + 1 - first, i => u8(first + i))
}

// The heap holds only a, at 0..120.
fn with_a(size: Int = 256, workspace: Int = default_workspace) -> (ObjectHeap, Object) {
  var heap = ObjectHeap.new(size, workspace)
  a = heap.allocate(1, 100)
  heap.bytes(a).copy_from(counting(1, 100))
  (heap, a)
}

// This is at 120..136, and a refers to it.
fn add_b(edit heap: ObjectHeap, a: Object) -> Object {
  b = heap.allocate(0, 8)
  heap.bytes(b).copy_from(counting(11, 18))
  heap.set_reference(a, 0, b)
  b
}

test "the newest object's spare bytes are free at once" {
  var (heap, a) = with_a()
  heap.trim(a, 20)
  expect a.address == 0 and heap.reference_count(a) == 1 and heap.bytes(a) == counting(1, 20)
  expect heap.free_list() == stretches([(40, 256)]) and heap.free_bytes() == 216
  expect heap.collections == 0
  _ = expect_zeros_at(edit heap, 40, 72)
}

test "a trimmed object's data is padded to a whole word" {
  (size, end) = each((100, 120), (97, 120), (96, 112), (50, 72), (0, 16))
  var (heap, a) = with_a()
  heap.trim(a, size)
  expect heap.reference_count(a) == 1 and heap.bytes(a) == counting(1, size)
  expect heap.free_list() == stretches([(end, 256)])
}

test "an object can be trimmed again" {
  var (heap, a) = with_a()
  heap.trim(a, 50)
  heap.trim(a, 20)
  expect heap.bytes(a) == counting(1, 20) and heap.free_list() == stretches([(40, 256)])
}

test "an older object's spare bytes are free after a collection, by either method" {
  method = each(Method.all)
  var (heap, a) = with_a(workspace: workspace_for(method))
  b = add_b(edit heap, a)
  heap.trim(a, 20)
  expect heap.free_list() == stretches([(136, 256)])
  expect heap.is_usable(b) and heap.reference(a, 0) == b

  var roots = [a]
  expect heap.collect(edit roots) == Report { method, survivors: 2 }
  expect heap.free_list() == stretches([(40, 120), (136, 256)])
  _ = expect_zeros_at(edit heap, 40, 72)
  expect heap.bytes(roots[0]) == counting(1, 20)
}

test "compacting and making room slide a survivor into the spare bytes" {
  var (heap, a) = with_a()
  _ = add_b(edit heap, a)
  heap.trim(a, 20)
  var roots = [a]
  if each(true, false) {
    expect heap.compact(edit roots)
      == CompactReport { method: :splitting, survivors: 2, moved_objects: 1, moved_bytes: 16 }
  } else {
    expect heap.make_room(edit roots, 200) == room_report(1, 16, true)
  }

  b = try heap.reference(roots[0], 0)
  expect b.address == 40 and heap.bytes(b) == counting(11, 18)
  expect heap.bytes(roots[0]) == counting(1, 20) and heap.free_list() == stretches([(56, 256)])
}

fn room_report(moved_objects: Int, moved_bytes: Int, has_room: Bool) -> RoomReport {
  RoomReport { method: :splitting, survivors: 2, moved_objects, moved_bytes, has_room }
}

test "making room moves nothing if even the spare bytes are too few" {
  var (heap, a) = with_a()
  _ = add_b(edit heap, a)
  heap.trim(a, 20)
  var roots = [a]
  expect heap.make_room(edit roots, 201) == room_report(0, 0, false)
  expect heap.free_list() == stretches([(40, 120), (136, 256)])
}

test "a reference leads to the trimmed data" {
  var (heap, a) = with_a()
  b = add_b(edit heap, a)
  heap.trim(b, 3)
  expect heap.bytes(try heap.reference(a, 0)) == [11, 12, 13]
  expect heap.free_list() == stretches([(136, 256)])
  heap.trim(b, 0)
  expect heap.free_list() == stretches([(128, 256)])
}

test "an object is still the newest after a refusal" {
  var (heap, a) = with_a(128)
  expect heap.allocate(0, 8) fails NoRoom { size: 16 }
  heap.trim(a, 20)
  expect heap.free_list() == stretches([(40, 128)])
  _ = expect_zeros_at(edit heap, 40, 80)
  expect heap.free_list().is_empty()
}

test "no object is the newest after a collection, even with a refusal" {
  var (heap, a) = with_a()
  var roots = [a]
  _ = heap.collect(edit roots)
  if each(false, true) { expect heap.allocate(0, 256) fails NoRoom { .. } }
  heap.trim(roots[0], 20)
  expect heap.free_list() == stretches([(120, 256)])
  _ = heap.collect(edit roots)
  expect heap.free_list() == stretches([(40, 256)])
}

test "all the Objects for a trimmed object agree, and stay the same key" {
  var (heap, a) = with_a()
  heap.set_reference(a, 0, a)
  earlier = try heap.reference(a, 0)
  seen = Set.of([a])
  heap.trim(a, 50)
  between = try heap.reference(a, 0)
  heap.trim(between, 20)
  var roots = [a, earlier, between, try heap.reference(a, 0)]
  expect roots.all(it => it == a and seen.has(it) and heap.bytes(it) == counting(1, 20))

  _ = heap.collect(edit roots)
  later = try heap.reference(roots[0], 0)
  expect roots.all(it => it == later and heap.bytes(it) == counting(1, 20))
}

test "an object at a dead one's address has nothing of its trim" {
  var (heap, a) = with_a()
  heap.trim(a, 20)
  var roots = List<Object>()
  _ = heap.collect(edit roots)
  object = heap.allocate(1, 60)
  heap.trim(heap.allocate(0, 8), 0)
  heap.set_reference(object, 0, object)
  expect object.address == 0 and heap.reference(object, 0) == object
  expect heap.bytes(object).size == 60
}

test "an object that refers to itself stays one key, and so does the next at its address" {
  var (heap, a) = with_a()
  heap.set_reference(a, 0, a)
  names = Map.of_pairs([(a, "a")])
  heap.trim(a, 50)
  heap.trim(a, 20)
  followed = try heap.reference(a, 0)
  expect followed == a and names.get(followed) == "a"
  expect heap.bytes(a).size == 20 and heap.bytes(followed).size == 20
  expect heap.free_list() == stretches([(40, 256)])

  var roots = List<Object>()
  _ = heap.collect(edit roots)
  b = heap.allocate(1, 60)
  heap.set_reference(b, 0, b)
  expect b.address == 0 and heap.reference(b, 0) == b
  expect heap.bytes(try heap.reference(b, 0)).size == 60
  heap.trim(b, 8)
  expect heap.reference(b, 0) == b and heap.bytes(try heap.reference(b, 0)).size == 8
  expect heap.free_list() == stretches([(24, 256)])
}

table Misuse         | message: Str {
  larger             | "more than its size"
  larger_than_before | "more than its size"
  expired            | not_usable
  from_another_heap  | not_usable
}

test "a larger size panics, and so does an Object that isn't usable" {
  misuse = each(Misuse.all)
  expect_panic(misuse.message, () => {
    var (heap, a) = with_a()
    match misuse {
      :larger => heap.trim(a, 101)
      :larger_than_before => {
        heap.trim(a, 20)
        heap.trim(a, 21)
      }
      :expired => {
        var roots = [a]
        _ = heap.collect(edit roots)
        heap.trim(a, 100)
      }
      :from_another_heap => heap.trim(with_a().1, 20)
    }
  })
}

test "a trim in one heap does nothing to another" {
  var first = ObjectHeap.new(256), second = ObjectHeap.new(256)
  (trimmed, whole) = (first.allocate(0, 100), second.allocate(0, 100))
  first.trim(trimmed, 20)
  expect first.bytes(trimmed).size == 20 and first.free_list() == stretches([(32, 256)])
  expect second.bytes(whole).size == 100 and second.free_list() == stretches([(112, 256)])
}

test "a survivor that slides to a trimmed object's address has nothing of its trim" {
  var (heap, a) = with_a()
  var roots = [heap.allocate(1, 60)]
  heap.set_reference(roots[0], 0, roots[0])
  heap.trim(a, 20)
  expect heap.compact(edit roots).moved_bytes == 80 and roots[0].address == 0

  heap.trim(expect_zeros_at(edit heap, 80, 8), 0)
  followed = try heap.reference(roots[0], 0)
  expect followed == roots[0] and heap.bytes(followed).size == 60
  expect heap.free_list() == stretches([(88, 256)])
}

// Returns the objects in a list that runs from the last to the first, in order from the first.
fn chain(heap: ObjectHeap, last: Object) -> List<Object> {
  var found = [last].list()
  while heap.reference(found[found.size - 1], 0) is some(next) { found.push(next) }
  found.reversed()
}

test "each object in a full heap keeps the size that it was trimmed to" {
  var heap = ObjectHeap.new(65_536), roots = List<Object>()
  for _ in 0..2048 {
    object = heap.allocate(1, 16)
    heap.set_reference(object, 0, roots.pop())
    roots.push(object)
  }

  sizes = List.filled_by(2048, number => number % 17)
  for number, object in reverse chain(heap, roots[0]) { heap.trim(object, sizes[number]) }
  expect heap.free_list() == stretches([(65_528, 65_536)])
  expect chain(heap, roots[0]).map(object => Int(heap.bytes(object).size)) == sizes

  _ = heap.collect(edit roots)
  expect heap.free_bytes() == 9672 and heap.free_list().size == 1088
  expect chain(heap, roots[0]).map(object => Int(heap.bytes(object).size)) == sizes

  _ = heap.compact(edit roots)
  expect heap.free_list() == stretches([(55_864, 65_536)])
  expect chain(heap, roots[0]).map(object => Int(heap.bytes(object).size)) == sizes
}

table Remedy                | collections: Int {
  room_for_the_refused_size | 2918
  room_for_a_quarter        | 17
  compacting                | 4
}

test "a long run collects far less often if it makes more room than was refused" {
  set_time_limit(120s)
  remedy = each(Remedy.all)
  var heap = ObjectHeap.new(1 << 20), roots = List<Object>()
  for number in 0..20_000 {
    object = heap.allocate(1, 65_536) catch NoRoom { size } {
      match remedy {
        :room_for_the_refused_size => _ = heap.make_room(edit roots, size)
        :room_for_a_quarter => _ = heap.make_room(edit roots, 262_144)
        :compacting => _ = heap.compact(edit roots)
      }

      heap.allocate(1, 65_536)
    }

    heap.trim(object, 200)
    if number % 100 == 0 { roots.push(object) }
  }

  expect heap.collections == remedy.collections
}
