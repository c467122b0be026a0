import ./gc/plain { stretches }
import ./tests/helpers { expect_panic, not_usable }

test "what a root reaches is kept, and the rest is freed" {
  var heap = ObjectHeap.new(1024)
  name = heap.allocate(0, 5)
  garbage = heap.allocate(1, 16)
  wafer = heap.allocate(2, 0)
  heap.bytes(name).copy_from("W-117")
  heap.set_reference(wafer, 1, name)
  heap.set_reference(garbage, 0, garbage)
  expect heap.free_list() == stretches([(72, 1024)])

  var roots = [wafer]
  expect heap.collect(edit roots) == Report { method: :splitting, survivors: 2 }
  expect heap.free_list() == stretches([(16, 48), (72, 1024)]) and heap.free_bytes() == 984
  expect heap.reference_count(roots[0]) == 2 and heap.reference(roots[0], 0) is none
  expect heap.bytes(try heap.reference(roots[0], 1)) == "W-117".bytes
}

test "a full heap refuses an object, and has room again after a collection" {
  var heap = ObjectHeap.new(32), roots = List<Object>()
  first = heap.allocate(0, 24)
  heap.bytes(first).fill(0xff)
  expect heap.allocate(0, 0) fails NoRoom { size: 8 }
  _ = heap.collect(edit roots)

  // The old bytes don't show through.
  second = heap.allocate(2, 8)
  expect heap.reference(second, 0) is none and heap.reference(second, 1) is none
  expect heap.bytes(second) == [0; 8]
}

test "the extreme sizes" {
  var empty = ObjectHeap.new(0), roots = List<Object>()
  expect empty.free_list().is_empty() and empty.allocate(0, 0) fails NoRoom { size: 8 }
  expect empty.collect(edit roots).survivors == 0 and empty.free_list().is_empty()

  var small = ObjectHeap.new(64, workspace: 1 << 56)
  expect small.allocate(0xffff_ffff, 0xffff_ffff) fails NoRoom { size: 0x9_0000_0000 }
}

table Misuse     | message: Str {
  read_expired   | not_usable
  store_expired  | not_usable
  expired_root   | not_usable
  index_too_high | "no reference at that index"
  index_too_low  | "no reference at that index"
}

fn misuse_a_heap(misuse: Misuse?) {
  var heap = ObjectHeap.new(64)
  dead = heap.allocate(1, 0)
  var roots = [heap.allocate(1, 8)]
  _ = heap.collect(edit roots)
  expect heap.is_usable(roots[0]) and not heap.is_usable(dead)

  chosen = misuse else return
  match chosen {
    :read_expired => _ = heap.bytes(dead).size
    :store_expired => heap.set_reference(roots[0], 0, dead)
    :expired_root => {
      roots[0] = dead
      _ = heap.collect(edit roots)
    }
    :index_too_high => heap.set_reference(roots[0], 1, none)
    :index_too_low => heap.set_reference(roots[0], -1, none)
  }
}

test "a caller's mistake panics before it can corrupt the heap" {
  misuse_a_heap(none)
  misuse = each(Misuse.all)
  expect_panic(misuse.message, () => misuse_a_heap(misuse))
}

test "each of a first stamp's 62 bits is set for about half of all heaps" {
  stamps = List.filled_by(1000, _ => ObjectHeap.new(0).stamp)
  for bit in 0..62 {
    expect 400 <= stamps.count(stamp => (stamp >> bit) % 2 == 1) <= 600
  }
}

test "the lowest and highest stamps give the same answers" {
  var heap = ObjectHeap.new(64)
  heap.stamp = each(0, first_stamp_count - 1)
  dead = heap.allocate(0, 8)
  var roots = [heap.allocate(0, 8)]
  for collections in 1..=3 {
    expect heap.collect(edit roots) == Report { method: :splitting, survivors: 1 }
    expect heap.collections == collections and heap.free_list() == stretches([(0, 16), (32, 64)])
    expect heap.is_usable(roots[0]) and not heap.is_usable(dead)
  }
}
