// Numbers that are just inside and just outside what the calls accept.

import marksplit { NoRoom, Object, ObjectHeap }
import ./helpers { expect_panic }

// The compiler would refuse these numbers if they were written in the calls.
table Argument | number: Int {
  heap_size    | 100
  workspace    | 0
  references   | 1 << 32
  data_size    | 1 << 32
  room_size    | -1
  trimmed_size | -1
}

test "a number that's outside its type's range panics" {
  argument = each(Argument.all)
  number = argument.number
  expect_panic("Where", () => {
    var heap = ObjectHeap.new(1 << 20), roots = List<Object>()
    match argument {
      :heap_size => _ = ObjectHeap.new(number)
      :workspace => _ = ObjectHeap.new(64, number)
      :references => _ = heap.allocate(number, 0)
      :data_size => _ = heap.allocate(0, number)
      :room_size => _ = heap.make_room(edit roots, number)
      :trimmed_size => heap.trim(heap.allocate(0, 8), number)
    }
  })
}

test "the most data that an object can have is only refused" {
  var heap = ObjectHeap.new(1 << 20)
  expect heap.allocate(0, (1 << 32) - 1) fails NoRoom { size: 4_294_967_304 }
}

test "following a reference that an object doesn't have panics" {
  index = each(1, -1)
  expect_panic("no reference at that index", () => {
    var heap = ObjectHeap.new(64)
    object = heap.allocate(1, 8)
    _ = heap.reference(object, index)
  })
}

// Trims an object from 8 bytes to 4, writes 7 to one of its bytes, and returns its data.
fn write_after_trimming(index: Int) -> List<u8> {
  var heap = ObjectHeap.new(64)
  object = heap.allocate(1, 8)
  heap.trim(object, 4)
  heap.bytes(object)[index] = 7
  copy heap.bytes(object)
}

test "a write has to be within the trimmed size" {
  expect write_after_trimming(3) == [0, 0, 0, 7]
  expect_panic("Index", () => { _ = write_after_trimming(4) })
}
