// Rules that no one function of the package can state. Nothing runs these, and they're here to be
// proved.

import ./gc/byte_set { list_is_unique }
import ./gc/collector { collect, collect_few, collect_in_order }
import ./gc/free_list { FreeList }
import ./gc/memory { HeapBytes }
import ./gc/workspace { Workspace }
import ./marksplit {
  Count, Object, ObjectHeap, data_keeps_intact, slot_is_unchanged, trim_keeps_data,
}

// The workspaces may be of any sizes, so one may fill while the other doesn't.
pub fn free_list_is_the_same_after_a_switch(
  heap: HeapBytes,
  roots: [u64],
  edit one: Workspace,
  edit other: Workspace,
  expects_few: (Bool, Bool),
) -> Bool {
  proved require one.heap_size() == heap.size() and other.heap_size() == heap.size()
  spec graph = heap.for_tracing(roots).graph()
  claim if graph.is_sound() { result }

  var memory = heap.for_tracing(roots), found = FreeList.new(), other_found = FreeList.new()
  report = collect(edit memory, roots, edit one, expects_few.0, edit found)
  other_report = collect(edit memory, roots, edit other, expects_few.1, edit other_found)
  proof if graph.is_sound() {
    list_is_unique(graph.garbage(), found.stretches, other_found.stretches)
  }

  found.stretches == other_found.stretches and report.survivors == other_report.survivors
}

// If the wide tracer finishes, its report is the one that the ordered tracer would have given.
pub fn first_attempt_changes_no_report(
  heap: HeapBytes,
  roots: [u64],
  edit workspace: Workspace,
) -> Bool {
  proved require workspace.heap_size() == heap.size()
  claim if heap.for_tracing(roots).graph().is_sound() { result }

  var memory = heap.for_tracing(roots), found = FreeList.new(), other_found = FreeList.new()
  in_order = collect_in_order(edit memory, roots, edit workspace, edit found)
  attempt = collect_few(edit memory, roots, edit workspace, edit other_found) else return true
  attempt == in_order
}

// `bytes` returns a place, and so can't have claims. It's all of the object's data.
pub fn reading_data_gives_all_of_it(heap: ObjectHeap, object: Object) -> List<u8> {
  claim heap.is_usable(object) and heap.has_data(object, result)

  copy heap.bytes(object)
}

// Whatever is stored there becomes that object's data, and changes nothing else.
pub fn writing_data_harms_nothing(edit heap: ObjectHeap, object: Object, data: [u8]) {
  spec has_own_object = (old heap).is_intact() and (old heap).owns(object)
  claim if has_own_object {
    heap.is_intact() and heap.owns_all_of(old heap) and heap.has_newest_of(old heap)
  }

  claim heap.is_usable(object) and heap.changes_only_data_of(old heap, object)
  claim heap.has_data(object, data)
  claim heap.first_stamp() == (old heap).first_stamp() and heap.collections == old heap.collections

  heap.bytes(object).copy_from(data)
  proof if has_own_object { data_keeps_intact(old heap, heap, object) }
}

// However often a heap has collected, at most one of the first stamps that it might have drawn lets
// a given Object through. Another heap's Object doesn't depend on that draw, so this is its chance.
pub proof fn only_one_draw_accepts(one: ObjectHeap, other: ObjectHeap, object: Object) {
  require one.collections == other.collections, one.is_usable(object), other.is_usable(object)
  claim one.first_stamp() == other.first_stamp()
}

// Two heaps mix up their Objects only if the difference in their draws is just made up for by the
// difference in their collections. `giver` is a heap as it was when it gave out `given`.
pub proof fn heaps_are_apart(giver: ObjectHeap, given: Object, heap: ObjectHeap, own: Object) {
  require giver.is_usable(given), heap.is_usable(own)
  require heap.first_stamp() - giver.first_stamp() != giver.collections - heap.collections
  claim not heap.is_usable(given) and given != own
}

// After making room for an object's size, it's refused only if all the free bytes are too few.
pub fn making_room_is_enough(
  edit heap: ObjectHeap,
  edit roots: [Object],
  references: Count,
  data_size: Count,
) -> Bool {
  claim if (old heap).is_intact_with(old roots) { result }

  size = 8 + 8 * references + data_size.round_up(8)
  _ = heap.make_room(edit roots, size)
  free_bytes = heap.free_bytes()
  _ = heap.allocate(references, data_size) catch _ { return free_bytes < size }
  true
}

// Through any Object for it, a trimmed object has the start of the data that it had. Every other
// object has all of its own.
pub fn trimming_keeps_data(
  edit heap: ObjectHeap,
  object: Object,
  data_size: Count,
  seen: Object,
) -> Bool {
  spec has_own_objects =
    (old heap).is_intact() and (old heap).owns(object) and (old heap).owns(seen)
  claim if has_own_objects { result }

  data = reading_data_gives_all_of_it(heap, seen)
  heap.trim(object, data_size)
  kept = if seen.address == object.address { data_size } else { data.size }
  proof if has_own_objects { trim_keeps_data(old heap, heap, object, seen, data, kept) }
  kept <= data.size and reading_data_gives_all_of_it(heap, seen) == data[..kept]
}

// Every reference gives an Object that's equal to the one that it gave before.
pub fn trimming_keeps_links(
  edit heap: ObjectHeap,
  object: Object,
  data_size: Count,
  source: Object,
  index: Int,
) -> Bool {
  spec has_own_objects =
    (old heap).is_intact() and (old heap).owns(object) and (old heap).owns(source)
  claim if has_own_objects { result }

  target = heap.reference(source, index)
  heap.trim(object, data_size)
  proof if has_own_objects { slot_is_unchanged(old heap, heap, source, index) }
  heap.reference(source, index) == target
}

pub proof fn objects_at_one_address_are_equal(heap: ObjectHeap, one: Object, other: Object) {
  require heap.owns(one), heap.owns(other), heap.is_usable(one), heap.is_usable(other)
  claim (one == other) == (one.address == other.address)
}

// Returns where a new object of that size would end. After a collection, the rest of what the
// trimmed one had is free.
pub fn trimming_gives_room_back(
  edit heap: ObjectHeap,
  object: Object,
  data_size: Count,
  edit roots: [Object],
) -> Int {
  spec has_own_objects = (old heap).is_intact_with(old roots) and (old heap).owns(object)
  claim if has_own_objects {
    every at in result..(old heap).end_of(object) { heap.is_free(at) }
  }

  size = 8 + 8 * heap.reference_count(object) + data_size.round_up(8)
  heap.trim(object, data_size)
  _ = heap.collect(edit roots)
  object.address + size
}

// Trimming a new object leaves just the smaller size taken, even if another allocation was refused.
pub fn trimming_the_newest_frees_at_once(
  edit heap: ObjectHeap,
  references: Count,
  asked: Count,
  refused: Count,
  data_size: Count,
) -> Object? {
  spec size = 8 + 8 * references + 8 * data_size.ceil_div(8)
  claim if (old heap).is_intact() and result is some(object) {
    every at: Int {
      heap.is_free(at) == ((old heap).is_free(at) and not 0 <= at - object.address < size)
    }
  }

  object = heap.allocate(references, asked) catch _ { return none }
  _ = heap.allocate(0, refused) catch _ {
    prove if (old heap).is_intact() {
      heap.is_newest(object)
        and heap.end_of(object) == object.address + 8 + 8 * references + 8 * asked.ceil_div(8)
    }

    heap.trim(object, data_size)
    return object
  }

  none
}
