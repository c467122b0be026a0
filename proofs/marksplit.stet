// Why every call leaves the heap intact, and why an intact heap is sound for the tracers.

part of marksplit

proof fn shape_is_header(layout: Graph, object: Int, shape: Shape) {
  require Shape.from_header(layout.word(object)) == shape
  claim layout.end(object) == object + shape.size()
  claim layout.reference_count(object) == shape.references
  claim layout.slots_end(object) + shape.data_size <= layout.end(object)
}

proof fn slot_leads_to_object(heap: ObjectHeap, object: Object, index: Int) {
  spec slot = object.address + word_size * (1 + index)
  spec word = heap.layout().word(slot)

  require heap.is_intact(), heap.owns(object), 0 <= index < object.references

  claim word == 0 or heap.objects.has(graphs.target(word))

  // The slot is one of those that an intact heap's rule on references covers.
  prove slot % word_size == 0 and slot < heap.layout().slots_end(object.address)
}

// Each object of an earlier heap has its header still, and its references are as good.
spec fn ObjectHeap.keeps_shapes_of(self, earlier: ObjectHeap) -> Bool {
  @contents().size == earlier.contents().size and every object: Int {
    if earlier.objects.has(object) {
      @layout().word(object) == earlier.layout().word(object)
        and every at in object + word_size..earlier.layout().slots_end(object) {
          word = @layout().word(at)
          if at % word_size == 0 and word != 0 {
            is_reference_to(earlier.layout(), earlier.objects, word)
          }
        }
    }
  }
}

proof fn allocator_keeps_objects(before: ObjectHeap, after: ObjectHeap) {
  require before.is_intact(), after.arena.keeps_objects_of(before.arena)
  claim every object: Int {
    if before.objects.has(object) { after.has_bytes_of(before, object) }
  }

  claim after.keeps_shapes_of(before)

  prove every object: Int {
    if before.objects.has(object) { after.has_bytes_of(before, object) }
  }

  prove every object: Int {
    every at in object..before.layout().slots_end(object) - 7 {
      if before.objects.has(object) { after.layout().word(at) == before.layout().word(at) }
    }
  }
}

proof fn refusal_keeps_intact(before: ObjectHeap, after: ObjectHeap) {
  require before.is_intact(), after.arena.keeps_objects_of(before.arena)
  require after.has_trims_of(before), after.arena.has_newest_of(before.arena)
  require identical(after.objects, before.objects),
    after.arena.stretches() == before.arena.stretches()
  require after.arena.mapped >= before.arena.mapped, after.arena.is_buffer_zeroed()
  claim after.is_intact() and after.owns_all_of(before)
  claim every object: Int {
    if before.objects.has(object) { after.has_bytes_of(before, object) }
  }

  allocator_keeps_objects(before, after)
}

proof fn allocation_keeps_intact(
  before: ObjectHeap,
  after: ObjectHeap,
  address: Size,
  shape: Shape,
) {
  spec end = address + shape.size()

  require before.is_intact(), after.arena.keeps_objects_of(before.arena), after.has_trims_of(before)
  require after.arena.mapped >= before.arena.mapped, after.arena.is_buffer_zeroed()
  require every at: Int {
    after.objects.has(at) == (before.objects.has(at) or at == address)
  }

  require every at in address..end { covers(before.arena.stretches(), at) }
  require not covers(before.arena.stretches(), address - 1)
  require every at: Int {
    covers(after.arena.stretches(), at)
      == (covers(before.arena.stretches(), at) and not address <= at < end)
  }

  require end <= min(after.arena.mapped, after.contents().size), after.arena.is_newest(address, end)
  require Shape.from_header(after.layout().word(address)) == shape
  require every at in address + word_size..end { after.contents()[at] == 0 }

  claim after.is_intact() and after.owns_all_of(before)
  claim every object: Int {
    if before.objects.has(object) { after.has_bytes_of(before, object) }
  }

  claim every other: Object {
    if before.owns(other) { before.end_of(other) <= address or end <= other.address }
  }

  claim after.trims.amount(address) == 0

  allocator_keeps_objects(before, after)
  shape_is_header(after.layout(), address, shape)
  prove covers(before.arena.stretches(), address)
  prove address % word_size == 0 and not before.objects.has(address)
  prove every other: Int {
    if before.objects.has(other) { before.layout().end(other) <= address or end <= other }
  }

  prove every at in address + word_size..end - 7 { after.layout().word(at) == 0 }

  prove are_well_formed(after.layout(), after.objects)
  prove every at: Int {
    after.is_in_object(at) == (before.is_in_object(at) or address <= at < end)
  }
}

// A write within one object leaves the heap intact if it leaves the shapes alone.
proof fn write_keeps_intact(
  before: ObjectHeap,
  after: ObjectHeap,
  object: Size,
  start: Int,
  size: Int,
) {
  require before.is_intact(), before.objects.has(object), after.has_allocator_of(before)
  require changes_only(before.contents(), after.contents(), start, size)
  require object + word_size <= start,
    start % word_size == 0,
    size >= 0,
    start + size <= before.layout().end(object)
  require start >= before.layout().slots_end(object)
    or (size == word_size
      and (after.layout().word(start) == 0
        or is_reference_to(before.layout(), before.objects, after.layout().word(start))))
  claim after.is_intact() and after.owns_all_of(before) and after.has_newest_of(before)

  prove every at: Int {
    if at + 8 <= start or at >= start + size { after.layout().word(at) == before.layout().word(at) }
  }

  prove every other: Int {
    if before.objects.has(other) and other != object {
      before.layout().end(other) <= object or before.layout().end(object) <= other
    }
  }

  prove after.keeps_shapes_of(before)
  prove every at in before.arena.memory.next..before.arena.memory.limit {
    covers(before.arena.stretches(), at)
  }

  prove every at in start..start + size { before.is_in_object(at) }
}

proof fn store_keeps_intact(
  before: ObjectHeap,
  after: ObjectHeap,
  object: Object,
  slot: Int,
  target: Object?,
) {
  require after.has_allocator_of(before),
    changes_only(before.contents(), after.contents(), slot, word_size)
  require 1 <= (slot - object.address) / word_size <= object.references,
    (slot - object.address) % word_size == 0
  require after.layout().word(slot) == if target is some(given) { word_for(given) } else { 0 }
  claim if before.is_intact() and before.owns(object) and before.owns_any(target) {
    after.is_intact() and after.owns_all_of(before) and after.has_newest_of(before)
  }

  if before.is_intact() and before.owns(object) and before.owns_any(target) {
    shape_is_header(before.layout(), object.address, before.shape_at(object.address))
    write_keeps_intact(before, after, object.address, slot, word_size)
  }
}

pub proof fn data_keeps_intact(before: ObjectHeap, after: ObjectHeap, object: Object) {
  require before.is_intact(), before.owns(object), after.changes_only_data_of(before, object)
  claim after.is_intact() and after.owns_all_of(before) and after.has_newest_of(before)

  write_keeps_intact(
    before,
    after,
    object.address,
    before.layout().slots_end(object.address),
    before.data_size(object),
  )
}

proof fn header_is_outside_buffer(heap: ObjectHeap, object: Size) {
  spec buffer = heap.arena.buffer()

  require heap.is_intact(), heap.objects.has(object)

  claim heap.arena.is_outside_buffer(object)

  if not heap.arena.is_outside_buffer(object) {
    prove heap.is_free(max(object, buffer.start)) and heap.is_in_object(max(object, buffer.start))
  }
}

proof fn trim_keeps_intact(before: ObjectHeap, after: ObjectHeap, object: Object, data_size: u32) {
  spec address = object.address
  spec shape = Shape { references: object.references, data_size }
  spec end = address + shape.size()
  spec old_end = before.end_of(object)
  spec was_newest = before.is_newest(object)

  require before.is_intact(), before.owns(object), data_size <= before.shape_at(address).data_size
  require identical(after.objects, before.objects), after.contents().size == before.contents().size
  require after.arena.mapped >= before.arena.mapped, after.arena.is_buffer_zeroed()
  require after.shape_at(address) == shape
  require every at, byte in before.contents() {
    address <= at < address + word_size or end <= at < old_end or after.contents()[at] == byte
  }

  require every at: Int {
    after.is_free(at) == (before.is_free(at) or (was_newest and end <= at < old_end))
  }

  require every at: Int {
    after.unfreed.has(at)
      == (0 <= at < before.contents().size
        and (before.unfreed.has(at) or (not was_newest and end <= at < old_end)))
  }

  require every other: Size {
    after.trims.amount(other)
      == if other / word_size == address / word_size {
        object.untrimmed_size - data_size
      } else {
        before.trims.amount(other)
      }
  }

  require if was_newest {
    after.arena.is_newest(address, end)
  } else {
    after.arena.has_newest_of(before.arena)
  }

  claim after.is_intact() and after.owns_all_of(before) and after.has_newest_of(before)
  claim after.end_of(object) == end and end <= old_end <= after.contents().size
  claim every at in end..old_end { not after.is_in_object(at) }
  claim every other: Int {
    if before.objects.has(other) and other != address { after.has_bytes_of(before, other) }
  }

  shape_is_header(before.layout(), address, before.shape_at(address))
  shape_is_header(after.layout(), address, shape)
  prove every at: Int {
    if (at + 8 <= address or at >= address + 8) and (at + 8 <= end or at >= old_end) {
      after.layout().word(at) == before.layout().word(at)
    }
  }

  prove every other: Int {
    if before.objects.has(other) and other != address {
      before.layout().end(other) <= address or old_end <= other
    }
  }

  prove every other: Int {
    if before.objects.has(other) and other != address {
      after.layout().word(other) == before.layout().word(other)
    }
  }

  prove are_well_formed(after.layout(), after.objects)
  prove every at: Int {
    after.is_in_object(at) == (before.is_in_object(at) and not end <= at < old_end)
  }

  prove every at in end..old_end { before.is_in_object(at) }
  prove every other: Int {
    if before.objects.has(other) and other != address {
      after.layout().end(other) == before.layout().end(other)
        and not address < after.layout().end(other) <= old_end
    }
  }

  prove after.is_newest(object) == was_newest
}

pub proof fn trim_keeps_data(
  before: ObjectHeap,
  after: ObjectHeap,
  trimmed: Object,
  seen: Object,
  data: [u8],
  kept: Int,
) {
  spec start = seen.address + word_size * (1 + Int(seen.references))

  require before.is_intact(), before.owns(seen), after.owns(seen), before.has_data(seen, data)
  require if seen.address == trimmed.address {
    kept == after.shape_at(seen.address).data_size
      and kept <= before.shape_at(seen.address).data_size
      and every at in start..start + kept { after.contents().get(at) == before.contents().get(at) }
  } else {
    kept == data.size
      and after.has_bytes_of(before, seen.address)
      and after.contents().size == before.contents().size
  }

  claim 0 <= kept <= data.size and after.has_data(seen, data[..kept])
}

// A reference whose bytes are as they were has the same word.
pub proof fn slot_is_unchanged(before: ObjectHeap, after: ObjectHeap, source: Object, index: Int) {
  spec slot = source.address + word_size * (1 + index)

  require before.is_intact(), before.owns(source), 0 <= index < source.references
  require after.contents().size == before.contents().size
  require every at in slot..slot + word_size {
    after.contents().get(at) == before.contents().get(at)
  }

  claim after.layout().word(slot) == before.layout().word(slot)
}

proof fn intact_is_sound(heap: ObjectHeap, roots: [Object]) {
  spec graph = heap.graph(roots)

  require heap.is_intact_with(roots)

  claim graph.is_sound()
  claim every object: Int {
    if graph.is_live(object) { heap.objects.has(object) }
  }

  claim every root in roots { graph.is_live(root.address) }

  prove every i in 0..roots.size {
    graphs.target(graph.roots[i]) == roots[i].address and graph.is_exact(graph.roots[i])
  }

  graphs.closed_has_live(graph, heap.objects)
  graphs.roots_are_live(graph)
}

// A sound heap is intact if it has just the live objects.
proof fn sound_is_intact(heap: ObjectHeap, graph: Graph) {
  require graph.is_sound(),
    graph.bytes == heap.contents(),
    heap.arena.has_no_buffer(),
    heap.has_no_trims()
  require every object: Int { heap.objects.has(object) == graph.is_live(object) }
  require every object: Int {
    if graph.is_live(object) { graph.end(object) <= heap.arena.mapped }
  }

  require graph.garbage().is_listed_by(heap.arena.stretches())
  claim heap.is_intact()

  prove every object: Int {
    every at in object + word_size..graph.slots_end(object) {
      if graph.is_live(object) and at % word_size == 0 and graph.word(at) != 0 {
        graph.is_live_reference(graph.word(at))
      }
    }
  } by {
    graphs.live_object_fits(graph, object)
  }
}

proof fn collecting_keeps_graph(
  before: ObjectHeap,
  given: [Object],
  after: ObjectHeap,
  roots: [Object],
) {
  require before.is_intact_with(given)
  require after.contents() == before.contents(), roots.size == given.size
  require every i, root in roots {
    root.address == given[i].address and root.references == given[i].references
  }

  claim identical(after.graph(roots), before.graph(given)) and before.graph(given).is_sound()

  intact_is_sound(before, given)
}

proof fn roots_are_kept(heap: ObjectHeap, roots: [Object], region: Stretch) {
  spec move = Move { graph: heap.graph(roots), region }

  require heap.is_collected(roots), move.is_valid()

  claim every i in 0..roots.size { move.is_kept(roots[i].address) }
}

proof fn staying_put_is_a_move(heap: ObjectHeap, roots: [Object], region: Stretch) {
  spec move = Move { graph: heap.graph(roots), region }

  require heap.is_collected(roots), move.is_valid(), move.stays_put()

  claim heap.has_made(move, roots, 0, 0)

  moves.staying_put_changes_nothing(move)
}

proof fn slide_keeps_intact(
  before: ObjectHeap,
  given: [Object],
  after: ObjectHeap,
  roots: [Object],
  region: Stretch,
) {
  spec move = Move { graph: before.graph(given), region }
  spec graph = after.graph(roots)

  require before.is_collected(given), move.is_valid(), move.carries_all(after.contents())
  require after.arena.has_no_buffer(),
    after.arena.mapped >= before.arena.mapped,
    after.has_no_trims()
  require roots.size == given.size,
    every i, root in roots {
      root == Object { ..given[i], address: root.address }
        and root.address == move.new_address(given[i].address)
    }

  require every at: Int {
    after.objects.has(at) == (0 <= at < move.graph.bytes.size and move.is_new_address(at))
  }

  require every at: Int { covers(after.arena.stretches(), at) == move.leaves_free(at) }
  require every stretch in after.arena.stretches() { stretch.start < stretch.end }

  claim after.is_collected(roots) and move.gives(graph)

  prove every i in 0..roots.size {
    move.follows(move.graph.roots[i], graph.roots[i])
      and move.is_new_address(roots[i].address)
      and after.shape_at(roots[i].address)
        == Shape { references: roots[i].references, data_size: roots[i].untrimmed_size }
  }

  moves.moving_keeps_graph(move, graph)
  moves.garbage_after(move, graph)
  prove every object: Int {
    if move.graph.is_live(object) { graph.end(move.new_address(object)) <= after.arena.mapped }
  } by {
    prove before.objects.has(object) and before.layout().end(object) <= before.arena.mapped
  }

  sound_is_intact(after, graph)
}

// One stretch has all the region's free bytes. If the region is empty, the list is as it was.
proof fn room_is_made(move: Move, before: [Stretch], after: [Stretch]) {
  spec joined = move.graph.garbage().count(move.region.start, move.region.end)

  require move.graph.garbage().is_listed_by(before), are_apart(after)
  require every stretch in after { stretch.start < stretch.end }
  require every at: Int { covers(after, at) == move.leaves_free(at) }

  claim joined == 0 or any stretch in after { stretch.size() >= joined }
  claim if move.region.end == 0 { after == before }

  if move.region.end == 0 { byte_set.list_is_unique(move.graph.garbage(), before, after) }
  if joined > 0 {
    prove covers(after, move.packed_end())
    prove every stretch in after { not covers(after, stretch.end) }
  }
}
