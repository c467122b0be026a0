// The terms that the claims in marksplit.stet and proved.stet use. None of this is ever built.
//
// The main ones come first, and then the parts of `is_intact`. After those are the ways to read a
// heap's bytes, and the ways to compare it with an earlier heap.

part of marksplit

// Its objects lie apart and refer only to each other, and the free stretches cover just the other
// bytes, apart from trimmed ones that wait for a collection. Every call keeps that true, if the
// heap `owns` the Objects that it's given.
pub spec fn ObjectHeap.is_intact(self) -> Bool {
  are_well_formed(@layout(), @objects)
    and @frees_all_but_objects()
    and @arena.is_buffer_zeroed()
    and @has_trimmed_only_objects()
    and @has_loan_below_buffer()
}

// The Object stands for one of this heap's. That's so of each that a call returns or renews, and
// only a collection can end it.
pub spec fn ObjectHeap.owns(self, object: Object) -> Bool {
  header = @shape_at(object.address)
  @objects.has(object.address)
    and object.references == header.references
    and object.untrimmed_size == header.data_size + @trims.amount(object.address)
}

// It's intact, and owns the roots. That's all that a collection needs.
pub spec fn ObjectHeap.is_intact_with(self, roots: [Object]) -> Bool {
  @is_intact() and every root in roots { @owns(root) }
}

spec fn ObjectHeap.owns_any(self, object: Object?) -> Bool {
  if object is some(given) { @owns(given) } else { true }
}

// It's intact and owns the roots. Its objects are those that they reach, and the free stretches
// cover exactly the other bytes.
spec fn ObjectHeap.is_collected(self, roots: [Object]) -> Bool {
  graph = @graph(roots)
  @is_intact_with(roots)
    and @has_no_trims()
    and (every at: Int { @objects.has(at) == graph.is_live(at) })
    and graph.garbage().is_listed_by(@arena.stretches())
}

// Only addresses have changed, and as the move says. The heap is intact, with just the objects that
// the roots reach, and the region's free bytes are together at its end.
spec fn ObjectHeap.has_made(
  self,
  move: Move,
  roots: [Object],
  moved_objects: Int,
  moved_bytes: Int,
) -> Bool {
  @is_collected(roots)
    and move.gives(@graph(roots))
    and move.moves(moved_objects, moved_bytes)
    and every at: Int { covers(@arena.stretches(), at) == move.leaves_free(at) }
}

// There's been just one collection since an earlier heap. The roots that it was given were usable
// there, and are now renewed.
spec fn ObjectHeap.is_one_collection_after(
  self,
  earlier: ObjectHeap,
  given: [Object],
  roots: [Object],
) -> Bool {
  (every root in given { earlier.is_usable(root) })
    and @collections == earlier.collections + 1
    and (every root in roots { @is_usable(root) })
    and @arena.has_no_buffer()
}

// The call has collected, and these are from that collection's report.
spec fn passes_on_report(method: Method, survivors: Int) -> Bool {
  last ObjectHeap.collect(_, _) returned found
    and found.method == method
    and found.survivors == survivors
}

// A slide may read only the words that are survivors' headers and references.
spec fn ObjectHeap.may_read(self, roots: [Object], at: Int) -> Bool {
  if @is_intact_with(roots) { @graph(roots).may_read(at, word_size) }
}

// It may copy only survivors.
spec fn ObjectHeap.may_copy(self, roots: [Object], from: Int, count: Int) -> Bool {
  if @is_intact_with(roots) { @graph(roots).are_live_bytes(from, count) }
}

// No successful allocation and no collection has followed the object. The claims on those calls say
// just when that changes.
pub spec fn ObjectHeap.is_newest(self, object: Object) -> Bool {
  @arena.is_newest(object.address, @end_of(object))
}

pub spec fn ObjectHeap.is_free(self, at: Int) -> Bool { covers(@arena.stretches(), at) }

pub spec fn ObjectHeap.is_in_object(self, at: Int) -> Bool {
  any object: Int {
    @objects.has(object) and object <= at < @layout().end(object)
  }
}

// The stamp that it drew when it was made.
pub spec fn ObjectHeap.first_stamp(self) -> Int { @stamp - @collections }

// The objects lie apart on whole words of the heap, and refer only to each other.
spec fn are_well_formed(layout: Graph, objects: ByteSet) -> Bool {
  layout.bytes.size % word_size == 0 and every object: Int {
    if objects.has(object) {
      object >= 0
        and object % word_size == 0
        and layout.end(object) <= layout.bytes.size
        and (every other in object + 1..layout.end(object) { not objects.has(other) })
        and every at in object + word_size..layout.slots_end(object) {
          if at % word_size == 0 and layout.word(at) != 0 {
            is_reference_to(layout, objects, layout.word(at))
          }
        }
    }
  }
}

spec fn is_reference_to(layout: Graph, objects: ByteSet, reference: u64) -> Bool {
  objects.has(graphs.target(reference)) and layout.is_exact(reference)
}

// Each byte is in an object, is free, or is in a word that a trim has given up.
spec fn ObjectHeap.frees_all_but_objects(self) -> Bool {
  (every object: Int {
    if @objects.has(object) { @layout().end(object) <= @arena.mapped }
  })
    and (every at: Int {
      covers(@arena.stretches(), at)
        == (0 <= at < @contents().size and not @is_in_object(at) and not @unfreed.has(at))
    })
    and every at: Int {
      if @unfreed.has(at) {
        0 <= at < @contents().size
          and not @is_in_object(at)
          and (@unfreed.has(at + 1) or (at + 1) % word_size == 0)
      }
    }
}

// No amount is left over from a dead object, and every untrimmed size fits an Object.
spec fn ObjectHeap.has_trimmed_only_objects(self) -> Bool {
  every object: Size {
    if object % word_size == 0 and @trims.amount(object) != 0 {
      @objects.has(object) and @shape_at(object).data_size + @trims.amount(object) < 1 << 32
    }
  }
}

// Each object in the current loan ends at or before the buffer. So trimming can't make an older
// object look like the newest.
spec fn ObjectHeap.has_loan_below_buffer(self) -> Bool {
  every object in @arena.loan_start()..@arena.memory.next {
    if @objects.has(object) { @layout().end(object) <= @arena.memory.next }
  }
}

spec fn ObjectHeap.has_no_trims(self) -> Bool {
  @trims.is_empty() and every at: Int { not @unfreed.has(at) }
}

spec fn ObjectHeap.contents(self) -> [u8] { @arena.memory.contents() }

// This is for reading headers and references, which doesn't depend on the roots.
spec fn ObjectHeap.layout(self) -> Graph { Graph { bytes: @contents(), roots: [] } }

// What a collection from these roots would trace.
spec fn ObjectHeap.graph(self, roots: [Object]) -> Graph {
  Graph { bytes: @contents(), roots: roots.map(root => word_for(root)) }
}

// What a reference to the object holds.
spec fn word_for(object: Object) -> u64 {
  if object.address < 1 << 56 { encode_reference(object.address, object.references) } else { 0 }
}

spec fn ObjectHeap.shape_at(self, object: Int) -> Shape {
  Shape.from_header(@layout().word(object))
}

pub spec fn ObjectHeap.end_of(self, object: Object) -> Int { @layout().end(object.address) }

// How many bytes of data an object has now. If the heap owns it, the two cases agree.
spec fn ObjectHeap.data_size(self, object: Object) -> Int {
  if @trims.amount(object.address) == 0 {
    object.untrimmed_size
  } else {
    @shape_at(object.address).data_size
  }
}

// The Object as it would be if its object had always had the size that it has now.
spec fn ObjectHeap.settled(self, object: Object) -> Object {
  if @trims.is_empty() { return object }
  Object { ..object, untrimmed_size: @shape_at(object.address).data_size }
}

// The heap holds these bytes as the whole of an object's data.
pub spec fn ObjectHeap.has_data(self, object: Object, data: [u8]) -> Bool {
  start = object.address + word_size * (1 + Int(object.references))
  data.size == @data_size(object)
    and every i in 0..data.size { @contents().get(start + i) == data[i] }
}

pub spec fn ObjectHeap.owns_all_of(self, earlier: ObjectHeap) -> Bool {
  every object: Object {
    if earlier.owns(object) { @owns(object) }
  }
}

pub spec fn ObjectHeap.has_newest_of(self, earlier: ObjectHeap) -> Bool {
  every object: Object {
    if earlier.owns(object) { @is_newest(object) == earlier.is_newest(object) }
  }
}

spec fn ObjectHeap.has_trims_of(self, earlier: ObjectHeap) -> Bool {
  identical(@trims, earlier.trims) and identical(@unfreed, earlier.unfreed)
}

// An object's bytes are what they were in an earlier heap.
spec fn ObjectHeap.has_bytes_of(self, earlier: ObjectHeap, object: Int) -> Bool {
  every at in object..earlier.layout().end(object) {
    @contents().get(at) == earlier.contents().get(at)
  }
}

// Nothing but the heap's bytes has changed.
spec fn ObjectHeap.has_allocator_of(self, earlier: ObjectHeap) -> Bool {
  identical(@objects, earlier.objects)
    and @arena.stretches() == earlier.arena.stretches()
    and @arena.mapped == earlier.arena.mapped
    and @arena.memory.next == earlier.arena.memory.next
    and @arena.memory.limit == earlier.arena.memory.limit
    and @arena.has_newest_of(earlier.arena)
    and @has_trims_of(earlier)
}

pub spec fn ObjectHeap.changes_only_data_of(self, earlier: ObjectHeap, object: Object) -> Bool {
  start = object.address + word_size * (1 + Int(object.references))
  @has_allocator_of(earlier)
    and changes_only(earlier.contents(), @contents(), start, earlier.data_size(object))
}

spec fn changes_only(before: [u8], after: [u8], start: Int, size: Int) -> Bool {
  after.size == before.size
    and every at in 0..before.size { start <= at < start + size or after[at] == before[at] }
}
