// A heap with a mark-split garbage collector. A collection starts by assuming that the whole heap
// is free and carves each survivor out, so dead objects are never visited, and its cost depends on
// what's kept and not on the heap's size.
//
// terms.stet defines the words that the claims use, such as `is_intact` and `owns`.

pub module

part terms, proofs/marksplit

import clock { random_id }
import ./gc/arena { Arena }
import ./gc/bitmap { Bitmap }
import ./gc/byte_set { ByteSet }
import ./gc/collector { is_outcome }
import ./gc/graph as graphs { Graph, word_at }
import ./gc/layout { Shape, decode_reference, encode_reference, no_reference }
import ./gc/memory { HeapBytes, Memory }
import ./gc/movable
import ./gc/move as moves { Move }
import ./gc/room { is_choice }
import ./gc/slide { Moved }
import ./gc/stretch { are_apart, covers, no_bytes, word_size }
import ./gc/trims { Trims }
import ./gc/workspace { Workspace }

pub type Stretch = stretch.Stretch
pub type Method = collector.Method
pub type Report = collector.Report
pub type Capacity = workspace.Capacity

pub type HeapSize = Size where it % 8 == 0

// An object's header has 32 bits for its number of references, and 32 for its bytes of data.
pub type Count = Int where 0 <= it < 1 << 32

// A size to make room for, which may be larger than any heap.
pub type RoomSize = Int where it >= 0

// This many stretches take about 5 MB.
pub const default_workspace = 65_536

// A heap draws its first stamp at random, and each collection adds one. So a single comparison
// refuses both an Object that has expired and one from another heap.
type Stamp = Int where it >= 0

const first_stamp_count = 1 << 62

// Refers to an object in one heap until that heap's next collection, which renews the ones that
// it's given as roots.
pub type Object {
  pub readonly address: Size,
  // Its heap's, when it was given out or renewed.
  stamp: Stamp,
  references: u32,
  // Its bytes of data, before any trim since the last collection. gc/trims.stet says why.
  untrimmed_size: u32,
}

Object is Equal

// No free stretch is as large as the object, which needs this many bytes.
pub data NoRoom { size: Size }

NoRoom is Shown {
  fn text(self) -> Text { "the heap has no free stretch of {@size} bytes" }
}

// What the collection found, how many objects then changed address, and their total size with
// headers and padding.
pub data CompactReport { method: Method, survivors: Size, moved_objects: Size, moved_bytes: Size }

// The same, and whether there's now room for the size that was asked for.
pub data RoomReport {
  method: Method,
  survivors: Size,
  moved_objects: Size,
  moved_bytes: Size,
  has_room: Bool,
}

// It's unique so that a slip can't copy gigabytes, and no copy can share its stamp.
pub unique type ObjectHeap {
  arena: Arena,
  workspace: Workspace,
  pub readonly collections: Size = 0,
  stamp: Stamp,
  trims: Trims,
  // The addresses of the objects that haven't been freed.
  objects: ProofOnly<ByteSet> = proof_only(ByteSet.empty()),
  // The bytes that trims have given up, and that won't be free until the next collection.
  unfreed: ProofOnly<ByteSet> = proof_only(ByteSet.empty()),
}
  claim @workspace.heap_size() == @arena.memory.size()
  claim every pub method except [bytes] { @workspace.capacity == (old @workspace).capacity }

  // Only a collection changes the stamp, and then by one.
  claim every pub method except [bytes] { @first_stamp() == (old self).first_stamp() }
  claim every pub method except [collect, compact, make_room, bytes] {
    @collections == old @collections
  }

  // A slide works from the free list that a collection in the same call has left.
  claim every pub method except [bytes] {
    before ObjectHeap.slide(_, _, _) { ObjectHeap.collect returned _ }
  }

  // Those that are left out take Objects, and do the same if the heap owns those.
  claim every pub method except [collect, compact, make_room, set_reference, trim, bytes] {
    if (old self).is_intact() { @is_intact() }
  }

// Makes a heap of `size` bytes. A collection switches to a bitmap if it needs more than `workspace`
// free stretches at once.
pub fn ObjectHeap.new(size: HeapSize, workspace: Capacity = default_workspace) -> ObjectHeap
    uses Random {
  claim result.workspace.capacity == workspace or result.workspace.capacity > size / word_size
  claim result.is_intact()
  claim every at: Int { covers(result.arena.stretches(), at) == (0 <= at < size) }

  // Its first stamp is a fresh draw from 2^62, as README.md promises.
  claim result.collections == 0
  claim last random_id(limit) returned drawn and limit == 1 << 62 and result.first_stamp() == drawn

  // A heap can't have more stretches than words, so any more room would never be used.
  capacity = min(workspace, size / word_size + 1)
  stamp = random_id(first_stamp_count)
  ObjectHeap {
    arena: Arena.new(size),
    workspace: Workspace.new(size, capacity),
    stamp,
    trims: Trims.new(size),
  }
}

// Makes an object whose references are all none and whose data is all zeros. It never collects,
// since only the caller knows the roots.
pub inline fn ObjectHeap.allocate(edit self, references: Count, data_size: Count) -> Object
    fails NoRoom {
  spec before = (old self).arena.stretches()
  spec size = word_size * (1 + references + data_size.ceil_div(word_size))

  // It's refused only if no free stretch can hold it, and then the same bytes are free.
  claim fails == every stretch in before { stretch.size() < size }
  claim if fails { @arena.stretches() == before }

  claim if succeeds {
    @is_usable(result) and result.references == references and result.untrimmed_size == data_size
  }

  // Its bytes were free and no longer are, and no others are taken or freed.
  claim if succeeds {
    every at in result.address..result.address + size { covers(before, at) }
  }

  claim if succeeds {
    every at: Int {
      covers(@arena.stretches(), at) == (covers(before, at) and not 0 <= at - result.address < size)
    }
  }

  // Every other object is still there, is unchanged, and doesn't overlap the new one.
  claim if (old self).is_intact() {
    @is_intact() and every other: Object {
      if (old self).owns(other) { @owns(other) and @has_bytes_of(old self, other.address) }
    }
  }

  claim if (old self).is_intact() and succeeds {
    @owns(result) and every other: Object {
      if (old self).owns(other) {
        (old self).end_of(other) <= result.address or result.address + size <= other.address
      }
    }
  }

  claim if (old self).is_intact() and succeeds {
    every at in result.address + word_size..result.address + size { @contents()[at] == 0 }
  }

  // It's now the newest, and a refusal leaves that as it was.
  claim if (old self).is_intact() and succeeds { @is_newest(result) }
  claim if (old self).is_intact() {
    every other: Object {
      if (old self).owns(other) { @is_newest(other) == (fails and (old self).is_newest(other)) }
    }
  }

  shape = Shape { references: u32(references), data_size: u32(data_size) }
  address = @arena.allocate(shape) else {
    proof if (old self).is_intact() { refusal_keeps_intact(old self, self) }
    fail NoRoom { size: shape.size() }
  }

  @objects = proof_only(@objects.plus(Stretch { start: address, end: address + 1 }))
  proof if (old self).is_intact() { allocation_keeps_intact(old self, self, address, shape) }

  // With this test here, a caller can prove how much data the object has, even if it trims others.
  if @trims.look_up(address) != 0 { panic("a new object hasn't been trimmed") }
  Object { address, stamp: @stamp, references: shape.references, untrimmed_size: shape.data_size }
}

// Cuts an object's data down to its first `data_size` bytes. If no successful allocation and no
// collection has followed the object, the bytes that it gives up are free at once, and otherwise
// after the next collection. No Object expires.
pub fn ObjectHeap.trim(edit self, object: Object, data_size: Count) {
  spec has_own_object = (old self).is_intact() and (old self).owns(object)
  spec data_start = object.address + word_size * (1 + Int(object.references))
  spec end = data_start + word_size * data_size.ceil_div(word_size)
  spec old_end = (old self).end_of(object)

  // It changes the heap, and returns, only if the Object is usable and has that much data.
  spec is_allowed =
    (old self).is_usable(object) and data_size <= (old self).shape_at(object.address).data_size
  claim is_allowed
  claim before Arena.trim(_, _, _, _) { is_allowed }

  // Every Object still stands for what it did. This one ends where a new one of that size would.
  claim if has_own_object { @is_intact() and @owns_all_of(old self) }
  claim if has_own_object {
    @shape_at(object.address) == Shape { references: object.references, data_size: u32(data_size) }
      and @end_of(object) == end
  }

  // Only its header and the bytes that it gives up change, and those are now outside every object.
  claim if has_own_object {
    every at, byte in (old self).contents() {
      0 <= at - object.address < word_size or end <= at < old_end or @contents()[at] == byte
    }
  }

  claim if has_own_object {
    every at in end..old_end { 0 <= at < @contents().size and not @is_in_object(at) }
  }

  claim if has_own_object {
    every other: Object {
      if (old self).owns(other) and other.address != object.address {
        @has_bytes_of(old self, other.address)
      }
    }
  }

  // They're free at once just if it's the newest, and no others are taken or freed.
  claim if has_own_object {
    every at: Int {
      @is_free(at)
        == ((old self).is_free(at) or ((old self).is_newest(object) and end <= at < old_end))
    }
  }

  claim if has_own_object { @has_newest_of(old self) }

  proof if has_own_object { header_is_outside_buffer(self, object.address) }
  before = @header(@address_of(object))
  if data_size > before.data_size { panic("an object can't be trimmed to more than its size") }
  if data_size == before.data_size { return }
  prove if has_own_object {
    object.address + before.size() == old_end
      and object.address + Shape { ..before, data_size: u32(data_size) }.size() == end
  }

  @arena.trim(object.address, before, Shape { ..before, data_size: u32(data_size) })
  @trims.put(object.address, object.untrimmed_size - u32(data_size))
  @unfreed = proof_only(
    ByteSet.below(
      @contents().size,
      at => @unfreed.has(at) or (end <= at < old_end and not (old self).is_newest(object)),
    )
  )
  proof if has_own_object { trim_keeps_intact(old self, self, object, u32(data_size)) }
}

// Frees everything that the roots don't reach, and renews the roots. Every other Object expires.
pub fn ObjectHeap.collect(edit self, edit roots: [Object]) -> Report {
  // It reaches the heap's bytes only through the tracers.
  claim never uses memory.direct_access

  spec graph = (old self).graph(old roots)
  spec has_own_roots = (old self).is_intact_with(old roots)

  // It starts to collect, and returns, only if every root was usable.
  spec has_usable_roots = every root in old roots { (old self).is_usable(root) }
  claim has_usable_roots
  claim before Arena.collect(_, _, _) { has_usable_roots }

  // The tracers start from these roots on a sound heap, so they touch only live objects.
  claim before HeapBytes.for_tracing(heap, given) {
    heap.contents() == graph.bytes
      and given == graph.roots
      and (not has_own_roots or graph.is_sound())
  }

  // The free stretches cover exactly the bytes outside the live objects, and no two touch.
  claim if has_own_roots {
    graph.is_sound() and is_outcome(graph, result, @arena.stretches())
  }

  claim if has_own_roots { @is_collected(roots) and identical(@graph(roots), graph) }

  // It switches only when the workspace is full, and a survivor would split a stretch.
  claim (result.method is :bitmap) == Bitmap.from_workspace called
  claim before Bitmap.from_workspace(full) {
    full.count == (old @workspace).capacity
      and (not has_own_roots or graph.would_split(full.free()))
  }

  // No byte changes and no object moves. The roots stay usable, and no other Object does.
  claim @contents() == graph.bytes and @collections == old @collections + 1
  claim every i, root in roots {
    root == Object { ..(old self).settled((old roots)[i]), stamp: @stamp }
  }

  // So whatever was trimmed is free now.
  claim @has_no_trims()
  claim if has_own_roots {
    every at in 0..@contents().size { @is_free(at) or (old self).is_in_object(at) }
  }

  // No buffer is out, so no object is the newest, and a slide can work from the free list alone.
  claim @arena.has_no_buffer()

  references = roots.map(root => @reference_to(root))
  prove references == graph.roots

  proof if has_own_roots { intact_is_sound(self, roots) }
  report = @arena.collect(references, edit @workspace)
  @objects = proof_only(ByteSet.below(graph.bytes.size, at => graph.is_live(at)))
  @unfreed = proof_only(ByteSet.empty())
  @settle_trims(edit roots, references)
  proof if has_own_roots { sound_is_intact(self, graph) }

  @collections += 1
  @stamp += 1
  for edit root in roots { root.stamp = @stamp }
  proof if has_own_roots { collecting_keeps_graph(old self, old roots, self, roots) }
  report
}

// Collects, and then packs all the survivors from address 0, in the order that they had. The roots
// are renewed with their new addresses.
pub fn ObjectHeap.compact(edit self, edit roots: [Object]) -> CompactReport {
  spec graph = (old self).graph(old roots)
  spec has_own_roots = (old self).is_intact_with(old roots)
  spec move = Move { graph, region: Stretch { start: 0, end: (old @arena).memory.size() } }

  claim @is_one_collection_after(old self, old roots, roots)
  claim passes_on_report(result.method, result.survivors)

  // The whole heap is the region, so all its free bytes end up in one stretch at the top.
  claim if has_own_roots {
    @has_made(move, roots, result.moved_objects, result.moved_bytes)
  }

  // It touches no dead object. Stet can't give these rules a name, so `make_room` has them too.
  claim never uses memory.direct_access except [movable.load, movable.store, movable.transfer]
  claim before movable.load(_, at) { (old self).may_read(old roots, at) }
  claim before movable.transfer(_, from, _, count) { (old self).may_copy(old roots, from, count) }

  Report { method, survivors } = @collect(edit roots)
  moved = @slide(edit roots, Stretch { start: 0, end: @arena.memory.size() })
  CompactReport { method, survivors, moved_objects: moved.objects, moved_bytes: moved.bytes }
}

// Collects, and then slides as few bytes of survivors as it can to leave a free stretch of `size`
// bytes. If all the free bytes together are too few, nothing moves.
pub fn ObjectHeap.make_room(edit self, edit roots: [Object], size: RoomSize) -> RoomReport {
  spec graph = (old self).graph(old roots)
  spec has_own_roots = (old self).is_intact_with(old roots)

  claim @is_one_collection_after(old self, old roots, roots)
  claim passes_on_report(result.method, result.survivors)

  // The region is the cheapest run in the free list that the collection left.
  claim if has_own_roots {
    any free: List<Stretch> {
      graph.garbage().is_listed_by(free) and any region: Stretch {
        is_choice(free, size, region)
          and @has_made(Move { graph, region }, roots, result.moved_objects, result.moved_bytes)
      }
    }
  }

  // It says that there's room only if there is, and otherwise all the free bytes are too few.
  claim if has_own_roots and result.has_room {
    size == 0 or any stretch in @arena.stretches() { stretch.size() >= size }
  }

  claim if has_own_roots and not result.has_room {
    @arena.stretches().sum(stretch => stretch.end - stretch.start) < size
  }

  // It touches no dead object.
  claim never uses memory.direct_access except [movable.load, movable.store, movable.transfer]
  claim before movable.load(_, at) { (old self).may_read(old roots, at) }
  claim before movable.transfer(_, from, _, count) { (old self).may_copy(old roots, from, count) }

  Report { method, survivors } = @collect(edit roots)
  spec free = @arena.free.stretches
  run = @arena.cheapest_run(size)
  region = run else no_bytes
  proof if has_own_roots { room.choice_fits(graph.garbage(), free, size, region) }
  moved = @slide(edit roots, region)
  proof if has_own_roots {
    room_is_made(Move { graph, region }, free, @arena.stretches())
  }

  has_room = size == 0 or run is not none
  RoomReport { method, survivors, moved_objects: moved.objects, moved_bytes: moved.bytes, has_room }
}

// Says whether an Object is from this heap, and hasn't expired. If not, its bytes may belong to
// another object, so the other methods panic before they change anything.
pub fn ObjectHeap.is_usable(self, object: Object) -> Bool { object.stamp == @stamp }

pub fn ObjectHeap.reference_count(self, object: Object) -> Count {
  claim @is_usable(object) and result == object.references

  @check(object)
  object.references
}

pub fn ObjectHeap.reference(self, object: Object, index: Int) -> Object? {
  claim @is_usable(object) and 0 <= index < object.references
  claim if result is some(found) { @is_usable(found) }
  claim if @is_intact() and @owns(object) { @owns_any(result) }

  slot = @slot(object, index)
  proof if @is_intact() and @owns(object) { slot_leads_to_object(self, object, index) }
  address = try decode_reference(@arena.bytes().load_le64(slot))
  header = @header(address)

  // The claim above shows that this doesn't wrap. A guard would keep the compiler from dropping the
  // lookup in a caller that doesn't use the size.
  untrimmed_size = header.data_size +% @trims.look_up(address)
  Object { address, stamp: @stamp, references: header.references, untrimmed_size }
}

pub fn ObjectHeap.set_reference(edit self, object: Object, index: Int, target: Object?) {
  claim @is_usable(object) and 0 <= index < object.references
  claim if target is some(given) { @is_usable(given) }

  // It doesn't touch the heap's bytes until it has checked both.
  claim before memory.direct_access() {
    (old self).is_usable(object) and if target is some(given) { (old self).is_usable(given) }
  }

  // `reference` then finds that target, or none.
  claim if @reference(object, index) returns found { found?.address == target?.address }

  // It changes that one word.
  claim changes_only(
    (old self).contents(),
    @contents(),
    object.address + word_size * (1 + index),
    word_size,
  )
  claim if (old self).is_intact() and (old self).owns(object) and (old self).owns_any(target) {
    @is_intact() and @owns_all_of(old self) and @has_newest_of(old self)
  }

  word = if target is some(found) { @reference_to(found) } else { no_reference }
  slot = @slot(object, index)
  @arena.bytes().store_le64(slot, word)
  prove @arena.bytes().load_le64(slot) == word
  proof store_keeps_intact(old self, self, object, slot, target)
}

// Returns an object's data, which can be changed in place.
pub fn ObjectHeap.bytes(self, object: Object) -> edit [u8] {
  start = @address_of(object) + word_size * (1 + Int(object.references))
  is_trimmed = @trims.look_up(object.address) != 0
  size = if is_trimmed { @header(object.address).data_size } else { object.untrimmed_size }
  @arena.bytes()[start..start + size]
}

// Returns the free stretches in order of address.
pub fn ObjectHeap.free_list(self) -> List<Stretch> {
  claim result == @arena.stretches().filter(stretch => stretch.start < stretch.end)
  claim are_apart(result)

  @arena.free_list()
}

pub fn ObjectHeap.free_bytes(self) -> Size {
  claim result == @arena.stretches().sum(stretch => stretch.end - stretch.start)

  @arena.free_bytes()
}

// Gives the roots their trimmed sizes, and forgets the trims. Only a collection can do that, since
// it expires every other Object. The references are the ones that it traced from.
fn ObjectHeap.settle_trims(edit self, edit roots: [Object], references: [u64]) {
  proved require references == @graph(roots).roots
  proved require every root in roots { root.address < 1 << 56 }
  claim @trims.is_empty()
  claim every i, root in roots { root == (old self).settled((old roots)[i]) }

  if @trims.is_empty() { return }
  var memory = @arena.memory.for_tracing(references)
  proof if memory.graph().is_sound() { graphs.roots_are_live(memory.graph()) }
  for i, edit root in roots {
    invariant every k in 0..i {
      roots[k].untrimmed_size == @shape_at(roots[k].address).data_size
    }

    @trims.renew(edit root.untrimmed_size, memory.header(root.address).data_size)
  }

  @trims.clear()
}

// Slides the survivors in a region down to its start, just after a collection from these roots.
fn ObjectHeap.slide(edit self, edit roots: [Object], region: Stretch) -> Moved {
  spec move = Move { graph: (old self).graph(old roots), region }
  spec can_slide = (old self).is_collected(old roots) and move.is_valid()
  proved require @arena.has_no_buffer()
  claim @arena.has_no_buffer()
  claim @stamp == old @stamp and @collections == old @collections and roots.size == (old roots).size
  claim every i, root in roots { root == Object { ..(old roots)[i], address: root.address } }
  claim if can_slide { @has_made(move, roots, result.objects, result.bytes) }

  plan = @arena.plan_slide(region, proof_only(move.graph)) else {
    proof if can_slide { staying_put_is_a_move(self, roots, region) }
    return Moved {}
  }

  proof if can_slide { roots_are_kept(self, roots, region) }
  for i, edit root in roots {
    invariant if can_slide {
      every k in 0..i { roots[k].address == move.new_address((old roots)[k].address) }
    }

    root.address = plan.new_address(root.address)
  }

  moved = @arena.slide(plan)
  @objects = proof_only(ByteSet.below(move.graph.bytes.size, at => move.is_new_address(at)))
  proof if can_slide { slide_keeps_intact(old self, old roots, self, roots, region) }
  moved
}

fn ObjectHeap.check(self, object: Object) {
  if not @is_usable(object) {
    panic("this Object is from another heap, or expired at a collection that it wasn't a root of")
  }
}

fn ObjectHeap.address_of(self, object: Object) -> Size {
  @check(object)
  object.address
}

fn ObjectHeap.header(self, address: Size) -> Shape {
  Shape.from_header(@arena.bytes().load_le64(address))
}

fn ObjectHeap.reference_to(self, object: Object) -> u64 {
  claim @is_usable(object)

  encode_reference(@address_of(object), object.references)
}

// Returns the address of one of an object's references.
fn ObjectHeap.slot(self, object: Object, index: Int) -> Int {
  claim @is_usable(object) and 0 <= index < object.references

  address = @address_of(object)
  if not 0 <= index < object.references { panic("the object has no reference at that index") }
  address + word_size * (1 + index)
}
