// Finds the reachable objects where their order doesn't matter.
//
// A scattered survivor is a cache miss, and thirty of those take little longer than one if they're
// asked for together. So this follows many paths side by side, each in a lane. In every round it
// prefetches all the lanes' objects, and then visits them. An object's lane goes to one of its own
// targets if it has any, so a long list doesn't wait its turn behind a tree or an array.

part proofs/wide_tracer

import ./bitmap { Bitmap }
import ./byte_set { ByteSet }
import ./graph { Graph, live_object_fits, marking_ends, marking_goes_on }
import ./layout { early_slots, early_slots_end, target_of }
import ./memory { Memory }
import ./stretch { Stretch, word_size }
import ./workspace { Workspace }

const lane_count = 32

// When only this many are busy, each prefetches its next object without waiting for the others.
const few_lanes = 8

// The references of an object that has more than a few are read this many at a time, and only when
// a lane is idle. Stacking them all could take as much memory as the survivors do.
const batch_size = 32

// The first survivors say little about whether the rest are neighbors, and those in the lanes are
// counted before they've added their stretches. So the first attempt is allowed eight full rounds
// before that's judged, which wastes little if it then gives up. No answer depends on this.
const trial_survivors = 8 * lane_count

pub trait Marks {
  // Only claims use these.
  spec unmarked(self) -> ByteSet
  spec heap_end(self) -> Int
  spec most_survivors(self) -> Int

  // It can take this many more survivors, wherever they lie.
  spec room(self) -> Int

  // Says whether the tracer should go on until there may be this many survivors.
  allows(self, survivors: Int) -> Bool
    claim if result { survivors <= @most_survivors() }

  // These get ready for an `is_new` of an address. The first is cheap enough to repeat, and the
  // second runs while the objects are on their way.
  prefetch(self, address: Size)
  prepare(edit self, address: Size)

  is_new(edit self, address: Size) -> Bool

  // Marks the object that `is_new` just accepted.
  add(edit self, survivor: Stretch)
    proved require @room() > 0
}

pub Workspace is Marks {
  spec fn unmarked(self) -> ByteSet { @free() }
  spec fn heap_end(self) -> Int { @heap_size() }
  spec fn most_survivors(self) -> Int { @capacity - 1 }
  spec fn room(self) -> Int { @capacity - @count }

  // A survivor adds one stretch at most, so these few can't fill the workspace in any order. If
  // they're mostly neighbors, the ordered tracer is faster, since it keeps the cursor on them.
  fn allows(self, survivors: Int) -> Bool {
    survivors < @capacity and survivors < 2 * @count + trial_survivors
  }

  fn prefetch(self, _address: Size) {}
  fn prepare(edit self, address: Size) { @prefetch_leaf(address) }
  fn is_new(edit self, address: Size) -> Bool { @seek(address) }

  fn add(edit self, survivor: Stretch) {
    is_carved = @carve(survivor)

    // This is proved, so the first attempt never fills the workspace.
    prove is_carved
    if not is_carved { panic("there are too few survivors to fill the workspace") }
  }
}

pub Bitmap is Marks {
  spec fn unmarked(self) -> ByteSet { @free() }
  spec fn heap_end(self) -> Int { @heap_size }
  spec fn most_survivors(self) -> Int { Int.max_value() }
  spec fn room(self) -> Int { Int.max_value() }

  fn allows(self, _survivors: Int) -> Bool { true }
  fn prefetch(self, address: Size) { @prefetch_marks(address) }
  fn prepare(edit self, _address: Size) {}
  fn is_new(edit self, address: Size) -> Bool { not @is_marked(address) }
  fn add(edit self, survivor: Stretch) { @mark(survivor) }
}

pub type WideTracer {
  // A stack of the references that are waiting for a lane, in `waiting[..top]`.
  pub readonly waiting: List<u64>,
  pub readonly top: Size,
  // The slots of marked objects that haven't been read yet.
  pub readonly unread: List<Stretch>,
  pub readonly survivors: Size,
}

// Starts from some references and some slots, with a count of the objects that are marked already.
pub fn WideTracer.new(
  take references: List<u64>,
  take unread: List<Stretch>,
  survivors: Size,
) -> WideTracer {
  WideTracer { top: references.size, waiting: references, unread, survivors }
}

// Marks all that's reachable, or gives up and returns false if the marks don't allow so many.
pub simd fn WideTracer.run(edit self, edit memory: any Memory, edit marks: any Marks) -> Bool {
  spec graph = (old memory).graph()
  proved require graph.bytes.size == marks.heap_end() and has_room(marks, @survivors)
  proved require if graph.is_sound() { @is_midway(graph, marks.unmarked()) }

  // If it finishes, just the garbage is unmarked.
  claim if graph.is_sound() and result {
    @survivors == graph.live_count()
      and every at: Int { marks.unmarked().has(at) == graph.garbage().has(at) }
  }

  claim @survivors <= max(old @survivors, marks.most_survivors())

  var lanes = [u64(0); lane_count], busy = 0
  loop {
    // It has marked only live objects, and has lost no reference that it needs.
    invariant if graph.is_sound() { @is_midway_with(graph, marks.unmarked(), lanes[..busy]) }

    busy = @fill_lanes(edit memory, edit lanes, busy, proof_only(marks.unmarked()))
    proof if graph.is_sound() and busy == 0 { marking_ends(graph, marks.unmarked(), @survivors) }
    if busy == 0 { return true }
    if not marks.allows(@survivors + busy) { return false }

    // A prefetch holds up the instructions after it while its page is looked up, so they only
    // overlap in a loop of their own.
    for reference in lanes[..busy] { prefetch(memory, marks, reference) }

    // One lane has no other's wait to fill.
    if busy > 1 {
      for reference in lanes[..busy] { marks.prepare(target_of(reference)) }
    }

    @reserve(busy * early_slots)
    busy = @visit(edit memory, edit lanes[..busy], edit marks)
  }
}

// Gives references to as many of the idle lanes as it can, and returns how many are then busy.
inline fn WideTracer.fill_lanes(
  edit self,
  edit memory: any Memory,
  edit lanes: [u64],
  busy: Int,
  free: ProofOnly<ByteSet>,
) -> Int {
  spec graph = (old memory).graph()
  proved require 0 <= busy <= lanes.size
  proved require if graph.is_sound() { @is_midway_with(graph, free, lanes[..busy]) }
  claim busy <= result <= lanes.size
  claim if graph.is_sound() { @is_midway_with(graph, free, lanes[..result]) }
  claim result == lanes.size or (@top == 0 and @unread.size == 0)

  var filled = busy
  while filled < lanes.size {
    invariant if graph.is_sound() { @is_midway_with(graph, free, lanes[..filled]) }

    if @top > 0 {
      @top -= 1
      lanes[filled] = @waiting[@top]
      filled += 1
    } else {
      slots = @unread.pop() else break
      @read_batch(edit memory, slots)
    }
  }

  filled
}

// Visits each lane's object, and gives the lane the top reference. Returns how many lanes got one,
// which it moves to the front.
inline fn WideTracer.visit(
  edit self,
  edit memory: any Memory,
  edit lanes: [u64],
  edit marks: any Marks,
) -> Int {
  spec graph = (old memory).graph()
  proved require graph.bytes.size == marks.heap_end()
  proved require if graph.is_sound() { @is_midway_with(graph, marks.unmarked(), lanes) }
  proved require has_room(marks, @survivors) and @survivors + lanes.size <= marks.most_survivors()
  claim has_room(marks, @survivors)
  claim 0 <= result <= lanes.size and @survivors <= old @survivors + lanes.size
  claim if graph.is_sound() { @is_midway_with(graph, marks.unmarked(), lanes[..result]) }

  edit waiting = @waiting[..]
  var top: Int = @top, survivors: Int = @survivors, busy = 0
  for lane in 0..lanes.size {
    invariant 0 <= busy <= lane and survivors <= old @survivors + lane and top >= 0
    invariant if graph.is_sound() {
      graph.is_progress(marks.unmarked(), survivors)
        and is_tracked(graph, marks.unmarked(), waiting, top, @unread, lanes, busy, lane)
    }

    spec free = marks.unmarked()
    address = target_of(lanes[lane])
    if marks.is_new(address) {
      shape = memory.header(address)
      marks.add(Stretch { start: address, end: address + shape.size() })
      proof if graph.is_sound() {
        live_object_fits(graph, address)
        marking_goes_on(graph, address, free, marks.unmarked(), survivors)
      }

      survivors += 1
      if shape.references <= early_slots {
        // A branch on the number of references would often be mispredicted. So this reads the last
        // slot again, or the header, in place of one that the object doesn't have.
        last = address + word_size * Int(shape.references)
        spec (stacked, stacked_top) = (waiting, top)
        for i in 1..early_slots + 1 {
          invariant if graph.is_sound() {
            has_added(
              graph,
              stacked,
              stacked_top,
              waiting,
              top,
              address + word_size,
              min(address + word_size * i, last + word_size),
            )
          }

          slot = address + word_size * i
          reference = memory.load(min(slot, last))
          waiting[top] = reference
          is_target = (reference != 0) & (slot <= last)
          top += Int(is_target)
          if lanes.size <= few_lanes and is_target { prefetch(memory, marks, reference) }
        }
      } else {
        @unread.push(shape.slots(address))
      }
    }

    prove if graph.is_sound() {
      is_tracked(graph, marks.unmarked(), waiting, top, @unread, lanes, busy, lane + 1)
    }

    taken = Int(top > 0)
    top -= taken
    lanes[busy] = waiting[top]
    busy += taken
  }

  (@top, @survivors) = (top, survivors)
  busy
}

inline fn prefetch(memory: any Memory, marks: any Marks, reference: u64) {
  proved require if memory.graph().is_sound() { memory.graph().is_live_reference(reference) }

  memory.prefetch(target_of(reference))
  memory.prefetch(early_slots_end(reference) - 1)
  marks.prefetch(target_of(reference))
}

fn WideTracer.reserve(edit self, count: Size) {
  claim @waiting.size >= (old @waiting).size
  claim every i in 0..(old @waiting).size { @waiting[i] == (old @waiting)[i] }

  if @waiting.size < @top + count { @waiting.grow_to(@top + count, 0) }
}

// Stacks the first batch of the references in some slots, and leaves the rest unread.
inline fn WideTracer.read_batch(edit self, edit memory: any Memory, slots: Stretch) {
  spec graph = (old memory).graph()
  proved require if graph.is_sound() {
    graph.are_slots(slots.start, slots.end) and has_only_live(graph, @waiting, @top, @unread)
  }

  claim if graph.is_sound() {
    has_only_live(graph, @waiting, @top, @unread) and every reference: u64 {
      if has_put_off(graph, old @waiting, old @top, old @unread, reference)
          or graph.holds(slots.start, slots.end, reference) {
        has_put_off(graph, @waiting, @top, @unread, reference)
      }
    }
  }

  end = min(slots.end, slots.start + batch_size * word_size)
  if end < slots.end { @unread.push(Stretch { start: end, end: slots.end }) }

  @reserve(batch_size)
  for i in 0..(end - slots.start) / word_size {
    invariant if graph.is_sound() {
      has_added(
        graph,
        old @waiting,
        old @top,
        @waiting,
        @top,
        slots.start,
        slots.start + i * word_size,
      )
    }

    slot = slots.start + i * word_size
    reference = memory.load(slot)
    @waiting[@top] = reference
    @top += Int(reference != 0)
  }
}
