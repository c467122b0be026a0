// Finds the reachable objects where their order doesn't matter.
//
// A scattered survivor is a cache miss, and thirty of those take little longer than one if they're
// asked for together. So this follows many paths side by side, each in a lane. In every round it
// prefetches all the lanes' objects, and then visits them. An object's lane goes to one of its own
// targets if it has any, so a long list doesn't wait its turn behind a tree or an array.

import ./bitmap { Bitmap }
import ./layout { early_slots, early_slots_end, target_of }
import ./memory { Memory }
import ./stretch { Stretch, word_size }
import ./workspace { Workspace }

const lane_count = 32

// When only this many are busy, each prefetches its next object without waiting for the others.
const few_lanes = 8

// The references of an object that has more than a few are read this many at a time, and only when
// a lane is idle. Stacking them all could take as much memory as the survivors do.
const batch_size = 32

pub trait Marks {
  // Says whether the tracer should go on until there may be this many survivors.
  allows(self, survivors: Int) -> Bool

  // These get ready for an `is_new` of an address. The first is cheap enough to repeat, and the
  // second runs while the objects are on their way.
  prefetch(self, address: Size)
  prepare(edit self, address: Size)

  is_new(edit self, address: Size) -> Bool

  // Marks the object that `is_new` just accepted.
  add(edit self, survivor: Stretch)
}

pub Workspace is Marks {
  // A survivor adds one stretch at most, so these few can't fill the workspace in any order. If
  // they're mostly neighbors, the ordered tracer is faster, since it keeps the cursor on them.
  fn allows(self, survivors: Int) -> Bool { survivors < @capacity and survivors < 2 * @count + 256 }

  fn prefetch(self, _address: Size) {}
  fn prepare(edit self, address: Size) { @prefetch_leaf(address) }
  fn is_new(edit self, address: Size) -> Bool { @seek(address) }

  fn add(edit self, survivor: Stretch) {
    if not @carve(survivor) { panic("there are too few survivors to fill the workspace") }
  }
}

pub Bitmap is Marks {
  fn allows(self, _survivors: Int) -> Bool { true }
  fn prefetch(self, address: Size) { @prefetch_marks(address) }
  fn prepare(edit self, _address: Size) {}
  fn is_new(edit self, address: Size) -> Bool { not @is_marked(address) }
  fn add(edit self, survivor: Stretch) { @mark(survivor) }
}

pub type WideTracer {
  // A stack of the references that are waiting for a lane, in `waiting[..top]`.
  waiting: List<u64>,
  top: Size,
  // The slots of marked objects that haven't been read yet.
  unread: List<Stretch>,
  pub readonly survivors: Size,
}

// Starts from some references and some slots, with a count of the objects that are marked already.
pub fn WideTracer.new(
  take references: List<u64>,
  take unread: List<Stretch>,
  survivors: Size,
) -> WideTracer {
  WideTracer { top: references.size, waiting: references, unread, survivors }
}

// Marks all that's reachable, or gives up and returns false if the marks don't allow so many.
pub simd fn WideTracer.run(edit self, edit memory: any Memory, edit marks: any Marks) -> Bool {
  var lanes = [u64(0); lane_count], busy = 0
  loop {
    busy += @fill_lanes(edit memory, edit lanes[busy..])
    if busy == 0 { return true }
    if not marks.allows(@survivors + busy) { return false }

    // A prefetch holds up the instructions after it while its page is looked up, so they only
    // overlap in a loop of their own.
    for reference in lanes[..busy] { prefetch(memory, marks, reference) }

    // One lane has no other's wait to fill.
    if busy > 1 {
      for reference in lanes[..busy] { marks.prepare(target_of(reference)) }
    }

    @reserve(busy * early_slots)
    busy = @visit(edit memory, edit lanes[..busy], edit marks)
  }
}

// Gives references to as many of some idle lanes as it can, and returns how many.
inline fn WideTracer.fill_lanes(edit self, edit memory: any Memory, edit lanes: [u64]) -> Int {
  var filled = 0
  while filled < lanes.size {
    if @top > 0 {
      @top -= 1
      lanes[filled] = @waiting[@top]
      filled += 1
    } else {
      slots = @unread.pop() else break
      @read_batch(edit memory, slots)
    }
  }

  filled
}

// Visits each lane's object, and gives the lane the top reference. Returns how many lanes got one,
// which it moves to the front.
inline fn WideTracer.visit(
  edit self,
  edit memory: any Memory,
  edit lanes: [u64],
  edit marks: any Marks,
) -> Int {
  edit waiting = @waiting[..]
  var top: Int = @top, survivors: Int = @survivors, busy = 0
  for lane in 0..lanes.size {
    address = target_of(lanes[lane])
    if marks.is_new(address) {
      shape = memory.header(address)
      marks.add(Stretch { start: address, end: address + shape.size() })
      survivors += 1
      if shape.references <= early_slots {
        // A branch on the number of references would often be mispredicted. So this reads the last
        // slot again, or the header, in place of one that the object doesn't have.
        last = address + word_size * Int(shape.references)
        for i in 1..=early_slots {
          slot = address + word_size * i
          reference = memory.load(min(slot, last))
          waiting[top] = reference
          is_target = (reference != 0) & (slot <= last)
          top += Int(is_target)
          if lanes.size <= few_lanes and is_target { prefetch(memory, marks, reference) }
        }
      } else {
        @unread.push(shape.slots(address))
      }
    }

    taken = Int(top > 0)
    top -= taken
    lanes[busy] = waiting[top]
    busy += taken
  }

  (@top, @survivors) = (top, survivors)
  busy
}

inline fn prefetch(memory: any Memory, marks: any Marks, reference: u64) {
  memory.prefetch(target_of(reference))
  memory.prefetch(early_slots_end(reference) - 1)
  marks.prefetch(target_of(reference))
}

fn WideTracer.reserve(edit self, count: Size) {
  if @waiting.size < @top + count { @waiting.grow_to(@top + count, 0) }
}

// Stacks the first batch of the references in some slots, and leaves the rest unread.
inline fn WideTracer.read_batch(edit self, edit memory: any Memory, slots: Stretch) {
  end = min(slots.end, slots.start + batch_size * word_size)
  if end < slots.end { @unread.push(Stretch { start: end, end: slots.end }) }

  @reserve(batch_size)
  for slot in slots.start..end by word_size {
    reference = memory.load(slot)
    @waiting[@top] = reference
    @top += Int(reference != 0)
  }
}
