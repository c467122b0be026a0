// Finds the reachable objects and carves them out of the workspace, until that fills.
//
// The order matters, because each survivor that's put off leaves a gap, and gaps fill the
// workspace. So the tracer follows a few references at a time, and goes on with the nearest of
// their objects. That crosses a list or a tree roughly in order of address, however its fields are
// arranged.

import masks
import ./layout { early_slots, early_slots_end, target_of }
import ./memory { Memory }
import ./stretch { Stretch, word_size }
import ./wide_tracer { WideTracer }
import ./workspace { Workspace }

// The most references that are followed before the tracer turns to the objects that they led to.
const batch_size = 16
const batch_bytes = batch_size * word_size

// Some slots of a marked object, whose references haven't been followed yet. The mask has a bit for
// each slot in their first batch that isn't empty.
data Pending { start: Size, end: Size, mask: u64 }

fn Pending.has_more_batches(self) -> Bool { @end - @start > batch_bytes }

pub type Tracer {
  // The pending slots are in `stack[..top]`.
  stack: List<Pending> = [],
  top: Int = 0,
  roots_done: Size = 0,
  pub readonly survivors: Size = 0,
}

pub fn Tracer.new() -> Tracer { Tracer {} }

// Marks all that the roots reach. If it returns false, the workspace filled first.
pub simd fn Tracer.run(
  edit self,
  edit memory: any Memory,
  roots: [u64],
  edit workspace: Workspace,
) -> Bool {
  loop {
    if @stack.size <= @top + batch_size {
      @stack.grow_by(@stack.size + batch_size + 1, Pending { start: 0, end: 0, mask: 0 })
    }

    if @top > 0 {
      if not @follow(edit memory, edit workspace) { return false }
    } else {
      root = roots.get(@roots_done) else return true
      if not @visit(edit memory, root, edit workspace) { return false }
      @roots_done += 1
    }
  }
}

// Returns a tracer for the work that's left after the workspace has filled.
pub fn Tracer.rest(self, roots: [u64]) -> WideTracer {
  unread = @stack[..@top].map(slots => Stretch { start: slots.start, end: slots.end })
  WideTracer.new(roots[@roots_done..].list(), unread, @survivors)
}

// Follows the first batch of the references on top of the stack, and leaves the rest pending.
inline fn Tracer.follow(edit self, edit memory: any Memory, edit workspace: Workspace) -> Bool {
  @top -= 1
  slots = @stack[@top]
  if slots.has_more_batches() {
    @put_off(edit memory, look_at(edit memory, slots.start + batch_bytes, slots.end))
  }

  // Stepping through the mask lets the processor guess the next slot, where counting its zeros
  // would make each object of a list wait for the last one's mask.
  first_found = @top
  var mask = slots.mask, slot: Int = slots.start
  while mask != 0 {
    if mask & 1 == 1 and not @visit(edit memory, memory.load(slot), edit workspace) {
      @push(Pending { start: slot, end: min(slots.end, slots.start + batch_bytes), mask })
      return false
    }

    mask >>= 1
    slot += word_size
  }

  if @top - first_found > 1 {
    put_nearest_last(edit @stack[first_found..@top], slots.start)
  }

  true
}

// Marks a reference's target unless it's marked already. Returns false if there's no room to.
inline fn Tracer.visit(
  edit self,
  edit memory: any Memory,
  reference: u64,
  edit workspace: Workspace,
) -> Bool {
  address = target_of(reference)
  if not workspace.seek(address) { return true }
  shape = memory.header(address)
  if not workspace.carve(Stretch { start: address, end: address + shape.size() }) { return false }
  @survivors += 1

  Stretch { start, end } = shape.slots(address)
  if shape.references > early_slots {
    @put_off(edit memory, look_at(edit memory, start, end))
  } else {
    // A branch on the number of references would often be mispredicted. So this reads the last slot
    // again, or the header, in place of one that the object doesn't have.
    last = early_slots_end(reference) - word_size
    var mask = u64(0)
    for i in 0..early_slots {
      mask |= u64(memory.load(min(start + i * word_size, last)) != 0) << i
    }

    @put_off(edit memory, Pending { start, end, mask: mask & ((1 << shape.references) - 1) })
  }

  true
}

// Leaves some slots for later, and starts to fetch their first targets, since most of the time goes
// on waiting for memory. Those are all survivors. Fetching the bytes after an object would speed up
// a run of neighbors, but they may be dead.
inline fn Tracer.put_off(edit self, edit memory: any Memory, slots: Pending) {
  if slots.mask == 0 and not slots.has_more_batches() { return }
  @push(slots)
  var mask = slots.mask
  while mask != 0 {
    reference = memory.load(slots.start + mask.trailing_zeros() * word_size)
    memory.prefetch(target_of(reference))
    memory.prefetch(early_slots_end(reference) - 1)
    mask = masks.clear_first_set_bit(mask)
  }
}

inline fn Tracer.push(edit self, slots: Pending) {
  @stack[@top] = slots
  @top += 1
}

inline fn look_at(edit memory: any Memory, start: Size, end: Size) -> Pending {
  var mask = u64(0)
  for i in 0..min((end - start) / word_size, batch_size) {
    mask |= u64(memory.load(start + i * word_size) != 0) << i
  }

  Pending { start, end, mask }
}

// An insertion sort, since there are seldom more than two.
fn put_nearest_last(edit found: [Pending], address: Size) {
  for i in 1..found.size {
    slots = found[i]
    distance = (slots.start - address).abs()
    var at = i
    while at > 0 and (found[at - 1].start - address).abs() < distance {
      found[at] = found[at - 1]
      at -= 1
    }

    found[at] = slots
  }
}
