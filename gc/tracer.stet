// Finds the reachable objects and carves them out of the workspace, until that fills.
//
// The order matters, because each survivor that's put off leaves a gap, and gaps fill the
// workspace. So the tracer follows a few references at a time, and goes on with the nearest of
// their objects. That crosses a list or a tree roughly in order of address, however its fields are
// arranged.

import ./memory { Memory }
import ./wide_tracer { WideTracer }
import ./layout { decode_reference, target_of }
import ./stretch { Stretch, word_size }
import ./workspace { Workspace }

// The most references that are followed before the tracer turns to the objects that they led to.
const batch_size = 16

pub type Tracer {
  // The slots of marked objects whose references haven't been followed yet.
  pending: List<Stretch> = [],
  roots_done: Size = 0,
  pub readonly survivors: Size = 0,
}

pub fn Tracer.new() -> Tracer { Tracer {} }

// Marks all that the roots reach. If it returns false, the workspace filled first.
pub fn Tracer.run(
  edit self,
  edit memory: any Memory,
  roots: [u64],
  edit workspace: Workspace,
) -> Bool {
  loop {
    while @pending.pop() is some(slots) {
      if not @follow(edit memory, slots, edit workspace) { return false }
    }

    root = roots.get(@roots_done) else return true
    if not @visit(edit memory, target_of(root), edit workspace) { return false }
    @roots_done += 1
  }
}

// Follows the first batch of the references in some slots, and leaves the rest pending.
fn Tracer.follow(
  edit self,
  edit memory: any Memory,
  slots: Stretch,
  edit workspace: Workspace,
) -> Bool {
  end = end_of_batch(slots)
  if end < slots.end {
    @put_off(edit memory, Stretch { start: end, end: slots.end }, workspace)
  }

  first_found = @pending.size
  for slot in slots.start..end by word_size {
    target = decode_reference(memory.load(slot)) else continue
    if not @visit(edit memory, target, edit workspace) {
      @pending.push(Stretch { start: slot, end })
      return false
    }
  }

  put_nearest_last(edit @pending[first_found..], slots.start)
  true
}

// Marks an object unless it's marked already. Returns false if there's no room to.
inline fn Tracer.visit(
  edit self,
  edit memory: any Memory,
  address: Size,
  edit workspace: Workspace,
) -> Bool {
  if not workspace.seek(address) { return true }
  shape = memory.header(address)
  if not workspace.carve(Stretch { start: address, end: address + shape.size() }) { return false }
  @survivors += 1
  if shape.references > 0 { @put_off(edit memory, shape.slots(address), workspace) }
  true
}

// Leaves some slots for later, and starts to fetch their first targets, since most of the time goes
// on waiting for memory. Those are all survivors. Fetching the bytes after an object would speed up
// a run of neighbors, but they may be dead.
inline fn Tracer.put_off(edit self, edit memory: any Memory, slots: Stretch, workspace: Workspace) {
  @pending.push(slots)
  for slot in slots.start..end_of_batch(slots) by word_size {
    target = decode_reference(memory.load(slot)) else continue
    memory.prefetch(target)
  }
}

fn end_of_batch(slots: Stretch) -> Size { min(slots.end, slots.start + batch_size * word_size) }

// An insertion sort, since there are seldom more than two.
fn put_nearest_last(edit found: [Stretch], address: Size) {
  for i in 1..found.size {
    slots = found[i]
    distance = (slots.start - address).abs()
    var at = i
    while at > 0 and (found[at - 1].start - address).abs() < distance {
      found[at] = found[at - 1]
      at -= 1
    }

    found[at] = slots
  }
}

// Returns a tracer for the work that's left after the workspace has filled.
pub fn Tracer.rest(take self, roots: [u64]) -> WideTracer {
  WideTracer.new(roots[@roots_done..].list(), @pending, @survivors)
}
