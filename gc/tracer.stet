// Finds the reachable objects and carves them out of the workspace, until that fills.
//
// The order matters, because each survivor that's put off leaves a gap, and gaps fill the
// workspace. So the tracer follows a few references at a time, and goes on with the nearest of
// their objects. That crosses many lists and trees roughly in order of address, whichever of their
// fields comes first.

part proofs/tracer

import masks
import ./byte_set { ByteSet }
import ./graph {
  Graph, live_object_fits, marking_ends, marking_goes_on, marking_is_unfinished, marking_starts,
  target,
}
import ./layout { early_slots, early_slots_end, target_of }
import ./memory { Memory }
import ./stretch { Stretch, no_bytes, word_size }
import ./wide_tracer { WideTracer }
import ./workspace { Workspace }

// The most references that are followed before the tracer turns to the objects that they led to.
const batch_size = 16
const batch_bytes = batch_size * word_size

// Some slots of a marked object, whose references haven't been followed yet. The mask has a bit for
// each slot in their first batch that isn't empty.
data Pending { start: Size, end: Size, mask: u64 }

fn Pending.has_more_batches(self) -> Bool { @end - @start > batch_bytes }

pub type Tracer {
  // The pending slots are in `stack[..top]`.
  stack: List<Pending> = [],
  top: Int = 0,
  roots_done: Size = 0,
  pub readonly survivors: Size = 0,
}

pub fn Tracer.new() -> Tracer { Tracer {} }

// Marks all that the roots reach. If it returns false, the workspace filled first.
pub simd fn Tracer.run(
  edit self,
  edit memory: any Memory,
  roots: [u64],
  edit workspace: Workspace,
) -> Bool {
  spec graph = (old memory).graph()
  proved require @top == 0 and @roots_done == 0 and @survivors == 0 and graph.roots == roots
  proved require workspace.count <= 1
  proved require every at: Int { workspace.free().has(at) == (0 <= at < graph.bytes.size) }

  // If it finishes, just the garbage is free.
  claim if graph.is_sound() and result {
    @survivors == graph.live_count()
      and every at: Int { workspace.free().has(at) == graph.garbage().has(at) }
  }

  // Otherwise the workspace is full, which takes many survivors, and no work has been lost.
  claim result or workspace.count == workspace.capacity
  claim if graph.is_sound() and not result {
    graph.would_split(workspace.free())
      and graph.live_count() >= workspace.capacity
      and @is_midway(graph, workspace, no_bytes)
  }

  proof if graph.is_sound() { marking_starts(graph, workspace.free()) }
  loop {
    // It has marked only live objects, and has lost no reference that it needs.
    invariant if graph.is_sound() { @is_midway(graph, workspace, no_bytes) }

    if @stack.size <= @top + batch_size {
      @stack.grow_by(@stack.size + batch_size + 1, Pending { start: 0, end: 0, mask: 0 })
    }

    if @top > 0 {
      if not @follow(edit memory, edit workspace) { return false }
    } else {
      root = roots.get(@roots_done) else {
        proof if graph.is_sound() { marking_ends(graph, workspace.free(), @survivors) }
        return true
      }

      if not @visit(edit memory, root, edit workspace) { return false }
      @roots_done += 1
    }
  }
}

// Returns a tracer for the work that's left after the workspace has filled.
pub fn Tracer.rest(self, roots: [u64]) -> WideTracer {
  claim @leads_to(roots, result)

  unread = @stack[..@top].map(slots => Stretch { start: slots.start, end: slots.end })
  WideTracer.new(roots[@roots_done..].list(), unread, @survivors)
}

// Follows the first batch of the references on top of the stack, and leaves the rest pending.
inline fn Tracer.follow(edit self, edit memory: any Memory, edit workspace: Workspace) -> Bool {
  spec graph = (old memory).graph()
  proved require if graph.is_sound() { @is_midway(graph, workspace, no_bytes) }
  claim if graph.is_sound() { @is_midway(graph, workspace, no_bytes) }
  claim result or is_stuck(graph, workspace)

  @top -= 1
  slots = @stack[@top]
  if slots.has_more_batches() {
    @put_off(edit memory, look_at(edit memory, slots.start + batch_bytes, slots.end))
  }

  // Stepping through the mask lets the processor guess the next slot, where counting its zeros
  // would make each object of a list wait for the last one's mask.
  first_found = @top
  var mask = slots.mask, slot: Int = slots.start
  spec batch_end = min(slots.end, slots.start + batch_bytes)
  while mask != 0 {
    invariant if graph.is_sound() {
      slots.start <= slot <= batch_end
        and is_exact_batch(graph, slot, batch_end, mask)
        and @is_midway(graph, workspace, Stretch { start: slot, end: batch_end })
    }

    if mask & 1 == 1 and not @visit(edit memory, memory.load(slot), edit workspace) {
      @push(Pending { start: slot, end: min(slots.end, slots.start + batch_bytes), mask })
      return false
    }

    mask >>= 1
    slot += word_size
  }

  proof if graph.is_sound() { empty_batch_holds_nothing(graph, slot, batch_end, mask) }
  if @top - first_found > 1 {
    spec before = self
    put_nearest_last(edit @stack[first_found..@top], slots.start)
    proof order_is_ignored(graph, before, self, first_found)
  }

  true
}

// Marks a reference's target unless it's marked already. Returns false if there's no room to.
inline fn Tracer.visit(
  edit self,
  edit memory: any Memory,
  reference: u64,
  edit workspace: Workspace,
) -> Bool {
  spec graph = (old memory).graph()
  proved require if graph.is_sound() {
    graph.is_live_reference(reference) and @is_right(graph, workspace)
  }

  claim if graph.is_sound() { @is_right(graph, workspace) }
  claim @top >= old @top
  claim result or is_stuck(graph, workspace)

  // The stack takes on whatever is newly needed.
  claim if graph.is_sound() {
    every other: u64 {
      if graph.needs(workspace.free(), other) {
        (not result or other != reference)
          and (@has_stacked(graph, other)
            or (graph.needs((old workspace).free(), other)
              and not (old self).has_stacked(graph, other)))
      }
    }
  }

  spec free = workspace.free()
  address = target_of(reference)
  if not workspace.seek(address) { return true }
  shape = memory.header(address)
  if not workspace.carve(Stretch { start: address, end: address + shape.size() }) {
    proof if graph.is_sound() { marking_is_unfinished(graph, address, free, @survivors) }
    return false
  }

  proof if graph.is_sound() {
    live_object_fits(graph, address)
    marking_goes_on(graph, address, free, workspace.free(), @survivors)
  }

  @survivors += 1

  Stretch { start, end } = shape.slots(address)
  if shape.references > early_slots {
    @put_off(edit memory, look_at(edit memory, start, end))
  } else {
    // A branch on the number of references would often be mispredicted. So this reads the last slot
    // again, or the header, in place of one that the object doesn't have.
    last = early_slots_end(reference) - word_size
    var mask = u64(0)
    for i in 0..early_slots {
      invariant every k in 0..64 {
        has_bit(mask, k) == (k < i and graph.word(min(start + k * word_size, last)) != 0)
      }

      mask |= u64(memory.load(min(start + i * word_size, last)) != 0) << i
    }

    @put_off(edit memory, Pending { start, end, mask: mask & ((1 << shape.references) - 1) })
  }

  true
}

// Leaves some slots for later, and starts to fetch their first targets, since most of the time goes
// on waiting for memory. Those are all survivors. Fetching the bytes after an object would speed up
// a run of neighbors, but they may be dead.
inline fn Tracer.put_off(edit self, edit memory: any Memory, slots: Pending) {
  spec graph = (old memory).graph()
  proved require if graph.is_sound() { slots.is_exact(graph) and @has_exact_stack(graph) }
  claim @top >= old @top
  claim if graph.is_sound() {
    @has_exact_stack(graph) and every reference: u64 {
      if (old self).has_stacked(graph, reference)
          or graph.holds(slots.start, slots.end, reference) {
        @has_stacked(graph, reference)
      }
    }
  }

  proof if graph.is_sound() {
    empty_batch_holds_nothing(graph, slots.start, slots.batch_end(), slots.mask)
  }

  if slots.mask == 0 and not slots.has_more_batches() { return }
  @push(slots)
  var mask = slots.mask
  while mask != 0 {
    invariant every k in 0..64 {
      if has_bit(mask, k) { has_bit(slots.mask, k) }
    }

    reference = memory.load(slots.start + mask.trailing_zeros() * word_size)
    memory.prefetch(target_of(reference))
    memory.prefetch(early_slots_end(reference) - 1)
    mask = masks.clear_first_set_bit(mask)
  }
}

inline fn Tracer.push(edit self, slots: Pending) {
  claim @top == old @top + 1 and @stack == (old @stack).with_item_at(old @top, slots)

  @stack[@top] = slots
  @top += 1
}

inline fn look_at(edit memory: any Memory, start: Size, end: Size) -> Pending {
  spec graph = (old memory).graph()
  proved require if graph.is_sound() { graph.are_slots(start, end) }
  claim result.start == start and result.end == end
  claim if graph.is_sound() { result.is_exact(graph) }

  var mask = u64(0)
  for i in 0..min((end - start) / word_size, batch_size) {
    invariant every k in 0..64 {
      has_bit(mask, k) == (k < i and graph.word(start + k * word_size) != 0)
    }

    mask |= u64(memory.load(start + i * word_size) != 0) << i
  }

  Pending { start, end, mask }
}

// An insertion sort, since there are seldom more than two.
fn put_nearest_last(edit found: [Pending], address: Size) {
  claim is_permutation(found, old found)

  for i in 1..found.size {
    slots = found[i]
    distance = (slots.start - address).abs()
    var at = i
    while at > 0 and (found[at - 1].start - address).abs() < distance {
      invariant 0 <= at < found.size and is_permutation(found.with_item_at(at, slots), old found)

      found[at] = found[at - 1]
      at -= 1
    }

    found[at] = slots
  }
}
