// What's true of the ordered tracer between its steps.

part of tracer

spec fn Pending.batch_end(self) -> Int { min(@end, @start + batch_bytes) }

// The mask has a bit for each of these slots that isn't empty, and no others.
spec fn is_exact_batch(graph: Graph, start: Int, end: Int, mask: u64) -> Bool {
  graph.are_slots(start, end) and end - start <= batch_bytes and every k in 0..64 {
    has_bit(mask, k) == (start + k * word_size < end and graph.word(start + k * word_size) != 0)
  }
}

spec fn Pending.is_exact(self, graph: Graph) -> Bool {
  graph.are_slots(@start, @end) and is_exact_batch(graph, @start, @batch_end(), @mask)
}

spec fn Tracer.has_exact_stack(self, graph: Graph) -> Bool {
  0 <= @top <= @stack.size and every i in 0..@top { @stack[i].is_exact(graph) }
}

spec fn Tracer.has_stacked(self, graph: Graph, reference: u64) -> Bool {
  any i in 0..min(@top, @stack.size) { graph.holds(@stack[i].start, @stack[i].end, reference) }
}

spec fn Tracer.has_stack_of(self, graph: Graph, earlier: Tracer) -> Bool {
  (@has_exact_stack(graph) or not earlier.has_exact_stack(graph)) and every reference: u64 {
    if earlier.has_stacked(graph, reference) { @has_stacked(graph, reference) }
  }
}

// It has marked only live objects, and each has added one stretch at most.
spec fn Tracer.is_right(self, graph: Graph, workspace: Workspace) -> Bool {
  graph.is_progress(workspace.free(), @survivors)
    and workspace.count <= @survivors + 1
    and @has_exact_stack(graph)
}

// Each reference that's needed is on the stack, among the roots that are left, or in some slots
// that it has in hand.
pub spec fn Tracer.is_midway(self, graph: Graph, workspace: Workspace, in_hand: Stretch) -> Bool {
  @is_right(graph, workspace) and every reference: u64 {
    if graph.needs(workspace.free(), reference) {
      @has_stacked(graph, reference)
        or graph.holds(in_hand.start, in_hand.end, reference)
        or any i in @roots_done..graph.roots.size { graph.roots[i] == reference }
    }
  }
}

spec fn is_stuck(graph: Graph, workspace: Workspace) -> Bool {
  workspace.count == workspace.capacity
    and (not graph.is_sound()
      or (graph.would_split(workspace.free()) and graph.live_count() >= workspace.capacity))
}

proof fn empty_batch_holds_nothing(graph: Graph, start: Int, end: Int, mask: u64) {
  require is_exact_batch(graph, start, end, mask)
  claim if mask == 0 {
    every reference: u64 { not graph.holds(start, end, reference) }
  }
}

proof fn order_is_ignored(graph: Graph, before: Tracer, after: Tracer, first: Int) {
  require 0 <= first <= before.top <= before.stack.size
  require after.top == before.top, after.stack.size == before.stack.size
  require every i in 0..first { after.stack[i] == before.stack[i] }
  require is_permutation(after.stack[first..after.top], before.stack[first..before.top])
  claim after.has_stack_of(graph, before)
}

pub spec fn Tracer.leads_to(self, roots: [u64], rest: WideTracer) -> Bool {
  0 <= @top <= @stack.size
    and @roots_done <= roots.size
    and rest.survivors == @survivors
    and rest.waiting == roots[@roots_done..]
    and rest.top == rest.waiting.size
    and rest.unread.size == @top
    and every i in 0..@top {
      rest.unread[i].start == @stack[i].start and rest.unread[i].end == @stack[i].end
    }
}

pub proof fn rest_is_midway(graph: Graph, tracer: Tracer, workspace: Workspace, rest: WideTracer) {
  require graph.is_sound(),
    tracer.is_midway(graph, workspace, no_bytes),
    tracer.leads_to(graph.roots, rest)
  require every root in graph.roots { graph.is_live_reference(root) }
  claim rest.is_midway(graph, workspace.free())
}
