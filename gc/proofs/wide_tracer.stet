// What's true of the wide tracer between its steps.

part of wide_tracer

spec fn are_live(graph: Graph, references: [u64], start: Int, end: Int) -> Bool {
  0 <= start <= end <= references.size
    and every i in start..end { graph.is_live_reference(references[i]) }
}

spec fn is_among(reference: u64, references: [u64], start: Int, end: Int) -> Bool {
  any i in max(start, 0)..min(end, references.size) { references[i] == reference }
}

spec fn has_only_live(graph: Graph, waiting: [u64], top: Int, unread: [Stretch]) -> Bool {
  are_live(graph, waiting, 0, top)
    and every slots in unread { graph.are_slots(slots.start, slots.end) }
}

spec fn has_put_off(
  graph: Graph,
  waiting: [u64],
  top: Int,
  unread: [Stretch],
  reference: u64,
) -> Bool {
  is_among(reference, waiting, 0, top)
    or any slots in unread { graph.holds(slots.start, slots.end, reference) }
}

// All its references are to live objects, and it has each one that's needed. The lanes that count
// are those before `busy`, and those from `next` on.
spec fn is_tracked(
  graph: Graph,
  free: ByteSet,
  waiting: [u64],
  top: Int,
  unread: [Stretch],
  lanes: [u64],
  busy: Int,
  next: Int,
) -> Bool {
  has_only_live(graph, waiting, top, unread)
    and are_live(graph, lanes, 0, busy)
    and are_live(graph, lanes, next, lanes.size)
    and every reference: u64 {
      if graph.needs(free, reference) {
        has_put_off(graph, waiting, top, unread, reference)
          or is_among(reference, lanes, 0, busy)
          or is_among(reference, lanes, next, lanes.size)
      }
    }
}

spec fn WideTracer.is_midway_with(self, graph: Graph, free: ByteSet, lanes: [u64]) -> Bool {
  graph.is_progress(free, @survivors)
    and is_tracked(graph, free, @waiting, @top, @unread, lanes, 0, 0)
}

pub spec fn WideTracer.is_midway(self, graph: Graph, free: ByteSet) -> Bool {
  @is_midway_with(graph, free, [])
}

// A stack has all that it had before, and the references in some slots.
spec fn has_added(
  graph: Graph,
  before: [u64],
  before_top: Int,
  stack: [u64],
  top: Int,
  start: Int,
  end: Int,
) -> Bool {
  are_live(graph, stack, 0, top) and every reference: u64 {
    if is_among(reference, before, 0, before_top) or graph.holds(start, end, reference) {
      is_among(reference, stack, 0, top)
    }
  }
}

// The marks have room for all the survivors that they'd still allow.
spec fn has_room(marks: any Marks, survivors: Int) -> Bool {
  survivors + marks.room() >= marks.most_survivors()
}
