// Why marking ends with just the live objects, in whatever order it goes.

part of graph

pub spec fn Graph.is_live_reference(self, reference: u64) -> Bool {
  @is_live(target(reference)) and @is_exact(reference)
}

// These are some of a live object's slots.
pub spec fn Graph.are_slots(self, start: Int, end: Int) -> Bool {
  start <= end and start % 8 == 0 and end % 8 == 0 and every at in start..end {
    if at % 8 == 0 {
      @may_read(at, 8) and (@word(at) == 0 or @is_live_reference(@word(at)))
    }
  }
}

// The bytes that are no longer free are those of so many whole live objects.
pub spec fn Graph.is_progress(self, free: ByteSet, survivors: Int) -> Bool {
  opaque

  claim if result { free.has_whole_words() }

  survivors == @count_outside(free, @bytes.size)
    and free.has_whole_words()
    and (every at: Int {
      if free.has(at) { 0 <= at < @bytes.size }
    })
    and (every at in 0..@bytes.size { free.has(at) or @is_live_byte(at) })
    and every object: Int {
      if @is_live(object) {
        every at in object..@end(object) { free.has(at) == free.has(object) }
      }
    }
}

// A root or a marked object has this reference, and its target isn't marked yet. A tracer mustn't
// lose track of one.
pub spec fn Graph.needs(self, free: ByteSet, reference: u64) -> Bool {
  opaque

  claim if result { free.has(target(reference)) and reference != 0 }

  reference != 0
    and free.has(target(reference))
    and (@roots.has(reference) or any object: Int {
      @is_live(object) and not free.has(object) and @refers(object, reference)
    })
}

pub proof fn roots_are_live(graph: Graph) {
  claim every root in graph.roots { graph.is_live(target(root)) }
}

proof fn reached_is_live(graph: Graph, object: Int, steps: Steps) {
  require graph.reaches_within(object, steps.count)
  claim graph.is_live(object)
}

pub proof fn target_is_live(graph: Graph, source: Int, reference: u64) {
  require graph.is_live(source), graph.refers(source, reference), 0 <= source <= 1 << 56
  claim graph.is_live(target(reference))

  prove every steps: Steps {
    if graph.reaches_within(source, steps.count) { graph.is_live(target(reference)) }
  } by {
    reached_is_live(graph, target(reference), Steps { count: max(steps.count, 0) + 1 })
  }
}

// The set has each root's target, and the targets of each live object that it has.
pub spec fn Graph.is_closed(self, objects: ByteSet) -> Bool {
  (every root in @roots { objects.has(target(root)) }) and every object: Int {
    if @is_live(object) and objects.has(object) {
      every reference: u64 {
        if @refers(object, reference) { objects.has(target(reference)) }
      }
    }
  }
}

pub proof fn closed_has_live(graph: Graph, objects: ByteSet) {
  require graph.is_closed(objects)
  claim every object: Int {
    if graph.is_live(object) { objects.has(object) }
  }

  prove every steps: Steps {
    every object: Int {
      if graph.reaches_within(object, steps.count) { objects.has(object) }
    }
  } by {
    closed_has_reached(graph, objects, steps.count)
  }
}

proof fn closed_has_reached(graph: Graph, objects: ByteSet, steps: Int) {
  require graph.is_closed(objects)
  decreases steps
  claim every object: Int {
    if graph.reaches_within(object, steps) { objects.has(object) }
  }

  if steps > 0 { closed_has_reached(graph, objects, steps - 1) }
}

pub proof fn live_object_fits(graph: Graph, object: Int) {
  require graph.is_sound(), graph.is_live(object), 0 <= object <= 1 << 56
  claim object % 8 == 0 and graph.end(object) <= graph.bytes.size
  claim graph.are_slots(object + 8, graph.slots_end(object))

  prove every at in object + 8..graph.slots_end(object) {
    if at % 8 == 0 and graph.word(at) != 0 { graph.is_live_reference(graph.word(at)) }
  } by {
    target_is_live(graph, object, graph.word(at))
  }
}

pub proof fn marking_starts(graph: Graph, free: ByteSet) {
  require graph.is_sound(), every at: Int { free.has(at) == (0 <= at < graph.bytes.size) }
  claim graph.is_progress(free, 0)
  claim every root in graph.roots { graph.is_live_reference(root) }
  claim every reference: u64 {
    if graph.needs(free, reference) { graph.roots.has(reference) }
  }
}

// Says that marking an object is all that changed the free bytes.
pub spec fn Graph.marks(self, object: Int, before: ByteSet, after: ByteSet) -> Bool {
  every at: Int {
    after.has(at) == (before.has(at) and not object <= at < @end(object))
  }
}

pub proof fn marking_goes_on(
  graph: Graph,
  object: Size,
  before: ByteSet,
  after: ByteSet,
  survivors: Int,
) {
  require graph.is_sound(), graph.is_progress(before, survivors)
  require graph.is_live(object), before.has(object), graph.marks(object, before, after)
  claim graph.is_progress(after, survivors + 1)
  claim every reference: u64 {
    if graph.needs(after, reference) {
      graph.needs(before, reference) or graph.refers(object, reference)
    }
  }

  prove every other: Int {
    if graph.is_live(other) and other != object {
      graph.end(other) <= object or graph.end(object) <= other
    }
  }
}

// Two sets with the same bytes are the same progress.
pub proof fn marking_moves(graph: Graph, before: ByteSet, after: ByteSet, survivors: Int) {
  require graph.is_progress(before, survivors), every at: Int { after.has(at) == before.has(at) }
  require graph.is_sound()
  claim graph.is_progress(after, survivors)
  claim every reference: u64 {
    if graph.needs(after, reference) { graph.needs(before, reference) }
  }
}

pub proof fn marking_ends(graph: Graph, free: ByteSet, survivors: Int) {
  require graph.is_sound(), graph.is_progress(free, survivors)
  require every reference: u64 { not graph.needs(free, reference) }
  claim every at: Int { free.has(at) == graph.garbage().has(at) }
  claim survivors == graph.live_count()

  spec marked = ByteSet.below(graph.bytes.size, at => not free.has(at))

  prove every object: Int {
    if graph.is_live(object) and marked.has(object) {
      every reference: u64 {
        if graph.refers(object, reference) { marked.has(target(reference)) }
      }
    }
  } by {
    targets_are_marked(graph, free, object)
  }

  closed_has_live(graph, marked)
}

proof fn targets_are_marked(graph: Graph, free: ByteSet, object: Size) {
  require graph.is_sound(), graph.is_live(object), not free.has(object)
  require every reference: u64 { not graph.needs(free, reference) }
  claim every reference: u64 {
    if graph.refers(object, reference) {
      target(reference) < graph.bytes.size and not free.has(target(reference))
    }
  }

  prove every reference: u64 {
    if graph.refers(object, reference) {
      target(reference) < graph.bytes.size and not free.has(target(reference))
    }
  } by {
    target_is_live(graph, object, reference)
  }
}

// While a live object isn't marked, the count of survivors is short of the total.
pub proof fn marking_is_unfinished(graph: Graph, object: Size, free: ByteSet, survivors: Int) {
  require graph.is_sound(),
    graph.is_progress(free, survivors),
    graph.is_live(object),
    free.has(object)
  claim survivors < graph.live_count()
}
