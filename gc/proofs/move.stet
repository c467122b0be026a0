// Why a heap whose survivors have all been carried is the same heap, apart from its addresses.

part of move

pub proof fn bytes_keep_order(move: Move, low: Int, high: Int) {
  require move.is_valid(), move.is_kept(low), low < high
  claim move.new_address(low) < move.new_address(high)
}

pub proof fn object_is_kept(move: Move, object: Int) {
  require move.is_valid(), move.graph.is_live(object), Int.min_value() <= object <= Int.max_value()
  claim 0 <= object and object % 8 == 0 and move.graph.end(object) <= move.graph.bytes.size
  claim every at in object..move.graph.end(object) { move.is_kept(at) }
}

pub proof fn object_moves_whole(move: Move, object: Int) {
  require move.is_valid(), move.graph.is_live(object), Int.min_value() <= object <= Int.max_value()
  claim 0 <= move.new_address(object) <= object and move.new_address(object) % 8 == 0
  claim every at in object..move.graph.end(object) {
    move.new_address(at) == move.new_address(object) + (at - object)
  }

  object_is_kept(move, object)
  prove move.is_kept(object)
  if move.region.start <= object {
    count_of_words(move.graph.garbage(), move.region.start, object)
  }
}

proof fn objects_keep_order(move: Move) {
  require move.is_valid()
  claim move.keeps_order()

  prove every low: Int {
    every high: Int {
      if move.graph.is_live(low) and move.graph.is_live(high) and low < high {
        move.new_address(low) + (move.graph.end(low) - low) <= move.new_address(high)
      }
    }
  } by {
    bytes_keep_order(move, move.graph.end(low) - 1, high)
  }
}

// Each reference of a carried object has followed one that it had, and the other way around.
proof fn links_are_kept(move: Move, after: Graph, object: Size) {
  spec graph = move.graph
  spec moved = move.new_address(object)

  require move.is_valid(), graph.is_live(object), move.carries(object, after.bytes)

  claim after.end(moved) - moved == graph.end(object) - object
  claim every reference: u64 {
    if graph.refers(object, reference) {
      any followed: u64 {
        after.refers(moved, followed) and move.follows(reference, followed)
      }
    }
  }

  claim every followed: u64 {
    if after.refers(moved, followed) {
      any reference: u64 {
        graph.refers(object, reference) and move.follows(reference, followed)
      }
    }
  }

  object_moves_whole(move, object)
  prove every at in object + 8..graph.slots_end(object) {
    if at % 8 == 0 and graph.word(at) != 0 {
      after.refers(moved, after.word(at - (object - moved)))
        and move.follows(graph.word(at), after.word(at - (object - moved)))
    }
  }
}

// Each reference of a carried object leads to where a survivor has gone, and is exact.
proof fn targets_are_carried(move: Move, after: Graph, object: Size, followed: u64) {
  require move.is_valid(), move.carries_all(after.bytes), move.graph.is_live(object)
  require after.refers(move.new_address(object), followed)
  claim move.is_new_address(target(followed)) and after.is_exact(followed)

  links_are_kept(move, after, object)
  prove every reference: u64 {
    if move.graph.refers(object, reference) and move.follows(reference, followed) {
      move.is_new_address(target(followed)) and after.is_exact(followed)
    }
  } by {
    target_is_live(move.graph, object, reference)
    prove move.carries(target(reference), after.bytes)
  }
}

proof fn roots_are_carried(move: Move, after: Graph) {
  require move.is_valid(), move.carries_all(after.bytes), move.renews(after.roots)
  claim every i in 0..after.roots.size {
    move.graph.is_live(target(move.graph.roots[i]))
      and target(after.roots[i]) == move.new_address(target(move.graph.roots[i]))
      and after.is_exact(after.roots[i])
  }
}

proof fn nothing_is_gained(move: Move, after: Graph) {
  require move.is_valid(), move.carries_all(after.bytes), move.renews(after.roots)
  claim every at: Int {
    if after.is_live(at) { move.is_new_address(at) }
  }

  spec arrived = ByteSet.below(move.graph.bytes.size, at => move.is_new_address(at))

  prove every object: Size {
    every followed: u64 {
      if move.graph.is_live(object) and after.refers(move.new_address(object), followed) {
        arrived.has(target(followed))
      }
    }
  } by {
    targets_are_carried(move, after, object, followed)
  }

  closed_has_live(after, arrived)
}

proof fn target_is_reached(move: Move, after: Graph, object: Size, reference: u64) {
  require move.is_valid(), move.carries_all(after.bytes), move.graph.is_live(object)
  require after.is_live(move.new_address(object)), move.graph.refers(object, reference)
  claim after.is_live(move.new_address(target(reference)))
    and target(reference) < move.graph.bytes.size

  links_are_kept(move, after, object)
  target_is_live(move.graph, object, reference)
}

proof fn nothing_is_lost(move: Move, after: Graph) {
  require move.is_valid(), move.carries_all(after.bytes), move.renews(after.roots)
  claim every object: Int {
    if move.graph.is_live(object) { after.is_live(move.new_address(object)) }
  }

  spec reached = ByteSet.below(move.graph.bytes.size, at => after.is_live(move.new_address(at)))
  roots_are_live(after)

  prove every object: Size {
    every reference: u64 {
      if move.graph.is_live(object)
          and reached.has(object)
          and move.graph.refers(object, reference) {
        reached.has(target(reference))
      }
    }
  } by {
    target_is_reached(move, after, object, reference)
  }

  closed_has_live(move.graph, reached)
}

// The part of `Graph.is_sound` that's about one object.
spec fn is_sound_at(graph: Graph, object: Int) -> Bool {
  object >= 0
    and object % 8 == 0
    and graph.end(object) <= graph.bytes.size
    and (every other in object + 1..graph.end(object) { not graph.is_live(other) })
    and every reference: u64 {
      if graph.refers(object, reference) { graph.is_exact(reference) }
    }
}

proof fn carried_is_sound(move: Move, after: Graph, object: Int) {
  require move.is_valid(),
    move.gives(after),
    move.graph.is_live(object),
    Int.min_value() <= object <= Int.max_value()
  claim is_sound_at(after, move.new_address(object))

  object_moves_whole(move, object)

  prove every followed: u64 {
    if after.refers(move.new_address(object), followed) { after.is_exact(followed) }
  } by {
    targets_are_carried(move, after, object, followed)
  }
}

pub proof fn moving_keeps_graph(move: Move, after: Graph) {
  require move.is_valid(), move.carries_all(after.bytes), move.renews(after.roots)
  claim move.gives(after) and after.is_sound()

  nothing_is_gained(move, after)
  nothing_is_lost(move, after)
  objects_keep_order(move)
  roots_are_carried(move, after)
  prove every object: Int {
    if move.graph.is_live(object) { is_sound_at(after, move.new_address(object)) }
  } by {
    carried_is_sound(move, after, object)
  }
}

// Some survivor's byte goes here.
pub spec fn Move.is_filled(self, at: Int) -> Bool {
  any from: Int { @is_kept(from) and @new_address(from) == at }
}

proof fn packing_leaves_no_gap(move: Move, end: Int, at: Int) {
  require move.is_valid(), move.region.start <= end <= move.region.end
  require move.region.start <= at < end - move.graph.garbage().count(move.region.start, end)
  decreases end
  claim move.is_filled(at)

  if at < end - 1 - move.graph.garbage().count(move.region.start, end - 1) {
    packing_leaves_no_gap(move, end - 1, at)
  }
}

pub proof fn unfilled_is_free(move: Move) {
  require move.is_valid()
  claim every at: Int {
    move.leaves_free(at) == (0 <= at < move.graph.bytes.size and not move.is_filled(at))
  }

  prove every at in move.region.start..move.packed_end() { move.is_filled(at) } by {
    packing_leaves_no_gap(move, move.region.end, at)
  }
}

pub proof fn garbage_after(move: Move, after: Graph) {
  spec graph = move.graph

  require move.is_valid(), move.gives(after)

  claim every at: Int { after.garbage().has(at) == move.leaves_free(at) }

  prove every object: Int {
    every from in object..graph.end(object) {
      if graph.is_live(object) { after.is_live_byte(move.new_address(from)) }
    }
  } by {
    object_moves_whole(move, object)
  }

  prove every object: Int {
    every at in move.new_address(object)..after.end(move.new_address(object)) {
      if graph.is_live(object) { move.is_filled(at) }
    }
  } by {
    object_moves_whole(move, object)
    spec from = at + (object - move.new_address(object))
    prove move.is_kept(from) and move.new_address(from) == at
  }

  unfilled_is_free(move)
}

proof fn staying_put_carries(move: Move, object: Int) {
  spec graph = move.graph

  require move.is_valid(),
    move.stays_put(),
    graph.is_live(object),
    Int.min_value() <= object <= Int.max_value()

  claim move.carries(object, graph.bytes)

  object_is_kept(move, object)
  live_object_fits(graph, object)
}

pub proof fn staying_put_changes_nothing(move: Move) {
  spec graph = move.graph

  require move.is_valid(), move.stays_put()

  claim move.gives(graph) and move.moves(0, 0)
  claim every at: Int { graph.garbage().has(at) == move.leaves_free(at) }

  prove every object: Int {
    if graph.is_live(object) { move.is_kept(object) and move.carries(object, graph.bytes) }
  } by {
    staying_put_carries(move, object)
  }

  roots_are_live(graph)
  garbage_after(move, graph)
  count_of_alike(move.moved_objects(), 0, graph.bytes.size)
}
