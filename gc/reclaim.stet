// Gives an arena a new free list, by running a collection or a slide on its bytes. It's part of the
// arena because nothing outside may replace that list or take back the buffer.

part of arena

import ./collector { Report, is_outcome }
import ./graph { Graph }
import ./move { Move }
import ./room { cheapest_run, free_in, is_choice }
import ./slide { Moved, Slide }
import ./stretch { no_bytes }
import ./workspace { Workspace }

// Makes the free list anew, from all that the roots don't reach.
pub fn Arena.collect(edit self, roots: [u64], edit workspace: Workspace) -> Report {
  spec graph = Graph { bytes: (old @memory).contents(), roots }
  proved require workspace.heap_size() == @memory.size()
  claim if graph.is_sound() { is_outcome(graph, result, @stretches()) }
  claim @memory.contents() == graph.bytes and @is_buffer_zeroed() and @has_no_buffer()

  @memory.limit = @memory.next
  var memory = @memory.for_tracing(roots), free = replace(edit @free, FreeList.new())
  free.clear()
  expects_few = collector.is_wide_worth_trying(@memory.size(), workspace.capacity, @last_survivors)
  report = collector.collect(edit memory, roots, edit workspace, expects_few, edit free)
  @free = free
  @last_survivors = report.survivors
  report
}

// This and the next two are for just after a collection, when there's no buffer and all that isn't
// free is live.
pub fn Arena.cheapest_run(self, size: Int) -> Stretch? {
  spec free = @stretches()
  proved require @has_no_buffer()
  claim (result is none) == (free.size == 0 or free_in(free, free.size) < size)
  claim is_choice(free, size, result else no_bytes)

  cheapest_run(@free.stretches, size)
}

// Plans to slide the survivors in a region, or returns none if they're in place already.
pub fn Arena.plan_slide(self, region: Stretch, graph: ProofOnly<Graph>) -> Slide? {
  spec move = Move { graph, region }
  spec can_slide = move.is_valid() and graph.garbage().is_listed_by(@stretches())
  proved require @has_no_buffer() and graph.bytes.size == @memory.size()
  claim if result is some(plan) {
    identical(plan.move(), move) and (not can_slide or plan.is_right())
  }

  claim if can_slide and result is none { move.stays_put() }

  Slide.plan(@free.stretches, @memory.size(), region, graph)
}

// Moves the survivors, and makes the free list anew.
pub fn Arena.slide(edit self, plan: Slide) -> Moved {
  spec move = plan.move()
  proved require @has_no_buffer()
  claim @has_no_buffer() and every stretch in @stretches() { stretch.start < stretch.end }
  claim if plan.is_right() and (old @memory).contents() == move.graph.bytes {
    move.carries_all(@memory.contents())
      and move.moves(result.objects, result.bytes)
      and every at: Int { covers(@stretches(), at) == move.leaves_free(at) }
  }

  @free.clear()
  plan.list_free(edit @free)
  plan.run(edit @memory)
}
