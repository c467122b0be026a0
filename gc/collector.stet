// One collection: carve the survivors out of the workspace, or if that fills, finish in a bitmap.

import ./bitmap { Bitmap }
import ./free_list { FreeList }
import ./graph { marking_moves, marking_starts }
import ./memory { Memory }
import ./tracer { Tracer, rest_is_midway }
import ./wide_tracer { WideTracer }
import ./workspace { Workspace }

// How a collection finished. It's `bitmap` if the workspace filled.
pub type Method = splitting | bitmap

pub data Report { method: Method, survivors: Size }

// Adds to an empty list each stretch that's outside all that some references reach.
// Whether it `expects_few` scattered survivors affects only its speed.
pub fn collect(
  edit memory: any Memory,
  roots: [u64],
  edit workspace: Workspace,
  expects_few: Bool,
  edit found: FreeList,
) -> Report {
  spec graph = (old memory).graph()
  proved require found.stretches.size == 0
  proved require memory.graph().roots == roots
    and memory.graph().bytes.size == workspace.heap_size()
  claim before Bitmap.from_workspace(full) { full.count == full.capacity }

  // The wide tracer is faster on those, and its order can't change the report, since it gives up
  // before there are enough of them to fill the workspace.
  if expects_few {
    var attempt = WideTracer.new(roots.reversed(), [], 0)
    workspace.reset()
    proof if graph.is_sound() { marking_starts(graph, workspace.free()) }
    if attempt.run(edit memory, edit workspace) {
      for stretch in workspace.stretches() { found.push(stretch) }
      return Report { method: :splitting, survivors: attempt.survivors }
    }
  }

  var tracer = Tracer.new()
  workspace.reset()
  proof if graph.is_sound() { marking_starts(graph, workspace.free()) }
  if tracer.run(edit memory, roots, edit workspace) {
    for stretch in workspace.stretches() { found.push(stretch) }
    return Report { method: :splitting, survivors: tracer.survivors }
  }

  var bitmap = Bitmap.from_workspace(workspace)
  var rest = tracer.rest(roots)
  proof if graph.is_sound() {
    marking_moves(graph, workspace.free(), bitmap.free(), tracer.survivors)
    rest_is_midway(graph, tracer, workspace, rest)
  }

  if not rest.run(edit memory, edit bitmap) { panic("a bitmap allows any number of survivors") }
  bitmap.sweep(edit found)
  Report { method: :bitmap, survivors: rest.survivors }
}
