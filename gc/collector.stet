// One collection: carve the survivors out of the workspace, or if that fills, finish in a bitmap.

import ./bitmap { Bitmap }
import ./free_list { FreeList }
import ./graph { Graph, marking_moves, marking_starts }
import ./memory { Memory }
import ./stretch { Stretch }
import ./tracer { Tracer, rest_is_midway }
import ./wide_tracer { WideTracer }
import ./workspace { Capacity, Workspace }

// A heap of up to this size stays in a core's cache, so its collections have no misses to overlap.
const cache_size = 1 << 20

// How a collection finished. It's `bitmap` if the workspace filled.
pub type Method = splitting | bitmap

pub data Report { method: Method, survivors: Size }

// The stretches cover exactly the bytes outside the live objects, and no two touch.
pub spec fn is_outcome(graph: Graph, report: Report, stretches: [Stretch]) -> Bool {
  graph.garbage().is_listed_by(stretches) and report.survivors == graph.live_count()
}

// Guesses from the last collection whether the wide tracer would finish the next one sooner.
pub fn is_wide_worth_trying(heap_size: Size, capacity: Capacity, last_survivors: Size) -> Bool {
  last_survivors < capacity and heap_size > cache_size
}

// Adds to an empty list each stretch that's outside all that some references reach. Whether it
// `expects_few` scattered survivors affects only its speed.
pub fn collect(
  edit memory: any Memory,
  roots: [u64],
  edit workspace: Workspace,
  expects_few: Bool,
  edit found: FreeList,
) -> Report {
  spec graph = (old memory).graph()
  proved require is_ready(graph, roots, workspace, found)
  claim if graph.is_sound() { is_outcome(graph, result, found.stretches) }

  // It switches only when the workspace is full, and a survivor would split a stretch.
  claim (result.method is :bitmap) == Bitmap.from_workspace called
  claim before Bitmap.from_workspace(full) { full.count == full.capacity }
  claim before Bitmap.from_workspace(full) {
    not graph.is_sound() or graph.would_split(full.free())
  }

  if expects_few and collect_few(edit memory, roots, edit workspace, edit found) is some(report) {
    return report
  }

  collect_in_order(edit memory, roots, edit workspace, edit found)
}

// The wide tracer is faster on scattered survivors. It gives up, and this returns none, before
// there are enough of them for their order to matter. proved.stet shows that the report is the
// same.
pub fn collect_few(
  edit memory: any Memory,
  roots: [u64],
  edit workspace: Workspace,
  edit found: FreeList,
) -> Report? {
  spec graph = (old memory).graph()
  proved require is_ready(graph, roots, workspace, found)
  claim if result is some(report) {
    report.method is :splitting and report.survivors < workspace.capacity
  }

  claim if graph.is_sound() and result is some(report) {
    is_outcome(graph, report, found.stretches)
  }

  claim if result is none { found.stretches.size == 0 }

  var tracer = WideTracer.new(roots.reversed(), [], 0)
  workspace.reset()
  proof if graph.is_sound() { marking_starts(graph, workspace.free()) }
  if not tracer.run(edit memory, edit workspace) { return none }
  list_stretches(workspace, edit found)
  Report { method: :splitting, survivors: tracer.survivors }
}

pub fn collect_in_order(
  edit memory: any Memory,
  roots: [u64],
  edit workspace: Workspace,
  edit found: FreeList,
) -> Report {
  spec graph = (old memory).graph()
  proved require is_ready(graph, roots, workspace, found)
  claim if graph.is_sound() { is_outcome(graph, result, found.stretches) }

  // A survivor adds one stretch at most, so a few can't fill the workspace.
  claim if graph.is_sound() and result.survivors < workspace.capacity {
    result.method is :splitting
  }

  var tracer = Tracer.new()
  workspace.reset()
  proof if graph.is_sound() { marking_starts(graph, workspace.free()) }
  if tracer.run(edit memory, roots, edit workspace) {
    list_stretches(workspace, edit found)
    return Report { method: :splitting, survivors: tracer.survivors }
  }

  var bitmap = Bitmap.from_workspace(workspace)
  var rest = tracer.rest(roots)
  proof if graph.is_sound() {
    marking_moves(graph, workspace.free(), bitmap.free(), tracer.survivors)
    rest_is_midway(graph, tracer, workspace, rest)
  }

  if not rest.run(edit memory, edit bitmap) { panic("a bitmap allows any number of survivors") }
  bitmap.sweep(edit found)
  Report { method: :bitmap, survivors: rest.survivors }
}

spec fn is_ready(graph: Graph, roots: [u64], workspace: Workspace, found: FreeList) -> Bool {
  graph.roots == roots and graph.bytes.size == workspace.heap_size() and found.stretches.size == 0
}

fn list_stretches(workspace: Workspace, edit found: FreeList) {
  proved require found.stretches.size == 0
  claim workspace.free().is_listed_by(found.stretches)

  for stretch in workspace.stretches() {
    invariant workspace.free().is_listed_below(found.stretches, _rest.passed)

    found.push(stretch)
  }
}
