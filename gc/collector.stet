// One collection: carve the survivors out of the workspace, or if that fills, finish in a bitmap.

import ./bitmap { Bitmap }
import ./stretch { Stretch }
import ./memory { Memory }
import ./tracer { Tracer }
import ./wide_tracer { WideTracer }
import ./workspace { Workspace }

// How a collection finished. It's `bitmap` if the workspace filled.
pub type Method = splitting | bitmap

pub data Report { method: Method, survivors: Size }

// The roots are references, and the last collection's number of survivors only affects the speed.
// Calls found_free, in order of address, with each stretch that's outside
// all reachable objects.
pub fn collect(
  edit memory: any Memory,
  roots: [u64],
  edit workspace: Workspace,
  last_survivors: Size,
  found_free: fn(Stretch),
) -> Report {
  claim before Bitmap.from_workspace(full) { full.count == full.capacity }

  // The order can't matter to survivors that are too few to fill the workspace, so try for those.
  if last_survivors < workspace.capacity {
    var attempt = WideTracer.new(roots.reversed(), [], 0)
    workspace.reset()
    if attempt.run(edit memory, edit workspace) {
      workspace.each(found_free)
      return Report { method: :splitting, survivors: attempt.survivors }
    }
  }

  var tracer = Tracer.new()
  workspace.reset()
  if tracer.run(edit memory, roots, edit workspace) {
    workspace.each(found_free)
    return Report { method: :splitting, survivors: tracer.survivors }
  }

  var bitmap = Bitmap.from_workspace(workspace)
  var rest = tracer.rest(roots)
  if not rest.run(edit memory, edit bitmap) { panic("a bitmap allows any number of survivors") }
  bitmap.sweep(found_free)
  Report { method: :bitmap, survivors: rest.survivors }
}
