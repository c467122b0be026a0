// One collection: carve the survivors out of the workspace, or if that fills, finish in a bitmap.

import ./bitmap { Bitmap }
import ./stretch { Stretch }
import ./memory { Memory }
import ./tracer { Tracer }
import ./workspace { Workspace }

// How a collection finished. It's `bitmap` if the workspace filled.
pub type Method = splitting | bitmap

pub data Report { method: Method, survivors: Size }

// The roots are references. Calls found_free, in order of address, with each stretch that's outside
// all reachable objects.
pub fn collect(
  edit memory: any Memory,
  roots: [u64],
  edit workspace: Workspace,
  found_free: fn(Stretch),
) -> Report {
  claim before Bitmap.from_workspace(full) { full.count == full.capacity }

  var tracer = Tracer.new()
  workspace.reset()
  if tracer.run(edit memory, roots, edit workspace) {
    workspace.each(found_free)
    return Report { method: :splitting, survivors: tracer.survivors }
  }

  var bitmap = Bitmap.from_workspace(workspace)
  var rest = tracer.rest(roots)
  rest.run(edit memory, edit bitmap)
  bitmap.sweep(found_free)
  Report { method: :bitmap, survivors: rest.survivors }
}
