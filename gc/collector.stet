// One collection: carve the survivors out of the workspace, or if that fills, finish in a bitmap.

import ./bitmap { Bitmap }
import ./stretch { Stretch }
import ./tracer { Memory, Tracer }
import ./workspace { Workspace }

// How a collection finished. It's `bitmap` if the workspace filled.
pub type Method = splitting | bitmap

pub data Report { method: Method, survivors: Size }

// Calls found_free, in order of address, with each stretch that's outside all reachable objects.
pub fn collect(
  edit memory: any Memory,
  roots: [Size],
  edit workspace: Workspace,
  found_free: fn(Stretch),
) -> Report {
  claim before Bitmap.from_workspace(full) { full.count == full.capacity }

  var tracer = Tracer.new()
  workspace.reset()
  if tracer.run(edit memory, roots, edit workspace) {
    workspace.each(found_free)
    return Report { method: :splitting, survivors: tracer.survivors }
  }

  var bitmap = Bitmap.from_workspace(workspace)
  if not tracer.run(edit memory, roots, edit bitmap) { panic("a bitmap never runs out of room") }
  bitmap.sweep(found_free)
  Report { method: :bitmap, survivors: tracer.survivors }
}
