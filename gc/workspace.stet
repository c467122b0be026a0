// The free stretches while marking is under way. They double as the marks: an object is marked once
// no stretch covers it.

import ./byte_set { ByteSet, carving_changes_runs, runs_in_whole }
import ./stretch { Stretch }
import ./tree { Stretches, Tree }

// The most stretches that a workspace holds. Marking starts with one.
pub type Capacity = Size where it >= 1

pub type Workspace {
  pub readonly tree: Tree,
  pub readonly capacity: Capacity,
  pub readonly count: Size = 0,
}
  claim @tree.is_valid()

  // The count is that of the longest runs of free bytes, which are the tree's stretches.
  claim @count == @tree.free.run_count(@tree.heap.end) and @count <= @capacity

// The bytes that haven't been carved out.
pub spec fn Workspace.free(self) -> ByteSet { @tree.free }

pub fn Workspace.new(heap_size: Size, capacity: Capacity) -> Workspace {
  var workspace = Workspace { tree: Tree.new(heap_size, capacity), capacity }
  workspace.reset()
  workspace
}

pub fn Workspace.heap_size(self) -> Size { @tree.heap.end }

// Starts again from one stretch that covers the whole heap.
pub fn Workspace.reset(edit self) {
  claim every at: Int { @free().has(at) == (0 <= at < @heap_size()) }
  claim @count <= 1

  @tree.clear()
  @count = Int(@tree.heap.size() > 0)
  if @count > 0 { @tree.insert(@tree.heap) }
  proof runs_in_whole(@tree.free, @tree.heap.end)
}

// Says whether an address is still free, and if it is, gets ready to carve there.
pub fn Workspace.seek(edit self, address: Size) -> Bool {
  claim result == @free().has(address) and identical(@free(), (old self).free())

  @tree.seek(address)
}

pub fn Workspace.prefetch_leaf(edit self, address: Size) { @tree.prefetch_leaf(address) }

// Takes a survivor out of the stretch that `seek` found for it. If that needs one more stretch
// than there's room for, it changes nothing and returns false.
pub fn Workspace.carve(edit self, survivor: Stretch) -> Bool {
  require @tree.current.start <= survivor.start < survivor.end <= @tree.current.end

  spec splits = (old self).free().has(survivor.start - 1) and (old self).free().has(survivor.end)
  claim result == not (splits and old @count == @capacity)
  claim result or identical(self, old self)
  claim never allocates

  // Just the survivor's bytes stop being free.
  claim if result {
    every at: Int {
      @free().has(at) == ((old self).free().has(at) and not survivor.has(at))
    }
  }

  claim if result { @count <= old @count + 1 }

  below = Stretch { start: @tree.current.start, end: survivor.start }
  above = Stretch { start: survivor.end, end: @tree.current.end }
  match (below.size() > 0, above.size() > 0) {
    (false, true) => @tree.replace_current(above)
    (true, false) => @tree.replace_current(below)
    (false, false) => {
      @tree.remove_current()
      @count -= 1
    }
    (true, true) => {
      if @count == @capacity { return false }
      @tree.replace_current(below)
      @tree.insert_after_current(above)
      @count += 1
    }
  }

  proof carving_changes_runs((old self).free(), @tree.free, survivor, @tree.heap.end)
  true
}

pub fn Workspace.stretches(self) -> Stretches { @tree.stretches() }
