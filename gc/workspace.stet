// The free stretches while marking is under way, in a B+ tree that's ordered by address.
//
// The stretches double as the marks: an object is marked once no stretch covers it. A cursor stays
// on the stretch that was carved last, so a survivor's neighbor is found with no search at all, and
// one that's near any recent one with a search of one leaf. All the memory is set aside at the
// start.

import ./node { Node }
import ./stretch { Stretch, no_bytes }

// The most stretches that a workspace holds. Marking starts with one.
pub type Capacity = Size where it >= 1

type Shift = Int where 0 <= it < 64

pub type Workspace {
  pub readonly heap: Stretch,
  pub readonly capacity: Capacity,
  pub readonly count: Size = 0,
  nodes: List<Node>,
  nodes_used: Size = 0,
  // Holds each stretch's start and end while the tree is rebuilt. As a list of plain zeros, it
  // takes no memory until then.
  scratch: List<Size>,
  // For each part of the heap, the leaf that was last found for an address there. It may have split
  // since, but it's always a leaf: they start as node 0, which is the lowest.
  hints: List<Size>,
  hint_shift: Shift,
  root: Size = 0,
  // How many levels of branches are above the leaves.
  height: Size = 0,
  // The cursor. Unless it's empty, `current` is a copy of the stretch in that slot of that leaf.
  leaf: Size = 0,
  slot: Size = 0,
  current: Stretch = no_bytes,
}

pub fn Workspace.new(heap_size: Size, capacity: Capacity) -> Workspace {
  // A rebuilt tree's nodes are at least half full, so it needs about one for every 7 stretches. The
  // rest keep rebuilds far apart, and the 32 cover the root and one insertion at any height.
  node_count = capacity / 5 + 32

  // There's about one hint for each leaf, but a small heap gets few, since a reset clears them all.
  hint_shift = max(heap_size / (capacity / 8 + 1), 1 << 15).bit_width()
  var workspace = Workspace {
    heap: Stretch { start: 0, end: heap_size },
    capacity,
    nodes: List.filled(node_count, Node.new(no_bytes)),
    scratch: List.filled(2 * capacity, 0),
    hints: List.filled((heap_size >> hint_shift) + 1, 0),
    hint_shift,
  }

  workspace.reset()
  workspace
}

// Starts again from one stretch that covers the whole heap.
pub fn Workspace.reset(edit self) {
  @clear()
  @count = Int(@heap.size() > 0)
  if @count > 0 { @insert(@heap) }
}

// Says whether an address is still free, and if it is, moves the cursor to its stretch. Otherwise
// the cursor stays, so a reference to a shared object doesn't interrupt a run of neighbors.
pub fn Workspace.seek(edit self, address: Size) -> Bool {
  if @current.has(address) { return true }

  leaf = @leaf_for(address)
  slot = @nodes[leaf].rank(address) - 1
  if slot < 0 or address >= @nodes[leaf].values[slot] { return false }
  @move_cursor(leaf, slot)
  true
}

// Finds the leaf that an address belongs in, and remembers it for addresses nearby.
inline fn Workspace.leaf_for(edit self, address: Size) -> Size {
  part = address >> @hint_shift
  if not @nodes[@hints[part]].range.has(address) { @hints[part] = @find_leaf(address) }
  @hints[part]
}

pub fn Workspace.prefetch_leaf(edit self, address: Size) { @nodes.prefetch(@leaf_for(address)) }

// Takes a survivor out of the stretch that `seek` found for it. If that needs one more stretch
// than there's room for, it changes nothing and returns false.
pub fn Workspace.carve(edit self, survivor: Stretch) -> Bool {
  require @current.start <= survivor.start < survivor.end <= @current.end

  spec splits = old @current.start < survivor.start and survivor.end < old @current.end
  claim result == not (splits and old @count == @capacity)
  claim result or identical(self, old self)
  claim never allocates

  below = Stretch { start: @current.start, end: survivor.start }
  above = Stretch { start: survivor.end, end: @current.end }
  match (below.size() > 0, above.size() > 0) {
    (false, true) => @replace_current(above)
    (true, false) => @replace_current(below)
    (false, false) => {
      @nodes[@leaf].remove(@slot)
      @current = no_bytes
      @count -= 1
    }
    (true, true) => {
      if @count == @capacity { return false }
      @replace_current(below)
      @insert_after_current(above)
      @count += 1
    }
  }

  true
}

// Visits the stretches in order of address.
pub fn Workspace.each(self, visit: fn(Stretch)) {
  var address: Size = 0
  while address < @heap.end {
    leaf = @nodes[@find_leaf(address)]
    for slot in 0..leaf.count { visit(leaf.stretch(slot)) }
    address = leaf.range.end
  }
}

fn Workspace.clear(edit self) {
  @nodes_used = 0
  @root = @add_node(Node.new(@heap))
  @height = 0
  @hints.fill(0)
  @leaf = @root
  @current = no_bytes
}

fn Workspace.find_leaf(self, address: Size) -> Size {
  var at = @root
  for _ in 0..@height { at = @child(at, address) }
  at
}

fn Workspace.child(self, branch: Size, address: Size) -> Size {
  @nodes[branch].values[@nodes[branch].rank(address) - 1]
}

fn Workspace.move_cursor(edit self, leaf: Size, slot: Size) {
  @leaf = leaf
  @slot = slot
  @current = @nodes[leaf].stretch(slot)
}

fn Workspace.replace_current(edit self, stretch: Stretch) {
  edit leaf = @nodes[@leaf]
  leaf.keys[@slot] = stretch.start
  leaf.values[@slot] = stretch.end
  @current = stretch
}

fn Workspace.insert_after_current(edit self, stretch: Stretch) {
  if @nodes[@leaf].is_full() {
    // An insertion may split a node at each level, and add a root.
    if @nodes.size - @nodes_used < @height + 2 { @rebuild() }
    @insert(stretch)
  } else {
    @nodes[@leaf].insert(@slot + 1, stretch.start, stretch.end)
    @move_cursor(@leaf, @slot + 1)
  }
}

// Nodes aren't merged as they empty, so they can run out while there's still room for stretches.
// This gets them back.
fn Workspace.rebuild(edit self) {
  var scratch = @scratch.take(), saved = 0
  @each(stretch => {
    scratch[saved] = stretch.start
    scratch[saved + 1] = stretch.end
    saved += 2
  })

  @clear()
  for i in 0..saved by 2 { @insert(Stretch { start: scratch[i], end: scratch[i + 1] }) }
  @scratch = scratch
}

// Adds a stretch and leaves the cursor on it. Each full node is split on the way down, so its
// parent always has room for the new half.
fn Workspace.insert(edit self, stretch: Stretch) {
  if @nodes[@root].is_full() { @add_level() }

  var at = @root
  for _ in 0..@height {
    if @nodes[@child(at, stretch.start)].is_full() { @split_child(at, stretch.start) }
    at = @child(at, stretch.start)
  }

  slot = @nodes[at].rank(stretch.start)
  @nodes[at].insert(slot, stretch.start, stretch.end)
  @move_cursor(at, slot)
}

fn Workspace.add_level(edit self) {
  var root = Node.new(@heap)
  root.insert(0, @heap.start, @root)
  @root = @add_node(root)
  @height += 1
}

// Splits the child of a branch that an address leads to.
fn Workspace.split_child(edit self, branch: Size, address: Size) {
  child = @child(branch, address)
  upper = @nodes[child].split_off()
  boundary = upper.range.start
  index = @add_node(upper)
  slot = @nodes[branch].rank(boundary)
  @nodes[branch].insert(slot, boundary, index)
}

fn Workspace.add_node(edit self, take node: Node) -> Size {
  @nodes[@nodes_used] = node
  @nodes_used += 1

  // The caller's objects have pushed the nodes out of the cache since the last collection.
  @nodes.prefetch(@nodes_used + 2)
  @nodes_used - 1
}
