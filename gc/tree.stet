// The workspace's stretches, in a B+ tree that's ordered by address.
//
// A cursor stays on the stretch that was changed last, so a survivor's neighbor is found with no
// search at all, and one that's near any recent one with a search of one leaf. All the memory is
// set aside at the start.

import ./node { Node }
import ./stretch { Stretch, no_bytes }

type Shift = Int where 0 <= it < 64

pub type Tree {
  pub readonly heap: Stretch,
  nodes: List<Node>,
  pub readonly nodes_used: Size = 0,
  // Holds each stretch's start and end while the tree is rebuilt. As a list of plain zeros, it
  // takes no memory until then.
  scratch: List<Size>,
  // For each part of the heap, the leaf that was last found for an address there. It may have split
  // since, but it's always a leaf: they start as node 0, which is the lowest.
  pub readonly hints: List<Size>,
  hint_shift: Shift,
  root: Size = 0,
  // How many levels of branches are above the leaves.
  pub readonly height: Size = 0,
  // The cursor. Unless it's empty, `current` is a copy of the stretch in that slot of that leaf.
  leaf: Size = 0,
  slot: Size = 0,
  pub readonly current: Stretch = no_bytes,
}

// Makes an empty tree with room for `capacity` stretches.
pub fn Tree.new(heap_size: Size, capacity: Size) -> Tree {
  // A rebuilt tree's nodes are at least half full, so it needs about one for every 7 stretches. The
  // rest keep rebuilds far apart, and the 32 cover the root and one insertion at any height.
  node_count = capacity / 5 + 32

  // There's about one hint for each leaf, but a small heap gets few, since a reset clears them all.
  hint_shift = max(heap_size / (capacity / 8 + 1), 1 << 15).bit_width()
  var tree = Tree {
    heap: Stretch { start: 0, end: heap_size },
    nodes: List.filled(node_count, Node.new(no_bytes)),
    scratch: List.filled(2 * capacity, 0),
    hints: List.filled((heap_size >> hint_shift) + 1, 0),
    hint_shift,
  }

  tree.clear()
  tree
}

// Says whether an address is still free, and if it is, moves the cursor to its stretch. Otherwise
// the cursor stays, so a reference to a shared object doesn't interrupt a run of neighbors.
pub fn Tree.seek(edit self, address: Size) -> Bool {
  if @current.has(address) { return true }

  leaf = @leaf_for(address)
  slot = @nodes[leaf].rank(address) - 1
  if slot < 0 or address >= @nodes[leaf].values[slot] { return false }
  @move_cursor(leaf, slot)
  true
}

// Finds the leaf that an address belongs in, and remembers it for addresses nearby.
inline fn Tree.leaf_for(edit self, address: Size) -> Size {
  part = address >> @hint_shift
  if not @nodes[@hints[part]].range.has(address) { @hints[part] = @find_leaf(address) }
  @hints[part]
}

pub fn Tree.prefetch_leaf(edit self, address: Size) { @nodes.prefetch(@leaf_for(address)) }

pub fn Tree.stretches(self) -> Stretches { Stretches { tree: self, leaf: @find_leaf(0), slot: 0 } }

// Visits a tree's stretches in order of address.
pub type Stretches { tree: read Tree, leaf: Size, slot: Size }

pub Stretches is Iterator {
  fn next(edit self) -> Stretch? {
    while @slot == @tree.nodes[@leaf].count {
      address = @tree.nodes[@leaf].range.end
      if address == @tree.heap.end { return none }
      (@leaf, @slot) = (@tree.find_leaf(address), 0)
    }

    @slot += 1
    @tree.nodes[@leaf].stretch(@slot - 1)
  }
}

pub fn Tree.clear(edit self) {
  @nodes_used = 0
  @root = @add_node(Node.new(@heap))
  @height = 0
  @hints.fill(0)
  @leaf = @root
  @current = no_bytes
}

fn Tree.find_leaf(self, address: Size) -> Size {
  var at = @root
  for _ in 0..@height { at = @child(at, address) }
  at
}

fn Tree.child(self, branch: Size, address: Size) -> Size {
  @nodes[branch].values[@nodes[branch].rank(address) - 1]
}

fn Tree.move_cursor(edit self, leaf: Size, slot: Size) {
  @leaf = leaf
  @slot = slot
  @current = @nodes[leaf].stretch(slot)
}

pub fn Tree.replace_current(edit self, stretch: Stretch) {
  @nodes[@leaf].replace(@slot, stretch.start, stretch.end)
  @current = stretch
}

pub fn Tree.remove_current(edit self) {
  @nodes[@leaf].remove(@slot)
  @current = no_bytes
}

pub fn Tree.insert_after_current(edit self, stretch: Stretch) {
  if @nodes[@leaf].is_full() {
    // An insertion may split a node at each level, and add a root.
    if @nodes.size - @nodes_used < @height + 2 { @rebuild() }
    @insert(stretch)
  } else {
    @nodes[@leaf].insert(@slot + 1, stretch.start, stretch.end)
    @move_cursor(@leaf, @slot + 1)
  }
}

// Nodes aren't merged as they empty, so they can run out while there's still room for stretches.
// This gets them back.
pub fn Tree.rebuild(edit self) {
  var scratch = @scratch.take(), saved = 0
  for stretch in @stretches() {
    scratch[saved] = stretch.start
    scratch[saved + 1] = stretch.end
    saved += 2
  }

  @clear()
  for i in 0..saved by 2 { @insert(Stretch { start: scratch[i], end: scratch[i + 1] }) }
  @scratch = scratch
}

// Adds a stretch and leaves the cursor on it. Each full node is split on the way down, so its
// parent always has room for the new half.
pub fn Tree.insert(edit self, stretch: Stretch) {
  if @nodes[@root].is_full() { @add_level() }

  var at = @root
  for _ in 0..@height {
    if @nodes[@child(at, stretch.start)].is_full() { @split_child(at, stretch.start) }
    at = @child(at, stretch.start)
  }

  slot = @nodes[at].rank(stretch.start)
  @nodes[at].insert(slot, stretch.start, stretch.end)
  @move_cursor(at, slot)
}

fn Tree.add_level(edit self) {
  var root = Node.new(@heap)
  root.insert(0, @heap.start, @root)
  @root = @add_node(root)
  @height += 1
}

// Splits the child of a branch that an address leads to.
fn Tree.split_child(edit self, branch: Size, address: Size) {
  child = @child(branch, address)
  upper = @nodes[child].split_off()
  boundary = upper.range.start
  index = @add_node(upper)
  slot = @nodes[branch].rank(boundary)
  @nodes[branch].insert(slot, boundary, index)
}

fn Tree.add_node(edit self, take node: Node) -> Size {
  @nodes[@nodes_used] = node
  @nodes_used += 1

  // The caller's objects have pushed the nodes out of the cache since the last collection.
  @nodes.prefetch(@nodes_used + 2)
  @nodes_used - 1
}
