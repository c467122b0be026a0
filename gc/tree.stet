// The workspace's stretches, in a B+ tree that's ordered by address.
//
// A cursor stays on the stretch that was changed last, so a survivor's neighbor is found with no
// search at all, and one that's near any recent one with a search of one leaf. All the memory is
// set aside at the start.

part proofs/tree

import ./byte_set { ByteSet }
import ./node { Node }
import ./stretch { Stretch, no_bytes }

type Shift = Int where 0 <= it < 64

pub type Tree {
  pub readonly heap: Stretch,
  nodes: List<Node>,
  pub readonly nodes_used: Size = 0,
  // Holds each stretch's start and end while the tree is rebuilt. As a list of plain zeros, it
  // takes no memory until then.
  scratch: List<Size>,
  // For each part of the heap, the leaf that was last found for an address there. It may have split
  // since, but it's always a leaf: they start as node 0, which is the lowest.
  pub readonly hints: List<Size>,
  hint_shift: Shift,
  root: Size = 0,
  // How many levels of branches are above the leaves.
  pub readonly height: Size = 0,
  // The cursor. Unless it's empty, `current` is a copy of the stretch in that slot of that leaf.
  leaf: Size = 0,
  slot: Size = 0,
  pub readonly current: Stretch = no_bytes,
  // The bytes that its stretches cover.
  pub readonly free: ProofOnly<ByteSet> = proof_only(ByteSet.empty()),
}

pub spec fn Tree.is_valid(self) -> Bool {
  opaque

  claim if result {
    @heap.start == 0 and every at: Int {
      if @free.has(at) { @heap.has(at) }
    }
  }

  claim if result and @current.size() > 0 { @free.has_run(@current.start, @current.end) }

  @is_sound()
    and if @current.size() > 0 {
      @is_leaf(@leaf)
        and @slot < @nodes[@leaf].count
        and @nodes[@leaf].keys[@slot] == @current.start
        and @nodes[@leaf].values[@slot] == @current.end
    } else {
      true
    }
}

// Makes an empty tree with room for `capacity` stretches.
pub fn Tree.new(heap_size: Size, capacity: Size) -> Tree {
  claim result.is_valid() and result.heap.start == 0 and result.heap.end == heap_size
  claim every at: Int { not result.free.has(at) }

  // A rebuilt tree's nodes are at least half full, so it needs about one for every 7 stretches. The
  // rest keep rebuilds far apart, and the 32 cover the root and one insertion at any height.
  node_count = capacity / 5 + 32

  // There's about one hint for each leaf, but a small heap gets few, since a reset clears them all.
  hint_shift = max(heap_size / (capacity / 8 + 1), 1 << 15).bit_width()
  var tree = Tree {
    heap: Stretch { start: 0, end: heap_size },
    nodes: List.filled(node_count, Node.new(no_bytes, proof_only(0))),
    scratch: List.filled(2 * capacity, 0),
    hints: List.filled((heap_size >> hint_shift) + 1, 0),
    hint_shift,
  }

  tree.clear()
  tree
}

// Says whether an address is still free, and if it is, moves the cursor to its stretch. Otherwise
// the cursor stays, so a reference to a shared object doesn't interrupt a run of neighbors.
pub fn Tree.seek(edit self, address: Size) -> Bool {
  proved require @is_valid()
  claim result == @free.has(address)
  claim if result { @current.has(address) }
  claim @is_valid() and identical(@free, old @free)

  if @current.has(address) { return true }

  leaf = @leaf_for(address)
  slot = @nodes[leaf].rank(address) - 1
  if slot < 0 or address >= @nodes[leaf].values[slot] { return false }
  @move_cursor(leaf, slot)
  true
}

// Finds the leaf that an address belongs in, and remembers it for addresses nearby.
inline fn Tree.leaf_for(edit self, address: Size) -> Size {
  proved require @is_sound()
  claim @is_sound() and @is_on_path(result, 0, address)
  claim identical(self, Tree { ..old self, hints: @hints })

  part = address >> @hint_shift
  if not @nodes[@hints[part]].range.has(address) { @hints[part] = @find_leaf(address) }
  @hints[part]
}

pub fn Tree.prefetch_leaf(edit self, address: Size) {
  proved require @is_valid()
  claim @is_valid()

  @nodes.prefetch(@leaf_for(address))
}

pub fn Tree.stretches(self) -> Stretches {
  proved require @is_valid()
  claim result.passed == 0 and identical(result.tree.free, @free)

  Stretches { tree: self, leaf: @find_leaf(0), slot: 0 }
}

// Visits a tree's stretches in order of address.
pub type Stretches {
  pub readonly tree: read Tree,
  leaf: Size,
  slot: Size,
  // Where the last one ended.
  pub readonly passed: ProofOnly<Size> = proof_only(0),
}
  claim @tree.is_sound() and @tree.is_leaf(@leaf) and @slot <= @tree.nodes[@leaf].count
  claim @passed <= start_of(@tree.nodes[@leaf], @slot)
  claim @tree.free.has_none(@passed, start_of(@tree.nodes[@leaf], @slot))
  claim @slot == 0 or @passed == @tree.nodes[@leaf].values[@slot - 1]
  claim @slot > 0 or @passed <= @tree.nodes[@leaf].range.start

pub Stretches is Iterator {
  fn next(edit self) -> Stretch? {
    claim identical(@tree, old @tree)
    claim if result is some(stretch) {
      old @passed <= stretch.start
        and @tree.free.has_none(old @passed, stretch.start)
        and @tree.free.has_run(stretch.start, stretch.end)
        and @passed == stretch.end
    }

    claim if result is none {
      @passed == old @passed and every at: Int { at < @passed or not @tree.free.has(at) }
    }

    while @slot == @tree.nodes[@leaf].count {
      address = @tree.nodes[@leaf].range.end
      if address == @tree.heap.end { return none }
      (@leaf, @slot) = (@tree.find_leaf(address), 0)
    }

    @passed = proof_only(@tree.nodes[@leaf].values[@slot])
    @slot += 1
    @tree.nodes[@leaf].stretch(@slot - 1)
  }
}

pub fn Tree.clear(edit self) {
  proved require @heap.start == 0
  claim @is_valid() and identical(@free, ByteSet.empty())
  claim every at: Int { not @has_edge(at) }

  @nodes_used = 0
  @root = @add_node(Node.new(@heap, proof_only(0)))
  @height = 0
  @hints.fill(0)
  @free = proof_only(ByteSet.empty())
  @leaf = @root
  @current = no_bytes
}

fn Tree.find_leaf(self, address: Size) -> Size {
  proved require @is_sound()
  claim @is_on_path(result, 0, address)

  var at = @root
  for depth in 0..@height {
    invariant @is_on_path(at, @height - depth, address)

    at = @child(at, address)
  }

  at
}

fn Tree.child(self, branch: Size, address: Size) -> Size {
  proved require @is_sound() and branch < @nodes_used and @nodes[branch].level > 0
  proved require @is_on_path(branch, @nodes[branch].level, address)
  claim @is_on_path(result, @nodes[branch].level - 1, address)

  @nodes[branch].values[@nodes[branch].rank(address) - 1]
}

fn Tree.move_cursor(edit self, leaf: Size, slot: Size) {
  @leaf = leaf
  @slot = slot
  @current = @nodes[leaf].stretch(slot)
}

pub fn Tree.replace_current(edit self, stretch: Stretch) {
  proved require @is_valid() and @current.start <= stretch.start < stretch.end <= @current.end
  claim @is_valid() and @current == stretch
  claim identical(@free, (old @free).minus(old @current).plus(stretch))
  claim every at in old @current.start + 1..old @current.end { not @has_edge(at) }

  @nodes[@leaf].replace(@slot, stretch.start, stretch.end)
  @free = proof_only(@free.minus(@current).plus(stretch))
  @current = stretch
}

pub fn Tree.remove_current(edit self) {
  proved require @is_valid() and @current.size() > 0
  claim @is_valid() and identical(@free, (old @free).minus(old @current))

  @nodes[@leaf].remove(@slot)
  @free = proof_only(@free.minus(@current))
  @current = no_bytes
}

pub fn Tree.insert_after_current(edit self, stretch: Stretch) {
  proved require @is_valid()
    and @current.start < @current.end < stretch.start < stretch.end <= @heap.end
  proved require @free.has_none(@current.end, stretch.end + 1)
  proved require every at in @current.end..stretch.end { not @has_edge(at) }
  claim @is_valid()
  claim every at: Int { @free.has(at) == ((old @free).has(at) or stretch.has(at)) }

  if @nodes[@leaf].is_full() {
    // An insertion may split a node at each level, and add a root.
    if @nodes.size - @nodes_used < @height + 2 { @rebuild() }
    @insert(stretch)
  } else {
    prove stretch.end <= @nodes[@leaf].range.end by {
      prove @nodes[@leaf].range.end == @heap.end or @has_edge(@nodes[@leaf].range.end)
    }

    @insert_in_leaf(@leaf, @slot + 1, stretch)
  }
}

// Nodes aren't merged as they empty, so they can run out while there's still room for stretches.
// This gets them back.
pub fn Tree.rebuild(edit self) {
  proved require @is_valid()
  claim @is_valid() and @has_edges_only_in(@free)
  claim every at: Int { @free.has(at) == (old @free).has(at) }

  var scratch = @scratch.take(), saved = 0
  spec var found: [Stretch] = []
  for stretch in @stretches() {
    invariant @free.is_listed_below(found, _rest.passed) and saves(scratch, saved, found)

    spec found = found + [stretch]
    scratch[saved] = stretch.start
    scratch[saved + 1] = stretch.end
    saved += 2
  }

  @clear()
  for i in 0..saved / 2 {
    invariant @is_valid() and @heap == old @heap and @has_edges_only_in((old self).free)
    invariant @free.has_none(if i == 0 { 0 } else { found[i - 1].end }, @heap.end + 1)
    invariant every at: Int {
      @free.has(at) == ((old @free).has(at) and i > 0 and at < found[i - 1].end)
    }

    @insert(Stretch { start: scratch[2 * i], end: scratch[2 * i + 1] })
  }

  @scratch = scratch
}

// Adds a stretch and leaves the cursor on it. Each full node is split on the way down, so its
// parent always has room for the new half.
pub fn Tree.insert(edit self, stretch: Stretch) {
  proved require @is_sound() and stretch.start < stretch.end <= @heap.end
  proved require @free.has_none(stretch.start - 1, stretch.end + 1)
  proved require every at in stretch.start + 1..stretch.end { not @has_edge(at) }
  claim @is_valid() and identical(@free, (old @free).plus(stretch))
  claim every at: Int {
    if @has_edge(at) { (old self).has_edge(at) or (old @free).has(at) }
  }

  if @nodes[@root].is_full() { @add_level() }

  var at = @root
  for depth in 0..@height {
    invariant @is_refinement_of(old self) and @is_sound()
    invariant @is_on_path(at, @height - depth, stretch.start) and not @nodes[at].is_full()

    if @nodes[@child(at, stretch.start)].is_full() { @split_child(at, stretch.start) }
    at = @child(at, stretch.start)
  }

  prove @nodes[at].range.end == @heap.end or @has_edge(@nodes[at].range.end)
  @insert_in_leaf(at, @nodes[at].rank(stretch.start), stretch)
}

inline fn Tree.insert_in_leaf(edit self, leaf: Size, slot: Size, stretch: Stretch) {
  spec node = (old @nodes)[leaf]
  proved require @is_sound() and @is_leaf(leaf) and slot <= node.count
  proved require node.range.start <= stretch.start < stretch.end <= node.range.end
  proved require slot == 0 or node.keys[slot - 1] <= stretch.start
  proved require stretch.start < start_of(node, slot)
  proved require @free.has_none(stretch.start - 1, stretch.end + 1)
  claim @is_valid() and identical(@free, (old @free).plus(stretch))
  claim every at: Int {
    if @has_edge(at) { (old self).has_edge(at) }
  }

  @nodes[leaf].insert(slot, stretch.start, stretch.end)
  @free = proof_only(@free.plus(stretch))
  prove every i in 0..@nodes_used {
    if @nodes[i].level == 0 { is_right_leaf(@nodes[i], @free) }
  } by {
    if i == leaf {
      leaf_gains_stretch(node, @nodes[i], slot, old @free, stretch)
    }
  }

  @move_cursor(leaf, slot)
}

fn Tree.add_level(edit self) {
  proved require @is_sound() and @nodes[@root].is_full()
  claim @is_sound() and @is_refinement_of(old self) and not @nodes[@root].is_full()

  var root = Node.new(@heap, proof_only(@height + 1))
  root.insert(0, @heap.start, @root)
  @root = @add_node(root)
  @height += 1
}

// Splits the child of a branch that an address leads to.
fn Tree.split_child(edit self, branch: Size, address: Size) {
  proved require @is_sound() and branch < @nodes_used and @nodes[branch].level > 0
  proved require @nodes[branch].range.has(address) and not @nodes[branch].is_full()
  claim @is_sound() and @is_refinement_of(old self)
  claim @is_on_path(branch, (old @nodes)[branch].level, address)
  claim not @nodes[@child(branch, address)].is_full()

  child = @child(branch, address)
  upper = @nodes[child].split_off()
  boundary = upper.range.start
  index = @add_node(upper)
  slot = @nodes[branch].rank(boundary)
  @nodes[branch].insert(slot, boundary, index)
}

fn Tree.add_node(edit self, take node: Node) -> Size {
  @nodes[@nodes_used] = node
  @nodes_used += 1

  // The caller's objects have pushed the nodes out of the cache since the last collection.
  @nodes.prefetch(@nodes_used + 2)
  @nodes_used - 1
}
