// What's true of a tree's nodes between changes.

part of tree

// Where a slot's stretch or child starts. For the slot after the last, it's where the node ends.
spec fn start_of(node: Node, slot: Int) -> Int {
  if 0 <= slot < node.count { node.keys[slot] } else { node.range.end }
}

// A leaf has just the longest runs of free bytes in its range.
spec fn is_right_leaf(node: Node, free: ByteSet) -> Bool {
  (every i in 0..node.count {
    free.has_run(node.keys[i], node.values[i]) and node.values[i] <= node.range.end
  })
    and every at in node.range.start..node.range.end {
      if free.has(at) {
        any i in 0..node.count { node.keys[i] <= at < node.values[i] }
      }
    }
}

// A branch's children are one level down, and divide its range at its keys.
spec fn is_right_branch(node: Node, nodes: [Node], used: Int) -> Bool {
  node.count > 0 and node.keys[0] == node.range.start and every i in 0..node.count {
    child = node.values[i]
    child < used <= nodes.size
      and nodes[child].level == node.level - 1
      and nodes[child].range.start == node.keys[i]
      and nodes[child].range.end == start_of(node, i + 1)
  }
}

// Nodes on one level have separate ranges, so any leaf whose range has an address is the right one.
spec fn are_separate(nodes: [Node], used: Int) -> Bool {
  used <= nodes.size and every i in 0..used {
    every j in 0..used {
      if i != j and nodes[i].level == nodes[j].level {
        nodes[i].range.end <= nodes[j].range.start or nodes[j].range.end <= nodes[i].range.start
      }
    }
  }
}

spec fn Tree.is_leaf(self, index: Int) -> Bool {
  0 <= index < @nodes_used <= @nodes.size and @nodes[index].level == 0
}

// This is all but the cursor.
spec fn Tree.is_sound(self) -> Bool {
  @root < @nodes_used <= @nodes.size
    and @heap.start == 0
    and @nodes[@root].level == @height
    and @nodes[@root].range == @heap
    and are_separate(@nodes, @nodes_used)
    and (every i in 0..@nodes_used {
      0 <= @nodes[i].level <= @height and @nodes[i].range.end <= @heap.end
    })
    and (every i in 0..@nodes_used {
      if @nodes[i].level == 0 { is_right_leaf(@nodes[i], @free) }
    })
    and (every i in 0..@nodes_used {
      if @nodes[i].level > 0 { is_right_branch(@nodes[i], @nodes, @nodes_used) }
    })
    and (every hint in @hints { @is_leaf(hint) })
    and every at: Int {
      if @free.has(at) { @heap.has(at) }
    }
}

// A search for an address passes through this node. One that's past the heap keeps to the top.
spec fn Tree.is_on_path(self, index: Int, level: Int, address: Int) -> Bool {
  0 <= index < @nodes_used <= @nodes.size
    and @nodes[index].level == level
    and @nodes[index].range.start <= address
    and (address < @nodes[index].range.end or @nodes[index].range.end == @heap.end)
}

// Says whether two leaves meet at an address. A stretch can't be put across such an edge.
pub spec fn Tree.has_edge(self, address: Int) -> Bool {
  address < @heap.end and any i in 0..min(@nodes_used, @nodes.size) {
    @nodes[i].level == 0 and @nodes[i].range.end == address
  }
}

spec fn Tree.has_edges_only_in(self, bytes: ByteSet) -> Bool {
  every at: Int {
    if @has_edge(at) { bytes.has(at) }
  }
}

// It has the same stretches as an earlier tree, and any new edge is at one of those.
spec fn Tree.is_refinement_of(self, earlier: Tree) -> Bool {
  identical(@free, earlier.free) and @heap == earlier.heap and every at: Int {
    if @has_edge(at) { earlier.has_edge(at) or @free.has(at) }
  }
}

spec fn saves(scratch: [Size], saved: Int, stretches: [Stretch]) -> Bool {
  saved == 2 * stretches.size and saved <= scratch.size and every i in 0..stretches.size {
    scratch[2 * i] == stretches[i].start and scratch[2 * i + 1] == stretches[i].end
  }
}

proof fn leaf_gains_stretch(before: Node, after: Node, slot: Int, free: ByteSet, stretch: Stretch) {
  require is_right_leaf(before, free), free.has_none(stretch.start - 1, stretch.end + 1)
  require stretch.start < stretch.end <= before.range.end, after.range == before.range
  require 0 <= slot <= before.count, after.count == before.count + 1
  require after.keys[slot] == stretch.start, after.values[slot] == stretch.end
  require every i in 0..slot { after.has_entry(i, before, i) }
  require every i in slot..before.count { after.has_entry(i + 1, before, i) }
  require every i in slot + 1..after.count { after.has_entry(i, before, i - 1) }
  claim is_right_leaf(after, free.plus(stretch))

  prove every i in 0..before.count {
    free.plus(stretch).has_run(before.keys[i], before.values[i])
  } by {
    run_stays(free, before.keys[i], before.values[i], stretch)
  }
}

proof fn run_stays(free: ByteSet, start: Size, end: Size, added: Stretch) {
  require free.has_run(start, end), free.has_none(added.start - 1, added.end + 1)
  claim free.plus(added).has_run(start, end)
}
