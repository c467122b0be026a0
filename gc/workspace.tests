import random
import ./plain { stretches, unused_runs }

fn Workspace.list(self) -> List<Stretch> { @stretches().list() }

fn Workspace.take_out(edit self, start: Int, end: Int) {
  expect @seek(start)
  expect @carve(Stretch { start, end })
}

test "it starts with one stretch that covers everything" {
  expect Workspace.new(100, 2).list() == stretches([(0, 100)])
  expect Workspace.new(0, 1).list().is_empty()
}

test "a survivor splits, trims or removes its stretch" {
  var workspace = Workspace.new(100, 2)
  workspace.take_out(40, 50)
  expect workspace.list() == stretches([(0, 40), (50, 100)])
  workspace.take_out(50, 60)
  workspace.take_out(30, 40)
  expect workspace.list() == stretches([(0, 30), (60, 100)])
  workspace.take_out(0, 30)
  expect workspace.list() == stretches([(60, 100)])
  workspace.reset()
  expect workspace.list() == stretches([(0, 100)])
}

test "the cursor is ready for a neighbor, even after a look at a marked object far away" {
  var workspace = Workspace.new(10_000, 500)
  for start in 10..5000 by 10 { workspace.take_out(start, start + 5) }
  expect workspace.tree.height > 0 and workspace.tree.current.has(4995)
  expect not workspace.seek(10)
  expect workspace.tree.current.has(4995)
}

test "it agrees with a flag for each byte, as the tree grows and then empties" (seed: u32) {
  size = 3000
  var rng = random.new(seed), order = List.filled_by(size, i => i)
  rng.shuffle(edit order)

  var workspace = Workspace.new(size, size), is_used = List.filled(size, false)
  for step, start in order {
    expect workspace.seek(start) == not is_used[start]
    if not is_used[start] {
      end = if start + 1 < size and not is_used[start + 1] {
        start + 1 + rng.below(2)
      } else {
        start + 1
      }

      expect workspace.carve(Stretch { start, end })
      is_used[start..end].fill(true)
    }

    if step % 100 == 0 {
      expected = unused_runs(is_used, 1)
      expect workspace.list() == expected and workspace.count == expected.size
    }
  }

  expect workspace.tree.height >= 2 and workspace.list().is_empty()
}

test "it holds exactly its capacity, and refuses only a survivor that would split a stretch" {
  capacity = each(1, 2, 16, 17, 129, 5000)
  step = each(4, -4)
  size = 4 * capacity + 4
  var workspace = Workspace.new(size, capacity), at = if step > 0 { 0 } else { size }
  for _ in 1..capacity {
    at += step
    workspace.take_out(at, at + 1)
  }

  before = workspace.list()
  expect before.size == capacity and workspace.seek(at + step)
  expect not workspace.carve(Stretch { start: at + step, end: at + step + 1 })
  expect workspace.list() == before

  // Trimming needs no room, and closing a gap makes some.
  last = before[capacity - 1]
  workspace.take_out(last.end - 1, last.end)
  workspace.take_out(last.start, last.end - 1)
  expect workspace.count == capacity - 1
}

test "emptied nodes are reused, however long a nearly full workspace churns" {
  // With this many sizes, the nodes sometimes run low just as a branch has to split too.
  capacity = 20 * each(1..=50)
  size = 40 * capacity + 2000
  var workspace = Workspace.new(size, capacity), is_used = List.filled(size, false), rebuilds = 0

  // Each pass opens a gap, and closes the oldest one if the workspace is full.
  for at in 1..size - 1 by 2 {
    oldest = at - 2 * capacity + 1
    if oldest >= 0 {
      workspace.take_out(oldest, oldest + 1)
      is_used[oldest] = true
    }

    nodes_before = workspace.tree.nodes_used
    workspace.take_out(at, at + 1)
    is_used[at] = true
    if workspace.tree.nodes_used < nodes_before {
      rebuilds += 1
      expect workspace.count == capacity and workspace.list() == unused_runs(is_used, 1)
    }
  }

  expect workspace.list() == unused_runs(is_used, 1)

  // A rebuild's cost is spread over at least a third as many splits as it has stretches.
  expect 1 <= rebuilds <= (size / 2) / (capacity / 3)
}

test "hints lead to the right leaf, through splits, rebuilds and resets" (seed: u32) {
  // The heap is large enough for many hints, and each of its cells is carved whole.
  (cell_count, cell) = (1500, 1 << 14)
  var rng = random.new(seed), workspace = Workspace.new(cell_count * cell, cell_count / 2 + 1)
  expect workspace.tree.hints.size > 20
  for _ in 0..2 {
    var is_used = List.filled(cell_count, false)
    for _ in 0..cell_count {
      at = rng.below(cell_count)
      expect workspace.seek(at * cell) == not is_used[at]
      if not is_used[at] { workspace.take_out(at * cell, (at + 1) * cell) }
      is_used[at] = true
      if rng.below(500) == 0 { workspace.tree.rebuild() }
    }

    expect workspace.list() == unused_runs(is_used, cell)
    workspace.reset()
  }
}
