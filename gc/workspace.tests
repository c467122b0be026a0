import random
import ./plain { stretches, unused_runs }

fn Workspace.list(self) -> List<Stretch> {
  var all = List<Stretch>()
  @each(stretch => all.push(stretch))
  all
}

fn Workspace.take_out(edit self, start: Int, end: Int) {
  expect @seek(start)
  @carve(Stretch { start, end })
}

test "it starts with one stretch that covers everything" {
  expect Workspace.new(100).list() == stretches([(0, 100)])
  expect Workspace.new(0).list().is_empty()
}

test "a survivor splits, trims or removes its stretch" {
  var workspace = Workspace.new(100)
  workspace.take_out(40, 50)
  expect workspace.list() == stretches([(0, 40), (50, 100)])
  workspace.take_out(50, 60)
  workspace.take_out(30, 40)
  expect workspace.list() == stretches([(0, 30), (60, 100)])
  workspace.take_out(0, 30)
  expect workspace.list() == stretches([(60, 100)])
  workspace.reset()
  expect workspace.list() == stretches([(0, 100)])
}

test "the cursor is ready for a neighbor, even after a look at a marked object far away" {
  var workspace = Workspace.new(10_000)
  for start in 10..5000 by 10 { workspace.take_out(start, start + 5) }
  expect workspace.height > 0 and workspace.current.has(4995)
  expect not workspace.seek(10)
  expect workspace.current.has(4995)
}

test "it agrees with a flag for each byte, as the tree grows and then empties" (seed: u32) {
  size = 3000
  var rng = random.new(seed), order = List.filled_by(size, i => i)
  rng.shuffle(edit order)

  var workspace = Workspace.new(size), is_used = List.filled(size, false)
  for step, start in order {
    expect workspace.seek(start) == not is_used[start]
    if not is_used[start] {
      end = if start + 1 < size and not is_used[start + 1] {
        start + 1 + rng.below(2)
      } else {
        start + 1
      }

      workspace.carve(Stretch { start, end })
      is_used[start..end].fill(true)
    }

    if step % 100 == 0 { expect workspace.list() == unused_runs(is_used, 1) }
  }

  expect workspace.height >= 2 and workspace.list().is_empty()
}
