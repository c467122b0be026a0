import random

// Tries every run, and adds up the survivors between its stretches.
fn plain_cheapest_run(free: [Stretch], size: Int) -> Stretch? {
  var runs = List<(Int, Stretch)>()
  for first in 0..free.size {
    for last in first..free.size {
      if free[first..last + 1].sum(stretch => stretch.end - stretch.start) < size { continue }
      var cost = 0
      for i in first..last { cost += free[i + 1].start - free[i].end }
      runs.push((cost, Stretch { start: free[first].start, end: free[last].end }))
    }
  }

  runs.min_by(((cost, span)) => (cost, span.start)).map(run => run.1)
}

test "it chooses what trying every run does, for every size" (seed: u32) {
  // With so few different sizes, runs often tie.
  var rng = random.new(seed), free = List<Stretch>(), at = 8 * rng.below(2)
  for _ in 0..rng.below(12) {
    end = at + 8 * (1 + rng.below(4))
    free.push(Stretch { start: at, end })
    at = end + 8 * (1 + rng.below(3))
  }

  for size in 0..at + 2 {
    expect cheapest_run(free, size) == plain_cheapest_run(free, size)
  }

  expect cheapest_run(free, Int.max_value()) is none
}
