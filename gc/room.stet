// Chooses which free stretches to join, to make room for an object.

import ./stretch { Stretch }

// Of the runs of consecutive stretches that total at least `size` bytes, finds the one with the
// fewest bytes between its stretches, and the lowest of equals. Returns the bytes that it spans, or
// none if there's no such run.
pub fn cheapest_run(free: [Stretch], size: Int) -> Stretch? {
  var best: Stretch? = none, least_cost = Int.max_value()

  // From each stretch, only the shortest run can be the cheapest. That's `free[first..end]`, and it
  // ends no lower than the one before it did.
  var end: Size = 0, total = 0
  for first in 0..free.size {
    while end == first or total < size {
      next = free.get(end) else return best
      total += next.size()
      end += 1
    }

    span = Stretch { start: free[first].start, end: free[end - 1].end }
    cost = span.size() - total
    if cost < least_cost { (best, least_cost) = (span, cost) }
    total -= free[first].size()
  }

  best
}
