// Chooses which free stretches to join, to make room for an object.

part proofs/room

import ./byte_set { ByteSet, count_of_alike }
import ./stretch { Stretch, are_apart, covers }

// Returns the total size of the first few stretches.
pub spec fn free_in(free: [Stretch], count: Int) -> Int {
  opaque

  if 0 <= count <= free.size {
    free[..count].sum(stretch => stretch.end - stretch.start)
  } else {
    0
  }
}

// The stretches from first to last, including both, total at least `size` bytes.
spec fn is_enough(free: [Stretch], first: Int, last: Int, size: Int) -> Bool {
  0 <= first <= last < free.size and free_in(free, last + 1) - free_in(free, first) >= size
}

// Returns how many bytes below a stretch aren't free.
spec fn kept_below(free: [Stretch], i: Int) -> Int {
  if 0 <= i < free.size { free[i].start - free_in(free, i) } else { 0 }
}

// Of the runs that are enough and start below a limit, none has fewer bytes between its stretches,
// and none that starts lower has as few.
spec fn is_cheapest(free: [Stretch], first: Int, last: Int, size: Int, limit: Int) -> Bool {
  cost = kept_below(free, last) - kept_below(free, first)
  is_enough(free, first, last, size) and every from in 0..limit {
    every to in from..free.size {
      if is_enough(free, from, to, size) {
        kept_below(free, to) - kept_below(free, from) >= cost + Int(from < first)
      }
    }
  }
}

// The region spans the cheapest run, or is empty if there's no run.
pub spec fn is_choice(free: [Stretch], size: Int, region: Stretch) -> Bool {
  if free.size == 0 or free_in(free, free.size) < size {
    return region.start == 0 and region.end == 0
  }

  any first in 0..free.size {
    any last in first..free.size {
      is_cheapest(free, first, last, size, free.size)
        and region.start == free[first].start
        and region.end == free[last].end
    }
  }
}

// Of the runs of consecutive stretches that total at least `size` bytes, finds the one with the
// fewest bytes between its stretches, and the lowest of equals. Returns the bytes that it spans, or
// none if there's no such run.
pub fn cheapest_run(free: [Stretch], size: Int) -> Stretch? {
  proved require are_apart(free)
  claim (result is none) == (free.size == 0 or free_in(free, free.size) < size)
  claim is_choice(free, size, result else Stretch { start: 0, end: 0 })

  proof totals_rise(free)
  var best: Stretch? = none, least_cost = Int.max_value()
  spec var best_first = 0
  spec var best_last = 0

  // From each stretch, only the shortest run can be the cheapest. That's `free[first..end]`, and it
  // ends no lower than the one before it did.
  var end: Size = 0, total = 0
  for first in 0..free.size {
    invariant first <= end <= free.size and total == free_in(free, end) - free_in(free, first)
    invariant every last in first..end - 1 { not is_enough(free, first, last, size) }
    invariant (best is none) == (first == 0) and (first > 0 or least_cost == Int.max_value())
    invariant if best is some(span) {
      best_first < first
        and is_cheapest(free, best_first, best_last, size, first)
        and span == Stretch { start: free[best_first].start, end: free[best_last].end }
        and least_cost == kept_below(free, best_last) - kept_below(free, best_first)
    }

    while end == first or total < size {
      invariant first <= end <= free.size and total == free_in(free, end) - free_in(free, first)
      invariant every last in first..end - 1 { not is_enough(free, first, last, size) }

      next = free.get(end) else return best
      total += next.size()
      end += 1
    }

    span = Stretch { start: free[first].start, end: free[end - 1].end }
    cost = span.size() - total
    if cost < least_cost {
      (best, least_cost) = (span, cost)
      spec best_first = first
      spec best_last = end - 1
    }

    total -= free[first].size()
  }

  best
}
