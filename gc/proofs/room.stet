// Why the shortest run from each stretch is its cheapest, and why a run has the bytes that it
// promises.

part of room

proof fn totals_rise(free: [Stretch]) {
  require are_apart(free)
  claim free_in(free, 0) == 0
  claim every i in 0..free.size { free_in(free, i + 1) == free_in(free, i) + free[i].size() }
  claim every j in 0..free.size + 1 {
    every i in 0..j { free_in(free, i) <= free_in(free, j) }
  }

  claim every j in 0..free.size {
    every i in 0..j { kept_below(free, i) <= kept_below(free, j) }
  }
}

proof fn run_has_its_total(bytes: ByteSet, free: [Stretch], first: Int, last: Int) {
  require bytes.is_listed_by(free), 0 <= first <= last < free.size
  decreases last
  claim bytes.count(free[first].start, free[last].end)
    == free_in(free, last + 1) - free_in(free, first)

  prove every at in free[last].start..free[last].end { bytes.has(at) } by { prove covers(free, at) }

  count_of_alike(bytes, free[last].start, free[last].end)
  if first < last {
    run_has_its_total(bytes, free, first, last - 1)
    prove every at in free[last - 1].end..free[last].start { not bytes.has(at) }
  }
}

// The region starts and ends where stretches do, and has at least `size` free bytes.
spec fn has_enough(bytes: ByteSet, region: Stretch, size: Int) -> Bool {
  bytes.has(region.start)
    and not bytes.has(region.start - 1)
    and bytes.has(region.end - 1)
    and not bytes.has(region.end)
    and bytes.count(region.start, region.end) >= size
}

pub proof fn choice_fits(bytes: ByteSet, free: [Stretch], size: Int, region: Stretch) {
  require bytes.is_listed_by(free), is_choice(free, size, region)
  claim free.size == 0 or free_in(free, free.size) < size or has_enough(bytes, region, size)
  claim free_in(free, free.size) == free.sum(stretch => stretch.end - stretch.start)

  prove every first in 0..free.size {
    every last in first..free.size {
      if is_enough(free, first, last, size)
          and region.start == free[first].start
          and region.end == free[last].end {
        has_enough(bytes, region, size)
      }
    }
  } by {
    run_has_its_total(bytes, free, first, last)
  }
}
