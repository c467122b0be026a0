// The plain versions that the tests compare with. They share no logic with the package.

import ./stretch { Stretch }

pub fn stretches(pairs: [(Int, Int)]) -> List<Stretch> {
  pairs.map(((start, end)) => Stretch { start, end })
}

// Returns the longest runs of flags that aren't set, where each flag stands for `unit` bytes.
pub fn unused_runs(is_used: [Bool], unit: Int) -> List<Stretch> {
  var starts = List<Int>(), ends = List<Int>()
  for i, used in is_used {
    if used { continue }
    if i == 0 or is_used[i - 1] { starts.push(i) }
    if i == is_used.size - 1 or is_used[i + 1] { ends.push(i + 1) }
  }

  List.filled_by(starts.size, i => Stretch { start: starts[i] * unit, end: ends[i] * unit })
}

// Hands out one object at a time, from the first stretch at or after the last one that can hold it.
pub data NextFit { free: List<Stretch>, cursor: Int = 0 }

pub fn NextFit.allocate(edit self, size: Int) -> Int? {
  for step in 0..@free.size {
    at = (@cursor + step) % @free.size
    Stretch { start, end } = @free[at]
    if end - start >= size {
      @free[at] = Stretch { start: start + size, end }
      @cursor = at
      return start
    }
  }

  none
}

// Puts back the last bytes of the object that it last handed out.
pub fn NextFit.take_back(edit self, count: Int) {
  Stretch { start, end } = @free[@cursor]
  @free[@cursor] = Stretch { start: start - count, end }
}

pub fn NextFit.list(self) -> List<Stretch> { @free.filter(stretch => stretch.start < stretch.end) }

// An object in a test's own terms. Each target is an index in the list of objects.
pub data Placed { address: Int, targets: List<Int?> = [], data_size: Int = 0 }

pub fn Placed.end(self) -> Int { @address + 8 + 8 * @targets.size + (@data_size + 7) / 8 * 8 }

// Returns the survivors in the order that decides whether a workspace fills. Each root goes in
// turn. Sixteen references are followed at a time, and the nearest of their new objects goes on
// first.
pub fn plain_order(objects: [Placed], roots: [Int]) -> List<Placed> {
  var marked = Set<Int>(), pending = List<(Int, Int)>()
  for root in roots {
    if not marked.has(root) { pending.push((root, 0)) }
    marked.add(root)
    while pending.pop() is some((index, first)) {
      object = objects[index]
      if object.targets.size > first + 16 { pending.push((index, first + 16)) }
      var found = List<(Int, Int)>()
      for target in object.targets[first..].first_items(16).filter_map(it => it) {
        if not marked.has(target) { found.push((target, 0)) }
        marked.add(target)
      }

      found.sort_by(it => -(objects[it.0].address - object.address - 8 * first).abs())
      pending.append(found)
    }
  }

  marked.keys().map(index => objects[index])
}

// Tries every run, and adds up the survivors between its stretches.
pub fn plain_cheapest_run(free: [Stretch], size: Int) -> Stretch? {
  var runs = List<(Int, Stretch)>()
  for first in 0..free.size {
    for last in first..free.size {
      if free[first..last + 1].sum(stretch => stretch.end - stretch.start) < size { continue }
      var cost = 0
      for i in first..last { cost += free[i + 1].start - free[i].end }
      runs.push((cost, Stretch { start: free[first].start, end: free[last].end }))
    }
  }

  runs.min_by(((cost, span)) => (cost, span.start)).map(run => run.1)
}

// Lays the survivors that are in a region end to end from its start, and leaves the others where
// they are. Each is an address and a size. Returns each one's new address, by its old one.
pub fn plain_slide(survivors: [(Int, Int)], region: Stretch) -> Map<Int, Int> {
  var new_addresses = Map<Int, Int>(), next: Int = region.start
  for (address, size) in survivors.sorted() {
    is_inside = region.start <= address < region.end
    new_addresses[address] = if is_inside { next } else { address }
    if is_inside { next += size }
  }

  new_addresses
}
