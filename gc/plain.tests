// The plain version that the tests compare with. It keeps a flag for each byte or word, and shares
// no logic with the package.

import ./stretch { Stretch }

pub fn stretches(pairs: [(Int, Int)]) -> List<Stretch> {
  pairs.map(((start, end)) => Stretch { start, end })
}

// Returns the longest runs of flags that aren't set, where each flag stands for `unit` bytes.
pub fn unused_runs(is_used: [Bool], unit: Int) -> List<Stretch> {
  var starts = List<Int>(), ends = List<Int>()
  for i, used in is_used {
    if used { continue }
    if i == 0 or is_used[i - 1] { starts.push(i) }
    if i == is_used.size - 1 or is_used[i + 1] { ends.push(i + 1) }
  }

  List.filled_by(starts.size, i => Stretch { start: starts[i] * unit, end: ends[i] * unit })
}
