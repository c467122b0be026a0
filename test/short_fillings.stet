// Runs the three yield analyses of slow/ten_fillings.stet with a sixteenth of the heap and of the
// workspace, so that each finishes by the same method as it does there.

import marksplit { ObjectHeap, default_workspace }
import ./helpers/totals { Totals, check_totals }

fn small_heap() -> ObjectHeap { ObjectHeap.new(256 << 20, default_workspace / 16) }

fn main() {
  check_totals(small_heap(), :few, :splitting, Totals {
    addresses: 3_409_418_790_410_104,
    survivors: 21_281,
    free_bytes: 2_681_898_520,
  })

  check_totals(small_heap(), :neighbors, :splitting, Totals {
    addresses: 3_283_002_860_642_160,
    survivors: 821_569,
    free_bytes: 2_593_787_784,
  })

  check_totals(small_heap(), :many, :bitmap, Totals {
    addresses: 3_127_874_016_118_408,
    survivors: 821_713,
    free_bytes: 2_593_773_592,
  })
}
