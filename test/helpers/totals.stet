// Checks a yield analysis against the totals that an earlier version of the package gave.

import marksplit { Method, ObjectHeap }
import ../../bench/analysis { Survivors, analyze }

// Each is a sum over all the fillings.
pub data Totals { addresses: Int, survivors: Int, free_bytes: Int }

// Panics unless the analysis gives these totals, and every collection finishes by this method.
pub fn check_totals(take heap: ObjectHeap, survivors: Survivors, method: Method, expected: Totals) {
  fillings = analyze(edit heap, survivors).fillings
  totals = Totals {
    addresses: fillings.sum(filling => Int(filling.address_sum)),
    survivors: fillings.sum(filling => filling.report.survivors),
    free_bytes: fillings.sum(filling => filling.free_bytes),
  }

  if totals != expected { panic("{survivors} gave {totals}, and not {expected}") }
  if fillings.any(filling => filling.report.method != method) {
    panic("{survivors} didn't always finish by {method}")
  }
}
