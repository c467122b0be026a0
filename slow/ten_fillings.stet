// Runs the three yield analyses on a heap of 4 GiB. The totals over each one's ten fillings are
// those that the package gave before it was tuned, so objects still go where they went then.

import marksplit { Method, ObjectHeap }
import ../bench/analysis { Survivors, analyze }

data Totals { addresses: Int, survivors: Int, free_bytes: Int }

fn check(survivors: Survivors, method: Method, expected: Totals) {
  var heap = ObjectHeap.new(4 << 30)
  fillings = analyze(edit heap, survivors).fillings
  totals = Totals {
    addresses: fillings.sum(filling => Int(filling.address_sum)),
    survivors: fillings.sum(filling => filling.report.survivors),
    free_bytes: fillings.sum(filling => filling.free_bytes),
  }

  if totals != expected { panic("{survivors} gave {totals}, and not {expected}") }
  if fillings.any(filling => filling.report.method != method) {
    panic("{survivors} didn't always finish by {method}")
  }
}

fn main() {
  check(:few, :splitting, Totals {
    addresses: 873_076_485_111_453_304,
    survivors: 340_486,
    free_bytes: 42_912_154_008,
  })

  check(:neighbors, :splitting, Totals {
    addresses: 840_028_055_787_138_616,
    survivors: 13_236_175,
    free_bytes: 41_490_677_928,
  })

  check(:many, :bitmap, Totals {
    addresses: 798_466_130_554_258_224,
    survivors: 13_112_438,
    free_bytes: 41_506_195_136,
  })
}
