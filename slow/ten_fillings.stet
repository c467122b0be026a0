// Runs the three yield analyses on a heap of 4 GiB. The totals over each one's ten fillings are
// those that the package gave before it was tuned, so objects still go where they went then.

import marksplit { ObjectHeap }
import ../test/helpers/totals { Totals, check_totals }

const heap_size = 4 << 30

fn main() {
  check_totals(ObjectHeap.new(heap_size), :few, :splitting, Totals {
    addresses: 873_076_485_111_453_304,
    survivors: 340_486,
    free_bytes: 42_912_154_008,
  })

  check_totals(ObjectHeap.new(heap_size), :neighbors, :splitting, Totals {
    addresses: 840_028_055_787_138_616,
    survivors: 13_236_175,
    free_bytes: 41_490_677_928,
  })

  check_totals(ObjectHeap.new(heap_size), :many, :bitmap, Totals {
    addresses: 798_466_130_554_258_224,
    survivors: 13_112_438,
    free_bytes: 41_506_195_136,
  })
}
