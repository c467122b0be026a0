// Checks what trims cost in smaller heaps than slow/full_of_trims.stet's.

import marksplit { ObjectHeap, Stretch }
import ../bench/trims { Load, check_costs, spare_halves }

const size = 256 << 20

fn main() {
  var heap = ObjectHeap.new(size)
  limit = size + size / 4
  check_costs(edit heap, Load { order: :newest, asked: 65_536, kept: 200 }, limit)
    .check(1_242_454, [Stretch { start: 216_000, end: size }])
  check_costs(edit heap, Load { order: :previous, asked: 64, kept: 24 }, limit)
    .check(3_355_443, spare_halves(size))
  check_costs(edit heap, Load { order: :newest, asked: 64, kept: 24 }, limit)
    .check(6_710_885, [Stretch { start: 40_000, end: size }])
}
