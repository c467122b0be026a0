// Fills a heap of 4 GiB with trimmed objects again and again, in under 5 GiB.

import marksplit { ObjectHeap, Stretch }
import ../test/helpers/trims { Load, check_costs, spare_halves }

const size = 4 << 30
const limit = 5 << 30

fn main() {
  var heap = ObjectHeap.new(size)
  check_costs(edit heap, Load { order: :newest, asked: 64, kept: 24 }, limit)
    .check(107_374_181, [Stretch { start: 40_000, end: size }])
  check_costs(edit heap, Load { order: :previous, asked: 64, kept: 24 }, limit)
    .check(53_687_091, spare_halves(size))
  check_costs(edit heap, Load { order: :newest, asked: 65_536, kept: 200 }, limit)
    .check(19_883_805, [Stretch { start: 216_000, end: size }])
}
