// Checks what trims cost, for objects of all sizes that are trimmed in any order. The heap is
// smaller than slow/full_of_trims.stet's.

import marksplit { ObjectHeap, Stretch }
import random
import ./helpers/trims { Load, Order, check_costs, spare_halves }

const size = 256 << 20

// What the program takes beside the heap, with nothing trimmed.
const own_memory = 8 << 20

// README.md gives each share of the heap, for objects that are left with at least so many bytes.
fn memory_limit(smallest: Int) -> Int {
  percent = if smallest >= 32 { 20 } else if smallest >= 16 { 35 } else { 60 }
  own_memory + size + size * percent / 100
}

// The memory that's checked is the peak so far, so the loads that may take most come last.
fn main() {
  var heap = ObjectHeap.new(size), rng = random.new(1)
  check_costs(edit heap, Load { order: :newest, asked: 65_536, kept: 200 }, memory_limit(216))
    .check(1_242_454, [Stretch { start: 216_000, end: size }])
  check_costs(edit heap, Load { order: :previous, asked: 64, kept: 24 }, memory_limit(40))
    .check(3_355_443, spare_halves(size))
  check_costs(edit heap, Load { order: :newest, asked: 64, kept: 24 }, memory_limit(40))
    .check(6_710_885, [Stretch { start: 40_000, end: size }])

  for left in [8 * (5 + rng.below(100)), 32, 24, 16] {
    for order in [Order.newest, Order.previous, Order.backward] {
      kept = left - 16
      asked = kept + 1 + rng.below(1 << rng.below(10))
      _ = check_costs(edit heap, Load { order, asked, kept }, memory_limit(left))
    }
  }

  smallest = Load { order: :newest, references: 0, asked: 300, kept: 0 }
  _ = check_costs(edit heap, smallest, memory_limit(8))
}
