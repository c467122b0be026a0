// Allocates in heaps that have a great many holes. Each run takes a fraction of a second, and most
// would be far over the limit if allocating looked at every hole.

import marksplit { NoRoom, Object, ObjectHeap }
import random

const hole_count = 200_000
const time_limit = 5s

// Returns a heap whose free stretches have these sizes.
fn with_holes(sizes: [Int]) -> ObjectHeap {
  var heap = ObjectHeap.new(sizes.sum() + 8 * sizes.size), roots = List<Object>()
  for size in sizes {
    _ = heap.allocate(0, size - 8)
    roots.push(heap.allocate(0, 0))
  }

  _ = heap.collect(edit roots)
  heap
}

// Asks for an object of each size in turn, and returns how many were refused. It panics if they
// take too long.
fn run(name: Str, holes: [Int], requests: [Int]) -> Int {
  var heap = with_holes(holes), refused = 0
  started = Clock.monotonic()
  for size in requests {
    if Clock.monotonic() - started > time_limit { panic("{name} took over {time_limit}") }
    _ = heap.allocate(0, size - 8) catch NoRoom(_) {
      refused += 1
      continue
    }
  }

  refused
}

type Order = rising | falling | mixed

// Most are small, and ever fewer are larger, up to the limit.
fn random_sizes(edit rng: random.Rng, count: Int, limit: Int, order: Order) -> List<Int> {
  sizes = List.filled_by(count, _ => 8 * (limit / 8 / (1 + rng.below(limit / 8))))
  match order {
    :rising => sizes.sorted()
    :falling => sizes.sorted().reversed()
    :mixed => sizes
  }
}

// However the holes lie and the objects come, allocating stays fast. The objects are a little
// larger than the holes, so the large holes run out, and the smallest are always in the way.
fn try_every_order() {
  var rng = random.new(1)
  for hole_order in Order.all {
    for request_order in Order.all {
      holes = random_sizes(edit rng, hole_count, 1 << 13, hole_order)
      requests = random_sizes(edit rng, hole_count, 1 << (13 + rng.below(3)), request_order)
      _ = run("{hole_order} holes with {request_order} objects", holes, requests.map(it => it + 8))
    }
  }
}

fn main() {
  try_every_order()

  // A program makes a small object whenever a large one is refused.
  requests = List.filled_by(hole_count, i => if i % 2 == 0 { 2000 } else { 40 })
  if run("falling back", List.filled(hole_count, 64), requests) != hole_count / 2 {
    panic("just the large objects should be refused")
  }

  // Each object fits only in the hole below the last one's.
  rising = List.filled_by(5000, i => 64 + 16 * i)
  if run("going down", rising + List.filled(3 * hole_count, 8), rising.reversed()) != 0 {
    panic("every object has a hole")
  }
}
