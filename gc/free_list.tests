import random
import ./plain { NextFit, stretches }

fn free_list(pairs: [(Int, Int)]) -> FreeList {
  var free = FreeList.new()
  for stretch in stretches(pairs) { free.push(stretch) }
  free
}

fn FreeList.allocate(edit self, size: Size) -> Size? { @borrow(size, 0)?.start }

test "objects follow each other, and a stretch that was passed over is still used" {
  var free = free_list([(0, 16), (24, 72), (80, 88)])
  expect free.allocate(24) == 24
  expect free.allocate(8) == 48
  expect free.allocate(24) is none
  expect free.list(0) == stretches([(0, 16), (56, 72), (80, 88)]) and free.bytes == 40
  expect free.allocate(16) == 56
  expect free.allocate(16) == 0
  expect free.allocate(8) == 80
  expect free.list(0).is_empty() and free.bytes == 0 and free.allocate(8) is none
}

test "clearing it forgets the stretches and the cursor" {
  var free = free_list([(0, 8), (16, 48)])
  expect free.allocate(16) == 16
  free.clear()
  expect free.allocate(8) is none and free.bytes == 0
  for stretch in stretches([(0, 8), (16, 48)]) { free.push(stretch) }
  expect free.allocate(8) == 0
}

test "it lends what a stretch has of the extra bytes, and takes back those that weren't used" {
  var free = free_list([(0, 8), (16, 96)])
  expect free.borrow(16, 32) == Stretch { start: 16, end: 64 } and free.bytes == 40
  expect free.list(24) == stretches([(0, 8), (40, 96)])
  free.give_back(24)
  expect free.borrow(32, 32) == Stretch { start: 40, end: 96 } and free.bytes == 8
  expect free.list(0) == stretches([(0, 8)]) and free.list(8) == stretches([(0, 8), (88, 96)])
}

test "it agrees with plain next fit when the stretches that fit are far apart" (seed: u32) {
  var rng = random.new(seed), free = FreeList.new()
  for _ in 0..2 {
    free.clear()
    rarity = 1 + rng.below(200)
    for i in 0..rng.below(1000) {
      size = 1 + rng.below(if rng.below(rarity) == 0 { 99 } else { 4 })
      free.push(Stretch { start: 100 * i, end: 100 * i + size })
    }

    var plain = NextFit { free: free.list(0) }
    for _ in 0..100 {
      size = 1 + rng.below(1 + rng.below(100))
      taken = free.borrow(size, rng.below(100))
      expect taken?.start == plain.allocate(size)
      if taken is some(it) { free.give_back(it.size() - size) }
    }

    expect free.list(0) == plain.list()
  }
}

test "bytes that are given back after a refusal are found again, from far away" {
  place = each(100, 333, 500, 899)
  var sizes = List.filled(1000, 8)
  sizes[place] = 100
  sizes[999] = 200
  var free = free_list(List.filled_by(1000, i => (1000 * i, 1000 * i + sizes[i])))
  expect free.allocate(100) == 1000 * place and free.allocate(201) is none
  free.give_back(92)
  expect free.allocate(200) == 999_000
  expect free.allocate(92) == 1000 * place + 8
}

test "it agrees with plain next fit when bytes come back between refusals" (seed: u32) {
  var rng = random.new(seed), free = FreeList.new()
  for i in 0..1 + rng.below(1000) {
    size = 1 + rng.below(if rng.below(100) == 0 { 99 } else { 4 })
    free.push(Stretch { start: 100 * i, end: 100 * i + size })
  }

  var plain = NextFit { free: free.list(0) }, spare = 0
  for _ in 0..300 {
    size = 1 + rng.below(120)
    address = free.allocate(size)
    expect address == plain.allocate(size)
    if address is not none {
      spare = size - 1
    } else {
      count = rng.below(spare + 1)
      free.give_back(count)
      plain.take_back(count)
      spare -= count
    }
  }

  expect free.list(0) == plain.list()
}
