import random
import ./plain { plain_cheapest_run }

test "it chooses what trying every run does, for every size" (seed: u32) {
  // With so few different sizes, runs often tie.
  var rng = random.new(seed), free = List<Stretch>(), at = 8 * rng.below(2)
  for _ in 0..rng.below(12) {
    end = at + 8 * (1 + rng.below(4))
    free.push(Stretch { start: at, end })
    at = end + 8 * (1 + rng.below(3))
  }

  for size in 0..at + 2 {
    expect cheapest_run(free, size) == plain_cheapest_run(free, size)
  }

  expect cheapest_run(free, Int.max_value()) is none
}
