import random

test "a table agrees with a Map, however dense its trims are and whenever it's cleared" (
  seed: u32,
) {
  var rng = random.new(seed), plain = Map<Int, u32>()
  words = 1 + rng.below(3 * page_words)
  var table = TrimTable.new(word_size * words)
  for _ in 0..3 {
    start = rng.below(words)
    span = 1 + rng.below(min(words - start, 1 << rng.below(15)))
    for _ in 0..rng.below(300) {
      word = start + rng.below(span)
      amount = u32(rng.below(1 << rng.below(33)))
      table.put(word_size * word, amount)
      plain[word] = amount
    }

    for word in 0..words {
      expect table.get(word_size * word) == (plain.get(word) else 0)
    }

    if rng.below(2) == 0 {
      table.clear()
      plain.clear()
    }
  }
}

test "a page holds an amount for every word, even if they come last to first" {
  words = page_words + 1
  var table = TrimTable.new(word_size * words)
  for word in reverse 0..words { table.put(word_size * word, u32(0xffff_ffff - word)) }
  for word in 0..words { expect table.get(word_size * word) == 0xffff_ffff - word }
}
