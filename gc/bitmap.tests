import random
import ./plain { stretches, unused_runs }

fn Bitmap.list(self, part_size: PartSize = default_part_size) -> List<Stretch> {
  var found = FreeList.new()
  @sweep(edit found, part_size)
  found.stretches
}

fn unmarked(words: Int) -> Bitmap { Bitmap.from_workspace(Workspace.new(words * word_size, 1)) }

fn of_words(first: Int, end: Int) -> Stretch {
  Stretch { start: first * word_size, end: end * word_size }
}

test "with nothing marked, the whole heap is free" {
  expect unmarked(0).list().is_empty()
  words = each(1, 63, 64, 65, 128)
  expect unmarked(words).list() == [of_words(0, words)]
}

test "it takes over a workspace's progress" {
  var workspace = Workspace.new(4000, 3)
  for survivor in stretches([(0, 8), (504, 1600), (2000, 2008), (3992, 4000)]) {
    expect workspace.seek(survivor.start) and workspace.carve(survivor)
  }

  expect Bitmap.from_workspace(workspace).list()
    == stretches([(8, 504), (1600, 2000), (2008, 3992)])
}

test "one survivor, from any word to any other" {
  words = each(64, 129, 192)
  for first in 0..words {
    for end in first + 1..=words {
      var bitmap = unmarked(words)
      bitmap.mark(of_words(first, end))
      expect bitmap.list() == [of_words(0, first), of_words(end, words)].filter(s => s.size() > 0)
    }
  }
}

test "it agrees with a flag for each word" (survivors: List<(u8, u8)>, spare_words: u8) {
  words = 256 + 4 + Int(spare_words)
  var bitmap = unmarked(words), is_used = List.filled(words, false)
  for (first, size) in survivors {
    end = Int(first) + 1 + Int(size) % 5
    bitmap.mark(of_words(first, end))
    is_used[first..end].fill(true)
  }

  expect bitmap.list() == unused_runs(is_used, word_size)
  for word, used in is_used { expect bitmap.is_marked(word * word_size) == used }
}

test "stretches and survivors can cross groups and parts, or be packed in one" (seed: u32) {
  group_words = 64 * group_size
  var rng = random.new(seed)
  words = group_words * (1 + rng.below(20)) - rng.below(3)
  var bitmap = unmarked(words), is_used = List.filled(words, false), at = 0, used = seed % 2 == 0
  while at < words {
    size = match rng.below(12) {
      0 => group_words - at % group_words
      1 => 1 + rng.below(3 * group_words)
      2..=5 => 1 + rng.below(130)
      else => 1
    }

    end = min(at + size, words)
    if used { bitmap.mark(of_words(at, end)) }
    is_used[at..end].fill(used)
    (at, used) = (end, not used)
  }

  expected = unused_runs(is_used, word_size)
  for groups in [1, 2, 32] { expect bitmap.list(groups * group_size) == expected }
}

test "every word can be an edge" {
  words = 3 * 64 * group_size
  first = each(0, 1)
  var bitmap = unmarked(words)
  for word in first..words by 2 { bitmap.mark(of_words(word, word + 1)) }
  expect bitmap.list(group_size) == unused_runs(List.filled_by(words, i => i % 2 == first), 8)
}
