import ./graph { Graph }
import ./layout { encode_reference }
import ./plain { stretches }

// Has only the words of survivors, so touching any other fails the test. Data may be moved, but
// reading or writing it fails too.
type Word = structure(u64) | data(u64)

type LiveWords { words: Map<Int, Word> = Map() }

LiveWords is Movable {
  // Only proofs use this, and none is about a test.
  spec fn all_bytes(self) -> [u8] { [] }

  fn read_word(self, address: Size) -> u64 {
    :structure(word) = @words[address] else panic("took the data at {address} for a reference")
    word
  }

  fn write_word(edit self, address: Size, word: u64) {
    _ = @read_word(address)
    @words[address] = :structure(word)
  }

  fn move_bytes(edit self, from: Size, to: Size, count: Size) {
    for offset in 0..count by 8 {
      word = @words.swap_remove(from + offset) else panic("moved a dead word")
      if @words.put(to + offset, word) is not none { panic("overwrote a survivor") }
    }
  }
}

fn plan(free: [Stretch], heap_size: Size, region: Stretch) -> Slide? {
  Slide.plan(free, heap_size, region, proof_only(Graph { bytes: [], roots: [] }))
}

// Returns a ring of objects of 24 bytes, each with one reference and one word of data.
fn ring(addresses: [Int], data: u64) -> LiveWords {
  var memory = LiveWords {}
  for i, address in addresses {
    memory.words[address] = :structure(1 + (8 << 32))
    memory.words[address + 8] = :structure(encode_reference(addresses[(i + 1) % addresses.size], 1))
    memory.words[address + 16] = :data(data)
  }

  memory
}

test "a slide touches only survivors, so its work doesn't depend on the heap, here a petabyte" {
  (size, low, high) = (1 << 50, 1 << 40, 1 << 45)
  free = stretches([(0, 8), (32, low), (low + 48, high), (high + 24, size - 24)])

  // The data is just what a reference to an object that moves would be.
  data = encode_reference(high, 1)
  var memory = ring([high, 8, low + 24, size - 24, low], data), found = FreeList.new()
  slide = try plan(free, size, Stretch { start: 32, end: size - 24 })
  expect slide.run(edit memory) == Moved { objects: 3, bytes: 72 }
  expect memory.words == ring([80, 8, 56, size - 24, 32], data).words

  slide.list_free(edit found)
  expect found.stretches == stretches([(0, 8), (104, size - 24)])
}

test "there's no plan if nothing has to move" {
  whole = Stretch { start: 0, end: 64 }
  expect plan([], 64, whole) is none and plan(stretches([(24, 64)]), 64, whole) is none
  expect plan(stretches([(0, 8), (24, 64)]), 64, Stretch { start: 0, end: 8 }) is none
}
