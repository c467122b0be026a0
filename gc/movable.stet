// How a slide reads and changes the heap's bytes.

import ./memory { HeapBytes }

// A slide's only way to the heap, which lets a test watch every read.
pub trait Movable {
  read_word(self, address: Size) -> u64
  write_word(edit self, address: Size, word: u64)

  // The two places may overlap.
  move_bytes(edit self, from: Size, to: Size, count: Size)
}

pub HeapBytes is Movable {
  fn read_word(self, address: Size) -> u64 { @all().load_le64(address) }
  fn write_word(edit self, address: Size, word: u64) { @all().store_le64(address, word) }
  fn move_bytes(edit self, from: Size, to: Size, count: Size) { @all().copy_items(from, to, count) }
}
