// How a slide reads and changes the heap's bytes.

import ./graph { word_at }
import ./memory { HeapBytes }

// A slide's only way to the heap, which lets a test watch every read.
pub trait Movable {
  spec all_bytes(self) -> [u8]

  read_word(self, address: Size) -> u64
    claim result == word_at(@all_bytes(), address)

  write_word(edit self, address: Size, word: u64)
    claim word_at(@all_bytes(), address) == word
      and @all_bytes().size == (old self).all_bytes().size
    claim every at, byte in (old self).all_bytes() {
      address <= at < address + 8 or @all_bytes()[at] == byte
    }

  // The two places may overlap.
  move_bytes(edit self, from: Size, to: Size, count: Size)
    claim @all_bytes().size == (old self).all_bytes().size
      and max(from, to) + count <= @all_bytes().size
    claim every at, byte in @all_bytes() {
      byte == (old self).all_bytes()[if to <= at < to + count { at - to + from } else { at }]
    }
}

pub HeapBytes is Movable {
  spec fn all_bytes(self) -> [u8] { @contents() }

  fn read_word(self, address: Size) -> u64 { load(self, address) }
  fn write_word(edit self, address: Size, word: u64) { store(edit self, address, word) }
  fn move_bytes(edit self, from: Size, to: Size, count: Size) {
    transfer(edit self, from, to, count)
  }
}

// The claims on dead objects name these three, and trust them to touch only what they're given.
fn load(heap: HeapBytes, address: Size) -> u64 { heap.all().load_le64(address) }

fn store(edit heap: HeapBytes, address: Size, word: u64) { heap.all().store_le64(address, word) }

fn transfer(edit heap: HeapBytes, from: Size, to: Size, count: Size) {
  heap.all().copy_items(from, to, count)
}
