// How an object lies in the heap, in little-endian words:
//
//   the header      its number of references in the low 32 bits, and of data bytes in the high 32
//   its references  one word each, which is 0 for none, or else the target's address plus 1
//   its data        which the collector never looks at, padded to a whole word
//
// There's no mark bit, so a collection writes nothing to the heap.

import ./stretch { Stretch, word_size }

pub data Shape { references: u32, data_size: u32 }

pub fn Shape.from_header(header: u64) -> Shape {
  Shape { references: u32.wrap(header), data_size: u32(header >> 32) }
}

pub fn Shape.header(self) -> u64 {
  claim Shape.from_header(result) == self by bits

  u64(@references) | (u64(@data_size) << 32)
}

// Returns how many bytes an object of this shape takes up.
pub fn Shape.size(self) -> Size {
  claim result == word_size * (1 + Int(@references) + Int(@data_size).ceil_div(word_size))

  header_and_data = (word_size + Int(@data_size) + word_size - 1) & ~(word_size - 1)
  header_and_data + word_size * Int(@references)
}

// Returns where the references of an object at this address are.
pub fn Shape.slots(self, address: Size) -> Stretch {
  start = address + word_size
  Stretch { start, end: start + word_size * Int(@references) }
}

pub fn encode_reference(target: Size?) -> u64 {
  claim decode_reference(result) == target

  if target is some(address) { u64(address) + 1 } else { 0 }
}

pub fn decode_reference(word: u64) -> Size? {
  if word == 0 { none } else { Int(word - 1) }
}
