// How an object lies in the heap, in little-endian words:
//
//   the header      its number of references in the low 32 bits, and of data bytes in the high 32
//   its references  one word each, which is 0 for none
//   its data        which the collector never looks at, padded to a whole word
//
// There's no mark bit, so a collection writes nothing to the heap.

import ./stretch { Stretch, word_size }

// Most objects have no more references than this.
pub const early_slots = 4

// An empty reference. A new object is all zeros, and the tracers test for zero.
pub const no_reference = u64(0)

claim decode_reference(0) is none

pub data Shape { references: u32, data_size: u32 }

pub fn Shape.from_header(header: u64) -> Shape {
  Shape { references: u32.wrap(header), data_size: u32(header >> 32) }
}

pub fn Shape.header(self) -> u64 {
  claim Shape.from_header(result) == self by bits

  u64(@references) | (u64(@data_size) << 32)
}

// Returns how many bytes an object of this shape takes up.
pub fn Shape.size(self) -> Size {
  claim result == word_size * (1 + Int(@references) + Int(@data_size).ceil_div(word_size))

  header_and_data = (word_size + Int(@data_size) + word_size - 1) & ~(word_size - 1)
  header_and_data + word_size * Int(@references)
}

// Returns where the references of an object at this address are.
pub fn Shape.slots(self, address: Size) -> Stretch {
  start = address + word_size
  Stretch { start, end: start + word_size * Int(@references) }
}

// A reference has its target's address in its high 56 bits. Its low 8 say how long the target's
// header and first few slots are, so that a tracer can prefetch those and nothing beyond the
// object.
pub fn encode_reference(address: Size, references: u32) -> u64 {
  require address < 1 << 56

  claim decode_reference(result) == address
  claim result != no_reference and target_of(result) == address
  claim early_slots_end(result) == address + word_size * (1 + min(Int(references), early_slots))

  u64(address) * 256 + u64(word_size * (1 + min(Int(references), early_slots)))
}

pub fn target_of(reference: u64) -> Size { Int(reference / 256) }

// Returns the reference to the same object, once that has moved to an address.
pub fn retarget(reference: u64, address: Size) -> u64 {
  claim target_of(result) == address and result % 256 == reference % 256

  u64(address) * 256 + reference % 256
}

pub fn early_slots_end(reference: u64) -> Int { target_of(reference) + Int(reference % 256) }

pub fn decode_reference(word: u64) -> Size? {
  claim (result is none) == (word == no_reference)

  if word == no_reference { none } else { target_of(word) }
}
