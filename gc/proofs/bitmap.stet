// What a bitmap's bits say about the heap's bytes.

part of bitmap

spec fn is_set(blocks: [u64], word: Int) -> Bool {
  0 <= word < 64 * blocks.size and has_bit(blocks[word / 64], word % 64)
}

// Returns the bytes below a limit whose words aren't marked.
spec fn unmarked_bytes(blocks: [u64], limit: Int) -> ByteSet {
  opaque

  claim every at: Int {
    result.has(at) == (0 <= at < limit and not is_set(blocks, at / word_size))
  }

  ByteSet.below(limit, at => not is_set(blocks, at / word_size))
}

// Each bit goes to the first block, or to the second if it's shifted out of that.
proof fn shifting_moves_bits(bits: u64, shift: Bit) {
  claim every bit in 0..64 { has_bit(bits <<% shift, bit) == has_bit(bits, bit - shift) } by bits
  claim every bit in 0..64 {
    has_bit((bits >> 1) >> (63 - shift), bit) == has_bit(bits, bit + 64 - shift)
  } by bits
}
