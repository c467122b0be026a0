// Why each amount in a page has a position of its own.

part of trim_table

proof fn counts_rise(bits: u64, bit: Bit, later: Bit) {
  spec next = count_below(bits, bit) + Int(has_bit(bits, bit))

  claim next <= bits.count_ones() by bits
  claim if bit < later { next <= count_below(bits, later) } by bits
}

proof fn adding_a_bit(bits: u64, bit: Bit, other: Bit) {
  spec added = with_bit(bits, bit)

  require not has_bit(bits, bit)

  claim has_bit(added, other) == (other == bit or has_bit(bits, other)) by bits
  claim added.count_ones() == bits.count_ones() + 1 by bits
  claim count_below(added, other) == count_below(bits, other) + Int(bit < other) by bits
}

proof fn positions_rise(page: Page, word: Word, later: Word) {
  spec next = page.position(word) + Int(page.has(word))

  claim next <= page.amounts.size
  claim if word < later { next <= page.position(later) }

  counts_rise(page.marks[word / block_words], word % block_words, later % block_words)
}
