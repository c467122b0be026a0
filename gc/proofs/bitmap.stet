// What a bitmap's bits say about the heap's bytes.

part of bitmap

spec fn is_set(blocks: [u64], word: Int) -> Bool {
  0 <= word < 64 * blocks.size and has_bit(blocks[word / 64], word % 64)
}

// Returns the bytes below a limit whose words aren't marked.
spec fn unmarked_bytes(blocks: [u64], limit: Int) -> ByteSet {
  opaque

  claim every at: Int {
    result.has(at) == (0 <= at < limit and not is_set(blocks, at / word_size))
  }

  ByteSet.below(limit, at => not is_set(blocks, at / word_size))
}

// These include the spare ones after the heap.
spec fn clear_bytes(blocks: [u64]) -> ByteSet { unmarked_bytes(blocks, blocks.size * block_bytes) }

spec fn is_edge(bytes: ByteSet, at: Int) -> Bool { bytes.has(at) != bytes.has(at - 1) }

spec fn has_no_edge(bytes: ByteSet, from: Int, to: Int) -> Bool {
  from <= to and every at in from..to { not is_edge(bytes, at) }
}

// Where the search for an edge begins, which is just after the one before it.
spec fn after_edge(addresses: [Size], count: Int, from: Int) -> Int {
  if 0 < count <= addresses.size { addresses[count - 1] + 1 } else { from }
}

spec fn edge_at(addresses: [Size], count: Int, index: Int, to: Int) -> Int {
  if 0 <= index < count <= addresses.size { addresses[index] } else { to }
}

// The first few addresses are all the edges between two others, in order.
spec fn are_edges(bytes: ByteSet, addresses: [Size], count: Int, from: Int, to: Int) -> Bool {
  0 <= count <= addresses.size
    and has_no_edge(bytes, after_edge(addresses, count, from), to)
    and every i in 0..count {
      is_edge(bytes, addresses[i])
        and has_no_edge(bytes, after_edge(addresses, i, from), addresses[i])
    }
}

spec fn part_start(blocks: [u64], first: Int, part_size: Int, part: Int) -> Int {
  min(first + part * part_size, blocks.size)
}

spec fn Edges.are_those_of_part(
  self,
  blocks: [u64],
  first: Int,
  part_size: Int,
  part: Int,
) -> Bool {
  start = part_start(blocks, first, part_size, part)
  @from == start * block_bytes
    and @to == min(start + part_size, blocks.size) * block_bytes
    and are_edges(clear_bytes(blocks), @addresses, @count, @from, @to)
}

// The bytes below a limit are those that were found, and any that are open up to that limit.
spec fn is_swept(bytes: ByteSet, found: [Stretch], open: Size?, limit: Int) -> Bool {
  opaque

  if open is some(start) {
    start < limit
      and not bytes.has(start - 1)
      and (every at in start..limit { bytes.has(at) })
      and bytes.is_listed_below(found, start)
  } else {
    not bytes.has(limit - 1) and bytes.is_listed_below(found, limit)
  }
}

proof fn pass_gap(bytes: ByteSet, found: [Stretch], open: Size?, from: Int, to: Int) {
  require is_swept(bytes, found, open, from), has_no_edge(bytes, from, to)
  claim is_swept(bytes, found, open, to)

  prove every at in from..to { bytes.has(at) == bytes.has(from - 1) }
}

proof fn pass_edge(bytes: ByteSet, found: [Stretch], open: Size?, edge: Size) {
  require is_swept(bytes, found, open, edge), is_edge(bytes, edge)
  claim if open is none { is_swept(bytes, found, edge, edge + 1) }
  claim if open is some(start) {
    start < edge
      and (found.size == 0 or found[found.size - 1].end < start)
      and is_swept(bytes, found + [Stretch { start, end: edge }], none, edge + 1)
  }
}

proof fn sweep_ends(bitmap: Bitmap, found: [Stretch], open: Size?) {
  require is_swept(clear_bytes(bitmap.blocks), found, open, bitmap.blocks.size * block_bytes)
  claim if open is some(start) and start < bitmap.heap_size {
    (found.size == 0 or found[found.size - 1].end < start)
      and bitmap.free().is_listed_by(found + [Stretch { start, end: bitmap.heap_size }])
  } else {
    bitmap.free().is_listed_by(found)
  }
}

spec fn bit_before(blocks: [u64], block: Int) -> u64 {
  if 0 < block <= blocks.size { blocks[block - 1] >> 63 } else { 1 }
}

// The bits say which of a block's words begin with an edge, and it has no others.
spec fn has_edges(bytes: ByteSet, block: Int, bits: u64) -> Bool {
  every at in block * block_bytes..(block + 1) * block_bytes {
    is_edge(bytes, at) == (at % word_size == 0 and has_bit(bits, at / word_size - 64 * block))
  }
}

proof fn edges_in_block(blocks: [u64], block: Int) {
  require 0 <= block < blocks.size <= 1 << 48
  claim has_edges(clear_bytes(blocks), block, edges_in(blocks[block], bit_before(blocks, block)))
}

proof fn scratch_is_ignored(
  bytes: ByteSet,
  before: [Size],
  after: [Size],
  count: Int,
  from: Int,
  to: Int,
) {
  require are_edges(bytes, before, count, from, to), count <= after.size
  require every i in 0..count { after[i] == before[i] }
  claim are_edges(bytes, after, count, from, to)
}

proof fn skip_blocks(
  bytes: ByteSet,
  addresses: [Size],
  count: Int,
  from: Int,
  first: Int,
  bits: [u64],
  start: Int,
  end: Int,
) {
  require 0 <= start <= end <= bits.size
  require are_edges(bytes, addresses, count, from, (first + start) * block_bytes)
  require every i in start..end { bits[i] == 0 and has_edges(bytes, first + i, bits[i]) }
  decreases end
  claim are_edges(bytes, addresses, count, from, (first + end) * block_bytes)

  if start < end {
    skip_blocks(bytes, addresses, count, from, first, bits, start, end - 1)
  }
}

// Returns the bits without the lowest few that are set.
spec fn without_first(bits: u64, count: Int) -> u64 {
  decreases count
  claim result.count_ones() == max(bits.count_ones() - max(count, 0), 0)

  if count <= 0 { return bits }
  rest = without_first(bits, count - 1)
  clearing_drops_one(rest)
  masks.clear_first_set_bit(rest)
}

proof fn clearing_drops_one(bits: u64) {
  claim masks.clear_first_set_bit(bits).count_ones() == max(bits.count_ones() - 1, 0) by bits
  claim (bits.count_ones() == 0) == (bits == 0) by bits
}

spec fn nth_edge(block: Int, bits: u64, index: Int) -> Int {
  block * block_bytes + masks.first_set_bit(without_first(bits, index)) * word_size
}

// Once a block's first few edges are written, the list is right as far as the next one.
proof fn add_block(
  bytes: ByteSet,
  before: [Size],
  after: [Size],
  count: Int,
  from: Int,
  block: Int,
  bits: u64,
  written: Int,
) {
  require are_edges(bytes, before, count, from, block * block_bytes), has_edges(bytes, block, bits)
  require 0 <= written <= bits.count_ones(), count + written <= after.size
  require every i in 0..count { after[i] == before[i] }
  require every i in count..count + written { after[i] == nth_edge(block, bits, i - count) }
  decreases written

  spec left = without_first(bits, written)
  claim are_edges(bytes, after, count + written, from, nth_edge(block, bits, written))
  claim every k in masks.first_set_bit(left)..64 { has_bit(left, k) == has_bit(bits, k) }
  claim if written == bits.count_ones() {
    nth_edge(block, bits, written) == (block + 1) * block_bytes
  }

  clearing_drops_one(left)
  if written == 0 {
    scratch_is_ignored(bytes, before, after, count, from, block * block_bytes)
  } else {
    add_block(bytes, before, after, count, from, block, bits, written - 1)
    clearing_drops_one(without_first(bits, written - 1))
    spec edge = nth_edge(block, bits, written - 1)
    prove is_edge(bytes, edge)
    prove has_no_edge(bytes, edge + 1, nth_edge(block, bits, written))
  }
}
