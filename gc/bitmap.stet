// The fallback for scattered survivors: one bit for each word of the heap, which is set if a
// survivor covers that word. Every word of a survivor is marked, and not just its first, so the
// sweep needs no sizes and doesn't read the heap.

import ./stretch { Stretch, word_size }
import ./workspace { Workspace }

const all_bits = u64.max_value()

type Bit = Int where 0 <= it < 64

pub type Bitmap { heap_size: Size, blocks: List<u64> }

// Marks everything that has been carved out of a workspace so far.
pub fn Bitmap.from_workspace(workspace: Workspace) -> Bitmap {
  heap_size = workspace.heap.end
  var bitmap = Bitmap { heap_size, blocks: List.filled(heap_size.ceil_div(64 * word_size), u64(0)) }
  var previous_end: Size = 0
  workspace.each(free => {
    bitmap.mark(Stretch { start: previous_end, end: free.start })
    previous_end = free.end
  })

  bitmap.mark(Stretch { start: previous_end, end: heap_size })
  bitmap
}

pub fn Bitmap.is_marked(self, address: Size) -> Bool {
  word = address / word_size
  (@blocks[word / 64] >> (word % 64)) & 1 == 1
}

pub fn Bitmap.prefetch_mark(self, address: Size) { @blocks.prefetch(address / word_size / 64) }

pub fn Bitmap.mark(edit self, survivor: Stretch) {
  if survivor.size() == 0 { return }
  first = survivor.start / word_size
  last = (survivor.end - 1) / word_size
  if last - first < 64 {
    // Whether it crosses into a second block is too hard to predict, so this always marks twice.
    bits = bits_between(0, last - first)
    @blocks[first / 64] |= bits <<% (first % 64)
    @blocks[last / 64] |= (bits >> 1) >> (63 - first % 64)
  } else {
    @blocks[first / 64] |= bits_between(first % 64, 63)
    @blocks[first / 64 + 1..last / 64].fill(all_bits)
    @blocks[last / 64] |= bits_between(0, last % 64)
  }
}

// Visits each longest run of unmarked words, in order of address.
pub fn Bitmap.sweep(self, visit: fn(Stretch)) {
  // The word before the heap counts as marked, so a free stretch can start at 0.
  var previous_bit = u64(1), start: Size = 0
  for index, block in @blocks {
    var edges = edges_in(block, previous_bit)
    while edges != 0 {
      bit = edges.trailing_zeros()
      address = (index * 64 + bit) * word_size
      if (block >> bit) & 1 == 1 { visit(Stretch { start, end: address }) } else { start = address }
      edges &= edges - 1
    }

    previous_bit = block >> 63
  }

  // The last block's spare bits are unmarked, and mustn't count as free space.
  if previous_bit == 0 and start < @heap_size { visit(Stretch { start, end: @heap_size }) }
}

// Returns a block with the bits from first to last set, including both.
fn bits_between(first: Bit, last: Bit) -> u64 {
  claim every bit in 0..64 { ((result >> bit) & 1 == 1) == (first <= bit <= last) } by bits

  (all_bits <<% first) & (all_bits >> (63 - last))
}

// Returns the bits of a block that differ from the one before them.
fn edges_in(block: u64, previous_bit: u64) -> u64 {
  require previous_bit <= 1
  claim result & 1 == (block & 1) ^ previous_bit by bits
  claim every bit in 1..64 {
    (result >> bit) & 1 == ((block >> bit) ^ (block >> (bit - 1))) & 1
  } by bits

  block ^ ((block <<% 1) | previous_bit)
}
