// The fallback for scattered survivors: one bit for each word of the heap, which is set if a
// survivor covers that word. Every word of a survivor is marked, and not just its first, so the
// sweep needs no sizes and doesn't read the heap.

part proofs/bitmap

import masks
import ./byte_set { ByteSet }
import ./stretch { Stretch, word_size }
import ./workspace { Workspace }

const all_bits = u64.max_value()

// A block covers this many bytes of the heap, and the sweep takes a group of blocks at a time.
const block_bytes = 64 * word_size
const group_size = 64

// A core sweeps this many blocks at a time. Tests pass fewer.
type PartSize = Size where it > 0 and it % group_size == 0
const default_part_size = 16 << 10
const parts_at_once = 8

type Bit = Int where 0 <= it < 64

pub type Bitmap { pub readonly heap_size: Size, blocks: List<u64> }
  claim @heap_size % word_size == 0 and @heap_size <= @blocks.size * block_bytes
  claim @blocks.size % group_size == 0

  // The spare bits after the heap are never set.
  claim every word in @heap_size / word_size..64 * @blocks.size { not is_set(@blocks, word) }

// The bytes of the heap whose words aren't marked.
pub spec fn Bitmap.free(self) -> ByteSet {
  opaque

  claim every at: Int {
    result.has(at) == (0 <= at < @heap_size and not is_set(@blocks, at / word_size))
  }

  unmarked_bytes(@blocks, @heap_size)
}

// Marks everything that has been carved out of a workspace so far.
pub fn Bitmap.from_workspace(workspace: Workspace) -> Bitmap {
  require workspace.heap_size() % word_size == 0
  claim result.heap_size == workspace.heap_size()
  claim if workspace.free().has_whole_words() {
    every at: Int { result.free().has(at) == workspace.free().has(at) }
  }

  heap_size = workspace.heap_size()
  block_count = heap_size.ceil_div(block_bytes).round_up(group_size)
  var bitmap = Bitmap { heap_size, blocks: List.filled(block_count, u64(0)) }
  var previous_end: Size = 0
  for free in workspace.stretches() {
    invariant identical(_rest.tree.free, workspace.free()) and _rest.passed == previous_end
    invariant bitmap.heap_size == heap_size and previous_end <= heap_size
    invariant if workspace.free().has_whole_words() {
      previous_end % word_size == 0 and every at in 0..heap_size {
        bitmap.free().has(at) == (at >= previous_end or workspace.free().has(at))
      }
    }

    bitmap.mark(Stretch { start: previous_end, end: free.start })
    previous_end = free.end
  }

  bitmap.mark(Stretch { start: previous_end, end: heap_size })
  bitmap
}

pub fn Bitmap.is_marked(self, address: Size) -> Bool {
  claim if address < @heap_size { result == not @free().has(address) }

  word = address / word_size
  (@blocks[word / 64] >> (word % 64)) & 1 == 1
}

// Starts to fetch the marks for both ends of a typical object.
pub fn Bitmap.prefetch_marks(self, address: Size) {
  @blocks.prefetch(address / block_bytes)
  @blocks.prefetch((address + 160) / block_bytes)
}

pub fn Bitmap.mark(edit self, survivor: Stretch) {
  require survivor.end <= @heap_size

  // Just the survivor's bytes stop being free.
  claim if survivor.start % word_size == 0 and survivor.end % word_size == 0 {
    every at: Int {
      @free().has(at) == ((old self).free().has(at) and not survivor.has(at))
    }
  }

  if survivor.size() == 0 { return }
  first = survivor.start / word_size
  last = (survivor.end - 1) / word_size
  set_bits(edit @blocks, first, last)
}

inline fn set_bits(edit blocks: [u64], first: Size, last: Size) {
  proved require first <= last
  claim every word in 0..64 * blocks.size {
    is_set(blocks, word) == (is_set(old blocks, word) or first <= word <= last)
  }

  if last - first < 64 {
    // Whether it crosses into a second block is too hard to predict, so this always marks twice.
    bits = bits_between(0, last - first)
    proof shifting_moves_bits(bits, first % 64)
    blocks[first / 64] |= bits <<% (first % 64)
    blocks[last / 64] |= (bits >> 1) >> (63 - first % 64)
  } else {
    prove every bit in 0..64 { has_bit(all_bits, bit) }
    blocks[first / 64] |= bits_between(first % 64, 63)
    blocks[first / 64 + 1..last / 64].fill(all_bits)
    blocks[last / 64] |= bits_between(0, last % 64)
  }
}

// Visits each longest run of unmarked words, in order of address. The cores each find the edges in
// a part of the bitmap, and those alternately start and end a stretch.
pub fn Bitmap.sweep(self, visit: fn(Stretch), part_size: PartSize = default_part_size) {
  part_count = @blocks.size.ceil_div(part_size)
  var parts = List.filled(min(part_count, parts_at_once), Edges {}), open: Size? = none
  for first in 0..part_count by parts_at_once {
    parts.truncate(part_count - first)
    parts.parallel_each((i, edit edges) => {
      start = (first + i) * part_size
      edges.find(@blocks, start, min(start + part_size, @blocks.size))
    })

    for part in parts {
      var edges = part.addresses[..part.count]
      if edges.is_empty() { continue }
      if open is some(start) {
        visit(Stretch { start, end: edges[0] })
        edges = edges[1..]
      }

      for i in 0..edges.size / 2 {
        visit(Stretch { start: edges[2 * i], end: edges[2 * i + 1] })
      }

      open = if edges.size % 2 == 1 { edges[edges.size - 1] } else { none }
    }
  }

  // The spare bits after the heap are unmarked, and mustn't count as free space.
  if open is some(start) and start < @heap_size { visit(Stretch { start, end: @heap_size }) }
}

// The addresses where a marked word meets an unmarked one. Those past the count are scratch.
type Edges { addresses: List<Size> = [], count: Int = 0 }

// Finds the edges in some whole groups of blocks. Survivors are too irregular to branch on, so it
// picks out a group's blocks that have edges with a mask, and writes their edges four at a time.
simd fn Edges.find(edit self, blocks: [u64], start: Size, end: Size) {
  // The word before the heap counts as marked, so a free stretch can start at 0.
  var previous_bit = if start == 0 { u64(1) } else { blocks[start - 1] >> 63 }, count = 0
  for first in start..end by group_size {
    group = blocks[first..first + group_size]
    var bits = [u64(0); group_size]
    bits[0] = edges_in(group[0], previous_bit)
    for i in 1..group_size { bits[i] = edges_in(group[i], group[i - 1] >> 63) }
    previous_bit = group[group_size - 1] >> 63

    var with_edges = masks.bitmask_x64(i => bits[i] != 0)
    if with_edges == 0 { continue }
    @addresses.grow_to(count + 64 * with_edges.count_ones(), 0)
    edit addresses = @addresses[..]
    while with_edges != 0 {
      i = with_edges.trailing_zeros()
      with_edges = masks.clear_first_set_bit(with_edges)
      var left = bits[i], at = count
      count += left.count_ones()
      loop {
        for edit address in addresses[at..at + 4] {
          address = (first + i) * block_bytes + left.trailing_zeros() * word_size
          left = masks.clear_first_set_bit(left)
        }

        if left == 0 { break }
        at += 4
      }
    }
  }

  @count = count
}

// Returns a block with the bits from first to last set, including both.
fn bits_between(first: Bit, last: Bit) -> u64 {
  claim every bit in 0..64 { ((result >> bit) & 1 == 1) == (first <= bit <= last) } by bits

  (all_bits <<% first) & (all_bits >> (63 - last))
}

// Returns the bits of a block that differ from the one before them.
fn edges_in(block: u64, previous_bit: u64) -> u64 {
  require previous_bit <= 1
  claim result & 1 == (block & 1) ^ previous_bit by bits
  claim every bit in 1..64 {
    (result >> bit) & 1 == ((block >> bit) ^ (block >> (bit - 1))) & 1
  } by bits

  block ^ ((block <<% 1) | previous_bit)
}
