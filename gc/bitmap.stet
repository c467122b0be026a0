// The fallback for scattered survivors: one bit for each word of the heap, which is set if a
// survivor covers that word. Every word of a survivor is marked, and not just its first, so the
// sweep needs no sizes and doesn't read the heap.

part proofs/bitmap

import masks
import ./byte_set { ByteSet }
import ./free_list { FreeList }
import ./stretch { Stretch, word_size }
import ./workspace { Workspace }

const all_bits = u64.max_value()

// A block covers this many bytes of the heap, and the sweep takes a group of blocks at a time.
const block_bytes = 64 * word_size
const group_size = 64

// A core sweeps this many blocks at a time. Tests pass fewer.
type PartSize = Size where it > 0 and it % group_size == 0
const default_part_size = 16 << 10
const parts_at_once = 8

// A prefetch comes before the object's size is known, so it guesses this. That covers a header, a
// few references and a hundred or so bytes of data, as 98% of bench/analysis.stet's objects have.
const typical_object_size = 160

type Bit = Int where 0 <= it < 64

pub type Bitmap { pub readonly heap_size: Size, blocks: List<u64> }
  claim @heap_size % word_size == 0 and @heap_size <= @blocks.size * block_bytes
  claim @blocks.size % group_size == 0

  // The spare bits after the heap are never set.
  claim every word in @heap_size / word_size..64 * @blocks.size { not is_set(@blocks, word) }

// The bytes of the heap whose words aren't marked.
pub spec fn Bitmap.free(self) -> ByteSet {
  opaque

  claim every at: Int {
    result.has(at) == (0 <= at < @heap_size and not is_set(@blocks, at / word_size))
  }

  unmarked_bytes(@blocks, @heap_size)
}

// Marks everything that has been carved out of a workspace so far.
pub fn Bitmap.from_workspace(workspace: Workspace) -> Bitmap {
  require workspace.heap_size() % word_size == 0
  claim result.heap_size == workspace.heap_size()
  claim if workspace.free().has_whole_words() {
    every at: Int { result.free().has(at) == workspace.free().has(at) }
  }

  heap_size = workspace.heap_size()
  block_count = heap_size.ceil_div(block_bytes).round_up(group_size)
  var bitmap = Bitmap { heap_size, blocks: List.filled(block_count, u64(0)) }
  var previous_end: Size = 0
  for free in workspace.stretches() {
    invariant identical(_rest.tree.free, workspace.free()) and _rest.passed == previous_end
    invariant if workspace.free().has_whole_words() {
      previous_end % word_size == 0 and every at in 0..heap_size {
        bitmap.free().has(at) == (at >= previous_end or workspace.free().has(at))
      }
    }

    bitmap.mark(Stretch { start: previous_end, end: free.start })
    previous_end = free.end
  }

  bitmap.mark(Stretch { start: previous_end, end: heap_size })
  bitmap
}

pub fn Bitmap.is_marked(self, address: Size) -> Bool {
  claim if address < @heap_size { result == not @free().has(address) }

  word = address / word_size
  (@blocks[word / 64] >> (word % 64)) & 1 == 1
}

// Starts to fetch the marks for both ends of a typical object.
pub fn Bitmap.prefetch_marks(self, address: Size) {
  @blocks.prefetch(address / block_bytes)
  @blocks.prefetch((address + typical_object_size) / block_bytes)
}

pub fn Bitmap.mark(edit self, survivor: Stretch) {
  require survivor.end <= @heap_size

  // Just the survivor's bytes stop being free.
  claim if survivor.start % word_size == 0 and survivor.end % word_size == 0 {
    every at: Int {
      @free().has(at) == ((old self).free().has(at) and not survivor.has(at))
    }
  }

  if survivor.size() == 0 { return }
  first = survivor.start / word_size
  last = (survivor.end - 1) / word_size
  set_bits(edit @blocks, first, last)
}

inline fn set_bits(edit blocks: [u64], first: Size, last: Size) {
  proved require first <= last
  claim every word in 0..64 * blocks.size {
    is_set(blocks, word) == (is_set(old blocks, word) or first <= word <= last)
  }

  if last - first < 64 {
    // Whether it crosses into a second block is too hard to predict, so this always marks twice.
    bits = bits_between(0, last - first)
    blocks[first / 64] |= bits <<% (first % 64)
    blocks[last / 64] |= (bits >> 1) >> (63 - first % 64)
  } else {
    blocks[first / 64] |= bits_between(first % 64, 63)
    blocks[first / 64 + 1..last / 64].fill(all_bits)
    blocks[last / 64] |= bits_between(0, last % 64)
  }
}

// Adds each longest run of unmarked words to an empty list. The cores each find the edges in a part
// of the bitmap, and those alternately start and end a stretch.
pub fn Bitmap.sweep(self, edit found: FreeList, part_size: PartSize = default_part_size) {
  proved require found.stretches.size == 0
  claim @free().is_listed_by(found.stretches)

  spec clear = clear_bytes(@blocks)
  var parts = List.filled(min(@blocks.size.ceil_div(part_size), parts_at_once), Edges {})
  var open: Size? = none, swept: Size = 0
  while swept < @blocks.size {
    invariant swept % group_size == 0 and swept <= @blocks.size
    invariant is_swept(clear, found.stretches, open, swept * block_bytes)

    parts.truncate((@blocks.size - swept).ceil_div(part_size))
    find_in_parts(edit parts, @blocks, swept, part_size)
    spec first = swept
    for i, part in parts {
      invariant swept == part_start(@blocks, first, part_size, i)

      end = min(swept + part_size, @blocks.size)
      open = part.add_stretches(edit found, open, proof_only(clear))
      swept = end
    }
  }

  // The spare bits after the heap are unmarked, and mustn't count as free space.
  proof sweep_ends(self, found.stretches, open)
  if open is some(start) and start < @heap_size { found.push(Stretch { start, end: @heap_size }) }
}

inline fn find_in_parts(edit parts: [Edges], blocks: [u64], first: Size, part_size: PartSize) {
  proved require first % group_size == 0 and blocks.size % group_size == 0
  claim every i in 0..parts.size { parts[i].are_those_of_part(blocks, first, part_size, i) }

  parts.parallel_each((i, edit edges) => {
    invariant every done in 0..i {
      parts[done].are_those_of_part(blocks, first, part_size, done)
    }

    start = min(first + i * part_size, blocks.size)
    edges.find(blocks, start, min(start + part_size, blocks.size))
  })
}

// The addresses where a marked word meets an unmarked one. Those past the count are scratch.
type Edges {
  addresses: List<Size> = [],
  count: Int = 0,
  // The bytes that were searched for them.
  from: ProofOnly<Int> = proof_only(0),
  to: ProofOnly<Int> = proof_only(0),
}

// Pairs up the edges, beginning with any stretch that an earlier part left open. Returns the start
// of the one that these leave open.
inline fn Edges.add_stretches(
  self,
  edit found: FreeList,
  open: Size?,
  clear: ProofOnly<ByteSet>,
) -> Size? {
  proved require are_edges(clear, @addresses, @count, @from, @to)
  proved require is_swept(clear, found.stretches, open, @from)
  claim is_swept(clear, found.stretches, result, @to)

  edges = @addresses[..@count]
  var next: Size = 0
  if open is some(start) {
    proof pass_gap(clear, found.stretches, open, @from, edge_at(@addresses, @count, 0, @to))
    if edges.is_empty() { return open }
    proof pass_edge(clear, found.stretches, open, edges[0])
    found.push(Stretch { start, end: edges[0] })
    next = 1
  }

  while next + 1 < edges.size {
    invariant next <= @count
    invariant is_swept(clear, found.stretches, none, after_edge(@addresses, next, @from))

    proof {
      pass_gap(clear, found.stretches, none, after_edge(@addresses, next, @from), edges[next])
      pass_edge(clear, found.stretches, edges[next], edges[next + 1])
    }

    found.push(Stretch { start: edges[next], end: edges[next + 1] })
    next += 2
  }

  start = try edges.get(next)
  proof pass_edge(clear, found.stretches, none, start)
  start
}

// Finds the edges in some whole groups of blocks. Survivors are too irregular to branch on, so it
// picks out a group's blocks that have edges with a mask, and writes their edges four at a time.
simd fn Edges.find(edit self, blocks: [u64], start: Size, end: Size) {
  proved require start <= end <= blocks.size and start % group_size == 0 and end % group_size == 0
  claim @from == start * block_bytes and @to == end * block_bytes
  claim are_edges(clear_bytes(blocks), @addresses, @count, @from, @to)

  spec clear = clear_bytes(blocks)
  spec from = start * block_bytes
  (@from, @to) = (proof_only(from), proof_only(end * block_bytes))

  // The word before the heap counts as marked, so a free stretch can start at 0.
  var previous_bit = if start == 0 { u64(1) } else { blocks[start - 1] >> 63 }, count = 0
  for number in start / group_size..end / group_size {
    invariant previous_bit == bit_before(blocks, number * group_size)
    invariant are_edges(clear, @addresses, count, from, number * group_size * block_bytes)

    first = number * group_size
    group = blocks[first..first + group_size]
    var bits = [u64(0); group_size]
    bits[0] = edges_in(group[0], previous_bit)
    for i in 1..group_size {
      invariant every k in 0..i {
        bits[k] == edges_in(blocks[first + k], bit_before(blocks, first + k))
      }

      bits[i] = edges_in(group[i], group[i - 1] >> 63)
    }

    previous_bit = group[group_size - 1] >> 63
    prove every i in 0..group_size { has_edges(clear, first + i, bits[i]) } by {
      edges_in_block(blocks, first + i)
    }

    var with_edges = masks.bitmask_x64(i => bits[i] != 0)
    if with_edges == 0 {
      proof skip_blocks(clear, @addresses, count, from, first, bits, 0, group_size)
      continue
    }

    @addresses.grow_to(count + 64 * with_edges.count_ones(), 0)
    edit addresses = @addresses[..]
    spec var done = 0
    while with_edges != 0 {
      // It has written the edges of the blocks that are done, and the mask has the others.
      invariant are_edges(clear, addresses, count, from, (first + done) * block_bytes)
      invariant every k in 0..64 { has_bit(with_edges, k) == (k >= done and bits[k] != 0) }

      i = masks.first_set_bit(with_edges)
      with_edges = masks.clear_first_set_bit(with_edges)
      edges = bits[i]
      spec before = addresses
      proof skip_blocks(clear, addresses, count, from, first, bits, done, i)
      write_edges(edit addresses, count, first + i, edges)
      proof add_block(clear, before, addresses, count, from, first + i, edges, edges.count_ones())
      count += edges.count_ones()
      spec done = i + 1
    }

    proof skip_blocks(clear, addresses, count, from, first, bits, done, group_size)
  }

  @count = count
}

// Writes the address of each of a block's edges, and up to three more that are scratch.
inline fn write_edges(edit addresses: [Size], count: Int, block: Int, bits: u64) {
  proved require count >= 0
  claim count + bits.count_ones() <= addresses.size
  claim every i in 0..count { addresses[i] == (old addresses)[i] }
  claim every i in count..count + bits.count_ones() {
    addresses[i] == nth_edge(block, bits, i - count)
  }

  var left = bits, at = count
  loop {
    invariant at >= count and left == without_first(bits, at - count)
    invariant at <= addresses.size or at == count
    invariant every i in 0..min(at, addresses.size) {
      addresses[i] == if i < count { (old addresses)[i] } else { nth_edge(block, bits, i - count) }
    }

    edit four = addresses[at..at + 4]
    for k in 0..4 {
      invariant left == without_first(bits, at + k - count)
      invariant every j in 0..k { four[j] == nth_edge(block, bits, at + j - count) }

      four[k] = block * block_bytes + masks.first_set_bit(left) * word_size
      left = masks.clear_first_set_bit(left)
    }

    if left == 0 { break }
    at += 4
  }
}

// Returns a block with the bits from first to last set, including both.
fn bits_between(first: Bit, last: Bit) -> u64 {
  claim every bit in 0..64 { ((result >> bit) & 1 == 1) == (first <= bit <= last) } by bits

  (all_bits <<% first) & (all_bits >> (63 - last))
}

// Returns the bits of a block that differ from the one before them.
fn edges_in(block: u64, previous_bit: u64) -> u64 {
  require previous_bit <= 1
  claim result & 1 == (block & 1) ^ previous_bit by bits
  claim every bit in 1..64 {
    (result >> bit) & 1 == ((block >> bit) ^ (block >> (bit - 1))) & 1
  } by bits

  block ^ ((block <<% 1) | previous_bit)
}
