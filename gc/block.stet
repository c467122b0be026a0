// Runs of neighboring survivors, and an index that finds the one at an address.

// The survivors from start up to end, and how far down they slide.
pub data Block { start: Size, end: Size, distance: Size } where start <= end

pub spec fn are_in_order(blocks: [Block]) -> Bool {
  every j in 0..blocks.size {
    every i in 0..j { blocks[i].end <= blocks[j].start }
  }
}

// A search of millions of blocks would miss the cache at most of its steps. So this cuts the heap
// into about as many zones as there are blocks, and searches just the blocks that end in one.
pub type BlockIndex {
  // A zone has 2 to this power bytes.
  shift: Int,
  // For each zone, and one past the last, how many blocks end below it.
  counts: List<Size>,
}

pub spec fn BlockIndex.describes(self, blocks: [Block]) -> Bool {
  0 <= @shift < 64 and are_counts(@counts, @shift, blocks, blocks.size)
}

// The counts are right, and none is over a limit.
spec fn are_counts(counts: [Size], shift: Int, blocks: [Block], limit: Int) -> Bool {
  require 0 <= shift < 64

  every zone, count in counts {
    count <= limit and every i, block in blocks { (i < count) == (block.end >> shift < zone) }
  }
}

pub fn BlockIndex.new(blocks: [Block], heap_size: Size) -> BlockIndex {
  proved require are_in_order(blocks)
  claim result.describes(blocks)

  shift = (heap_size / blocks.size).bit_width()
  var counts = List<Size>()
  for i, block in blocks {
    invariant are_counts(counts, shift, blocks, i)
    invariant counts.size == if i == 0 { 0 } else { (blocks[i - 1].end >> shift) + 1 }

    counts.grow_to((block.end >> shift) + 1, i)
  }

  counts.push(blocks.size)
  BlockIndex { shift, counts }
}

// Returns the position of the block that has an address.
pub fn BlockIndex.find(self, blocks: [Block], address: Size) -> Size {
  proved require @describes(blocks) and are_in_order(blocks)
  claim result <= blocks.size
    and every i, block in blocks { (i < result) == (block.end <= address) }

  zone = address >> @shift
  first = @counts[zone]
  first + blocks[first..@counts[zone + 1]].partition_point(block => block.end <= address)
}
