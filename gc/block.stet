// Runs of neighboring survivors, and an index that finds the one at an address.

// The survivors from start up to end, and how far down they slide.
pub data Block { start: Size, end: Size, distance: Size }

// A search of millions of blocks would miss the cache at most of its steps. So this cuts the heap
// into about as many zones as there are blocks, and searches just the blocks that end in one.
pub type BlockIndex {
  // A zone has 2 to this power bytes.
  shift: Int,
  // For each zone, and one past the last, how many blocks end below it.
  counts: List<Size>,
}

pub fn BlockIndex.new(blocks: [Block], heap_size: Size) -> BlockIndex {
  shift = (heap_size / blocks.size).bit_width()
  var counts = List<Size>()
  for i, block in blocks { counts.grow_to((block.end >> shift) + 1, i) }
  counts.push(blocks.size)
  BlockIndex { shift, counts }
}

// Returns the position of the block that has an address.
pub fn BlockIndex.find(self, blocks: [Block], address: Size) -> Size {
  zone = address >> @shift
  first = @counts[zone]
  first + blocks[first..@counts[zone + 1]].partition_point(block => block.end <= address)
}
