// What's true of a slide between its steps.

part of slide

// It's a longest run of survivors' bytes, and they all go down by its distance.
spec fn is_block(move: Move, block: Block) -> Bool {
  block.end <= move.graph.bytes.size
    and not move.is_kept(block.start - 1)
    and not move.is_kept(block.end)
    and move.new_address(block.start) == block.start - block.distance
    and every at in block.start..block.end {
      move.is_kept(at) and move.new_address(at) == at - block.distance
    }
}

spec fn are_empty_only_at_ends(blocks: [Block]) -> Bool {
  every i, block in blocks {
    block.start < block.end or i == 0 or (i == blocks.size - 1 and block.distance == 0)
  }
}

// Where the first few blocks end.
spec fn passed(blocks: [Block], count: Int) -> Int {
  if 0 < count <= blocks.size { blocks[count - 1].end } else { 0 }
}

spec fn describes(blocks: [Block], move: Move) -> Bool {
  move.is_valid()
    and are_in_order(blocks)
    and blocks.size > 0
    and blocks[0].start == 0
    and passed(blocks, blocks.size) == move.graph.bytes.size
    and every i, block in blocks {
      is_block(move, block) and every at in passed(blocks, i)..block.start { not move.is_kept(at) }
    }
}

spec fn block_start(free: [Stretch], i: Int) -> Int {
  if 0 < i <= free.size { free[i - 1].end } else { 0 }
}

spec fn block_end(move: Move, free: [Stretch], i: Int) -> Int {
  if 0 <= i < free.size { free[i].start } else { move.graph.bytes.size }
}

proof fn passing_a_stretch(move: Move, free: [Stretch], i: Int) {
  require move.is_valid(), move.graph.garbage().is_listed_by(free), 0 <= i < free.size
  claim if move.region.has(free[i].end) {
    free[i].end - move.new_address(free[i].end)
      == block_start(free, i) - move.new_address(block_start(free, i)) + free[i].size()
  }

  spec (garbage, start, stretch) = (move.graph.garbage(), block_start(free, i), free[i])
  if move.region.has(stretch.end) {
    spec from = max(start, move.region.start)
    counts_add(garbage, move.region.start, stretch.start, stretch.end)
    counts_add(garbage, move.region.start, from, stretch.start)
    count_of_alike(garbage, from, stretch.start)
  }
}

proof fn blocks_are_right(move: Move, free: [Stretch], blocks: [Block]) {
  require move.is_valid(),
    move.graph.garbage().is_listed_by(free),
    blocks.size == free.size + 1,
    are_in_order(blocks)
  require every i, block in blocks {
    block.start == block_start(free, i)
      and block.end == block_end(move, free, i)
      and move.new_address(block.start) == block.start - block.distance
  }

  claim describes(blocks, move)
}

proof fn nothing_to_move(move: Move, free: [Stretch]) {
  require move.is_valid(), move.graph.garbage().is_listed_by(free)
  require every stretch in free { not move.region.has(stretch.end) }
  claim move.stays_put()
}

// Where a block goes, or for one past the last, the end of the heap.
spec fn landing(blocks: [Block], i: Int) -> Int {
  if 0 <= i < blocks.size { blocks[i].start - blocks[i].distance } else { passed(blocks, i) }
}

proof fn gap_is_free(move: Move, blocks: [Block], i: Int) {
  require describes(blocks, move), are_empty_only_at_ends(blocks), 0 <= i < blocks.size
  claim every at in landing(blocks, i)..blocks[i].end - blocks[i].distance {
    not move.leaves_free(at)
  }

  claim every at in blocks[i].end - blocks[i].distance..landing(blocks, i + 1) {
    move.leaves_free(at)
  }

  spec block = blocks[i]
  unfilled_is_free(move)
  prove every at in landing(blocks, i)..block.end - block.distance { move.is_filled(at) } by {
    prove move.is_kept(at + block.distance) and move.new_address(at + block.distance) == at
  }

  prove every from in 0..block.start {
    if move.is_kept(from) { move.new_address(from) < landing(blocks, i) }
  } by {
    bytes_keep_order(move, from, block.start)
  }

  if i + 1 < blocks.size {
    spec next = blocks[i + 1]
    prove is_block(move, next)
  }
}

// It's a byte of one of a survivor's references.
spec fn is_in_slot(graph: Graph, at: Int) -> Bool {
  any object: Int {
    graph.is_live(object) and object + 8 <= at < graph.slots_end(object)
  }
}

// The survivors' references below a limit have followed their targets, and no other byte has
// changed.
spec fn is_relinked(move: Move, bytes: [u8], limit: Int) -> Bool {
  opaque

  claim if result { bytes.size == move.graph.bytes.size }

  bytes.size == move.graph.bytes.size
    and (every at in 0..bytes.size {
      (at < limit and is_in_slot(move.graph, at)) or bytes[at] == move.graph.bytes[at]
    })
    and every at in 0..limit {
      if at % 8 == 0 and is_in_slot(move.graph, at) {
        move.follows(move.graph.word(at), word_at(bytes, at))
      }
    }
}

proof fn same_word(one: [u8], at: Int, other: [u8], other_at: Int) {
  require 0 <= at <= one.size - 8, 0 <= other_at <= other.size - 8
  require every i in at..at + 8 { one[i] == other[i - at + other_at] }
  claim word_at(one, at) == word_at(other, other_at)
}

proof fn gap_has_nothing(move: Move, blocks: [Block], i: Int, bytes: [u8]) {
  require describes(blocks, move), 0 <= i < blocks.size, is_relinked(move, bytes, passed(blocks, i))
  claim is_block(move, blocks[i]) and is_relinked(move, bytes, blocks[i].start)
  claim move.moved_objects().count(0, blocks[i].start)
    == move.moved_objects().count(0, passed(blocks, i))

  prove every at in passed(blocks, i)..blocks[i].start {
    not is_in_slot(move.graph, at) and not move.graph.is_live(at)
  } by {
    prove not move.graph.is_live_byte(at)
  }

  counts_add(move.moved_objects(), 0, passed(blocks, i), blocks[i].start)
}

// If the block moves, it has this many objects below an address.
spec fn has_counted(move: Move, block: Block, end: Int, count: Int) -> Bool {
  move.moved_objects().count(0, end)
    == move.moved_objects().count(0, block.start) + if block.distance > 0 { count } else { 0 }
}

proof fn block_begins(move: Move, block: Block) {
  require move.is_valid(), is_block(move, block)
  claim block.start == block.end or move.graph.is_live(block.start)
}

proof fn block_goes_on(move: Move, block: Block, object: Size, count: Int) {
  spec end = move.graph.end(object)

  require move.is_valid(), is_block(move, block), block.start <= object < block.end
  require move.graph.is_live(object), has_counted(move, block, object, count)

  claim end == block.end or (end < block.end and move.graph.is_live(end))
  claim has_counted(move, block, end, count + 1)

  prove end == block.end or move.is_kept(end)
  counts_add(move.moved_objects(), 0, object, end)
  counts_add(move.moved_objects(), object, object + 1, end)
  count_of_alike(move.moved_objects(), object + 1, end)
}

proof fn slots_are_apart(move: Move, object: Size) {
  require move.is_valid(), move.graph.is_live(object)
  claim object % 8 == 0 and move.graph.end(object) <= move.graph.bytes.size
  claim every at in object..move.graph.end(object) {
    is_in_slot(move.graph, at) == (object + 8 <= at < move.graph.slots_end(object))
  }
}

proof fn object_begins(move: Move, bytes: [u8], object: Size) {
  require move.is_valid(), move.graph.is_live(object), is_relinked(move, bytes, object)
  claim word_at(bytes, object) == move.graph.word(object) and is_relinked(move, bytes, object + 8)
}

proof fn object_ends(move: Move, bytes: [u8], object: Size) {
  require move.is_valid(),
    move.graph.is_live(object),
    is_relinked(move, bytes, move.graph.slots_end(object))
  claim is_relinked(move, bytes, move.graph.end(object))
}

proof fn slot_is_ready(move: Move, bytes: [u8], object: Size, slot: Int) {
  spec reference = move.graph.word(slot)

  require move.is_valid(), move.graph.is_live(object), is_relinked(move, bytes, slot)
  require object + 8 <= slot < move.graph.slots_end(object), (slot - object) % 8 == 0

  claim word_at(bytes, slot) == reference
  claim reference == 0 or (move.is_kept(target(reference)) and reference % 256 != 0)

  live_object_fits(move.graph, object)
}

proof fn slot_is_done(move: Move, before: [u8], after: [u8], object: Size, slot: Int) {
  require move.is_valid(), move.graph.is_live(object), is_relinked(move, before, slot)
  require object + 8 <= slot < move.graph.slots_end(object), (slot - object) % 8 == 0
  require after.size == before.size,
    every at, byte in before { slot <= at < slot + 8 or after[at] == byte }
  require move.follows(move.graph.word(slot), word_at(after, slot))
  claim is_relinked(move, after, slot + 8)

  prove every at in 0..slot - 7 { word_at(after, at) == word_at(before, at) }
}

// The survivors' bytes below a limit are at their new addresses, and no byte from there up has
// changed.
spec fn has_moved(move: Move, before: [u8], after: [u8], limit: Int) -> Bool {
  after.size == before.size and every at in 0..before.size {
    if at >= limit {
      after[at] == before[at]
    } else {
      not move.is_kept(at) or after[move.new_address(at)] == before[at]
    }
  }
}

proof fn block_has_moved(
  move: Move,
  blocks: [Block],
  i: Int,
  before: [u8],
  earlier: [u8],
  after: [u8],
) {
  require describes(blocks, move), 0 <= i < blocks.size, before.size == move.graph.bytes.size

  spec (start, end, distance) = (blocks[i].start, blocks[i].end, blocks[i].distance)

  require has_moved(move, before, earlier, passed(blocks, i)), after.size == earlier.size
  require every at, byte in after {
    earlier.get(if start <= at + distance < end { at + distance } else { at }) == byte
  }

  claim has_moved(move, before, after, end)
  claim move.moved_bytes().count(0, end)
    == move.moved_bytes().count(0, passed(blocks, i)) + if distance > 0 { end - start } else { 0 }

  prove every at in 0..start {
    if move.is_kept(at) { move.new_address(at) < start - distance }
  } by {
    bytes_keep_order(move, at, start)
  }

  counts_add(move.moved_bytes(), 0, passed(blocks, i), end)
  count_of_alike(move.moved_bytes(), passed(blocks, i), start)
  count_of_alike(move.moved_bytes(), start, end)
}

proof fn moving_carries(move: Move, relinked: [u8], after: [u8], object: Size) {
  require move.is_valid(),
    is_relinked(move, relinked, relinked.size),
    has_moved(move, relinked, after, relinked.size)
  require move.graph.is_live(object)
  claim move.carries(object, after)

  spec distance = object - move.new_address(object)
  object_moves_whole(move, object)
  slots_are_apart(move, object)
  prove every at in object..move.graph.end(object) { after[at - distance] == relinked[at] }

  prove every at in object..move.graph.end(object) - 7 {
    word_at(after, at - distance) == word_at(relinked, at)
  }

  same_word(relinked, object, move.graph.bytes, object)
}

proof fn moving_carries_all(move: Move, relinked: [u8], after: [u8]) {
  require move.is_valid(),
    is_relinked(move, relinked, relinked.size),
    has_moved(move, relinked, after, relinked.size)
  claim move.carries_all(after)

  prove every object: Int {
    if move.graph.is_live(object) { move.carries(object, after) }
  } by {
    moving_carries(move, relinked, after, object)
  }
}
