// Slides the survivors in a region of the heap down to its start, just after a collection.
//
// The free list says all that's needed. The bytes between two stretches are a block of neighboring
// survivors, which moves as one, by as many bytes as are free below it in the region. So an object
// needs no forwarding word, and no free byte is read.

part proofs/slide

import ./block { Block, BlockIndex, are_in_order }
import ./byte_set { count_of_alike, counts_add }
import ./free_list { FreeList }
import ./graph { Graph, live_object_fits, target, word_at }
import ./layout { Shape, no_reference, retarget, target_of }
import ./movable { Movable }
import ./move { Move, bytes_keep_order, object_moves_whole, unfilled_is_free }
import ./stretch { Stretch, are_apart, covers, word_size }

pub type Slide {
  region: Stretch,
  // There's one on each side of every stretch, so the first and the last may be empty.
  blocks: List<Block>,
  index: BlockIndex,
  // The heap as the collection left it.
  graph: ProofOnly<Graph>,
}
  claim are_in_order(@blocks) and are_empty_only_at_ends(@blocks) and @index.describes(@blocks)

pub spec fn Slide.move(self) -> Move { Move { graph: @graph, region: @region } }

// The blocks are just the survivors, and their distances are those that the move asks for.
pub spec fn Slide.is_right(self) -> Bool { describes(@blocks, @move()) }

// How many objects changed address, and their total size.
pub data Moved { objects: Size = 0, bytes: Size = 0 }

// Returns none if nothing in the region has to move. Its ends mustn't cut a stretch or a block.
pub fn Slide.plan(
  free: [Stretch],
  heap_size: Size,
  region: Stretch,
  graph: ProofOnly<Graph>,
) -> Slide? {
  require region.end <= heap_size

  spec move = Move { graph, region }
  spec can_slide = move.is_valid() and graph.garbage().is_listed_by(free)
  proved require are_apart(free) and heap_size == graph.bytes.size
  claim if result is some(slide) {
    identical(slide.move(), move) and (not can_slide or slide.is_right())
  }

  claim if can_slide and result is none { move.stays_put() }

  if not free.any(stretch => region.has(stretch.end)) {
    proof if can_slide { nothing_to_move(move, free) }
    return none
  }

  var blocks = List<Block>(), start: Size = 0, distance: Size = 0
  blocks.reserve(free.size + 1)
  for i, stretch in free {
    invariant blocks.size == i and start == block_start(free, i)
    invariant every k, block in blocks {
      block.start == block_start(free, k) and block.end == free[k].start
    }

    invariant if can_slide {
      move.new_address(start) == start - distance and every block in blocks {
        move.new_address(block.start) == block.start - block.distance
      }
    }

    proof if can_slide { passing_a_stretch(move, free, i) }
    blocks.push(Block { start, end: stretch.start, distance })
    start = stretch.end
    distance = if region.has(start) { distance + stretch.size() } else { 0 }
  }

  blocks.push(Block { start, end: heap_size, distance })
  proof if can_slide { blocks_are_right(move, free, blocks) }
  index = BlockIndex.new(blocks, heap_size)
  Slide { region, blocks, index, graph }
}

// Returns where the survivor at an address goes.
pub fn Slide.new_address(self, address: Size) -> Size {
  claim if @is_right() and @move().is_kept(address) { result == @move().new_address(address) }

  if not @region.has(address) { return address }
  address - @blocks[@index.find(@blocks, address)].distance
}

// Points every survivor's references at their targets' new addresses, and then moves the blocks.
pub fn Slide.run(self, edit memory: any Movable) -> Moved {
  spec fits_heap = @is_right() and (old memory).all_bytes() == @graph.bytes
  claim if fits_heap {
    @move().carries_all(memory.all_bytes()) and @move().moves(result.objects, result.bytes)
  }

  objects = @relink_all(edit memory)
  spec relinked = memory.all_bytes()
  bytes = @move_blocks(edit memory)
  proof if fits_heap { moving_carries_all(@move(), relinked, memory.all_bytes()) }
  Moved { objects, bytes }
}

// Adds to an empty list the stretch that's above each block once they've all moved.
pub fn Slide.list_free(self, edit found: FreeList) {
  proved require found.stretches.size == 0
  claim every stretch in found.stretches { stretch.start < stretch.end }
  claim if @is_right() {
    every at: Int { covers(found.stretches, at) == @move().leaves_free(at) }
  }

  for i, block in @blocks {
    invariant every stretch in found.stretches {
      stretch.start < stretch.end <= landing(@blocks, i)
    }

    invariant found.stretches.size == 0 or i > 0
    invariant if @is_right() {
      every at: Int {
        covers(found.stretches, at) == (@move().leaves_free(at) and at < landing(@blocks, i))
      }
    }

    proof if @is_right() { gap_is_free(@move(), @blocks, i) }
    end = if @blocks.get(i + 1) is some(next) { next.start - next.distance } else { block.end }
    gap = Stretch { start: block.end - block.distance, end }
    if gap.size() > 0 { found.push(gap) }
  }
}

// Returns how many objects are going to move.
fn Slide.relink_all(self, edit memory: any Movable) -> Size {
  spec move = @move()
  spec fits_heap = @is_right() and (old memory).all_bytes() == @graph.bytes
  claim if fits_heap {
    is_relinked(move, memory.all_bytes(), @graph.bytes.size)
      and result == move.moved_objects().count(0, @graph.bytes.size)
  }

  var moving: Size = 0
  for i, block in @blocks {
    invariant if fits_heap {
      is_relinked(move, memory.all_bytes(), passed(@blocks, i))
        and moving == move.moved_objects().count(0, passed(@blocks, i))
    }

    proof if fits_heap { gap_has_nothing(move, @blocks, i, memory.all_bytes()) }
    count = @relink_block(edit memory, block)
    if block.distance > 0 { moving += count }
  }

  moving
}

// Returns how many objects the block has.
fn Slide.relink_block(self, edit memory: any Movable, block: Block) -> Size {
  spec move = @move()
  spec is_next_block = @is_right()
    and is_block(move, block)
    and is_relinked(move, (old memory).all_bytes(), block.start)
  claim if is_next_block {
    is_relinked(move, memory.all_bytes(), block.end) and has_counted(move, block, block.end, result)
  }

  proof if is_next_block { block_begins(move, block) }
  var object = block.start, count: Size = 0
  while object < block.end {
    invariant if is_next_block {
      block.start <= object <= block.end
        and (object == block.end or @graph.is_live(object))
        and is_relinked(move, memory.all_bytes(), object)
        and has_counted(move, block, object, count)
    }

    proof if is_next_block { block_goes_on(move, block, object, count) }
    object += @relink_object(edit memory, object)
    count += 1
  }

  count
}

// Returns the object's size.
inline fn Slide.relink_object(self, edit memory: any Movable, object: Size) -> Size {
  spec move = @move()
  spec is_next_object =
    @is_right() and @graph.is_live(object) and is_relinked(move, (old memory).all_bytes(), object)
  claim if is_next_object {
    object + result == @graph.end(object) and is_relinked(move, memory.all_bytes(), object + result)
  }

  proof if is_next_object { object_begins(move, memory.all_bytes(), object) }
  shape = Shape.from_header(memory.read_word(object))
  prove if is_next_object {
    shape.references == @graph.reference_count(object)
      and object + shape.size() == @graph.end(object)
  }

  for i in 0..Int(shape.references) {
    invariant if is_next_object {
      is_relinked(move, memory.all_bytes(), object + word_size * (1 + i))
    }

    slot = object + word_size * (1 + i)
    spec before = memory.all_bytes()
    proof if is_next_object { slot_is_ready(move, before, object, slot) }
    reference = memory.read_word(slot)
    if reference != no_reference and @region.has(target_of(reference)) {
      memory.write_word(slot, retarget(reference, @new_address(target_of(reference))))
    }

    proof if is_next_object { slot_is_done(move, before, memory.all_bytes(), object, slot) }
  }

  proof if is_next_object { object_ends(move, memory.all_bytes(), object) }
  shape.size()
}

// Returns how many bytes moved. The lowest go first, so none is overwritten before it has moved.
fn Slide.move_blocks(self, edit memory: any Movable) -> Size {
  spec move = @move()
  spec before = (old memory).all_bytes()
  spec fits_size = @is_right() and before.size == @graph.bytes.size
  claim if fits_size {
    has_moved(move, before, memory.all_bytes(), before.size)
      and result == move.moved_bytes().count(0, before.size)
  }

  var moved: Size = 0
  for i, block in @blocks {
    invariant if fits_size {
      has_moved(move, before, memory.all_bytes(), passed(@blocks, i))
        and moved == move.moved_bytes().count(0, passed(@blocks, i))
    }

    spec earlier = memory.all_bytes()
    if block.distance > 0 {
      memory.move_bytes(block.start, block.start - block.distance, block.end - block.start)
      moved += block.end - block.start
    }

    proof if fits_size {
      block_has_moved(move, @blocks, i, before, earlier, memory.all_bytes())
    }
  }

  moved
}
