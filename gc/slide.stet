// Slides the survivors in a region of the heap down to its start, just after a collection.
//
// The free list says all that's needed. The bytes between two stretches are a block of neighboring
// survivors, which moves as one, by as many bytes as are free below it in the region. So an object
// needs no forwarding word, and no free byte is read.

import ./block { Block, BlockIndex }
import ./free_list { FreeList }
import ./layout { Shape, no_reference, retarget, target_of }
import ./movable { Movable }
import ./stretch { Stretch, word_size }

pub type Slide {
  region: Stretch,
  // There's one on each side of every stretch, so the first and the last may be empty.
  blocks: List<Block>,
  index: BlockIndex,
}

// How many objects changed address, and their total size.
pub data Moved { objects: Size = 0, bytes: Size = 0 }

// Returns none if nothing in the region has to move. Its ends mustn't cut a stretch or a block.
pub fn Slide.plan(free: [Stretch], heap_size: Size, region: Stretch) -> Slide? {
  if not free.any(stretch => region.has(stretch.end)) { return none }

  var blocks = List<Block>(), start: Size = 0, distance: Size = 0
  blocks.reserve(free.size + 1)
  for stretch in free {
    blocks.push(Block { start, end: stretch.start, distance })
    start = stretch.end
    distance = if region.has(start) { distance + stretch.size() } else { 0 }
  }

  blocks.push(Block { start, end: heap_size, distance })
  index = BlockIndex.new(blocks, heap_size)
  Slide { region, blocks, index }
}

// Returns where the survivor at an address goes.
pub fn Slide.new_address(self, address: Size) -> Size {
  if not @region.has(address) { return address }
  address - @blocks[@index.find(@blocks, address)].distance
}

// Points every survivor's references at their targets' new addresses, and then moves the blocks.
// They go lowest first, so none is overwritten before it has moved.
pub fn Slide.run(self, edit memory: any Movable) -> Moved {
  var moved = Moved {}
  for block in @blocks {
    count = @relink_block(edit memory, block)
    if block.distance > 0 { moved.objects += count }
  }

  for block in @blocks {
    if block.distance == 0 { continue }
    memory.move_bytes(block.start, block.start - block.distance, block.end - block.start)
    moved.bytes += block.end - block.start
  }

  moved
}

// Adds to an empty list the stretch that's above each block once they've all moved.
pub fn Slide.list_free(self, edit found: FreeList) {
  for i, block in @blocks {
    end = if @blocks.get(i + 1) is some(next) { next.start - next.distance } else { block.end }
    gap = Stretch { start: block.end - block.distance, end }
    if gap.size() > 0 { found.push(gap) }
  }
}

// Returns how many objects the block has.
fn Slide.relink_block(self, edit memory: any Movable, block: Block) -> Size {
  var object = block.start, count: Size = 0
  while object < block.end {
    shape = Shape.from_header(memory.read_word(object))
    for i in 0..Int(shape.references) { @relink(edit memory, object + word_size * (1 + i)) }
    object += shape.size()
    count += 1
  }

  count
}

inline fn Slide.relink(self, edit memory: any Movable, slot: Size) {
  reference = memory.read_word(slot)
  if reference == no_reference or not @region.has(target_of(reference)) { return }
  memory.write_word(slot, retarget(reference, @new_address(target_of(reference))))
}
