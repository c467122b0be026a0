// Where a slide puts each survivor, worked out a byte at a time. Only claims use this, and it
// shares no code with gc/slide.stet.

part proofs/move

import ./byte_set { ByteSet, count_of_alike, count_of_words }
import ./graph {
  Graph, closed_has_live, live_object_fits, roots_are_live, target, target_is_live, word_at,
}
import ./stretch { Stretch }

// A heap before the survivors in a region slide down to its start.
pub spec data Move { graph: Graph, region: Stretch }

// It's a byte of some survivor.
pub spec fn Move.is_kept(self, at: Int) -> Bool {
  0 <= at < @graph.bytes.size and not @graph.garbage().has(at)
}

// A byte in the region goes down by as many bytes as are free below it there. Others stay put.
pub spec fn Move.new_address(self, at: Int) -> Int {
  opaque

  claim if @region.start <= at < @region.end { @region.start <= result <= at } else { result == at }

  if @region.start <= at < @region.end {
    at - @graph.garbage().count(@region.start, at)
  } else {
    at
  }
}

// The heap is sound, and the region is either empty, or starts and ends where a free stretch or the
// heap does.
pub spec fn Move.is_valid(self) -> Bool {
  (start, end, free) = (@region.start, @region.end, @graph.garbage())
  @graph.is_sound()
    and end <= @graph.bytes.size
    and (start == 0 or (free.has(start) and not free.has(start - 1)))
    and (end == 0 or end == @graph.bytes.size or (free.has(end - 1) and not free.has(end)))
}

// An empty reference stays empty, and any other leads to where its target has gone.
pub spec fn Move.follows(self, before: u64, after: u64) -> Bool {
  (after == 0) == (before == 0)
    and target(after) == (if before == 0 { 0 } else { @new_address(target(before)) })
    and Int(after) % 256 == Int(before) % 256
}

// At its new address, an object has the same header and data, and each reference has followed.
pub spec fn Move.carries(self, object: Int, after: [u8]) -> Bool {
  distance = object - @new_address(object)
  word_at(after, object - distance) == @graph.word(object)
    and (every at in object + 8..@graph.slots_end(object) {
      if at % 8 == 0 { @follows(@graph.word(at), word_at(after, at - distance)) }
    })
    and every at in @graph.slots_end(object)..@graph.end(object) {
      after.get(at - distance) == @graph.bytes.get(at)
    }
}

pub spec fn Move.carries_all(self, after: [u8]) -> Bool {
  after.size == @graph.bytes.size and every object: Int {
    if @graph.is_live(object) { @carries(object, after) }
  }
}

pub spec fn Move.renews(self, roots: [u64]) -> Bool {
  roots.size == @graph.roots.size
    and every i in 0..roots.size { @follows(@graph.roots[i], roots[i]) }
}

// Only addresses have changed. The same roots reach the same objects, in the same order of address,
// with the same shapes, data and links.
pub spec fn Move.gives(self, after: Graph) -> Bool {
  @renews(after.roots)
    and @carries_all(after.bytes)
    and (every object: Int { after.is_live(object) == @is_new_address(object) })
    and @keeps_order()
}

pub spec fn Move.is_new_address(self, at: Int) -> Bool {
  any object: Int { @graph.is_live(object) and @new_address(object) == at }
}

spec fn Move.keeps_order(self) -> Bool {
  every low: Int {
    every high: Int {
      if @graph.is_live(low) and @graph.is_live(high) and low < high {
        @new_address(low) + (@graph.end(low) - low) <= @new_address(high)
      }
    }
  }
}

// The region's free bytes end up together, from here to its end.
pub spec fn Move.packed_end(self) -> Int {
  @region.end - @graph.garbage().count(@region.start, @region.end)
}

pub spec fn Move.leaves_free(self, at: Int) -> Bool {
  if @region.start <= at < @region.end { at >= @packed_end() } else { @graph.garbage().has(at) }
}

// The addresses of the survivors that move.
pub spec fn Move.moved_objects(self) -> ByteSet {
  opaque

  claim every at: Int {
    result.has(at)
      == (0 <= at < @graph.bytes.size and @graph.is_live(at) and @new_address(at) != at)
  }

  ByteSet.below(@graph.bytes.size, at => @graph.is_live(at) and @new_address(at) != at)
}

// All their bytes, with headers and padding.
pub spec fn Move.moved_bytes(self) -> ByteSet {
  opaque

  claim every at: Int { result.has(at) == (@is_kept(at) and @new_address(at) != at) }

  ByteSet.below(@graph.bytes.size, at => @is_kept(at) and @new_address(at) != at)
}

// So many objects change address, and they have so many bytes.
pub spec fn Move.moves(self, objects: Int, bytes: Int) -> Bool {
  objects == @moved_objects().count(0, @graph.bytes.size)
    and bytes == @moved_bytes().count(0, @graph.bytes.size)
}

pub spec fn Move.stays_put(self) -> Bool {
  every at: Int {
    if @is_kept(at) { @new_address(at) == at }
  }
}
