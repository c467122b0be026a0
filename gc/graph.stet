// Which objects are live, worked out from the heap's bytes in the plainest way. Only claims use
// this, and it shares no code with the tracers.

part proofs/graph

import ./byte_set { ByteSet }
import ./layout { early_slots }

// A heap's bytes, and the references that a collection starts from. An object is named by its
// address.
pub spec data Graph { bytes: [u8], roots: [u64] }

pub spec fn word_at(bytes: [u8], at: Int) -> u64 {
  opaque

  if 0 <= at and at + 8 <= bytes.size { bytes.load_le64(at) } else { 0 }
}

pub spec fn target(reference: u64) -> Int { Int(reference) / 256 }

pub spec fn Graph.word(self, at: Int) -> u64 { word_at(@bytes, at) }

pub spec fn Graph.reference_count(self, object: Int) -> Int { Int(@word(object)) % (1 << 32) }

pub spec fn Graph.slots_end(self, object: Int) -> Int { object + 8 + 8 * @reference_count(object) }

pub spec fn Graph.end(self, object: Int) -> Int { object + size_from(@word(object)) }

spec fn size_from(header: u64) -> Int {
  opaque

  claim result >= 8 + 8 * (Int(header) % (1 << 32)) and result % 8 == 0

  8 + 8 * (Int(header) % (1 << 32)) + (Int(header) / (1 << 32) + 7) / 8 * 8
}

// Says whether one of the words from start up to end is this reference, and it isn't empty.
pub spec fn Graph.holds(self, start: Int, end: Int, reference: u64) -> Bool {
  reference != 0 and any at in start..end { at % 8 == 0 and @word(at) == reference }
}

pub spec fn Graph.refers(self, object: Int, reference: u64) -> Bool {
  @holds(object + 8, @slots_end(object), reference)
}

spec data Steps { count: Int }

spec fn Graph.reaches_within(self, object: Int, steps: Int) -> Bool {
  decreases steps

  if steps <= 0 {
    return any root in @roots { target(root) == object }
  }

  any source: Int {
    @reaches_within(source, steps - 1)
      and any reference: u64 { @refers(source, reference) and target(reference) == object }
  }
}

// An object is live if a root leads to it, through any number of references.
pub spec fn Graph.is_live(self, object: Int) -> Bool {
  opaque

  any steps: Steps { @reaches_within(object, steps.count) }
}

pub spec fn Graph.is_live_byte(self, at: Int) -> Bool {
  any object: Int { @is_live(object) and object <= at < @end(object) }
}

pub spec fn Graph.are_live_bytes(self, start: Int, count: Int) -> Bool {
  every at in start..start + count { @is_live_byte(at) }
}

// The heap's bytes that are outside every live object.
pub spec fn Graph.garbage(self) -> ByteSet {
  opaque

  claim every at: Int {
    result.has(at) == (0 <= at < @bytes.size and not @is_live_byte(at))
  }

  ByteSet.below(@bytes.size, at => not @is_live_byte(at))
}

pub spec fn Graph.live_count(self) -> Int { @count_outside(ByteSet.empty(), @bytes.size) }

// Returns how many live objects start below a limit, at a byte that isn't in a set.
spec fn Graph.count_outside(self, bytes: ByteSet, limit: Int) -> Int {
  opaque

  decreases limit

  if limit <= 0 { return 0 }
  @count_outside(bytes, limit - 1) + Int(@is_live(limit - 1) and not bytes.has(limit - 1))
}

// Its low byte is right about the length of its target's header and first few slots.
pub spec fn Graph.is_exact(self, reference: u64) -> Bool {
  Int(reference) % 256 == 8 + 8 * min(@reference_count(target(reference)), early_slots)
}

// The live objects lie apart on whole words of the heap, and every reference to one is exact. This
// says nothing of the other bytes, which may hold anything.
pub spec fn Graph.is_sound(self) -> Bool {
  opaque

  @bytes.size <= 1 << 56
    and @bytes.size % 8 == 0
    and (every root in @roots { @is_exact(root) })
    and every object: Int {
      if @is_live(object) {
        object >= 0
          and object % 8 == 0
          and @end(object) <= @bytes.size
          and (every other in object + 1..@end(object) { not @is_live(other) })
          and every reference: u64 {
            if @refers(object, reference) { @is_exact(reference) }
          }
      }
    }
}

// Some bytes are all in the header and the references of one live object.
pub spec fn Graph.may_read(self, at: Int, size: Int) -> Bool {
  any object: Int {
    @is_live(object) and object <= at and at + size <= @slots_end(object)
  }
}

// A live object is in the middle of some free bytes, so taking it out would need one more stretch.
pub spec fn Graph.would_split(self, free: ByteSet) -> Bool {
  any object: Size {
    @is_live(object) and every at in object - 1..=@end(object) { free.has(at) }
  }
}
