// The heap's bytes, and how the tracers read them.

import ./graph { Graph }
import ./layout { Shape }

// The bytes are private and can't be copied, so `all` and `Memory` are the only ways to them. A
// claim on `ObjectHeap.collect` rules out the first.
pub unique type HeapBytes {
  bytes: List<u8>,
  // What's left of the allocator's buffer. It's here so that using it needs no guard.
  pub next: Size = 0,
  pub limit: Size = 0,
} where next <= limit <= bytes.size

pub fn HeapBytes.new(size: Size) -> HeapBytes { HeapBytes { bytes: List.filled(size, u8(0)) } }

pub fn HeapBytes.size(self) -> Size { @bytes.size }

// Returns how many bytes are left in the allocator's buffer.
pub fn HeapBytes.unused(self) -> Size { @limit - @next }

pub spec fn HeapBytes.contents(self) -> [u8] { @bytes }

pub fn HeapBytes.all(self) -> edit [u8] {
  direct_access()
  @bytes[..]
}

// A claim can't name a function that returns a place, so it names this to rule out `all`.
fn direct_access() {}

pub fn HeapBytes.for_tracing(self, roots: [u64]) -> HeapMemory {
  claim result.graph() == Graph { bytes: @contents(), roots }

  HeapMemory { bytes: @bytes, roots: proof_only(roots) }
}

// The collector's only way to the heap, which lets a test watch every read. Each caller has to
// prove that it touches only a live object's header or references.
pub trait Memory {
  spec graph(self) -> Graph

  header(edit self, address: Size) -> Shape
    proved require if @graph().is_sound() { @graph().is_live(address) }
    claim address + result.size() == @graph().end(address)
    claim result.references == @graph().reference_count(address)

  load(edit self, address: Int) -> u64
    proved require if @graph().is_sound() { @graph().may_read(address, 8) }
    claim result == @graph().word(address)

  prefetch(self, address: Int)
    proved require if @graph().is_sound() { @graph().may_read(address, 1) }
}

pub type HeapMemory { bytes: [u8], roots: ProofOnly<List<u64>> }

pub HeapMemory is Memory {
  spec fn graph(self) -> Graph { Graph { bytes: @bytes, roots: @roots } }

  fn header(edit self, address: Size) -> Shape { Shape.from_header(@bytes.load_le64(address)) }
  fn load(edit self, address: Int) -> u64 { @bytes.load_le64(address) }
  fn prefetch(self, address: Int) { @bytes.prefetch(address) }
}
