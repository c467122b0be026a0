// How the tracers read the heap.

import ./layout { Shape }

// The collector's only way to the heap, which lets a test watch every read.
pub trait Memory {
  header(edit self, address: Size) -> Shape
  load(edit self, address: Int) -> u64
  prefetch(self, address: Int)
}

pub data HeapMemory { bytes: [u8] }

pub HeapMemory is Memory {
  fn header(edit self, address: Size) -> Shape { Shape.from_header(@bytes.load_le64(address)) }
  fn load(edit self, address: Int) -> u64 { @bytes.load_le64(address) }
  fn prefetch(self, address: Int) { @bytes.prefetch(address) }
}
