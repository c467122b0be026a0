// A heap with a mark-split garbage collector. A collection starts by assuming that the whole heap
// is free and carves each survivor out, so dead objects are never visited, and its cost depends on
// what's kept and not on the heap's size.

pub module

import ./gc/collector
import ./gc/free_list { FreeList }
import ./gc/layout { Shape, decode_reference, encode_reference }
import ./gc/stretch { word_size }
import ./gc/tracer { Memory }
import ./gc/workspace { Workspace }

pub type Stretch = stretch.Stretch
pub type Method = collector.Method
pub type Report = collector.Report
pub type Capacity = workspace.Capacity

pub type HeapSize = Size where it % 8 == 0

// An object's header has 32 bits for its number of references, and 32 for its bytes of data.
pub type Count = Int where 0 <= it < 1 << 32

// This many stretches take about 5 MB.
pub const default_workspace = 65_536

// Refers to an object until the next collection, which renews the ones that it's given as roots.
// Nothing ties it to one heap, so use it only with the heap that it came from.
pub type Object { pub readonly address: Size, collections: Size }

Object is Equal

// No free stretch is as large as the object, which needs this many bytes.
pub data NoRoom { size: Size }

NoRoom is Shown {
  fn text(self) -> Text { "the heap has no free stretch of {@size} bytes" }
}

// It's unique so that a slip can't copy gigabytes.
pub unique type ObjectHeap {
  memory: List<u8>,
  free: FreeList,
  workspace: Workspace,
  pub readonly collections: Size = 0,
}

// Makes a heap of `size` bytes. A collection switches to a bitmap if it needs more than `workspace`
// free stretches at once.
pub fn ObjectHeap.new(size: HeapSize, workspace: Capacity = default_workspace) -> ObjectHeap {
  var free = FreeList.new()
  free.push(Stretch { start: 0, end: size })

  // A heap can't have more stretches than words, so any more room would never be used.
  capacity = min(workspace, size / word_size + 1)
  ObjectHeap { memory: List.filled(size, u8(0)), free, workspace: Workspace.new(size, capacity) }
}

// Makes an object whose references are all none and whose data is all zeros. It never collects,
// since only the caller knows the roots.
pub fn ObjectHeap.allocate(edit self, references: Count, data_size: Count) -> Object fails NoRoom {
  shape = Shape { references: u32(references), data_size: u32(data_size) }
  size = shape.size()
  address = @free.allocate(size) else fail NoRoom { size }
  @memory.store_le64(address, shape.header())
  @memory[address + word_size..address + size].fill(0)
  @object_at(address)
}

// Frees everything that the roots don't reach, and renews the roots. Every other Object expires.
pub fn ObjectHeap.collect(edit self, edit roots: [Object]) -> Report {
  addresses = roots.map(root => @address_of(root))
  var memory = HeapMemory { bytes: @memory }
  @free.clear()
  report = collector.collect(edit memory, addresses, edit @workspace, found => @free.push(found))

  @collections += 1
  for edit root in roots { root = @object_at(root.address) }
  report
}

// Says whether an Object may still be used. The other methods panic if it has expired, since its
// bytes may belong to another object by now.
pub fn ObjectHeap.is_usable(self, object: Object) -> Bool { object.collections == @collections }

pub fn ObjectHeap.reference_count(self, object: Object) -> Count { @shape_of(object).references }

pub fn ObjectHeap.reference(self, object: Object, index: Int) -> Object? {
  @object_at(try decode_reference(@memory.load_le64(@slot(object, index))))
}

pub fn ObjectHeap.set_reference(edit self, object: Object, index: Int, target: Object?) {
  word = encode_reference(target.map(found => @address_of(found)))
  @memory.store_le64(@slot(object, index), word)
}

// Returns an object's data, which can be changed in place.
pub fn ObjectHeap.bytes(self, object: Object) -> edit [u8] {
  shape = @shape_of(object)
  start = shape.slots(object.address).end
  @memory[start..start + shape.data_size]
}

// Returns the free stretches in order of address.
pub fn ObjectHeap.free_list(self) -> List<Stretch> { @free.list() }

pub fn ObjectHeap.free_bytes(self) -> Size { @free.bytes }

fn ObjectHeap.object_at(self, address: Size) -> Object {
  Object { address, collections: @collections }
}

fn ObjectHeap.address_of(self, object: Object) -> Size {
  if not @is_usable(object) {
    panic("this Object expired at a collection that it wasn't a root of")
  }

  object.address
}

fn ObjectHeap.shape_of(self, object: Object) -> Shape {
  Shape.from_header(@memory.load_le64(@address_of(object)))
}

// Returns the address of one of an object's references.
fn ObjectHeap.slot(self, object: Object, index: Int) -> Size {
  shape = @shape_of(object)
  if not 0 <= index < shape.references { panic("the object has no reference at that index") }
  shape.slots(object.address).start + index * word_size
}

type HeapMemory { bytes: [u8] }

HeapMemory is Memory {
  fn load(edit self, address: Size) -> u64 { @bytes.load_le64(address) }
  fn prefetch(self, address: Size) { @bytes.prefetch(address) }
}
