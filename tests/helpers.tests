// What the tests of the package's own calls share.

import marksplit { Method, Object, ObjectHeap, default_workspace }
import runtime
import sim
import tasks

// What a heap says of an Object that isn't usable.
pub const not_usable = "another heap, or expired"

// Expects the calls to panic, with a message that has these words. A guard has no message, so for
// one of those, give its kind, such as "Index".
pub fn expect_panic(words: Str, calls: concurrent fn()) {
  sim.allow_panics(1)
  expect tasks.isolated(calls) fails tasks.StopReport { .. }
  expect runtime.last_stop() is some(stop) and (stop.message.contains(words) or stop.kind == words)
}

// Allocates an object with no references, and expects it to be at this address and zeroed.
pub fn expect_zeros_at(edit heap: ObjectHeap, address: Int, data_size: Int) -> Object {
  object = heap.allocate(0, data_size)
  expect object.address == address and heap.bytes(object) == List.filled(data_size, u8(0))
  object
}

// A workspace of one stretch fills as soon as a survivor has free bytes on both sides.
pub fn workspace_for(method: Method) -> Int {
  if method is :bitmap { 1 } else { default_workspace }
}
