// Fills a heap of over 4 GiB, so that addresses pass 32 bits, and checks the exact free list on
// both sides of the default workspace's limit.

import marksplit { Method, Object, ObjectHeap, Stretch, default_workspace }

const object_size = 4096
const object_count = 1_100_000
const period = 16

// Keeps the second object of each of the top few periods, in a list, and checks the collection.
fn check(edit heap: ObjectHeap, kept_count: Int, method: Method) {
  var roots = List<Object>(), expected = List<Stretch>(), free_from = 0
  _ = heap.collect(edit roots)
  for i in 0..object_count {
    object = heap.allocate(1, object_size - 16)
    if i % period == 1 and i >= object_count - kept_count * period {
      heap.set_reference(object, 0, roots.pop())
      roots.push(object)
      expected.push(Stretch { start: free_from, end: i * object_size })
      free_from = (i + 1) * object_size
    }
  }

  expected.push(Stretch { start: free_from, end: object_count * object_size })
  report = heap.collect(edit roots)
  if report.method != method { panic("it finished by {report.method}, and not {method}") }
  if report.survivors != kept_count { panic("it kept {report.survivors} of {kept_count}") }
  if heap.free_list() != expected { panic("the free list from {method} is wrong") }
}

fn main() {
  var heap = ObjectHeap.new(object_count * object_size)
  check(edit heap, default_workspace - 1, :splitting)
  check(edit heap, default_workspace, :bitmap)
}
