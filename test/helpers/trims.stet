// Fills a heap with objects that are trimmed, and checks what that costs in time and memory.

import marksplit { NoRoom, Object, ObjectHeap, Report, Stretch }
import unix { Process }

// Each object is trimmed at once, or just after the next has been allocated, or last to first once
// the heap is full. Or else it's allocated at its final size.
pub type Order = newest | previous | backward | untrimmed

pub data Load { order: Order, references: Int = 1, asked: Int, kept: Int }

// The times are this thread's CPU time, which other programs don't add to.
pub data Filling {
  objects: Int,
  slowest_trims: Duration,
  collection: Duration,
  free: List<Stretch>,
}

const root_count = 1000

// Reading that clock takes longer than a trim, so this many are timed together.
const batch = 64

// The best of three fillings has to keep under the first. The second leaves room for a busy system
// to stall while it finds pages.
const stall_limit = 10ms
const rare_stall_limit = 250ms

// Fills an empty heap and collects, with the first objects as roots. Then empties it again.
pub fn fill(edit heap: ObjectHeap, load: Load) -> Filling {
  var roots = List<Object>(), last: Object? = none, objects = 0, watch = Watch.new()
  size = if load.order is :untrimmed { load.kept } else { load.asked }
  loop {
    object = heap.allocate(load.references, size) catch NoRoom(_) { break }
    objects += 1
    if roots.size < root_count { roots.push(object) }
    match load.order {
      :newest => heap.trim(object, load.kept)
      :previous => if last is some(previous) { heap.trim(previous, load.kept) }
      :backward => heap.set_reference(object, 0, last)
      :untrimmed => {}
    }

    last = object
    watch.tick()
  }

  while load.order is :backward and last is some(object) {
    heap.trim(object, load.kept)
    last = heap.reference(object, 0)
    watch.tick()
  }

  started = cpu_time()
  report = heap.collect(edit roots)
  collection = cpu_time() - started
  if report != (Report { method: :splitting, survivors: root_count }) { panic("{load}: {report}") }
  free = heap.free_list()
  roots.clear()
  _ = heap.collect(edit roots)
  Filling { objects, slowest_trims: watch.slowest, collection, free }
}

// Fills the heap again and again, and panics if a trim stalls, if collecting takes much longer than
// with nothing trimmed, or if the program's memory has ever been over a limit. Returns the last.
pub fn check_costs(edit heap: ObjectHeap, load: Load, memory_limit: Int) -> Filling {
  untrimmed = List.filled_by(3, _ => fill(edit heap, Load { ..load, order: :untrimmed }))
  fillings = List.filled_by(3, _ => fill(edit heap, load))
  stalls = fillings.map(filling => filling.slowest_trims).sorted()
  (collection, usual) = (quickest_collection(fillings), quickest_collection(untrimmed))
  :ok(_, _, peak) = Process.resource_usage() else panic("the system doesn't tell its memory")

  summary = "{load}: {stalls} for trims, {collection} against {usual} to collect, {peak >> 20} MiB"
  has_stalled = stalls[0] > stall_limit or stalls[2] > rare_stall_limit
  if has_stalled or collection > usual * 3 + 200us or peak > memory_limit {
    panic("too costly: {summary}")
  }

  Console.print(summary)
  fillings[2]
}

// Panics unless a filling made this many objects, and its collection left this free list.
pub fn Filling.check(self, objects: Int, free: [Stretch]) {
  if @objects != objects or @free != free { panic("{@objects} objects left {@free} free") }
}

// What's free when the roots were allocated at 80 bytes, and then trimmed to 40.
pub fn spare_halves(heap_size: Int) -> List<Stretch> {
  List.filled_by(root_count, i => Stretch {
    start: 80 * i + 40,
    end: if i == root_count - 1 { heap_size } else { 80 * i + 80 },
  })
}

fn quickest_collection(fillings: [Filling]) -> Duration {
  fillings.map(filling => filling.collection).min() else panic("there was a filling")
}

fn cpu_time() -> Duration { 1us * (Process.read_clock(:thread) / 1000) }

type Watch { started: Duration, ticks: Int = 0, slowest: Duration = 0s }

fn Watch.new() -> Watch { Watch { started: cpu_time() } }

fn Watch.tick(edit self) {
  @ticks += 1
  if @ticks % batch != 0 { return }
  now = cpu_time()
  @slowest = max(@slowest, now - @started)
  @started = now
}
