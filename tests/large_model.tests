// Runs random programs on heaps that are large enough for the wide tracer's first attempt (over
// 1 MiB), the mapping of pages (16 MiB), and a sweep in several parts (8 MiB) and rounds (64 MiB).
// The model keeps nothing for each byte, so its cost depends only on the number of objects.

import marksplit { Method, NoRoom, Object, ObjectHeap, Report, Stretch }
import random
import ../gc/plain { NextFit, Placed, plain_cheapest_run, plain_order, plain_slide }

// Holds every object that was ever made. All of an object's data is its one byte in `fills`.
type Model {
  heap_size: Int,
  capacity: Int,
  free: NextFit,
  objects: List<Placed> = [],
  fills: List<u8> = [],
  newest: Int? = none,
}

// An object in the heap, and its index in the model.
data Held { object: Object, index: Int }

// Returns the most stretches that there are while some survivors are taken out in order.
fn Model.most_stretches(self, survivors: [Placed]) -> Int {
  var starts = Set.of([@heap_size]), ends = Set.of([0]), count = 1, most = 1
  for object in survivors {
    count += Int(not ends.has(object.address)) + Int(not starts.has(object.end())) - 1
    most = max(most, count)
    starts.add(object.address)
    ends.add(object.end())
  }

  most
}

fn Model.collect(edit self, roots: [Held]) -> Report {
  survivors = plain_order(@objects, roots.map(root => root.index))
  @free_all_but(survivors)
  @newest = none
  method: Method = if @most_stretches(survivors) > @capacity { :bitmap } else { :splitting }
  Report { method, survivors: survivors.size }
}

fn Model.free_all_but(edit self, survivors: [Placed]) {
  var gaps = List<Stretch>(), start = 0
  for object in survivors.sorted_by(object => object.address) {
    if start < object.address { gaps.push(Stretch { start, end: object.address }) }
    start = object.end()
  }

  if start < @heap_size { gaps.push(Stretch { start, end: @heap_size }) }
  @free = NextFit { free: gaps }
}

// Moves the survivors in a region. A dead object may have one's address, and so move with it.
fn Model.slide(edit self, roots: [Held], region: Stretch) {
  indexes = roots.map(root => root.index)
  to = plain_slide(
    plain_order(@objects, indexes).map(it => (it.address, it.end() - it.address)),
    region,
  )
  for edit object in @objects { object.address = to.get(object.address) else object.address }
  @free_all_but(plain_order(@objects, indexes))
}

type Call = collect | compact | make_room

// Makes the call in both, and returns what the heap reported of its collection.
fn collect(
  edit heap: ObjectHeap,
  edit model: Model,
  edit rng: random.Rng,
  chosen: [Held],
  edit roots: [Object],
  call: Call,
) -> Report {
  expected = model.collect(chosen)
  report = match call {
    :collect => heap.collect(edit roots)
    :compact => {
      model.slide(chosen, Stretch { start: 0, end: model.heap_size })
      compacted = heap.compact(edit roots)
      Report { method: compacted.method, survivors: compacted.survivors }
    }
    :make_room => {
      size = rng.below(model.heap_size)
      if plain_cheapest_run(model.free.list(), size) is some(run) { model.slide(chosen, run) }
      made = heap.make_room(edit roots, size)
      Report { method: made.method, survivors: made.survivors }
    }
  }

  expect report == expected
  report
}

// Most objects are small, but a few are wide, and a few hundred large ones fill the heap.
fn allocate(edit heap: ObjectHeap, edit model: Model, edit rng: random.Rng) -> Held? {
  references = rng.below(if rng.below(40) == 0 { 100 } else { 4 })
  data_size = rng.below(if rng.below(6) == 0 { model.heap_size / 100 } else { 60 })
  expected = model.free.allocate(8 + 8 * references + data_size.round_up(8))
  object = heap.allocate(references, data_size) catch NoRoom(_) {
    expect expected is none
    return none
  }

  expect expected == object.address
  expect heap.bytes(object) == List.filled(data_size, u8(0))
  fill = u8(1 + rng.below(255))
  heap.bytes(object).fill(fill)
  model.fills.push(fill)
  model.objects.push(Placed {
    address: object.address,
    targets: List.filled(references, none),
    data_size,
  })

  model.newest = model.objects.size - 1
  Held { object, index: model.objects.size - 1 }
}

fn trim(edit heap: ObjectHeap, edit model: Model, edit rng: random.Rng, held: Held) {
  before = model.objects[held.index]
  after = Placed { ..before, data_size: rng.below(before.data_size + 1) }
  heap.trim(held.object, after.data_size)
  model.objects[held.index] = after
  if model.newest == held.index { model.free.take_back(before.end() - after.end()) }
}

fn link(edit heap: ObjectHeap, edit model: Model, edit rng: random.Rng, kept: [Held]) {
  for source in kept {
    for slot in 0..heap.reference_count(source.object) {
      if rng.below(2) == 0 { continue }
      target = kept.get(rng.below(kept.size + kept.size / 4 + 1))
      heap.set_reference(source.object, slot, target?.object)
      model.objects[source.index].targets[slot] = target?.index
    }
  }
}

// Walks the heap from the roots, and compares each object with the model's. Returns them all.
fn check_survivors(heap: ObjectHeap, model: Model, roots: [Held]) -> List<Held> {
  var found = Map<Int, Held>(), queue = roots.list()
  while queue.pop() is some(held) {
    expected = model.objects[held.index]
    expect held.object.address == expected.address
    if found.put(held.index, held) is not none { continue }
    expect heap.bytes(held.object) == List.filled(expected.data_size, model.fills[held.index])
    expect heap.reference_count(held.object) == expected.targets.size
    for slot, target in expected.targets {
      object = heap.reference(held.object, slot)
      expect (object is none) == (target is none)
      if object is some(it) and target is some(index) { queue.push(Held { object: it, index }) }
    }
  }

  found.values()
}

// Makes up to `count` objects, keeps about one in so many, and collects. Returns the survivors.
fn run_round(
  edit heap: ObjectHeap,
  edit model: Model,
  edit rng: random.Rng,
  survivors: [Held],
  count: Int,
  one_in: Int,
  call: Call,
  trims: Bool,
) -> (Report, List<Held>) {
  var kept = survivors.filter(_ => rng.below(one_in) == 0), latest: Held? = none
  for _ in 0..count {
    if trims and rng.below(4) == 0 {
      if latest is some(it) { trim(edit heap, edit model, edit rng, it) }
      if rng.choice(kept) is some(it) { trim(edit heap, edit model, edit rng, it) }
    }

    held = allocate(edit heap, edit model, edit rng) else continue
    latest = held
    if rng.below(one_in) == 0 { kept.push(held) }
  }

  expect heap.free_list() == model.free.list()
  link(edit heap, edit model, edit rng, kept)
  rng.shuffle(edit kept)
  chosen = kept[..kept.size / 3]
  var roots = chosen.map(root => root.object)
  report = collect(edit heap, edit model, edit rng, chosen, edit roots, call)
  expect heap.free_list() == model.free.list()
  expect heap.free_bytes() == model.free.list().sum(stretch => stretch.size())

  renewed = List.filled_by(roots.size, i => Held { object: roots[i], index: chosen[i].index })
  (report, check_survivors(heap, model, renewed))
}

// Returns the methods that its collections finished by.
fn run_program(seed: u32, mib: Int, call: Call, trims: Bool = false) -> Set<Method> {
  var rng = random.new(seed)
  heap_size = (mib << 20) + 8 * rng.below(1 << 16)
  capacity = 60 + rng.below(40)
  var heap = ObjectHeap.new(heap_size, capacity), survivors = List<Held>(), methods = Set<Method>()
  var model = Model {
    heap_size,
    capacity,
    free: NextFit { free: [Stretch { start: 0, end: heap_size }] },
  }

  // The first two rounds leave pages to map above their survivors, and the others fill the heap.
  // After a round that keeps few, the next starts with the wide tracer, and may give that up.
  for (count, one_in) in [(300, 8), (300, 2), (1500, 60), (1500, 3), (1500, 60), (1500, 12)] {
    (report, found) =
      run_round(edit heap, edit model, edit rng, survivors, count, one_in, call, trims)
    methods.add(report.method)
    survivors = found
  }

  methods
}

test "a large heap agrees with the model, on each side of its workspace's limit" (seed: u32) {
  set_time_limit(120s)
  expect run_program(seed, each(2, 34, 73), :collect).size == 2
}

test "a large heap agrees with the model when its survivors move" (seed: u32) {
  set_time_limit(120s)
  expect run_program(seed, each(2, 34), each(Call.compact, Call.make_room)).size == 2
}

test "a large heap agrees with the model when its objects are trimmed" (seed: u32) {
  set_time_limit(120s)
  expect run_program(seed, each(2, 20), each(Call.all), trims: true).size == 2
}
