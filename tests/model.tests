// Runs random programs on a heap and on a plain model of one, through many collections.

import marksplit { NoRoom, Object, ObjectHeap, Stretch }
import random
import ../gc/plain { plain_cheapest_run, plain_slide, unused_runs }

// The model names each object by its address. It takes addresses from the heap, and checks them.
data ModelObject { size: Int, targets: List<Int?>, bytes: List<u8> }

type Model {
  heap_size: Int,
  objects: Map<Int, ModelObject> = Map(),
  newest: Int? = none,
  // What was trimmed from other objects, and isn't free until the next collection.
  spare: List<Stretch> = [],
}

fn Model.free_list(self) -> List<Stretch> {
  var is_used = List.filled(@heap_size, false)
  for address, object in @objects { is_used[address..address + object.size].fill(true) }
  for stretch in @spare { is_used[stretch.start..stretch.end].fill(true) }
  unused_runs(is_used, 1)
}

fn Model.collect(edit self, roots: [Object]) {
  var live = Set.of(roots.map(root => Int(root.address)))
  loop {
    size_before = live.size
    for address, object in @objects {
      if live.has(address) { live.extend(object.targets.filter_map(target => target)) }
    }

    if live.size == size_before { break }
  }

  @objects.retain((address, _) => live.has(address))
  @newest = none
  @spare.clear()
}

fn Model.trim(edit self, address: Int, data_size: Int) {
  edit object = @objects.get(address) else panic("the model has no such object")
  size = 8 + 8 * object.targets.size + data_size.round_up(8)
  if @newest != address {
    @spare.push(Stretch { start: address + size, end: address + object.size })
  }

  object.size = size
  object.bytes.truncate(data_size)
}

// Moves the objects in a region, and the roots' addresses. Returns how many moved, and their bytes.
fn Model.slide(edit self, edit roots: [Int], region: Stretch) -> (Int, Int) {
  to = plain_slide(@objects.map((address, object) => (address, object.size)), region)
  var objects = Map<Int, ModelObject>(), count = 0, bytes = 0
  for address, object in @objects {
    targets = object.targets.map(target => target.map(it => to[it]))
    objects[to[address]] = ModelObject { ..object, targets }
    if to[address] != address { (count, bytes) = (count + 1, bytes + object.size) }
  }

  @objects = objects
  for edit root in roots { root = to[root] }
  (count, bytes)
}

type Call = collect | compact | make_room

// Makes the call in both, and compares the report and the roots' addresses.
fn collect(
  edit heap: ObjectHeap,
  edit model: Model,
  edit rng: random.Rng,
  edit roots: [Object],
  call: Call,
) {
  var expected = roots.map(root => Int(root.address))
  model.collect(roots)
  match call {
    :collect => expect heap.collect(edit roots).survivors == model.objects.size
    :compact => {
      report = heap.compact(edit roots)
      moved = model.slide(edit expected, Stretch { start: 0, end: model.heap_size })
      expect report.survivors == model.objects.size
      expect (Int(report.moved_objects), Int(report.moved_bytes)) == moved
    }
    :make_room => {
      free = model.free_list()
      total = free.sum(stretch => stretch.size())
      size = rng.below(total + 16)
      report = heap.make_room(edit roots, size)
      region = plain_cheapest_run(free, size) else Stretch { start: 0, end: 0 }
      moved = model.slide(edit expected, region)
      expect report.survivors == model.objects.size and report.has_room == (size <= total)
      expect (Int(report.moved_objects), Int(report.moved_bytes)) == moved
      expect report.has_room == (size == 0 or heap.free_list().any(it => it.size() >= size))
    }
  }

  expect roots.map(root => Int(root.address)) == expected
}

// Allocates an object in both, and fills it with random data.
fn allocate(edit heap: ObjectHeap, edit model: Model, edit rng: random.Rng) -> Object? {
  (references, data_size) = (rng.below(4), rng.below(if rng.below(8) == 0 { 200 } else { 12 }))
  size = 8 + 8 * references + data_size.round_up(8)
  free = model.free_list()
  object = heap.allocate(references, data_size) catch NoRoom(_) {
    expect free.all(stretch => stretch.size() < size)
    return none
  }

  expect free.any(
    stretch => stretch.start <= object.address and object.address + size <= stretch.end
  )
  expect heap.bytes(object).size == data_size and heap.bytes(object).all(byte => byte == 0)
  bytes = List.filled_by(data_size, _ => u8(rng.below(256)))
  heap.bytes(object).copy_from(bytes)
  model.objects[object.address] = ModelObject {
    size,
    targets: List.filled(references, none),
    bytes,
  }

  model.newest = object.address
  object
}

// Trims an object in both. All the Objects that are held must then agree with the model, and with
// those that references lead to.
fn trim(edit heap: ObjectHeap, edit model: Model, edit rng: random.Rng, usable: [Object]) {
  object = (if rng.below(2) == 0 { usable.last() } else { rng.choice(usable) }) else return
  data_size = rng.below(heap.bytes(object).size + 1)
  heap.trim(object, data_size)
  model.trim(object.address, data_size)
  expect heap.free_list() == model.free_list()
  expect heap.free_bytes() == model.free_list().sum(stretch => stretch.size())
  expect check_survivors(heap, model, usable).size == usable.size
}

// Walks the heap from the roots, and compares each object with the model's. Returns them all.
fn check_survivors(heap: ObjectHeap, model: Model, roots: [Object]) -> List<Object> {
  var found = List<Object>(), queue = roots.list()
  while queue.pop() is some(object) {
    if found.has(object) { continue }
    found.push(object)
    expected = model.objects.get(object.address) else panic("the model has no such object")
    targets = List.filled_by(heap.reference_count(object), i => heap.reference(object, i))
    expect targets.map(target => target.map(it => Int(it.address))) == expected.targets
    expect heap.bytes(object) == expected.bytes
    queue.extend(targets.filter_map(target => target))
  }

  found
}

test "a heap agrees with the model, and keeps its survivors as they were" (seed: u32) {
  calls = each([Call.collect].list(), Call.all.list())
  trims = each(false, true)
  var rng = random.new(seed), model = Model { heap_size: 8 * (1 + rng.below(200)) }
  var heap = ObjectHeap.new(model.heap_size, workspace: 1 + rng.below(8)), usable = List<Object>()
  for _ in 0..8 {
    for _ in 0..rng.below(30) {
      if allocate(edit heap, edit model, edit rng) is some(object) { usable.push(object) }
      while trims and rng.below(4) == 0 { trim(edit heap, edit model, edit rng, usable) }
      source = rng.choice(usable) else continue
      if heap.reference_count(source) == 0 { continue }
      index = rng.below(heap.reference_count(source))
      target = usable.get(rng.below(usable.size + 1)).map(it => it)
      heap.set_reference(source, index, target)
      edit changed = model.objects.get(source.address) else panic("the model has no such object")
      changed.targets[index] = target.map(it => Int(it.address))
    }

    expect heap.free_list() == model.free_list()
    var roots = usable.filter(_ => rng.below(3) == 0)
    call = calls[rng.below(calls.size)]
    collect(edit heap, edit model, edit rng, edit roots, call)
    expect heap.free_list() == model.free_list()
    expect heap.free_bytes() == model.free_list().sum(stretch => stretch.size())
    usable = check_survivors(heap, model, roots)
  }
}
