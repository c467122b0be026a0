import random
import ./layout { Shape, encode_reference }
import ./plain { Placed, plain_order, stretches, unused_runs }

fn reachable(objects: [Placed], roots: [Int]) -> List<Placed> {
  var seen = Set<Int>(), queue = roots.list()
  while queue.pop() is some(index) {
    if seen.has(index) { continue }
    seen.add(index)
    queue.extend(objects[index].targets.filter_map(target => target))
  }

  seen.keys().map(index => objects[index])
}

// Has only the headers and references of live objects, so any other read fails the test.
type LiveWords { words: Map<Int, u64> = Map(), headers_read: List<Int> = [], loads: Int = 0 }

fn LiveWords.word(self, address: Int) -> u64 {
  @words.get(address) else panic("touched {address}, where no survivor has a header or a reference")
}

LiveWords is Memory {
  // Only proofs use this, and none is about a test.
  spec fn graph(self) -> Graph { Graph { bytes: [], roots: [] } }

  fn header(edit self, address: Size) -> Shape {
    @headers_read.push(address)
    Shape.from_header(@word(address))
  }

  fn load(edit self, address: Int) -> u64 {
    @loads += 1
    @word(address)
  }

  fn prefetch(self, address: Int) { _ = @word(address - address % 8) }
}

fn Placed.reference(self) -> u64 { encode_reference(@address, u32(@targets.size)) }

data Outcome { free: List<Stretch>, report: Report, headers_read: List<Int>, loads: Int }

fn run(
  objects: [Placed],
  roots: [Int],
  heap_size: Int,
  capacity: Int,
  expects_few: Bool = true,
) -> Outcome {
  var memory = LiveWords {}
  for object in reachable(objects, roots) {
    memory.words[object.address] = u64(object.targets.size + (object.data_size << 32))
    for i, target in object.targets {
      word = if target is some(index) { objects[index].reference() } else { 0 }
      memory.words[object.address + 8 + 8 * i] = word
    }
  }

  var workspace = Workspace.new(heap_size, capacity), found = FreeList.new()
  references = roots.map(root => objects[root].reference())
  report = collect(edit memory, references, edit workspace, expects_few, edit found)
  Outcome { free: found.stretches, report, headers_read: memory.headers_read, loads: memory.loads }
}

test "a collection, worked by hand" {
  objects = [
    Placed { address: 0, targets: [2] },  // This is dead, though it refers to a survivor.
    Placed { address: 16, targets: [2, none, 3] },
    Placed { address: 48, data_size: 3 },
    Placed { address: 96, targets: [1, 3] },
  ]

  expect run(objects, [], 200, 1).free == stretches([(0, 200)])
  for (capacity, method) in [(3, Method.splitting), (2, :bitmap), (1, :bitmap)] {
    outcome = run(objects, [1, 1], 200, capacity)
    expect outcome.free == stretches([(0, 16), (64, 96), (120, 200)])
    expect outcome.report == Report { method, survivors: 3 }
  }
}

test "the work depends on the survivors, and not on the heap, which here is a petabyte" {
  size = 1 << 50
  objects = [Placed { address: size - 16, targets: [1] }, Placed { address: 1 << 40 }]
  outcome = run(objects, [0], size, 2, expects_few: false)
  expect outcome.free == stretches([(0, 1 << 40), ((1 << 40) + 8, size - 16)])
  expect outcome.headers_read == [size - 16, 1 << 40] and outcome.loads == 10
}

// Makes objects that often touch, with cycles, shared targets, and a few that are wide or large.
fn random_objects(edit rng: random.Rng, count: Int) -> List<Placed> {
  var objects = List<Placed>(), address = 0
  for _ in 0..count {
    if rng.below(4) == 0 { address += 8 * rng.below(4) }
    width = if rng.below(25) == 0 { rng.below(40) } else { rng.below(3) }
    targets =
      List.filled_by(width, _ => if rng.below(4) == 0 { none } else { some(rng.below(count)) })
    object = Placed {
      address,
      targets,
      data_size: rng.below(if rng.below(25) == 0 { 1200 } else { 12 }),
    }

    address = object.end()
    objects.push(object)
  }

  objects
}

// Takes the survivors out of a flag for each word, in order. Returns the stretches that are left,
// and the most that there ever were.
fn replay(survivors: [Placed], heap_size: Int) -> (List<Stretch>, Int) {
  var is_used = List.filled(heap_size / 8, false), count = 1, most = 1
  for object in survivors {
    (first, end) = (object.address / 8, object.end() / 8)
    is_used[first..end].fill(true)
    count += Int(is_used.get(first - 1) == false) + Int(is_used.get(end) == false) - 1
    most = max(most, count)
  }

  (unused_runs(is_used, 8), most)
}

test "any workspace gives the exact free list, and only one that fills gives way" (seed: u32) {
  var rng = random.new(seed)
  objects = random_objects(edit rng, 1 + rng.below(if seed % 4 == 0 { 600 } else { 40 }))
  roots = List.filled_by(rng.below(2 + objects.size / 8), _ => rng.below(objects.size))
  heap_size = objects[objects.size - 1].end() + 8 * rng.below(3)
  survivors = plain_order(objects, roots)
  (expected, most) = replay(survivors, heap_size)
  expect survivors.size == reachable(objects, roots).size
  expect run(objects, roots, heap_size, most, expects_few: false).headers_read
    == survivors.map(it => it.address)

  count = survivors.size
  for capacity in [1, 1 + rng.below(most), most - 1, most, most + 1, count, count + 1, 2 * count] {
    if capacity == 0 { continue }
    outcome = run(objects, roots, heap_size, capacity, expects_few: false)
    method: Method = if capacity < most { :bitmap } else { :splitting }
    expect outcome.free == expected
    expect outcome.report == Report { method, survivors: survivors.size }

    // The switch keeps its progress, and reads again just the header that it had no room for. Each
    // reference is read at most three times, apart from four loads for each object, and one at the
    // switch.
    expect outcome.headers_read.size == survivors.size + Int(method is :bitmap)
    expect outcome.loads <= survivors.sum(object => 4 + 3 * object.targets.size) + 1

    // Trying the wide tracer first changes no answer, and wastes less than a workspace of headers.
    hopeful = run(objects, roots, heap_size, capacity, expects_few: true)
    expect hopeful.free == expected and hopeful.report == outcome.report
    expect hopeful.headers_read.size < outcome.headers_read.size + capacity
  }
}

test "a packed list needs only a small workspace, whichever way it runs and its fields lie" {
  (count, step, is_next_first) = (200, each(1, -1), each(true, false))

  // Each cell refers to the next cell, and to a record beside it that has a part of its own.
  var objects = List<Placed>()
  for i in 0..count {
    next: Int? = if 0 <= i + step < count { 3 * (i + step) } else { none }
    record: Int? = 3 * i + 1
    targets = if is_next_first { [next, record] } else { [record, next] }
    objects.push(Placed { address: 48 * i, targets: targets.list() })
    objects.push(Placed { address: 48 * i + 24, targets: [3 * i + 2] })
    objects.push(Placed { address: 48 * i + 40 })
  }

  outcome = run(objects, [if step > 0 { 0 } else { 3 * (count - 1) }], 48 * count, 4)
  expect outcome.free.is_empty() and outcome.report.method == :splitting
}

test "a packed array of records with parts needs only a small workspace" {
  count = 500
  var objects = [Placed { address: 0, targets: List.filled_by(count, i => some(1 + 2 * i)) }].list()
  for i in 0..count {
    objects.push(Placed { address: objects[2 * i].end(), targets: [2 + 2 * i] })
    objects.push(Placed { address: objects[2 * i + 1].end() })
  }

  outcome = run(objects, [0], objects[2 * count].end(), 16)
  expect outcome.free.is_empty() and outcome.report.method == :splitting
}

test "a few scattered lists are followed side by side, and packed ones in turn" {
  (length, gap) = (300, each(0, 8))
  objects = List.filled_by(2 * length, i => {
    Placed { address: i * (16 + gap), targets: [if (i + 1) % length == 0 { none } else { i + 1 }] }
  })

  outcome = run(objects, [0, length], 2 * length * (16 + gap), 1000)
  order = if gap > 0 { [0, length, 1, length + 1] } else { [0, 1, 2, 3] }
  expect outcome.headers_read.last_items(2 * length)[..4] == order.map(i => objects[i].address)
  expect outcome.report == Report { method: :splitting, survivors: 2 * length }
}
