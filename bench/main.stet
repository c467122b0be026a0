// Times collections of a heap that has been filled to the top. Its argument is the heap's size in
// MiB. A workspace of one stretch switches at once, so that column times a plain bitmap and sweep.
// A second table times making room and compacting.

import marksplit { Method, Object, ObjectHeap, default_workspace }
import random

// Each object has two references, and takes 64 bytes.
const data_size = 40
const object_size = 64

type Links = list | random_tree

// The survivors come in evenly spaced runs of neighbors.
data Workload { name: Text, runs: Int, run_size: Int, links: Links }

// Fills the heap, and returns the root.
fn fill(edit heap: ObjectHeap, workload: Workload) -> Object {
  count = heap.free_bytes() / object_size
  period = count / workload.runs
  var kept = List<Object>()
  for i in 0..count {
    object = heap.allocate(2, data_size)
    if i % period < workload.run_size and i / period < workload.runs { kept.push(object) }
  }

  match workload.links {
    :list => for i in 1..kept.size { heap.set_reference(kept[i - 1], 0, kept[i]) }
    :random_tree => {
      var rng = random.new(1)
      rng.shuffle(edit kept)
      for i in 1..kept.size { heap.set_reference(kept[(i - 1) / 2], (i - 1) % 2, kept[i]) }
    }
  }

  kept[0]
}

// Makes a call so many times, and returns the shortest time that it took.
fn best_of(count: Int, call: fn()) -> Duration {
  times = List.filled_by(count, _ => {
    start = Clock.monotonic()
    call()
    Clock.monotonic() - start
  })

  times.min() else panic("there was at least one call")
}

// Returns the time to collect, and how the collection finished.
fn time_collecting(workload: Workload, heap_size: Int, workspace: Int) -> (Duration, Method) {
  var heap = ObjectHeap.new(heap_size, workspace)
  var roots = [fill(edit heap, workload)], method = Method.splitting
  time = best_of(5, () => { method = heap.collect(edit roots).method })
  (time, method)
}

// Returns the times to make room when nothing has to move, to make room for one word more than the
// largest stretch, and to compact. The last two change the heap, so they're each timed once.
fn time_moving(workload: Workload, heap_size: Int) -> [Duration; 3] {
  var heap = ObjectHeap.new(heap_size)
  var roots = [fill(edit heap, workload)]
  in_place = best_of(5, () => { _ = heap.make_room(edit roots, 8) })
  largest = heap.free_list().map(stretch => stretch.size()).max() else panic("most of it is free")
  joining = best_of(1, () => { _ = heap.make_room(edit roots, largest + 8) })
  compacting = best_of(1, () => { _ = heap.compact(edit roots) })
  [in_place, joining, compacting]
}

fn in_ms(duration: Duration) -> Text { "{(duration.float_seconds() * 1000.0).to_fixed(3)} ms" }

fn print_row(name: Str, cells: [Text], note: Str = "") {
  Console.print(name.pad_end(32) + cells.map(cell => cell.pad_start(12)).join("") + note)
}

fn parse_size() -> Int? {
  [arg] = Env.args() else return none
  mib = try arg.to_int()
  if 256 <= mib <= 1 << 36 { mib } else { none }
}

fn main() -> u8 {
  mib = parse_size() else {
    Log.line("give the heap's size in MiB, from 256 up, such as 4096")
    return 2
  }

  workloads = [
    Workload { name: "1,000 scattered, in a list", runs: 1000, run_size: 1, links: :list },
    Workload { name: "50,000 scattered, in a list", runs: 50_000, run_size: 1, links: :list },
    Workload {
      name: "50,000 scattered, at random",
      runs: 50_000,
      run_size: 1,
      links: :random_tree,
    },
    Workload { name: "1,000,000 neighbors, in a list", runs: 10, run_size: 100_000, links: :list },
    Workload {
      name: "1,000,000 scattered, at random",
      runs: 1_000_000,
      run_size: 1,
      links: :random_tree,
    },
  ]

  print_row("survivors", ["bitmap only", "mark-split"])
  for workload in workloads {
    (swept, _) = time_collecting(workload, mib << 20, 1)
    (split, method) = time_collecting(workload, mib << 20, default_workspace)
    print_row(workload.name, [in_ms(swept), in_ms(split)], "  by {method}")
  }

  Console.print("")
  print_row("survivors", ["no move", "make room", "compact"])
  for workload in workloads {
    print_row(workload.name, time_moving(workload, mib << 20).map(duration => in_ms(duration)))
  }

  0
}
