// A yield analysis that fills a heap ten times over with temporary objects, and holds what it kept
// from the last four fillings in lists, trees and arrays.

import marksplit { NoRoom, Object, ObjectHeap, Report }
import random

const filling_count = 10
const fillings_held = 4

// One object in so many is kept, in runs of neighbors. In a heap of 4 GiB, that leaves about 40,000
// survivors for `few`, and about 1,500,000 for the others.
pub table Survivors | one_in: Int | run_size: Int {
  few               | 4060        | 1
  neighbors         | 102         | 500
  many              | 98          | 1
}

// What came of one filling. The sum is of the temporary objects' addresses.
pub data Filling { address_sum: u64, report: Report, free_bytes: Int }

pub data Outcome { fillings: List<Filling>, allocating: Duration, collecting: Duration }

// Each run of kept objects goes in the next of these. A filling's root refers to one of each.
table Holder | references_needed: Int {
  list       | 1
  tree       | 2
  array      | 0
}

// An array's first reference is to the array that was filled before it.
const array_size = 512

// Links up the objects that are kept from one filling.
type Keeper { root: Object, tree: List<Object> = [], array_used: Int = array_size }

fn Keeper.keep(edit self, edit heap: ObjectHeap, object: Object, holder: Holder) {
  match holder {
    :list => @push_front(edit heap, object, holder)
    :tree => {
      if @tree.is_empty() {
        heap.set_reference(@root, Int(holder), object)
      } else {
        heap.set_reference(@tree[(@tree.size - 1) / 2], (@tree.size - 1) % 2, object)
      }

      @tree.push(object)
    }
    :array => {
      if @array_used == array_size {
        @push_front(edit heap, heap.allocate(array_size, 0), holder)
        @array_used = 1
      }

      array = heap.reference(@root, Int(holder)) else panic("an array has been added")
      heap.set_reference(array, @array_used, object)
      @array_used += 1
    }
  }
}

fn Keeper.push_front(self, edit heap: ObjectHeap, object: Object, holder: Holder) {
  heap.set_reference(object, 0, heap.reference(@root, Int(holder)))
  heap.set_reference(@root, Int(holder), object)
}

// Scales 16 random bits to a number below the limit, so that one draw can shape a whole object.
fn below(bits: u64, limit: Int) -> Int { (Int(bits & 0xffff) * limit) >> 16 }

// Makes an object of a random shape, and writes a reading to it.
inline fn make(edit heap: ObjectHeap, edit rng: random.Rng, least_references: Int) -> Object {
  bits = rng.next()
  data_size = 8 + below(bits, if below(bits >> 16, 50) == 0 { 1993 } else { 103 })
  object = heap.allocate(max(below(bits >> 32, 5), least_references), data_size)
  heap.bytes(object).store_le64(0, bits)
  object
}

// Allocates until the heap is full, and returns the sum of the temporary objects' addresses.
fn fill(edit heap: ObjectHeap, root: Object, survivors: Survivors, seed: Int) -> u64 {
  mean_gap = (survivors.one_in - 1) * survivors.run_size
  var rng = random.new(seed), keeper = Keeper { root }, address_sum = u64(0)
  loop {
    for holder in Holder.all {
      for _ in 0..rng.between(1, 2 * mean_gap - 1) {
        temporary = make(edit heap, edit rng, 0) catch NoRoom(_) { return address_sum }
        address_sum = address_sum +% u64(temporary.address)
      }

      for _ in 0..survivors.run_size {
        kept = make(edit heap, edit rng, holder.references_needed) catch NoRoom(_) {
          return address_sum
        }

        keeper.keep(edit heap, kept, holder) catch NoRoom(_) { return address_sum }
      }
    }
  }
}

pub fn analyze(edit heap: ObjectHeap, survivors: Survivors) -> Outcome {
  var outcome = Outcome { fillings: [], allocating: 0s, collecting: 0s }, roots = List<Object>()
  for number in 0..filling_count {
    started = Clock.monotonic()
    root = heap.allocate(Holder.all.size, 0)
    address_sum = fill(edit heap, root, survivors, number)
    roots.push(root)
    if roots.size > fillings_held { roots.remove(0) }

    filled = Clock.monotonic()
    report = heap.collect(edit roots)
    outcome.collecting += Clock.monotonic() - filled
    outcome.allocating += filled - started
    outcome.fillings.push(Filling { address_sum, report, free_bytes: heap.free_bytes() })
  }

  outcome
}

fn parse_survivors() -> Survivors? {
  [arg] = Env.args() else return none
  Survivors.from_name(try arg.utf8())
}

// Prints the answers, which no tuning should change, and logs the times.
fn main() -> u8 {
  survivors = parse_survivors() else {
    Log.line("say which survivors to keep: few, neighbors or many")
    return 2
  }

  var heap = ObjectHeap.new(4 << 30)
  outcome = analyze(edit heap, survivors)
  for filling in outcome.fillings { Console.print("{filling}") }
  Log.line("allocating took {outcome.allocating}, and collecting {outcome.collecting}")
  0
}
