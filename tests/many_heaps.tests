// Runs random programs on several heaps at once, with a plain model of where each Object is from.

import marksplit { NoRoom, Object, ObjectHeap }

// With so few heaps and shapes, Objects often match in all but their heap.
type Place = Int where 0 <= it < 3
type Words = Int where 0 <= it < 3

type Step =
  | allocate(Place, Words)
  | follow(Place)
  | collect(Place, Bool)
  | replace(Place, Words)
  | swap(Place, Place)

type Steps = List<Step> where it.size <= 40

// The model numbers the heaps as they're made, and counts each one's collections.
data Era { heap_number: Int, collections: Int = 0 }

type Tracked { heap: ObjectHeap, era: Era }

data Held { object: Object, era: Era }

// It holds every Object that any heap has ever given out.
type Program { heaps: List<Tracked> = [], heaps_made: Int = 0, held: List<Held> = [] }

fn Program.new_heap(edit self, size: Int) -> Tracked {
  @heaps_made += 1
  Tracked { heap: ObjectHeap.new(size), era: Era { heap_number: @heaps_made } }
}

fn Program.current_objects(self, place: Place) -> List<Object> {
  @held.filter(held => held.era == @heaps[place].era).map(held => held.object)
}

fn Program.hold(edit self, place: Place, objects: [Object]) {
  for object in objects { @held.push(Held { object, era: @heaps[place].era }) }
}

fn Program.run(edit self, step: Step) {
  match step {
    :allocate(place, words) => {
      object = @heaps[place].heap.allocate(1, 8 * words) catch NoRoom(_) { return }
      @heaps[place].heap.set_reference(object, 0, @current_objects(place).last() else object)
      @hold(place, [object])
    }
    :follow(place) => {
      source = @current_objects(place).last() else return
      @hold(place, [@heaps[place].heap.reference(source, 0) else panic("each has a target")])
    }
    :collect(place, keeps_one) => {
      var roots = @current_objects(place).last_items(Int(keeps_one)).list()
      _ = @heaps[place].heap.collect(edit roots)
      @heaps[place].era.collections += 1
      @hold(place, roots)
    }
    :replace(place, words) => @heaps[place] = @new_heap(64 << words)
    :swap(one, other) => @heaps.swap(one, other)
  }
}

test "an Object is usable in just the heap that gave it, until that collects" (steps: Steps) {
  var program = Program {}
  for _ in 0..3 { program.heaps.push(program.new_heap(64)) }
  for step in steps {
    program.run(step)
    for tracked in program.heaps {
      expect tracked.heap.collections == tracked.era.collections
      for held in program.held {
        expect tracked.heap.is_usable(held.object) == (held.era == tracked.era)
      }
    }
  }

  for one in program.held {
    for other in program.held {
      is_same = one.era == other.era and one.object.address == other.object.address
      expect (one.object == other.object) == is_same
    }
  }
}
