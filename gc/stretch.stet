// A stretch of the heap's bytes.

// Every object starts and ends on a multiple of this many bytes.
pub const word_size = 8

// The bytes from start up to end, which is left out.
pub data Stretch { start: Size, end: Size } where start <= end

pub const no_bytes = Stretch { start: 0, end: 0 }

pub fn Stretch.size(self) -> Size {
  claim @start + result == @end

  @end - @start
}

pub fn Stretch.has(self, address: Int) -> Bool { @start <= address < @end }

pub spec fn covers(stretches: [Stretch], address: Int) -> Bool {
  any i in 0..stretches.size { stretches[i].start <= address < stretches[i].end }
}

// They're in order of address, and no two touch.
pub spec fn are_apart(stretches: [Stretch]) -> Bool {
  every j in 0..stretches.size {
    every i in 0..j { stretches[i].end < stretches[j].start }
  }
}
