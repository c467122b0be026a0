// A stretch of the heap's bytes.

// Every object starts and ends on a multiple of this many bytes.
pub const word_size = 8

// The bytes from start up to end, which is left out.
pub data Stretch { start: Size, end: Size } where start <= end

pub const no_bytes = Stretch { start: 0, end: 0 }

pub fn Stretch.size(self) -> Size {
  claim @start + result == @end

  @end - @start
}

pub fn Stretch.has(self, address: Int) -> Bool { @start <= address < @end }
