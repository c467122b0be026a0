// The free stretches between collections, which are handed out by next fit.

import ./stretch { Stretch }

pub type FreeList {
  // These are in order of address. One that's used up stays in the list, empty.
  stretches: List<Stretch> = [],
  // The stretch that was last borrowed from. Using it again makes new objects neighbors.
  cursor: Size = 0,
  pub readonly bytes: Size = 0,
}
  claim @bytes == @stretches.sum(stretch => stretch.end - stretch.start)

pub fn FreeList.new() -> FreeList { FreeList {} }

pub fn FreeList.clear(edit self) {
  @stretches.clear()
  @cursor = 0
  @bytes = 0
}

// Adds a stretch that's above all the others.
pub fn FreeList.push(edit self, stretch: Stretch) {
  @stretches.push(stretch)
  @bytes += stretch.size()
}

// Returns the stretches as they'd be if some bytes were given back.
pub fn FreeList.list(self, unused: Size) -> List<Stretch> {
  var free = copy self
  free.give_back(unused)
  (take free.stretches).into_filtered(stretch => stretch.size() > 0)
}

// Takes `size` bytes from the start of the next stretch that has so many, and up to `extra` more.
pub fn FreeList.borrow(edit self, size: Size, extra: Size) -> Stretch? {
  spec before = old @stretches

  // It refuses only if no stretch is large enough, and then nothing changes.
  claim (result is none) == before.all(stretch => stretch.size() < size)
  claim if result is none { identical(self, old self) }

  // The bytes were free and no longer are, and all the other free bytes still are.
  claim if result is some(taken) {
    @stretches.size == before.size
      and @cursor < before.size
      and before[@cursor].start == taken.start
      and taken.start + size <= taken.end <= before[@cursor].end
      and @stretches[@cursor].start == taken.end
      and @stretches[@cursor].end == before[@cursor].end
      and every i in 0..before.size { i == @cursor or @stretches[i] == before[i] }
  }

  @cursor = try @next_fit(size)
  stretch = @stretches[@cursor]
  taken = Stretch { start: stretch.start, end: min(stretch.end, stretch.start + size + extra) }
  @stretches[@cursor] = Stretch { start: taken.end, end: stretch.end }
  @bytes -= taken.size()
  taken
}

// Puts back the last few of the bytes that were just borrowed.
pub fn FreeList.give_back(edit self, count: Size) {
  spec before = old @stretches

  // Just those bytes become free.
  claim @cursor == old @cursor and @stretches.size == before.size
  claim every i in 0..before.size {
    @stretches[i].end == before[i].end
      and @stretches[i].start == before[i].start - (if i == @cursor { count } else { 0 })
  }

  if count == 0 { return }
  stretch = @stretches[@cursor]
  @stretches[@cursor] = Stretch { start: stretch.start - count, end: stretch.end }
  @bytes += count
}

// Looks above the cursor for a stretch that's large enough, and then from the bottom of the heap.
fn FreeList.next_fit(self, size: Size) -> Size? {
  for i in @cursor..@stretches.size {
    if @stretches[i].size() >= size { return i }
  }

  @stretches.find_where(stretch => stretch.size() >= size)
}
