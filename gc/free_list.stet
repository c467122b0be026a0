// The free stretches between collections, and the next-fit allocator that hands them out.

import ./stretch { Stretch }

pub type FreeList {
  // These are in order of address. One that's used up stays in the list, empty.
  stretches: List<Stretch> = [],
  // The stretch that the last object came from. Using it again makes new objects neighbors.
  cursor: Size = 0,
  pub readonly bytes: Size = 0,
}
  claim @bytes == @stretches.sum(stretch => stretch.end - stretch.start)

pub fn FreeList.new() -> FreeList { FreeList {} }

pub fn FreeList.clear(edit self) {
  @stretches.clear()
  @cursor = 0
  @bytes = 0
}

// Adds a stretch that's above all the others.
pub fn FreeList.push(edit self, stretch: Stretch) {
  @stretches.push(stretch)
  @bytes += stretch.size()
}

pub fn FreeList.list(self) -> List<Stretch> { @stretches.filter(stretch => stretch.size() > 0) }

// Takes some bytes from the start of a stretch, and returns their address.
pub fn FreeList.allocate(edit self, size: Size) -> Size? {
  spec before = old @stretches

  // It refuses only if no stretch is large enough, and then nothing changes.
  claim (result is none) == before.all(stretch => stretch.size() < size)
  claim if result is none { identical(self, old self) }

  // The bytes were free and no longer are, and all the other free bytes still are.
  claim if result is some(address) {
    @stretches.size == before.size
      and @cursor < before.size
      and before[@cursor].start == address
      and address + size <= before[@cursor].end
      and @stretches[@cursor].start == address + size
      and @stretches[@cursor].end == before[@cursor].end
      and every i in 0..before.size { i == @cursor or @stretches[i] == before[i] }
  }

  if not (@stretches.get(@cursor) is some(current) and current.size() >= size) {
    @cursor = try @next_fit(size)
  }

  stretch = @stretches[@cursor]
  @stretches[@cursor] = Stretch { start: stretch.start + size, end: stretch.end }
  @bytes -= size
  stretch.start
}

// Looks above the cursor for a stretch that's large enough, and then from the bottom of the heap.
fn FreeList.next_fit(self, size: Size) -> Size? {
  for i in @cursor..@stretches.size {
    if @stretches[i].size() >= size { return i }
  }

  @stretches.find_where(stretch => stretch.size() >= size)
}
