// The free stretches between collections, which are handed out by next fit.

import ./size_index { SizeIndex }
import ./stretch { Stretch, are_apart }

// How large the index allows the cursor's stretch to be. A search that finds nothing sees it
// without the bytes that were lent, so giving some back after that leaves the index out of date.
type Allowance = with_lent | without_lent | outgrown

pub type FreeList {
  // These are in order of address. One that's used up stays in the list, empty.
  pub readonly stretches: List<Stretch> = [],
  // The stretch that was last borrowed from. Using it again makes new objects neighbors.
  pub readonly cursor: Size = 0,
  pub readonly bytes: Size = 0,
  // How many bytes just below that stretch were last borrowed, and haven't been given back.
  pub readonly lent: Size = 0,
  index: SizeIndex = SizeIndex.new(),
  allowance: Allowance = :with_lent,
}
  claim @bytes == @stretches.sum(stretch => stretch.end - stretch.start)
  claim @lent == 0 or (@cursor < @stretches.size and @lent <= @stretches[@cursor].start)

  // No two stretches touch, even if all that was lent is given back.
  claim every j in 0..@stretches.size {
    every i in 0..j {
      @stretches[i].end < @stretches[j].start - (if j == @cursor { @lent } else { 0 })
    }
  }

  // The index is right about every other stretch, and about the cursor's as far as it allows.
  claim match @allowance {
    :with_lent => @index.describes(extended_down(@stretches, @cursor, @lent))
    :without_lent => @index.describes(@stretches)
    :outgrown => @cursor < @stretches.size and @index.describes_all_but(@stretches, @cursor)
  }

// Returns the stretches as they'd be if some bytes were given back.
pub spec fn FreeList.with_unused(self, count: Int) -> [Stretch] {
  require 0 <= count <= @lent
  claim are_apart(result) and result.size == @stretches.size
  claim every i in 0..result.size {
    result[i].end == @stretches[i].end
      and result[i].start == @stretches[i].start - (if i == @cursor { count } else { 0 })
  }

  extended_down(@stretches, @cursor, count)
}

spec fn extended_down(stretches: [Stretch], at: Size, count: Size) -> [Stretch] {
  require count == 0 or (at < stretches.size and count <= stretches[at].start)

  if count == 0 { return stretches }
  stretch = stretches[at]
  stretches.with_item_at(at, Stretch { start: stretch.start - count, end: stretch.end })
}

pub fn FreeList.new() -> FreeList { FreeList {} }

pub fn FreeList.clear(edit self) {
  claim @stretches.size == 0 and @lent == 0

  @stretches.clear()
  @index = SizeIndex.new()
  @cursor = 0
  @bytes = 0
  @lent = 0
  @allowance = :with_lent
}

// Adds a stretch that's above all the others.
pub fn FreeList.push(edit self, stretch: Stretch) {
  proved require @stretches.size == 0 or @stretches[@stretches.size - 1].end < stretch.start
  claim @stretches == old @stretches + [stretch] and @lent == old @lent

  @index.clear()  // A longer list has other halves.
  @stretches.push(stretch)
  @bytes += stretch.size()
}

pub fn FreeList.list(self, unused: Size) -> List<Stretch> {
  proved require unused <= @lent
  claim result == @with_unused(unused).filter(stretch => stretch.start < stretch.end)

  var free = copy self
  free.give_back(unused)
  (take free.stretches).into_filtered(stretch => stretch.size() > 0)
}

// Takes `size` bytes from the start of the next stretch that has so many, and up to `extra` more.
// What was borrowed before can't be given back after this, unless it refuses.
pub fn FreeList.borrow(edit self, size: Size, extra: Size) -> Stretch? {
  spec before = old @stretches

  // It refuses only if no stretch is large enough, and then it takes nothing.
  claim (result is none) == before.all(stretch => stretch.size() < size)
  claim if result is none {
    @stretches == before and @cursor == old @cursor and @lent == old @lent
  }

  // The bytes were free and no longer are, and all the other free bytes still are.
  claim if result is some(taken) {
    @stretches.size == before.size
      and @cursor < before.size
      and @lent == taken.size()
      and before[@cursor].start == taken.start
      and taken.start + size <= taken.end <= before[@cursor].end
      and @stretches[@cursor].start == taken.end
      and @stretches[@cursor].end == before[@cursor].end
      and every i in 0..before.size { i == @cursor or @stretches[i] == before[i] }
  }

  // It passes over only stretches that are too small, going up from the cursor and then around.
  claim if result is not none {
    every i in 0..before.size {
      if is_passed(i, old @cursor, @cursor) { before[i].size() < size }
    }
  }

  if @allowance is :outgrown { @index.forget(@stretches, @cursor) }
  @allowance = :without_lent
  @cursor = try (@index.find(@stretches, @cursor, size) else @index.find(@stretches, 0, size))
  stretch = @stretches[@cursor]
  taken = Stretch { start: stretch.start, end: min(stretch.end, stretch.start + size + extra) }
  @stretches[@cursor] = Stretch { start: taken.end, end: stretch.end }
  @bytes -= taken.size()
  @lent = taken.size()
  @allowance = :with_lent
  taken
}

// Puts back the last few of the bytes that were last borrowed.
pub fn FreeList.give_back(edit self, count: Size) {
  proved require count <= @lent

  // Just those bytes become free.
  claim @stretches == (old self).with_unused(count)
  claim @cursor == old @cursor and @lent == old @lent - count

  if count == 0 { return }
  stretch = @stretches[@cursor]
  @stretches[@cursor] = Stretch { start: stretch.start - count, end: stretch.end }
  @bytes += count
  @lent -= count
  if @allowance is :without_lent { @allowance = :outgrown }
}

spec fn is_passed(stretch: Int, from: Int, to: Int) -> Bool {
  if from <= to { from <= stretch < to } else { stretch >= from or stretch < to }
}
