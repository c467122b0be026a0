// Finds a free stretch that's large enough, without looking again at runs of those that aren't.
//
// A search halves the list, and remembers the largest stretch in each part where it found nothing.
// Allocating only shrinks stretches, so that stays an upper limit, and needn't be updated. A limit
// that has become too high is lowered by the first search that it misleads. If trimming makes a
// stretch grow, the limits on it have to be forgotten.

import ./stretch { Stretch }

// A part of up to this many stretches isn't halved again.
const leaf_size = 64

// None of the stretches from start up to end is larger than this.
data Limit { start: Size, end: Size, largest: Size }

const no_limit = Limit { start: 0, end: 0, largest: 0 }

// Part 1 is the whole list, and the halves of part n are 2n and 2n + 1.
pub type SizeIndex { limits: List<Limit> = [] }

// All that it remembers is true of these stretches.
pub spec fn SizeIndex.describes(self, stretches: [Stretch]) -> Bool {
  @describes_all_but(stretches, -1)
}

// The same, except that one of them may have any size.
pub spec fn SizeIndex.describes_all_but(self, stretches: [Stretch], grown: Int) -> Bool {
  every part, limit in @limits {
    limit.end <= stretches.size
      and (limit == no_limit or is_part(part, stretches.size, limit.start, limit.end))
      and every i in limit.start..limit.end { i == grown or stretches[i].size() <= limit.largest }
  }
}

pub fn SizeIndex.new() -> SizeIndex { SizeIndex {} }

pub fn SizeIndex.clear(edit self) { @limits.clear() }

// Returns the first stretch at or after `from` that has at least `size` bytes.
pub fn SizeIndex.find(edit self, stretches: [Stretch], from: Size, size: Size) -> Size? {
  proved require @describes(stretches)
  claim @describes(stretches) and is_first_fit(result, stretches, from, stretches.size, size)

  // There's usually one close by, which is quicker to look for than to look up.
  near = min(from + leaf_size, stretches.size)
  scan(stretches, from, near, size) else @search(stretches, 1, 0, stretches.size, near, size)
}

// Drops the limit on each part that has a stretch that's grown.
pub fn SizeIndex.forget(edit self, stretches: [Stretch], grown: Size) {
  proved require grown < stretches.size and @describes_all_but(stretches, grown)
  claim @describes(stretches)

  var part: Size = 1, start: Size = 0, end = stretches.size
  while part < @limits.size {
    invariant is_part(part, stretches.size, start, end) and start <= grown < end
    invariant every earlier, limit in @limits {
      earlier >= part or not limit.start <= grown < limit.end
    }

    // No part between this one and its halves has that stretch.
    prove every later in part + 1..2 * part + 2 {
      if span(later, stretches.size).has(grown) { later / 2 == part }
    } by {
      if span(later, stretches.size).has(grown) { parts_nest(part, later, stretches.size, grown) }
    }

    @limits[part] = no_limit
    middle = (start + end) / 2
    if grown < middle {
      (part, end) = (2 * part, middle)
    } else {
      (part, start) = (2 * part + 1, middle)
    }
  }
}

// Looks in one part, which has the stretches from start up to end, but at none before `from`.
fn SizeIndex.search(
  edit self,
  stretches: [Stretch],
  part: Size,
  start: Size,
  end: Size,
  from: Size,
  size: Size,
) -> Size? {
  proved require @describes(stretches) and start <= end <= stretches.size
  proved require is_part(part, stretches.size, start, end)
  decreases end - start
  claim @describes(stretches) and is_first_fit(result, stretches, max(start, from), end, size)

  if end <= from or @largest(part, start, end) < size { return none }

  var largest: Size = 0
  if end - start <= leaf_size {
    if scan(stretches, max(start, from), end, size) is some(found) { return found }
    for i in start..end { largest = max(largest, stretches[i].size()) }
  } else {
    middle = (start + end) / 2
    if @search(stretches, 2 * part, start, middle, from, size) is some(found) { return found }
    if @search(stretches, 2 * part + 1, middle, end, from, size) is some(found) { return found }
    largest = max(@largest(2 * part, start, middle), @largest(2 * part + 1, middle, end))
  }

  @limits.grow_to(part + 1, no_limit)
  @limits[part] = Limit { start, end, largest }
  none
}

// Returns a size that no stretch in a part exceeds. If no search has set a limit there, that's the
// largest Size, so the part is never skipped.
fn SizeIndex.largest(self, part: Size, start: Size, end: Size) -> Size {
  is_known = part < @limits.size and @limits[part].start == start and @limits[part].end == end
  if is_known { @limits[part].largest } else { Size.largest() }
}

fn scan(stretches: [Stretch], start: Size, end: Size, size: Size) -> Size? {
  proved require end <= stretches.size
  claim is_first_fit(result, stretches, start, end, size)

  for i in start..end {
    if stretches[i].size() >= size { return i }
  }

  none
}

// It's the first stretch from start up to end that has `size` bytes, or none if there isn't one.
pub spec fn is_first_fit(
  found: Size?,
  stretches: [Stretch],
  start: Int,
  end: Int,
  size: Int,
) -> Bool {
  require 0 <= start, end <= stretches.size

  (if found is some(i) { start <= i < end and stretches[i].size() >= size } else { true })
    and every i in start..(found else end) { stretches[i].size() < size }
}

spec data Span { start: Int, end: Int }

spec fn Span.has(self, i: Int) -> Bool { @start <= i < @end }

// Returns which of `count` stretches are in a part.
spec fn span(part: Int, count: Int) -> Span {
  decreases part
  claim if count >= 0 { 0 <= result.start <= result.end <= count }

  if part <= 1 { return Span { start: 0, end: count } }
  Span { start, end } = span(part / 2, count)
  middle = (start + end) / 2
  if part % 2 == 0 { Span { start, end: middle } } else { Span { start: middle, end } }
}

spec fn is_part(part: Int, count: Int, start: Int, end: Int) -> Bool {
  part >= 1 and span(part, count) == Span { start, end }
}

// If two parts have the same stretch, the later one comes no sooner than the other's halves.
proof fn parts_nest(part: Int, later: Int, count: Int, i: Int) {
  require 1 <= part < later, count >= 0, span(part, count).has(i), span(later, count).has(i)
  decreases part
  claim later / 2 >= part

  prove span(later / 2, count).has(i)

  if part > 1 {
    prove span(part / 2, count).has(i) and part / 2 != later / 2
    parts_nest(part / 2, later / 2, count, i)
  }
}
