// Sets of the heap's bytes. Only claims use them, to say which bytes are free.

import ./stretch { Stretch, are_apart, covers, word_size }

pub spec type ByteSet { addresses: SpecSet<Int> }

pub spec fn ByteSet.has(self, address: Int) -> Bool { @addresses.has(address) }

pub spec fn ByteSet.empty() -> ByteSet {
  opaque

  claim every at: Int { not result.has(at) }

  ByteSet { addresses: SpecSet<Int>() }
}

// Returns the bytes below a limit that pass a test.
pub spec fn ByteSet.below(limit: Int, is_in: fn(Int) -> Bool) -> ByteSet {
  opaque

  decreases limit
  claim every at: Int { result.has(at) == (0 <= at < limit and is_in(at)) }

  if limit <= 0 { return ByteSet.empty() }
  lower = ByteSet.below(limit - 1, is_in)
  if limit - 1 > Int.max_value() or not is_in(limit - 1) { return lower }
  ByteSet { addresses: lower.addresses.with_key(limit - 1) }
}

pub spec fn ByteSet.plus(self, stretch: Stretch) -> ByteSet {
  opaque

  claim every at: Int {
    result.has(at) == (@has(at) or stretch.start <= at < stretch.end)
  }

  ByteSet {
    addresses: @addresses.union(ByteSet.below(stretch.end, at => at >= stretch.start).addresses),
  }
}

pub spec fn ByteSet.minus(self, stretch: Stretch) -> ByteSet {
  opaque

  claim every at: Int {
    result.has(at) == (@has(at) and not stretch.start <= at < stretch.end)
  }

  ByteSet { addresses: @addresses.filter(at => not stretch.start <= at < stretch.end) }
}

pub spec fn ByteSet.has_none(self, start: Int, end: Int) -> Bool {
  every at in start..end { not @has(at) }
}

pub spec fn ByteSet.has_whole_words(self) -> Bool {
  every at: Size { @has(at) == @has(at - at % word_size) }
}

// It has all the bytes from start up to end, and neither of the two beside them.
pub spec fn ByteSet.has_run(self, start: Int, end: Int) -> Bool {
  start < end and not @has(start - 1) and not @has(end) and every at in start..end { @has(at) }
}

// The stretches cover exactly those of its bytes that are below a limit. None is empty, and no two
// touch.
pub spec fn ByteSet.is_listed_below(self, stretches: [Stretch], limit: Int) -> Bool {
  are_apart(stretches)
    and (every stretch in stretches {
      @has_run(stretch.start, stretch.end) and stretch.end <= limit
    })
    and every at: Int { covers(stretches, at) == (@has(at) and at < limit) }
}

spec fn ByteSet.starts_run(self, at: Int) -> Bool { @has(at) and not @has(at - 1) }

// Returns how many of its longest runs start below a limit.
pub spec fn ByteSet.run_count(self, limit: Int) -> Int {
  opaque

  decreases limit
  claim result >= 0

  if limit <= 0 { 0 } else { @run_count(limit - 1) + Int(@starts_run(limit - 1)) }
}

pub proof fn runs_in_whole(bytes: ByteSet, limit: Int) {
  decreases limit
  claim if bytes.has_none(0, limit) { bytes.run_count(limit) == 0 }
  claim if not bytes.has(-1) and (every at in 0..limit { bytes.has(at) }) {
    bytes.run_count(limit) == Int(limit > 0)
  }

  if limit > 0 { runs_in_whole(bytes, limit - 1) }
}

// Taking bytes out of a run can end it at their start, and begin another at their end.
pub proof fn carving_changes_runs(before: ByteSet, after: ByteSet, taken: Stretch, limit: Int) {
  require taken.start < taken.end, every at in taken.start..taken.end { before.has(at) }
  require every at: Int { after.has(at) == (before.has(at) and not taken.has(at)) }
  decreases limit
  claim after.run_count(limit)
    == before.run_count(limit)
      - Int(taken.start < limit and not before.has(taken.start - 1))
      + Int(taken.end < limit and before.has(taken.end))

  if limit > 0 { carving_changes_runs(before, after, taken, limit - 1) }
}

// Returns how many of the bytes from start up to end it has.
pub spec fn ByteSet.count(self, start: Int, end: Int) -> Int {
  opaque

  decreases end - start
  claim 0 <= result <= max(end - start, 0)

  if end <= start { 0 } else { @count(start, end - 1) + Int(@has(end - 1)) }
}

pub proof fn counts_add(bytes: ByteSet, start: Int, middle: Int, end: Int) {
  require start <= middle <= end
  decreases end - middle
  claim bytes.count(start, end) == bytes.count(start, middle) + bytes.count(middle, end)

  if middle < end { counts_add(bytes, start, middle, end - 1) }
}

pub proof fn count_of_alike(bytes: ByteSet, start: Int, end: Int) {
  require start <= end
  decreases end - start
  claim if bytes.has_none(start, end) { bytes.count(start, end) == 0 }
  claim if every at in start..end { bytes.has(at) } { bytes.count(start, end) == end - start }

  if start < end { count_of_alike(bytes, start, end - 1) }
}

pub proof fn count_of_words(bytes: ByteSet, start: Size, end: Size) {
  require bytes.has_whole_words(), start % word_size == 0, start <= end
  decreases end
  claim bytes.count(start, end) % word_size == if bytes.has(end) { end % word_size } else { 0 }

  if start < end { count_of_words(bytes, start, end - 1) }
}

// The stretches cover exactly its bytes, in order of address. None is empty, and no two touch.
pub spec fn ByteSet.is_listed_by(self, stretches: [Stretch]) -> Bool {
  are_apart(stretches)
    and (every stretch in stretches { stretch.start < stretch.end })
    and every at: Int { covers(stretches, at) == @has(at) }
}

// A set can be listed in only one way.
pub proof fn list_is_unique(bytes: ByteSet, a: [Stretch], b: [Stretch]) {
  require bytes.is_listed_by(a), bytes.is_listed_by(b)
  decreases a.size
  claim a == b

  if a.size > 0 { prove covers(a, a[a.size - 1].end - 1) }
  if b.size > 0 { prove covers(b, b[b.size - 1].end - 1) }
  if a.size > 0 and b.size > 0 {
    spec (last, other) = (a[a.size - 1], b[b.size - 1])
    prove not covers(a, last.start - 1) and not covers(b, other.start - 1)
    list_is_unique(bytes.minus(last), a[..a.size - 1], b[..b.size - 1])
  }
}
