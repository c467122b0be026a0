// A node of the workspace's B+ tree. A leaf maps each stretch's start to its end, and a branch maps
// the lowest address under each child to that child, so both are searched and split in the same
// way.

import ./stretch { Stretch }

pub const fanout = 16

// This is above every address, so a search can compare all the keys and ignore the count.
const unused_key = Int.max_value()

pub type Count = Int where 0 <= it <= fanout

pub type Node {
  pub readonly keys: [Int; fanout],
  pub readonly values: [Size; fanout],
  pub readonly count: Count,
  // The addresses that a search brings here. No stretch crosses its edges, and since a stretch only
  // ever shrinks or splits, carving never has to move them.
  pub readonly range: Stretch,
  // How far it is above the leaves.
  pub readonly level: ProofOnly<Int>,
}
  claim every i in 0..fanout {
    if i < @count { @range.has(@keys[i]) } else { @keys[i] == unused_key }
  }

  claim every j in 0..@count {
    every i in 0..j { @keys[i] < @keys[j] }
  }

pub fn Node.new(range: Stretch, level: ProofOnly<Int>) -> Node {
  Node { keys: [unused_key; fanout], values: [0; fanout], count: 0, range, level }
}

// Says that a slot has the same key and value as one of another node's.
pub spec fn Node.has_entry(self, slot: Int, other: Node, other_slot: Int) -> Bool {
  require 0 <= slot < fanout, 0 <= other_slot < fanout

  @keys[slot] == other.keys[other_slot] and @values[slot] == other.values[other_slot]
}

pub fn Node.is_full(self) -> Bool { @count == fanout }

// Returns how many keys are at or below an address.
pub fn Node.rank(self, address: Size) -> Int {
  claim 0 <= result <= @count
  claim every i in 0..@count { (@keys[i] <= address) == (i < result) }

  var rank = 0
  for key in @keys { rank += Int(key <= address) }
  rank
}

// In a leaf, returns the stretch that a slot holds.
pub fn Node.stretch(self, slot: Int) -> Stretch {
  Stretch { start: @keys[slot], end: @values[slot] }
}

pub fn Node.insert(edit self, slot: Int, key: Size, value: Size) {
  require 0 <= slot <= @count < fanout
  proved require @range.has(key)
  proved require slot == 0 or @keys[slot - 1] < key
  proved require slot == @count or key < @keys[slot]

  spec before = old self
  claim @count == before.count + 1 and @range == before.range and @level == before.level
  claim @keys[slot] == key and @values[slot] == value
  claim every i in 0..slot { @has_entry(i, before, i) }
  claim every i in slot..before.count { @has_entry(i + 1, before, i) }
  claim every i in slot + 1..@count { @has_entry(i, before, i - 1) }

  // Choosing each entry takes a few vector instructions, and no branch that depends on the slot.
  var keys = @keys, values = @values
  for i in 1..fanout {
    keys[i] = if i > slot { @keys[i - 1] } else { @keys[i] }
    values[i] = if i > slot { @values[i - 1] } else { @values[i] }
  }

  (@keys, @values) = (keys, values)

  @keys[slot] = key
  @values[slot] = value
  @count += 1
}

pub fn Node.replace(edit self, slot: Int, key: Size, value: Size) {
  proved require 0 <= slot < @count and @range.has(key)
  proved require slot == 0 or @keys[slot - 1] < key
  proved require slot + 1 == @count or key < @keys[slot + 1]

  spec before = old self
  claim @count == before.count and @range == before.range and @level == before.level
  claim @keys[slot] == key and @values[slot] == value
  claim every i in 0..@count { i == slot or @has_entry(i, before, i) }

  @keys[slot] = key
  @values[slot] = value
}

pub fn Node.remove(edit self, slot: Int) {
  require 0 <= slot < @count

  spec before = old self
  claim @count == before.count - 1 and @range == before.range and @level == before.level
  claim every i in 0..slot { @has_entry(i, before, i) }
  claim every i in slot..@count { @has_entry(i, before, i + 1) }
  claim every i in slot + 1..before.count { @has_entry(i - 1, before, i) }

  @count -= 1
  for i in slot..@count {
    @keys[i] = @keys[i + 1]
    @values[i] = @values[i + 1]
  }

  @keys[@count] = unused_key
}

// Moves the upper half of a full node's entries to a new node, and returns that.
pub fn Node.split_off(edit self) -> Node {
  require @count == fanout

  spec before = old self
  claim @count == fanout / 2 and result.count == fanout / 2
  claim @level == before.level and result.level == before.level
  claim @range.start == before.range.start and result.range.end == before.range.end
  claim @range.end == result.range.start == before.keys[fanout / 2]
  claim every i in 0..@count {
    @has_entry(i, before, i) and result.has_entry(i, before, i + @count)
  }

  claim every i in @count..fanout { result.has_entry(i - @count, before, i) }

  half = fanout / 2
  boundary = @keys[half]
  var upper = Node.new(Stretch { start: boundary, end: @range.end }, @level)
  upper.keys[..half].copy_from(@keys[half..])
  upper.values[..half].copy_from(@values[half..])
  upper.count = half

  @keys[half..].fill(unused_key)
  @count = half
  @range = Stretch { start: @range.start, end: boundary }
  upper
}
