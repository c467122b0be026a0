// A node of the workspace's B+ tree. A leaf maps each stretch's start to its end, and a branch maps
// the lowest address under each child to that child, so both are searched and split in the same
// way.

import ./stretch { Stretch }

pub const fanout = 16

// This is above every address, so a search can compare all the keys and ignore the count.
const unused_key = Int.max_value()

pub type Count = Int where 0 <= it <= fanout

pub type Node {
  pub readonly keys: [Int; fanout],
  pub readonly values: [Size; fanout],
  pub readonly count: Count,
  // The addresses that a search brings here. No stretch crosses its edges, and since a stretch only
  // ever shrinks or splits, carving never has to move them.
  pub readonly range: Stretch,
}

pub fn Node.new(range: Stretch) -> Node {
  Node { keys: [unused_key; fanout], values: [0; fanout], count: 0, range }
}

pub fn Node.is_full(self) -> Bool { @count == fanout }

// Returns how many keys are at or below an address.
pub fn Node.rank(self, address: Size) -> Int {
  var rank = 0
  for key in @keys { rank += Int(key <= address) }
  rank
}

// In a leaf, returns the stretch that a slot holds.
pub fn Node.stretch(self, slot: Int) -> Stretch {
  Stretch { start: @keys[slot], end: @values[slot] }
}

pub fn Node.insert(edit self, slot: Int, key: Size, value: Size) {
  require 0 <= slot <= @count < fanout

  // Choosing each entry takes a few vector instructions, and no branch that depends on the slot.
  var keys = @keys, values = @values
  for i in 1..fanout {
    keys[i] = if i > slot { @keys[i - 1] } else { @keys[i] }
    values[i] = if i > slot { @values[i - 1] } else { @values[i] }
  }

  (@keys, @values) = (keys, values)

  @keys[slot] = key
  @values[slot] = value
  @count += 1
}

pub fn Node.replace(edit self, slot: Int, key: Size, value: Size) {
  @keys[slot] = key
  @values[slot] = value
}

pub fn Node.remove(edit self, slot: Int) {
  require 0 <= slot < @count

  @count -= 1
  for i in slot..@count {
    @keys[i] = @keys[i + 1]
    @values[i] = @values[i + 1]
  }

  @keys[@count] = unused_key
}

// Moves the upper half of a full node's entries to a new node, and returns that.
pub fn Node.split_off(edit self) -> Node {
  require @count == fanout

  half = fanout / 2
  boundary = @keys[half]
  var upper = Node.new(Stretch { start: boundary, end: @range.end })
  upper.keys[..half].copy_from(@keys[half..])
  upper.values[..half].copy_from(@values[half..])
  upper.count = half

  @keys[half..].fill(unused_key)
  @count = half
  @range = Stretch { start: @range.start, end: boundary }
  upper
}
