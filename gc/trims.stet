// How many bytes of data have been trimmed from each object since the last collection.
//
// A trimmed object's size is in three places, which keep `untrimmed_size == data_size + amount`:
//
// - Its header, in the heap, has the `data_size` that it has now. A trim writes that at once, and
//   collections and slides go by it.
// - Each Object for it has its `untrimmed_size`, which is what it had when it was allocated, or at
//   the last collection if that came later. `bytes` uses this while the amount is 0, since reading
//   the header every time is several times slower, and a caller's proof would forget the size at
//   each write to the heap. A trim can't change it, since callers hold the Objects.
// - Trims has the `amount` between the two. That tells `bytes` when it has to read the header. It
//   also lets `reference` make an Object that's equal to the ones from before the trim. Giving
//   Object an `equals` that ignores the size would stop it being a key.
//
// A collection expires every Object, so it gives the roots their headers' sizes, and clears this.
//
// A program that never trims mustn't pay for this, in speed or in what it can prove. So trims take
// effect only through stored functions, which do nothing until `put` replaces them. The compiler
// and the prover consider just the functions that a program can store. If it never calls `put`,
// they both see that every amount is 0, and that `renew` changes nothing.

import ./stretch { word_size }
import ./trim_table { TrimTable }

// The mode alone says whether there are any.
pub type Trims { table: TrimTable, mode: Mode = without_trims }
  claim if @mode.has_trims {
    @mode.has_effect()
  } else {
    @mode == without_trims and @table.is_empty()
  }

data Mode { has_trims: Bool, look_up: fn(TrimTable, Size) -> u32, renew: fn(edit u32, u32) }

const without_trims = Mode { has_trims: false, look_up: no_amount, renew: keep_size }

pub fn Trims.new(heap_size: Size) -> Trims {
  claim result.is_empty()

  Trims { table: TrimTable.new(heap_size) }
}

pub fn Trims.is_empty(self) -> Bool { not @mode.has_trims }

// How much has been trimmed from the object at an address, which is 0 if nothing has. This is for
// claims, which would have to assume that a stored function returns if they used `look_up`.
pub spec fn Trims.amount(self, address: Size) -> u32 { @table.get(address) }

// Returns that amount. Code uses this, so that it's built without the table if it never trims.
pub fn Trims.look_up(self, address: Size) -> u32 {
  claim result == @amount(address)

  @mode.look_up(@table, address)
}

// Records all that an object has lost since the last collection, in place of any earlier amount.
pub fn Trims.put(edit self, address: Size, amount: u32) {
  claim every other: Size {
    @amount(other)
      == if other / word_size == address / word_size { amount } else { (old self).amount(other) }
  }

  @table.put(address, amount)

  // Make this nowhere else. In a constant or a claim, it would count as stored by every program.
  @mode = Mode { has_trims: true, look_up: TrimTable.get, renew: replace_size }
}

// Sets a root's untrimmed size to the one in its header. With no trims, it's that already.
pub fn Trims.renew(self, edit untrimmed_size: u32, data_size: u32) {
  claim untrimmed_size == if @is_empty() { old untrimmed_size } else { data_size }

  // The type's claim is about every pair of sizes, and a program that never trims needs this one.
  prove @is_empty() or @mode.renewed(untrimmed_size, data_size) == data_size
  @mode.renew(edit untrimmed_size, data_size)
}

pub fn Trims.clear(edit self) {
  claim @is_empty()

  @table.clear()
  @mode = without_trims
}

fn no_amount(_table: TrimTable, _address: Size) -> u32 { 0 }

fn keep_size(edit _size: u32, _new_size: u32) {}

fn replace_size(edit size: u32, new_size: u32) { size = new_size }

// Its functions do what those that `put` stores do.
spec fn Mode.has_effect(self) -> Bool {
  (every table: TrimTable, address: Size { @look_up(table, address) == table.get(address) })
    and every size: u32, new_size: u32 { @renewed(size, new_size) == new_size }
}

// This is for that claim, which can't make a call that edits.
fn Mode.renewed(self, size: u32, new_size: u32) -> u32 {
  var edited = size
  @renew(edit edited, new_size)
  edited
}
