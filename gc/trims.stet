// How many bytes of data have been trimmed from each object since the last collection.
//
// A program that never trims mustn't pay for this, in speed or in what it can prove. So trims take
// effect only through stored functions, which do nothing until `put` replaces them. The compiler
// and the prover consider just the functions that a program can store. If it never calls `put`,
// they both see that every amount is 0, and that `renew` changes nothing.

import ./trim_table { TrimTable }
import ./layout { Shape }
import ./stretch { word_size }

// The mode alone says whether there are any.
pub type Trims { table: TrimTable, mode: Mode = without_trims }
  claim if @mode == without_trims { @table.is_empty() } else { @mode.has_effect() }

data Mode { look_up: fn(TrimTable, Size) -> u32, renew: fn(edit Shape, Shape) }

const without_trims = Mode { look_up: no_amount, renew: keep_shape }

pub fn Trims.new(heap_size: Size) -> Trims {
  claim result.is_empty()

  Trims { table: TrimTable.new(heap_size) }
}

pub fn Trims.is_empty(self) -> Bool { @mode == without_trims }

// How much has been trimmed from the object at an address, which is 0 if nothing has. This is for
// claims, which would have to assume that a stored function returns if they used `look_up`.
pub spec fn Trims.amount(self, address: Size) -> u32 { @table.get(address) }

// Returns that amount. Code uses this, so that it's built without the table if it never trims.
pub fn Trims.look_up(self, address: Size) -> u32 {
  claim result == @amount(address)

  @mode.look_up(@table, address)
}

pub fn Trims.put(edit self, address: Size, amount: u32) {
  claim every other: Size {
    @amount(other)
      == if other / word_size == address / word_size { amount } else { (old self).amount(other) }
  }

  @table.put(address, amount)

  // Make this nowhere else. In a constant or a claim, it would count as stored by every program.
  @mode = Mode { look_up: TrimTable.get, renew: replace_shape }
}

// Brings an Object's copy of a header up to date. With no trims, it is already.
pub fn Trims.renew(self, edit shape: Shape, header: Shape) {
  claim shape == if @is_empty() { old shape } else { header }

  @mode.renew(edit shape, header)
}

pub fn Trims.clear(edit self) {
  claim @is_empty()

  @table.clear()
  @mode = without_trims
}

fn no_amount(_table: TrimTable, _address: Size) -> u32 { 0 }

fn keep_shape(edit _shape: Shape, _header: Shape) {}

fn replace_shape(edit shape: Shape, header: Shape) { shape = header }

// Its functions do what those that `put` stores do.
spec fn Mode.has_effect(self) -> Bool {
  (every table: TrimTable, address: Size { @look_up(table, address) == table.get(address) })
    and every shape: Shape, header: Shape { @renewed(shape, header) == header }
}

// This is for that claim, which can't make a call that edits.
fn Mode.renewed(self, shape: Shape, header: Shape) -> Shape {
  var edited = shape
  @renew(edit edited, header)
  edited
}
