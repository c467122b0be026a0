// How many bytes of data have been cut from each object since the last collection.
//
// A program that never trims mustn't pay for this, in speed or in what it can prove. So cuts take
// effect only through stored functions, which do nothing until `put` replaces them. The compiler
// and the prover consider just the functions that a program can store. If it never calls `put`,
// they both see that every cut is 0, and that `apply` changes nothing.

import ./cut_table { CutTable }
import ./layout { Shape }
import ./stretch { word_size }

pub type Cuts { table: CutTable, has_cuts: Bool = false, mode: Mode = without_cuts }
  claim if @has_cuts { @mode.has_effect() } else { @mode == without_cuts }

data Mode { at: fn(CutTable, Size) -> u32, apply: fn(edit Shape, Shape) }

const without_cuts = Mode { at: no_cut, apply: keep_shape }

pub fn Cuts.new(heap_size: Size) -> Cuts {
  claim result.is_empty()

  Cuts { table: CutTable.new(heap_size) }
}

pub fn Cuts.is_empty(self) -> Bool { not @has_cuts }

// The cut of the object at an address, which is 0 if it hasn't been trimmed. Claims use this and
// not `at`, since they'd have to assume that a stored function returns.
pub spec fn Cuts.of(self, address: Size) -> u32 {
  if @is_empty() { 0 } else { @table.get(address) }
}

pub fn Cuts.at(self, address: Size) -> u32 {
  claim result == @of(address)

  @mode.at(@table, address)
}

pub fn Cuts.put(edit self, address: Size, cut: u32) {
  claim every other: Size {
    @of(other) == if other / word_size == address / word_size { cut } else { (old self).of(other) }
  }

  // The table may still have the cuts from before the last `clear`.
  if @is_empty() { @table.clear() }
  @table.put(address, cut)
  @has_cuts = true

  // Make this nowhere else. In a constant or a claim, it would count as stored by every program.
  @mode = Mode { at: CutTable.get, apply: replace_shape }
}

// Brings an Object's copy of a header up to date. With no cuts, it is already.
pub fn Cuts.apply(self, edit shape: Shape, header: Shape) {
  claim shape == if @is_empty() { old shape } else { header }

  @mode.apply(edit shape, header)
}

pub fn Cuts.clear(edit self) {
  claim @is_empty()

  @has_cuts = false
  @mode = without_cuts
}

fn no_cut(_table: CutTable, _address: Size) -> u32 { 0 }

fn keep_shape(edit _shape: Shape, _header: Shape) {}

fn replace_shape(edit shape: Shape, header: Shape) { shape = header }

// Its functions do what those that `put` stores do.
spec fn Mode.has_effect(self) -> Bool {
  (every table: CutTable, address: Size { @at(table, address) == table.get(address) })
    and every shape: Shape, header: Shape { @applied(shape, header) == header }
}

// This is for that claim, which can't make a call that edits.
fn Mode.applied(self, shape: Shape, header: Shape) -> Shape {
  var edited = shape
  @apply(edit edited, header)
  edited
}
