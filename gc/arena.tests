import random
import ./layout { encode_reference }
import ./plain { NextFit }

fn only_data(size: Int) -> Shape { Shape { references: 0, data_size: u32(size) } }

// Allocates in both, checks that the object is zeroed, and then dirties it.
fn allocate_in_both(edit arena: Arena, edit plain: NextFit, data_size: Int) -> Size? {
  found = arena.allocate(only_data(data_size))
  expect found == plain.allocate(8 + data_size)
  expect arena.free_list() == plain.list()
  expect arena.free_bytes() == plain.free.sum(stretch => stretch.size())

  address = try found
  edit bytes = arena.bytes()[address + 8..address + 8 + data_size]
  expect bytes == List.filled(data_size, u8(0))
  bytes.fill(0xff)
  address
}

test "objects go where plain next fit puts them, whatever buffers they cross" (seed: u32) {
  var rng = random.new(seed), kept = List<(Size, Int)>()
  size = 8 * rng.below(12 * buffer_size / 8)
  var arena = Arena.new(size), workspace = Workspace.new(size, 4)
  for _ in 0..4 {
    kept.retain(_ => rng.below(2) == 0)
    _ = arena.collect(kept.map(object => encode_reference(object.0, 0)), edit workspace)
    var plain = NextFit { free: arena.free_list() }
    for _ in 0..rng.below(120) {
      data_size = 8 * rng.below(if rng.below(8) == 0 { buffer_size / 4 } else { 40 })
      address = allocate_in_both(edit arena, edit plain, data_size) else continue
      if rng.below(4) == 0 { kept.push((address, data_size)) }
    }

    for (address, data_size) in kept {
      expect arena.bytes()[address + 8..][..data_size] == List.filled(data_size, u8(0xff))
    }
  }
}

test "mapping new pages leaves the objects below them alone" {
  size = 3 * mapping_step + 40
  var arena = Arena.new(size), plain = NextFit { free: [Stretch { start: 0, end: size }] }
  for data_size in [mapping_step - buffer_size, buffer_size, 2 * mapping_step - 16, 24] {
    _ = try allocate_in_both(edit arena, edit plain, data_size)
  }

  // No header starts a page, so each page still starts with a dirty byte.
  expect arena.free_bytes() == 0 and arena.mapped == size
  for at in page..size by page { expect arena.bytes()[at] == 0xff }
}

test "after the newest object is trimmed, next fit goes on from its new end" (seed: u32) {
  var rng = random.new(seed), kept = List<u64>()
  size = 8 * rng.below(12 * buffer_size / 8)
  var arena = Arena.new(size), workspace = Workspace.new(size, 4)
  for _ in 0..4 {
    kept.retain(_ => rng.below(2) == 0)
    _ = arena.collect(kept, edit workspace)
    var plain = NextFit { free: arena.free_list() }, newest: (Size, Int)? = none
    for _ in 0..rng.below(120) {
      wanted = 8 * rng.below(if rng.below(4) == 0 { buffer_size / 2 } else { 40 })
      if allocate_in_both(edit arena, edit plain, wanted) is some(address) {
        newest = (address, wanted)
        if rng.below(4) == 0 { kept.push(encode_reference(address, 0)) }
      }

      if rng.below(3) == 0 { continue }
      (address, before) = newest else continue
      after = 8 * rng.below(before / 8 + 1)
      arena.trim(address, only_data(before), only_data(after))
      plain.take_back(before - after)
      newest = (address, after)
      expect arena.free_list() == plain.list()
      expect arena.bytes()[address + 8..][..after] == List.filled(after, u8(0xff))
    }
  }
}
