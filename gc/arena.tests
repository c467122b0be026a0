import random
import ./layout { encode_reference }
import ./plain { NextFit }

fn only_data(size: Int) -> Shape { Shape { references: 0, data_size: u32(size) } }

// Allocates in both, checks that the object is zeroed, and then dirties it.
fn allocate_in_both(edit arena: Arena, edit plain: NextFit, data_size: Int) -> Size? {
  found = arena.allocate(only_data(data_size))
  expect found == plain.allocate(8 + data_size)
  expect arena.free_list() == plain.list()
  expect arena.free_bytes() == plain.free.sum(stretch => stretch.size())

  address = try found
  edit bytes = arena.bytes()[address + 8..address + 8 + data_size]
  expect bytes == List.filled(data_size, u8(0))
  bytes.fill(0xff)
  address
}

// Trims the newest object in both, from one size of data to another.
fn trim_in_both(edit arena: Arena, edit plain: NextFit, address: Size, before: Int, after: Int) {
  arena.trim(address, only_data(before), only_data(after))
  plain.take_back(before - after)
  expect arena.free_list() == plain.list()
  expect_dirty(arena, address, after)
}

fn expect_dirty(arena: Arena, address: Size, data_size: Int) {
  expect arena.bytes()[address + 8..][..data_size] == List.filled(data_size, u8(0xff))
}

// One object in so many is large, with up to so many words of data.
data Mix { large_one_in: Int, large_words: Int, trims: Bool }

// Runs a random program through four collections, with an arena and with plain next fit.
fn compare_with_next_fit(seed: u32, mix: Mix) {
  // This has the size of each kept object's data, by its address.
  var kept = Map<Size, Int>(), rng = random.new(seed)
  size = 8 * rng.below(12 * buffer_size / 8)
  var arena = Arena.new(size), workspace = Workspace.new(size, 4)
  for _ in 0..4 {
    kept.retain((_, _) => rng.below(2) == 0)
    _ = arena.collect(kept.map((address, _) => encode_reference(address, 0)), edit workspace)
    var plain = NextFit { free: arena.free_list() }, newest: (Size, Int)? = none
    for _ in 0..rng.below(120) {
      wanted = 8 * rng.below(if rng.below(mix.large_one_in) == 0 { mix.large_words } else { 40 })
      if allocate_in_both(edit arena, edit plain, wanted) is some(address) {
        newest = (address, wanted)
        if rng.below(4) == 0 { kept[address] = wanted }
      }

      if not mix.trims or rng.below(3) == 0 { continue }
      (address, before) = newest else continue
      after = 8 * rng.below(before / 8 + 1)
      trim_in_both(edit arena, edit plain, address, before, after)
      newest = (address, after)
      if kept.has(address) { kept[address] = after }
    }

    for address, data_size in kept { expect_dirty(arena, address, data_size) }
  }
}

test "objects go where plain next fit puts them, whatever buffers they cross" (seed: u32) {
  compare_with_next_fit(seed, Mix { large_one_in: 8, large_words: buffer_size / 4, trims: false })
}

test "after the newest object is trimmed, next fit goes on from its new end" (seed: u32) {
  compare_with_next_fit(seed, Mix { large_one_in: 4, large_words: buffer_size / 2, trims: true })
}

test "mapping new pages leaves the objects below them alone" {
  size = 3 * mapping_step + 40
  var arena = Arena.new(size), plain = NextFit { free: [Stretch { start: 0, end: size }] }
  for data_size in [mapping_step - buffer_size, buffer_size, 2 * mapping_step - 16, 24] {
    _ = try allocate_in_both(edit arena, edit plain, data_size)
  }

  // No header starts a page, so each page still starts with a dirty byte.
  expect arena.free_bytes() == 0 and arena.mapped == size
  for at in page..size by page { expect arena.bytes()[at] == 0xff }
}
