// Holds the amount that has been trimmed from each object, in about four bytes each. Once the table
// is made, no call's work grows with the heap or with the number of trims, since each touches one
// page at most.
//
// A page is for 32 KiB of the heap. It has a bit for each word there, and a list of the amounts
// whose bits are set, in order of address. So an amount's position is the number of set bits below
// its own.

part proofs/trim_table

import ./stretch { word_size }

const block_words = 64
const page_blocks = 64
const page_words = page_blocks * block_words

pub type TrimTable {
  pages: List<Box<Page>?>,
  // A page from an earlier round counts as empty, so clearing the table visits none.
  round: Size = 0,
}
  claim every page in @pages {
    if page is some(it) { it.round <= @round }
  }

type Page {
  round: Size,
  marks: [u64; page_blocks] = [0; page_blocks],
  // How many bits are set in the blocks before each.
  starts: [u16; page_blocks] = [0; page_blocks],
  amounts: List<u32> = [],
}
  claim every block in 0..page_blocks {
    @starts[block] + @marks[block].count_ones() <= @amounts.size
      and every later in block + 1..page_blocks {
        @starts[block] + @marks[block].count_ones() <= @starts[later]
      }
  }

type Word = Int where 0 <= it < page_words
type Bit = Int where 0 <= it < block_words

pub spec fn TrimTable.is_empty(self) -> Bool {
  every address: Size { @get(address) == 0 }
}

pub fn TrimTable.new(heap_size: Size) -> TrimTable {
  claim result.is_empty()

  TrimTable { pages: List.filled((heap_size / word_size).ceil_div(page_words), none) }
}

// Returns 0 if nothing has been put there.
pub fn TrimTable.get(self, address: Size) -> u32 {
  word = address / word_size
  if @pages.get(word / page_words) is some(some(page)) and page.round == @round {
    page.get(word % page_words)
  } else {
    0
  }
}

pub fn TrimTable.put(edit self, address: Size, amount: u32) {
  claim every other: Size {
    @get(other)
      == if other / word_size == address / word_size { amount } else { (old self).get(other) }
  }

  word = address / word_size
  edit place = @pages[word / page_words]
  if place?.round != @round { place = Box.of(Page { round: @round }) }
  edit page = place else never
  page.put(word % page_words, amount)
}

pub fn TrimTable.clear(edit self) {
  claim @is_empty()
  claim never frees

  @round += 1
}

fn Page.get(self, word: Word) -> u32 {
  claim result == if @has(word) { @amounts[@position(word)] } else { 0 }

  // The position is always in range. With no guard, the compiler can drop a lookup that's unused.
  proof positions_rise(self, word, word)
  if @has(word) { @amounts.get(@position(word)) else 0 } else { 0 }
}

fn Page.put(edit self, word: Word, amount: u32) {
  claim every other: Word {
    @get(other) == if other == word { amount } else { (old self).get(other) }
  }

  prove every other: Word {
    if @has(other) { @position(other) < @amounts.size }
      and if other < word { @position(other) + Int(@has(other)) <= @position(word) }
      and if word < other { @position(word) + Int(@has(word)) <= @position(other) }
  } by {
    positions_rise(self, other, word)
    positions_rise(self, word, other)
  }

  if @has(word) {
    @amounts[@position(word)] = amount
    return
  }

  block = word / block_words
  @amounts.insert(@position(word), amount)
  @marks[block] = with_bit(@marks[block], word % block_words)
  for later in block + 1..page_blocks {
    invariant every i in 0..page_blocks { @starts[i] == (old @starts)[i] + Int(block < i < later) }

    @starts[later] += 1
  }

  proof adding_a_bit((old @marks)[block], word % block_words, 0)
  prove every other: Word {
    @has(other) == (other == word or (old self).has(other))
      and @position(other) == (old self).position(other) + Int(word < other)
  } by {
    adding_a_bit((old @marks)[block], word % block_words, other % block_words)
  }
}

fn Page.has(self, word: Word) -> Bool { has_bit(@marks[word / block_words], word % block_words) }

fn Page.position(self, word: Word) -> Int {
  block = word / block_words
  Int(@starts[block]) + count_below(@marks[block], word % block_words)
}

fn has_bit(bits: u64, bit: Bit) -> Bool { (bits >> bit) & 1 == 1 }

fn with_bit(bits: u64, bit: Bit) -> u64 { bits | (u64(1) << bit) }

fn count_below(bits: u64, bit: Bit) -> Int { (bits & ((u64(1) << bit) - 1)).count_ones() }
