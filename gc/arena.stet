// The allocator, which owns the heap's bytes and hands out the free ones. gc/reclaim.stet gets them
// back for it.
//
// Objects come from a buffer of zeroed bytes, which is borrowed from the start of a free stretch,
// so most take one comparison and one addition. What's left of a buffer goes back before the next
// is borrowed, so each object lands just where next fit would put it.
//
//   loan_start                next             limit
//   | objects from this loan  | the buffer     | the rest of the stretch, in the free list

part reclaim

import ./free_list { FreeList }
import ./layout { Shape }
import ./memory { HeapBytes }
import ./stretch { Stretch, covers, word_size }

// A buffer is small enough to be in the first-level cache still when its objects are written.
const buffer_size = 8 << 10

// Each object prefetches a few lines of the buffer after next, which keeps the memory busy while
// the caller works. Prefetching them all at a refill would make the two take turns. The last offset
// covers lines that a large object makes the first two skip.
const prefetch_offsets = [0, 64, 2048]

// The system has to find and clear each page at its first use, which can take as long as ten
// fillings do. Past the first `mapping_step` bytes, all the cores do that a step at a time.
const mapping_step = 16 << 20
const page = 4 << 10
const huge_page = 2 << 20

pub unique type Arena {
  pub readonly memory: HeapBytes,
  pub readonly free: FreeList,
  // No byte from here up has been used yet.
  pub readonly mapped: Size = mapping_step,
  // Only gc/reclaim.stet uses this.
  last_survivors: Size = 0,
}
  // The buffer is the last of the bytes that the free list lent.
  claim @loan_start() <= @memory.next
  claim @free.lent == 0 or @free.stretches[@free.cursor].start == @memory.limit

  // Every object comes from below `mapped`, and stays below it.
  claim @memory.limit <= @mapped
  claim every method except [bytes] {
    @mapped >= old @mapped and @memory.size() == (old @memory).size()
  }

// The bytes that have been borrowed from the free list, and haven't been handed out yet.
pub spec fn Arena.buffer(self) -> Stretch { Stretch { start: @memory.next, end: @memory.limit } }

// Where the bytes that were last borrowed begin. A collection takes back the whole loan.
pub spec fn Arena.loan_start(self) -> Int { @memory.limit - @free.lent }

// The free stretches, with the buffer. Those that have been used up are empty.
pub spec fn Arena.stretches(self) -> [Stretch] { @free.with_unused(@buffer().size()) }

pub spec fn Arena.has_no_buffer(self) -> Bool { @buffer().size() == 0 and @free.lent == 0 }

// These bytes were the last to be handed out, and there's been no collection since.
pub spec fn Arena.is_newest(self, start: Int, end: Int) -> Bool {
  end == @memory.next and start >= @loan_start()
}

pub spec fn Arena.has_newest_of(self, earlier: Arena) -> Bool {
  @memory.next == earlier.memory.next and @loan_start() == earlier.loan_start()
}

// No byte of the header at this address is in the buffer.
pub spec fn Arena.is_outside_buffer(self, header: Int) -> Bool {
  Stretch { start, end } = @buffer()
  header + word_size <= start or header >= end or start == end
}

// Only a write through another heap's Object, whose stamp matched by chance, could make this false.
pub spec fn Arena.is_buffer_zeroed(self) -> Bool {
  every at in @memory.next..@memory.limit { @memory.contents()[at] == 0 }
}

// Says that no byte of any object differs from what it was in an earlier arena.
pub spec fn Arena.keeps_objects_of(self, earlier: Arena) -> Bool {
  @memory.size() == earlier.memory.size() and every at in 0..min(earlier.mapped, @memory.size()) {
    covers(earlier.stretches(), at) or @memory.contents()[at] == earlier.memory.contents()[at]
  }
}

pub fn Arena.new(size: Size) -> Arena {
  claim result.memory.size() == size and result.is_buffer_zeroed()
  claim result.stretches() == [Stretch { start: 0, end: size }]

  var free = FreeList.new()
  free.push(Stretch { start: 0, end: size })
  Arena { memory: HeapBytes.new(size), free }
}

// Returns the address of a new object, which is all zeros after its header.
pub inline fn Arena.allocate(edit self, shape: Shape) -> Size? {
  spec before = (old self).stretches()

  // It refuses only if no stretch is large enough, and then the same bytes are free.
  claim (result is none) == every stretch in before { stretch.size() < shape.size() }
  claim if result is none { @stretches() == before }

  // The object's bytes were free and no longer are, and no others are taken or freed.
  claim if result is some(address) {
    every at in address..address + shape.size() { covers(before, at) }
  }

  claim if result is some(address) {
    every at: Int {
      covers(@stretches(), at)
        == (covers(before, at) and not address <= at < address + shape.size())
    }
  }

  claim if result is some(address) { not covers(before, address - 1) }
  claim if result is some(address) {
    @is_newest(address, address + shape.size())
  } else {
    @has_newest_of(old self)
  }

  // It changes no other object, even when it maps pages or zeroes a buffer.
  claim @keeps_objects_of(old self)
  claim if result is some(address) { address + shape.size() <= min(@mapped, @memory.size()) }

  // The object has its header, and then zeros.
  claim if result is some(address) { @memory.contents().load_le64(address) == shape.header() }
  claim if (old self).is_buffer_zeroed() { @is_buffer_zeroed() }
  claim if (old self).is_buffer_zeroed() and result is some(address) {
    every at in address + word_size..address + shape.size() { @memory.contents()[at] == 0 }
  }

  size = shape.size()
  if @memory.next + size > @memory.limit {
    if not @refill(size) { return none }

    // With this test here, the compiler drops the guards below and in most callers.
    if @memory.next + size > @memory.limit { panic("a new buffer is large enough") }
  }

  address = @memory.next
  @memory.next = address + size
  for offset in prefetch_offsets { @memory.all().prefetch(address + 2 * buffer_size + offset) }
  @memory.all().store_le64(address, shape.header())
  address
}

// Gives the object at an address a smaller shape. If it's the newest, the bytes that it gives up
// are free at once.
pub fn Arena.trim(edit self, address: Size, before: Shape, after: Shape) {
  require after.size() <= before.size()

  spec was_newest = (old self).is_newest(address, address + before.size())
  spec new_end = address + after.size()
  spec old_end = address + before.size()
  claim every at: Int {
    covers(@stretches(), at)
      == (covers((old self).stretches(), at) or (was_newest and new_end <= at < old_end))
  }

  claim if was_newest { @is_newest(address, new_end) } else { @has_newest_of(old self) }

  // It changes only the header and the bytes that are given up.
  claim @memory.contents().load_le64(address) == after.header()
  claim every at, byte in (old @memory).contents() {
    address <= at < address + word_size or new_end <= at < old_end or @memory.contents()[at] == byte
  }

  claim if (old self).is_buffer_zeroed() and (old self).is_outside_buffer(address) {
    @is_buffer_zeroed()
  }

  @memory.all().store_le64(address, after.header())
  end = address + before.size()
  if not @was_handed_out_last(address, end) { return }

  // The buffer now starts where the object ends. It stays small, so there's little to zero.
  next = address + after.size()
  limit = min(@memory.limit, next + buffer_size)
  @memory.all()[next..min(end, limit)].fill(0)
  @free.give_back(@memory.limit - limit)
  (@memory.next, @memory.limit) = (next, limit)
}

pub fn Arena.bytes(self) -> edit [u8] { @memory.all() }

pub fn Arena.free_list(self) -> List<Stretch> {
  claim result == @stretches().filter(stretch => stretch.start < stretch.end)

  @free.list(@memory.unused())
}

pub fn Arena.free_bytes(self) -> Size {
  claim result == @stretches().sum(stretch => stretch.end - stretch.start)

  @free.bytes + @memory.unused()
}

// Says whether these bytes are the newest object's, which is the one in this loan that ends where
// the buffer starts. A refusal moves neither, and after a collection no object is in the loan.
fn Arena.was_handed_out_last(self, start: Size, end: Int) -> Bool {
  claim result == @is_newest(start, end)

  loan_start = @memory.limit - @free.lent
  end == @memory.next and start >= loan_start
}

// Gets a buffer of at least `size` bytes, or returns false if no stretch is that large. It's
// `simd` only to keep it from being inlined, where it would take registers from the caller's loop.
simd fn Arena.refill(edit self, size: Size) -> Bool {
  claim @stretches() == (old self).stretches()
  claim result == any stretch in @stretches() { stretch.size() >= size }
  claim result or @has_newest_of(old self)
  claim @keeps_objects_of(old self)
  claim if (old self).is_buffer_zeroed() { @is_buffer_zeroed() }

  unused = @memory.unused()
  @memory.limit = @memory.next
  @free.give_back(unused)
  buffer = @free.borrow(size, buffer_size) else return false
  if buffer.end > @mapped { @mapped = map_pages(edit @memory, @mapped, buffer.end) }
  already_zero = if buffer.start == @memory.next { unused } else { 0 }
  @memory.all()[buffer.start + already_zero..buffer.end].fill(0)
  (@memory.next, @memory.limit) = (buffer.start, buffer.end)
  true
}

// Touches each new page up to an address, and on to the end of that step. Returns where it stopped.
fn map_pages(edit memory: HeapBytes, start: Size, end: Size) -> Size {
  proved require start < end
  spec before = (old memory).contents()

  // It writes only zeros, and only where no object has ever been.
  claim every at in 0..before.size {
    memory.contents()[at] == before[at] or (at >= start and memory.contents()[at] == 0)
  }

  claim result >= max(start, min(end, before.size))

  mapped = min(end.round_up(mapping_step), memory.size())
  memory.all()[start..mapped].parallel_chunks(huge_page, (_, edit chunk) => {
    for at in 0..chunk.size by page { chunk[at] = 0 }
  })

  mapped
}
