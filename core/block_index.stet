// Finds a block's slot, which is its position in someone else's list. A call that needs to know is
// given a function that returns the block in a slot, so a cell only takes four bytes.

// The most cells for each slot, past which a collision doesn't add any. A large table gets fewer,
// so that it fits in what a block is counted as.
fn spread(cell_count: Size) -> Int {
  if cell_count < 1 << 16 { 16 } else { 4 }
}

// A block's slot is in its home cell, or else in `overflow`. Each cell has a bit in `used`, which
// is small enough to stay in the processor's cache when the cells don't.
pub type BlockIndex {
  cells: List<u32> = List.filled(64, u32(0)),
  used: List<u64> = [0],
  overflow: Map<Size, Size> = Map(),
} where cells.size >= 64 and cells.size == 64 * used.size

pub fn BlockIndex.new() -> BlockIndex { BlockIndex {} }

// The higher bits are folded in, so that blocks at a regular stride don't all collide.
inline fn BlockIndex.home(self, block: Size) -> Size {
  (block ^ (block >> @cells.size.trailing_zeros())) & (@cells.size - 1)
}

inline fn BlockIndex.is_used(self, cell: Size) -> Bool {
  (@used[cell / 64] >> (cell % 64)) & 1 != 0
}

pub inline fn BlockIndex.find(self, block: Size, block_at: fn(Size) -> Size) -> Size? {
  cell = @home(block)
  if @is_used(cell) and block_at(@cells[cell]) == block { return @cells[cell] }
  if @overflow.is_empty() { none } else { @get_overflow(block) }
}

// Adds the block in `slot`, which is the last.
pub inline fn BlockIndex.add(edit self, block: Size, slot: Size, block_at: fn(Size) -> Size) {
  if not @try_place(block, slot) { @add_colliding(block, slot, block_at) }
}

pub inline fn BlockIndex.remove(edit self, block: Size, slot: Size) {
  if not @is_in_cell(block, slot) { return @remove_overflow(block) }

  cell = @home(block)
  @used[cell / 64] &= ~(u64(1) << (cell % 64))
}

// Notes that a block has moved down from one slot to another.
pub inline fn BlockIndex.move(edit self, block: Size, from: Size, to: Size) {
  if @is_in_cell(block, from) { @cells[@home(block)] = u32(to) } else { @set_overflow(block, to) }
}

// Whether a block that's in the index, at `slot`, has its cell.
inline fn BlockIndex.is_in_cell(self, block: Size, slot: Size) -> Bool {
  @overflow.is_empty() or (@is_used(@home(block)) and @cells[@home(block)] == slot)
}

inline fn BlockIndex.try_place(edit self, block: Size, slot: Size) -> Bool {
  cell = @home(block)
  if @is_used(cell) { return false }
  @cells[cell] = u32.of(slot) else return false
  @used[cell / 64] |= u64(1) << (cell % 64)
  true
}

fn BlockIndex.add_colliding(edit self, block: Size, last: Size, block_at: fn(Size) -> Size) {
  if @cells.size >= spread(@cells.size) * last { return @set_overflow(block, last) }

  words = 2 * @used.size
  self = BlockIndex { cells: List.filled(64 * words, u32(0)), used: List.filled(words, u64(0)) }
  for slot in 0..=last {
    if not @try_place(block_at(slot), slot) { @set_overflow(block_at(slot), slot) }
  }
}

fn BlockIndex.get_overflow(self, block: Size) -> Size? { @overflow.get(block) }

fn BlockIndex.set_overflow(edit self, block: Size, slot: Size) { @overflow[block] = slot }

fn BlockIndex.remove_overflow(edit self, block: Size) { @overflow.swap_remove(block) }
