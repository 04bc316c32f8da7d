// Finds a block's slot, which is its position in someone else's list. A call that needs to know is
// given a function that returns the block in a slot, so a cell only takes four bytes.

// The most cells for each slot, past which a collision doesn't add any. A large table gets fewer,
// so that it fits in what a block is counted as.
fn spread(cell_count: Size) -> Int {
  if cell_count < 1 << 16 { 16 } else { 4 }
}

// A block's slot is in its home cell, or else in `overflow`. Each cell has a bit in `used`, which
// is small enough to stay in the processor's cache when the cells don't.
pub type BlockIndex {
  cells: List<u32> = List.filled(64, u32(0)),
  used: List<u64> = [0],
  overflow: Map<Size, Size> = Map(),

  // The block that each used cell is for.
  owners: ProofOnly<SpecMap<Int, Size>> = proof_only(SpecMap<Int, Size>()),
} where cells.size >= 64 and cells.size == 64 * used.size
  claim every cell in 0..@cells.size { has_bit(@used[cell / 64], cell % 64) == @owners.has(cell) }
  claim every cell, block in @owners {
    home_in(@cells.size, block) == cell and not @overflow.has(block)
  }

// The slot that the index has for a block.
pub spec fn BlockIndex.slot(self, block: Size) -> Size? {
  cell = home_in(@cells.size, block)
  if @owners.get(cell) == block { @cells[cell] } else { @overflow.get(block) }
}

// Whether `block` is the one block that the index has at `slot`.
pub spec fn BlockIndex.is_alone(self, block: Size, slot: Size) -> Bool {
  every other: Size { (@slot(other) == slot) == (other == block) }
}

pub fn BlockIndex.new() -> BlockIndex {
  claim every block: Size { result.slot(block) is none }

  BlockIndex {}
}

// The higher bits are folded in, so that blocks at a regular stride don't all collide.
inline fn home_in(cell_count: Size, block: Size) -> Size {
  require cell_count > 0
  claim result < cell_count

  (block ^ (block >> cell_count.trailing_zeros())) & (cell_count - 1)
}

inline fn BlockIndex.home(self, block: Size) -> Size { home_in(@cells.size, block) }

inline fn BlockIndex.is_used(self, cell: Size) -> Bool {
  (@used[cell / 64] >> (cell % 64)) & 1 != 0
}

pub inline fn BlockIndex.find(self, block: Size, block_at: fn(Size) -> Size) -> Size? {
  proved require every other: Size { @slot(other) is not some(slot) or block_at(slot) == other }
  claim result == @slot(block)

  cell = @home(block)
  if @is_used(cell) and block_at(@cells[cell]) == block { return @cells[cell] }
  if @overflow.is_empty() { none } else { @get_overflow(block) }
}

// Adds the block in `slot`, which is the last.
pub inline fn BlockIndex.add(edit self, block: Size, slot: Size, block_at: fn(Size) -> Size) {
  proved require @slot(block) is none and block_at(slot) == block
  proved require every other in 0..slot { @slot(block_at(other)) == other }
  proved require every other: Size {
    @slot(other) is not some(at) or (at < slot and block_at(at) == other)
  }

  claim every other: Size {
    @slot(other) == if other == block { slot } else { (old self).slot(other) }
  }

  if not @try_place(block, slot) { @add_colliding(block, slot, block_at) }
}

pub inline fn BlockIndex.remove(edit self, block: Size, slot: Size) {
  proved require @is_alone(block, slot)
  claim every other: Size {
    @slot(other) == if other == block { none } else { (old self).slot(other) }
  }

  if not @is_in_cell(block, slot) { return @remove_overflow(block) }

  cell = @home(block)
  @used[cell / 64] &= ~(u64(1) << (cell % 64))
  @owners = proof_only(@owners.without(cell))
}

// Notes that a block has moved down from one slot to another.
pub inline fn BlockIndex.move(edit self, block: Size, from: Size, to: Size) {
  proved require @is_alone(block, from)
  claim every other: Size {
    @slot(other) == if other == block { to } else { (old self).slot(other) }
  }

  if @is_in_cell(block, from) { @cells[@home(block)] = u32(to) } else { @set_overflow(block, to) }
}

// Whether a block that's in the index, at `slot`, has its cell.
inline fn BlockIndex.is_in_cell(self, block: Size, slot: Size) -> Bool {
  proved require @is_alone(block, slot)
  claim result == (@owners.get(@home(block)) == block)

  @overflow.is_empty() or (@is_used(@home(block)) and @cells[@home(block)] == slot)
}

inline fn BlockIndex.try_place(edit self, block: Size, slot: Size) -> Bool {
  proved require @slot(block) is none
  claim result or identical(self, old self)
  claim if result {
    every other: Size {
      @slot(other) == if other == block { slot } else { (old self).slot(other) }
    }
  }

  cell = @home(block)
  if @is_used(cell) { return false }
  @cells[cell] = u32.of(slot) else return false
  @used[cell / 64] |= u64(1) << (cell % 64)
  @owners = proof_only(@owners.with_entry(cell, block))
  true
}

fn BlockIndex.add_colliding(edit self, block: Size, last: Size, block_at: fn(Size) -> Size) {
  proved require @slot(block) is none and block_at(last) == block
  proved require every other in 0..last { @slot(block_at(other)) == other }
  proved require every other: Size {
    @slot(other) is not some(at) or (at < last and block_at(at) == other)
  }

  claim every other: Size {
    @slot(other) == if other == block { last } else { (old self).slot(other) }
  }

  if @cells.size >= spread(@cells.size) * last { return @set_overflow(block, last) }

  words = 2 * @used.size
  self = BlockIndex { cells: List.filled(64 * words, u32(0)), used: List.filled(words, u64(0)) }
  for slot in 0..last + 1 {
    invariant every other in 0..slot { @slot(block_at(other)) == other }
    invariant every other: Size {
      @slot(other) is not some(at) or (at < slot and block_at(at) == other)
    }

    if not @try_place(block_at(slot), slot) { @set_overflow(block_at(slot), slot) }
  }
}

fn BlockIndex.get_overflow(self, block: Size) -> Size? { @overflow.get(block) }

fn BlockIndex.set_overflow(edit self, block: Size, slot: Size) {
  proved require @owners.get(@home(block)) != block

  @overflow[block] = slot
}

fn BlockIndex.remove_overflow(edit self, block: Size) { @overflow.swap_remove(block) }
