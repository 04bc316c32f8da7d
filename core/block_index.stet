// Finds a block's slot, which is its position in someone else's list. Each call is given a function
// that returns the block in a slot, so a cell only needs four bytes.

import hint

// The most cells for each slot, past which a collision doesn't add any.
const spread = 16

// A block is in the cell that its low bits name, or else in `overflow`. A cell holds its slot plus
// one, or 0 if it's empty.
pub type BlockIndex { cells: List<u32> = [0], overflow: Map<Size, Size> = Map() }
  where cells.size >= 1

pub fn BlockIndex.new() -> BlockIndex { BlockIndex {} }

inline fn BlockIndex.home(self, block: Size) -> Int { block & (@cells.size - 1) }

pub inline fn BlockIndex.find(self, block: Size, block_at: fn(Size) -> Size) -> Size? {
  cell = Int(@cells[@home(block)])
  if cell > 0 and block_at(cell - 1) == block { return cell - 1 }
  if @overflow.is_empty() { none } else { @overflow.get(block) }
}

// Adds the block in `slot`, which is the last.
pub inline fn BlockIndex.add(edit self, block: Size, slot: Size, block_at: fn(Size) -> Size) {
  if not @try_place(block, slot) { @add_colliding(block, slot, block_at) }
}

pub inline fn BlockIndex.remove(edit self, block: Size, slot: Size) {
  edit cell = @cells[@home(block)]
  if cell == slot + 1 { cell = 0 } else { @remove_overflow(block) }
}

// Notes that a block has moved down from one slot to another.
pub inline fn BlockIndex.move(edit self, block: Size, from: Size, to: Size) {
  edit cell = @cells[@home(block)]
  if cell == from + 1 { cell = u32(to + 1) } else { @set_overflow(block, to) }
}

inline fn BlockIndex.try_place(edit self, block: Size, slot: Size) -> Bool {
  edit cell = @cells[@home(block)]
  if cell != 0 { return false }
  cell = u32.of(slot + 1) else return false
  true
}

fn BlockIndex.add_colliding(edit self, block: Size, last: Size, block_at: fn(Size) -> Size) {
  hint.no_inline()
  if @cells.size >= spread * last { return @set_overflow(block, last) }

  @cells = List.filled(2 * @cells.size, u32(0))
  @overflow = Map()
  for slot in 0..=last {
    if not @try_place(block_at(slot), slot) { @set_overflow(block_at(slot), slot) }
  }
}

fn BlockIndex.set_overflow(edit self, block: Size, slot: Size) {
  hint.no_inline()
  @overflow[block] = slot
}

fn BlockIndex.remove_overflow(edit self, block: Size) {
  hint.no_inline()
  @overflow.swap_remove(block)
}
