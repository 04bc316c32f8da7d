// The blocks that have patches, with the memory that they hold and its cap. Nothing here touches a
// device.

import ../device { Ticket }
import ./order { Order, earlier }
import ./patches { Offset, Patches, range_cost }

// What each patched block adds to patch memory: its entries in the tables below, with their room to
// grow, and the allocator's rounding of its two lists.
pub const block_cost = 256

pub data PatchedBlock {
  patches: Patches,

  // How many of the block's old bytes still count. Past them, an unpatched byte is zero, though a
  // fetch that began before a truncation may say otherwise.
  kept: Offset,

  fetch: Ticket? = none,
}

pub type Backlog {
  pub readonly cap: Size,
  pub readonly memory: Size = 0,
  blocks: Map<Size, PatchedBlock> = Map(),

  // The blocks that have no open fetch, and then those that have one. A block's slot is its
  // position in `blocks`, and its weight is the memory of its patches.
  orders: [Order; 2] = [Order.new(), Order.new()],

  // The block that each open fetch is for.
  fetches: Map<Ticket, Size> = Map(),
}
  tested claim @memory <= @cap
  tested claim @memory == @blocks.values().sum(patched => patched.memory())
  claim every method { @cap == old @cap }

fn PatchedBlock.memory(self) -> Int { block_cost + @patches.memory() }

// Whether any of start..end can only be learned from the block's old contents.
pub fn PatchedBlock.needs_old(self, start: Int, end: Int) -> Bool {
  not @patches.covers(start, min(end, @kept))
}

pub fn Backlog.new(cap: Size) -> Backlog { Backlog { cap } }

pub fn Backlog.get(self, block: Size) -> read PatchedBlock? { @blocks.get(block) }

// Whether a patch of this size could be held, if nothing else were.
pub fn Backlog.could_hold(self, size: Size) -> Bool { block_cost + range_cost + size <= @cap }

// Adds a patch, unless that would exceed the cap. `kept` is only used if it's the block's first.
pub fn Backlog.try_add(edit self, block: Size, kept: Offset, start: Offset, piece: [u8]) -> Bool {
  require not piece.is_empty(), start + piece.size < 1 << 32

  room = @cap - @memory
  slot = @blocks.position(block) else {
    if block_cost + range_cost + piece.size > room { return false }
    @blocks[block] = PatchedBlock { patches: Patches.new(), kept }
    @memory += block_cost
    @blocks.size - 1
  }

  edit patches = @blocks.value_at(slot).patches
  before = patches.memory()

  // The exact cost takes a search, so it's only worked out close to the cap.
  if range_cost + piece.size > room
      and patches.memory_with(start, start + piece.size) - before > room {
    return false
  }

  patches.add(start, piece)
  @memory += patches.memory() - before
  if before > 0 {
    @orders[Int(@blocks.value_at(slot).fetch is not none)].remove(slot, before)
  }

  @rank(slot)
  true
}

// Forgets a block's patches, if it has any. Its fetch has to have been taken.
pub fn Backlog.remove(edit self, block: Size) {
  slot = @blocks.position(block) else return
  if @blocks.value_at(slot).fetch is not none { panic("a block's fetch would be left open") }
  @unrank(slot)
  last = @blocks.size - 1
  if slot < last { @unrank(last) }
  @memory -= @blocks.value_at(slot).memory()
  @blocks.swap_remove(block)

  // The last block has moved into the gap.
  if slot < last { @rank(slot) }
}

// Drops a block's patches and old bytes from `size` on, and forgets the block if no patch is left.
// Then it returns the block's fetch, if it had one, for the caller to cancel.
pub fn Backlog.truncate(edit self, block: Size, size: Offset) -> Ticket? {
  slot = try @blocks.position(block)
  if not @blocks.value_at(slot).patches.starts_before(size) {
    ticket = @take_fetch(block)
    @remove(block)
    return ticket
  }

  @unrank(slot)
  edit patched = @blocks.value_at(slot)
  before = patched.memory()
  patched.patches.truncate(size)
  patched.kept = min(patched.kept, size)
  @memory -= before - patched.memory()
  @rank(slot)
  none
}

// The patched blocks among first..end. It looks through that range or the backlog, whichever is
// smaller.
pub fn Backlog.blocks_in(self, first: Size, end: Size) -> List<Size> {
  if end - first > @blocks.size { return @blocks.keys().filter(block => first <= block < end) }

  var found = List<Size>()
  for block in first..end {
    if @blocks.has(block) { found.push(block) }
  }

  found
}

// The block that holds the most memory, or none if there are no patches.
pub fn Backlog.fullest(self) -> Size? {
  tested claim (result is none) == @blocks.is_empty()
  tested claim if result is some(block) {
    @blocks.has(block) and every _, other in @blocks { other.memory() <= @blocks[block].memory() }
  }

  @blocks.key_at((try earlier(@orders[0].first(), @orders[1].first())).slot)
}

// The same, among the blocks that have no open fetch.
pub fn Backlog.fullest_unfetched(self) -> Size? {
  tested claim if result is some(block) { @blocks.has(block) and @blocks[block].fetch is none }
  tested claim every _, other in @blocks {
    if other.fetch is none {
      result is some(block) and other.memory() <= @blocks[block].memory()
    }
  }

  @blocks.key_at((try @orders[0].first()).slot)
}

pub fn Backlog.fetch_count(self) -> Size { @fetches.size }

pub fn Backlog.fetched_block(self, ticket: Ticket) -> Size? { @fetches.get(ticket) }

// Notes that a patched block's old contents are on their way.
pub fn Backlog.set_fetch(edit self, block: Size, ticket: Ticket) {
  slot = @blocks.position(block) else panic("only a patched block has its fetch kept")
  @unrank(slot)
  @blocks.value_at(slot).fetch = ticket
  @fetches[ticket] = block
  @rank(slot)
}

// Hands over a block's open fetch, if it has one, for the caller to finish or cancel.
pub fn Backlog.take_fetch(edit self, block: Size) -> Ticket? {
  slot = try @blocks.position(block)
  ticket = try @blocks.value_at(slot).fetch
  @unrank(slot)
  @blocks.value_at(slot).fetch = none
  @fetches.swap_remove(ticket)
  @rank(slot)
  ticket
}

// A block is taken out of its order before it changes or moves, and put back afterward.
fn Backlog.rank(edit self, slot: Size) {
  patched = @blocks.value_at(slot)
  @orders[Int(patched.fetch is not none)].add(slot, patched.patches.memory())
}

fn Backlog.unrank(edit self, slot: Size) {
  patched = @blocks.value_at(slot)
  @orders[Int(patched.fetch is not none)].remove(slot, patched.patches.memory())
}
