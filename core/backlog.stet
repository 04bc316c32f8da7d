// The blocks that have patches, with the memory that they hold and its cap. Nothing here touches a
// device.

import ../device { Ticket }
import ./patches { Offset, Patches, range_cost }
import ./ranking { Ranking }

// What each patched block adds to patch memory: its entries in the tables below, with their room to
// grow, and the allocator's rounding of its two lists.
pub const block_cost = 256

pub data PatchedBlock {
  patches: Patches,

  // How many of the block's old bytes still count. Past them, an unpatched byte is zero, though a
  // fetch that began before a truncation may say otherwise.
  kept: Offset,

  fetch: Ticket? = none,
}

pub type Backlog {
  pub readonly cap: Size,
  pub readonly memory: Size = 0,
  blocks: Map<Size, PatchedBlock> = Map(),
  order: Order = Order {},

  // The block that each open fetch is for.
  fetches: Map<Ticket, Size> = Map(),
}
  claim @memory <= @cap
  claim @memory == @blocks.values().sum(patched => patched.memory())
  claim every slot: Size { @order.is_current(@blocks, slot) }
  claim every method { @cap == old @cap }

// A block's slot is its position in the backlog, and its weight is its memory. In `unfetched`, a
// block whose fetch is open weighs 0.
type Order { all: Ranking = Ranking.new(), unfetched: Ranking = Ranking.new() }

fn PatchedBlock.memory(self) -> Int { block_cost + @patches.memory() }

// Whether any of start..end can only be learned from the block's old contents.
pub fn PatchedBlock.needs_old(self, start: Int, end: Int) -> Bool {
  not @patches.covers(start, min(end, @kept))
}

pub fn Backlog.new(cap: Size) -> Backlog { Backlog { cap } }

pub fn Backlog.get(self, block: Size) -> read PatchedBlock? { @blocks.get(block) }

// Whether a patch of this size could be held, if nothing else were.
pub fn Backlog.could_hold(self, size: Size) -> Bool { block_cost + range_cost + size <= @cap }

// Adds a patch, unless that would exceed the cap. `kept` is only used if it's the block's first.
pub fn Backlog.try_add(edit self, block: Size, kept: Offset, start: Offset, piece: [u8]) -> Bool {
  require not piece.is_empty(), start + piece.size < 1 << 32

  room = @cap - @memory
  slot = @blocks.position(block) else {
    if block_cost + range_cost + piece.size > room { return false }
    @blocks[block] = PatchedBlock { patches: Patches.new(), kept }
    @memory += block_cost
    @blocks.size - 1
  }

  edit patches = @blocks.value_at(slot).patches
  before = patches.memory()

  // The exact cost takes a search, so it's only worked out close to the cap.
  if range_cost + piece.size > room
      and patches.memory_with(start, start + piece.size) - before > room {
    return false
  }

  patches.add(start, piece)
  @memory += patches.memory() - before
  @order.update(@blocks, slot)
  true
}

// Forgets a block's patches, if it has any. Its fetch has to have been taken.
pub fn Backlog.remove(edit self, block: Size) {
  slot = @blocks.position(block) else return
  if @blocks.value_at(slot).fetch is not none { panic("a block's fetch would be left open") }
  @memory -= @blocks.value_at(slot).memory()
  @blocks.swap_remove(block)

  // The last block has moved into the gap.
  @order.update(@blocks, slot)
  @order.update(@blocks, @blocks.size)
}

// Drops a block's patches and old bytes from `size` on, and forgets the block if no patch is left.
// Then it returns the block's fetch, if it had one, for the caller to cancel.
pub fn Backlog.truncate(edit self, block: Size, size: Offset) -> Ticket? {
  slot = try @blocks.position(block)
  edit patched = @blocks.value_at(slot)
  before = patched.memory()
  patched.patches.truncate(size)
  patched.kept = min(patched.kept, size)
  @memory -= before - patched.memory()
  is_empty = patched.patches.is_empty()
  @order.update(@blocks, slot)
  if not is_empty { return none }

  ticket = @take_fetch(block)
  @remove(block)
  ticket
}

// The patched blocks among first..end. It looks through that range or the backlog, whichever is
// smaller.
pub fn Backlog.blocks_in(self, first: Size, end: Size) -> List<Size> {
  if end - first > @blocks.size { return @blocks.keys().filter(block => first <= block < end) }

  var found = List<Size>()
  for block in first..end {
    if @blocks.has(block) { found.push(block) }
  }

  found
}

// The block that holds the most memory, or none if there are no patches.
pub fn Backlog.fullest(self) -> Size? {
  claim (result is none) == @blocks.is_empty()
  claim if result is some(block) {
    @blocks.has(block) and every _, other in @blocks { other.memory() <= @blocks[block].memory() }
  }

  @blocks.key_at(try @order.all.heaviest())
}

// The same, among the blocks that have no open fetch.
pub fn Backlog.fullest_unfetched(self) -> Size? {
  claim if result is some(block) { @blocks.has(block) and @blocks[block].fetch is none }
  claim every _, other in @blocks {
    if other.fetch is none {
      result is some(block) and other.memory() <= @blocks[block].memory()
    }
  }

  @blocks.key_at(try @order.unfetched.heaviest())
}

pub fn Backlog.fetch_count(self) -> Size { @fetches.size }

pub fn Backlog.fetched_block(self, ticket: Ticket) -> Size? { @fetches.get(ticket) }

// Notes that a patched block's old contents are on their way.
pub fn Backlog.set_fetch(edit self, block: Size, ticket: Ticket) {
  slot = @blocks.position(block) else panic("only a patched block has its fetch kept")
  @blocks.value_at(slot).fetch = ticket
  @fetches[ticket] = block
  @order.update(@blocks, slot)
}

// Hands over a block's open fetch, if it has one, for the caller to finish or cancel.
pub fn Backlog.take_fetch(edit self, block: Size) -> Ticket? {
  slot = try @blocks.position(block)
  ticket = try @blocks.value_at(slot).fetch.take()
  @fetches.swap_remove(ticket)
  @order.update(@blocks, slot)
  ticket
}

// Brings one slot's weights up to date, after its block has changed, moved or gone.
fn Order.update(edit self, blocks: Map<Size, PatchedBlock>, slot: Size) {
  claim @is_current(blocks, slot)
  claim every other: Size {
    other == slot
      or (@all.weight(other) == (old @all).weight(other)
        and @unfetched.weight(other) == (old @unfetched).weight(other))
  }

  var memory = 0, is_fetching = false
  if slot < blocks.size {
    memory = blocks.value_at(slot).memory()
    is_fetching = blocks.value_at(slot).fetch is not none
  }

  @all.set(slot, memory)
  @unfetched.set(slot, if is_fetching { 0 } else { memory })
}

spec fn Order.is_current(self, blocks: Map<Size, PatchedBlock>, slot: Size) -> Bool {
  if slot >= blocks.size {
    return @all.weight(slot) == 0 and @unfetched.weight(slot) == 0
  }

  patched = blocks.value_at(slot)
  @all.weight(slot) == patched.memory()
    and @unfetched.weight(slot) == if patched.fetch is none { patched.memory() } else { 0 }
}
