// The blocks that have patches, with the memory that they hold and its cap. Nothing here touches a
// device.

import ../device { Ticket }
import ./patches { Offset, Patches, range_cost }
import ./ranking { Ranking }

// What each patched block adds to patch memory: its entries in the tables below, with their room to
// grow, and the allocator's rounding of its two lists.
pub const block_cost = 256

pub data PatchedBlock {
  patches: Patches,

  // How many of the block's old bytes still count. Past them, an unpatched byte is zero, though a
  // fetch that began before a truncation may say otherwise.
  kept: Offset,

  fetch: Ticket? = none,
}

pub type Backlog {
  pub readonly cap: Size,
  pub readonly memory: Size = 0,
  blocks: Map<Size, PatchedBlock> = Map(),

  // A block's slot is its position in `blocks`, and its weight is its memory. In `unfetched`, a
  // block whose fetch is open weighs 0.
  by_memory: Ranking = Ranking.new(),
  unfetched: Ranking = Ranking.new(),

  // The block that each open fetch is for.
  fetches: Map<Ticket, Size> = Map(),
}

fn PatchedBlock.memory(self) -> Int { block_cost + @patches.memory() }

// Whether any of start..end can only be learned from the block's old contents.
pub fn PatchedBlock.needs_old(self, start: Int, end: Int) -> Bool {
  not @patches.covers(start, min(end, @kept))
}

pub fn Backlog.new(cap: Size) -> Backlog { Backlog { cap } }

pub fn Backlog.get(self, block: Size) -> read PatchedBlock? { @blocks.get(block) }

// Whether a patch of this size could be held, if nothing else were.
pub fn Backlog.could_hold(self, size: Size) -> Bool { block_cost + range_cost + size <= @cap }

// Adds a patch, unless that would exceed the cap. `kept` is only used if it's the block's first.
pub fn Backlog.try_add(edit self, block: Size, kept: Offset, start: Offset, piece: [u8]) -> Bool {
  require not piece.is_empty(), start + piece.size < 1 << 32

  room = @cap - @memory
  slot = @blocks.position(block) else {
    if block_cost + range_cost + piece.size > room { return false }
    @blocks[block] = PatchedBlock { patches: Patches.new(), kept }
    @memory += block_cost
    @blocks.size - 1
  }

  edit patches = @blocks.value_at(slot).patches
  before = patches.memory()

  // The exact cost takes a search, so it's only worked out close to the cap.
  if range_cost + piece.size > room
      and patches.memory_with(start, start + piece.size) - before > room {
    return false
  }

  patches.add(start, piece)
  @memory += patches.memory() - before
  @rank(slot)
  true
}

// Forgets a block's patches, if it has any. Its fetch has to have been taken.
pub fn Backlog.remove(edit self, block: Size) {
  slot = @blocks.position(block) else return
  if @blocks.value_at(slot).fetch is not none { panic("a block's fetch would be left open") }
  @memory -= @blocks.value_at(slot).memory()
  @blocks.swap_remove(block)

  // The last block has moved into the gap.
  @rank(slot)
  @rank(@blocks.size)
}

// Drops a block's patches and old bytes from `size` on, and forgets the block if no patch is left.
// Then it returns the block's fetch, if it had one, for the caller to cancel.
pub fn Backlog.truncate(edit self, block: Size, size: Offset) -> Ticket? {
  slot = try @blocks.position(block)
  edit patched = @blocks.value_at(slot)
  before = patched.memory()
  patched.patches.truncate(size)
  patched.kept = min(patched.kept, size)
  @memory -= before - patched.memory()
  if not patched.patches.is_empty() {
    @rank(slot)
    return none
  }

  ticket = @take_fetch(block)
  @remove(block)
  ticket
}

// The patched blocks among first..end. It looks through that range or the backlog, whichever is
// smaller.
pub fn Backlog.blocks_in(self, first: Size, end: Size) -> List<Size> {
  if end - first > @blocks.size { return @blocks.keys().filter(block => first <= block < end) }

  var found = List<Size>()
  for block in first..end {
    if @blocks.has(block) { found.push(block) }
  }

  found
}

// The block that holds the most memory, or none if there are no patches.
pub fn Backlog.fullest(self) -> Size? { @blocks.key_at(try @by_memory.heaviest()) }

// The same, among the blocks that have no open fetch.
pub fn Backlog.fullest_unfetched(self) -> Size? { @blocks.key_at(try @unfetched.heaviest()) }

pub fn Backlog.fetch_count(self) -> Size { @fetches.size }

pub fn Backlog.fetched_block(self, ticket: Ticket) -> Size? { @fetches.get(ticket) }

// Notes that a patched block's old contents are on their way.
pub fn Backlog.set_fetch(edit self, block: Size, ticket: Ticket) {
  slot = @blocks.position(block) else panic("only a patched block has its fetch kept")
  @blocks.value_at(slot).fetch = ticket
  @fetches[ticket] = block
  @rank(slot)
}

// Hands over a block's open fetch, if it has one, for the caller to finish or cancel.
pub fn Backlog.take_fetch(edit self, block: Size) -> Ticket? {
  slot = try @blocks.position(block)
  ticket = try @blocks.value_at(slot).fetch.take()
  @fetches.swap_remove(ticket)
  @rank(slot)
  ticket
}

fn Backlog.rank(edit self, slot: Size) {
  var memory = 0, is_fetching = false
  if slot < @blocks.size {
    memory = @blocks.value_at(slot).memory()
    is_fetching = @blocks.value_at(slot).fetch is not none
  }

  @by_memory.set(slot, memory)
  @unfetched.set(slot, if is_fetching { 0 } else { memory })
}
