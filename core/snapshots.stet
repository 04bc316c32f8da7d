// What a simulated disk's open fetches will see, which is each block as it was when its fetch
// started. A block seldom changes during a fetch, so it's only copied when it's about to.

import ../device { Ticket }
import ./contents { Contents }

// A block is *lent* to the first fetch that's open on it. Any other fetch of it gets its own
// snapshot.
pub type Snapshots {
  // A bit for each block.
  lent: List<u64> = [],

  // What lent blocks held before they changed.
  saved: Map<Size, List<u8>> = Map(),

  // The snapshots of the fetches that their blocks aren't lent to.
  pub readonly by_ticket: Map<Ticket, List<u8>> = Map(),
}
  claim every block, _ in @saved {
    block / 64 < @lent.size and has_bit(@lent[block / 64], block % 64)
  }

// A fetch's snapshot, or none if it will see what its block holds when it finishes.
pub spec fn Snapshots.of(self, ticket: Ticket, block: Size) -> [u8]? {
  if @by_ticket.get(ticket) is some(bytes) { return bytes }
  if @saved.get(block) is some(bytes) { bytes } else { none }
}

pub fn Snapshots.new() -> Snapshots { Snapshots {} }

fn bit_of(block: Size) -> u64 { u64(1) << (block % 64) }

fn Snapshots.is_lent(self, block: Size) -> Bool {
  @lent.get(block / 64) is some(word) and word & bit_of(block) != 0
}

pub inline fn Snapshots.open(edit self, ticket: Ticket, block: Size, contents: Contents) {
  if not @try_lend(block) { @open_slowly(ticket, block, contents) }
}

inline fn Snapshots.try_lend(edit self, block: Size) -> Bool {
  if block / 64 >= @lent.size or @is_lent(block) { return false }
  @lent[block / 64] |= bit_of(block)
  true
}

fn Snapshots.open_slowly(edit self, ticket: Ticket, block: Size, contents: Contents) {
  // A block that's far out in a sparse file is copied, since the bits would outgrow the file.
  if block / 64 <= contents.block_count() { @lent.grow_to(block / 64 + 1, 0) }
  if not @try_lend(block) { @by_ticket[ticket] = contents.get(block) }
}

// Call this before a block changes.
pub fn Snapshots.save(edit self, block: Size, contents: Contents) {
  if @is_lent(block) and not @saved.has(block) { @saved[block] = contents.get(block) }
}

// Returns the fetch's snapshot, or none if that's what the block holds now.
pub fn Snapshots.close(edit self, ticket: Ticket, block: Size) -> List<u8>? {
  if @by_ticket.swap_remove(ticket) is some(bytes) { return bytes }
  @lent[block / 64] &= ~bit_of(block)
  @saved.swap_remove(block)
}

// Closes a fetch only if its block is lent to it and hasn't changed. No other fetch depends on that
// block then, so it may be changed without a call of `save`.
pub inline fn Snapshots.try_close_unchanged(edit self, ticket: Ticket, block: Size) -> Bool {
  if @by_ticket.size + @saved.size > 0 and @has_snapshot(ticket, block) { return false }
  @lent[block / 64] &= ~bit_of(block)
  true
}

fn Snapshots.has_snapshot(self, ticket: Ticket, block: Size) -> Bool {
  @by_ticket.has(ticket) or @saved.has(block)
}
