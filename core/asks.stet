// The blocks that have been asked for, while their fetches are open. Nothing here touches a device.

import ../device { Ticket }
import ./block_maps { blocks_in }
import ./patches { Offset }

pub data Ask {
  ticket: Ticket,

  // How many of the block's old bytes still count, as in a PatchedBlock.
  old_size: Offset,

  // Whether an ask started the fetch, and didn't just find that the background had.
  is_own: Bool,

  // Whether the block has patches. If so, the backlog has the same fetch.
  is_patched: Bool,
}

pub type Asks {
  by_block: Map<Size, Ask> = Map(),
  by_ticket: Map<Ticket, Size> = Map(),
  pub readonly own_count: Int = 0,
  pub readonly unpatched_count: Int = 0,
}
  claim every block, ask in @by_block { @by_ticket.get(ask.ticket) == block }
  claim every ticket, block in @by_ticket { @by_block.get(block)?.ticket == ticket }
  claim @own_count == @by_block.values().count(ask => ask.is_own)
  claim @unpatched_count == @by_block.values().count(ask => not ask.is_patched)

// Whether no block's ask but this one's has changed.
pub spec fn Asks.differs_only_in(self, before: Asks, block: Size) -> Bool {
  every other: Size { other == block or @get(other) == before.get(other) }
}

pub fn Asks.new() -> Asks {
  claim every block: Size { result.get(block) is none }

  Asks {}
}

pub inline fn Asks.is_empty(self) -> Bool { @by_block.is_empty() }

pub inline fn Asks.has(self, block: Size) -> Bool { not @is_empty() and @by_block.has(block) }

pub inline fn Asks.get(self, block: Size) -> Ask? {
  if @is_empty() { none } else { @by_block.get(block) }
}

pub fn Asks.fetched_block(self, ticket: Ticket) -> Size? {
  claim every block: Size { (result == block) == (@get(block)?.ticket == ticket) }

  @by_ticket.get(ticket)
}

pub fn Asks.blocks_in(self, first: Size, end: Size) -> List<Size> {
  claim every block: Size { result.has(block) == (first <= block < end and @has(block)) }

  blocks_in(@by_block, first, end)
}

pub fn Asks.add(edit self, block: Size, ask: Ask) {
  require not @has(block), @fetched_block(ask.ticket) is none
  claim @get(block) == ask and @differs_only_in(old self, block)

  @by_block[block] = ask
  @by_ticket[ask.ticket] = block
  @own_count += Int(ask.is_own)
  @unpatched_count += Int(not ask.is_patched)
}

// Forgets a block's ask, and hands it over for the caller to close its fetch.
pub fn Asks.remove(edit self, block: Size) -> Ask? {
  claim result == (old self).get(block)
  claim @get(block) is none and @differs_only_in(old self, block)

  ask = try @by_block.swap_remove(block)
  @by_ticket.swap_remove(ask.ticket)
  @own_count -= Int(ask.is_own)
  @unpatched_count -= Int(not ask.is_patched)
  ask
}
