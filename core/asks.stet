// The blocks that have been asked for, while their fetches are open. Nothing here touches a device.

import ../device { Ticket }
import ./block_maps { blocks_in }
import ./patches { Offset }

pub data Ask {
  ticket: Ticket,

  // How many of the block's old bytes still count, as in a PatchedBlock.
  kept: Offset,

  // Whether an ask started the fetch, and didn't just find that the background had.
  is_own: Bool,

  // Whether the block has patches. If so, the backlog has the same fetch.
  is_patched: Bool,
}

pub type Asks {
  by_block: Map<Size, Ask> = Map(),
  by_ticket: Map<Ticket, Size> = Map(),
  pub readonly own_count: Int = 0,
  pub readonly unpatched_count: Int = 0,
}

pub fn Asks.new() -> Asks { Asks {} }

pub inline fn Asks.is_empty(self) -> Bool { @by_block.is_empty() }

pub inline fn Asks.has(self, block: Size) -> Bool { not @is_empty() and @by_block.has(block) }

pub inline fn Asks.get(self, block: Size) -> Ask? {
  if @is_empty() { none } else { @by_block.get(block) }
}

pub fn Asks.fetched_block(self, ticket: Ticket) -> Size? { @by_ticket.get(ticket) }

pub fn Asks.blocks_in(self, first: Size, end: Size) -> List<Size> {
  blocks_in(@by_block, first, end)
}

pub fn Asks.add(edit self, block: Size, ask: Ask) {
  require not @has(block), @fetched_block(ask.ticket) is none

  @by_block[block] = ask
  @by_ticket[ask.ticket] = block
  @own_count += Int(ask.is_own)
  @unpatched_count += Int(not ask.is_patched)
}

// Forgets a block's ask, and hands it over for the caller to close its fetch.
pub fn Asks.remove(edit self, block: Size) -> Ask? {
  ask = try @by_block.swap_remove(block)
  @by_ticket.swap_remove(ask.ticket)
  @own_count -= Int(ask.is_own)
  @unpatched_count -= Int(not ask.is_patched)
  ask
}
