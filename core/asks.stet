// The blocks that have been asked for, while their fetches are open. Nothing here touches a device.
//
// Each open fetch has one holder. The backlog holds that of any block with patches, and this holds
// those of the other asked-for blocks. So a fetch moves to the backlog with its block's first
// patch, and back here if the patches are all cut off.

import ../device { Ticket }
import ./backlog { Fetch }
import ./block_maps { blocks_in }

pub data Ask {
  // Whether an ask started the fetch, and didn't just find that the background had.
  is_own: Bool,

  // The fetch, unless the backlog holds it.
  fetch: Fetch?,
}

pub type Asks {
  by_block: Map<Size, Ask> = Map(),

  // An index of the fetches that are held here, to find the block of one that arrives.
  by_ticket: Map<Ticket, Size> = Map(),

  // How many open fetches asks have started, wherever they're held.
  pub readonly own_count: Int = 0,
}
  claim every block, ask in @by_block {
    ask.fetch is not some(fetch) or @by_ticket.get(fetch.ticket) == block
  }
  claim every ticket, block in @by_ticket { @by_block.get(block)?.fetch?.ticket == ticket }
  claim @own_count == @by_block.values().count(ask => ask.is_own)
  claim @by_ticket.size == @by_block.values().count(ask => ask.fetch is not none)

// Whether no block's ask but this one's has changed.
pub spec fn Asks.differs_only_in(self, before: Asks, block: Size) -> Bool {
  every other: Size { other == block or @get(other) == before.get(other) }
}

pub fn Asks.new() -> Asks {
  claim every block: Size { result.get(block) is none }

  Asks {}
}

pub inline fn Asks.is_empty(self) -> Bool { @by_block.is_empty() }

pub inline fn Asks.has(self, block: Size) -> Bool { not @is_empty() and @by_block.has(block) }

pub inline fn Asks.get(self, block: Size) -> Ask? {
  if @is_empty() { none } else { @by_block.get(block) }
}

// How many fetches are held here.
pub fn Asks.fetch_count(self) -> Int { @by_ticket.size }

// The block of a fetch that's held here.
pub fn Asks.fetched_block(self, ticket: Ticket) -> Size? {
  claim every block: Size { (result == block) == (@get(block)?.fetch?.ticket == ticket) }

  @by_ticket.get(ticket)
}

pub fn Asks.blocks_in(self, first: Size, end: Size) -> List<Size> {
  claim every block: Size { result.has(block) == (first <= block < end and @has(block)) }

  blocks_in(@by_block, first, end)
}

pub fn Asks.add(edit self, block: Size, ask: Ask) {
  require not @has(block), ask.fetch is not some(fetch) or @fetched_block(fetch.ticket) is none
  claim @get(block) == ask and @differs_only_in(old self, block)

  @by_block[block] = ask
  if ask.fetch is some(fetch) { @by_ticket[fetch.ticket] = block }
  @own_count += Int(ask.is_own)
}

// Forgets a block's ask, and hands it over for the caller to close its fetch.
pub inline fn Asks.remove(edit self, block: Size) -> Ask? {
  claim result == (old self).get(block)
  claim @get(block) is none and @differs_only_in(old self, block)

  if @is_empty() { return none }
  ask = try @by_block.swap_remove(block)
  if ask.fetch is some(fetch) { @by_ticket.swap_remove(fetch.ticket) }
  @own_count -= Int(ask.is_own)
  ask
}

// Gives an asked-for block's fetch to the asks to hold, or with none, takes it from them.
pub fn Asks.set_fetch(edit self, block: Size, fetch: Fetch?) {
  claim (old self).get(block) is some(was) and @get(block) == Ask { ..was, fetch }
  claim @differs_only_in(old self, block)

  ask = @remove(block) else panic("the block has been asked for")
  @add(block, Ask { ..ask, fetch })
}
