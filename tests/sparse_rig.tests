// A device like Rig, for huge files and for thousands of open fetches.

import ../device { BlockSize, Device, Ticket }
import ../test/support/faulty_disk { Broken }
import ./rig { Event }

// A file's bytes. Those of a block that isn't in `blocks` follow a pattern, up to `pattern_end`.
pub data Sparse {
  block_size: BlockSize,
  size: Size,
  pattern_end: Size,
  blocks: Map<Size, List<u8>> = Map(),
}

pub fn Sparse.block(self, block: Size) -> List<u8> {
  if @blocks.get(block) is some(bytes) { return bytes }
  List.filled_by(@block_size, at => {
    offset = block * @block_size + at
    if offset < @pattern_end { u8(200 + offset % 53) } else { 0 }
  })
}

pub fn Sparse.write(edit self, block: Size, start: Size, piece: [u8]) {
  if not @blocks.has(block) { @blocks[block] = @block(block) }
  @blocks[block][start..start + piece.size].copy_from(piece)
  @size = max(@size, block * @block_size + start + piece.size)
}

pub fn Sparse.resize(edit self, size: Size) {
  last = size / @block_size
  @blocks.retain((block, _) => block <= last)
  if edit @blocks.get(last) is some(bytes) { bytes[size % @block_size..].fill(0) }
  @pattern_end = min(@pattern_end, size)
  @size = size
}

pub data Fetch { block: Size, contents: List<u8>, has_arrived: Bool = false }

pub data SparseRig {
  bytes: Sparse,

  // With a large power of two, all the tickets have the same low bits.
  ticket_step: Int,

  next_ticket: Ticket = 0,
  open: Map<Ticket, Fetch> = Map(),
  arrived: Set<Ticket> = Set(),
  events: List<Event> = [],
  fails_after: Size? = none,
}

// Lets an open fetch arrive. A fresh one sees its block as it is now.
pub fn SparseRig.deliver(edit self, position: Size, is_fresh: Bool) {
  ticket = @open.key_at(position)
  if is_fresh { @open[ticket].contents = @bytes.block(@open[ticket].block) }
  @open[ticket].has_arrived = true
  @arrived.add(ticket)
}

// `event` is what to log if the call fails. A resize has none.
fn SparseRig.may_fail(edit self, event: Event?) {
  left = @fails_after else return
  @fails_after = Size.of(left - 1)
  if left > 0 { return }
  if event is some(failure) { @events.push(failure) }
  fail Broken { block: event?.failed_block() }
}

fn SparseRig.close(edit self, ticket: Ticket) -> Fetch {
  @arrived.swap_remove(ticket)
  @open.swap_remove(ticket) else panic("the fetch isn't open")
}

pub SparseRig is Device {
  fn block_size(self) -> BlockSize { @bytes.block_size }

  fn size(self) -> Size { @bytes.size }

  fn start_fetch(edit self, block: Size) -> Ticket {
    @next_ticket += @ticket_step
    @events.push(:started(block))
    @open[@next_ticket] = Fetch { block, contents: @bytes.block(block) }
    @next_ticket
  }

  fn arrived_fetch(edit self) -> Ticket? {
    for ticket in @arrived { return ticket }
    none
  }

  fn finish_fetch(edit self, ticket: Ticket, edit into: [u8]) fails Broken {
    fetch = @close(ticket)
    if not fetch.has_arrived { @events.push(:waited(fetch.block)) }
    into.fill(255)
    @may_fail(:fetch_failed(fetch.block))
    into.copy_from(fetch.contents)
  }

  fn cancel_fetch(edit self, ticket: Ticket) { @events.push(:canceled(@close(ticket).block)) }

  fn store(edit self, block: Size, contents: [u8]) fails Broken {
    if contents.size < @block_size() and block * @block_size() + contents.size < @size() {
      panic("only the last block may be short")
    }

    @may_fail(:store_failed(block))
    @events.push(:stored(block))
    @bytes.write(block, 0, contents)
  }

  fn resize(edit self, size: Size) fails Broken {
    @may_fail(none)
    @bytes.resize(size)
  }
}
