// A disk in memory, whose fetches take a random amount of simulated time and so finish out of
// order.

pub module

import random
import ./core/contents { Contents }
import ./core/snapshots { Snapshots }
import ./core/tickets { Tickets }
import ./device { BlockSize, Device, Shape, Ticket }

// Each fetch takes between `fastest` and `slowest`, however many are in flight. The same seed gives
// the same times. Stores and resizes take no time, as if the disk had a write cache.
pub data Timing { fastest: Duration = 2ms, slowest: Duration = 8ms, seed: Int = 0 }
  where 0s <= fastest <= slowest

// What a disk has been asked to do. `waited` is the time that its callers spent waiting for
// fetches.
pub data Usage { fetches: Int = 0, stores: Int = 0, waited: Duration = 0s }

// How many closed fetches may be left among the arrivals, besides one for each that's open.
const spare_arrivals = 1024

type Fetch { due: Duration, block: Size }
type Arrival { due: Duration, ticket: Ticket }

pub type SimulatedDisk {
  block_size: BlockSize,
  timing: Timing,
  rng: random.Rng,
  pub readonly size: Size = 0,
  pub readonly usage: Usage = Usage {},
  blocks: Contents,

  // A fetch sees its block as it was at the start, which is the stalest that a Device allows.
  snapshots: Snapshots = Snapshots.new(),

  now: Duration = 0s,
  open: Tickets<Fetch> = Tickets.new(Fetch { due: 0s, block: 0 }),

  // A closed fetch stays in here until it comes to the front, or there are too many.
  arrivals: Heap<Arrival> = Heap(),

  // The block of each fetch that has been started.
  fetched: ProofOnly<List<Size>> = proof_only([]),
}
  claim @blocks.block_size == @block_size and @blocks.ends_by(@size)
  claim @fetched.size == @usage.fetches
  claim every ticket: Ticket {
    ticket < @usage.fetches or (@open.get(ticket) is none and not @snapshots.by_ticket.has(ticket))
  }

fn is_sooner(a: Arrival, b: Arrival) -> Bool { a.due < b.due }

// Makes a disk that holds a copy of `contents`.
pub fn SimulatedDisk.new(
  contents: [u8],
  block_size: BlockSize = 4096,
  timing: Timing = Timing {},
) -> SimulatedDisk {
  claim result.is_modeled() and result.shape() == Shape { block_size, size: contents.size }
  claim every block: Size {
    every at in 0..block_size {
      result.stored_byte(block, at) == (contents.get(block * block_size + at) else 0)
    }
  }

  SimulatedDisk.holding(contents, block_size, timing)
}

// The same, but the disk takes the list over, so a large file isn't in memory twice.
pub fn SimulatedDisk.holding(
  take contents: List<u8>,
  block_size: BlockSize = 4096,
  timing: Timing = Timing {},
) -> SimulatedDisk {
  claim result.is_modeled() and result.shape() == Shape { block_size, size: contents.size }
  claim every block: Size {
    every at in 0..block_size {
      result.stored_byte(block, at) == (contents.get(block * block_size + at) else 0)
    }
  }

  size = contents.size
  blocks = Contents.new(contents, block_size)
  SimulatedDisk { block_size, timing, rng: random.new(timing.seed), size, blocks }
}

// Lets simulated time go by, as it would while the program did other work.
pub fn SimulatedDisk.pass_time(edit self, time: Duration) {
  require time >= 0s
  claim @is_as_before(old self, none)

  @now += time
}

// Returns everything that the disk holds, without any simulated wait.
pub fn SimulatedDisk.contents(self) -> List<u8> {
  var contents = List.filled(@size, u8(0))
  @blocks.copy_to(edit contents)
  contents
}

inline fn SimulatedDisk.close(edit self, ticket: Ticket) -> Fetch {
  claim identical(result, (old @open).get(ticket))
  claim identical(self, SimulatedDisk { ..old self, open: @open, arrivals: @arrivals })
  claim every other: Ticket {
    identical(@open.get(other), if other == ticket { none } else { (old @open).get(other) })
  }

  fetch = @open.remove(ticket) else panic("the fetch isn't open")
  while @arrivals.peek() is some(next) and @open.get(next.ticket) is none {
    @arrivals.pop(is_sooner)
  }

  if @arrivals.size > 2 * @open.size + spare_arrivals { @drop_closed_arrivals() }
  fetch
}

// A heap's order of ties depends on what else it holds. So the fetches that have arrived are given
// different times in the past, to be reported in the order that they would have been.
fn SimulatedDisk.drop_closed_arrivals(edit self) {
  claim identical(self, SimulatedDisk { ..old self, arrivals: @arrivals })

  var left = Heap<Arrival>()
  while left.size < @open.size {
    Arrival { due, ticket } = @arrivals.pop(is_sooner) else panic("an open fetch has an arrival")
    if @open.get(ticket) is none { continue }
    time = if due > @now { due } else { 1us * (left.size - @open.size) }
    left.push(Arrival { due: time, ticket }, is_sooner)
  }

  @arrivals = left
}

// Closes a fetch once it's due, and returns its block. Its snapshot still has to be closed.
inline fn SimulatedDisk.wait_for(edit self, ticket: Ticket) -> Size {
  claim result == (old self).fetched_block(ticket)
  claim @is_as_before(old self, ticket) and identical(@snapshots, old @snapshots)

  fetch = @close(ticket)
  if fetch.due > @now {
    // Other fetches arrive during the wait, so their blocks are about to be patched.
    @blocks.prefetch_now()
    @usage.waited += fetch.due - @now
    @now = fetch.due
  }

  fetch.block
}

fn SimulatedDisk.copy_fetched(edit self, ticket: Ticket, block: Size, edit into: [u8]) {
  claim @keeps_bytes(old self) and @keeps_fetches(old self, ticket) and @starts_no_fetch(old self)
  claim if into.size == @block_size {
    every at in 0..@block_size {
      into[at]
        == if (old @snapshots).of(ticket, block) is some(bytes) {
          bytes.get(at) else 0
        } else {
          @blocks.byte(block, at)
        }
    }
  }

  snapshot = @snapshots.close(ticket, block)
  bytes = if snapshot is some(saved) { saved[..] } else { @blocks.get(block) }
  into[..bytes.size].copy_from(bytes)
  into[bytes.size..].fill(0)
}

pub SimulatedDisk is Device {
  spec fn modeled_shape(self) -> Shape? { Shape { block_size: @block_size, size: @size } }

  spec fn stored_byte(self, block: Size, at: Int) -> u8 { @blocks.byte(block, at) }

  spec fn fetched_block(self, ticket: Ticket) -> Size? { @open.get(ticket)?.block }

  spec fn is_current(self, ticket: Ticket, at: Int) -> Bool {
    block = @open.get(ticket)?.block else return false
    @snapshots.of(ticket, block) is not some(bytes)
      or (bytes.get(at) else 0) == @blocks.byte(block, at)
  }

  spec fn times_fetched(self, block: Size) -> Int { @fetched.count_of(block) }

  fn block_size(self) -> BlockSize { @block_size }

  fn size(self) -> Size { @size }

  inline fn start_fetch(edit self, block: Size) -> Ticket {
    ticket = @usage.fetches
    @usage.fetches += 1
    @fetched = proof_only(@fetched + [block])
    micros = @rng.between(@timing.fastest.micros(), @timing.slowest.micros())
    due = @now + 1us * micros
    @snapshots.open(ticket, block, @blocks)
    @open.add(ticket, Fetch { due, block })
    @arrivals.push(Arrival { due, ticket }, is_sooner)
    ticket
  }

  inline fn arrived_fetch(edit self) -> Ticket? {
    next = try @arrivals.peek()
    if next.due > @now { return none }
    if @open.get(next.ticket) is none { panic("a closed fetch is never left at the front") }
    next.ticket
  }

  fn finish_fetch(edit self, ticket: Ticket, edit into: [u8]) {
    @copy_fetched(ticket, @wait_for(ticket), edit into)
  }

  fn can_stores_fail() -> Bool { false }

  inline fn will_patch(edit self, block: Size, start: Size) { @blocks.prefetch(block, start) }

  fn finish_and_look(edit self, ticket: Ticket, edit scratch: [u8], look: fn([u8])) {
    block = @wait_for(ticket)
    if @blocks.whole(block) is some(bytes) and @snapshots.try_close_unchanged(ticket, block) {
      return look(bytes)
    }

    @copy_fetched(ticket, block, edit scratch)
    look(scratch)
  }

  inline fn finish_and_store(
    edit self,
    ticket: Ticket,
    block: Size,
    edit scratch: [u8],
    change: fn(edit [u8]),
  ) {
    fetched = @wait_for(ticket)
    spec before = @blocks
    if fetched == block
        and edit @blocks.whole(block) is some(bytes)
        and @snapshots.try_close_unchanged(ticket, block) {
      @usage.stores += 1
      prove bytes.size == @block_size
        and every at in 0..@block_size { bytes[at] == before.byte(block, at) }
      change(edit bytes)
      spec changed = bytes
      prove every at in 0..@block_size { @blocks.byte(block, at) == changed[at] }
      prove every other: Size {
        every at in 0..@block_size {
          other == block or @blocks.byte(other, at) == before.byte(other, at)
        }
      }

      prove @keeps_other_blocks(old self, block, @block_size) and @keeps_fetches(old self, ticket)
      return
    }

    @copy_fetched(ticket, fetched, edit scratch)
    change(edit scratch)
    @store(block, scratch)
  }

  fn cancel_fetch(edit self, ticket: Ticket) { _ = @snapshots.close(ticket, @close(ticket).block) }

  fn store(edit self, block: Size, contents: [u8]) {
    @usage.stores += 1
    @size = max(@size, block * @block_size + contents.size)
    @snapshots.save(block, @blocks)
    @blocks.set(block, contents)
  }

  fn resize(edit self, size: Size) {
    if size < @size {
      last = size / @block_size
      for (_, fetch) in @open.entries() {
        invariant @is_as_before(old self, none)

        if fetch.block >= last { @snapshots.save(fetch.block, @blocks) }
      }

      @blocks.truncate(size, @size)
    }

    @size = size
  }
}
