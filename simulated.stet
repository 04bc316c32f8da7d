// A disk in memory, whose fetches take a random amount of simulated time and so finish out of
// order.

pub module

import random
import ./core/contents { Contents }
import ./core/snapshots { Snapshots }
import ./core/tickets { Tickets }
import ./device { BlockSize, Device, Ticket }

// Each fetch takes between `fastest` and `slowest`, however many are in flight. The same seed gives
// the same times. Stores and resizes take no time, as if the disk had a write cache.
pub data Timing { fastest: Duration = 2ms, slowest: Duration = 8ms, seed: Int = 0 }
  where 0s <= fastest <= slowest

// What a disk has been asked to do. `waited` is the time that its callers spent waiting for
// fetches.
pub data Usage { fetches: Int = 0, stores: Int = 0, waited: Duration = 0s }

type Fetch { due: Duration, block: Size }
type Arrival { due: Duration, ticket: Ticket }

pub type SimulatedDisk {
  block_size: BlockSize,
  timing: Timing,
  rng: random.Rng,
  pub readonly size: Size = 0,
  pub readonly usage: Usage = Usage {},
  blocks: Contents,

  // A fetch sees its block as it was at the start, which is the stalest that a Device allows.
  snapshots: Snapshots = Snapshots.new(),

  now: Duration = 0s,
  open: Tickets<Fetch> = Tickets.new(Fetch { due: 0s, block: 0 }),

  // A closed fetch stays in here until it comes to the front.
  arrivals: Heap<Arrival> = Heap(),
}

fn is_sooner(a: Arrival, b: Arrival) -> Bool { a.due < b.due }

// Makes a disk that holds a copy of `contents`.
pub fn SimulatedDisk.new(
  contents: [u8],
  block_size: BlockSize = 4096,
  timing: Timing = Timing {},
) -> SimulatedDisk {
  SimulatedDisk.holding(contents, block_size, timing)
}

// The same, but the disk takes the list over, so a large file isn't in memory twice.
pub fn SimulatedDisk.holding(
  take contents: List<u8>,
  block_size: BlockSize = 4096,
  timing: Timing = Timing {},
) -> SimulatedDisk {
  size = contents.size
  blocks = Contents.new(contents, block_size)
  SimulatedDisk { block_size, timing, rng: random.new(timing.seed), size, blocks }
}

// Lets simulated time go by, as it would while the program did other work.
pub fn SimulatedDisk.pass_time(edit self, time: Duration) {
  require time >= 0s

  @now += time
}

// Returns everything that the disk holds, without any simulated wait.
pub fn SimulatedDisk.contents(self) -> List<u8> {
  var contents = List.filled(@size, u8(0))
  @blocks.copy_to(edit contents)
  contents
}

inline fn SimulatedDisk.close(edit self, ticket: Ticket) -> Fetch {
  fetch = @open.remove(ticket) else panic("the fetch isn't open")
  while @arrivals.peek() is some(next) and @open.get(next.ticket) is none {
    @arrivals.pop(is_sooner)
  }

  fetch
}

// Closes a fetch once it's due, and returns its block. Its snapshot still has to be closed.
inline fn SimulatedDisk.wait_for(edit self, ticket: Ticket) -> Size {
  fetch = @close(ticket)
  if fetch.due > @now {
    // Other fetches arrive during the wait, so their blocks are about to be patched.
    @blocks.prefetch_now()
    @usage.waited += fetch.due - @now
    @now = fetch.due
  }

  fetch.block
}

fn SimulatedDisk.copy_fetched(edit self, ticket: Ticket, block: Size, edit into: [u8]) {
  snapshot = @snapshots.close(ticket, block)
  bytes = if snapshot is some(saved) { saved[..] } else { @blocks.get(block) }
  into[..bytes.size].copy_from(bytes)
  into[bytes.size..].fill(0)
}

pub SimulatedDisk is Device {
  fn block_size(self) -> BlockSize { @block_size }

  fn size(self) -> Size { @size }

  inline fn start_fetch(edit self, block: Size) -> Ticket {
    ticket = @usage.fetches
    @usage.fetches += 1
    micros = @rng.between(@timing.fastest.micros(), @timing.slowest.micros())
    due = @now + 1us * micros
    @snapshots.open(ticket, block, @blocks)
    @open.add(ticket, Fetch { due, block })
    @arrivals.push(Arrival { due, ticket }, is_sooner)
    ticket
  }

  inline fn arrived_fetch(edit self) -> Ticket? {
    next = try @arrivals.peek()
    if next.due <= @now { next.ticket } else { none }
  }

  fn finish_fetch(edit self, ticket: Ticket, edit into: [u8]) {
    @copy_fetched(ticket, @wait_for(ticket), edit into)
  }

  inline fn will_patch(edit self, block: Size, start: Size) { @blocks.prefetch(block, start) }

  fn finish_and_look(edit self, ticket: Ticket, edit scratch: [u8], look: fn([u8])) {
    block = @wait_for(ticket)
    if @blocks.whole(block) is some(bytes) and @snapshots.try_close_unchanged(ticket, block) {
      return look(bytes)
    }

    @copy_fetched(ticket, block, edit scratch)
    look(scratch)
  }

  inline fn finish_and_store(
    edit self,
    ticket: Ticket,
    block: Size,
    edit scratch: [u8],
    change: fn(edit [u8]),
  ) {
    fetched = @wait_for(ticket)
    if fetched == block
        and edit @blocks.whole(block) is some(bytes)
        and @snapshots.try_close_unchanged(ticket, block) {
      @usage.stores += 1
      return change(edit bytes)
    }

    @copy_fetched(ticket, fetched, edit scratch)
    change(edit scratch)
    @store(block, scratch)
  }

  fn cancel_fetch(edit self, ticket: Ticket) { _ = @snapshots.close(ticket, @close(ticket).block) }

  fn store(edit self, block: Size, contents: [u8]) {
    @usage.stores += 1
    @size = max(@size, block * @block_size + contents.size)
    @snapshots.save(block, @blocks)
    @blocks.set(block, contents)
  }

  fn resize(edit self, size: Size) {
    if size < @size {
      last = size / @block_size
      for (_, fetch) in @open.entries() {
        if fetch.block >= last { @snapshots.save(fetch.block, @blocks) }
      }

      @blocks.truncate(size)
    }

    @size = size
  }
}
