// The plain version of SimulatedDisk, which copies a block for every fetch.

import random
import ../device { BlockSize, Device, Ticket }
import ../simulated { Timing, Usage }

// A fetch sees its block as it was at the start, which is the stalest that a Device allows.
type Fetch { due: Duration, contents: List<u8> }
type Arrival { due: Duration, ticket: Ticket }

pub type PlainDisk {
  block_size: BlockSize,
  timing: Timing,
  rng: random.Rng,
  pub readonly size: Size = 0,
  pub readonly usage: Usage = Usage {},

  // A block that's short or missing is followed by zeros, so a huge file can be sparse.
  blocks: Map<Int, List<u8>> = Map(),

  now: Duration = 0s,
  open: Map<Ticket, Fetch> = Map(),

  // A closed fetch stays in here until it comes to the front.
  arrivals: Heap<Arrival> = Heap(),
}

fn is_sooner(a: Arrival, b: Arrival) -> Bool { a.due < b.due }

// Makes a disk that holds a copy of `contents`.
pub fn PlainDisk.new(
  contents: [u8],
  block_size: BlockSize = 4096,
  timing: Timing = Timing {},
) -> PlainDisk {
  var disk = PlainDisk { block_size, timing, rng: random.new(timing.seed), size: contents.size }
  for block in 0..contents.size.ceil_div(block_size) {
    disk.blocks[block] = copy contents[block * block_size..].first_items(block_size)
  }

  disk
}

// Lets simulated time go by, as it would while the program did other work.
pub fn PlainDisk.pass_time(edit self, time: Duration) {
  require time >= 0s

  @now += time
}

// Returns everything that the disk holds, without any simulated wait.
pub fn PlainDisk.contents(self) -> List<u8> {
  var contents = List.filled(@size, u8(0))
  for block, bytes in @blocks {
    start = block * @block_size
    contents[start..start + bytes.size].copy_from(bytes)
  }

  contents
}

fn PlainDisk.close(edit self, ticket: Ticket) -> Fetch {
  fetch = @open.swap_remove(ticket) else panic("the fetch isn't open")
  while @arrivals.peek() is some(next) and not @open.has(next.ticket) { @arrivals.pop(is_sooner) }
  fetch
}

pub PlainDisk is Device {
  fn block_size(self) -> BlockSize { @block_size }

  fn size(self) -> Size { @size }

  fn start_fetch(edit self, block: Size) -> Ticket {
    ticket = @usage.fetches
    @usage.fetches += 1
    micros = @rng.between(@timing.fastest.micros(), @timing.slowest.micros())
    due = @now + 1us * micros
    contents: List<u8> = if @blocks.get(block) is some(bytes) { bytes } else { [] }
    @open[ticket] = Fetch { due, contents }
    @arrivals.push(Arrival { due, ticket }, is_sooner)
    ticket
  }

  fn arrived_fetch(edit self) -> Ticket? {
    next = try @arrivals.peek()
    if next.due <= @now { next.ticket } else { none }
  }

  fn finish_fetch(edit self, ticket: Ticket, edit into: [u8]) {
    fetch = @close(ticket)
    if fetch.due > @now {
      @usage.waited += fetch.due - @now
      @now = fetch.due
    }

    into[..fetch.contents.size].copy_from(fetch.contents)
    into[fetch.contents.size..].fill(0)
  }

  fn cancel_fetch(edit self, ticket: Ticket) { _ = @close(ticket) }

  fn store(edit self, block: Size, contents: [u8]) {
    @usage.stores += 1
    @size = max(@size, block * @block_size + contents.size)
    edit bytes = @blocks.get_or_insert(block, [])
    bytes.clear()
    bytes.extend(contents)
  }

  fn resize(edit self, size: Size) {
    if size < @size {
      last = size / @block_size
      @blocks.retain((block, _) => block <= last)
      if edit @blocks.get(last) is some(bytes) { bytes.truncate(size % @block_size) }
    }

    @size = size
  }
}
