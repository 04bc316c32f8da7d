// A device that tests control, which logs what it's asked to do and checks the rules of Device.

import ../device { BlockSize, Device, Ticket }
import ../patchwork { File, Options }
import ../test/support/faulty_disk { Broken }

// Each has the number of its block.
pub type Event =
  | started(Int)
  | waited(Int)
  | canceled(Int)
  | stored(Int)
  | fetch_failed(Int)
  | store_failed(Int)

// The block that the device failed to fetch or store, if that's what happened.
pub fn Event.failed_block(self) -> Size? {
  if self is :fetch_failed(block) | :store_failed(block) { Size(block) } else { none }
}

pub data Fetch { ticket: Ticket, block: Size, contents: List<u8>, has_arrived: Bool = false }

pub data Rig {
  block_size: BlockSize,
  bytes: List<u8>,
  events: List<Event> = [],
  open: List<Fetch> = [],
  next_ticket: Ticket = 0,

  // The most fetches that have been open at once.
  most_open: Size = 0,

  // How many fetches, stores and resizes succeed before one fails.
  fails_after: Size? = none,

  // The blocks that can't be fetched, and those that can't be stored.
  unreadable: Set<Size> = Set(),
  unwritable: Set<Size> = Set(),
}

pub fn open(contents: [u8], block_size: BlockSize, options: Options = Options {}) -> File<Rig> {
  File.new(Rig { block_size, bytes: copy contents }, options)
}

// Reads part of a file, and shows each zero as _.
pub fn text_at(edit file: File<Rig>, offset: Size, count: Size) -> Text {
  var bytes = List.filled(count, u8('?'))
  bytes.truncate(file.read(offset, edit bytes))
  bytes.map(byte => if byte == 0 { '_' } else { byte }).utf8_lossy()
}

// The blocks whose fetches were started since this was last called. It forgets the other events.
pub fn take_fetched(edit file: File<Rig>) -> List<Int> {
  file.device.events.take().filter_map(event => if event is :started(block) { block } else { none })
}

// Lets an open fetch arrive. A fresh one sees its block as it is now, and not as it was at the
// start.
pub fn Rig.deliver(edit self, position: Size, is_fresh: Bool = false) {
  if is_fresh { @open[position].contents = @block(@open[position].block) }
  @open[position].has_arrived = true
}

pub fn Rig.deliver_all(edit self) {
  for position in 0..@open.size { @deliver(position) }
}

pub fn Rig.repair(edit self) {
  (@fails_after, @unreadable, @unwritable) = (none, Set(), Set())
}

fn Rig.block(self, block: Size) -> List<u8> {
  List.filled_by(@block_size, i => @bytes.get(block * @block_size + i) else 0)
}

fn Rig.should_fail(edit self) -> Bool {
  left = @fails_after else return false
  @fails_after = Size.of(left - 1)
  left == 0
}

fn Rig.close(edit self, ticket: Ticket) -> Fetch {
  @open.remove(@open.find_where(fetch => fetch.ticket == ticket) else panic("the fetch isn't open"))
}

pub Rig is Device {
  fn block_size(self) -> BlockSize { @block_size }

  fn size(self) -> Size { @bytes.size }

  fn start_fetch(edit self, block: Size) -> Ticket {
    @next_ticket += 1
    @events.push(:started(block))
    @open.push(Fetch { ticket: @next_ticket, block, contents: @block(block) })
    @most_open = max(@most_open, @open.size)
    @next_ticket
  }

  fn arrived_fetch(edit self) -> Ticket? { @open.last_where(fetch => fetch.has_arrived)?.ticket }

  fn finish_fetch(edit self, ticket: Ticket, edit into: [u8]) fails Broken {
    fetch = @close(ticket)
    if not fetch.has_arrived { @events.push(:waited(fetch.block)) }
    if @should_fail() or @unreadable.has(fetch.block) {
      into.fill(255)
      @events.push(:fetch_failed(fetch.block))
      fail Broken { block: fetch.block }
    }

    into.copy_from(fetch.contents)
  }

  fn cancel_fetch(edit self, ticket: Ticket) { @events.push(:canceled(@close(ticket).block)) }

  fn store(edit self, block: Size, contents: [u8]) fails Broken {
    start = block * @block_size
    end = start + contents.size
    if contents.size != @block_size
        and not (0 < contents.size < @block_size and end >= @bytes.size) {
      panic("only the last block may be short")
    }

    if @should_fail() or @unwritable.has(block) {
      @events.push(:store_failed(block))
      fail Broken { block }
    }

    @events.push(:stored(block))
    @bytes.grow_to(end, 0)
    @bytes[start..end].copy_from(contents)
  }

  fn resize(edit self, size: Size) fails Broken {
    if @should_fail() { fail Broken {} }
    @bytes.truncate(size)
    @bytes.grow_to(size, 0)
  }
}
