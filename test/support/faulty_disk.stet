// A simulated disk, with its timing, that can also fail. Both scripts and tests use it.

import patchwork/device { BlockSize, Device, Ticket }
import patchwork/simulated { SimulatedDisk }

// How the tests' devices fail. It has no block if a resize failed.
pub data Broken { block: Size? = none }

pub data FaultyDisk {
  disk: SimulatedDisk,
  unreadable: Size? = none,

  // While this is set, every fetch and every store fails.
  is_dead: Bool = false,

  open: Map<Ticket, Size> = Map(),
}

pub FaultyDisk is Device {
  fn block_size(self) -> BlockSize { @disk.block_size() }

  fn size(self) -> Size { @disk.size }

  fn start_fetch(edit self, block: Size) -> Ticket {
    ticket = @disk.start_fetch(block)
    @open[ticket] = block
    ticket
  }

  fn arrived_fetch(edit self) -> Ticket? { @disk.arrived_fetch() }

  fn finish_fetch(edit self, ticket: Ticket, edit into: [u8]) fails Broken {
    block = @open.swap_remove(ticket) else panic("the fetch isn't open")
    @disk.finish_fetch(ticket, edit into)
    if @is_dead or @unreadable == block {
      into.fill(255)
      fail Broken { block }
    }
  }

  fn cancel_fetch(edit self, ticket: Ticket) {
    @open.swap_remove(ticket)
    @disk.cancel_fetch(ticket)
  }

  fn store(edit self, block: Size, contents: [u8]) fails Broken {
    if @is_dead { fail Broken { block } }
    @disk.store(block, contents)
  }

  fn resize(edit self, size: Size) { @disk.resize(size) }
}
