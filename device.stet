// What a File needs of the storage beneath it.

pub module

pub type BlockSize = Int where 1 <= it < 1 << 32

// Names a fetch. No two fetches that are open on a device have the same ticket.
pub type Ticket = Int

// One file's bytes, which can only be read and written a block at a time. Like an ordinary file, it
// has a size in bytes, and whatever lies past its end or was never written reads as zeros.
//
// A fetch is open from `start_fetch` until `finish_fetch` or `cancel_fetch`. Fetches may arrive in
// any order, and each may see its block as it was at any time while it was open. Stores and resizes
// take effect in the order of their calls, and one that fails has to change nothing.
pub trait Device: Owned {
  type Failure

  // This must never change.
  block_size(self) -> BlockSize

  size(self) -> Size

  // Starts reading a block, without waiting for it.
  start_fetch(edit self, block: Size) -> Ticket

  // Returns an open fetch that `finish_fetch` wouldn't have to wait for, if there is one.
  arrived_fetch(edit self) -> Ticket?

  // Waits for a fetch, and fills `into`, which is one block long. Even a failure closes the fetch.
  finish_fetch(edit self, ticket: Ticket, edit into: [u8]) fails Self.Failure

  cancel_fetch(edit self, ticket: Ticket)

  // Replaces a block, and grows the device if that ends past its size. `contents` is shorter than a
  // block only if the file ends there.
  store(edit self, block: Size, contents: [u8]) fails Self.Failure
    require contents.size <= @block_size()

  // Cuts the device short, or extends it with zeros.
  resize(edit self, size: Size) fails Self.Failure

  // The rest are optional. A device whose blocks are in memory can give its own versions, which do
  // the same without copying a block. `scratch` is one block long.

  // A hint that a few bytes at `start` in a block that's being fetched will soon be changed.
  will_patch(edit self, _block: Size, _start: Size) {}

  // Finishes a fetch, and shows its block to `look`.
  finish_and_look(edit self, ticket: Ticket, edit scratch: [u8], look: fn([u8]))
      fails Self.Failure {
    @finish_fetch(ticket, edit scratch)
    look(scratch)
  }

  // Finishes a fetch of `block`, and stores the whole block as `change` leaves it.
  finish_and_store(
    edit self,
    ticket: Ticket,
    block: Size,
    edit scratch: [u8],
    change: fn(edit [u8]),
  ) fails Self.Failure {
    @finish_fetch(ticket, edit scratch)
    change(edit scratch)
    @store(block, scratch)
  }
}
