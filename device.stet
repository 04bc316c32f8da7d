// What a File needs of the storage beneath it.

pub module

part device_model

pub type BlockSize = Int where 1 <= it < 1 << 32

// Names a fetch. No two fetches that are open on a device have the same ticket.
pub type Ticket = Int

// New bytes for some of a block.
pub trait Overlay {
  spec new_byte(self, at: Int) -> u8?

  lay_over(self, edit block: [u8])
    claim every at in 0..block.size { block[at] == (@new_byte(at) else (old block)[at]) }
}

// One file's bytes, which can only be read and written a block at a time. Like an ordinary file, it
// has a size in bytes, and whatever lies past its end or was never written reads as zeros.
//
// A fetch is open from `start_fetch` until `finish_fetch` or `cancel_fetch`. Fetches may arrive in
// any order, and each may see its block as it was at any time while it was open. Stores and resizes
// take effect in the order of their calls, and one that fails has to change nothing.
//
// The claims say the same for proofs. They ask nothing of a device that leaves out the spec
// members.
pub trait Device: Owned {
  type Failure

  // This must never change.
  block_size(self) -> BlockSize
    claim @modeled_shape() is not some(shape) or result == shape.block_size

  size(self) -> Size
    claim @modeled_shape() is not some(shape) or result == shape.size

  // Starts reading a block, without waiting for it.
  inline start_fetch(edit self, block: Size) -> Ticket
    claim if (old self).is_modeled() { @has_started(old self, result, block) }

  // Returns an open fetch that `finish_fetch` wouldn't have to wait for, if there is one.
  inline arrived_fetch(edit self) -> Ticket?
    claim if (old self).is_modeled() {
      @is_as_before(old self, none)
        and (result is not some(ticket) or @fetched_block(ticket) is not none)
    }

  // Waits for a fetch, and fills `into`, which is one block long. Even a failure closes the fetch.
  finish_fetch(edit self, ticket: Ticket, edit into: [u8]) fails Self.Failure
    claim if (old self).can_finish(ticket, into.size) {
      @is_as_before(old self, ticket)
        and if fails { (old self).may_fail_on(ticket) } else { (old self).shows(ticket, 0, into) }
    }

  cancel_fetch(edit self, ticket: Ticket)
    claim if (old self).is_modeled() and (old self).fetched_block(ticket) is not none {
      @is_as_before(old self, ticket)
    }

  // Replaces a block, and grows the device if that ends past its size. `contents` is shorter than a
  // block only if the file ends there.
  store(edit self, block: Size, contents: [u8]) fails Self.Failure
    require contents.size <= @block_size()
    claim if (old self).can_store(block, contents.size) {
      if fails {
        @is_as_before(old self, none) and Self.may_fail(block) and Self.can_stores_fail()
      } else {
        @has_stored(old self, block, contents)
      }
    }

  // Cuts the device short, or extends it with zeros.
  resize(edit self, size: Size) fails Self.Failure
    claim if (old self).is_modeled() {
      if fails { @is_as_before(old self, none) } else { @has_resized(old self, size) }
    }

  // The rest are optional. A device whose blocks are in memory can give its own versions of the
  // next four, so that the same is done without copying a block. `scratch` is one block long.

  // A read has to tell a failed store from a failed fetch, so it only uses `finish_and_store` if
  // this is false.
  can_stores_fail() -> Bool { true }

  // A hint that a few bytes at `start` in a block that's being fetched will soon be changed.
  will_patch(edit self, _block: Size, _start: Size) {
    claim if (old self).is_modeled() { @is_as_before(old self, none) }
  }

  // Finishes a fetch, and shows its block to `look`.
  finish_and_look(edit self, ticket: Ticket, edit scratch: [u8], look: fn([u8]))
      fails Self.Failure {
    @finish_fetch(ticket, edit scratch)
    look(scratch)
  }

  // Finishes a fetch of `block`, and stores the whole block as `change` leaves it.
  inline finish_and_store(
    edit self,
    ticket: Ticket,
    block: Size,
    edit scratch: [u8],
    change: fn(edit [u8]),
  ) fails Self.Failure {
    @finish_fetch(ticket, edit scratch)
    change(edit scratch)
    @store(block, scratch)
  }

  // These are a File's uses of the last two, since a claim can't say what a closure does. There's
  // no need to replace them. Each fills `window` with the block's bytes from `start` on.

  inline finish_and_copy(
    edit self,
    ticket: Ticket,
    edit scratch: [u8],
    start: Size,
    edit window: [u8],
  ) fails Self.Failure {
    claim if (old self).can_finish(ticket, scratch.size) {
      @is_as_before(old self, ticket)
        and if fails {
          (old self).may_fail_on(ticket)
        } else {
          (old self).shows(ticket, start, window)
        }
    }

    @finish_and_look(
      ticket,
      edit scratch,
      bytes => window.copy_from(bytes[start..start + window.size]),
    )
  }

  inline finish_and_patch(
    edit self,
    ticket: Ticket,
    block: Size,
    edit scratch: [u8],
    patches: any Overlay,
    start: Size,
    edit window: [u8],
  ) fails Self.Failure {
    claim if (old self).can_finish(ticket, scratch.size)
        and (old self).is_all_current(ticket, block, scratch.size) {
      if fails {
        @is_as_before(old self, ticket)
          and Self.may_fail(block)
          and (Self.can_stores_fail() or Self.may_fail_to_fetch(block))
      } else {
        @has_patched(old self, ticket, block, patches) and every i in 0..window.size {
          start + i < scratch.size and window[i] == @stored_byte(block, start + i)
        }
      }
    }

    @finish_and_store(ticket, block, edit scratch, (edit bytes) => {
      patches.lay_over(edit bytes)
      window.copy_from(bytes[start..start + window.size])
    })
  }

  // A device that gives these spec members has to prove the claims above. In return, it's proved
  // what a File on it reads and stores.

  spec modeled_shape(self) -> Shape? { none }

  spec stored_byte(self, _block: Size, _at: Int) -> u8 { 0 }

  // The block that a fetch is for, if it's open.
  spec fetched_block(self, _ticket: Ticket) -> Size? { none }

  // Whether a fetch is sure to give the byte that its block now has at `at`.
  spec is_current(self, _ticket: Ticket, _at: Int) -> Bool { false }

  spec times_fetched(self, _block: Size) -> Int { 0 }

  // Whether a fetch or a store of this block can ever fail. File is proved for any such set of bad
  // blocks, so there's no need to replace this.
  spec may_fail(_block: Size) -> Bool { true }

  // The same for its fetches alone, which may work while its stores fail.
  spec may_fail_to_fetch(_block: Size) -> Bool { true }
}
