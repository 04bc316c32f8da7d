// The words that Device's claims use.

part of device

pub spec data Shape { block_size: Int, size: Int }

// Whether the device describes itself for proofs, and has only zeros past its end.
pub spec fn Device.is_modeled(self) -> Bool {
  @modeled_shape() is some(shape) and every block: Size {
    every at in 0..shape.block_size {
      block * shape.block_size + at < shape.size or @stored_byte(block, at) == 0
    }
  }
}

pub spec fn Device.shape(self) -> Shape { @modeled_shape() else Shape { block_size: 0, size: 0 } }

pub spec fn Device.can_finish(self, ticket: Ticket, size: Int) -> Bool {
  @is_modeled() and @fetched_block(ticket) is not none and size == @shape().block_size
}

pub spec fn Device.may_fail_on(self, ticket: Ticket) -> Bool {
  @fetched_block(ticket) is some(block) and Self.may_fail(block) and Self.may_fail_to_fetch(block)
}

pub spec fn Device.can_store(self, block: Size, size: Int) -> Bool {
  @is_modeled()
    and (size == @shape().block_size or block * @shape().block_size + size >= @shape().size)
}

// Whether `ticket` is an open fetch of `block`, and is sure to get its first `count` bytes right.
pub spec fn Device.is_all_current(self, ticket: Ticket, block: Size, count: Int) -> Bool {
  @fetched_block(ticket) == block and every at in 0..count { @is_current(ticket, at) }
}

// Whether `bytes` may be what a fetch gives from `start` on.
pub spec fn Device.shows(self, ticket: Ticket, start: Int, bytes: [u8]) -> Bool {
  @fetched_block(ticket) is some(block)
    and start + bytes.size <= @shape().block_size
    and every i in 0..bytes.size {
      not @is_current(ticket, start + i) or bytes[i] == @stored_byte(block, start + i)
    }
}

// Whether each fetch but `closed` is as it was. One only goes stale for a byte that changes.
pub spec fn Device.keeps_fetches(self, before: Self, closed: Ticket?) -> Bool {
  every ticket: Ticket {
    ticket == closed
      or before.fetched_block(ticket) is not some(block)
      or (@fetched_block(ticket) == block and every at in 0..before.shape().block_size {
        if before.is_current(ticket, at)
            and @stored_byte(block, at) == before.stored_byte(block, at) {
          @is_current(ticket, at)
        }
      })
  }
}

pub spec fn Device.keeps_bytes(self, before: Self) -> Bool {
  (@is_modeled() or not before.is_modeled())
    and @modeled_shape() == before.modeled_shape()
    and every block: Size {
      every at in 0..before.shape().block_size {
        @stored_byte(block, at) == before.stored_byte(block, at)
      }
    }
}

pub spec fn Device.starts_no_fetch(self, before: Self) -> Bool {
  every block: Size { @times_fetched(block) == before.times_fetched(block) }
}

// Whether nothing has changed, except that a fetch may have been closed.
pub spec fn Device.is_as_before(self, before: Self, closed: Ticket?) -> Bool {
  @keeps_bytes(before) and @keeps_fetches(before, closed) and @starts_no_fetch(before)
}

pub spec fn Device.has_started(self, before: Self, ticket: Ticket, block: Size) -> Bool {
  before.fetched_block(ticket) is none
    and @is_all_current(ticket, block, before.shape().block_size)
    and @keeps_bytes(before)
    and @keeps_fetches(before, none)
    and every other: Size {
      @times_fetched(other) == before.times_fetched(other) + Int(other == block)
    }
}

// Whether the device has grown to hold `count` bytes of a block, and the others are as they were.
pub spec fn Device.keeps_other_blocks(self, before: Self, block: Size, count: Int) -> Bool {
  Shape { block_size, size } = before.shape()
  (@is_modeled() or not before.is_modeled())
    and @modeled_shape() == Shape { block_size, size: max(size, block * block_size + count) }
    and @starts_no_fetch(before)
    and every other: Size {
      every at in 0..block_size {
        other == block or @stored_byte(other, at) == before.stored_byte(other, at)
      }
    }
}

pub spec fn Device.has_stored(self, before: Self, block: Size, contents: [u8]) -> Bool {
  @keeps_other_blocks(before, block, contents.size)
    and @keeps_fetches(before, none)
    and every at in 0..before.shape().block_size {
      @stored_byte(block, at) == (contents.get(at) else 0)
    }
}

pub spec fn Device.has_patched(
  self,
  before: Self,
  ticket: Ticket,
  block: Size,
  patches: any Overlay,
) -> Bool {
  @keeps_other_blocks(before, block, before.shape().block_size)
    and @keeps_fetches(before, ticket)
    and every at in 0..before.shape().block_size {
      @stored_byte(block, at) == (patches.new_byte(at) else before.stored_byte(block, at))
    }
}

pub spec fn Device.has_resized(self, before: Self, size: Size) -> Bool {
  block_size = before.shape().block_size
  @is_modeled()
    and @modeled_shape() == Shape { block_size, size }
    and @keeps_fetches(before, none)
    and @starts_no_fetch(before)
    and every block: Size {
      every at in 0..block_size {
        @stored_byte(block, at)
          == if block * block_size + at < size { before.stored_byte(block, at) } else { 0 }
      }
    }
}

// Whether the other blocks are as they were, along with their fetches.
pub spec fn Device.changes_only(self, before: Self, block: Size) -> Bool {
  block_size = before.shape().block_size
  (every other: Size {
    other == block
      or (@times_fetched(other) == before.times_fetched(other)
        and every at in 0..block_size { @stored_byte(other, at) == before.stored_byte(other, at) })
  })
    and every ticket: Ticket {
      before.fetched_block(ticket) is not some(other)
        or other == block
        or (@fetched_block(ticket) == other and every at in 0..block_size {
          @is_current(ticket, at) or not before.is_current(ticket, at)
        })
    }
}
