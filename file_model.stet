// The words that File's claims use.

part of patchwork

// The byte that the file holds at an offset.
pub spec fn File.byte(self, offset: Size) -> u8 {
  @byte_in(offset / @block_size, offset % @block_size)
}

spec fn File.byte_in(self, block: Size, at: Int) -> u8 {
  @backlog.byte(block, at) else @device.stored_byte(block, at)
}

// Whether the file agrees with its device. A new file on a modeled device does, and each call keeps
// it so. It isn't a claim on the type, since a caller can reach `device`.
pub spec fn File.is_sound(self) -> Bool {
  @device.is_modeled()
    and @device.shape().block_size == @block_size
    and @buffer.size == @block_size
    and @device.shape().size <= @size
    and every block: Size { @is_sound_at(block) }
}

// A block's patches lie within it and within the file. The device has zeros past the bytes that it
// keeps, and its fetch will get those bytes right. It's only marked if it's a bad block.
spec fn File.is_sound_at(self, block: Size) -> Bool {
  @backlog.entry(block) is not some(patched)
    or (patched.kept <= @block_size
      and block * @block_size + max(Int(patched.kept), 1) <= @size
      and (every at: Int {
        patched.patches.byte(at) is none
          or (0 <= at < @block_size and block * @block_size + at < @size)
      })
      and (every at in Int(patched.kept)..@block_size { @device.stored_byte(block, at) == 0 })
      and (not patched.is_marked() or D.may_fail(block))
      and (not patched.is_fetching or @device.is_all_current(patched.ticket, block, patched.kept)))
}

// Whether a block holds what it did before.
spec fn File.keeps(self, before: File<D>, block: Size) -> Bool {
  every at in 0..@block_size { @byte_in(block, at) == before.byte_in(block, at) }
}

// Whether a block holds what it did before, except for its part of a write at `offset` in the file.
spec fn File.has_write(self, before: File<D>, block: Size, offset: Int, bytes: [u8]) -> Bool {
  every at in 0..@block_size {
    @byte_in(block, at)
      == (bytes.get(block * @block_size + at - offset) else before.byte_in(block, at))
  }
}

// Whether the file is sound, and has the size and the bytes that it had before.
pub spec fn File.is_same_as(self, before: File<D>) -> Bool {
  @is_sound() and @size == before.size and every block: Size { @keeps(before, block) }
}

// Whether a block that had no patches still has none, and hasn't been fetched.
spec fn File.leaves_alone(self, before: File<D>, block: Size) -> Bool {
  before.backlog.entry(block) is not none
    or (@backlog.entry(block) is none
      and @device.times_fetched(block) == before.device.times_fetched(block))
}

// Whether all that has happened is that patched blocks were fetched or settled.
spec fn File.only_settles(self, before: File<D>) -> Bool {
  @is_same_as(before) and every block: Size { @leaves_alone(before, block) }
}

// Whether there's a failure to pass on, if any block has been passed over.
spec fn File.reports(self, failure: D.Failure?) -> Bool {
  failure is not none or @backlog.passes_over_none()
}

// Whether the file is sound, and nothing has changed for any other block.
spec fn File.changes_only(self, before: File<D>, block: Size) -> Bool {
  @is_sound()
    and @backlog.differs_only_in(before.backlog, block)
    and @device.changes_only(before.device, block)
    and every other: Size { other == block or @keeps(before, other) }
}

// Whether a write of `count` bytes at `offset` touches a block, and covers it with the help of the
// block's patches.
spec fn File.is_covered(self, block: Size, offset: Int, count: Int) -> Bool {
  start = offset - block * @block_size
  count > 0
    and -count < start < @block_size
    and @backlog.covers_with(block, @block_size, start, start + count)
}

// Whether a write of `count` bytes at `offset` touches a block on which the device may fail.
spec fn File.touches_bad_block(self, offset: Int, count: Int) -> Bool {
  count > 0 and any block: Size {
    -count < offset - block * @block_size < @block_size and D.may_fail(block)
  }
}

// Whether a read can get its part of a block from `source`.
spec fn File.is_ready(self, block: Size, start: Int, end: Int, source: Source) -> Bool {
  match source {
    :memory => every at in max(start, 0)..min(end, @block_size) {
      @backlog.byte(block, at) is not none or @device.stored_byte(block, at) == 0
    }
    :kept | :background | :settling | :asked => true
    :fetch(ticket) =>
      @backlog.entry(block) is none and @device.is_all_current(ticket, block, @block_size)
  }
}

// Whether a read's own fetch of a block with no patches, if that's its source, is still open.
spec fn File.can_abandon(self, block: Size, source: Source) -> Bool {
  source is not :fetch(ticket)
    or (@backlog.entry(block) is none and @device.fetched_block(ticket) == block)
}

// Whether a block is as it should be partway through a truncation to `size`.
spec fn File.is_cut(self, before: File<D>, block: Size, size: Int, is_done: Bool) -> Bool {
  left = max(size - block * @block_size, 0)
  (every at: Int {
    @backlog.byte(block, at)
      == if is_done and at >= left { none } else { before.backlog.byte(block, at) }
  })
    and (@backlog.entry(block) is not some(patched)
      or (before.backlog.entry(block) is some(was)
        and (left > 0 or not is_done)
        and patched.standing == was.standing
        and patched.kept == (if is_done { min(Int(was.kept), left) } else { Int(was.kept) })
        and (not patched.is_fetching
          or @device.is_all_current(patched.ticket, block, min(Int(was.kept), left)))))
}

// A caller may do anything to the device that leaves it as it was, such as letting time pass.
pub proof fn outlasts_waiting<D: Device>(file: File<D>, before: File<D>) {
  require before.is_sound(), file.device.is_as_before(before.device, none)
  require identical(file, File { ..before, device: file.device })
  claim file.is_same_as(before)
}
