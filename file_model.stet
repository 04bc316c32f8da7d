// The words that File's claims use. The first three groups serve every job, and each of the rest
// goes with a part in file/.

part of patchwork

// ---- The file's bytes, and what callers' proofs use ----

// The byte that the file holds at an offset.
pub spec fn File.byte(self, offset: Size) -> u8 {
  @byte_in(offset / @block_size, offset % @block_size)
}

spec fn File.byte_in(self, block: Size, at: Int) -> u8 {
  @backlog.byte(block, at) else @device.stored_byte(block, at)
}

// Whether the file is sound, and has the size and the bytes that it had before.
pub spec fn File.is_same_as(self, before: File<D>) -> Bool {
  @is_sound() and @size == before.size and every block: Size { @has_same_bytes(before, block) }
}

// Whether a read of `count` bytes at `offset` would need no fetch.
pub spec fn File.can_read_at_once(self, offset: Size, count: Size) -> Bool {
  size = min(count, @size - offset)
  size <= 0 or every block in offset / @block_size..(offset + size).ceil_div(@block_size) {
    not @lacks(block, offset, size)
  }
}

// Whether the file is sound, and no read or ask is under way.
pub spec fn File.is_idle(self) -> Bool { @is_sound() and @copies.has_none_in_use() }

// A caller may do anything to the device that leaves it as it was, such as letting time pass.
pub proof fn outlasts_waiting<D: Device>(file: File<D>, before: File<D>) {
  require before.is_sound(), file.device.is_as_before(before.device, none)
  require identical(file, File { ..before, device: file.device })
  claim file.is_same_as(before)
}

// ---- Soundness, which every call preserves ----

// Whether the file agrees with its device. A new file on a modeled device does, and each call keeps
// it so. It isn't a claim on the type, since a caller can reach `device`.
pub spec fn File.is_sound(self) -> Bool {
  @device.is_modeled()
    and @device.shape().block_size == @block_size
    and @buffer.size == @block_size
    and @device.shape().size <= @size
    and every block: Size { @is_sound_at(block) }
}

spec fn File.is_sound_at(self, block: Size) -> Bool {
  @has_sound_patches(block)
    and @has_sound_copy(block)
    and @has_sound_ask(block)
    and @is_rightly_skippable(block)
}

// A block's patches lie within it and within the file. The device has zeros past its old size,
// and its fetch will get the bytes before that right. It's only marked if it's a bad block.
spec fn File.has_sound_patches(self, block: Size) -> Bool {
  @backlog.entry(block) is not some(patched)
    or (patched.old_size <= @block_size
      and block * @block_size + max(Int(patched.old_size), 1) <= @size
      and (every at: Int {
        patched.patches.byte(at) is none
          or (0 <= at < @block_size and block * @block_size + at < @size)
      })
      and (every at in Int(patched.old_size)..@block_size { @device.stored_byte(block, at) == 0 })
      and (not patched.is_marked() or D.may_fail(block))
      and (not patched.is_fetching
        or @device.is_all_current(patched.ticket, block, patched.old_size)))
}

// A kept block is in the file, has no open fetch, and its copy is just what the device holds.
spec fn File.has_sound_copy(self, block: Size) -> Bool {
  @copies.get(block) is not some(contents)
    or (block * @block_size < @size
      and @asks.get(block) is none
      and (@backlog.entry(block) is not some(patched) or not patched.is_fetching)
      and contents.size == @block_size
      and every at in 0..@block_size { contents[at] == @device.stored_byte(block, at) })
}

// An asked-for block's fetch is held by the backlog if the block has patches, or else by its ask.
// There it will get right the bytes that still count.
spec fn File.has_sound_ask(self, block: Size) -> Bool {
  @asks.get(block) is not some(ask)
    or (@copies.limit > 0
      and if ask.fetch is some(fetch) {
        @backlog.entry(block) is none
          and fetch.old_size <= @block_size
          and block * @block_size + max(fetch.old_size, 1) <= @size
          and (every at in fetch.old_size..@block_size { @device.stored_byte(block, at) == 0 })
          and @device.is_all_current(fetch.ticket, block, fetch.old_size)
      } else {
        @backlog.entry(block) is some(patched) and patched.is_fetching
      })
}

// Asks only skip a block that no read would fetch.
spec fn File.is_rightly_skippable(self, block: Size) -> Bool {
  not @copies.is_skippable(block) or @needs_no_fetch(block)
}

// Whether a block is kept, or has patches and no old bytes.
spec fn File.needs_no_fetch(self, block: Size) -> Bool {
  @copies.has(block) or (@backlog.entry(block) is some(patched) and patched.old_size == 0)
}

// Whether a threshold is the one that was given, or half the cap if none was or it's above the cap.
spec fn is_right_threshold(threshold: Size, fetch_above: Size?, cap: Size) -> Bool {
  half = cap / 2
  given = fetch_above else return threshold == half
  threshold == if given > cap { half } else { given }
}

// ---- What a step changes, and what it leaves alone ----

// Whether a block holds what it did before.
spec fn File.has_same_bytes(self, before: File<D>, block: Size) -> Bool {
  every at in 0..@block_size { @byte_in(block, at) == before.byte_in(block, at) }
}

// Whether a block has the patches and the old size that it had before.
spec fn File.has_same_patches(self, before: File<D>, block: Size) -> Bool {
  was = before.backlog.entry(block) else return @backlog.entry(block) is none
  @backlog.entry(block) is some(patched)
    and patched.old_size == was.old_size
    and identical(patched.patches, was.patches)
}

// Whether the file is sound, and nothing has changed for any other block, except that it may have
// lost its copy.
spec fn File.changes_only(self, before: File<D>, block: Size) -> Bool {
  @is_sound()
    and @backlog.differs_only_in(before.backlog, block)
    and @copies.sets_only(before.copies, block)
    and @asks.differs_only_in(before.asks, block)
    and @device.changes_only(before.device, block)
    and every other: Size { other == block or @has_same_bytes(before, other) }
}

// Whether a block that had no patches still has none, and hasn't been fetched.
spec fn File.leaves_alone(self, before: File<D>, block: Size) -> Bool {
  before.backlog.entry(block) is not none
    or (@backlog.entry(block) is none
      and @device.times_fetched(block) == before.device.times_fetched(block))
}

// Whether all that has happened is that patched blocks were fetched or settled.
spec fn File.only_settles(self, before: File<D>) -> Bool {
  @is_same_as(before) and every block: Size { @leaves_alone(before, block) }
}

// Whether all that has happened is that fetches were started or shared.
spec fn File.only_asks(self, before: File<D>) -> Bool {
  @is_same_as(before)
    and @copies.is_same_as(before.copies)
    and @device.shape() == before.device.shape()
    and every block: Size {
      before.backlog.entry(block) is not some(was)
        or (@backlog.entry(block) is some(patched)
          and patched.old_size == was.old_size
          and identical(patched.patches, was.patches))
    }
}

// Whether all that has happened is that blocks were found to need no fetch.
spec fn File.only_notes_skips(self, before: File<D>) -> Bool {
  identical(self, File { ..before, copies: @copies })
    and @copies.is_same_as(before.copies)
    and (@is_sound() or not before.is_sound())
}

// ---- Writing ----

// Whether a block holds what it did before, except for its part of a write at `offset` in the file.
spec fn File.has_write(self, before: File<D>, block: Size, offset: Int, bytes: [u8]) -> Bool {
  every at in 0..@block_size {
    @byte_in(block, at)
      == (bytes.get(block * @block_size + at - offset) else before.byte_in(block, at))
  }
}

// Whether a write of `count` bytes at `offset` touches a block, and covers it with the help of the
// block's patches.
spec fn File.is_covered(self, block: Size, offset: Int, count: Int) -> Bool {
  start = offset - block * @block_size
  count > 0
    and -count < start < @block_size
    and @backlog.covers_with(block, @block_size, start, start + count)
}

// Whether a write of `count` bytes at `offset` touches a block on which the device may fail.
spec fn File.touches_bad_block(self, offset: Int, count: Int) -> Bool {
  count > 0 and any block: Size {
    -count < offset - block * @block_size < @block_size and D.may_fail(block)
  }
}

// ---- Reading and asking ----

// Whether `count` bytes at `offset` touch a block that the device may fail to fetch.
spec fn File.touches_unreadable_block(self, offset: Int, count: Int) -> Bool {
  count > 0 and any block: Size {
    -count < offset - block * @block_size < @block_size and D.may_fail_to_fetch(block)
  }
}

// Whether a block isn't kept, and its part of a range has old bytes that no patch covers.
spec fn File.lacks(self, block: Size, offset: Int, count: Int) -> Bool {
  start = max(offset - block * @block_size, 0)
  end = min(offset + count - block * @block_size, @block_size)
  not @copies.has(block)
    and start < min(@device.shape().size - block * @block_size, @block_size)
    and (@backlog.entry(block) is not some(patched)
      or any at in start..min(end, Int(patched.old_size)) { patched.patches.byte(at) is none })
}

// Whether a read can get its part of a block from `source` without the device.
spec fn File.is_at_hand(self, block: Size, source: Source) -> Bool {
  source is :memory or (source is :kept and @copies.has(block))
}

// Whether a read can get its part of a block from `source`.
spec fn File.can_read_from(self, block: Size, start: Int, end: Int, source: Source) -> Bool {
  match source {
    :memory => every at in max(start, 0)..min(end, @block_size) {
      @backlog.byte(block, at) is not none or @device.stored_byte(block, at) == 0
    }
    :kept | :already_fetching => true
    :settling => @asks.get(block) is none
    :asked => @backlog.entry(block) is none
    :fetch(ticket) => @is_bare(block) and @device.is_all_current(ticket, block, @block_size)
  }
}

// Whether the file is sound, and a read can get a span of one of its blocks from `source`.
spec fn File.can_read_span(self, block: Size, span: Span, source: Source) -> Bool {
  @is_sound()
    and block * @block_size < @size
    and @can_read_from(block, span.start, span.end, source)
}

// Whether reading a span has changed none of the file's bytes, and has only failed on a block that
// can't be fetched. If it's done, `into` has the span's bytes, and is otherwise as it `was`.
spec fn File.has_read_span(
  self,
  before: File<D>,
  block: Size,
  span: Span,
  was: [u8],
  into: [u8],
  is_done: Bool,
) -> Bool {
  @is_same_as(before)
    and @changes_only(before, block)
    and (is_done or D.may_fail_to_fetch(block))
    and (not is_done or every i in 0..min(was.size, into.size) {
      into[i]
        == if span.at <= i < span.at + span.end - span.start {
          before.byte_in(block, span.start + i - span.at)
        } else {
          was[i]
        }
    })
}

// Whether a read's own fetch of a block, if that's its source, is still open and is no ask's.
spec fn File.can_abandon(self, block: Size, source: Source) -> Bool {
  match source {
    :memory | :kept | :already_fetching | :asked => true
    :settling => @asks.get(block) is none
    :fetch(ticket) => @is_bare(block) and @device.fetched_block(ticket) == block
  }
}

// Whether a block has no patches, no copy and no ask.
spec fn File.is_bare(self, block: Size) -> Bool {
  @backlog.entry(block) is none and not @copies.has(block) and @asks.get(block) is none
}

// Whether a fetch will give all that a bare block's copy needs, which is its first `old_size`
// bytes.
spec fn File.can_keep(self, block: Size, ticket: Ticket, old_size: Int) -> Bool {
  @is_sound()
    and @is_bare(block)
    and block * @block_size < @size
    and @device.is_all_current(ticket, block, old_size)
    and every at in old_size..@block_size { @device.stored_byte(block, at) == 0 }
}

// ---- Resizing ----

// Whether a block's patches can be cut, now that the device has been.
spec fn File.can_cut_patches(self, block: Size, size: Int) -> Bool {
  @has_open_fetch(block, size)
    and @has_open_ask(block, size)
    and (@backlog.entry(block) is not some(patched)
      or (block * @block_size < @size
        and patched.old_size <= @block_size
        and every at: Int { patched.patches.byte(at) is none or 0 <= at < @block_size }))
}

// Whether a block's patches are as they should be partway through a cut to `size`.
spec fn File.is_cut(self, before: File<D>, block: Size, size: Int, is_done: Bool) -> Bool {
  left = max(size - block * @block_size, 0)
  (every at: Int {
    @backlog.byte(block, at)
      == if is_done and at >= left { none } else { before.backlog.byte(block, at) }
  })
    and (@backlog.entry(block) is not some(patched)
      or (before.backlog.entry(block) is some(was)
        and (left > 0 or not is_done)
        and patched.standing == was.standing
        and patched.fetch() == was.fetch()
        and patched.old_size
          == (if is_done { min(Int(was.old_size), left) } else { Int(was.old_size) })))
}

// Whether a block's ask is as it was, except that it holds the fetch if the patches have all gone.
spec fn File.has_handed_back(self, before: File<D>, block: Size, size: Int) -> Bool {
  left = max(size - block * @block_size, 0)
  if before.asks.has(block)
      and before.backlog.entry(block) is some(was)
      and was.is_fetching
      and @backlog.entry(block) is none {
    @asks.get(block)?.fetch is some(fetch)
      and fetch.ticket == was.ticket
      and fetch.old_size == min(Int(was.old_size), left)
  } else {
    @asks.get(block) == before.asks.get(block)
  }
}

// Whether the fetch that the backlog holds for a block, if any, will get right the bytes that a cut
// to `size` leaves.
spec fn File.has_open_fetch(self, block: Size, size: Int) -> Bool {
  left = size - block * @block_size
  @backlog.entry(block) is not some(patched)
    or not patched.is_fetching
    or (patched.old_size <= @block_size
      and @device.is_all_current(patched.ticket, block, min(Int(patched.old_size), left)))
}

// The same, for the fetch that its ask holds.
spec fn File.has_open_ask(self, block: Size, size: Int) -> Bool {
  left = size - block * @block_size
  @asks.get(block)?.fetch is not some(fetch)
    or (fetch.old_size <= @block_size
      and @device.is_all_current(fetch.ticket, block, min(fetch.old_size, left)))
}

// Whether a block's ask can be cut, now that its patches have been.
spec fn File.can_cut_ask(self, block: Size, size: Int) -> Bool {
  @has_open_ask(block, size) and (@asks.get(block) is none or block * @block_size < @size)
}

// Whether a block's ask is as it should be partway through a truncation to `size`, and its other
// fetches are as they were.
spec fn File.has_cut_ask(self, before: File<D>, block: Size, size: Int, is_done: Bool) -> Bool {
  left = size - block * @block_size
  (if before.asks.get(block) is some(was) and not (is_done and left <= 0) {
    @asks.get(block) is some(ask)
      and if was.fetch is some(held) {
        ask.fetch is some(fetch)
          and fetch.ticket == held.ticket
          and fetch.old_size == if is_done { min(held.old_size, left) } else { held.old_size }
      } else {
        ask.fetch is none
      }
  } else {
    @asks.get(block) is none
  })
    and ((is_done and left <= 0) or every ticket: Ticket {
      before.device.fetched_block(ticket) != block
        or (@device.fetched_block(ticket) == block and every at in 0..@device.shape().block_size {
          @device.is_current(ticket, at) or not before.device.is_current(ticket, at)
        })
    })
}

// ---- Background work ----

// Whether there's a failure to pass on, if any block has been passed over.
spec fn File.reports(self, failure: D.Failure?) -> Bool {
  failure is not none or @backlog.passes_over_none()
}

// Whether background work has no more to start: memory is down to `target`, the queue is full, or
// no block is waiting.
spec fn File.has_filled_queue(self, target: Size) -> Bool {
  @backlog.memory <= target
    or @background_count() >= @queue_depth
    or every block: Size { @backlog.waiting(block) == 0 }
}

spec data Blocks { numbers: List<Size> }

// Whether `retried` lists different blocks, each of which has failed in this call. If `is_idle`,
// none of them needs a fetch, so it was their stores that failed.
spec fn File.lists_failures(self, retried: [Size], is_idle: Bool) -> Bool {
  every at, block in retried {
    @backlog.is_passed_over(block)
      and (not is_idle or @can_settle_at_once(block))
      and every earlier in 0..at { retried[earlier] != block }
  }
}

// Whether more than `patience` blocks that were marked in `before`, and not passed over, have been
// retried in vain.
spec fn File.has_given_up(self, before: Backlog, patience: Int, is_idle: Bool) -> Bool {
  any retried: Blocks {
    retried.numbers.size > patience
      and @lists_failures(retried.numbers, is_idle)
      and every block in retried.numbers { before.entry(block)?.standing == :marked }
  }
}

spec fn File.can_settle_at_once(self, block: Size) -> Bool {
  @copies.has(block)
    or (@backlog.entry(block) is some(patched)
      and every at in 0..min(@block_size, Int(patched.old_size)) {
        patched.patches.byte(at) is not none
      })
}

// ---- Settling a block ----

// Whether a piece, if there is one, has some bytes and lies within a block.
spec fn File.fits(self, piece: Piece?) -> Bool {
  piece is not some(Piece { start, bytes }) or start < start + bytes.size <= @block_size
}

// What a piece, if there is one, writes at `at` in its block.
spec fn piece_byte(piece: Piece?, at: Int) -> u8? {
  Piece { start, bytes } = try piece
  bytes.get(at - start)
}

// Whether a block's patches and a piece leave none of its first `size` bytes uncovered.
spec fn File.is_covered_by(self, block: Size, size: Int, piece: Piece?) -> Bool {
  if piece is some(Piece { start, bytes }) {
    @backlog.covers_with(block, size, start, start + bytes.size)
  } else {
    @backlog.covers_with(block, size, 0, 0)
  }
}

// Whether neither an ask nor the backlog has a fetch of a block.
spec fn File.has_no_fetch(self, block: Size) -> Bool {
  @asks.get(block) is none
    and (@backlog.entry(block) is not some(patched) or not patched.is_fetching)
}

// Whether the buffer has just what the device holds for a block, which is in the file.
spec fn File.has_block_in_buffer(self, block: Size) -> Bool {
  block * @block_size < @size
    and every at in 0..@block_size { @buffer[at] == @device.stored_byte(block, at) }
}

// Whether it has those of them that the block's patches and a piece don't cover.
spec fn File.has_old_bytes_in_buffer(self, block: Size, piece: Piece?) -> Bool {
  every at in 0..@block_size {
    piece_byte(piece, at) is not none
      or @backlog.byte(block, at) is not none
      or @buffer[at] == @device.stored_byte(block, at)
  }
}

// Whether it has what the file held in a block before, with a piece laid over that.
spec fn File.has_new_bytes_in_buffer(self, before: File<D>, block: Size, piece: Piece?) -> Bool {
  every at in 0..@block_size {
    @buffer[at] == (piece_byte(piece, at) else before.byte_in(block, at))
  }
}

// Whether a block has been stored, or is passed over with its patches as they were, and no other
// block's patches have changed. The same blocks are kept, unless a read or an ask was after it.
spec fn File.has_tried(self, before: File<D>, block: Size) -> Bool {
  @backlog.differs_only_in(before.backlog, block)
    and @backlog.is_done_with(block)
    and (@backlog.entry(block) is none or @has_same_patches(before, block))
    and (before.copies.is_in_use(block)
      or before.asks.has(block)
      or every other: Size { @copies.has(other) == before.copies.has(other) })
}

// Whether the file is as it should be after settling a block. Its bytes and size have only changed
// by the piece, and only if the block was stored. If it wasn't, it's a bad block.
spec fn File.has_settled(
  self,
  before: File<D>,
  block: Size,
  piece: Piece?,
  is_stored: Bool,
) -> Bool {
  @changes_only(before, block)
    and (is_stored or D.may_fail(block))
    and if is_stored and piece is some(Piece { start, bytes }) {
      @has_write(before, block, block * @block_size + start, bytes)
        and @size == max(before.size, block * @block_size + start + bytes.size)
    } else {
      @has_same_bytes(before, block) and @size == before.size
    }
}
