// Writing: storing the blocks that a write covers, and making room to hold the rest as patches.

part of patchwork

// Writes `bytes` at `offset`, and grows the file if they end past it. Any gap reads as zeros. It
// waits for a fetch only if there's no room for a patch. It fails only if it's too large, or if a
// fetch or a store that it started fails on one of its own blocks. Then each block has either all
// of its part of the write or none of it.
pub simd fn File.write(edit self, offset: Size, bytes: [u8]) fails D.Failure | TooLarge {
  claim if (old self).is_sound() {
    @is_sound()
      and if succeeds {
        @size == (if bytes.is_empty() { old @size } else { max(old @size, offset + bytes.size) })
          and every at: Size {
            @byte(at) == (bytes.get(at - offset) else (old self).byte(at))
          }
      } else {
        old @size <= @size <= max(old @size, offset + bytes.size) and every block: Size {
          @has_same_bytes(old self, block) or @has_write(old self, block, offset, bytes)
        }
      }
  }

  claim (fails TooLarge) == (offset + bytes.size > max_file_size)

  // A bad block never makes a write to other blocks fail.
  claim if (old self).is_sound() and offset + bytes.size <= max_file_size {
    succeeds or @touches_bad_block(offset, bytes.size)
  }

  // A block that it covers is stored, and isn't fetched.
  claim if (old self).is_sound() {
    every block: Size {
      not (old self).is_covered(block, offset, bytes.size)
        or (@device.times_fetched(block) == (old @device).times_fetched(block)
          and (fails or @backlog.entry(block) is none))
    }
  }

  // Of the other blocks, it fetches or settles the fullest first, and marked ones last.
  claim if succeeds {
    @backlog.took_turns(
      old @backlog,
      offset / @block_size,
      (offset + bytes.size - 1) / @block_size + 1,
    )
  }

  // Its background work fills the queue, unless the bound on its retries stops it.
  claim if succeeds and not bytes.is_empty() {
    @has_filled_queue(@threshold) or any retried: Blocks {
      retried.numbers.size > @queue_depth
        and @lists_failures(retried.numbers, (old self).is_idle())
        and every block in retried.numbers { (old @backlog).is_marked(block) }
    }
  }

  if bytes.size > max_file_size - offset { fail TooLarge {} }
  @begin_call()
  if bytes.is_empty() { return }

  (block, start) = @locate(offset)
  if start + bytes.size <= @block_size
      and not @asks.has(block)
      and @backlog.try_add_quickly(block, @block_size, start, bytes, @stored_size(block)) {
    @size = max(@size, offset + bytes.size)
  } else {
    @write_blocks(offset, bytes)
  }

  prove if (old self).is_sound() {
    @is_sound() and every other: Size { @has_write(old self, other, offset, bytes) }
  }

  // The write has been made, so a failure now only marks its block. Its patience is limited, or on
  // a full device every write would retry every marked block.
  var failure: D.Failure? = none
  @work_in_background(@threshold, @queue_depth, edit failure)

  // What holds block by block holds at each offset.
  proof if (old self).is_sound() { is_written_throughout(self, old self, offset, bytes) }
}

fn File.write_blocks(edit self, offset: Size, bytes: [u8]) {
  proved require not bytes.is_empty()
  claim @backlog.readmits_none(old @backlog)
  claim if (old self).is_sound() {
    @is_sound()
      and if succeeds {
        @size == max(old @size, offset + bytes.size)
          and every block: Size { @has_write(old self, block, offset, bytes) }
      } else {
        old @size <= @size <= max(old @size, offset + bytes.size) and every block: Size {
          @has_same_bytes(old self, block) or @has_write(old self, block, offset, bytes)
        }
      }
  }

  claim if (old self).is_sound() {
    every block: Size {
      not (old self).is_covered(block, offset, bytes.size)
        or (@device.times_fetched(block) == (old @device).times_fetched(block)
          and (fails or @backlog.entry(block) is none))
    }
  }

  claim if succeeds {
    @backlog.took_in_order(
      old @backlog,
      offset / @block_size,
      (offset + bytes.size - 1) / @block_size + 1,
    )
  }

  claim if (old self).is_sound() { succeeds or @touches_bad_block(offset, bytes.size) }

  // Covered blocks go first, so that making room for a patch can't fetch one of them.
  first = offset / @block_size
  last = (offset + bytes.size - 1) / @block_size
  is_first_stored = @store_if_covered(first, offset, bytes)
  for block in first + 1..last {
    invariant @backlog.took_in_order(old @backlog, first, last + 1)
    invariant @backlog.readmits_none(old @backlog)
    invariant if (old self).is_sound() {
      @is_sound()
        and old @size <= @size <= max(old @size, offset + bytes.size)
        and (not is_first_stored or @size >= min(offset + bytes.size, (first + 1) * @block_size))
        and @device.starts_no_fetch(old @device)
        and every other: Size {
          if first < other < block or (other == first and is_first_stored) {
            @has_write(old self, other, offset, bytes) and @backlog.entry(other) is none
          } else {
            @has_same_bytes(old self, other)
              and identical(@backlog.entry(other), (old @backlog).entry(other))
          }
        }
    }

    _ = @store_if_covered(block, offset, bytes)
  }

  if last > first and not @store_if_covered(last, offset, bytes) { @hold(last, offset, bytes) }
  if not is_first_stored { @hold(first, offset, bytes) }
}

// Stores a write's part of one block, if that and the block's patches leave none of it uncovered.
fn File.store_if_covered(edit self, block: Size, offset: Size, bytes: [u8]) -> Bool {
  proved require not bytes.is_empty() and -bytes.size < offset - block * @block_size < @block_size
  claim if succeeds { result == (old self).is_covered(block, offset, bytes.size) }
  claim if (old self).is_sound() {
    @changes_only(old self, block)
      and @device.starts_no_fetch(old @device)
      and if succeeds and result {
        @has_write(old self, block, offset, bytes)
          and @backlog.entry(block) is none
          and @size == max(old @size, min(offset + bytes.size, (block + 1) * @block_size))
      } else {
        @has_same_bytes(old self, block) and @size == old @size
      }
  }

  claim if (old self).is_sound() { succeeds or D.may_fail(block) }
  claim if succeeds and not result { identical(self, old self) }
  claim @backlog.readmits_none(old @backlog)
  claim @backlog.differs_only_in(old @backlog, block)

  Span { start, end, at } = @span(block, offset, bytes.size)
  if not @backlog.would_cover(block, @block_size, start, end) { return false }
  @store_write(block, Piece { start, bytes: bytes[at..at + end - start] })
  true
}

// Holds a write's part of one block as a patch, after making room for it. It's written through if
// it could never fit, or if the block that it waits for is its own or fails.
fn File.hold(edit self, block: Size, offset: Size, bytes: [u8]) {
  proved require not bytes.is_empty() and -bytes.size < offset - block * @block_size < @block_size
  claim if (old self).is_sound() {
    @is_sound()
      and (every other: Size {
        other == block or (@has_same_bytes(old self, other) and @leaves_alone(old self, other))
      })
      and if succeeds {
        @has_write(old self, block, offset, bytes)
          and @size == max(old @size, min(offset + bytes.size, (block + 1) * @block_size))
      } else {
        @has_same_bytes(old self, block) and @size == old @size
      }
  }

  claim if (old self).is_sound() { succeeds or D.may_fail(block) }
  claim if succeeds { @backlog.took_in_order(old @backlog, block, block + 1) }
  claim @backlog.readmits_none(old @backlog)

  Span { start, end, at } = @span(block, offset, bytes.size)
  piece = Piece { start, bytes: bytes[at..at + end - start] }
  while @backlog.could_hold(piece.bytes.size) {
    invariant @backlog.took_in_order(old @backlog, block, block + 1)
    invariant @backlog.readmits_none(old @backlog)
    invariant if (old self).is_sound() { @only_settles(old self) }

    if @try_hold(block, start, piece.bytes) { return }

    // A block that has arrived is background work, so if it fails, there may still be room.
    var failure: D.Failure? = none
    if @arrived_slot() is some(slot) {
      if @backlog.blocks[slot].block != block {
        @settle(slot, edit failure)
      } else if @settle_in_buffer(slot, piece) is :stored {
        return
      }

      continue
    }

    victim = @backlog.next() else break
    if @backlog.blocks[victim].block == block { break }
    @settle_in_turn(victim, edit failure)
    if failure is not none { break }
  }

  @store_write(block, piece)
}

// Holds some bytes as a patch, if there's room.
inline fn File.try_hold(edit self, block: Size, start: Offset, bytes: [u8]) -> Bool {
  proved require not bytes.is_empty() and start + bytes.size <= @block_size
  claim @backlog.readmits_none(old @backlog)
  claim @backlog.differs_only_in(old @backlog, block)
  claim @size
    == if result { max(old @size, block * @block_size + start + bytes.size) } else { old @size }
  claim if (old self).is_sound() {
    @changes_only(old self, block)
      and if result {
        @has_write(old self, block, block * @block_size + start, bytes)
      } else {
        @only_settles(old self)
      }
  }

  fetch = @asks.get(block)?.fetch
  if not @backlog.try_add(block, fetch?.old_size else @stored_size(block), start, bytes) {
    return false
  }

  @size = max(@size, block * @block_size + start + bytes.size)

  // This is an asked-for block's first patch, so the backlog takes over its fetch.
  if fetch is some(Fetch { ticket, .. }) {
    @asks.set_fetch(block, none)
    @backlog.set_fetch(@backlog.find(block) else panic("the block has a patch"), ticket)
  }

  true
}
