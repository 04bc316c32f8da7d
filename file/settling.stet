// Settling one block.

part of patchwork

// What a block is being settled for: to give a read its bytes, or to make a write that covers it or
// is written through. The rest is background work, even when a write picks up its own block.
type Purpose = background | read | write

// Settles a block that may not have arrived. Only the next in order is ever waited for.
fn File.settle(edit self, slot: Slot, edit failure: D.Failure?) {
  proved require slot < @backlog.blocks.size
  proved require @backlog.is_next(slot) or not @needs_fetch(slot)
  claim if (old self).is_sound() { @only_settles(old self) }
  claim @backlog.differs_only_in(old @backlog, old @backlog.blocks[slot].block)
  claim @backlog.is_done_with(old @backlog.blocks[slot].block)
  claim @makes_only_wanted_copy(old self, old @backlog.blocks[slot].block)
  claim if (old self).reports(old failure) { @reports(failure) }

  @store_patched(slot, edit failure)
}

// Settles a block whose new contents nobody has to see. If the device fails, the block is marked,
// and the failure is left in `failure` unless that already has one.
inline fn File.store_patched(edit self, slot: Slot, edit failure: D.Failure?) {
  proved require slot < @backlog.blocks.size
  claim if (old self).is_sound() { @only_settles(old self) }
  claim @backlog.differs_only_in(old @backlog, old @backlog.blocks[slot].block)
  claim @backlog.is_done_with(old @backlog.blocks[slot].block)
  claim @makes_only_wanted_copy(old self, old @backlog.blocks[slot].block)
  claim if (old self).reports(old failure) { @reports(failure) }

  var nothing = [u8(0); 0]
  @settle_and_copy(slot, :background, 0, edit nothing) catch problem {
    if failure is none { failure = problem }
  }
}

// Settles a patched block, and fills `window` with its new bytes from `start` on.
inline fn File.settle_and_copy(
  edit self,
  slot: Slot,
  purpose: Purpose,
  start: Offset,
  edit window: [u8],
) {
  proved require slot < @backlog.blocks.size
  claim if (old self).is_sound() {
    @only_settles(old self)
      and @changes_only(old self, old @backlog.blocks[slot].block)
      and (fails or every i in 0..window.size {
        window[i] == (old self).byte_in(old @backlog.blocks[slot].block, start + i)
      })
  }

  claim @backlog.differs_only_in(old @backlog, old @backlog.blocks[slot].block)
  claim if succeeds and purpose != :read { @backlog.entry(old @backlog.blocks[slot].block) is none }
  claim @backlog.is_done_with(old @backlog.blocks[slot].block)
  claim @makes_only_wanted_copy(old self, old @backlog.blocks[slot].block)
  claim if (old self).is_sound() and purpose == :read {
    succeeds or D.may_fail_to_fetch(old @backlog.blocks[slot].block)
  }

  patched = @backlog.blocks[slot]
  block = patched.block
  proof has_one_entry(@backlog, slot)
  prove not @is_sound() or @is_sound_at(block)
  if patched.old_size != @block_size
      or not patched.needs_old(0, @block_size)
      or (purpose == :read and D.can_stores_fail())
      or (@copies.limit > 0 and (@copies.wants(block) or @asks.has(block))) {
    @settle_with(block, purpose, 0, [])
    proof if (old self).is_sound() { is_settling(self, old self, block) }
    return window.copy_from(@buffer[start..start + window.size])
  }

  // Only the patched bytes change, so the device may be able to leave the rest where they are.
  ticket = if patched.is_fetching { patched.ticket } else { @fetch(block) }
  @device.finish_and_patch(
    ticket,
    block,
    edit @buffer,
    patched.patches,
    start,
    edit window,
  ) catch problem {
    @backlog.mark(slot)
    proof if (old self).is_sound() {
      prove @device.changes_only(old @device, block)
      prove @is_sound_at(block)
      stays_sound(self, old self, block)
      is_settling(self, old self, block)
    }

    fail problem
  }

  @backlog.remove(slot)
  proof if (old self).is_sound() {
    prove @device.changes_only(old @device, block)
    prove @is_sound_at(block)
    stays_sound(self, old self, block)
    is_settling(self, old self, block)
  }
}

// Settles a block with `piece` laid over its patches, and leaves its new contents in the buffer,
// and in its copy if it's to have one. If the device fails, the patches stay as they were, and the
// block is marked. If only the store fails, that doesn't fail a read, and the block is still kept
// as usual, unless it was for a write.
fn File.settle_with(edit self, block: Size, purpose: Purpose, start: Offset, piece: [u8]) {
  proved require start + piece.size <= @block_size
  proved require purpose == :write or @backlog.entry(block) is not none
  proved require purpose != :read or piece.is_empty()
  proved require not piece.is_empty() or (start == 0 and @backlog.entry(block) is not none)
  claim if (old self).is_sound() {
    @changes_only(old self, block)
      and if succeeds {
        @has_write(old self, block, block * @block_size + start, piece)
          and @size == max(old @size, block * @block_size + start + piece.size)
          and every at in 0..@block_size { @buffer[at] == @byte_in(block, at) }
      } else {
        @has_same_bytes(old self, block) and @size == old @size
      }
  }

  claim if (old self).is_sound()
      and (old @backlog).covers_with(block, @block_size, start, start + piece.size) {
    @device.starts_no_fetch(old @device)
  }

  claim @backlog.differs_only_in(old @backlog, block)
  claim if succeeds and purpose != :read { @backlog.entry(block) is none }
  claim @backlog.is_done_with(block)
  claim @makes_only_wanted_copy(old self, block)
  claim if (old self).is_sound() { succeeds or D.may_fail(block) }
  claim if (old self).is_sound() and purpose == :read { succeeds or D.may_fail_to_fetch(block) }

  // A write that covers an asked-for block cancels its fetch, so that block isn't kept.
  should_keep = @copies.wants(block)
    or (@asks.has(block) and not @would_cover(block, @block_size, start, start + piece.size))
  slot = @backlog.find(block)
  @assemble(block, slot, purpose, start, piece, should_keep)

  spec middle = self
  size = max(@size, block * @block_size + start + piece.size)
  contents = @buffer.first_items(size - block * @block_size)
  proof if (old self).is_sound() {
    prove @is_sound_at(block) and @device.can_store(block, contents.size)
    prove every at in 0..@block_size { (contents.get(at) else 0) == @buffer[at] }
  }

  @device.store(block, contents) catch problem {
    if slot is some(own) { @backlog.mark(own) }
    proof if (old self).is_sound() {
      prove @device.changes_only(middle.device, block)
      prove @is_sound_at(block)
      stays_sound(self, middle, block)
      changes_add_up(self, middle, old self, block)
    }

    if purpose == :read { return }
    fail problem
  }

  @size = size
  if slot is some(own) { @backlog.remove(own) }
  if should_keep { @copies.set(block, @buffer) } else { @copies.note_stored(block, @buffer) }
  proof if (old self).is_sound() {
    prove @device.changes_only(middle.device, block)
    prove @is_sound_at(block)
    stays_sound(self, middle, block)

    // Assembling the block and storing it have each changed only that block.
    changes_add_up(self, middle, old self, block)
  }
}

// Fills the buffer with a block as it would be after a write of `piece`, and closes its fetch. If
// `should_keep`, what was fetched becomes the block's copy, except for a write.
inline fn File.assemble(
  edit self,
  block: Size,
  slot: Slot?,
  purpose: Purpose,
  start: Offset,
  piece: [u8],
  should_keep: Bool,
) {
  proved require start + piece.size <= @block_size and @backlog.is_at(block, slot)
  proved require purpose == :write or slot is not none
  proved require not should_keep or @copies.wants(block) or @asks.has(block)
  claim @backlog.differs_only_in(old @backlog, block)
    and @backlog.is_at(block, slot)
    and @size == old @size
  claim succeeds or @backlog.is_done_with(block)
  claim should_keep or identical(@copies, old @copies)
  claim @makes_only_wanted_copy(old self, block)
  claim if (old self).is_sound() {
    succeeds or (D.may_fail(block) and D.may_fail_to_fetch(block))
  }

  claim if (old self).is_sound() {
    @changes_only(old self, block)
      and @has_same_bytes(old self, block)
      and (@backlog.entry(block) is not some(patched) or not patched.is_fetching)
      and @asks.get(block) is none
  }

  claim if (old self).is_sound() and succeeds {
    every at in 0..@block_size {
      @buffer[at] == (piece.get(at - start) else @byte_in(block, at))
    }
  }

  claim if (old self).is_sound()
      and (old @backlog).covers_with(block, @block_size, start, start + piece.size) {
    @device.starts_no_fetch(old @device)
  }

  end = start + piece.size
  var old_size = @stored_size(block), fetch: Ticket? = none
  prove not @is_sound() or @is_sound_at(block)
  if @asks.remove(block)?.fetch is some(held) { (old_size, fetch) = (held.old_size, held.ticket) }
  if slot is some(own) {
    (old_size, fetch) = (@backlog.blocks[own].old_size, @backlog.take_fetch(own))
  }

  if @would_cover(block, old_size, start, end) {
    if fetch is some(ticket) { @device.cancel_fetch(ticket) }
  } else if @copies.get(block) is some(contents) {
    @buffer.copy_from(contents)
  } else {
    @fetch_old(block, fetch, purpose) catch problem {
      if slot is some(own) { @backlog.mark(own) }
      proof if (old self).is_sound() {
        prove @device.changes_only(old @device, block)
        prove @is_sound_at(block)
        stays_sound(self, old self, block)
      }

      fail problem
    }

    prove if (old self).is_sound() {
      every at in 0..old_size { @buffer[at] == @device.stored_byte(block, at) }
    }

    if should_keep and purpose != :write {
      @buffer[old_size..].fill(0)
      @copies.set(block, @buffer)
    }
  }

  @buffer[old_size..].fill(0)
  if slot is some(own) { @backlog.blocks[own].patches.paint_block(edit @buffer) }
  @buffer[start..end].copy_from(piece)
  proof if (old self).is_sound() {
    prove @device.changes_only(old @device, block)
    prove @is_sound_at(block)
    stays_sound(self, old self, block)
  }
}

// Fills the buffer with a block's old contents, from its open fetch if it has one. A write finds
// only one that an earlier call started, whose failure mustn't be the write's.
fn File.fetch_old(edit self, block: Size, fetch: Ticket?, purpose: Purpose) {
  spec can_fetch = (old @device).is_modeled()
    and (old @buffer).size == (old @device).shape().block_size
    and (fetch is not some(ticket) or (old @device).fetched_block(ticket) == block)

  proved require not @copies.has(block)
  claim identical(self, File { ..old self, device: @device, buffer: @buffer })
  claim @buffer.size == old @buffer.size
  claim if can_fetch {
    @device.keeps_bytes(old @device)
      and @device.changes_only(old @device, block)
      and if fails {
        D.may_fail(block) and D.may_fail_to_fetch(block)
      } else {
        every at in 0..@buffer.size {
          (fetch is some(ticket) and not (old @device).is_current(ticket, at))
            or @buffer[at] == @device.stored_byte(block, at)
        }
      }
  }

  if fetch is some(ticket) {
    return @device.finish_fetch(ticket, edit @buffer) catch problem {
      if purpose != :write { fail problem }
      @device.finish_fetch(@fetch(block), edit @buffer)
    }
  }

  @device.finish_fetch(@fetch(block), edit @buffer)
}
