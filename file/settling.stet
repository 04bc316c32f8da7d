// Settling a block: getting its old bytes, laying its patches over them, and storing it.
//
// A block that's kept stays so, and one that `is_wanted` becomes kept. If the device fails, the
// block's patches stay as they were, and it's marked if it has any. The rest depends on the way in:
//
// - `settle` is background work, which notes a failed fetch or store for its caller.
// - `settle_for_read` fails if the fetch does, but goes on if only the store does.
// - `store_write` fails if either does. But if the fetch was an earlier call's, it tries its own.
//
// The first two keep a wanted block that they've fetched even if its store fails, and the last only
// keeps one that it has stored. The functions after `settle_in_buffer` are steps, which don't know
// why a block is being settled, and never decide to keep it.

part of patchwork

// A write's bytes for one block, and where they start in it.
type Piece { start: Offset, bytes: [u8] }

fn Piece.end(self) -> Offset { @start + @bytes.size }

type Outcome<Failure> = stored | fetch_failed(Failure) | store_failed(Failure)

// Whether a read or an ask is after a block that's about to be settled, which then becomes kept. A
// write that covers an asked-for block cancels the ask.
fn File.is_wanted(self, block: Size, piece: Piece?) -> Bool {
  @copies.is_in_use(block) or (@asks.has(block) and not @would_cover(block, @block_size, piece))
}

// Settles a block that may not have arrived. Only the next in order is ever waited for.
fn File.settle_in_turn(edit self, slot: Slot, edit failure: D.Failure?) {
  proved require slot < @backlog.blocks.size
  proved require @backlog.is_next(slot) or not @needs_fetch(slot)
  claim if (old self).is_sound() { @only_settles(old self) }
  claim @has_tried(old self, old @backlog.blocks[slot].block)
  claim if (old self).reports(old failure) { @reports(failure) }

  @settle(slot, edit failure)
}

// Settles a block as background work. If the device fails, the failure is left in `failure`, unless
// that already has one.
inline fn File.settle(edit self, slot: Slot, edit failure: D.Failure?) {
  proved require slot < @backlog.blocks.size
  claim if (old self).is_sound() { @only_settles(old self) }
  claim @has_tried(old self, old @backlog.blocks[slot].block)
  claim if (old self).reports(old failure) { @reports(failure) }

  if @can_settle_in_place(slot) {
    var unread = [u8(0); 0]  // The device's call has to be given a window.
    return @settle_in_place(slot, 0, edit unread) catch problem {
      if failure is none { failure = problem }
    }
  }

  match @settle_in_buffer(slot, none) {
    :stored => {}
    :fetch_failed(problem) | :store_failed(problem) => if failure is none { failure = problem }
  }
}

// Settles a block, and fills `window` with its new bytes from `start` on. It fails only if the
// fetch does.
inline fn File.settle_for_read(edit self, slot: Slot, start: Offset, edit window: [u8]) {
  spec block = old @backlog.blocks[slot].block

  proved require slot < @backlog.blocks.size
  claim @has_tried(old self, block)
  claim if (old self).is_sound() {
    @only_settles(old self)
      and @changes_only(old self, block)
      and (succeeds or D.may_fail_to_fetch(block))
      and (fails or every i in 0..window.size { window[i] == (old self).byte_in(block, start + i) })
  }

  // In place, a failed store would look like a failed fetch, and might leave the window unfilled.
  if not D.can_stores_fail() and @can_settle_in_place(slot) {
    return @settle_in_place(slot, start, edit window)
  }

  proof has_one_entry(@backlog, slot)
  outcome = @settle_in_buffer(slot, none)
  proof if (old self).is_sound() { is_settling(self, old self, block) }
  if take outcome is :fetch_failed(problem) { fail problem }
  window.copy_from(@buffer[start..start + window.size])
}

// Settles a block at once with a piece that covers it or is written through. The block needn't have
// patches.
fn File.store_write(edit self, block: Size, piece: Piece) {
  proved require @fits(piece)
  claim @has_tried(old self, block)
  claim fails or @backlog.entry(block) is none
  claim if (old self).is_sound() { @has_settled(old self, block, piece, succeeds) }
  claim if (old self).is_sound() and (old self).is_covered_by(block, @block_size, piece) {
    @device.starts_no_fetch(old @device)
  }

  slot = @backlog.find(block)
  is_wanted = @is_wanted(block, piece)
  is_fetching =
    @asks.has(block) or (slot is some(position) and @backlog.blocks[position].is_fetching)
  _ = @load_old_bytes(block, slot, piece) catch problem {
    // An open fetch is an earlier call's, whose failure mustn't be this write's.
    if not is_fetching { fail problem }
    @load_old_bytes(block, slot, piece)
  }

  @store_new_bytes(block, slot, piece)
  if is_wanted { @keep_buffer(block) }
}

// Settles a patched block. Unless the fetch fails, it leaves the new contents in the buffer.
// There's only a piece if a write that's making room finds that its own block has arrived, which is
// background work too.
fn File.settle_in_buffer(edit self, slot: Slot, piece: Piece?) -> Outcome<D.Failure> {
  spec settled = old @backlog.blocks[slot].block

  proved require slot < @backlog.blocks.size and @fits(piece)
  claim @has_tried(old self, settled)
  claim result is not :stored or @backlog.entry(settled) is none
  claim if (old self).is_sound() {
    @has_settled(old self, settled, piece, result is :stored)
      and if result is :fetch_failed(_) {
        D.may_fail_to_fetch(settled)
      } else {
        @has_new_bytes_in_buffer(old self, settled, piece)
      }
  }

  block = @backlog.blocks[slot].block
  is_wanted = @is_wanted(block, piece)
  was_fetched = @load_old_bytes(block, slot, piece) catch problem { return :fetch_failed(problem) }

  // What was fetched is kept at once, in case the store fails. If the old bytes were all patched,
  // there's nothing to keep until the store has worked.
  if is_wanted and was_fetched { @keep_buffer(block) }
  @store_new_bytes(block, slot, piece) catch problem { return :store_failed(problem) }
  if is_wanted and not was_fetched { @keep_buffer(block) }
  :stored
}

// Whether a block can be settled without going through the buffer, which saves copying it.
inline fn File.can_settle_in_place(self, slot: Slot) -> Bool {
  patched = @backlog.blocks[slot]

  // The device stores all that it fetched, so the block mustn't be short or have been cut.
  if patched.old_size != @block_size { return false }

  // It starts from a fetch, which a block mustn't have if its patches cover its old bytes.
  if not patched.needs_old(0, @block_size) { return false }

  // Copies are only used and made through the buffer. Testing the limit first is only quicker.
  @copies.limit == 0 or not (@is_wanted(patched.block, none) or @copies.has(patched.block))
}

// Has the device finish a block's fetch, patch it and store it, all in one call, so that a device
// in memory can leave the other bytes where they are. It fills `window` with those from `start` on.
inline fn File.settle_in_place(edit self, slot: Slot, start: Offset, edit window: [u8]) {
  spec settled = old @backlog.blocks[slot].block

  proved require slot < @backlog.blocks.size and @can_settle_in_place(slot)
  claim @has_tried(old self, settled)
  claim fails or @backlog.entry(settled) is none
  claim if (old self).is_sound() {
    @only_settles(old self)
      and @changes_only(old self, settled)
      and (succeeds or D.can_stores_fail() or D.may_fail_to_fetch(settled))
      and (fails
        or every i in 0..window.size { window[i] == (old self).byte_in(settled, start + i) })
  }

  patched = @backlog.blocks[slot]
  block = patched.block
  proof has_one_entry(@backlog, slot)
  prove not @is_sound() or @is_sound_at(block)
  ticket = if patched.is_fetching { patched.ticket } else { @fetch(block) }
  spec started = @device
  prove if (old self).is_sound() { started.changes_only(old @device, block) }
  @device.finish_and_patch(
    ticket,
    block,
    edit @buffer,
    patched.patches,
    start,
    edit window,
  ) catch problem {
    @backlog.mark(slot)
    proof if (old self).is_sound() { stays_same(self, old self, block) }
    fail problem
  }

  @backlog.remove(slot)
  proof if (old self).is_sound() {
    prove @device.changes_only(started, block)
    stays_same(self, old self, block)
  }
}

// Fills the buffer with a block's old bytes, unless its patches and the piece cover them, and with
// zeros past those. It ends the block's ask and closes its fetch, and returns whether it used one.
inline fn File.load_old_bytes(edit self, block: Size, slot: Slot?, piece: Piece?) -> Bool {
  proved require @backlog.is_at(block, slot) and @fits(piece)
  claim @backlog.is_at(block, slot) and @backlog.differs_only_in(old @backlog, block)
  claim identical(@copies, old @copies) and @size == old @size
  claim @has_same_patches(old self, block) and (succeeds or @backlog.is_done_with(block))
  claim if (old self).is_sound() {
    @changes_only(old self, block)
      and @has_same_bytes(old self, block)
      and @has_no_fetch(block)
      and if fails {
        D.may_fail(block) and D.may_fail_to_fetch(block)
      } else {
        @has_old_bytes_in_buffer(block, piece) and (not result or @has_block_in_buffer(block))
      }
  }

  claim if (old self).is_sound() and (old self).is_covered_by(block, @block_size, piece) {
    succeeds and @device.starts_no_fetch(old @device)
  }

  prove not @is_sound() or @is_sound_at(block)
  var old_size = @stored_size(block), ticket: Ticket? = none, was_fetched = false
  if @asks.remove(block)?.fetch is some(fetch) {
    (old_size, ticket) = (fetch.old_size, fetch.ticket)
  }

  if slot is some(position) {
    (old_size, ticket) = (@backlog.blocks[position].old_size, @backlog.take_fetch(position))
  }

  if @would_cover(block, old_size, piece) {
    if ticket is some(unneeded) { @device.cancel_fetch(unneeded) }
  } else if @copies.get(block) is some(contents) {
    @buffer.copy_from(contents)
  } else {
    @device.finish_fetch(ticket else @fetch(block), edit @buffer) catch problem {
      if slot is some(position) { @backlog.mark(position) }
      proof if (old self).is_sound() { stays_sound(self, old self, block) }
      fail problem
    }

    was_fetched = true
  }

  @buffer[old_size..].fill(0)
  proof if (old self).is_sound() { stays_sound(self, old self, block) }
  was_fetched
}

// Lays a block's patches and the piece over the old bytes in the buffer, and stores it. If that
// works, the patches are forgotten, and any copy is brought up to date.
inline fn File.store_new_bytes(edit self, block: Size, slot: Slot?, piece: Piece?) {
  spec can_store = (old self).is_sound()
    and (old self).has_no_fetch(block)
    and (old self).has_old_bytes_in_buffer(block, piece)

  proved require @backlog.is_at(block, slot) and @fits(piece)
  proved require slot is not none or piece is not none
  claim @backlog.differs_only_in(old @backlog, block) and @backlog.is_done_with(block)
  claim if fails { @has_same_patches(old self, block) } else { @backlog.entry(block) is none }
  claim every other: Size { @copies.has(other) == (old @copies).has(other) }
  claim if can_store {
    @has_settled(old self, block, piece, succeeds)
      and @has_new_bytes_in_buffer(old self, block, piece)
      and @device.starts_no_fetch(old @device)
      and (fails or (@has_no_fetch(block) and @has_block_in_buffer(block)))
  }

  prove not @is_sound() or @is_sound_at(block)
  var size = @size
  if slot is some(position) { @backlog.blocks[position].patches.paint_block(edit @buffer) }
  if piece is some(written) {
    @buffer[written.start..written.end()].copy_from(written.bytes)
    size = max(size, block * @block_size + written.end())
  }

  contents = @buffer.first_items(size - block * @block_size)
  proof if can_store {
    prove @has_new_bytes_in_buffer(old self, block, piece)
      and @device.can_store(block, contents.size)
    prove every at in 0..@block_size { (contents.get(at) else 0) == @buffer[at] }
  }

  @device.store(block, contents) catch problem {
    if slot is some(position) { @backlog.mark(position) }
    proof if can_store { stays_sound(self, old self, block) }
    fail problem
  }

  @size = size
  if slot is some(position) { @backlog.remove(position) }
  @copies.note_stored(block, @buffer)
  proof if can_store { stays_sound(self, old self, block) }
}

// Keeps a block, whose stored bytes are in the buffer.
inline fn File.keep_buffer(edit self, block: Size) {
  spec can_keep = (old self).is_sound()
    and (old self).has_no_fetch(block)
    and (old self).has_block_in_buffer(block)

  claim identical(self, File { ..old self, copies: @copies })
  claim if can_keep { @changes_only(old self, block) }

  @copies.set(block, @buffer)
}
