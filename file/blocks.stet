// What the other parts share: where a range lies, whether a block needs a fetch, and starting one.

part of patchwork

// The part of a read or a write that lies in one block. It's start..end of that block, and begins
// at `at` in the caller's bytes.
type Span { start: Offset, end: Offset, at: Size }

fn File.span(self, block: Size, offset: Size, count: Size) -> Span {
  base = block * @block_size
  start = max(offset - base, 0)
  Span { start, end: min(offset + count - base, @block_size), at: base + start - offset }
}

// The block that an offset is in, and where. A division would hold up the whole write.
inline fn File.locate(self, offset: Size) -> (Size, Offset) {
  claim result.0 == offset / @block_size and result.0 * @block_size + result.1 == offset
  claim result.1 < @block_size

  if not @block_size.is_power_of_two() { return (offset / @block_size, offset % @block_size) }
  (offset >> @block_size.trailing_zeros(), offset & (@block_size - 1))
}

// How many of a block's bytes lie before the device's end.
fn File.stored_size(self, block: Size) -> Offset {
  claim result <= @block_size
  claim if @is_sound() { result == 0 or block * @block_size + result <= @size }
  claim if @is_sound() {
    every at in result..@block_size { @device.stored_byte(block, at) == 0 }
  }

  (@device.size() - block * @block_size).clamp(0, @block_size)
}

// Whether a block's patches, with a piece if there is one, cover its first `size` bytes.
inline fn File.would_cover(self, block: Size, size: Offset, piece: Piece?) -> Bool {
  claim result == @is_covered_by(block, size, piece)

  if piece is some(written) {
    @backlog.would_cover(block, size, written.start, written.end())
  } else {
    @backlog.would_cover(block, size, 0, 0)
  }
}

// Whether any of start..end of a block can only be learned from the device.
fn File.needs_old(self, block: Size, start: Offset, end: Offset) -> Bool {
  start < @stored_size(block)
    and (@backlog.get(block) is not some(patched) or patched.needs_old(start, end))
}

// Whether a read of a span would need a fetch.
fn File.is_missing(self, block: Size, span: Span) -> Bool {
  @needs_old(block, span.start, span.end) and not @copies.has(block)
}

// Whether a patched block has to be fetched before it can be settled.
inline fn File.needs_fetch(self, slot: Slot) -> Bool {
  patched = @backlog.blocks[slot]
  patched.needs_old(0, @block_size) and not @copies.has(patched.block)
}

// Every fetch starts here, so that no block is fetched while it's kept.
inline fn File.fetch(edit self, block: Size) -> Ticket {
  proved require not @copies.has(block)

  @device.start_fetch(block)
}

// Starts a patched block's fetch, for the backlog to hold.
inline fn File.start_fetch(edit self, slot: Slot) {
  spec block = old @backlog.blocks[slot].block

  proved require slot < @backlog.blocks.size and not @copies.has(@backlog.blocks[slot].block)
  claim @backlog.differs_only_in(old @backlog, block) and @backlog.waiting(block) == 0
  claim if (old @backlog).passes_over_none() { @backlog.passes_over_none() }
  claim if (old self).is_sound() { @only_asks(old self) }
  claim if (old self).is_sound() { @only_settles(old self) and @changes_only(old self, block) }

  patched = @backlog.blocks[slot]
  proof has_one_entry(@backlog, slot)
  prove not @is_sound() or @is_sound_at(patched.block)
  patched.patches.visit_starts(start => {
    invariant if (old @device).is_modeled() { @device.is_as_before(old @device, none) }

    @device.will_patch(patched.block, start)
  })

  spec hinted = @device
  @backlog.set_fetch(slot, @fetch(patched.block))
  proof if (old self).is_sound() {
    // The hints changed nothing, so only the fetch did.
    prove hinted.changes_only(old @device, block)
    prove @device.changes_only(hinted, block)
    stays_same(self, old self, block)
  }
}
