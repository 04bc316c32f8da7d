// A block's patches, in whichever form suits them.

import ./pair { Pair, is_short }
import ./patches { Offset, Patches, range_cost }

// There's always at least one patch.
pub type Held = pair(Pair) | many(Box<Patches>)

pub fn Held.new(start: Offset, piece: [u8]) -> Held {
  require not piece.is_empty(), start + piece.size < 1 << 32

  if is_short(start, piece.size) { return :pair(Pair(start, piece)) }
  :many(Box.of(Patches.of(start, piece)))
}

pub inline fn Held.memory(self) -> Size {
  match self {
    :pair(pair) => pair.memory()
    :many(patches) => patches.memory()
  }
}

// Calls `visitor` with where each patch starts.
pub inline fn Held.visit_starts(self, visitor: fn(Offset)) {
  match self {
    :pair(pair) => pair.visit_starts(visitor)
    :many(patches) => patches.visit_starts(visitor)
  }
}

pub fn Held.starts_before(self, offset: Offset) -> Bool {
  @ask(patches => patches.starts_before(offset))
}

// Whether every byte of start..end is patched.
pub inline fn Held.covers(self, start: Int, end: Int) -> Bool {
  match self {
    :pair(pair) => pair.covers(start, end)
    :many(patches) => patches.covers(start, end)
  }
}

// Whether the block's first `size` bytes would all be patched after start..end was written.
pub fn Held.would_cover(self, size: Offset, start: Offset, end: Offset) -> Bool {
  if @memory() + end - start < size { return false }
  @ask(patches => patches.would_cover(size, start, end))
}

pub inline fn Held.add(edit self, start: Offset, piece: [u8]) {
  require not piece.is_empty(), start + piece.size < 1 << 32

  if edit self is :pair(pair) and pair.has_room(start, piece.size) { return pair.add(start, piece) }
  @add_to_many(start, piece)
}

// Adds a patch, unless that would add more than `room` to the memory.
pub fn Held.try_add(edit self, start: Offset, piece: [u8], room: Size) -> Bool {
  require not piece.is_empty(), start + piece.size < 1 << 32
  claim @memory() <= (old self).memory() + room
  claim result or @memory() == (old self).memory()

  if range_cost + piece.size <= room {
    @add(start, piece)
    return true
  }

  // The exact cost takes a search, so it's only worked out close to the cap.
  if self is :pair(pair) and pair.has_room(start, piece.size) { return false }
  @change((edit patches) => {
    fits = patches.memory_with(start, start + piece.size) - patches.memory() <= room
    if fits { patches.add(start, piece) }
    fits
  })
}

fn Held.add_to_many(edit self, start: Offset, piece: [u8]) {
  require not piece.is_empty(), start + piece.size < 1 << 32
  claim @memory() <= (old self).memory() + range_cost + piece.size

  @change((edit patches) => {
    if not patches.try_extend(start, piece) { patches.add(start, piece) }
  })
}

// Drops whatever is patched at `size` or after it, which mustn't be everything.
pub fn Held.truncate(edit self, size: Offset) { @change((edit patches) => patches.truncate(size)) }

// Lays the patches over `window`, which holds the block's bytes from `start` on.
pub fn Held.paint(self, start: Offset, edit window: [u8]) {
  match self {
    :pair(pair) => pair.paint(start, edit window)
    :many(patches) => patches.paint(start, edit window)
  }
}

pub inline fn Held.paint_block(self, edit block: [u8]) {
  match self {
    :pair(pair) => pair.paint_block(edit block)
    :many(patches) => patches.paint(0, edit block)
  }
}

fn Held.ask<R: Plain>(self, question: fn(Patches) -> R) -> R {
  match self {
    :pair(pair) => question(pair.to_patches())
    :many(patches) => question(patches.value)
  }
}

fn Held.change<R: Plain>(edit self, action: fn(edit Patches) -> R) -> R {
  if self is :pair(pair) { self = :many(Box.of(pair.to_patches())) }
  if edit self is :many(patches) { action(edit patches.value) } else { panic("it was just made") }
}
