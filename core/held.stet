// A block's patches, in whichever form suits them.

import ../device { Overlay }
import ./pair { Pair, is_short }
import ./patches { Offset, Patches, range_cost, too_few_bytes, written }

// There's always at least one patch.
pub type Held = pair(Pair) | many(Box<Patches>)

// What has been written at `at`, if anything.
pub spec fn Held.byte(self, at: Int) -> u8? {
  match self {
    :pair(pair) => pair.byte(at)
    :many(patches) => patches.byte(at)
  }
}

pub fn Held.new(start: Offset, piece: [u8]) -> Held {
  require not piece.is_empty(), start + piece.size < 1 << 32
  claim result.memory() == range_cost + piece.size
  claim every at: Int { result.byte(at) == written(start, piece, at, none) }

  if is_short(start, piece.size) { return :pair(Pair(start, piece)) }
  :many(Box.of(Patches.of(start, piece)))
}

pub inline fn Held.memory(self) -> Size {
  match self {
    :pair(pair) => pair.memory()
    :many(patches) => patches.memory()
  }
}

// Calls `visitor` with where each patch starts.
pub inline fn Held.visit_starts(self, visitor: fn(Offset)) {
  match self {
    :pair(pair) => pair.visit_starts(visitor)
    :many(patches) => patches.visit_starts(visitor)
  }
}

pub fn Held.starts_before(self, offset: Offset) -> Bool {
  claim result == any at in 0..offset { @byte(at) is not none }

  @inspect(patches => patches.starts_before(offset))
}

// Whether every byte of start..end is patched.
pub inline fn Held.covers(self, start: Int, end: Int) -> Bool {
  claim result == every at in start..end { @byte(at) is not none }

  match self {
    :pair(pair) => pair.covers(start, end)
    :many(patches) => patches.covers(start, end)
  }
}

// Whether the block's first `size` bytes would all be patched after start..end was written.
pub fn Held.would_cover(self, size: Offset, start: Offset, end: Offset) -> Bool {
  require start <= end
  claim result == every at in 0..size { start <= at < end or @byte(at) is not none }

  proof too_few_to_cover(self, size, start, end)

  if @memory() + end - start < size { return false }
  @inspect(patches => patches.would_cover(size, start, end))
}

pub inline fn Held.add(edit self, start: Offset, piece: [u8]) {
  require not piece.is_empty(), start + piece.size < 1 << 32
  claim 0 < @memory() <= (old self).memory() + range_cost + piece.size
  claim every at: Int { @byte(at) == written(start, piece, at, (old self).byte(at)) }

  if edit self is :pair(pair) and pair.has_room(start, piece.size) { return pair.add(start, piece) }
  @add_to_many(start, piece)
}

// Adds a patch, unless that would add more than `room` to the memory.
pub fn Held.try_add(edit self, start: Offset, piece: [u8], room: Size) -> Bool {
  require not piece.is_empty(), start + piece.size < 1 << 32
  claim @memory() <= (old self).memory() + room
  claim result or @memory() == (old self).memory()
  claim if range_cost + piece.size <= room { result }
  claim if result { @memory() > 0 }
  claim every at: Int {
    @byte(at)
      == if result { written(start, piece, at, (old self).byte(at)) } else { (old self).byte(at) }
  }

  if range_cost + piece.size <= room {
    @add(start, piece)
    return true
  }

  // The exact cost takes a search, so it's only worked out close to the cap.
  if self is :pair(pair) and pair.has_room(start, piece.size) { return false }
  @change((edit patches) => {
    fits = patches.memory_with(start, start + piece.size) - patches.memory() <= room
    if fits { patches.add(start, piece) }
    fits
  })
}

fn Held.add_to_many(edit self, start: Offset, piece: [u8]) {
  require not piece.is_empty(), start + piece.size < 1 << 32
  claim 0 < @memory() <= (old self).memory() + range_cost + piece.size
  claim every at: Int { @byte(at) == written(start, piece, at, (old self).byte(at)) }

  @change((edit patches) => {
    if not patches.try_extend(start, piece) { patches.add(start, piece) }
  })
}

// Drops whatever is patched at `size` or after it, which mustn't be everything.
pub fn Held.truncate(edit self, size: Offset) {
  claim @memory() <= (old self).memory()
  claim if (old self).starts_before(size) { @memory() > 0 }
  claim every at: Int {
    @byte(at) == if at < size { (old self).byte(at) } else { none }
  }

  @change((edit patches) => patches.truncate(size))
}

// Lays the patches over `window`, which holds the block's bytes from `start` on.
pub fn Held.paint(self, start: Offset, edit window: [u8]) {
  claim every i in 0..window.size { window[i] == (@byte(start + i) else (old window)[i]) }

  match self {
    :pair(pair) => pair.paint(start, edit window)
    :many(patches) => patches.paint(start, edit window)
  }
}

pub inline fn Held.paint_block(self, edit block: [u8]) {
  claim every at in 0..block.size { block[at] == (@byte(at) else (old block)[at]) }

  match self {
    :pair(pair) => pair.paint_block(edit block)
    :many(patches) => patches.paint(0, edit block)
  }
}

pub Held is Overlay {
  spec fn new_byte(self, at: Int) -> u8? { @byte(at) }

  inline fn lay_over(self, edit block: [u8]) { @paint_block(edit block) }
}

fn Held.inspect<R: Plain>(self, question: fn(Patches) -> R) -> R {
  match self {
    :pair(pair) => question(pair.to_patches())
    :many(patches) => question(patches.value)
  }
}

fn Held.change<R: Plain>(edit self, action: fn(edit Patches) -> R) -> R {
  if self is :pair(pair) { self = :many(Box.of(pair.to_patches())) }
  if edit self is :many(patches) { action(edit patches.value) } else { panic("it was just made") }
}

// It takes at least as much memory to hold some bytes as there are of them.
pub proof fn too_few_to_cover(held: Held, size: Offset, start: Offset, end: Offset) {
  require start <= end
  claim if every at in 0..size { start <= at < end or held.byte(at) is not none } {
    held.memory() - range_cost + end - start >= size or (held.memory() == 0 and end - start >= size)
  }

  if held is :many(patches) { too_few_bytes(patches.value, size, start, end) }
  if held is :pair(pair) { too_few_bytes(pair.to_patches(), size, start, end) }
}
