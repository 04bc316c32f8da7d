// One or two short patches, which is all that most blocks have. They need no allocation or search,
// and copying them takes almost no branch on their sizes, which would be hard to predict.

import ./patches { Offset, Patches, range_cost, written }

pub const max_size = 16
pub const max_start = 0xffff

pub type ShortStart = Int where 0 <= it <= max_start

// The patches are in either order, and don't overlap or touch. If there's only one, the second is
// empty, and has the same start.
pub type Pair { bytes: [[u8; max_size]; 2], starts: [u16; 2], sizes: [u8; 2] }
  claim 1 <= @sizes[0] <= max_size and @sizes[1] <= max_size
  claim @sizes[1] == 0 or @starts[0] + @sizes[0] < @starts[1] or @starts[1] + @sizes[1] < @starts[0]

// What has been written at `at`, if anything.
pub spec fn Pair.byte(self, at: Int) -> u8? {
  if @starts[0] <= at < @starts[0] + @sizes[0] { return @bytes[0][at - @starts[0]] }
  if @starts[1] <= at < @starts[1] + @sizes[1] { @bytes[1][at - @starts[1]] } else { none }
}

// Whether a patch is one that a Pair can hold.
pub fn is_short(start: Offset, size: Size) -> Bool { 1 <= size <= max_size and start <= max_start }

pub inline fn Pair.new(start: ShortStart, piece: [u8]) -> Pair {
  require 1 <= piece.size <= max_size
  claim result.memory() == range_cost + piece.size
  claim every at: Int { result.byte(at) == written(start, piece, at, none) }

  bytes = padded(piece)
  Pair { bytes: [bytes, bytes], starts: [u16(start); 2], sizes: [u8(piece.size), 0] }
}

pub inline fn Pair.memory(self) -> Size {
  range_cost + Int(@sizes[0]) + range_cost * Int(@sizes[1] > 0) + Int(@sizes[1])
}

pub inline fn Pair.visit_starts(self, visitor: fn(Offset)) {
  visitor(@starts[0])
  if @sizes[1] > 0 { visitor(@starts[1]) }
}

fn Pair.piece(self, which: Int) -> [u8] { @bytes[which][..@sizes[which]] }

fn Pair.end(self, which: Int) -> Int { Int(@starts[which]) + Int(@sizes[which]) }

// Whether every byte of start..end is patched.
pub inline fn Pair.covers(self, start: Int, end: Int) -> Bool {
  claim result == every at in start..end { @byte(at) is not none }

  prove @byte(@end(0)) is none and (@sizes[1] == 0 or @byte(@end(1)) is none)

  if end - start > max_size { return false }
  start >= end
    or (@starts[0] <= start and end <= @end(0))
    or (@starts[1] <= start and end <= @end(1))
}

// Whether a patch can be the second.
pub inline fn Pair.has_room(self, start: Offset, size: Size) -> Bool {
  is_short(start, size) and ((@sizes[1] == 0) & ((start + size < @starts[0]) | (start > @end(0))))
}

pub inline fn Pair.add(edit self, start: ShortStart, piece: [u8]) {
  require @has_room(start, piece.size)
  claim @memory() == (old self).memory() + range_cost + piece.size
  claim every at: Int { @byte(at) == written(start, piece, at, (old self).byte(at)) }

  @starts[1] = u16(start)
  @sizes[1] = u8(piece.size)
  @bytes[1] = padded(piece)
}

// Lays the patches over `window`, which holds the block's bytes from `start` on.
pub fn Pair.paint(self, start: Offset, edit window: [u8]) {
  claim every i in 0..window.size { window[i] == (@byte(start + i) else (old window)[i]) }

  for which, from in @starts {
    for at in max(Int(from), start)..min(@end(which), start + window.size) {
      window[at - start] = @bytes[which][at - from]
    }
  }
}

// The same, for a whole block.
pub inline fn Pair.paint_block(self, edit block: [u8]) {
  claim every at in 0..block.size { block[at] == (@byte(at) else (old block)[at]) }

  paint_short(@bytes[0], @sizes[0], edit block[@starts[0]..])
  paint_short(@bytes[1], @sizes[1], edit block[@starts[1]..])
}

pub fn Pair.to_patches(self) -> Patches {
  claim result.memory() == @memory()
  claim every at: Int { result.byte(at) == @byte(at) }

  if @sizes[1] == 0 { return Patches.of(@starts[0], @piece(0)) }

  first = Int(@starts[1] < @starts[0])
  Patches.of_two(@starts[first], @piece(first), @starts[1 - first], @piece(1 - first))
}

// Returns `piece`, followed by bytes that mean nothing.
inline fn padded(piece: [u8]) -> [u8; max_size] {
  require 1 <= piece.size <= max_size
  claim every i in 0..piece.size { result[i] == piece[i] }

  var words = [u32(0); 4]
  if piece.size < 4 {
    words[0] = u32(piece[0]) | u32(piece[piece.size / 2]) << 8 | u32(piece[piece.size - 1]) << 16
  } else {
    // A word that would end past the piece is loaded from its last four bytes, and shifted down.
    for k in 0..4 {
      at = min(4 * k, piece.size - 4)
      words[k] = piece.load_le32(at) >> (8 * (-at & 3))
    }
  }

  var bytes = [u8(0); max_size]
  for k in 0..4 { bytes.store_le32(4 * k, words[k]) }
  bytes
}

inline fn paint_short(bytes: [u8; max_size], size: u8, edit to: [u8]) {
  proved require size <= max_size
  claim size <= to.size
  claim every i in 0..to.size {
    to[i] == if i < size { bytes[i] } else { (old to)[i] }
  }

  if to.size < max_size { return to[..size].copy_from(bytes[..size]) }

  var row = [u8(0); max_size]
  for k in 0..max_size { row[k] = to[k] }
  for k in 0..max_size {
    row[k] = if u8(k) < size { bytes[k] } else { row[k] }
  }

  for k in 0..max_size { to[k] = row[k] }
}
