// The bytes on a simulated disk.

import ../device { BlockSize }

const batch_size = 16

// The first `run_blocks` blocks lie end to end in `run`, so finding one takes no search. Blocks
// past a gap are held apart, so that a huge file can be sparse. A block that's short or missing is
// followed by zeros.
pub type Contents {
  pub readonly block_size: BlockSize,
  run: List<u8>,
  run_blocks: Size,
  apart: Map<Size, List<u8>> = Map(),

  // Positions in `run` that are waiting to be prefetched.
  wanted: [Int; batch_size] = [0; batch_size],
  wanted_count: Int = 0,
}
  claim @run.size <= @run_blocks * @block_size
  claim every block, bytes in @apart { block >= @run_blocks and bytes.size <= @block_size }
  claim every method except [whole] { @block_size == old @block_size }

pub spec fn Contents.byte(self, block: Size, at: Int) -> u8 {
  if block < @run_blocks { return @run.get(block * @block_size + at) else 0 }
  if @apart.get(block) is some(bytes) { bytes.get(at) else 0 } else { 0 }
}

// Whether nothing is held past `size`.
pub spec fn Contents.ends_by(self, size: Int) -> Bool {
  @run.size <= size and every block, bytes in @apart { block * @block_size + bytes.size <= size }
}

pub spec fn Contents.is_same_as(self, other: Contents) -> Bool {
  every block: Size {
    every at in 0..@block_size { @byte(block, at) == other.byte(block, at) }
  }
}

pub fn Contents.new(take bytes: List<u8>, block_size: BlockSize) -> Contents {
  claim result.block_size == block_size
  claim every block: Size {
    every at in 0..block_size {
      result.byte(block, at) == (bytes.get(block * block_size + at) else 0)
    }
  }

  run_blocks = bytes.size.ceil_div(block_size)
  Contents { block_size, run: bytes, run_blocks }
}

pub fn Contents.block_count(self) -> Int { @run_blocks + @apart.size }

// A block's bytes, which may leave out zeros at its end.
pub fn Contents.get(self, block: Size) -> [u8] {
  claim result.size <= @block_size
  claim every at in 0..@block_size { (result.get(at) else 0) == @byte(block, at) }

  if block < @run_blocks { return @run[block * @block_size..].first_items(@block_size) }
  if @apart.get(block) is some(bytes) { bytes } else { [] }
}

// A block's bytes, if none of them are left out.
pub fn Contents.whole(self, block: Size) -> edit [u8]? {
  if block < @run_blocks {
    start = block * @block_size
    return if start + @block_size <= @run.size { @run[start..start + @block_size] } else { none }
  }

  if @apart.has(block) and @apart[block].size == @block_size { @apart[block][..] } else { none }
}

// Asks for 16 bytes of a block to be loaded into the processor's cache, if it's in the run. A
// prefetch stalls while its page is looked up, so they're issued in batches, whose stalls overlap.
pub inline fn Contents.prefetch(edit self, block: Size, start: Size) {
  claim @is_same_as(old self)

  // Only a block past the run can wrap, and a hint may be wrong.
  @wanted[@wanted_count] = block *% @block_size +% start
  @wanted_count += 1
  if @wanted_count == batch_size { @prefetch_now() }
}

pub fn Contents.prefetch_now(edit self) {
  claim @is_same_as(old self)

  for at in @wanted[..@wanted_count] {
    @run.prefetch(at)
    @run.prefetch(at +% 15)
  }

  @wanted_count = 0
}

pub fn Contents.set(edit self, block: Size, bytes: [u8]) {
  require bytes.size <= @block_size
  claim every size: Size {
    if (old self).ends_by(size) and block * @block_size + bytes.size <= size { @ends_by(size) }
  }

  claim every other: Size {
    every at in 0..@block_size {
      @byte(other, at)
        == if other == block { bytes.get(at) else 0 } else { (old self).byte(other, at) }
    }
  }

  if block > @run_blocks {
    edit held = @apart.get_or_insert(block, [])
    held.clear()
    return held.extend(bytes)
  }

  start = block * @block_size
  if block == @run_blocks {
    @apart.swap_remove(block)
    @run_blocks += 1
    @run.grow_to(start, 0)
    return @run.extend(bytes)
  }

  @run.grow_to(start + bytes.size, 0)
  edit held = @run[start..].first_items(@block_size)
  held[..bytes.size].copy_from(bytes)
  held[bytes.size..].fill(0)
}

// Drops the bytes from `size` up to `end`, past which there are none.
pub fn Contents.truncate(edit self, size: Size, end: Size) {
  proved require @ends_by(end)
  claim @ends_by(size)

  claim every block: Size {
    every at in 0..@block_size {
      @byte(block, at)
        == if block * @block_size + at < size { (old self).byte(block, at) } else { 0 }
    }
  }

  last = size / @block_size
  @drop_apart(last, end / @block_size)
  if edit @apart.get(last) is some(bytes) { bytes.truncate(size % @block_size) }

  // After a small cut, the room is left for the file to grow into.
  is_large_cut = size < @run.size / 2
  @run.truncate(size)
  @run_blocks = @run.size.ceil_div(@block_size)
  if is_large_cut { @run.shrink_to_fit() }
}

// Drops the blocks after `last` that are held apart, none of which is past `highest`. It looks
// through that range or all of those blocks, whichever is smaller.
fn Contents.drop_apart(edit self, last: Size, highest: Size) {
  proved require every block, _ in @apart { block <= highest }
  claim identical(self, Contents { ..old self, apart: @apart })
  claim every block: Size {
    identical(@apart.get(block), if block <= last { (old @apart).get(block) } else { none })
  }

  if highest - last > @apart.size { return @apart.retain((block, _) => block <= last) }
  for cut in last + 1..highest + 1 {
    invariant every block: Size {
      identical(@apart.get(block), if last < block < cut { none } else { (old @apart).get(block) })
    }

    @apart.swap_remove(cut)
  }
}

// Copies everything into `whole`, which has to be zeros to begin with.
pub fn Contents.copy_to(self, edit whole: [u8]) {
  whole[..@run.size].copy_from(@run)
  for block, bytes in @apart {
    start = block * @block_size
    whole[start..start + bytes.size].copy_from(bytes)
  }
}
