// The copies of the kept blocks, and which of them goes next. Nothing here touches a device.

import ../device { BlockSize }
import ./block_maps { blocks_in }
import ./block_runs { BlockRuns }
import ./uses { Uses }

// A range of more blocks than this is handled as a whole. A shorter one is quicker a block at a
// time.
pub const short_range = 8

pub type Copies {
  pub readonly limit: Size,
  bytes: Map<Size, List<u8>> = Map(),
  uses: Uses = Uses.new(),

  // Blocks that are known to be kept, or to have patches and no old bytes. It's there only for
  // speed, so that a repeated ask needn't go through its whole range again.
  skippable: BlockRuns = BlockRuns.new(),

  // The blocks that are *in use* by the current call, and so aren't pushed out.
  first: Size = 0,
  end: Size = 0,
}
  claim @bytes.size <= @limit and @end - @first <= @limit
  claim every block: Size { not @uses.has_single(block) or @bytes.has(block) }
  claim every method { @limit == old @limit }

// Whether a block's copy is as it was, or there's still none.
pub spec fn Copies.agrees_on(self, before: Copies, block: Size) -> Bool {
  identical(@bytes.get(block), before.bytes.get(block))
}

pub spec fn Copies.is_same_as(self, before: Copies) -> Bool { identical(@bytes, before.bytes) }

pub spec fn Copies.is_skippable(self, block: Size) -> Bool { @skippable.has(block) }

// Whether a block that's skippable was so before, and hasn't lost a copy since.
pub spec fn Copies.stays_skippable(self, before: Copies, block: Size) -> Bool {
  not @skippable.has(block)
    or (before.skippable.has(block) and (@has(block) or not before.has(block)))
}

// Whether every other block's copy is as it was, or has gone.
pub spec fn Copies.sets_only(self, before: Copies, block: Size) -> Bool {
  every other: Size {
    other == block
      or ((not @has(other) or @agrees_on(before, other)) and @stays_skippable(before, other))
  }
}

// Whether a block's copy, if it still has one, is as a cut of the file to `size` should leave it.
pub spec fn Copies.is_cut(self, before: Copies, block: Size, size: Int, block_size: Int) -> Bool {
  left = size - block * block_size
  @get(block) is not some(held)
    or (left > 0
      and before.get(block) is some(was)
      and held.size == was.size
      and every at in 0..min(was.size, block_size) {
        held[at] == if at < left { was[at] } else { 0 }
      })
}

pub spec fn Copies.has_none_in_use(self) -> Bool { @first == @end }

pub fn Copies.new(limit: Size) -> Copies {
  claim result.has_none_in_use()
  claim result.limit == limit
    and every block: Size { not result.has(block) and not result.skippable.has(block) }

  Copies { limit }
}

pub inline fn Copies.has(self, block: Size) -> Bool { not @bytes.is_empty() and @bytes.has(block) }

pub fn Copies.get(self, block: Size) -> [u8]? { (try @bytes.get(block))[..] }

// The kept blocks, in rising order.
pub fn Copies.blocks(self) -> List<Size> {
  claim result.size <= @limit
  claim result.is_sorted() and every block: Size { result.has(block) == @has(block) }

  @bytes.keys().sorted()
}

// Puts first..end in use until `end_use`, unless that's more blocks than the limit.
pub fn Copies.begin_use(edit self, first: Size, end: Size) {
  claim @is_same_as(old self)

  if end - first > @limit { return }
  (@first, @end) = (first, end)
  if end - first > short_range { @uses.cut_runs(first, end) }
}

pub inline fn Copies.is_in_use(self, block: Size) -> Bool { @first <= block < @end }

// Whether a block's contents should be given to `set`, if they're fetched or stored.
pub inline fn Copies.wants(self, block: Size) -> Bool { @is_in_use(block) or @has(block) }

// Counts the kept blocks that were in use as used just now, in rising order.
pub fn Copies.end_use(edit self) {
  claim @is_same_as(old self) and @has_none_in_use()

  if @first == @end { return }

  // A run may have no kept block in it, so runs are only added while there are more copies.
  if @end - @first > short_range and @uses.run_count() < @bytes.size {
    @uses.add_run(@first, @end)
  } else {
    for block in @blocks_in(@first, @end) { @uses.add(block) }
  }

  (@first, @end) = (0, 0)
}

// Replaces a block's copy, which isn't a use, or else makes one.
pub fn Copies.set(edit self, block: Size, contents: [u8]) {
  require @limit > 0
  claim @get(block) == contents and @sets_only(old self, block)

  if edit @bytes.get(block) is some(held) {
    held.clear()
    return held.extend(contents)
  }

  if @bytes.size == @limit { @push_out() }
  @bytes[block] = contents
  if not @is_in_use(block) { @uses.add(block) }
}

// Call this once a block's patches have been stored as `contents`. If the block is kept, that's its
// copy. If not, it now has old bytes, and so can't be skipped.
pub inline fn Copies.note_stored(edit self, block: Size, contents: [u8]) {
  claim @sets_only(old self, block)
  claim every other: Size { @has(other) == (old self).has(other) }
  claim if @has(block) { @get(block) == contents } else { not @is_skippable(block) }

  if @has(block) { @set(block, contents) } else { @skippable.remove(block, block + 1) }
}

// Goes past the blocks from `first` on that are kept or that have patches and no old bytes, as far
// as `end` at least. A long run of them becomes skippable.
pub fn Copies.skip(edit self, first: Size, end: Size, has_no_old_bytes: fn(Size) -> Bool) -> Size {
  claim identical(self, Copies { ..old self, skippable: @skippable }) and result >= first
  claim every block in first..result {
    (old self).is_skippable(block) or @has(block) or has_no_old_bytes(block)
  }

  claim every block: Size {
    not @is_skippable(block) or (old self).is_skippable(block) or first <= block < result
  }

  var block = @skippable.skip(first)
  while block < end and (@has(block) or has_no_old_bytes(block)) {
    invariant first <= block
    invariant every other in first..block {
      @is_skippable(other) or @has(other) or has_no_old_bytes(other)
    }

    block = @skippable.skip(block + 1)
  }

  if block - first > short_range { @skippable.add(first, block) }
  block
}

// Drops the copy that has gone longest unused. If they're all in use, they fill their range, and
// that's the lowest. One that's in use and is skipped gets its place back from `end_use`.
fn Copies.push_out(edit self) {
  proved require not @bytes.is_empty()
  claim @bytes.size < old @bytes.size
  claim every block: Size { not @has(block) or @agrees_on(old self, block) }
  claim every block: Size { @stays_skippable(old self, block) }

  while @uses.pop_oldest() is some(block) {
    if @has(block) and not @is_in_use(block) { return @drop(block) }
  }

  if not @has(@first) { panic("every copy is in use") }
  @drop(@first)
}

fn Copies.drop(edit self, block: Size) {
  @bytes.swap_remove(block)
  @uses.forget(block)
  @skippable.remove(block, block + 1)
}

fn Copies.blocks_in(self, first: Size, end: Size) -> List<Size> {
  claim every block: Size { result.has(block) == (first <= block < end and @has(block)) }

  blocks_in(@bytes, first, end)
}

// Follows a cut of the file from `file_size` to `size`.
pub fn Copies.cut(edit self, size: Size, file_size: Size, block_size: BlockSize) {
  proved require size < file_size
  claim every block: Size {
    block * block_size >= file_size or @is_cut(old self, block, size, block_size)
  }

  claim every block: Size { (old self).has(block) or not @has(block) }
  claim every block: Size {
    @stays_skippable(old self, block) and not (@is_skippable(block) and block >= size / block_size)
  }

  @skippable.remove(size / block_size, 1 << 56)
  cut = @blocks_in(size / block_size, file_size.ceil_div(block_size))
  for done, block in cut {
    invariant every other: Size {
      @stays_skippable(old self, other)
        and not (@is_skippable(other) and other >= size / block_size)
    }

    invariant every other: Size {
      if cut[..done].has(other) {
        @is_cut(old self, other, size, block_size)
      } else {
        @agrees_on(old self, other)
      }
    }

    @truncate(block, max(size - block * block_size, 0))
  }
}

// Fills a block's copy with zeros from `size` on, or drops it if that's all of it.
fn Copies.truncate(edit self, block: Size, size: Size) {
  claim every other: Size { other == block or @agrees_on(old self, other) }
  claim every other: Size { @stays_skippable(old self, other) }
  claim @get(block) is not some(held)
    or (size > 0
      and (old self).get(block) is some(was)
      and held.size == was.size
      and every at in 0..held.size {
        held[at] == if at < size { was[at] } else { 0 }
      })

  if size == 0 { return @drop(block) }
  if edit @bytes.get(block) is some(held) { held[size..].fill(0) }
}
