// The patches of one block: the byte ranges that have been written, and their new contents.

part proofs/patches

// A position in a block, from its start up to and including its end.
pub type Offset = Int where 0 <= it < 1 << 32

pub data Range { start: u32, end: u32 }

// What each range adds to a block's patch memory, beyond its bytes.
pub const range_cost = 8

// The ranges are in order, and no two overlap or touch. Their contents lie end to end in `bytes`,
// so a block needs two allocations however many patches it has. Neither list keeps much spare
// capacity, since that would be memory which the cap doesn't see.
pub type Patches { ranges: List<Range> = [], bytes: List<u8> = [] }
  claim every range in @ranges { range.start < range.end }
  claim every i in 0..@ranges.size {
    every j in 0..i { @ranges[j].end < @ranges[i].start }
  }
  claim @bytes.size == @ranges.sum(range => range.size())

// A new range absorbs the ranges at the indexes first..last, and together they become `merged`.
type Merge { first: Int, last: Int, merged: Range }

fn Range.size(self) -> Int { Int(@end) - Int(@start) }

fn total_size(ranges: [Range]) -> Int { ranges.sum(range => range.size()) }

// What has been written at `at`, if anything.
pub spec fn Patches.byte(self, at: Int) -> u8? { byte_in(@ranges, @bytes, at) }

spec fn byte_in(ranges: [Range], bytes: [u8], at: Int) -> u8? {
  opaque

  i = try ranges.find_where(range => range.start <= at < range.end)
  bytes.get(place(ranges, i) + at - ranges[i].start)
}

// Where the contents of the range at index `i` begin in `bytes`.
spec fn place(ranges: [Range], i: Int) -> Int {
  opaque

  ranges[..i.clamp(0, ranges.size)].sum(range => range.size())
}

// What's at `at` once `piece` has been written at `start`, if `before` was there.
pub spec fn written(start: Int, piece: [u8], at: Int, before: u8?) -> u8? {
  if start <= at < start + piece.size { piece[at - start] } else { before }
}

pub fn Patches.new() -> Patches {
  claim every at: Int { result.byte(at) is none }

  Patches {}
}

pub fn Patches.of(start: Offset, piece: [u8]) -> Patches {
  require not piece.is_empty(), start + piece.size < 1 << 32
  claim result.memory() == range_cost + piece.size
  claim every at: Int { result.byte(at) == written(start, piece, at, none) }

  var patches = Patches.new()
  patches.append(start, piece)
  patches
}

pub fn Patches.of_two(start: Offset, piece: [u8], next_start: Offset, next: [u8]) -> Patches {
  require not piece.is_empty(), not next.is_empty()
  require start + piece.size < next_start, next_start + next.size < 1 << 32
  claim result.memory() == 2 * range_cost + piece.size + next.size
  claim every at: Int {
    result.byte(at) == written(next_start, next, at, written(start, piece, at, none))
  }

  var patches = Patches.new()
  patches.append(start, piece)
  patches.append(next_start, next)
  patches
}

// Adds a patch that lies past all the others.
fn Patches.append(edit self, start: Offset, piece: [u8]) {
  require not piece.is_empty(), start + piece.size < 1 << 32
  require @ranges.last() is not some(last) or last.end < start
  claim every at: Int { @byte(at) == written(start, piece, at, (old self).byte(at)) }

  spec before = self
  reserve(edit @ranges, 1, 4)
  reserve(edit @bytes, piece.size, 32)
  @ranges.push(Range { start: u32(start), end: u32(start + piece.size) })
  @bytes.extend(piece)
  proof splice_writes(before, self, before.ranges.size, before.ranges.size, start, piece)
}

pub fn Patches.is_empty(self) -> Bool { @ranges.is_empty() }

pub fn Patches.visit_starts(self, visitor: fn(Offset)) {
  for range in @ranges { visitor(range.start) }
}

pub fn Patches.starts_before(self, offset: Offset) -> Bool {
  claim result == any at in 0..offset { @byte(at) is not none }

  proof holds_its_ranges(self)
  @ranges.first() is some(range) and range.start < offset
}

pub fn Patches.memory(self) -> Int { @bytes.size + range_cost * @ranges.size }

pub spec fn Patches.byte_count(self) -> Int { @bytes.size }

// What `memory` would return after start..end was written.
pub fn Patches.memory_with(self, start: Offset, end: Offset) -> Int {
  Merge { first, last, merged } = @plan(start, end)
  growth = merged.size() - total_size(@ranges[first..last])
  @memory() + growth + range_cost * (1 - (last - first))
}

// Whether every byte of start..end is patched.
pub fn Patches.covers(self, start: Int, end: Int) -> Bool {
  claim result == every at in start..end { @byte(at) is not none }

  if start >= end { return true }
  at = @ranges.partition_point(range => range.end < end)
  proof covered_by_one_range(self, start, end)
  @ranges.get(at) is some(range) and range.start <= start
}

// Whether the block's first `size` bytes would all be patched after start..end was written.
pub fn Patches.would_cover(self, size: Offset, start: Offset, end: Offset) -> Bool {
  require start <= end
  claim result == every at in 0..size { start <= at < end or @byte(at) is not none }

  proof too_few_bytes(self, size, start, end)
  if @bytes.size + end - start < size { return false }
  merged = @plan(start, end).merged
  proof holds_its_ranges(self)
  prove merged.start == 0 or @byte(merged.start - 1) is none
  prove @byte(merged.end) is none
  (merged.start == 0 and merged.end >= size) or @covers(0, size)
}

// Records a write, merging it with the patches that it overlaps or touches.
pub fn Patches.add(edit self, start: Offset, piece: [u8]) {
  require not piece.is_empty(), start + piece.size < 1 << 32
  claim @memory() == (old self).memory_with(start, start + piece.size)
  claim @memory() <= (old self).memory() + range_cost + piece.size
  claim not @is_empty()
  claim every at: Int { @byte(at) == written(start, piece, at, (old self).byte(at)) }

  spec before = self
  end = start + piece.size
  Merge { first, last, merged } = @plan(start, end)
  at = total_size(@ranges[..first])
  absorbed = total_size(@ranges[first..last])

  // What lies before the piece stays where it is, and what lies after it moves up.
  growth = merged.size() - absorbed
  rest = at + absorbed - (merged.end - end)
  rest_size = @bytes.size - rest
  reserve(edit @bytes, growth, 32)
  @bytes.grow_by(growth, 0)
  @bytes.copy_items(rest, rest + growth, rest_size)
  to = at + start - merged.start
  @bytes[to..to + piece.size].copy_from(piece)

  replace_with_one(edit @ranges, first, last, merged)
  proof splice_writes(before, self, first, last, start, piece)
}

// Records a write only if it carries on from the last patch.
pub fn Patches.try_extend(edit self, start: Offset, piece: [u8]) -> Bool {
  require start + piece.size < 1 << 32
  claim if result {
    @memory() == (old self).memory() + piece.size
  } else {
    identical(self, old self)
  }

  claim result == ((old @ranges).last()?.end == start)
  claim if result {
    every at: Int { @byte(at) == written(start, piece, at, (old self).byte(at)) }
  }

  spec before = self
  edit last = @ranges.last() else return false
  if last.end != start { return false }
  last.end = u32(start + piece.size)
  reserve(edit @bytes, piece.size, 32)
  @bytes.extend(piece)
  proof splice_writes(before, self, @ranges.size - 1, @ranges.size, start, piece)
  true
}

// Makes room for more items. It rounds up by at most 1/16, or by `least_step` in a short list.
inline fn reserve<T>(edit items: List<T>, more: Size, least_step: Size) {
  size = items.size + more
  step = max(least_step, (1 << size.bit_width()) >> 5)
  items.reserve_exact(((size + step - 1) & -step) - items.size)
}

fn replace_with_one(edit ranges: List<Range>, first: Int, last: Int, merged: Range) {
  require 0 <= first <= last <= ranges.size
  claim ranges == (old ranges)[..first] + [merged] + (old ranges)[last..]

  if first == last {
    reserve(edit ranges, 1, 4)
    ranges.insert(first, merged)
    return
  }

  ranges[first] = merged
  if last > first + 1 {
    ranges.remove_range(first + 1, last)
    ranges.shrink_to_fit()
  }
}

// Drops whatever is patched at `size` or after it.
pub fn Patches.truncate(edit self, size: Offset) {
  claim @memory() <= (old self).memory()
  claim every at: Int {
    @byte(at) == if at < size { (old self).byte(at) } else { none }
  }

  spec before = self
  @ranges.truncate(@ranges.partition_point(range => range.start < size))
  if edit @ranges.last() is some(range) { range.end = min(range.end, u32(size)) }
  @bytes.truncate(total_size(@ranges))
  @ranges.shrink_to_fit()
  @bytes.shrink_to_fit()
  proof prefix_is_cut(before, self, size)
}

// Lays the patches over `window`, which holds the block's bytes from `start` on.
pub fn Patches.paint(self, start: Offset, edit window: [u8]) {
  claim every i in 0..window.size { window[i] == (@byte(start + i) else (old window)[i]) }

  end = start + window.size
  first = @ranges.partition_point(range => range.end <= start)
  var at = total_size(@ranges[..first])
  proof holds_its_ranges(self)
  proof places_add_up(@ranges)
  for done, range in @ranges[first..] {
    invariant at == place(@ranges, first + done)
    invariant every i in 0..window.size {
      window[i]
        == if done > 0 and start + i < @ranges[first + done - 1].end {
          @byte(start + i) else (old window)[i]
        } else {
          (old window)[i]
        }
    }

    if range.start >= end { break }
    low = max(Int(range.start), start)
    high = min(Int(range.end), end)
    from = at + low - range.start
    window[low - start..high - start].copy_from(@bytes[from..from + high - low])
    at += range.size()
  }
}

// Whether the ranges at first..last all meet start..end, and `merged` is their union with it.
spec fn is_merge(
  ranges: [Range],
  first: Int,
  last: Int,
  merged: Range,
  start: Int,
  end: Int,
) -> Bool {
  0 <= first <= last <= ranges.size
    and if first == last {
      merged.start == start and merged.end == end
    } else {
      start <= ranges[first].end
        and ranges[last - 1].start <= end
        and merged.start == min(start, Int(ranges[first].start))
        and merged.end == max(end, Int(ranges[last - 1].end))
    }
}

fn Patches.plan(self, start: Offset, end: Offset) -> Merge {
  require start <= end
  claim 0 <= result.first <= result.last <= @ranges.size
  claim result.merged.start <= start and end <= result.merged.end
  claim is_merge(@ranges, result.first, result.last, result.merged, start, end)
  claim every i in 0..result.first { @ranges[i].end < result.merged.start }
  claim every i in result.last..@ranges.size { result.merged.end < @ranges[i].start }
  claim @ranges[result.first..result.last].sum(range => range.size()) <= result.merged.size()
  claim result.merged.size()
    <= end - start + @ranges[result.first..result.last].sum(range => range.size())

  first = @ranges.partition_point(range => range.end < start)
  var last = first, merged = Range { start: u32(start), end: u32(end) }
  while last < @ranges.size and @ranges[last].start <= end {
    invariant last == first
      or @ranges[first..last].sum(range => range.size()) <= @ranges[last - 1].end - merged.start

    merged.start = min(merged.start, @ranges[last].start)
    merged.end = max(merged.end, @ranges[last].end)
    last += 1
  }

  Merge { first, last, merged }
}
