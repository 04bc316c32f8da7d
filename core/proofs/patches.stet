// The lemmas that say which bytes a block's patches hold.

part of patches

proof fn places_add_up(ranges: [Range]) {
  require every range in ranges { range.start < range.end }
  claim place(ranges, 0) == 0
  claim place(ranges, ranges.size) == ranges.sum(range => range.size())
  claim every i in 0..ranges.size { place(ranges, i + 1) == place(ranges, i) + ranges[i].size() }
  claim every j in 0..=ranges.size {
    every i in 0..=j { place(ranges, i) <= place(ranges, j) }
  }
}

// A byte is patched just if it's in a range, and then it's at that range's place.
proof fn holds_its_ranges(patches: Patches) {
  spec ranges = patches.ranges

  claim every i in 0..ranges.size {
    every at in Int(ranges[i].start)..Int(ranges[i].end) {
      0 <= place(ranges, i) + at - ranges[i].start < patches.bytes.size
        and patches.byte(at) == patches.bytes[place(ranges, i) + at - ranges[i].start]
    }
  }

  claim every at: Int {
    patches.byte(at) is none or any i in 0..ranges.size { ranges[i].start <= at < ranges[i].end }
  }
}

// Ranges never touch, so a run of patched bytes lies in just one.
proof fn covered_by_one_range(patches: Patches, start: Int, end: Int) {
  require start < end
  claim (every at in start..end { patches.byte(at) is not none })
    == any range in patches.ranges { range.start <= start and end <= range.end }

  if patches.ranges.first_where(range => range.start <= start < range.end) is some(range) {
    prove patches.byte(range.end) is none
  }
}

// Covering some bytes takes at least that many.
pub proof fn too_few_bytes(patches: Patches, size: Offset, start: Offset, end: Offset) {
  require start <= end
  claim if every at in 0..size { start <= at < end or patches.byte(at) is not none } {
    patches.byte_count() + end - start >= size
  }

  if every at in 0..size { start <= at < end or patches.byte(at) is not none } {
    if start > 0 and size > 0 { covered_by_one_range(patches, 0, min(start, size)) }
    if end < size { covered_by_one_range(patches, end, size) }
  }
}

// Replacing the ranges that a piece meets by their union, and splicing it into the bytes, writes
// it.
proof fn splice_writes(
  before: Patches,
  after: Patches,
  first: Int,
  last: Int,
  start: Offset,
  piece: [u8],
) {
  spec end = start + piece.size
  spec merged = after.ranges[first]
  spec to = place(before.ranges, first) + start - merged.start
  spec rest = place(before.ranges, last) - (merged.end - end)

  require 0 <= first < after.ranges.size
  require is_merge(before.ranges, first, last, merged, start, end)
  require after.ranges == before.ranges[..first] + [merged] + before.ranges[last..]
  require 0 <= to <= before.bytes.size, 0 <= rest <= before.bytes.size
  require after.bytes == before.bytes[..to] + piece + before.bytes[rest..]

  claim every at: Int { after.byte(at) == written(start, piece, at, before.byte(at)) }

  places_add_up(before.ranges)
  places_add_up(after.ranges)

  // The earlier ranges keep their places, and the later ones all move by the same amount.
  prove every i in 0..first + 1 { place(after.ranges, i) == place(before.ranges, i) }
  prove every i in last..before.ranges.size + 1 {
    place(after.ranges, i - last + first + 1) == place(before.ranges, i) + to + piece.size - rest
  }
}

// Cutting the ranges at `size`, and keeping the bytes that they still need, truncates the patches.
proof fn prefix_is_cut(before: Patches, after: Patches, size: Offset) {
  require after.ranges.size <= before.ranges.size, after.bytes.is_prefix_of(before.bytes)
  require every i in 0..after.ranges.size {
    after.ranges[i].start == before.ranges[i].start
      and after.ranges[i].end == min(Int(before.ranges[i].end), size)
  }

  require every i in after.ranges.size..before.ranges.size { before.ranges[i].start >= size }
  claim every at: Int {
    after.byte(at) == if at < size { before.byte(at) } else { none }
  }

  // The ranges that are left keep their places in the bytes.
  prove every i in 0..after.ranges.size { place(after.ranges, i) == place(before.ranges, i) }
}
