// A set of blocks that's held as runs, so that a search can skip each of them at once.

import sorted { SortedMap }

// The first block of each run, by the run's end.
pub type BlockRuns { firsts: SortedMap<Int, Int> = SortedMap.new() }
  claim @firsts.is_valid()
  claim every run in @firsts.entries() {
    0 <= run.value < run.key <= 1 << 56
      and every other in @firsts.entries() { other.key <= run.key or run.key <= other.value }
  }

pub spec fn BlockRuns.has(self, block: Size) -> Bool {
  opaque

  any run in @firsts.entries() { run.value <= block < run.key }
}

pub fn BlockRuns.new() -> BlockRuns {
  claim every block: Size { not result.has(block) }

  BlockRuns {}
}

// The end of the run that has this block, or the block itself if none does.
pub fn BlockRuns.skip(self, block: Size) -> Size {
  claim (result > block) == @has(block) and result >= block
  claim every other in block..result { @has(other) }

  if @run_past(block) is some((first, end)) and first <= block { end } else { block }
}

// Makes first..end one run.
pub fn BlockRuns.add(edit self, first: Size, end: Size) {
  require first < end
  claim every block: Size {
    @has(block) == (first <= block < end or (old self).has(block))
  }

  @remove(first, end)
  _ = @firsts.put(end, first)
}

pub fn BlockRuns.remove(edit self, first: Size, end: Size) {
  require first < end
  claim every block: Size {
    @has(block) == ((old self).has(block) and not (first <= block < end))
  }

  while @run_past(first) is some((run_first, run_end)) and run_first < end {
    invariant every block: Size { first <= block < end or @has(block) == (old self).has(block) }

    _ = if end < run_end { @firsts.put(run_end, end) } else { @firsts.remove(run_end) }
    if run_first < first { _ = @firsts.put(first, run_first) }
  }
}

// The first block and the end of the lowest run that ends past a block.
inline fn BlockRuns.run_past(self, block: Size) -> (Size, Size)? {
  if @firsts.is_empty() { return none }
  run = try @firsts.iter().greater_than(block).first()
  (run.value, run.key)
}
