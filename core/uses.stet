// The order in which blocks were last used. A whole range can be used at once, in a time that
// doesn't depend on its length.

import lru { Lru }
import sorted { SortedMap }

// The blocks first..end, which were used at `time` in rising order.
type Run { first: Size, end: Size, time: Int }

pub type Uses {
  time: Int = 0,

  // When each block was last used by itself. A later run that has the block overrides that.
  singles: Lru<Size, Int>,

  // The oldest of those, once it's been taken out to be compared with the runs.
  front: Run? = none,

  // The runs don't overlap. They're held by their ends, and again by their times and ends.
  runs: SortedMap<Size, Run> = SortedMap.new(),
  runs_by_time: SortedMap<(Int, Size), Run> = SortedMap.new(),
}
  claim lru.is_well_formed(@singles)

// Whether a block has been used by itself, and not forgotten since.
pub spec fn Uses.has_single(self, block: Size) -> Bool {
  any entry in @singles.entries { entry.key == block }
}

pub fn Uses.new() -> Uses {
  claim every block: Size { not result.has_single(block) }

  Uses { singles: Lru.new(Int.max_value(), 0) }
}

pub fn Uses.run_count(self) -> Int { @runs.size }

pub fn Uses.add(edit self, block: Size) {
  claim every other: Size {
    other == block or not @has_single(other) or (old self).has_single(other)
  }

  @time += 1
  _ = @singles.put(block, @time, 0)
}

pub fn Uses.forget(edit self, block: Size) {
  claim every other: Size {
    not @has_single(other) or (other != block and (old self).has_single(other))
  }

  @singles.remove(block)
}

pub fn Uses.add_run(edit self, first: Size, end: Size) {
  @cut_runs(first, end)
  @time += 1
  @insert(Run { first, end, time: @time })
}

// Takes first..end out of the runs.
pub fn Uses.cut_runs(edit self, first: Size, end: Size) {
  while @run_past(first) is some(run) and run.first < end {
    @remove(run)
    @insert(Run { ..run, end: first })
    @insert(Run { ..run, first: end })
  }
}

// Takes out the block that has gone longest unused. Any block of a run may be given, and so may one
// that has been forgotten, so the caller has to check that it's still wanted.
pub fn Uses.pop_oldest(edit self) -> Size? {
  claim every block: Size { not @has_single(block) or (old self).has_single(block) }

  if @runs.is_empty() and @front is none { return (try @singles.pop_oldest()).0 }
  loop {
    Run { first, time, .. } = try @pop_use()
    if @front?.first == first or @singles.peek_index(first) is not none { continue }
    if @run_past(first) is some(run) and run.first <= first and run.time > time { continue }
    return first
  }
}

// Takes out the oldest use of a block, which is the first of the result. It may not be its last.
fn Uses.pop_use(edit self) -> Run? {
  claim every block: Size { not @has_single(block) or (old self).has_single(block) }

  if @front is none and @singles.pop_oldest() is some((block, time)) {
    @front = Run { first: block, end: block + 1, time }
  }

  run = @runs_by_time.first()?.value else return @front.take()
  if @front is some(single) and single.time < run.time { return @front.take() }
  @remove(run)
  @insert(Run { ..run, first: run.first + 1 })
  run
}

// The lowest run that ends past a block.
fn Uses.run_past(self, block: Size) -> Run? { @runs.iter().greater_than(block).first()?.value }

fn Uses.insert(edit self, run: Run) {
  if run.first >= run.end { return }
  _ = @runs.put(run.end, run)
  _ = @runs_by_time.put((run.time, run.end), run)
}

fn Uses.remove(edit self, run: Run) {
  _ = @runs.remove(run.end)
  _ = @runs_by_time.remove((run.time, run.end))
}
