// The order in which blocks were last used. A whole range can be used at once, in a time that
// doesn't depend on its length.

import lru { Lru }
import sorted { SortedMap }

// The blocks first..end, which were used at `time` in rising order.
type Run { first: Size, end: Size, time: Int }

pub type Uses {
  time: Int = 0,

  // When each block was last used by itself. A later run that has the block overrides that.
  singles: Lru<Size, Int>,

  // The oldest of those, once it's been taken out to be compared with the runs.
  front: (Size, Int)? = none,

  // The runs don't overlap. They're held by their ends, which are also listed by time.
  runs: SortedMap<Size, Run> = SortedMap.new(),
  runs_by_time: SortedMap<(Int, Size), ()> = SortedMap.new(),
}
  claim lru.is_well_formed(@singles)

// Whether a block has been used by itself, and not forgotten since.
pub spec fn Uses.has_single(self, block: Size) -> Bool {
  any entry in @singles.entries { entry.key == block }
}

pub fn Uses.new() -> Uses {
  claim every block: Size { not result.has_single(block) }

  Uses { singles: Lru.new(Int.max_value(), 0) }
}

pub fn Uses.run_count(self) -> Int { @runs.size }

pub fn Uses.add(edit self, block: Size) {
  claim every other: Size {
    other == block or not @has_single(other) or (old self).has_single(other)
  }

  @time += 1
  _ = @singles.put(block, @time, 0)
}

pub fn Uses.forget(edit self, block: Size) {
  claim every other: Size {
    not @has_single(other) or (other != block and (old self).has_single(other))
  }

  @singles.remove(block)
}

pub fn Uses.add_run(edit self, first: Size, end: Size) {
  @cut_runs(first, end)
  @time += 1
  @insert(Run { first, end, time: @time })
}

// Takes first..end out of the runs.
pub fn Uses.cut_runs(edit self, first: Size, end: Size) {
  while @run_past(first) is some(run) and run.first < end {
    @remove(run)
    @insert(Run { ..run, end: first })
    @insert(Run { ..run, first: end })
  }
}

// Takes out the block that has gone longest unused. Any block of a run may be given, and so may one
// that has been forgotten, so the caller has to check that it's still wanted.
pub fn Uses.pop_oldest(edit self) -> Size? {
  claim every block: Size { not @has_single(block) or (old self).has_single(block) }

  if @runs.is_empty() and @front is none { return (try @singles.pop_oldest()).0 }
  loop {
    if @front is none { @front = @singles.pop_oldest() }
    if @runs_by_time.first()?.key is some((time, end))
        and (@front is not some((_, single_time)) or time < single_time) {
      block = @pop_first_of(end)
      if not @has_later_single(block) { return block }
    } else {
      (block, time) = try @front.take()
      if not @has_later_single(block) and not @has_later_run(block, time) { return block }
    }
  }
}

// Takes the first block off the run that has this end.
fn Uses.pop_first_of(edit self, end: Size) -> Size {
  edit run = @runs.get(end) else panic("a run that's listed is held")
  block = run.first
  run.first += 1
  if run.first == end { @remove(copy run) }
  block
}

// Call this only for the oldest use, which any single use that's left comes after.
fn Uses.has_later_single(self, block: Size) -> Bool {
  @front?.0 == block or @singles.peek_index(block) is not none
}

fn Uses.has_later_run(self, block: Size, time: Int) -> Bool {
  @run_past(block) is some(run) and run.first <= block and run.time > time
}

// The lowest run that ends past a block.
fn Uses.run_past(self, block: Size) -> Run? { @runs.iter().greater_than(block).first()?.value }

fn Uses.insert(edit self, run: Run) {
  if run.first >= run.end { return }
  _ = @runs.put(run.end, run)
  _ = @runs_by_time.put((run.time, run.end), ())
}

fn Uses.remove(edit self, run: Run) {
  _ = @runs.remove(run.end)
  _ = @runs_by_time.remove((run.time, run.end))
}
