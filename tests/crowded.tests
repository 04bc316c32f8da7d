// Runs with thousands of patched blocks and open fetches, and with blocks and tickets that collide,
// among truncations and failures. The model checks each read, the patch memory and each choice of a
// block, and takes no longer for a step when there are more blocks.

import random
import ../patchwork { File, Options }
import ../test/support/faulty_disk { Broken }
import ./sparse_rig { Sparse, SparseRig }

type Layout = adjacent | scattered | colliding

table Queue | depth: Int {
  shallow   | 3
  searched  | 64
  ordered   | 65
  deep      | 2000
}

data Setup {
  layout: Layout,
  queue: Queue,
  do_tickets_collide: Bool,
  do_writes_fetch: Bool,
  seed: u64,
}

// Which of a block's bytes have been written since it was last stored.
type Patched { flags: List<Bool>, memory: Int, is_fetching: Bool, is_marked: Bool }

// A block with a higher rank is chosen first. It's whether the block is unmarked, and its memory.
type Rank = (Bool, Int)

fn Patched.rank(self) -> Rank { (not @is_marked, @memory) }

// How many blocks have each rank.
type Tally { counts: Map<Rank, Int> = Map() }

fn Tally.add(edit self, rank: Rank, count: Int) {
  @counts.get_or_insert(rank, 0) += count
  if @counts[rank] == 0 { @counts.swap_remove(rank) }
}

fn Tally.has_more_than(self, rank: Rank) -> Bool { @counts.any((other, _) => other > rank) }

type Crowd {
  file: File<SparseRig>,
  plain: Sparse,
  cap: Size,
  patched: Map<Size, Patched> = Map(),
  memory: Int = 0,
  all: Tally = Tally {},
  unfetched: Tally = Tally {},
}

fn Crowd.count(edit self, patched: Patched, count: Int) {
  @memory += count * patched.memory
  @all.add(patched.rank(), count)
  if not patched.is_fetching { @unfetched.add(patched.rank(), count) }
}

fn Crowd.forget(edit self, block: Size) -> ignorable Patched? {
  patched = try @patched.swap_remove(block)
  @count(patched, -1)
  patched
}

fn Crowd.note(edit self, block: Size, take flags: List<Bool>, is_fetching: Bool, is_marked: Bool) {
  var memory = 256
  for at, flag in flags {
    if flag {
      memory += if at > 0 and flags[at - 1] { 1 } else { 9 }
    }
  }

  if memory == 256 { return }
  patched = Patched { flags, memory, is_fetching, is_marked }
  @count(patched, 1)
  @patched[block] = patched
}

fn Crowd.set_fetching(edit self, block: Size, is_fetching: Bool) {
  if @forget(block) is some(patched) { @note(block, patched.flags, is_fetching, patched.is_marked) }
}

// Follows what a call asked of the device. Unless it was a read, each block that it fetched or
// waited for has to have the highest rank.
fn Crowd.follow(edit self, is_read: Bool = false) {
  // A block that fails is left out of the comparisons for the rest of the call.
  var failed = List<(Size, List<Bool>)>()
  for event in @file.device.events.take() {
    match event {
      :started(block) => if @patched.get(block) is some(patched) {
        expect not patched.is_fetching
        expect is_read or not @unfetched.has_more_than(patched.rank())
        @set_fetching(block, true)
      }
      :waited(block) => if @patched.get(block) is some(patched) {
        expect is_read or not @all.has_more_than(patched.rank())
      }
      :canceled(block) => @set_fetching(block, false)
      :fetch_failed(block) | :store_failed(block) => if @forget(block) is some(patched) {
        failed.push((block, patched.flags))
      }
      :stored(block) => @forget(block)
    }
  }

  for (block, flags) in failed { @note(block, flags, false, true) }
}

// Makes a call, and repeats it if it fails.
fn Crowd.call(edit self, is_read: Bool, action: fn(edit File<SparseRig>) fails Broken) {
  action(edit @file) catch _ {
    @follow(is_read)
    action(edit @file)
  }

  @follow(is_read)
}

// The written block is left out of the comparisons, since its memory changes during the call.
fn Crowd.write(edit self, block: Size, start: Size, piece: [u8]) {
  before = @forget(block)
  var flags = copy before?.flags else List.filled(@plain.block_size, false)
  var is_fetching = before?.is_fetching else false, is_marked = before?.is_marked else false
  for _ in 0..2 {
    flags[start..start + piece.size].fill(true)
    var has_failed = false
    @file.write(block * @plain.block_size + start, piece) catch Broken(_) { has_failed = true }

    events = @file.device.events
    expect flags.has(false) or not events.has(:started(block))
    expect has_failed or flags.has(false) or events.has(:stored(block))
    for event in events {
      if event == :started(block) { is_fetching = true }
      if event.failed_block() == block {
        (is_fetching, is_marked) = (false, not has_failed or before is not none)
      }

      if event == :stored(block) {
        flags.fill(false)
        (is_fetching, is_marked) = (false, false)
      }
    }

    @follow()
    if not has_failed { break }
  }

  @note(block, flags, is_fetching, is_marked)
  @plain.write(block, start, piece)
}

fn Crowd.look(edit self, offset: Size, count: Size) {
  var found = List.filled(count, u8(255)), size = 0
  @call(true, (edit file) => size = file.read(offset, edit found))
  expect size == (@plain.size - offset).clamp(0, count)

  var expected = List<u8>()
  for block in offset / @plain.block_size..=(offset + count) / @plain.block_size {
    expected.append(@plain.block(block))
  }

  expect found[..size] == expected[offset % @plain.block_size..][..size]
}

fn Crowd.resize(edit self, size: Size) {
  @call(false, (edit file) => file.resize(size))
  @plain.resize(size)
  for block in @patched.keys().filter(block => block >= size / @plain.block_size) {
    Patched { flags, is_fetching, is_marked, .. } = @forget(block) else panic("it's a key")
    left = max(size - block * @plain.block_size, 0)
    @note(block, List.filled_by(flags.size, at => flags[at] and at < left), is_fetching, is_marked)
  }
}

// Returns the most blocks that were patched at once, and the most fetches that were open.
fn run(setup: Setup, block_size: Int, block_count: Int, step_count: Int) -> (Int, Int) {
  var rng = random.new(setup.seed), block = 0
  blocks = List.filled_by(block_count, _ => {
    block += match setup.layout {
      :adjacent => 1
      :scattered => 1 + rng.below(1 << 20)
      :colliding => 1 << 32
    }

    block
  })

  size = (block + 1) * block_size
  plain = Sparse { block_size, size, pattern_end: size }
  device = SparseRig {
    bytes: plain,
    ticket_step: if setup.do_tickets_collide { 1 << 20 } else { 1 },
  }

  cap = 200 * block_count
  fetch_above = if setup.do_writes_fetch { cap * 7 / 8 } else { cap }
  options = Options { cap, fetch_above, queue_depth: setup.queue.depth }
  var crowd = Crowd { file: File.new(device, options), plain, cap }, most = (0, 0)
  for step in 0..step_count {
    place = blocks[rng.below(block_count)]
    start = rng.below(block_size)
    match rng.below(1000) {
      0..=799 => crowd.write(place, start, rng.bytes(min(rng.between(1, 17), block_size - start)))
      800..=839 => crowd.write(place, start, rng.bytes(block_size - start))
      840..=859 => crowd.look(place * block_size + start, rng.below(4 * block_size))
      860 => crowd.look(place * block_size + start, rng.below(100 * block_size))
      861..=865 => crowd.call(false, (edit file) => file.poll())
      866..=869 if step % (block_count / 1000) == 0 => crowd.file.device.fails_after = rng.below(3)
      else => if not crowd.file.device.open.is_empty() and rng.chance(0.5) {
        crowd.file.device.deliver(rng.below(crowd.file.device.open.size), rng.chance(0.3))
      }
    }

    // The end is cut off now and then, and the file may grow again at once.
    if step % (block_count / 4) == 0 {
      if rng.chance(0.3) { crowd.file.device.fails_after = rng.below(3) }
      crowd.resize(blocks[block_count - 1 - rng.below(block_count / 8)] * block_size + start)
      if rng.chance(0.5) { crowd.resize(size) }
    }

    expect crowd.file.size == crowd.plain.size
    expect crowd.file.patch_memory() == crowd.memory and crowd.memory <= cap
    expect crowd.file.device.open.size <= setup.queue.depth
    most = (max(most.0, crowd.patched.size), max(most.1, crowd.file.device.open.size))
  }

  expect crowd.file.marked_blocks()
    == crowd.patched.filter((_, patched) => patched.is_marked).keys().sorted()
  crowd.file.device.fails_after = rng.below(block_count)
  crowd.call(false, (edit file) => file.flush())
  stored = crowd.file.device.bytes
  expect crowd.patched.is_empty() and crowd.file.device.open.is_empty()
  expect stored.size == crowd.plain.size and stored.pattern_end == crowd.plain.pattern_end
  for key in stored.blocks.keys() + crowd.plain.blocks.keys() {
    expect stored.block(key) == crowd.plain.block(key)
  }

  most
}

test "a crowded file keeps every rule" (setup: Setup) {
  set_time_limit(120s)
  (patched, open) = run(setup, 48, 7000, 20_000)
  expect patched > 4096 and open >= setup.queue.depth
}

// Past 2^18 blocks, even the light ones are ranked in the tournament.
test "and so does one with over a quarter of a million patched blocks" {
  set_time_limit(120s)
  setup = Setup {
    layout: :scattered,
    queue: each(:searched, :deep),
    do_tickets_collide: false,
    do_writes_fetch: false,
    seed: 1,
  }

  expect run(setup, 24, 400_000, 900_000).0 > 1 << 18
}
