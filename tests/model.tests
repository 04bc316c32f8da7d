// Runs generated steps on a File and on a plain list of bytes, and compares the two.

import random
import ../device { Ticket }
import ../patchwork { File, Options }
import ../test/support/faulty_disk { Broken }
import ./rig { Event, Fetch, Rig, open }

type Place = Int where 0 <= it <= 40
type Few = Int where 1 <= it <= 3
type Many = Int where 0 <= it <= 24
type SmallBlock = Int where 1 <= it <= 9
type Cap = Int where 0 <= it <= 1500
type Limit = Int where 0 <= it <= 6

data Setup {
  size: Place,
  block_size: SmallBlock,
  cap: Cap,
  fetch_above: Cap?,
  queue_depth: Few,
  keep_limit: Limit,
}

// Each lasts until the device is repaired.
type Fault = unreadable | unwritable | outage | full

type Step =
  | poke(Place, Few)
  | write(Place, Many)
  | look(Place, Many)
  | ask(Place, Many)
  | resize(Place)
  | set_cap(Cap)
  | flush
  | poll
  | deliver(Many, Bool)
  | break_after(Few)
  | spoil(Place, Fault)
  | repair
  | reopen

type Pair {
  file: File<Rig>,
  plain: List<u8>,
  options: Options,
  bytes_made: Int = 0,

  // The blocks of the asks that have been answered `not_yet`.
  asked: Set<Int> = Set(),

  // The tickets up to this one were given out before the file was opened.
  last_inherited: Ticket = 0,
}

fn Pair.new(setup: Setup) -> Pair {
  plain = List.filled_by(setup.size, i => u8(200 + i))
  Setup { block_size, cap, fetch_above, queue_depth, keep_limit, .. } = setup
  options = Options { cap, fetch_above, queue_depth, keep_limit }
  Pair { file: open(plain, block_size, options), plain, options }
}

// How many of the device's open fetches this file started.
fn Pair.open_count(self) -> Int {
  @file.device.open.count(fetch => fetch.ticket > @last_inherited)
}

// Drops the file, and opens another on the device as it was left.
fn Pair.reopen(edit self) {
  @plain = @file.device.bytes
  @last_inherited = @file.device.next_ticket
  @file = File.new(@file.device, @options)
}

// The bytes are never zero or an original byte, and seldom repeat, so a misplaced one shows.
fn Pair.write(edit self, offset: Size, count: Size) {
  bytes = List.filled_by(count, i => u8(1 + (@bytes_made + i) % 199))
  @bytes_made += count
  var is_done = true
  first = offset / @file.device.block_size
  last = (offset + count - 1) / @file.device.block_size
  last_earlier = @file.device.next_ticket
  @file.write(offset, bytes) catch Broken(problem) {
    // It fails only on one of its own blocks, and as the last thing that it does.
    block = problem.block else panic("a write doesn't resize the device")
    Rig { events, open: still_open, .. } = @file.device
    expect first <= block <= last and events.last()?.failed_block() == block

    // That was a store, or a fetch that it started itself, and so isn't still open.
    expect events.last() == :store_failed(block)
      or (events.last_items(3) == [:started(block), :waited(block), :fetch_failed(block)]
        and still_open.all(fetch => fetch.block != block or fetch.ticket <= last_earlier))
    is_done = false
  }

  // Once a wait for another block has failed, a write to one block waits for no more.
  events = @file.device.events
  for at, event in events {
    if first == last and event is :waited(block) and events.get(at + 1)?.failed_block() == block {
      expect events[at + 1..].all(later => later is not :waited(other) or other == first)
    }
  }

  // After a failure, the list takes the parts that the file took. The comparison after each step
  // then shows that it took nothing of the others.
  found = @peek()
  for part in List.filled_by(count, i => i).chunks_by(i => (offset + i) / @file.device.block_size) {
    if not (is_done or part.all(i => found.get(offset + i) == bytes[i])) { continue }
    for i in part {
      @plain.grow_to(offset + i + 1, 0)
      @plain[offset + i] = bytes[i]
    }
  }
}

// Reading settles blocks, so this reads a copy of the file.
fn Pair.peek(self) -> List<u8> {
  var twin = copy @file, found = List.filled(@file.size + 1, u8(255))
  twin.device.repair()
  found.truncate(twin.read(0, edit found))
  found
}

fn Pair.look(edit self, offset: Size, count: Size) {
  var found = List.filled(count, u8(255))
  var twin = copy @file
  found.truncate(@file.read(offset, edit found) catch problem {
    // It fails only on a fetch, which it can't do without even if the device works.
    block = problem.block else panic("a fetch has a block")
    expect @failures().last() == :fetch_failed(block)
    twin.device.repair()
    twin.device.open = twin.device.open.map(fetch => Fetch { ..fetch, has_arrived: false })
    _ = twin.read(offset, edit found)
    expect twin.device.events.has(:waited(block))
    fail problem
  })

  expect found == @plain[min(offset, @plain.size)..].first_items(count)
}

// The answer is `ready` just when a read straight afterwards has no need of the device.
fn Pair.ask(edit self, offset: Size, count: Size) {
  answer = @file.ask(offset, count)
  events = @file.device.events
  expect not events.any(event => event is :waited(_))
  expect answer == :not_yet or not events.any(event => event is :started(_))
  expect @file.device.open.all(fetch => not fetch.has_arrived or fetch.ticket <= @last_inherited)

  var twin = copy @file, found = List.filled(count, u8(255))
  twin.device.events.clear()
  _ = twin.read(offset, edit found) catch _ {}
  expect (answer == :ready) == twin.device.events.is_empty()

  block_size = @file.device.block_size
  spanned = min(offset + count, @plain.size).ceil_div(block_size) - offset / block_size
  expect answer == :ready or (answer == :too_large) == (spanned > @options.keep_limit)
  if answer == :not_yet {
    @asked.extend(List.filled_by(spanned, i => offset / block_size + i))
  }
}

// The blocks that have patches, in order, which are those that a flush stores.
fn Pair.patched_blocks(self) -> List<Size> {
  var twin = copy @file
  twin.device.repair()
  twin.device.events.clear()
  twin.flush()
  expect twin.device.bytes == @plain
  twin.device.events
    .filter_map(event => if event is :stored(block) { Size(block) } else { none })
    .sorted()
}

// The first two faults affect the block that holds `offset`, and the others affect every block.
fn Pair.spoil(edit self, offset: Size, fault: Fault) {
  edit device = @file.device
  match fault {
    :unreadable => { device.unreadable.add(offset / device.block_size) }
    :unwritable => { device.unwritable.add(offset / device.block_size) }
    :outage => for block in 0..=64 { device.unreadable.add(block) }
    :full => for block in 0..=64 { device.unwritable.add(block) }
  }
}

// The fetches and stores that have failed during this step, in order.
fn Pair.failures(self) -> List<Event> {
  @file.device.events.filter(event => event.failed_block() is not none)
}

// Their blocks.
fn Pair.failed_blocks(self) -> List<Size> {
  @file.device.events.filter_map(event => event.failed_block())
}

fn Pair.poll(edit self) {
  patched = @patched_blocks()
  var reported: Broken? = none
  @file.poll() catch problem { reported = problem }
  expect reported
    == @failed_blocks().first_where(block => patched.has(block)).map(block => Broken { block })
  expect @file.device.open.all(fetch => not fetch.has_arrived or fetch.ticket <= @last_inherited)
  expect not @file.device.events.any(event => event is :waited(_))
}

fn Pair.flush(edit self) {
  was_breaking = @file.device.fails_after is not none
  patched = @patched_blocks()
  var reported: Broken? = none
  @file.flush() catch problem { reported = problem }
  failed = @failed_blocks().filter(block => patched.has(block))
  device = @file.device

  // It waits for no block that has no patches, and leaves only the fetches of such blocks open.
  expect device.events.all(event => event is not :waited(block) or patched.has(block))
  for fetch in device.open {
    expect fetch.ticket <= @last_inherited
      or (@asked.has(fetch.block) and not patched.has(fetch.block))
  }

  // Only a failed resize can leave the device short. The first failure is the one that's reported.
  is_short = device.bytes.size != @plain.size
  expect not is_short or (was_breaking and device.fails_after is none)
  expect reported
    == if is_short or failed != [] { some(Broken { block: failed.first() }) } else { none }
  expect device.bytes.size <= @plain.size
  for at, byte in @plain {
    expect (device.bytes.get(at) else 0) == byte or failed.has(at / device.block_size)
  }

  // Each block was tried once, and those that failed are marked. Dropped files may have left
  // several fetches of one block to cancel.
  tries = device.events.filter(event => event is not :canceled(_))
  expect tries.all(event => tries.count(other => other == event) == 1)
  expect @file.marked_blocks() == failed.sorted()
  expect (@file.patch_memory() == 0) == failed.is_empty()

  // They're also the only ones that still have patches.
  expect @patched_blocks() == failed.sorted()
}

fn Pair.set_cap(edit self, cap: Cap) {
  was_within = @file.patch_memory() <= cap
  patched = @patched_blocks()
  old_size = @file.device.bytes.size
  var reported: Broken? = none
  @file.set_cap(cap) catch problem { reported = problem }
  failed = @failed_blocks().filter(block => patched.has(block))
  device = @file.device

  expect not was_within or device.events == []
  expect reported == failed.first().map(block => Broken { block })
  expect device.events.all(event => event is not :waited(block) or patched.has(block))
  tries = device.events.filter(event => event is not :canceled(_))
  expect tries.all(event => tries.count(other => other == event) == 1)

  // The device grows only to the end of a block that's stored.
  expect device.bytes.size == old_size
    or tries.has(:stored((device.bytes.size - 1) / device.block_size))

  // The cap is set, unless nothing is left but the blocks that failed, and they hold too much.
  if @file.patch_memory() <= cap {
    @options.cap = cap
  } else {
    expect @patched_blocks() == failed.sorted() and @file.marked_blocks() == failed.sorted()
  }
}

fn Pair.apply(edit self, step: Step) {
  match step {
    :poke(offset, count) => @write(offset, count)
    :write(offset, count) => @write(offset, count)
    :look(offset, count) => @look(offset, count)
    :ask(offset, count) => @ask(offset, count)
    :resize(size) => {
      @file.resize(size)
      @plain.truncate(size)
      @plain.grow_to(size, 0)
    }
    :set_cap(cap) => @set_cap(cap)
    :poll => @poll()
    :deliver(pick, is_fresh) => if not @file.device.open.is_empty() {
      @file.device.deliver(pick % @file.device.open.size, is_fresh)
    }
    :break_after(calls) => @file.device.fails_after = calls - 1
    :spoil(offset, fault) => @spoil(offset, fault)
    :repair => @file.device.repair()
    :reopen => @reopen()
    :flush => @flush()
  }
}

fn Pair.take_step(edit self, step: Step) {
  was_breaking = @file.device.fails_after is not none
  @file.device.most_open = 0
  @file.device.events.clear()
  inherited = @file.device.open.size - @open_count()
  was_kept = @file.kept_blocks()
  @apply(step) catch Broken(problem) {
    if problem.block is some(block) {
      // A read goes on past the stores that fail, and stops at the first fetch that does.
      expect @failures().filter(event => event is not :store_failed(_)) == [:fetch_failed(block)]
      expect @failures().last() == :fetch_failed(block)
    } else {
      expect was_breaking and @file.device.fails_after is none
    }
  }

  // However a call ends, it leaves no more than the queue's depth, and never has more than twice
  // that. Asks add as many again.
  most = @options.queue_depth * if @asked.is_empty() { 1 } else { 2 }
  expect @open_count() <= most
  expect @file.device.most_open - inherited <= most + @options.queue_depth

  // A block that stays kept isn't fetched, and none is kept while this file is fetching it.
  kept = @file.kept_blocks()
  expect kept.size <= @options.keep_limit
  for block in kept {
    expect block * @file.device.block_size < @plain.size
    expect not (was_kept.has(block) and @file.device.events.has(:started(block)))
    expect @file.device.open.all(fetch => fetch.block != block or fetch.ticket <= @last_inherited)
  }

  expect @peek() == @plain and @file.cap() == @options.cap
  expect @file.size == @plain.size and @file.patch_memory() <= @options.cap
}

fn Pair.finish(edit self) {
  for step in [Step.flush, :repair, :flush] { @take_step(step) }
  expect @file.device.bytes == @plain and @file.patch_memory() == 0
}

test "a file agrees with a plain list of bytes" (setup: Setup, steps: List<Step>) {
  var pair = Pair(setup)
  for step in steps { pair.take_step(step) }
  pair.finish()
}

// Generated lists are short, and seldom leave many fetches open across a cut or a failure.
test "and does so through a long run that seldom flushes" (setup: Setup, seed: u64) {
  var pair = Pair(setup), rng = random.new(seed)
  for _ in 0..170 {
    place = rng.between(0, 40)
    pair.take_step(match rng.below(27) {
      0..=8 => :poke(place, rng.between(1, 3))
      9 => :write(place, rng.between(0, 24))
      10 => :look(place, rng.between(0, 24))
      11..=13 => :resize(place)
      14..=15 => :poll
      16..=18 => :deliver(rng.between(0, 24), rng.chance(0.3))
      19 => :break_after(rng.between(1, 3))
      20 => :spoil(place, Fault.all[rng.below(Fault.all.size)])
      21 => :repair
      22..=24 => :ask(place, rng.between(0, 12))
      25 => :set_cap(rng.between(0, 1500))
      else => :reopen
    })
  }

  pair.finish()
}
