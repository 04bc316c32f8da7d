// Runs generated steps on a File and on a plain list of bytes, and compares the two.

import random
import ../device { Ticket }
import ../patchwork { File, Options }
import ./rig { Broken, Rig, open }

type Place = Int where 0 <= it <= 40
type Few = Int where 1 <= it <= 3
type Many = Int where 0 <= it <= 24
type SmallBlock = Int where 1 <= it <= 9
type Cap = Int where 0 <= it <= 1500

data Setup { size: Place, block_size: SmallBlock, cap: Cap, fetch_above: Cap?, queue_depth: Few }

type Step =
  | poke(Place, Few)
  | write(Place, Many)
  | look(Place, Many)
  | resize(Place)
  | flush
  | poll
  | deliver(Many, Bool)
  | break_after(Few)
  | reopen

type Pair {
  file: File<Rig>,
  plain: List<u8>,
  options: Options,
  bytes_made: Int = 0,

  // The tickets up to this one were given out before the file was opened.
  last_inherited: Ticket = 0,
}

fn Pair.new(setup: Setup) -> Pair {
  plain = List.filled_by(setup.size, i => u8(200 + i))
  Setup { block_size, cap, fetch_above, queue_depth, .. } = setup
  options = Options { cap, fetch_above, queue_depth }
  Pair { file: open(plain, block_size, options), plain, options }
}

// How many of the device's open fetches this file started.
fn Pair.open_count(self) -> Int {
  @file.device.open.count(fetch => fetch.ticket > @last_inherited)
}

// Drops the file, and opens another on the device as it was left.
fn Pair.reopen(edit self) {
  @plain = @file.device.bytes
  @last_inherited = @file.device.next_ticket
  @file = File.new(@file.device, @options)
}

// The bytes are never zero or an original byte, and seldom repeat, so a misplaced one shows.
fn Pair.write(edit self, offset: Size, count: Size) {
  bytes = List.filled_by(count, i => u8(1 + (@bytes_made + i) % 199))
  @bytes_made += count
  var is_done = true
  @file.write(offset, bytes) catch Broken(_) { is_done = false }

  // After a failure, the list takes the parts that the file took. The comparison after each step
  // then shows that it took nothing of the others.
  found = @peek()
  for part in List.filled_by(count, i => i).chunks_by(i => (offset + i) / @file.device.block_size) {
    if not (is_done or part.all(i => found.get(offset + i) == bytes[i])) { continue }
    for i in part {
      @plain.grow_to(offset + i + 1, 0)
      @plain[offset + i] = bytes[i]
    }
  }
}

// Reading settles blocks, so this reads a copy of the file.
fn Pair.peek(self) -> List<u8> {
  var twin = copy @file, found = List.filled(@file.size + 1, u8(255))
  twin.device.fails_after = none
  found.truncate(twin.read(0, edit found))
  found
}

fn Pair.look(edit self, offset: Size, count: Size) {
  var found = List.filled(count, u8(255))
  found.truncate(@file.read(offset, edit found))
  expect found == @plain[min(offset, @plain.size)..].first_items(count)
}

fn Pair.apply(edit self, step: Step) {
  match step {
    :poke(offset, count) => @write(offset, count)
    :write(offset, count) => @write(offset, count)
    :look(offset, count) => @look(offset, count)
    :resize(size) => {
      @file.resize(size)
      @plain.truncate(size)
      @plain.grow_to(size, 0)
    }
    :poll => @file.poll()
    :deliver(pick, is_fresh) => if not @file.device.open.is_empty() {
      @file.device.deliver(pick % @file.device.open.size, is_fresh)
    }
    :break_after(calls) => @file.device.fails_after = calls - 1
    :reopen => @reopen()
    :flush => {
      @file.flush()
      expect @file.device.bytes == @plain
      expect @file.patch_memory() == 0 and @open_count() == 0
    }
  }
}

fn Pair.take_step(edit self, step: Step) {
  was_breaking = @file.device.fails_after is not none
  @file.device.most_open = 0
  inherited = @file.device.open.size - @open_count()
  @apply(step) catch Broken(_) { expect was_breaking and @file.device.fails_after is none }

  // However a call ends, it leaves no more than the queue's depth, and never has twice that.
  expect @open_count() <= @options.queue_depth
  expect @file.device.most_open - inherited <= 2 * @options.queue_depth
  expect @peek() == @plain
  expect @file.size == @plain.size and @file.patch_memory() <= @options.cap
}

test "a file agrees with a plain list of bytes" (setup: Setup, steps: List<Step>) {
  var pair = Pair(setup)
  for step in steps { pair.take_step(step) }
  pair.file.device.fails_after = none
  pair.take_step(:flush)
}

// Generated lists are short, and seldom leave many fetches open across a cut or a failure.
test "and does so through a long run that seldom flushes" (setup: Setup, seed: u64) {
  var pair = Pair(setup), rng = random.new(seed)
  for _ in 0..150 {
    place = rng.between(0, 40)
    pair.take_step(match rng.below(21) {
      0..=8 => :poke(place, rng.between(1, 3))
      9 => :write(place, rng.between(0, 24))
      10 => :look(place, rng.between(0, 24))
      11..=13 => :resize(place)
      14..=15 => :poll
      16..=18 => :deliver(rng.between(0, 24), rng.chance(0.3))
      19 => :break_after(rng.between(1, 3))
      else => :reopen
    })
  }

  pair.file.device.fails_after = none
  pair.take_step(:flush)
}
