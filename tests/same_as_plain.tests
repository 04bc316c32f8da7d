// Compares File and SimulatedDisk with their plain versions, call for call.

import random
import ../device { Device, Ticket }
import ../patchwork { File, Options }
import ../simulated { SimulatedDisk, Timing }
import ./plain_disk { PlainDisk }
import ./plain_file { PlainFile }
import ./rig { Rig }

type Step =
  | write(Size, List<u8>)
  | look(Size, Size)
  | ask(Size, Size)
  | resize(Size)
  | set_cap(Size)
  | poll
  | flush

// Makes steps that are mostly small writes, some of which follow on from the one before.
type Caller {
  rng: random.Rng,
  block_size: Int,
  size: Int,
  options: Options,
  does_set_cap: Bool,
  cursor: Int = 0,

  // The most blocks that an ask is for.
  longest_ask: Int = 7,
}

fn any_cap(edit rng: random.Rng) -> Size {
  [0, 280, 1000, 3000, 1 << 20][rng.below(5)] + rng.below(40)
}

fn Caller.new(seed: u64, does_set_cap: Bool) -> Caller {
  var rng = random.new(seed)
  block_size = [1, 5, 16, 32, 33, 64, 100, 128][rng.below(8)]
  size = block_size * rng.between(1, 24) + rng.below(block_size)
  options = Options {
    cap: any_cap(edit rng),
    fetch_above: if rng.chance(0.5) { none } else { rng.below(3000) },
    queue_depth: [1, 2, 5, 32, 1000][rng.below(5)],
    keep_limit: [0, 0, 1, 2, 3, 6, 100][rng.below(7)],
  }

  Caller { rng, block_size, size, options, does_set_cap }
}

// One with more blocks, whose asks are long enough to be handled as ranges.
fn Caller.with_long_asks(seed: u64) -> Caller {
  var caller = Caller(seed, true)
  caller.block_size = [2, 5, 32][caller.rng.below(3)]
  caller.size = caller.block_size * caller.rng.between(20, 60) + caller.rng.below(2)
  caller.options.keep_limit = caller.rng.between(9, 50)
  caller.longest_ask = caller.options.keep_limit + 1
  caller
}

fn Caller.next(edit self) -> Step {
  if @does_set_cap and @rng.chance(0.06) { return :set_cap(any_cap(edit @rng)) }
  place = @rng.below(@size + 2 * @block_size)
  match @rng.below(120) {
    0..=54 => @write(place, @rng.between(1, 17))
    55..=74 => @write(@cursor, @rng.between(1, 17))
    75..=78 => @write(place, @rng.below(3 * @block_size))
    79..=85 => :look(place, @rng.below(20))
    86..=87 => :look(place, @rng.below(@size))
    88..=91 => :resize(@size - @rng.below(@size) / @rng.between(1, 9))
    92..=98 => :poll
    99..=110 => :ask(place, @rng.below(20))
    111..=118 => :ask(place, @rng.below(@longest_ask * @block_size))
    else => :flush
  }
}

fn Caller.write(edit self, offset: Size, count: Size) -> Step {
  @cursor = offset + count
  :write(offset, @rng.bytes(count))
}

// Each returns what the step read or was answered, or none if the device failed.
fn File.apply(edit self, step: Step) -> List<u8>? {
  var found = List<u8>()
  match step {
    :write(offset, bytes) => @write(offset, bytes)
    :look(offset, count) => {
      found.grow_to(count, 255)
      found.truncate(@read(offset, edit found))
    }
    :ask(offset, count) => found.extend(@ask(offset, count).name)
    :resize(size) => @resize(size)
    :set_cap(cap) => @set_cap(cap)
    :poll => @poll()
    :flush => @flush()
  } catch _ {
    return none
  }

  found
}

fn PlainFile.apply(edit self, step: Step) -> List<u8>? {
  var found = List<u8>()
  match step {
    :write(offset, bytes) => @write(offset, bytes)
    :look(offset, count) => {
      found.grow_to(count, 255)
      found.truncate(@read(offset, edit found))
    }
    :ask(offset, count) => found.extend(@ask(offset, count).name)
    :resize(size) => @resize(size)
    :set_cap(cap) => @set_cap(cap)
    :poll => @poll()
    :flush => @flush()
  } catch _ {
    return none
  }

  found
}

test "a file makes the plain one's calls on a device that fails" (seed: u64) {
  compare_on_rig(Caller(seed, each(false, true)), seed, 0.0)
}

test "and does so while long asks are repeated" (seed: u64) {
  compare_on_rig(Caller.with_long_asks(seed), seed, 0.4)
}

// `repeats` is the share of the steps that repeat the last ask.
fn compare_on_rig(take caller: Caller, seed: u64, repeats: F64) {
  var rng = random.stream(seed, 1), last_ask = Step.ask(0, caller.size)
  rig = Rig { block_size: caller.block_size, bytes: rng.bytes(caller.size) }
  var file = File.new(rig, caller.options), plain = PlainFile.new(rig, caller.options)
  for _ in 0..240 {
    if rng.chance(0.3) and not file.device.open.is_empty() {
      position = rng.below(file.device.open.size)
      is_fresh = rng.chance(0.3)
      file.device.deliver(position, is_fresh)
      plain.device.deliver(position, is_fresh)
    }

    if rng.chance(0.05) { file.device.fails_after = rng.below(3) }

    // Now and then a run of blocks goes bad, or the device is repaired.
    if rng.chance(0.04) {
      first = rng.below(24)
      bad = List.filled_by([1, 1, 2, 30][rng.below(4)], i => Size(first + i))
      if rng.chance(0.5) {
        file.device.unreadable.extend(bad)
      } else {
        file.device.unwritable.extend(bad)
      }
    }

    if rng.chance(0.03) { file.device.repair() }
    plain.device.fails_after = file.device.fails_after
    plain.device.unreadable = file.device.unreadable
    plain.device.unwritable = file.device.unwritable

    step = if rng.chance(repeats) { last_ask } else { caller.next() }
    if step is :ask(_, count) and count > 20 { last_ask = step }
    expect file.apply(step) == plain.apply(step)
    expect file.device.events.take() == plain.device.events.take()
    expect file.device.bytes == plain.device.bytes
    expect file.marked_blocks() == plain.marked_blocks()
    expect file.kept_blocks() == plain.kept_blocks() and file.cap() == plain.cap()
    expect file.size == plain.size and file.patch_memory() == plain.patch_memory()
  }
}

test "a cap that's set before any other call is as if the file was opened with it" (
  first_cap: Size,
  seed: u64,
) {
  var caller = Caller(seed, true), rng = random.stream(seed, 1)
  rig = Rig { block_size: caller.block_size, bytes: rng.bytes(caller.size) }
  var opened = File.new(rig, caller.options)
  var file = File.new(rig, Options { ..caller.options, cap: first_cap })
  file.set_cap(caller.options.cap)
  for _ in 0..120 {
    step = caller.next()
    expect file.apply(step) == opened.apply(step) and file.device == opened.device
    expect file.cap() == opened.cap() and file.patch_memory() == opened.patch_memory()
  }
}

// With so few different times, many fetches arrive together.
fn close_timing(seed: u64) -> Timing { Timing { fastest: 2us, slowest: 9us, seed: Int(seed >> 1) } }

test "a file on a simulated disk does what the plain pair does" (seed: u64) {
  var caller = Caller(seed, each(false, true)), rng = random.stream(seed, 1)
  contents = rng.bytes(caller.size)
  disk = SimulatedDisk(contents, caller.block_size, close_timing(seed))
  plain_disk = PlainDisk(contents, caller.block_size, close_timing(seed))
  var file = File.new(disk, caller.options), plain = PlainFile.new(plain_disk, caller.options)
  for _ in 0..240 {
    step = caller.next()
    expect file.apply(step) == plain.apply(step)
    expect file.device.usage == plain.device.usage
    expect file.device.contents() == plain.device.contents()
    expect file.size == plain.size and file.patch_memory() == plain.patch_memory()
    time = 1us * rng.below(2)
    file.device.pass_time(time)
    plain.device.pass_time(time)
  }
}

// The plain disk never forgets a closed fetch that's behind an open one.
test "and does so after thousands of reads with fetches left open" (seed: u64) {
  var rng = random.new(seed)
  contents = rng.bytes(400)
  var file = File.new(SimulatedDisk(contents, 4, close_timing(seed)), Options { queue_depth: 8 })
  var plain = PlainFile.new(PlainDisk(contents, 4, close_timing(seed)), Options { queue_depth: 8 })
  for _ in 0..3 {
    for step in List.filled_by(20, _ => Step.write(rng.below(200), [0])) + [Step.poll] {
      expect file.apply(step) == plain.apply(step)
    }

    for _ in 0..rng.below(2500) {
      step = Step.look(rng.between(200, 399), rng.between(1, 8))
      expect file.apply(step) == plain.apply(step)
    }

    expect file.device.usage == plain.device.usage
    expect arrivals(file.device) == arrivals(plain.device)
  }
}

// The fetches that have arrived, in the order that a disk reports them.
fn arrivals<D: Device>(take disk: D) -> List<Ticket> {
  var tickets = List<Ticket>()
  while disk.arrived_fetch() is some(ticket) {
    tickets.push(ticket)
    disk.cancel_fetch(ticket)
  }

  tickets
}

type SmallBlock = Int where 1 <= it <= 6

// Finishes a fetch in one of the three ways, and leaves what it saw in `found`.
fn finish<D: Device>(edit disk: D, ticket: Ticket, way: Int, block: Size, edit found: [u8]) {
  var scratch = List.filled(found.size, u8(255))
  match way {
    0 => disk.finish_fetch(ticket, edit found)
    1 => disk.finish_and_look(ticket, edit scratch, bytes => found.copy_from(bytes))
    else => disk.finish_and_store(ticket, block, edit scratch, (edit bytes) => {
      found.copy_from(bytes)
      bytes[0] = bytes[0] +% 1
    })
  }
}

// Unlike a File, this stores blocks while they're being fetched, and fetches a block twice at once.
test "a simulated disk answers as the plain one does" (block_size: SmallBlock, seed: u64) {
  var rng = random.new(seed), open = Map<Ticket, Size>()
  contents = rng.bytes(rng.below(40))
  var disk = SimulatedDisk(contents, block_size, close_timing(seed))
  var plain = PlainDisk(contents, block_size, close_timing(seed))
  var found = List.filled(block_size, u8(255)), expected = List.filled(block_size, u8(255))
  eagerness = rng.between(3, 12)
  for _ in 0..300 {
    block = rng.below(12)
    match rng.below(9 + eagerness) {
      0 | 1 => {
        bytes = rng.bytes(if rng.chance(0.8) { block_size } else { rng.below(block_size) })
        disk.store(block, bytes)
        plain.store(block, bytes)
      }
      2 => {
        size = rng.below(12 * block_size)
        disk.resize(size)
        plain.resize(size)
      }
      3 => {
        disk.pass_time(1us)
        plain.pass_time(1us)
      }
      4 if not open.is_empty() => {
        ticket = open.key_at(rng.below(open.size))
        open.swap_remove(ticket)
        disk.cancel_fetch(ticket)
        plain.cancel_fetch(ticket)
      }
      5..=8 if not open.is_empty() => {
        ticket = plain.arrived_fetch() else open.key_at(rng.below(open.size))
        stored = if rng.chance(0.9) { open[ticket] } else { block }
        open.swap_remove(ticket)
        way = rng.below(3)
        finish(edit disk, ticket, way, stored, edit found)
        finish(edit plain, ticket, way, stored, edit expected)
      }
      else => {
        ticket = plain.start_fetch(block)
        expect disk.start_fetch(block) == ticket
        open[ticket] = block
      }
    }

    expect found == expected and disk.arrived_fetch() == plain.arrived_fetch()
    expect disk.usage == plain.usage and disk.contents() == plain.contents()
  }
}
