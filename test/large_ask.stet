// Repeats an ask for a large range until it's ready, and checks the processor's time.

import patchwork { File, Options }
import random
import unix { Process }
import patchwork/simulated { SimulatedDisk }
import ./support/desk { Wrong }

const block_count = 1 << 18

// The processor's time that the process has used, apart from the system's in giving it memory.
fn time_used() -> Duration {
  :ok(micros, _, _) = Process.resource_usage() else panic("a process can measure itself")
  1us * micros
}

fn ask_for_a_gibibyte(does_read: Bool) {
  disk = SimulatedDisk.holding(List.filled(block_count * 4096, u8('.')))
  var file = File.new(disk, Options { keep_limit: block_count }), found = [u8(0); 8], ask_count = 1
  start = time_used()
  while file.ask(0, file.size) != :ready {
    if time_used() - start > 5s { fail Wrong { what: "it's only made {ask_count} asks in 5s" } }
    file.device.pass_time(10ms)
    if does_read { _ = file.read(0, edit found) }
    ask_count += 1
  }

  Console.print("1 GiB took {(time_used() - start).ms()} ms")
  if ask_count != 8193 or file.device.usage.fetches != block_count {
    fail Wrong { what: "the number of asks or fetches" }
  }
}

// The other runs have small blocks, so that their time is the file's own. Their range is the first
// half of the file, and the limit is a quarter more than that.
const block_size = 16
const range_size = block_count * block_size

// What the file holds before the first ask. Patches in a new file have no old bytes under them.
type Start = bare | some_kept | others_kept | patched | new_and_patched

// What the desk does between asks.
type Meanwhile = nothing | read | write | small_ask | large_ask | scroll | trim

fn open(start: Start) -> File<SimulatedDisk> {
  contents = List.filled(if start == :new_and_patched { 0 } else { 2 * range_size }, u8('.'))
  options = Options { cap: 1 << 30, keep_limit: block_count + block_count / 4 }
  var file = File.new(SimulatedDisk.holding(contents, block_size), options), found = [u8(0); 1]
  for offset in 0..range_size by 2 * block_size {
    match start {
      :bare => {}
      :some_kept => { _ = file.read(offset, edit found) }
      :others_kept => { _ = file.read(range_size + offset, edit found) }
      :patched | :new_and_patched => file.write(offset, "abcd")
    }
  }

  file.write(2 * range_size - block_size, ".".repeat(block_size))
  file
}

fn ask_among_other_calls(start: Start, meanwhile: Meanwhile) -> Duration {
  var file = open(start), rng = random.new(1), found = [u8(0); 8], first = 0
  began = time_used()
  while file.ask(first, range_size) != :ready {
    if time_used() - began > 3s {
      fail Wrong { what: "{start.name}, {meanwhile.name}: too slow" }
    }

    file.device.pass_time(10ms)
    offset = rng.below(2 * range_size - block_size)
    match meanwhile {
      :nothing => {}
      :read => { _ = file.read(offset, edit found) }
      :write => file.write(offset, "abcd")
      :small_ask => { _ = file.ask(offset, 8) }
      :large_ask => { _ = file.ask(3 * range_size / 2, range_size / 8) }
      :scroll => first += 7
      :trim => file.resize(file.size - 1)
    }
  }

  time_used() - began
}

fn main() {
  for does_read in [false, true] { ask_for_a_gibibyte(does_read) }
  for start in Start.all {
    times = Meanwhile.all.map(meanwhile => ask_among_other_calls(start, meanwhile).ms())
    Console.print("{start.name}: {times} ms")
  }
}
