// Times changes to the cap of a 256 MiB file whose blocks all have patches, and checks the bytes,
// the fetches and the waits.

import patchwork { File, Options }
import random
import patchwork/simulated { SimulatedDisk, Usage }
import ./support/desk { Desk, Wrong, block_count, block_size }

const update_count = 2_000_000
const round_count = 100_000

fn update(edit desk: Desk) {
  offset = desk.pick_count()
  desk.set_count(offset, desk.plain.load_le32(offset) + 1)
}

fn set_cap(edit desk: Desk, cap: Size) {
  desk.file.set_cap(cap)
  if desk.file.cap() != cap or desk.file.patch_memory() > cap { fail Wrong { what: "the cap" } }
}

// However many steps it takes, each block is fetched once, and a whole queue shares each wait.
fn halve_down_to_nothing(edit desk: Desk, queue_depth: Int) {
  while desk.file.patch_memory() > 0 { set_cap(edit desk, desk.file.patch_memory() / 2) }
  usage = desk.file.device.usage
  if usage.fetches != block_count or usage.stores != block_count {
    fail Wrong { what: "the number of fetches or stores" }
  }

  if usage.waited > 16ms * block_count.ceil_div(queue_depth) { fail Wrong { what: "the wait" } }
}

// Loads a little under the highest cap, and then comes down to a low one, again and again.
fn alternate(edit desk: Desk) {
  for _ in 0..round_count {
    set_cap(edit desk, 1 << 56)
    for _ in 0..10 { update(edit desk) }
    set_cap(edit desk, 1 << 20)
  }
}

fn run(queue_depth: Int) {
  var desk = Desk(Options { queue_depth })
  set_cap(edit desk, 1 << 30)
  for _ in 0..update_count { update(edit desk) }

  start = Clock.monotonic()
  halve_down_to_nothing(edit desk, queue_depth)
  halved = Clock.monotonic()
  if desk.file.device.contents() != desk.plain { fail Wrong { what: "the settled file" } }

  checked = Clock.monotonic()
  alternate(edit desk)
  alternated = Clock.monotonic()
  desk.file.flush()
  if desk.file.device.contents() != desk.plain { fail Wrong { what: "the flushed file" } }

  Console.print(
    "depth {queue_depth}: halving took {(halved - start).ms()} ms, "
      + "and alternating {(alternated - checked).ms()} ms"
  )
}

// Lowers the cap to 1 MiB, and then makes small writes a millisecond apart.
fn usage_under_low_cap(fetch_above: Size?) -> Usage {
  disk = SimulatedDisk.holding(List.filled(block_count * block_size, u8(0)))
  var file = File.new(disk, Options { fetch_above }), rng = random.new(1)
  file.set_cap(1 << 20)
  for _ in 0..100_000 {
    file.write(4 * rng.below(file.size / 4), "abcd")
    file.device.pass_time(1ms)
  }

  file.device.usage
}

fn main() {
  for queue_depth in [1, 32, 2000] { run(queue_depth) }

  usage = usage_under_low_cap(8 << 20)
  if usage.waited > 0s or usage != usage_under_low_cap(none) {
    fail Wrong { what: "a threshold that's above the cap" }
  }
}
