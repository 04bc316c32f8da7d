// Times changes to the cap of a 256 MiB file whose blocks all have patches, and checks the bytes,
// the fetches and the waits.

import patchwork { File, Options }
import random
import patchwork/simulated { SimulatedDisk, Usage }

const block_size = 4096
const block_count = 1 << 16
const update_count = 2_000_000
const round_count = 100_000

type Desk { file: File<SimulatedDisk>, plain: List<u8>, rng: random.Rng = random.new(1) }

data Wrong { what: Text }

fn Desk.update(edit self) {
  offset = 4 * @rng.below(@plain.size / 4)
  count = @plain.load_le32(offset) + 1
  @file.write(offset, count.le_bytes())
  @plain.store_le32(offset, count)
}

fn Desk.set_cap(edit self, cap: Size) {
  @file.set_cap(cap)
  if @file.cap() != cap or @file.patch_memory() > cap { fail Wrong { what: "the cap" } }
}

// However many steps it takes, each block is fetched once, and a whole queue shares each wait.
fn Desk.halve_down_to_nothing(edit self, queue_depth: Int) {
  while @file.patch_memory() > 0 { @set_cap(@file.patch_memory() / 2) }
  usage = @file.device.usage
  if usage.fetches != block_count or usage.stores != block_count {
    fail Wrong { what: "the number of fetches or stores" }
  }

  if usage.waited > 16ms * block_count.ceil_div(queue_depth) { fail Wrong { what: "the wait" } }
}

// Loads a little under the highest cap, and then comes down to a low one, again and again.
fn Desk.alternate(edit self) {
  for _ in 0..round_count {
    @set_cap(1 << 56)
    for _ in 0..10 { @update() }
    @set_cap(1 << 20)
  }
}

fn run(queue_depth: Int) {
  plain = List.filled(block_count * block_size, u8(0))
  var desk = Desk { file: File.new(SimulatedDisk(plain), Options { queue_depth }), plain }
  desk.set_cap(1 << 30)
  for _ in 0..update_count { desk.update() }

  start = Clock.monotonic()
  desk.halve_down_to_nothing(queue_depth)
  halved = Clock.monotonic()
  if desk.file.device.contents() != desk.plain { fail Wrong { what: "the settled file" } }

  checked = Clock.monotonic()
  desk.alternate()
  alternated = Clock.monotonic()
  desk.file.flush()
  if desk.file.device.contents() != desk.plain { fail Wrong { what: "the flushed file" } }

  Console.print(
    "depth {queue_depth}: halving took {(halved - start).ms()} ms, "
      + "and alternating {(alternated - checked).ms()} ms"
  )
}

// Lowers the cap to 1 MiB, and then makes small writes a millisecond apart.
fn usage_under_low_cap(fetch_above: Size?) -> Usage {
  disk = SimulatedDisk.holding(List.filled(block_count * block_size, u8(0)))
  var file = File.new(disk, Options { fetch_above }), rng = random.new(1)
  file.set_cap(1 << 20)
  for _ in 0..100_000 {
    file.write(4 * rng.below(file.size / 4), "abcd")
    file.device.pass_time(1ms)
  }

  file.device.usage
}

fn main() {
  for queue_depth in [1, 32, 2000] { run(queue_depth) }

  usage = usage_under_low_cap(8 << 20)
  if usage.waited > 0s or usage != usage_under_low_cap(none) {
    fail Wrong { what: "a threshold that's above the cap" }
  }
}
