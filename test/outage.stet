// Times a large file through an outage, with every patched block marked, and checks that it
// recovers. The blocks either need fetches, or lie past the device's end and need none.

import patchwork { File, Options }
import random
import patchwork/simulated { SimulatedDisk }
import ./support/faulty_disk { Broken, FaultyDisk }

const block_size = 4096
const block_count = 60_000
const update_count = 100_000

fn run(needs_fetches: Bool, queue_depth: Int) -> Bool {
  var plain = List.filled(block_count * block_size, u8(0)), rng = random.new(1)
  disk = SimulatedDisk(if needs_fetches { plain[..] } else { [] })
  var file = File.new(FaultyDisk { disk, is_dead: true }, Options { queue_depth })
  file.resize(plain.size)

  // The patches nearly fill the cap, so no write has a reason to fail.
  start = Clock.monotonic()
  for number in 0..update_count {
    offset = block_size * if number < block_count { number } else { rng.below(block_count) }
    file.write(offset, u32(number).le_bytes())
    plain[offset..offset + 4].copy_from(u32(number).le_bytes())
    file.device.disk.pass_time(100us)
  }

  written = Clock.monotonic()
  file.flush() catch Broken(_) {}
  if file.marked_blocks().size != block_count { return false }

  flushed = Clock.monotonic()
  file.device.is_dead = false
  for _ in 0..=block_count.ceil_div(queue_depth) {
    file.poll()
    file.device.disk.pass_time(10ms)
  }

  Console.print(
    "fetches needed: {needs_fetches}, depth {queue_depth}: writes took {(written - start).ms()} ms, "
      + "the flush {(flushed - written).ms()} ms, recovery {(Clock.monotonic() - flushed).ms()} ms"
  )

  var found = List.filled(plain.size, u8(1))
  file.patch_memory() == 0 and file.read(0, edit found) == plain.size and found == plain
}

fn main() -> u8 {
  if run(true, 32) and run(true, 200) and run(false, 32) { return 0 }
  Log.line("a block wasn't marked, or the file didn't recover")
  1
}
