// Times the layer on large files, and checks what it stored against a plain list of bytes.

import patchwork { File, Options }
import random
import patchwork/simulated { SimulatedDisk }

const file_size = 256 << 20

type Workload = scattered | hot | in_order | with_cuts

// Calls `write` with the offset and the value of each of a workload's four-byte writes.
fn generate<E>(workload: Workload, count: Size, write: fn(Size, u32) fails E) fails E {
  var rng = random.new(1)
  for number in 0..count {
    offset = match workload {
      :scattered | :with_cuts => rng.below(file_size - 4)
      :hot => rng.below(2 << 20)
      :in_order => 4 * number % file_size
    }

    write(offset, u32.wrap(number))
  }
}

fn is_cut(workload: Workload, value: u32) -> Bool { workload == :with_cuts and value % 1000 == 0 }

fn cut_size(value: u32) -> Size { file_size - Int(value) % 99_991 }

fn measure(workload: Workload, count: Size) -> Bool {
  var plain = List.filled(file_size, u8('.'))
  var file = File.new(SimulatedDisk(plain)), peak = 0
  start = Clock.monotonic()
  generate(workload, count, (offset, value) => {
    file.write(offset, value.le_bytes())
    peak = max(peak, file.patch_memory())
    if is_cut(workload, value) {
      file.resize(cut_size(value))
      file.resize(file_size)
    }
  })

  file.flush()
  nanos = (Clock.monotonic() - start).micros() * 1000 / count
  usage = file.device.usage
  Console.print("{workload.name}: {nanos} ns a write, {usage.fetches} fetches, peak memory {peak}")

  generate(workload, count, (offset, value) => {
    plain[offset..offset + 4].copy_from(value.le_bytes())
    if is_cut(workload, value) { plain[cut_size(value)..].fill(0) }
  })

  var found = List.filled(file_size, u8(0))
  file.read(0, edit found) == file_size and found == plain and peak <= Options {}.cap
}

fn main() -> u8 {
  for workload in Workload.all {
    if not measure(workload, 5_000_000) {
      Log.line("the file is wrong, or the cap was exceeded")
      return 1
    }
  }

  0
}
