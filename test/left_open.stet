// Reads a 256 MiB file four bytes at a time while one fetch is left open, and checks that the
// fetches which finish meanwhile cost no memory, and no time in the next write.

import patchwork { File, Options }
import random
import unix { Process }
import patchwork/simulated { SimulatedDisk }

const block_size = 4096
const file_size = 256 << 20
const random_read_count = 10_000_000

// The call that leaves a fetch of block 0 open.
type Opener = nothing | poll | ask

// The processor's time that the process has used, and its peak memory.
fn usage() -> (Duration, Int) {
  :ok(user, system, peak) = Process.resource_usage() else panic("a process can measure itself")
  (1us * (user + system), peak)
}

// Returns the time that the last write took.
fn run(opener: Opener) -> Duration {
  disk = SimulatedDisk.holding(List.filled(file_size, u8('.')))
  var file = File.new(disk, Options { keep_limit: if opener == :ask { 4 } else { 0 } })
  var count = [u8(0); 4], rng = random.new(1)
  file.write(0, "abcd")
  if opener == :ask {
    _ = file.ask(0, 8)
    for _ in 0..random_read_count {
      _ = file.read(4 * rng.between(block_size / 4, file_size / 4 - 1), edit count)
    }
  } else {
    if opener == :poll { file.poll() }
    for offset in block_size..file_size by 4 { _ = file.read(offset, edit count) }
  }

  (start, _) = usage()
  file.write(100, "abcd")
  usage().0 - start
}

fn main() -> u8 {
  _ = run(:nothing)
  (_, usual_peak) = usage()
  for opener in [Opener.poll, :ask] {
    time = run(opener)
    growth = usage().1 - usual_peak
    Console.print("{opener.name}: the peak grew by {growth >> 10} KiB, and the write took {time}")
    if growth > 4 << 20 or time > 10ms { return 1 }
  }

  0
}
