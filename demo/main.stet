// A graphics desk keeps the vote counts of 8,000 districts in a results file, and updates four
// bytes whenever a count comes in. This runs the same night with three caps on patch memory.

import patchwork { File, Options }
import random
import patchwork/simulated { SimulatedDisk }

const districts = 8000
const record_size = 512
const updates = 50_000

// Returns the flushed file.
fn election_night(label: Str, cap: Size) -> List<u8> {
  disk = SimulatedDisk(List.filled(districts * record_size, u8('.')))
  var file = File.new(disk, Options { cap }), rng = random.new(1), peak = 0
  for votes in 0..updates {
    candidate = rng.below(6)
    file.write(rng.below(districts) * record_size + 4 * candidate, u32(votes).le_bytes())
    peak = max(peak, file.patch_memory())
    file.device.pass_time(1ms)
  }

  waited = file.device.usage.waited
  file.flush()
  fetches = file.device.usage.fetches
  Console.print("{label}: writes waited {waited.ms()} ms, {fetches} fetches, peak memory {peak}")
  file.device.contents()
}

fn main() -> u8 {
  plain = election_night("no patches", 0)
  small = election_night("64 KiB cap", 64 << 10)
  large = election_night("2 MiB cap", 2 << 20)
  is_same = small == plain and large == plain
  Console.print(if is_same { "All three files are the same." } else { "The files differ." })
  if is_same { 0 } else { 1 }
}
