// What a file and its disk hold after many calls.

import bytes
import random
import ../patchwork { File, Options }
import ../simulated { SimulatedDisk }

const block_size = 8
const file_size = 64 * block_size

// A cover or a cut cancels the fetch that it has just started.
type Call = read | ask | write | cover | cut | poll | pass_time

fn make(call: Call, edit file: File<SimulatedDisk>, edit rng: random.Rng) {
  var found = List.filled(rng.between(1, 12 * block_size), u8(0))
  offset = rng.between(block_size, file_size - 1)
  match call {
    :read => { _ = file.read(offset, edit found) }
    :ask => { _ = file.ask(offset, found.size) }
    :write => file.write(offset, "x")
    :cover => {
      file.write(offset, "x")
      file.write(offset - offset % block_size, "x".repeat(block_size))
    }
    :cut => {
      file.write(file_size - 1, "x")
      file.resize(file_size - block_size)
      file.write(file_size - block_size, "x".repeat(block_size))
    }
    :poll => file.poll()
    :pass_time => file.device.pass_time(1ms)
  }
}

// A few calls may leave fetches open, and then one or two kinds of call are repeated. Unlike a mix
// of every kind, those may never pick the fetches up.
test "memory doesn't grow with the fetches that have finished" (
  opening: List<Call>,
  repeated: (Call, Call),
  seed: u64,
) {
  var rng = random.new(seed)
  options = Options { fetch_above: 0, keep_limit: [0, 4, 20][rng.below(3)] }
  var file = File.new(SimulatedDisk(".".repeat(file_size), block_size), options)
  for call in opening { make(call, edit file, edit rng) }
  for _ in 0..5000 {
    make(repeated.0, edit file, edit rng)
    make(repeated.1, edit file, edit rng)
  }

  expect bytes.memory_size(file) is some(size) and size < 64 << 10
}
