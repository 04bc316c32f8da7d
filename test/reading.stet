// Times reads and asks on a 256 MiB file, with a limit that keeps all of it and one that keeps a
// sixteenth, and checks every answer against a plain list of bytes.

import patchwork { File, Options }
import random
import patchwork/simulated { SimulatedDisk }

const block_size = 4096
const block_count = 1 << 16
const update_count = 2_000_000
const frame_count = 10_000
const records_in_frame = 30

type Desk { file: File<SimulatedDisk>, plain: List<u8>, rng: random.Rng = random.new(1) }

data Wrong { what: Text }

fn Desk.count_at(edit self, offset: Size) -> u32 {
  var count = [u8(0); 4]
  _ = @file.read(offset, edit count)
  if count.load_le32(0) != @plain.load_le32(offset) { fail Wrong { what: "a count" } }
  count.load_le32(0)
}

fn Desk.add_to_counts(edit self) {
  for _ in 0..update_count {
    offset = 4 * @rng.below(@plain.size / 4)
    count = @count_at(offset) + 1
    @file.write(offset, count.le_bytes())
    @plain.store_le32(offset, count)
    @file.device.pass_time(100us)
  }
}

// Each frame asks for scattered records, and reads them once they've had time to arrive.
fn Desk.draw(edit self) {
  waited = @file.device.usage.waited
  for _ in 0..frame_count {
    offsets = List.filled_by(records_in_frame, _ => Size(4 * @rng.below(@plain.size / 4)))
    for offset in offsets { _ = @file.ask(offset, 4) }
    @file.device.pass_time(10ms)
    for offset in offsets { _ = @count_at(offset) }
  }

  if @file.device.usage.waited != waited { fail Wrong { what: "a frame's wait" } }
}

// Asks for as many blocks as the limit, again and again until they're ready, and then reads them.
fn Desk.ask_for_all(edit self, limit: Size) {
  var found = List.filled(limit * block_size, u8(1))
  while @file.ask(0, found.size) != :ready { @file.device.pass_time(10ms) }
  usage = @file.device.usage
  _ = @file.read(0, edit found)
  if found != @plain[..found.size] or @file.device.usage != usage {
    fail Wrong { what: "a range that was ready" }
  }
}

fn run(limit: Size) {
  plain = List.filled(block_count * block_size, u8(0))
  options = Options { keep_limit: limit }
  var desk = Desk { file: File.new(SimulatedDisk(plain), options), plain }
  start = Clock.monotonic()
  desk.add_to_counts()
  desk.file.flush()
  added = Clock.monotonic()
  if limit == block_count and desk.file.device.usage.fetches > block_count {
    fail Wrong { what: "the number of fetches" }
  }

  desk.draw()
  drawn = Clock.monotonic()
  desk.file = File.new(desk.file.device, options)
  desk.ask_for_all(limit)
  asked = Clock.monotonic()
  if desk.file.kept_blocks().size != limit or desk.file.device.contents() != desk.plain {
    fail Wrong { what: "the file" }
  }

  Console.print(
    "limit {limit}: counts took {(added - start).ms()} ms, frames {(drawn - added).ms()} ms, "
      + "one large ask {(asked - drawn).ms()} ms"
  )
}

fn main() {
  run(block_count / 16)
  run(block_count)
}
