// Times reads and asks on a 256 MiB file, with a limit that keeps all of it and one that keeps a
// sixteenth, and checks every answer against a plain list of bytes.

import patchwork { File, Options }
import ./support/desk { Desk, Wrong, block_count, block_size }

const update_count = 2_000_000
const frame_count = 10_000
const records_in_frame = 30

fn count_at(edit desk: Desk, offset: Size) -> u32 {
  var count = [u8(0); 4]
  _ = desk.file.read(offset, edit count)
  if count.load_le32(0) != desk.plain.load_le32(offset) { fail Wrong { what: "a count" } }
  count.load_le32(0)
}

fn add_to_counts(edit desk: Desk) {
  for _ in 0..update_count {
    offset = desk.pick_count()
    desk.set_count(offset, count_at(edit desk, offset) + 1)
    desk.file.device.pass_time(100us)
  }
}

// Each frame asks for scattered records, and reads them once they've had time to arrive.
fn draw(edit desk: Desk) {
  waited = desk.file.device.usage.waited
  for _ in 0..frame_count {
    offsets = List.filled_by(records_in_frame, _ => desk.pick_count())
    for offset in offsets { _ = desk.file.ask(offset, 4) }
    desk.file.device.pass_time(10ms)
    for offset in offsets { _ = count_at(edit desk, offset) }
  }

  if desk.file.device.usage.waited != waited { fail Wrong { what: "a frame's wait" } }
}

// Asks for as many blocks as the limit, again and again until they're ready, and then reads them.
fn ask_for_all(edit desk: Desk, limit: Size) {
  var found = List.filled(limit * block_size, u8(1))
  while desk.file.ask(0, found.size) != :ready { desk.file.device.pass_time(10ms) }
  usage = desk.file.device.usage
  _ = desk.file.read(0, edit found)
  if found != desk.plain[..found.size] or desk.file.device.usage != usage {
    fail Wrong { what: "a range that was ready" }
  }
}

fn run(limit: Size) {
  options = Options { keep_limit: limit }
  var desk = Desk(options)
  start = Clock.monotonic()
  add_to_counts(edit desk)
  desk.file.flush()
  added = Clock.monotonic()
  if limit == block_count and desk.file.device.usage.fetches > block_count {
    fail Wrong { what: "the number of fetches" }
  }

  draw(edit desk)
  drawn = Clock.monotonic()
  desk.file = File.new(desk.file.device, options)
  ask_for_all(edit desk, limit)
  asked = Clock.monotonic()
  if desk.file.kept_blocks().size != limit or desk.file.device.contents() != desk.plain {
    fail Wrong { what: "the file" }
  }

  Console.print(
    "limit {limit}: counts took {(added - start).ms()} ms, frames {(drawn - added).ms()} ms, "
      + "one large ask {(asked - drawn).ms()} ms"
  )
}

fn main() {
  run(block_count / 16)
  run(block_count)
}
