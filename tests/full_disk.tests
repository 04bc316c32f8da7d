// A desk that reads its results while fetches work and stores fail.

import ../device { BlockSize, Device, Ticket }
import ../patchwork { File, Options }
import ../test/support/faulty_disk { Broken }
import ./results { block_size, holds, results }
import ./rig { Rig, take_fetched, text_at }

// Block 1 has been written to.
fn on_full_disk(options: Options = Options {}) -> File<Rig> {
  var file = results(options)
  for block in 0..2000 { file.device.unwritable.add(block) }
  file.write(block_size, "abcd")
  file
}

test "a read whose store fails gives its bytes, and leaves the block marked" {
  var file = on_full_disk()
  expect text_at(edit file, block_size, 8) == "abcd...." and take_fetched(edit file) == [1]
  expect file.marked_blocks() == [1] and file.patch_memory() == 268 and file.kept_blocks() == []
  expect text_at(edit file, 0, 3 * block_size)
    == ".".repeat(block_size) + "abcd" + ".".repeat(2 * block_size - 4)
  expect file.flush() fails Broken { block: 1 }

  file.device.repair()
  file.flush()
  expect file.marked_blocks() == []
}

test "a read whose fetch fails still fails" {
  var file = on_full_disk()
  file.device.unreadable.add(1)
  expect text_at(edit file, block_size, 8) fails Broken { block: 1 }
  expect text_at(edit file, 0, 3 * block_size) fails Broken { block: 1 }
}

test "a read that goes on past a failed store passes on a later fetch's failure" {
  var file = on_full_disk()
  file.device.unreadable.add(2)
  expect text_at(edit file, 0, 3 * block_size) fails Broken { block: 2 }
  expect file.marked_blocks() == [1] and file.device.open.is_empty()
}

test "a block that's fetched for a read or an ask is kept though its store fails" {
  var file = on_full_disk(Options { keep_limit: 4 })
  for _ in 0..2 { expect text_at(edit file, block_size, 8) == "abcd...." }
  expect take_fetched(edit file) == [1]

  file.write(2 * block_size, "abcd")
  expect file.ask(2 * block_size, 8) == :not_yet
  file.device.deliver_all()
  if each(false, true) { expect file.poll() fails Broken { block: 2 } }
  expect file.ask(2 * block_size, 8) == :ready
  expect file.marked_blocks() == [1, 2] and file.kept_blocks() == [1, 2]
  expect file.patch_memory() == 536

  file.device.repair()
  file.flush()
  for block in [1, 2] { expect holds(file.device.bytes, block, "abcd.") }

  expect take_fetched(edit file) == [2]
}

type Picker = flush | set_cap | other_write | own_write | large_read

test "and that's so whichever call picks it up" {
  var file = on_full_disk(Options { keep_limit: 1, cap: 280, fetch_above: 280 })
  expect file.ask(block_size, 8) == :not_yet
  file.device.deliver_all()

  // Neither write has room, so each picks up what has arrived before it's written through.
  match each(Picker.all) {
    :flush => expect file.flush() fails Broken { block: 1 }
    :set_cap => expect file.set_cap(0) fails Broken { block: 1 }
    :other_write => expect file.write(0, "x") fails Broken { block: 0 }
    :own_write => expect file.write(block_size + 6, "xxxxxx") fails Broken { block: 1 }
    :large_read => expect text_at(edit file, block_size - 1, 6) == ".abcd."
  }

  expect file.kept_blocks() == [1] and text_at(edit file, block_size, 8) == "abcd...."
  expect take_fetched(edit file).count(block => block == 1) == 1
}

test "a store that fails while a write is written through makes no copy, and drops none" {
  var file = on_full_disk(Options { keep_limit: 1, cap: 280 })
  expect text_at(edit file, 0, 4) == "...." and file.ask(block_size, 8) == :not_yet
  if each(false, true) { file.device.deliver_all() }
  expect file.write(block_size, "x".repeat(17)) fails Broken { block: 1 }
  expect file.kept_blocks() == [0] and file.marked_blocks() == [1]
}

// A full device that changes blocks where they are, so it has to refuse before it's shown a change.
type InPlace { rig: Rig }

InPlace is Device {
  fn block_size(self) -> BlockSize { @rig.block_size }

  fn size(self) -> Size { @rig.size() }

  fn start_fetch(edit self, block: Size) -> Ticket { @rig.start_fetch(block) }

  fn arrived_fetch(edit self) -> Ticket? { @rig.arrived_fetch() }

  fn finish_fetch(edit self, ticket: Ticket, edit into: [u8]) fails Broken {
    @rig.finish_fetch(ticket, edit into)
  }

  fn cancel_fetch(edit self, ticket: Ticket) { @rig.cancel_fetch(ticket) }

  fn store(edit self, block: Size, _contents: [u8]) fails Broken { fail Broken { block } }

  fn resize(edit self, size: Size) fails Broken { @rig.resize(size) }

  fn finish_and_store(
    edit self,
    ticket: Ticket,
    block: Size,
    edit scratch: [u8],
    _change: fn(edit [u8]),
  ) fails Broken {
    @rig.finish_fetch(ticket, edit scratch)
    fail Broken { block }
  }
}

test "a full device that patches blocks in place can be read too" {
  var file = File.new(InPlace { rig: Rig { block_size: 4, bytes: "abcd" } }), found = [u8(0); 4]
  file.write(1, "X")
  expect file.read(0, edit found) == 4 and found[..] == "aXcd".bytes
  expect file.marked_blocks() == [0] and file.device.rig.events == [:started(0), :waited(0)]
}
