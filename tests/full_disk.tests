// A desk that reads its results while fetches work and stores fail.

import ../patchwork { File, Options }
import ./keeping { block_size, results, take_fetched }
import ./rig { Broken, Rig, text_at }

// Block 1 has been written to.
fn on_full_disk(options: Options = Options {}) -> File<Rig> {
  var file = results(options)
  for block in 0..2000 { file.device.unwritable.add(block) }
  file.write(block_size, "abcd")
  file
}

test "a read whose store fails gives its bytes, and leaves the block marked" {
  var file = on_full_disk()
  expect text_at(edit file, block_size, 8) == "abcd...." and take_fetched(edit file) == [1]
  expect file.marked_blocks() == [1] and file.patch_memory() == 268 and file.kept_blocks() == []
  expect text_at(edit file, 0, 3 * block_size)
    == ".".repeat(block_size) + "abcd" + ".".repeat(2 * block_size - 4)
  expect file.flush() fails Broken { block: 1 }

  file.device.repair()
  file.flush()
  expect file.marked_blocks() == []
}

test "a read whose fetch fails still fails" {
  var file = on_full_disk()
  file.device.unreadable.add(1)
  expect text_at(edit file, block_size, 8) fails Broken { block: 1 }
  expect text_at(edit file, 0, 3 * block_size) fails Broken { block: 1 }
}

test "a block that's fetched for a read or an ask is kept though its store fails" {
  var file = on_full_disk(Options { keep_limit: 4 })
  for _ in 0..2 { expect text_at(edit file, block_size, 8) == "abcd...." }
  expect take_fetched(edit file) == [1]

  file.write(2 * block_size, "abcd")
  expect file.ask(2 * block_size, 8) == :not_yet
  file.device.deliver_all()
  if each(false, true) { expect file.poll() fails Broken { block: 2 } }
  expect file.ask(2 * block_size, 8) == :ready
  expect file.marked_blocks() == [1, 2] and file.kept_blocks() == [1, 2]
  expect file.patch_memory() == 536

  file.device.repair()
  file.flush()
  for block in [1, 2] {
    expect file.device.bytes[block * block_size..].starts_with("abcd.")
  }

  expect take_fetched(edit file) == [2]
}
