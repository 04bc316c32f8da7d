// A desk's file of 4 KiB blocks, which keeps copies of those that it reads.

import random
import ../patchwork { File, Options }
import ../simulated { SimulatedDisk }
import ../test/support/faulty_disk { Broken }
import ./results { block_size, look_at, results }
import ./rig { open, take_fetched, text_at }

test "adding to 100,000 counts fetches and stores each block once" {
  set_time_limit(120s)
  var plain = List.filled(1024 * block_size, u8(0)), count = [u8(0); 4], rng = random.new(1)
  var file = File.new(SimulatedDisk(plain), Options { keep_limit: 1024 })
  for _ in 0..100_000 {
    offset = 4 * rng.below(plain.size / 4)
    _ = file.read(offset, edit count)
    file.write(offset, (count.load_le32(0) + 1).le_bytes())
    plain.store_le32(offset, plain.load_le32(offset) + 1)
    file.device.pass_time(1ms)
  }

  file.flush()
  expect file.device.usage.fetches == 1024 and file.device.usage.stores == 1024
  expect file.device.contents() == plain
}

test "the block that has gone longest unread loses its copy" {
  var file = results(Options { keep_limit: 2 })
  for block in [1, 2, 1, 3] { look_at(edit file, block) }
  expect take_fetched(edit file) == [1, 2, 3] and file.kept_blocks() == [1, 3]

  for block in [1, 5] { file.write(block * block_size, "1234") }
  file.flush()
  expect file.device.events.has(:stored(1)) and file.device.events.has(:stored(5))
  expect take_fetched(edit file) == [5] and file.kept_blocks() == [1, 3]

  expect text_at(edit file, 0, 3 * block_size)[block_size..].starts_with("1234.")
  expect take_fetched(edit file) == [0, 2] and file.kept_blocks() == [1, 3]

  look_at(edit file, 9)
  expect take_fetched(edit file) == [9] and file.kept_blocks() == [3, 9]

  _ = text_at(edit file, 2 * block_size, 2 * block_size)
  expect take_fetched(edit file) == [2] and file.kept_blocks() == [2, 3]
}

test "a kept block shows its patches, and keeps them when it loses its copy" {
  var file = results(Options { keep_limit: 1 })
  look_at(edit file, 1)
  file.device.events.clear()
  file.write(block_size, "1234")
  expect file.patch_memory() == 268 and text_at(edit file, block_size, 8) == "1234...."
  expect file.device.events == []

  look_at(edit file, 2)
  expect file.kept_blocks() == [2] and file.patch_memory() == 268
  expect file.device.events.take() == [:started(2), :waited(2)]

  expect text_at(edit file, block_size, 8) == "1234...."
  expect file.device.events == [:started(1), :waited(1), :stored(1)]
  expect file.patch_memory() == 0 and file.kept_blocks() == [1]
}

test "a kept block is written through or covered with no fetch, and stays kept" {
  var file = results(Options { keep_limit: 1, cap: 0 })
  look_at(edit file, 1)
  file.device.events.clear()
  text = "1234" + ".".repeat(each(0, block_size - 4))
  file.write(block_size, text)
  expect text_at(edit file, block_size, 8) == "1234...."
  expect file.device.events == [:stored(1)] and file.kept_blocks() == [1]
}

test "a truncation drops the copies that it cuts off, and what it cut doesn't come back" {
  var file = results(Options { keep_limit: 4 })
  for block in [1, 2] { look_at(edit file, block) }
  file.device.events.clear()
  file.resize(4100)
  expect file.kept_blocks() == [1]
  file.resize(12_288)
  expect text_at(edit file, 4096, 8192) == "...." + "_".repeat(8188)
  file.flush()
  expect text_at(edit file, 4096, 4096) == "...." + "_".repeat(4092)
  expect file.device.events == []
}

test "a kept block that's marked can be read, and is stored with no fetch" {
  var file = results(Options { keep_limit: 4 })
  look_at(edit file, 3)
  file.device.unreadable.add(3)
  file.device.unwritable.add(3)
  file.write(3 * block_size, "1234")
  expect file.flush() fails Broken { block: 3 }
  expect file.marked_blocks() == [3] and file.kept_blocks() == [3]
  expect text_at(edit file, 3 * block_size, block_size) == "1234" + ".".repeat(block_size - 4)

  file.device.unwritable = Set()
  file.flush()
  expect file.marked_blocks() == []
}

test "a read whose fetch fails makes no copy and drops none, unlike one whose store does" {
  var file = open("abcdefgh", 4, Options { keep_limit: 1 })
  expect text_at(edit file, 0, 1) == "a"
  file.write(4, "X")
  file.device.fails_after = 0
  expect text_at(edit file, 4, 2) fails Broken { block: 1 }
  expect file.kept_blocks() == [0]
  file.device.fails_after = 1
  expect text_at(edit file, 4, 2) == "Xf" and file.kept_blocks() == [1]
}
