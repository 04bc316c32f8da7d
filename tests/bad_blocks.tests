// A desk's file of 4 KiB blocks, on a device that fails on some of them.

import random
import ../patchwork { File, Options }
import ../simulated { SimulatedDisk }
import ../test/support/faulty_disk { Broken, FaultyDisk }
import ./results { block_size, holds, results, results_disk }
import ./rig { Rig, open, text_at }

// Block 7 gets 8 bytes, and the other blocks from 0 to 99 get 4.
fn with_100_patches(options: Options = Options {}) -> File<Rig> {
  var file = results(options)
  for block in 0..100 {
    file.write(block * block_size, if block == 7 { "12345678" } else { "1234" })
  }

  file
}

test "a flush stores the other blocks, and keeps the bad one until the device is repaired" {
  var file = with_100_patches()
  if each(false, true) { file.device.unreadable.add(7) } else { file.device.unwritable.add(7) }
  expect file.patch_memory() == 26_804
  expect file.flush() fails Broken { block: 7 }
  expect file.device.events.count(event => event is :stored(_)) == 99
  expect file.device.events.count(event => event == :started(7)) == 1
  for block in 0..100 {
    expect holds(file.device.bytes, block, if block == 7 { "...." } else { "1234." })
  }

  expect file.patch_memory() == 272 and file.marked_blocks() == [7]
  expect text_at(edit file, 7 * block_size, 8) == "12345678"

  file.device.repair()
  file.flush()
  expect file.marked_blocks() == [] and holds(file.device.bytes, 7, "12345678.")
}

test "a flush that fails still gives the device the file's size" {
  var file = open(".".repeat(2 * block_size), block_size)
  file.device.unreadable.add(0)
  file.write(0, "1234")
  file.resize(20_000)
  expect file.flush() fails Broken { block: 0 }
  expect file.device.size() == 20_000 and file.marked_blocks() == [0]
}

// Blocks 7, 8 and 9 have patches and fetches that have arrived, but that of block 7 has failed.
fn with_three_arrivals() -> File<Rig> {
  var file = results()
  file.device.unreadable.add(7)
  for block in 7..=9 { file.write(block * block_size, "1234") }
  file.poll()
  file.device.open.rotate_left(each(0..3))
  file.device.deliver_all()
  file
}

test "a poll stores the other blocks that have arrived, and then fails" {
  var file = with_three_arrivals()
  expect file.poll() fails Broken { block: 7 }
  expect holds(file.device.bytes, 8, "1234.") and holds(file.device.bytes, 9, "1234.")
  expect file.marked_blocks() == [7]
}

test "covering a bad block or cutting it off clears its mark, with no fetch" {
  var file = with_100_patches()
  file.device.unreadable.add(7)
  expect file.flush() fails Broken { block: 7 }
  file.device.events.clear()
  match each(0..3) {
    0 => file.write(7 * block_size, "x".repeat(block_size))
    1 => file.resize(28_672)
    else => {
      file.resize(28_676)
      expect file.marked_blocks() == [7]
      file.flush()
      expect holds(file.device.bytes, 7, "1234")
    }
  }

  expect file.marked_blocks() == [] and file.patch_memory() == 0
  expect not file.device.events.any(event => event is :started(_))
}

fn poll_or_flush(edit file: File<Rig>, is_flush: Bool) {
  if is_flush { file.flush() } else { file.poll() }
}

test "a poll or a flush tries a block that needs no fetch once, and goes on to the next" {
  var file = open("", 8, Options { queue_depth: 1 })
  file.device.unwritable = Set.of([0, 1, 2])
  for block, text in ["aaa", "bb", "c"] { file.write(8 * block, text) }
  is_flush = each(false, true)
  expect poll_or_flush(edit file, is_flush) fails Broken { block: 0 }
  expect file.device.events.take() == [:store_failed(0), :store_failed(1), :store_failed(2)]

  file.device.unwritable = Set.of([0])
  expect poll_or_flush(edit file, is_flush) fails Broken { block: 0 }
  expect file.device.events == [:store_failed(0), :stored(1), :stored(2)]
}

test "after an outage, polls get past a block that stays bad, even one fetch at a time" {
  var file = with_100_patches(Options { queue_depth: 1 })
  for block in 0..100 { file.device.unreadable.add(block) }
  expect file.flush() fails Broken { block: 7 }
  file.device.unreadable = Set.of([7])
  for _ in 0..200 {
    file.poll() catch problem { expect problem.block == 7 }
    file.device.deliver_all()
  }

  expect file.marked_blocks() == [7] and file.patch_memory() == 272
}

test "a write stores the blocks that have arrived, and only marks the one that failed" {
  var file = with_three_arrivals()
  file.write(20 * block_size, "1234")
  expect holds(file.device.bytes, 8, "1234.") and holds(file.device.bytes, 9, "1234.")
  expect file.marked_blocks() == [7]
}

test "a write that waits for a bad block is written through, and later ones pass that block over" {
  var file = with_100_patches(Options { cap: 26_804, fetch_above: 26_804 })
  file.device.unreadable.add(7)
  file.write(100 * block_size, "1234")
  expect file.device.events
    == [:started(7), :waited(7), :fetch_failed(7), :started(100), :waited(100), :stored(100)]
  for block in 101..200 { file.write(block * block_size, "1234") }
  expect file.device.events.count(event => event == :started(7)) == 1
  expect file.device.events.count(event => event is :stored(_)) == 100
  expect file.patch_memory() == 26_804
}

test "a dead device costs a write two fetches and a flush one a block, and polls then recover" {
  device = FaultyDisk { disk: results_disk() }
  var file = File.new(device, Options { cap: 268_000, fetch_above: 268_000 })
  var plain = List.filled(2000 * block_size, u8('.'))
  for block in 0..1000 {
    file.write(block * block_size, "1234")
    plain[block * block_size..][..4].copy_from("1234")
  }

  file.device.is_dead = true
  expect file.write(1000 * block_size, "1234") fails Broken { block: 1000 }
  expect file.device.disk.usage.fetches == 2 and file.marked_blocks().size == 1
  expect file.flush() fails Broken { .. }
  expect file.device.disk.usage.fetches == 1002
  expect file.marked_blocks() == List.filled_by(1000, block => Size(block))

  file.device.is_dead = false
  for _ in 0..=Int(1000).ceil_div(Options {}.queue_depth) {
    file.poll()
    file.device.disk.pass_time(10ms)
  }

  expect file.patch_memory() == 0 and file.device.disk.contents() == plain
}

test "among 100,000 random updates, only those to the bad block can fail or be left unstored" {
  var plain = List.filled(1024 * block_size, u8('.')), rng = random.new(1)
  device = FaultyDisk { disk: SimulatedDisk(plain), unreadable: 7 }
  var file = File.new(device, Options { cap: 64 << 10 })
  var refused = Set<Int>()
  for number in 0..100_000 {
    offset = 4 * rng.below(plain.size / 4)
    bytes = u32(number).le_bytes()
    file.device.disk.pass_time(1ms)
    file.write(offset, bytes) catch _ {
      refused.add(offset / block_size)
      continue
    }

    plain[offset..offset + 4].copy_from(bytes)
    expect file.patch_memory() <= 64 << 10
  }

  expect refused.all(block => block == 7)
  expect file.flush() fails Broken { block: 7 }
  stored = file.device.disk.contents()
  expect stored[..7 * block_size] == plain[..7 * block_size]
  expect stored[8 * block_size..] == plain[8 * block_size..]
  expect file.marked_blocks() == [7]

  file.device.unreadable = none
  file.flush()
  expect file.device.disk.contents() == plain
}

test "on a full device, a write doesn't retry every marked block, though a poll does" {
  var file = open("", 8, Options { fetch_above: 0, queue_depth: 2 })
  for block in 0..100 { file.device.unwritable.add(block) }
  for block in 0..100 {
    file.write(8 * block, "x")
    expect file.device.events.take().size == min(block + 1, 4)
  }

  expect file.poll() fails Broken { .. }
  expect file.device.events.size == 100
  file.device.unwritable = Set.of([0, 1])
  file.write(0, "y")
  expect file.marked_blocks() == [0, 1]
}
