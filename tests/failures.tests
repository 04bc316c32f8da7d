import ../patchwork { File, Options }
import ../test/support/faulty_disk { Broken }
import ./results { results }
import ./rig { Rig, open, take_fetched, text_at }

test "a flush that fails at any point can be repeated, and loses nothing" {
  var file = open("abcdefgh", 4)
  file.write(3, "XY")
  file.resize(13)
  file.device.fails_after = each(0..5)
  expect file.flush() fails Broken { .. }
  file.flush()
  expect file.device.bytes == "abcXYfgh\0\0\0\0\0".bytes
}

test "a read that fails leaves none of its fetches open" {
  var file = open("abcdefgh", 2)
  file.device.fails_after = each(0..4)
  expect text_at(edit file, 0, 8) fails Broken { .. }
  expect file.device.open.is_empty()
}

test "nor those that it started for patched blocks, though it leaves the background's" {
  var file = open("abcdefgh", 2, Options { queue_depth: 4 })
  file.write(4, "X")
  file.poll()
  for offset in [0, 2, 6] { file.write(offset, "Y") }
  calls = each(0..4)
  file.device.fails_after = calls

  // Fetches and stores take turns, and a store doesn't fail the read.
  if calls % 2 == 0 {
    expect text_at(edit file, 0, 8) fails Broken { .. }
    expect file.device.open.map(fetch => fetch.block) == [2]
  } else {
    expect text_at(edit file, 0, 8) == "YbYdXfYh" and file.device.open.is_empty()
  }

  expect file.marked_blocks() == [calls / 2]
  expect text_at(edit file, 0, 8) == "YbYdXfYh"
}

test "a write that can't make room is written through, and keeps the earlier patch" {
  var file = open("abcdefgh", 4, Options { cap: 265 })
  file.write(1, "X")
  file.device.fails_after = each(0, 1)
  file.write(5, "Y")
  expect file.device.bytes == "abcdeYgh".bytes
  expect text_at(edit file, 0, 8) == "aXcdeYgh"
}

test "if that fails too, so does the write" {
  var file = open("abcdefgh", 4, Options { cap: 265 })
  file.write(1, "X")
  file.device.unwritable = Set.of([0, 1])
  expect file.write(5, "Y") fails Broken { block: 1 }
  file.device.repair()
  expect text_at(edit file, 0, 8) == "aXcdefgh"
}

test "a write with no room still makes some if a background fetch has failed, even its own block's" {
  var file = open(".".repeat(12), 4, Options { cap: 2 * 265, fetch_above: 0, queue_depth: 1 })
  file.device.unreadable.add(0)
  file.write(0, "X")
  file.write(4, "Y")
  file.device.deliver_all()
  file.device.events.clear()
  offset = each(1, 8)
  file.write(offset, "Z")
  expect file.device.events[..4] == [:fetch_failed(0), :started(1), :waited(1), :stored(1)]
  expect file.marked_blocks() == [0] and text_at(edit file, offset, 1) == "Z"
}

// A poll's fetch of block 0 has arrived, and will fail.
fn with_old_failure() -> File<Rig> {
  var file = results(Options { cap: 1000 })
  file.write(0, "abcd")
  file.poll()
  file.device.deliver_all()
  file.device.fails_after = 0
  file
}

test "a write doesn't fail on an earlier call's fetch, whether or not it could fit under the cap" {
  var file = with_old_failure()
  text = "x".repeat(each(736, 737))
  file.write(100, text)
  expect file.device.events == [:started(0), :fetch_failed(0), :started(0), :waited(0), :stored(0)]
  expect file.patch_memory() == 0 and file.marked_blocks() == []
  expect file.device.bytes.starts_with("abcd" + ".".repeat(96) + text + ".")
}

test "it tries just once with a fetch of its own" {
  var file = with_old_failure()
  file.device.unreadable.add(0)
  expect file.write(100, "x".repeat(737)) fails Broken { block: 0 }
  expect file.device.events
    == [:started(0), :fetch_failed(0), :started(0), :waited(0), :fetch_failed(0)]
  expect file.marked_blocks() == [0] and file.patch_memory() == 268
}

test "a read or a flush does fail on such a fetch" {
  var file = with_old_failure()
  if each(false, true) {
    expect file.flush() fails Broken { block: 0 }
  } else {
    expect text_at(edit file, 0, 8) fails Broken { block: 0 }
  }

  expect take_fetched(edit file) == [0] and file.marked_blocks() == [0]
}

test "a truncation that fails changes nothing" {
  var file = open("abcdefgh", 4)
  file.write(5, "X")
  file.device.fails_after = 0
  expect file.resize(2) fails Broken { .. }
  expect text_at(edit file, 0, 8) == "abcdeXgh"
}
