import ../patchwork { Options }
import ./rig { Broken, open, text_at }

test "a flush that fails at any point can be repeated, and loses nothing" {
  var file = open("abcdefgh", 4)
  file.write(3, "XY")
  file.resize(13)
  file.device.fails_after = each(0..5)
  expect file.flush() fails Broken { .. }
  file.flush()
  expect file.device.bytes == "abcXYfgh\0\0\0\0\0".bytes
}

test "a read that fails leaves none of its fetches open" {
  var file = open("abcdefgh", 2)
  file.device.fails_after = each(0..4)
  expect text_at(edit file, 0, 8) fails Broken { .. }
  expect file.device.open.is_empty()
}

test "nor those that it started for patched blocks, though it leaves the background's" {
  var file = open("abcdefgh", 2, Options { queue_depth: 4 })
  file.write(4, "X")
  file.poll()
  for offset in [0, 2, 6] { file.write(offset, "Y") }
  calls = each(0..4)
  file.device.fails_after = calls

  // Fetches and stores take turns, and a store doesn't fail the read.
  if calls % 2 == 0 {
    expect text_at(edit file, 0, 8) fails Broken { .. }
    expect file.device.open.map(fetch => fetch.block) == [2]
  } else {
    expect text_at(edit file, 0, 8) == "YbYdXfYh" and file.device.open.is_empty()
  }

  expect file.marked_blocks() == [calls / 2]
  expect text_at(edit file, 0, 8) == "YbYdXfYh"
}

test "a write that can't make room is written through, and keeps the earlier patch" {
  var file = open("abcdefgh", 4, Options { cap: 265 })
  file.write(1, "X")
  file.device.fails_after = each(0, 1)
  file.write(5, "Y")
  expect file.device.bytes == "abcdeYgh".bytes
  expect text_at(edit file, 0, 8) == "aXcdeYgh"
}

test "if that fails too, so does the write" {
  var file = open("abcdefgh", 4, Options { cap: 265 })
  file.write(1, "X")
  file.device.unwritable = Set.of([0, 1])
  expect file.write(5, "Y") fails Broken { block: 1 }
  file.device.repair()
  expect text_at(edit file, 0, 8) == "aXcdefgh"
}

test "a write with no room still makes some if a background fetch has failed, even its own block's" {
  var file = open(".".repeat(12), 4, Options { cap: 2 * 265, fetch_above: 0, queue_depth: 1 })
  file.device.unreadable.add(0)
  file.write(0, "X")
  file.write(4, "Y")
  file.device.deliver_all()
  file.device.events.clear()
  offset = each(1, 8)
  file.write(offset, "Z")
  expect file.device.events[..4] == [:failed(0), :started(1), :waited(1), :stored(1)]
  expect file.marked_blocks() == [0] and text_at(edit file, offset, 1) == "Z"
}

test "a truncation that fails changes nothing" {
  var file = open("abcdefgh", 4)
  file.write(5, "X")
  file.device.fails_after = 0
  expect file.resize(2) fails Broken { .. }
  expect text_at(edit file, 0, 8) == "abcdeXgh"
}
