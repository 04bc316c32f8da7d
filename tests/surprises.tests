// What can surprise a user, though it follows the rules. README.md warns of each of these.

import ../patchwork { File, Options }
import ../test/support/faulty_disk { Broken }
import ./rig { Rig, open, text_at }

test "a failed append can leave a hole, which the same write fills" {
  var file = open("0123456789", 8, Options { cap: 0 })
  file.device.unreadable.add(1)
  expect file.write(10, "abcdefghijklmn") fails Broken { block: 1 }
  expect file.size == 24

  file.device.repair()
  expect text_at(edit file, 0, 99) == "0123456789______ghijklmn"
  file.write(10, "abcdefghijklmn")
  expect text_at(edit file, 0, 99) == "0123456789abcdefghijklmn"
}

test "before a flush, the device can hold a later write without an earlier one" {
  var file = open("0123456789abcdef", 8)
  file.resize(2)
  file.write(2, "new")
  file.write(8, "COVERED!")
  expect file.device.bytes == "01\0\0\0\0\0\0COVERED!".bytes and file.patch_memory() == 267
}

// As many blocks can't be fetched as asks may have open.
fn with_two_bad_blocks() -> File<Rig> {
  var file = open(".".repeat(32), 8, Options { queue_depth: 2, keep_limit: 4 })
  file.device.unreadable.extend([0, 1])
  file
}

test "asks for bad blocks can starve a later ask" {
  var file = with_two_bad_blocks()
  for _ in 0..100 {
    for offset in [0, 8, 24] { expect file.ask(offset, 4) == :not_yet }
    file.device.deliver_all()
  }

  expect not file.device.events.has(:started(3))
}

test "an ask that comes before those for bad blocks isn't starved" {
  var file = with_two_bad_blocks()
  for offset in [24, 0, 8] { expect file.ask(offset, 4) == :not_yet }
  file.device.deliver_all()
  expect file.ask(24, 4) == :ready
}

test "once bad blocks fill the cap, each small write waits twice" {
  var file = open(".".repeat(32), 8, Options { cap: 268, fetch_above: 268 })
  file.device.unreadable.add(0)
  file.write(0, "abcd")
  expect file.flush() fails Broken { block: 0 }
  for block in [1, 2] {
    file.device.events.clear()
    file.write(8 * block, "abcd")
    expect file.device.events == [
      :started(0),
      :waited(0),
      :fetch_failed(0),
      :started(block),
      :waited(block),
      :stored(block),
    ]
    expect file.marked_blocks() == [0] and file.patch_memory() == 268
  }
}

test "one small write can store many kept blocks" {
  var file = open(".".repeat(80), 8, Options { keep_limit: 10 })
  _ = text_at(edit file, 0, 80)
  file.device.events.clear()
  for block in 0..10 { file.write(8 * block, "abcd") }
  file.set_cap(2680)
  expect file.device.events == []

  file.write(0, "abcd")
  expect file.device.events.size == 5 and file.device.events.all(event => event is :stored(_))
  expect file.patch_memory() == 1340 and file.kept_blocks().size == 10
}
