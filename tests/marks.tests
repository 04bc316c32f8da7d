// When a block is marked, and what that changes.

import ../patchwork { File, Options }
import ../test/support/faulty_disk { Broken }
import ./results { block_size, results }
import ./rig { Rig, open, text_at }

type Call = read | flush | poll | write_through | cover

fn make(call: Call, edit file: File<Rig>) {
  match call {
    :read => { _ = text_at(edit file, 4, 4) }
    :flush => file.flush()
    :poll => file.poll()
    :write_through => file.write(6, "YZ")
    :cover => file.write(4, "WXYZ")
  }
}

test "a patched block is marked when the device fails on it, in any call" {
  var file = open("abcdefgh", 4, Options { cap: 265 })
  file.write(5, "X")
  call = each(Call.all)
  is_fetch_bad = call != :cover and each(false, true)
  if is_fetch_bad { file.device.unreadable.add(1) } else { file.device.unwritable.add(1) }
  if each(false, true) or call == :poll { file.poll() }
  if call == :poll { file.device.deliver_all() }
  expect file.marked_blocks() == []

  if call == :read and not is_fetch_bad {
    expect text_at(edit file, 4, 4) == "eXgh"
  } else {
    expect make(call, edit file) fails Broken { block: 1 }
  }

  expect file.marked_blocks() == [1]
  expect file.patch_memory() == 265 and text_at(edit file, 5, 1) == "X"
}

test "a block with no patches is never marked" {
  var file = open("abcdefgh", 4, Options { cap: 0 })
  file.device.unreadable.add(1)
  expect text_at(edit file, 4, 4) fails Broken { block: 1 }
  expect file.write(5, "X") fails Broken { block: 1 }
  expect file.marked_blocks() == []
}

test "marks are listed in rising order, and last as long as their blocks have patches" {
  var file = open(".".repeat(16), 4)
  for block in [3, 0, 2, 1] {
    file.write(4 * block + 1, "X")
    file.device.fails_after = 0
    expect text_at(edit file, 4 * block, 4) fails Broken { .. }
  }

  file.write(6, "Y")
  file.poll()
  file.resize(14)
  expect file.marked_blocks() == [0, 1, 2, 3]
  expect text_at(edit file, 4, 4) == ".XY."
  file.resize(13)
  file.write(4, "Z")
  file.write(12, "Z")
  expect file.marked_blocks() == [0, 2]
}

test "a marked block is settled after the others, though it's the fullest" {
  var file = results(Options { queue_depth: 1 })
  for i, size in [12, 8, 4] { file.write(block_size * (i + 1), "X".repeat(size)) }
  file.device.fails_after = 0
  expect text_at(edit file, block_size, block_size) fails Broken { block: 1 }
  expect file.marked_blocks() == [1]
  file.flush()
  expect file.device.events.filter(event => event is :stored(_))
    == [:stored(2), :stored(3), :stored(1)]
}
