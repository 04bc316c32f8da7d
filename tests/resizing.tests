import random
import ../patchwork { File, Options, max_file_size }
import ../simulated { SimulatedDisk }
import ./rig { open, text_at }

test "neither old bytes nor patches come back when a file is cut and grows again" {
  var file = open("abcdefghijkl", 4)
  file.write(5, "XYZ")
  file.write(9, "Q")
  file.resize(6)
  file.resize(12)
  expect file.device.events == []
  expect text_at(edit file, 0, 99) == "abcdeX______"
}

test "cutting off a block's unpatched bytes makes its old contents unnecessary" {
  var file = open("abcdefgh", 4)
  file.write(4, "XY")
  file.resize(6)
  file.flush()
  expect file.device.events == [:stored(1)] and file.device.bytes == "abcdXY".bytes
}

test "growth reads as zeros without a fetch, and reaches the device in a flush" {
  var file = open("ab", 4)
  file.resize(9)
  expect text_at(edit file, 2, 99) == "_______"
  file.flush()
  expect file.device.events == [] and file.device.bytes == "ab\0\0\0\0\0\0\0".bytes
}

test "cutting a huge sparse file doesn't visit each of its blocks" {
  var file = File.new(SimulatedDisk("abc", 2))
  file.write(max_file_size - 1, "z")
  file.resize(1)
  file.flush()
  expect file.device.contents() == "a".bytes
}

test "the last byte can be cut from a disk of the largest size" {
  var file = File.new(SimulatedDisk("", each(1, 2, 3))), last = [u8(9); 2]
  file.write(max_file_size - 2, "yz")
  file.flush()
  file.resize(max_file_size - 1)
  file.resize(max_file_size)
  file.flush()
  expect file.read(max_file_size - 2, edit last) == 2 and last == ['y', 0]
}

test "a file whose header was written last can be cut a block at a time, in good time" {
  var file = File.new(SimulatedDisk("", 1))
  for offset in 1..300_000 { file.write(offset, ".") }
  file.write(0, "H")
  while file.size > 2 { file.resize(file.size - 1) }
  expect file.device.contents() == "H.".bytes
}

type Filling = forward | backward | shuffled | with_gaps

// If a cut visited all of the blocks or the patches that it keeps, this would run out of steps.
test "a small cut is cheap, however the file was filled and whether or not it was flushed" {
  count = 300_000
  filling = each(Filling.all)
  var blocks = List.filled_by(count, i => if filling == :with_gaps { 3 * i } else { i })
  var rng = random.new(1)
  if filling == :backward { blocks.reverse() }
  if filling == :shuffled { rng.shuffle(edit blocks) }

  var file = File.new(SimulatedDisk("", 2), Options { cap: 1 << 30 })
  for block in blocks { file.write(2 * block, "x") }
  if each(false, true) { file.flush() }

  // Each turn cuts off a little more, appends a block, and cuts that off too.
  for block in blocks.sorted()[1..].reversed() {
    file.resize(2 * block)
    file.write(file.size, "yz")
    file.resize(2 * block)
  }

  file.resize(2)
  file.flush()
  expect file.device.contents() == "x\0".bytes
}
