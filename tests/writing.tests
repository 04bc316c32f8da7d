import ../patchwork { File, Options, TooLarge, max_file_size }
import ../simulated { SimulatedDisk }
import ./rig { open, text_at }

fn without_background(cap: Size) -> Options { Options { cap, fetch_above: cap } }

test "small writes, and reads of what they wrote, don't touch the device" {
  var file = open("abcdefghijkl", 4)
  file.write(1, "XY")
  file.write(2, "ZZZ")
  expect text_at(edit file, 1, 4) == "XZZZ"
  expect file.device.events == []
}

test "a read that needs a block's old contents settles it" {
  var file = open("abcdefgh", 4)
  file.write(5, "X")
  expect text_at(edit file, 2, 99) == "cdeXgh"
  expect file.device.bytes == "abcdeXgh".bytes and file.patch_memory() == 0
}

test "a block that patches cover is written without a fetch" {
  var file = open("abcdefgh", 4)
  for offset in [6, 4, 7, 5] { file.write(offset, "{offset}") }
  expect file.device.events == [:stored(1)]
  expect file.device.bytes == "abcd4567".bytes and file.patch_memory() == 0
}

test "so is a short last block" {
  var file = open("abcdef", 4)
  file.write(5, "Y")
  file.write(4, "X")
  file.flush()
  expect file.device.events == [:stored(1)] and file.device.bytes == "abcdXY".bytes
}

test "appending a byte at a time fetches nothing" {
  var file = open("", 4)
  for offset in 0..10 { file.write(offset, "{offset}") }
  file.flush()
  expect file.device.events == [:stored(0), :stored(1), :stored(2)]
  expect file.device.bytes == "0123456789".bytes
}

test "a write with no room waits for the block that holds the most" {
  var file = open("a".repeat(64), 16, without_background(3 * 264 + 9))
  file.write(0, "11")
  file.write(16, "22222")
  file.write(32, "33")
  expect file.device.events == []
  file.write(48, "4")
  expect file.device.events == [:started(1), :waited(1), :stored(1)]
}

test "the patch that completes a block needs no room" {
  var file = open("abcdefgh", 4, without_background(264 + 3))
  file.write(0, "123")
  file.write(3, "4")
  expect file.device.events == [:stored(0)]
}

test "making room for the start of a write doesn't fetch a block that the rest covers" {
  var file = open("abcdefghijkl", 4, without_background(264 + 3))
  file.write(4, "123")
  file.write(3, "ABCDE")
  expect file.device.events == [:stored(1)]
}

test "nor does it fetch a short last block that the write itself covers" {
  var file = open("abcdef", 4, without_background(264 + 1))
  file.write(5, "Y")
  file.write(4, "X")
  expect file.device.events == [:stored(1)] and file.device.bytes == "abcdXY".bytes
}

test "a patch that's larger than the cap is written through" {
  var file = open("abcdefgh", 4, Options { cap: 0 })
  file.write(1, "X")
  expect file.device.events == [:started(0), :waited(0), :stored(0)]
  expect file.device.bytes == "aXcdefgh".bytes
}

test "an empty write doesn't grow the file, and there's nothing to read past its end" {
  var file = open("ab", 4)
  file.write(9, "")
  expect file.size == 2 and text_at(edit file, 2, 1) == "" and text_at(edit file, 9, 1) == ""
}

test "a file can reach the largest size, and no more" {
  var file = File.new(SimulatedDisk("", each(1, 3, 4096))), last = [u8(9); 4]
  expect file.write(max_file_size - 1, "ab") fails TooLarge {}
  expect file.size == 0
  file.write(max_file_size - 2, "ab")
  file.flush()
  expect file.read(max_file_size - 3, edit last) == 3 and last == [0, 'a', 'b', 9]
}

test "short patches land in the right place on each side of 64 KiB into a large block" {
  var file = File.new(SimulatedDisk(".".repeat(70_000), 70_000))
  var plain = List.filled(70_000, u8('.'))
  for offset in [each(0, 65_535, 65_536), each(1, 65_530, 65_540, 69_997)] {
    file.write(offset, "XYZ")
    plain[offset..offset + 3].copy_from("XYZ")
  }

  file.flush()
  expect file.device.contents() == plain
}

test "blocks that are far apart, and whose numbers end in the same bits, keep their own patches" {
  var file = File.new(SimulatedDisk("", 64), Options { cap: 20 * 265 }), found = [u8(0); 2]
  for number in 1..=100 { file.write(number << 40, [u8(number)]) }
  for number in 1..=100 { file.write((number << 40) + 1, [u8(2 * number)]) }
  for number in 1..=100 {
    expect file.read(number << 40, edit found) == 2 and found == [u8(number), u8(2 * number)]
  }
}
