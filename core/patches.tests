fn Patches.over_dots(self, size: Size) -> Text {
  var block = List.filled(size, u8('.'))
  @paint(0, edit block)
  block.utf8_lossy()
}

test "a later write wins, and patches that overlap or touch become one" {
  var patches = Patches.new()
  patches.add(1, "aaa")
  patches.add(7, "bb")
  expect patches.over_dots(10) == ".aaa...bb." and patches.ranges.size == 2
  patches.add(3, "cccc")
  expect patches.over_dots(10) == ".aaccccbb." and patches.ranges.size == 1
  expect patches.memory() == 8 + range_cost
}

const block_size = 24

type Place = Int where 0 <= it < block_size
type Length = Int where 1 <= it <= 6
data Write { start: Place, length: Length }

// The model has a slot for each byte of the block, which is none until that byte is written.
fn model_memory(model: [u8?]) -> Int {
  var memory = 0
  for at, slot in model {
    if slot is not none {
      memory += if at == 0 or model[at - 1] is none { 9 } else { 1 }
    }
  }

  memory
}

fn expect_same(patches: Patches, model: [u8?]) {
  expect patches.memory() == model_memory(model)
  for start in 0..=block_size {
    for end in start..=block_size {
      var window = List.filled(end - start, u8(0))
      patches.paint(start, edit window)
      expect window == model[start..end].map(slot => slot else 0)
      expect patches.covers(start, end) == model[start..end].all(slot => slot is not none)
    }
  }
}

test "patches agree with a slot for each byte" (writes: List<Write>, cut: Place) {
  var patches = Patches.new(), model = List<u8?>.filled(block_size, none)
  for number, write in writes {
    end = min(write.start + write.length, block_size)
    piece = List.filled_by(end - write.start, i => u8(1 + (7 * number + i) % 255))
    for i, byte in piece { model[write.start + i] = byte }
    expect patches.memory_with(write.start, end) == model_memory(model)
    for size in 0..=block_size {
      is_covered = model[..size].all(slot => slot is not none)
      expect patches.would_cover(size, write.start, end) == is_covered
    }

    if not patches.try_extend(write.start, piece) { patches.add(write.start, piece) }
  }

  expect_same(patches, model)
  patches.truncate(cut)
  model[cut..].fill(none)
  expect_same(patches, model)
}
