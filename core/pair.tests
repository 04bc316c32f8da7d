const block_size = 40

type ShortSize = Int where 1 <= it <= max_size
type Start = Int where 0 <= it < block_size

test "a pair holds what Patches would" (first: (Start, ShortSize), second: (Start, ShortSize)) {
  var patches = Patches.new()
  piece = List.filled_by(min(first.1, block_size - first.0), i => u8(1 + i))
  var pair = Pair(first.0, piece)
  patches.add(first.0, piece)

  other = List.filled_by(min(second.1, block_size - second.0), i => u8(101 + i))
  end = second.0 + other.size
  is_apart = patches.memory_with(second.0, end) == patches.memory() + range_cost + other.size
  expect pair.has_room(second.0, other.size) == is_apart
  if is_apart {
    pair.add(second.0, other)
    patches.add(second.0, other)
    for start in 0..block_size { expect not pair.has_room(start, 1) }
  }

  var found = [u8(255); block_size], expected = [u8(255); block_size]
  pair.paint_block(edit found)
  patches.paint(0, edit expected)
  expect found == expected and pair.memory() == patches.memory()
  expect pair.to_patches().memory() == patches.memory()

  for low in 0..=block_size {
    for high in low..=min(low + max_size + 1, block_size) {
      var window = List.filled(high - low, u8(255))
      pair.paint(low, edit window)
      expect window == expected[low..high] and pair.covers(low, high) == patches.covers(low, high)
    }
  }
}
