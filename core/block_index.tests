// A block that's far away has the same home cell as many others.
test "an index agrees with a search of the list" (steps: List<(u8, Bool)>) {
  var index = BlockIndex.new(), blocks = List<Size>()
  for (number, is_far) in steps {
    block = Int(number / 8) << if is_far { 40 } else { 0 }
    expect index.find(block, slot => blocks[slot]) == blocks.find(block)
    if blocks.find(block) is some(gap) {
      index.remove(block, gap)
      blocks.swap_remove(gap)
      if gap < blocks.size { index.move(blocks[gap], blocks.size, gap) }
    } else {
      blocks.push(block)
      index.add(block, blocks.size - 1, slot => blocks[slot])
    }

    for at, held in blocks { expect index.find(held, slot => blocks[slot]) == at }
  }
}
