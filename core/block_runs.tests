type Block = Int where 0 <= it <= 20
type Length = Int where 1 <= it <= 10

test "runs agree with a flag for each block" (steps: List<(Bool, Block, Length)>) {
  var runs = BlockRuns.new(), flags = [false; 31]
  for (is_added, first, length) in steps {
    if is_added { runs.add(first, first + length) } else { runs.remove(first, first + length) }
    flags[first..first + length].fill(is_added)
    expect not is_added or runs.skip(first) == first + length
    for block, flag in flags {
      end = runs.skip(block)
      expect (end > block) == flag and not flags[block..end].has(false)
    }
  }
}
