test "a patch that exactly fills the cap is taken, and then only overwrites are" {
  var backlog = Backlog.new(block_cost + range_cost + 3, 1)
  expect backlog.could_hold(3) and not backlog.could_hold(4)
  expect not backlog.try_add(5, 16, 0, "abcd")
  expect backlog.try_add(5, 16, 0, "abc") and backlog.memory == backlog.cap
  expect backlog.try_add(5, 16, 1, "xy")
  expect not backlog.try_add(5, 16, 3, "d") and not backlog.try_add(6, 16, 0, "a")
}

const block_count = 6
const block_size = 16

type Block = Int where 0 <= it < block_count
type Start = Int where 0 <= it <= block_size - 4
type Length = Int where 1 <= it <= 4
type Cap = Int where 0 <= it <= 1600
type Step = add(Block, Start, Length) | truncate(Block, Start) | remove(Block)

// The model has a flag for each byte of a block, which says whether it's patched.
fn model_memory(flags: [Bool]) -> Int {
  if not flags.has(true) { return 0 }
  ranges = flags.chunks_by(flag => flag).count(run => run[0])
  256 + 8 * ranges + flags.count(flag => flag)
}

test "the backlog agrees with a flag for each byte" (cap: Cap, steps: List<Step>) {
  var backlog = Backlog.new(cap, 1)
  var model = List.filled(block_count, List.filled(block_size, false))
  for step in steps {
    match step {
      :add(block, start, length) => {
        var patched = copy model
        patched[block][start..start + length].fill(true)
        fits = patched.sum(flags => model_memory(flags)) <= cap
        expect backlog.try_add(block, block_size, start, List.filled(length, u8(1))) == fits
        if fits { model = patched }
      }
      :truncate(block, size) => {
        _ = backlog.truncate(block, size)
        model[block][size..].fill(false)
      }
      :remove(block) => {
        if backlog.find(block) is some(slot) { backlog.remove(slot) }
        model[block].fill(false)
      }
    }

    held = model.map(flags => model_memory(flags))
    expect backlog.memory == held.sum()
    expect backlog.fullest().map(slot => held[backlog.blocks[slot].block])
      == held.filter(memory => memory > 0).max()
  }
}
