test "a patch that exactly fills the cap is taken, and then only overwrites are" {
  var backlog = Backlog.new(block_cost + range_cost + 3, 1)
  expect backlog.could_hold(3) and not backlog.could_hold(4)
  expect not backlog.try_add(5, 16, 0, "abcd")
  expect backlog.try_add(5, 16, 0, "abc") and backlog.memory == backlog.cap
  expect backlog.try_add(5, 16, 1, "xy")
  expect not backlog.try_add(5, 16, 3, "d") and not backlog.try_add(6, 16, 0, "a")
}

const block_count = 6
const block_size = 16

type Block = Int where 0 <= it < block_count
type Start = Int where 0 <= it <= block_size - 4
type Length = Int where 1 <= it <= 4
type Cap = Int where 0 <= it <= 1600

type Step =
  | add(Block, Start, Length)
  | truncate(Block, Start)
  | remove(Block)
  | fetch(Block)
  | take_fetch(Block)

// The model has a flag for each byte of a block, which says whether it's patched.
fn model_memory(flags: [Bool]) -> Int {
  if not flags.has(true) { return 0 }
  ranges = flags.chunks_by(flag => flag).count(run => run[0])
  256 + 8 * ranges + flags.count(flag => flag)
}

test "the backlog agrees with a flag for each byte" (cap: Cap, steps: List<Step>) {
  var backlog = Backlog.new(cap, each(max_searched_depth, max_searched_depth + 1))
  var model = List.filled(block_count, List.filled(block_size, false))
  var tickets = Map<Size, Ticket>()
  for number, step in steps {
    match step {
      :add(block, start, length) => {
        var patched = copy model
        patched[block][start..start + length].fill(true)
        fits = patched.sum(flags => model_memory(flags)) <= cap
        expect backlog.try_add(block, block_size, start, List.filled(length, u8(1))) == fits
        if fits { model = patched }
      }
      :truncate(block, size) => {
        model[block][size..].fill(false)
        unneeded = if model[block].has(true) { none } else { tickets.swap_remove(block) }
        expect backlog.truncate(block, size) == unneeded
      }
      :remove(block) => {
        if backlog.find(block) is some(slot) { backlog.remove(slot) }
        model[block].fill(false)
        tickets.swap_remove(block)
      }
      :fetch(block) => if backlog.find(block) is some(slot) and not tickets.has(block) {
        backlog.set_fetch(slot, number)
        tickets[block] = number
      }
      :take_fetch(block) => if backlog.find(block) is some(slot) {
        expect backlog.take_fetch(slot) == tickets.swap_remove(block)
      }
    }

    held = model.map(flags => model_memory(flags))
    expect backlog.memory == held.sum() and backlog.fetch_count() == tickets.size
    for block, ticket in tickets { expect backlog.fetched_slot(ticket) == backlog.find(block) }

    unfetched =
      List.filled_by(block_count, block => if tickets.has(block) { 0 } else { held[block] })
    expect_fullest(backlog, backlog.fullest(), held)
    expect_fullest(backlog, backlog.fullest_unfetched(), unfetched)
  }
}

fn expect_fullest(backlog: Backlog, found: Slot?, held: [Int]) {
  most = held.filter(memory => memory > 0).max()
  expect found.map(slot => held[backlog.blocks[slot].block]) == most
}
