test "a patch that exactly fills the cap is taken, and then only overwrites are" {
  var backlog = Backlog.new(block_cost + range_cost + 3, 1)
  expect backlog.could_hold(3) and not backlog.could_hold(4)
  expect not backlog.try_add(5, 16, 0, "abcd")
  expect backlog.try_add(5, 16, 0, "abc") and backlog.memory == backlog.cap
  expect backlog.try_add(5, 16, 1, "xy")
  expect not backlog.try_add(5, 16, 3, "d") and not backlog.try_add(6, 16, 0, "a")
}

const block_count = 6
const block_size = 16

type Block = Int where 0 <= it < block_count
type Start = Int where 0 <= it <= block_size - 4
type Length = Int where 1 <= it <= 4
type Cap = Int where 0 <= it <= 1600

type Step =
  | add(Block, Start, Length)
  | truncate(Block, Start)
  | remove(Block)
  | fetch(Block)
  | take_fetch(Block)
  | mark(Block)
  | readmit

// The model has a flag for each byte of a block, which says whether it's patched.
fn model_memory(flags: [Bool]) -> Int {
  if not flags.has(true) { return 0 }
  ranges = flags.chunks_by(flag => flag).count(run => run[0])
  256 + 8 * ranges + flags.count(flag => flag)
}

test "the backlog agrees with a flag for each byte" (cap: Cap, steps: List<Step>) {
  var backlog = Backlog.new(cap, each(max_searched_depth, max_searched_depth + 1))
  var model = List.filled(block_count, List.filled(block_size, false))
  var tickets = Map<Size, Ticket>(), marked = Set<Size>(), passed_over = Set<Size>()
  for number, step in steps {
    match step {
      :add(block, start, length) => {
        var patched = copy model
        patched[block][start..start + length].fill(true)
        fits = patched.sum(flags => model_memory(flags)) <= cap
        expect backlog.try_add(block, block_size, start, List.filled(length, u8(1))) == fits
        if fits { model = patched }
      }
      :truncate(block, size) => {
        model[block][size..].fill(false)
        unneeded = if model[block].has(true) { none } else { tickets.swap_remove(block) }
        expect backlog.truncate(block, size)?.ticket == unneeded
      }
      :remove(block) => {
        if backlog.find(block) is some(slot) { backlog.remove(slot) }
        model[block].fill(false)
        tickets.swap_remove(block)
      }
      :fetch(block) => if backlog.find(block) is some(slot) and not tickets.has(block) {
        backlog.set_fetch(slot, number)
        tickets[block] = number
      }
      :take_fetch(block) => if backlog.find(block) is some(slot) {
        expect backlog.take_fetch(slot) == tickets.swap_remove(block)
      }
      :mark(block) => if backlog.find(block) is some(slot) {
        backlog.mark(slot)
        tickets.swap_remove(block)
        marked.add(block)
        passed_over.add(block)
      }
      :readmit => {
        backlog.readmit()
        passed_over.clear()
      }
    }

    held = model.map(flags => model_memory(flags))
    marked.retain(block => held[block] > 0)
    passed_over.retain(block => held[block] > 0)
    expect backlog.marked_blocks() == marked.keys().sorted()
    expect backlog.memory == held.sum() and backlog.fetch_count() == tickets.size
    for block, ticket in tickets { expect backlog.fetched_slot(ticket) == backlog.find(block) }
    for (first, end) in [(0, block_count), (1, 4), (2, 3)] {
      expect backlog.fetching_in(first, end).sorted()
        == tickets.keys().filter(block => first <= block < end).sorted()
    }

    ranks = List.filled_by(block_count, block => (not marked.has(block), held[block]))
    patched = List
      .filled_by(block_count, block => block)
      .filter(block => held[block] > 0 and not passed_over.has(block))
    expect_best(backlog, backlog.next(), ranks, patched)
    unfetched = patched.filter(block => not tickets.has(block))
    expect_best(backlog, backlog.next_unfetched(), ranks, unfetched)
  }
}

fn expect_best(backlog: Backlog, answer: Slot?, ranks: [(Bool, Int)], candidates: [Int]) {
  chosen = answer.map(slot => backlog.blocks[slot].block)
  expect chosen is not some(block) or candidates.has(block)
  expect chosen.map(block => ranks[block]) == candidates.map(block => ranks[block]).sorted().last()
}
