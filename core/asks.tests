test "an ask is found by its block or its ticket, and is counted until it's removed" {
  ask = Ask { ticket: 70, old_size: 4, is_own: each(false, true), is_patched: each(false, true) }
  var asks = Asks.new()
  asks.add(7, ask)
  asks.add(2, Ask { ticket: 20, old_size: 4, is_own: true, is_patched: false })
  expect asks.get(7) == ask and asks.fetched_block(70) == 7
  expect asks.blocks_in(0, 1 << 56) == [2, 7] and asks.blocks_in(7, 8) == [7]
  expect asks.own_count == 1 + Int(ask.is_own)
  expect asks.unpatched_count == 2 - Int(ask.is_patched)

  expect asks.remove(7) == ask and asks.remove(7) is none
  expect not asks.has(7) and asks.fetched_block(70) is none
  expect asks.own_count == 1 and asks.unpatched_count == 1
}
