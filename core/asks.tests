test "an ask is found by its block, or by a ticket that it holds, and is counted until it's removed" {
  fetch: Fetch? = each(none, Fetch { ticket: 70, old_size: 4 })
  ask = Ask { is_own: each(false, true), fetch }
  var asks = Asks.new()
  asks.add(7, ask)
  asks.add(2, Ask { is_own: true, fetch: Fetch { ticket: 20, old_size: 4 } })
  expect asks.get(7) == ask and asks.fetched_block(70) == fetch.map(_ => 7)
  expect asks.blocks_in(0, 1 << 56) == [2, 7] and asks.blocks_in(7, 8) == [7]
  expect asks.own_count == 1 + Int(ask.is_own)
  expect asks.fetch_count() == 1 + Int(fetch is not none)

  expect asks.remove(7) == ask and asks.remove(7) is none
  expect not asks.has(7) and asks.fetched_block(70) is none
  expect asks.own_count == 1 and asks.fetch_count() == 1
}

test "an ask outlasts handing its fetch over and getting it back" {
  fetch = Fetch { ticket: 70, old_size: 4 }
  var asks = Asks.new()
  asks.add(7, Ask { is_own: true, fetch })
  asks.set_fetch(7, none)
  expect asks.has(7) and asks.own_count == 1
  expect asks.fetch_count() == 0 and asks.fetched_block(70) is none

  asks.set_fetch(7, fetch)
  expect asks.own_count == 1 and asks.fetch_count() == 1 and asks.fetched_block(70) == 7
}
