fn finish(edit disk: SimulatedDisk, ticket: Ticket) -> Text {
  var block = List.filled(disk.block_size, u8('?'))
  disk.finish_fetch(ticket, edit block)
  block.utf8_lossy()
}

test "a fetch arrives after its time, and only finishing it early waits" {
  var disk = SimulatedDisk("abcdef", 4, Timing { fastest: 5ms, slowest: 5ms })
  first = disk.start_fetch(0)
  disk.pass_time(4ms)
  second = disk.start_fetch(1)
  expect disk.arrived_fetch() is none
  disk.pass_time(1ms)
  expect disk.arrived_fetch() == first
  expect finish(edit disk, first) == "abcd" and disk.usage.waited == 0s
  expect finish(edit disk, second) == "ef\0\0" and disk.usage.waited == 4ms
}

test "fetches arrive out of order, and a canceled one never does" {
  var disk = SimulatedDisk("abcd", 4), order = List<Ticket>()
  tickets = List.filled_by(20, _ => disk.start_fetch(0))
  disk.cancel_fetch(tickets[7])
  disk.pass_time(8ms)
  while disk.arrived_fetch() is some(ticket) {
    order.push(ticket)
    expect finish(edit disk, ticket) == "abcd"
  }

  expect not order.is_sorted()
  expect order.sorted() == tickets.filter(ticket => ticket != tickets[7])
}

test "a fetch that's in flight doesn't see a truncation" {
  var disk = SimulatedDisk("abcdefgh", 4)
  stale = disk.start_fetch(0)
  disk.resize(2)
  disk.resize(6)
  expect finish(edit disk, stale) == "abcd"
  expect disk.contents() == "ab\0\0\0\0".bytes
}

test "a store past the end leaves a gap of zeros" {
  var disk = SimulatedDisk("a", 2)
  disk.store(2, "z")
  expect disk.contents() == "a\0\0\0z".bytes
}

test "each fetch sees its block as it was at the start, wherever the block is" {
  var disk = SimulatedDisk.holding("abcd", 2)
  block = each(0, 2, 3, 1 << 50)
  disk.store(block, "12")
  first = disk.start_fetch(block)
  disk.store(block, "34")
  second = disk.start_fetch(block)
  disk.store(block, "5")
  expect finish(edit disk, first) == "12"
  third = disk.start_fetch(block)
  expect finish(edit disk, second) == "34" and finish(edit disk, third) == "5\0"
}
