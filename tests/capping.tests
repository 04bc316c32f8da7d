// A desk that changes the cap of an open file.

import ../device { Device }
import ../patchwork { File, Options }
import ../test/support/faulty_disk { Broken }
import ./results { block_size, holds, look_at, results, results_disk }
import ./rig { Event, Rig, take_fetched, text_at }

fn make_three_writes<D: Device>(edit file: File<D>) {
  for (block, size) in [(1, 10), (2, 30), (3, 20)] {
    file.write(block * block_size, "x".repeat(size))
  }
}

fn with_three_writes(options: Options = Options {}) -> File<Rig> {
  var file = results(options)
  make_three_writes(edit file)
  expect file.patch_memory() == 852
  file
}

// How a block begins once a write of `size` bytes has been stored.
fn written(size: Size) -> Text { "x".repeat(size) + "." }

fn settled(block: Size) -> List<Event> { [:started(block), :waited(block), :stored(block)] }

test "a cap that patch memory is within is just set" {
  expect results(Options {}).cap() == 16 << 20
  var file = with_three_writes()
  for cap in [852, 1 << 30, 1 << 56] {
    file.set_cap(cap)
    expect file.cap() == cap and file.patch_memory() == 852
  }

  expect file.device.events == []
}

test "and that doesn't even pick up what has arrived, or retry a marked block" {
  var file = with_three_writes()
  file.device.unreadable.add(2)
  expect text_at(edit file, 2 * block_size, 40) fails Broken { block: 2 }
  file.poll()
  file.device.deliver_all()
  file.device.events.clear()
  file.set_cap(852)
  expect file.device.events == [] and file.marked_blocks() == [2]
}

test "a lower cap settles the fullest blocks, until patch memory is within it" {
  var file = with_three_writes(Options { queue_depth: 1 })
  for (cap, block, memory) in [(558, 2, 558), (557, 3, 274), (0, 1, 0)] {
    file.set_cap(cap)
    expect file.device.events.take() == settled(block)
    expect file.cap() == cap and file.patch_memory() == memory
  }

  bytes = file.device.bytes
  expect holds(bytes, 1, written(10))
    and holds(bytes, 2, written(30))
    and holds(bytes, 3, written(20))

  file.write(4 * block_size, "xxxx")
  expect file.device.events == settled(4) and holds(file.device.bytes, 4, written(4))
  expect file.patch_memory() == 0
}

test "the fetches that are still open carry on in the background" {
  var file = with_three_writes()
  file.set_cap(558)
  expect file.device.events.take()
    == [:started(2), :started(3), :started(1), :waited(2), :stored(2)]
  file.device.deliver_all()
  file.poll()
  expect file.device.events == [:stored(1), :stored(3)] and file.patch_memory() == 0
}

test "if the blocks that have arrived are enough, it starts and waits for no others" {
  var file = with_three_writes(Options { queue_depth: 2 })
  file.poll()
  file.device.deliver(1)
  file.device.events.clear()
  file.set_cap(568)
  expect file.device.events == [:stored(3)]
}

test "a default threshold is half of the cap in force, and one that was given applies within it" {
  fetch_above: Size? = each(none, 600)
  var file = results(Options { cap: 0, fetch_above })
  file.set_cap(1000)
  file.write(block_size, "xxxx")
  expect file.patch_memory() == 268 and file.device.events == []
  file.write(2 * block_size, "xxxx")
  expect file.patch_memory() == 536
  expect take_fetched(edit file).sorted() == if fetch_above is none { [1, 2] } else { [] }
}

test "a threshold that was given stays, even if it was half of the cap" {
  var file = results(Options { cap: 1000, fetch_above: 500 })
  file.set_cap(1 << 20)
  for block in [1, 2] { file.write(block * block_size, "xxxx") }
  expect take_fetched(edit file).sorted() == [1, 2]
}

test "while a threshold that was given is above the cap, half the cap is used" {
  is_opened_so = each(false, true)
  var file = results(Options { cap: if is_opened_so { 599 } else { 16 << 20 }, fetch_above: 600 })
  if not is_opened_so { file.set_cap(599) }
  file.write(block_size, "abcd")
  expect file.device.events == []
  file.write(2 * block_size, "abcd")
  expect take_fetched(edit file).sorted() == [1, 2]
}

test "it applies again whenever the cap is at least as large" {
  var file = results(Options { fetch_above: 600 })
  if each(false, true) { file.set_cap(599) }
  file.set_cap(each(600, 1000))
  for block in [1, 2] { file.write(block * block_size, "abcd") }
  expect file.device.events == []
}

test "a kept block is stored with no fetch, and stays kept" {
  var file = results(Options { queue_depth: 1, keep_limit: 4 })
  look_at(edit file, 2)
  make_three_writes(edit file)
  file.device.events.clear()
  file.set_cap(600)
  expect file.device.events == [:stored(2)]
  expect file.patch_memory() == 558 and file.kept_blocks() == [2]
}

test "it shares an ask's fetch, and waits for none whose block has no patches" {
  var file = with_three_writes(Options { keep_limit: 4 })
  for block in [2, 9] { expect file.ask(block * block_size, 40) == :not_yet }
  file.set_cap(0)
  expect take_fetched(edit file) == [2, 9, 3, 1] and file.kept_blocks() == [2]
  expect file.device.open.map(fetch => fetch.block) == [9]
}

test "growth reaches the device only with the blocks that are stored" {
  var file = results(Options {})
  file.resize(3000 * block_size)
  file.write(2100 * block_size, "xxxxxxxx")
  file.write(2200 * block_size, "xxxx")
  file.set_cap(268)
  expect file.device.events == [:stored(2100)] and file.device.size() == 2101 * block_size
  file.set_cap(0)
  expect file.device.size() == 2201 * block_size and file.size == 3000 * block_size
}

test "a bad block is passed over, and its failure is passed on once the cap is set" {
  var file = with_three_writes(Options { queue_depth: 1 })
  failure = each(Event.fetch_failed(2), :store_failed(2))
  if failure is :fetch_failed(_) {
    file.device.unreadable.add(2)
  } else {
    file.device.unwritable.add(2)
  }

  expect file.set_cap(600) fails Broken { block: 2 }
  expect file.device.events == [Event.started(2), :waited(2), failure] + settled(3)
  expect file.marked_blocks() == [2] and file.patch_memory() == 568 and file.cap() == 600
}

test "if the blocks that fail hold more than the new cap, the old cap and threshold stay" {
  var file = with_three_writes(Options { queue_depth: 1 })
  file.device.unreadable.extend([2, 3])
  expect file.set_cap(577) fails Broken { block: 2 }
  expect file.cap() == 16 << 20 and file.patch_memory() == 578
  expect file.marked_blocks() == [2, 3] and holds(file.device.bytes, 1, written(10))

  file.device.events.clear()
  file.write(4 * block_size, "xxxx")
  expect file.device.events == []

  // The call can be repeated, and gives the marked blocks their turn after the others.
  file.device.repair()
  file.set_cap(577)
  expect file.device.events == settled(4) + settled(2) and holds(file.device.bytes, 2, written(30))
  expect file.cap() == 577 and file.marked_blocks() == [3]
}

test "halving the cap of 2,000 blocks waits for many at once, and wastes no fetch" {
  var file = File.new(results_disk())
  for block in 0..2000 { file.write(block * block_size, "xxxx") }
  expect file.patch_memory() == 536_000
  file.set_cap(268_000)
  expect file.device.usage.waited < 1s and file.device.usage.fetches <= 1032
  expect file.patch_memory() <= 268_000

  file.flush()
  expect file.device.usage.fetches == 2000 and file.device.usage.stores == 2000
  contents = file.device.contents()
  for block in 0..2000 { expect holds(contents, block, written(4)) }
}
