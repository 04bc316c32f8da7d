import ../patchwork { File, Options }
import ./rig { Rig, open, text_at }

// Blocks 0 to 3 hold 2, 5, 1 and 3 patched bytes.
fn with_four_patches(options: Options) -> File<Rig> {
  var file = open(".".repeat(40), 8, options)
  for block, text in ["aa", "bbbbb", "c", "ddd"] { file.write(8 * block, text) }
  file
}

test "polling fetches the fullest blocks first, up to the queue's depth, and never waits" {
  var file = with_four_patches(Options { queue_depth: 2 })
  file.poll()
  file.poll()
  expect file.device.events == [:started(1), :started(3)]
  file.device.deliver(1)
  file.poll()
  expect file.device.events[2..] == [:stored(3), :started(0)]
}

test "writes start fetches once half the cap is in use" {
  expect with_four_patches(Options { cap: 2 * (4 * 264 + 11) }).device.events == []
  file = with_four_patches(Options { cap: 2 * (4 * 264 + 10), queue_depth: 1 })
  expect file.device.events == [:started(1)]
}

test "a write with no room uses a fetch that has arrived, rather than wait" {
  var file = with_four_patches(Options { cap: 4 * 264 + 11 })
  file.device.deliver(file.device.open.find_where(fetch => fetch.block == 2) else panic("open"))
  file.device.events.clear()
  file.write(32, "e")
  expect file.device.events == [:stored(2), :started(4)]
}

test "with nothing arrived, it waits for the fullest block, even if others were fetched first" {
  var file = with_four_patches(Options { cap: 4 * 264 + 11, fetch_above: 0, queue_depth: 1 })
  file.write(32, "e")
  expect file.device.events == [:started(0), :started(1), :waited(1), :stored(1)]
}

test "a flush overlaps its fetches, and waits for the fullest first" {
  var file = with_four_patches(Options {})
  file.flush()
  expect file.device.events[..4] == [:started(1), :started(3), :started(0), :started(2)]
  expect file.device.events[4..6] == [:waited(1), :stored(1)]
}

test "a fetch is canceled when writes cover its block, or a truncation removes it" {
  var file = open("abcdefgh", 4, Options { fetch_above: 0 })
  file.write(0, "1")
  file.write(5, "5")
  file.write(1, "234")
  file.resize(5)
  expect file.device.events == [:started(0), :started(1), :canceled(0), :stored(0), :canceled(1)]
  expect text_at(edit file, 0, 99) == "1234e"
}

test "a fetch from before a truncation doesn't bring back what was cut off" {
  var file = open("abcdefgh", 8, Options { fetch_above: 0 })
  file.write(1, "X")
  file.resize(3)
  file.resize(8)
  file.write(5, "Y")
  file.device.deliver(0, is_fresh: each(false, true))
  file.poll()
  expect file.device.events == [:started(0), :stored(0)]
  expect file.device.bytes == "aXc\0\0Y\0\0".bytes
}

test "reads are right for every order of three fetches, with a cut and growth at any point" {
  var file = open("abcdefghijkl", 4, Options { fetch_above: 0 })
  for offset in [0, 4, 8] { file.write(offset, "X") }
  cut_after = each(0..3)
  size = each(0..=12)
  for turn in 0..3 {
    if turn == cut_after {
      file.resize(size)
      file.resize(12)
    }

    if not file.device.open.is_empty() { file.device.deliver(each(0..file.device.open.size)) }
    file.poll()
  }

  expect text_at(edit file, 0, 99) == "XbcdXfghXjkl"[..size] + "_".repeat(12 - size)
}

test "a long read keeps the queue full" {
  var file = open("abcdefgh", 2, Options { queue_depth: 2 })
  file.write(2, "X")
  expect text_at(edit file, 0, 8) == "abXdefgh"
  expect file.device.events[..4] == [:started(0), :started(1), :waited(0), :started(2)]
}

test "a read uses the fetch that's already in flight" {
  var file = open("abcd", 4, Options { fetch_above: 0 })
  file.write(1, "X")
  expect text_at(edit file, 0, 4) == "aXcd"
  expect file.device.events == [:started(0), :waited(0), :stored(0)]
}
