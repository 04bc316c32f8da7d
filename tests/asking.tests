// A desk that asks for blocks before it reads them.

import ../patchwork { File, Options, max_file_size }
import ../test/support/faulty_disk { Broken }
import ./results { block_size, look_at, results, results_disk }
import ./rig { Rig, open, take_fetched, text_at }

test "thirty scattered records that were asked for are read in the time of one" {
  var file = File.new(results_disk(), Options { keep_limit: 64 }), record = [u8(0); 4]
  for block in 0..300 by 10 { expect file.ask(block * block_size, 4) == :not_yet }
  expect file.device.usage.waited == 0s
  for block in 0..300 by 10 {
    expect file.read(block * block_size, edit record) == 4 and record[..] == "....".bytes
  }

  expect file.device.usage.waited <= 8ms and file.device.usage.fetches == 30
  for block in 0..300 by 10 { expect file.ask(block * block_size, 4) == :ready }
}

test "an ask starts the lowest blocks, up to the queue's depth, unless it's too large" {
  var file = results(Options { keep_limit: 8, queue_depth: 2 })
  expect file.ask(0, 9 * block_size) == :too_large and file.device.events == []
  expect file.ask(0, 5 * block_size) == :not_yet and take_fetched(edit file) == [0, 1]
  expect file.ask(0, 5 * block_size) == :not_yet and file.device.events == []
}

test "a repeated ask becomes ready" {
  var file = File.new(results_disk(), Options { keep_limit: 8, queue_depth: 2 })
  for _ in 0..3 {
    expect file.ask(0, 5 * block_size) == :not_yet
    file.device.pass_time(10ms)
  }

  expect file.ask(0, 5 * block_size) == :ready and file.device.usage.fetches == 5
}

test "with a limit of 0, only patches and what lies past the end are ready" {
  var file = results(Options { queue_depth: 2 })
  file.write(0, "1234")
  expect file.ask(0, 4) == :ready and file.ask(0, 5) == :too_large
  expect file.ask(2000 * block_size + each(0, 1), 4) == :ready and file.ask(5, 0) == :ready
  expect file.device.events == []
}

test "an asked-for block can be written, covered or cut before its fetch arrives" {
  var file = File.new(results_disk(), Options { keep_limit: 4 }), found = [u8(1); 8]
  expect file.ask(block_size, 4) == :not_yet
  expected = each("1234....", "xxxxxxxx", "....\0\0\0\0")
  match expected[0] {
    '1' => file.write(block_size, "1234")
    'x' => file.write(block_size, "x".repeat(block_size))
    else => {
      file.resize(4100)
      file.resize(8192)
    }
  }

  file.device.pass_time(10ms)
  file.poll()
  is_covered = expected[0] == 'x'
  expect file.kept_blocks() == if is_covered { [] } else { [1] }
  expect file.read(block_size, edit found) == 8 and found[..] == expected.bytes
  expect file.device.usage.fetches == 1 + Int(is_covered) and file.kept_blocks() == [1]
  expect file.device.usage.stores == Int(expected[0] != '.')
}

test "a bad block is never ready, and fails only a read" {
  var file = results(Options { keep_limit: 4 })
  file.device.unreadable.add(7)
  expect file.ask(7 * block_size, 4) == :not_yet
  file.device.deliver_all()
  file.poll()
  expect file.marked_blocks() == [] and file.kept_blocks() == []
  expect file.ask(7 * block_size, 4) == :not_yet
  expect look_at(edit file, 7) fails Broken { block: 7 }
  expect take_fetched(edit file) == [7, 7]
}

test "a patched block whose fetch fails during an ask is marked, and is left for the next ask" {
  var file = open("abcd", 4, Options { keep_limit: 1 })
  file.write(0, "X")
  expect file.ask(0, 4) == :not_yet
  file.device.deliver_all()
  file.device.fails_after = 0
  expect file.ask(0, 4) == :not_yet and file.device.open.is_empty()
  expect file.marked_blocks() == [0] and file.kept_blocks() == []
  expect file.ask(0, 4) == :not_yet
  file.device.deliver_all()
  expect file.ask(0, 4) == :ready and file.device.bytes == "Xbcd".bytes
}

test "if only its store fails, it's marked and ready" {
  var file = open("abcd", 4, Options { keep_limit: 1 })
  file.write(0, "X")
  expect file.ask(0, 4) == :not_yet
  file.device.deliver_all()
  file.device.fails_after = 1
  expect file.ask(0, 4) == :ready and file.device.open.is_empty()
  expect file.marked_blocks() == [0] and file.kept_blocks() == [0]
  expect text_at(edit file, 0, 4) == "Xbcd" and file.device.bytes == "abcd".bytes
}

test "a write that's written through shares an ask's fetch, but not its failure" {
  var file = open("abcd", 4, Options { keep_limit: 1, cap: 0 })
  expect file.ask(0, 4) == :not_yet
  does_fail = each(false, true)
  if does_fail { file.device.fails_after = 0 }
  file.write(1, "X")
  expect take_fetched(edit file).size == 1 + Int(does_fail)
  expect file.device.bytes == "aXcd".bytes and file.kept_blocks() == [0]
}

test "and its block isn't kept if the write's own fetch or its store fails too" {
  var file = open("abcd", 4, Options { keep_limit: 1, cap: 0 })
  expect file.ask(0, 4) == :not_yet
  file.device.fails_after = 0
  if each(false, true) { file.device.unreadable.add(0) } else { file.device.unwritable.add(0) }
  expect file.write(1, "X") fails Broken { block: 0 }
  expect take_fetched(edit file) == [0, 0] and file.kept_blocks() == []
}

test "asks and the background each have their own queue, and share their fetches" {
  var file = open(".".repeat(24), 4, Options { keep_limit: 6, queue_depth: 1 })
  for block, text in ["aaa", "bb", "c"] { file.write(4 * block, text) }
  expect file.ask(0, 4) == :not_yet
  file.poll()
  expect file.ask(0, 24) == :not_yet and take_fetched(edit file) == [0, 1]
  file.flush()
  expect take_fetched(edit file) == [2] and file.kept_blocks() == [0, 1]
}

test "a flush doesn't wait for an asked-for block that has no patches" {
  var file = open("abcdefgh", 4, Options { keep_limit: 2 })
  expect file.ask(0, 8) == :not_yet
  file.write(4, "X")
  file.flush()
  expect file.device.events == [:started(0), :started(1), :waited(1), :stored(1)]
}

test "an ask's fetch from before a cut doesn't bring bytes back, even once the device has grown" {
  var file = open("abcdefgh", 8, Options { keep_limit: 1, cap: each(0, 1000) })
  expect file.ask(0, 8) == :not_yet
  file.resize(3)
  file.resize(8)
  file.flush()
  file.write(5, "Y")
  expect text_at(edit file, 0, 8) == "abc__Y__" and take_fetched(edit file) == [0]
}

test "a cut cancels an ask's fetch only if it takes the whole block" {
  var file = open("abcdefgh", 4, Options { keep_limit: 2 })
  expect file.ask(0, 8) == :not_yet
  file.write(3, "XY")
  file.resize(2)
  expect file.device.events == [:started(0), :started(1), :canceled(1)]
  file.device.deliver_all()
  expect file.ask(0, 8) == :ready and text_at(edit file, 0, 8) == "ab"
}

test "what an ask picks up doesn't push out the blocks that it's asking for" {
  var file = results(Options { keep_limit: 2 })
  for block in [1, 9] { look_at(edit file, block) }
  expect file.ask(0, 4) == :not_yet and file.ask(5 * block_size, 4) == :not_yet
  file.device.deliver_all()
  expect file.ask(0, 2 * block_size) == :ready and file.kept_blocks() == [0, 1]
}

test "a large read keeps an asked-for block, and fetches the one that this pushes out" {
  var file = open("abcdefgh", 4, Options { keep_limit: 1 })
  expect text_at(edit file, 4, 1) == "e" and file.ask(0, 1) == :not_yet
  expect text_at(edit file, 0, 8) == "abcdefgh"
  expect take_fetched(edit file) == [1, 0, 1] and file.kept_blocks() == [0]
}

test "an ask for all of the largest file takes no time" {
  var file = open("abcd", 4, Options { keep_limit: 1 << 56 })
  file.resize(max_file_size)
  expect file.ask(0, max_file_size) == :not_yet
  file.device.deliver_all()
  expect file.ask(1, max_file_size) == :ready
}

test "an asked-for short block whose old bytes are all patched is kept, with its fetch canceled" {
  var file = open("0123456789", 8, Options { keep_limit: 4 })
  expect file.ask(8, 2) == :not_yet
  file.write(8, "ab")
  file.flush()
  expect file.kept_blocks() == [1] and text_at(edit file, 8, 2) == "ab"
  expect file.device.events == [:started(1), :canceled(1), :stored(1)]
}

// The block has a patch that fills the cap. Its ask's fetch has arrived, and will fail.
fn with_failed_ask() -> File<Rig> {
  var file = open("0123456789abcdef", 8, Options { cap: 265, fetch_above: 265, keep_limit: 4 })
  file.write(0, "X")
  expect file.ask(0, 8) == :not_yet
  file.device.deliver_all()
  file.device.fails_after = 0
  file
}

test "a block isn't kept if a write that's making room picks up its ask's failed fetch" {
  var file = with_failed_ask()
  file.write(4, "Y")
  expect take_fetched(edit file) == [0, 0] and file.device.bytes.starts_with("X123Y567")
  expect file.kept_blocks() == [] and file.marked_blocks() == []
}

test "it is kept if the write could never fit, and so takes up that fetch as its own" {
  var file = with_failed_ask()
  file.write(4, "YZ")
  expect take_fetched(edit file) == [0, 0] and file.device.bytes.starts_with("X123YZ67")
  expect file.kept_blocks() == [0] and file.marked_blocks() == []
}
