// Runs generated steps on a File and on a plain list of bytes, and compares the two.

import ../patchwork { File, Options }
import ./rig { Rig, open }

type Place = Int where 0 <= it <= 40
type Few = Int where 1 <= it <= 3
type Many = Int where 0 <= it <= 24
type SmallBlock = Int where 1 <= it <= 9
type Cap = Int where 0 <= it <= 1500

data Setup { size: Place, block_size: SmallBlock, cap: Cap, fetch_above: Cap?, queue_depth: Few }

type Step =
  | poke(Place, Few)
  | write(Place, Many)
  | look(Place, Many)
  | resize(Place)
  | flush
  | poll
  | deliver(Many, Bool)

type Pair { file: File<Rig>, plain: List<u8>, cap: Size, bytes_made: Int = 0 }

fn Pair.new(setup: Setup) -> Pair {
  plain = List.filled_by(setup.size, i => u8(200 + i))
  Setup { block_size, cap, fetch_above, queue_depth, .. } = setup
  Pair { file: open(plain, block_size, Options { cap, fetch_above, queue_depth }), plain, cap }
}

// The bytes are never zero or an original byte, and seldom repeat, so a misplaced one shows.
fn Pair.write(edit self, offset: Size, count: Size) {
  bytes = List.filled_by(count, i => u8(1 + (@bytes_made + i) % 199))
  @bytes_made += count
  @file.write(offset, bytes)
  for i, byte in bytes {
    @plain.grow_to(offset + i + 1, 0)
    @plain[offset + i] = byte
  }
}

fn Pair.look(edit self, offset: Size, count: Size) {
  var found = List.filled(count, u8(255))
  found.truncate(@file.read(offset, edit found))
  expect found == @plain[min(offset, @plain.size)..].first_items(count)
}

fn Pair.take_step(edit self, step: Step) {
  match step {
    :poke(offset, count) => @write(offset, count)
    :write(offset, count) => @write(offset, count)
    :look(offset, count) => @look(offset, count)
    :resize(size) => {
      @file.resize(size)
      @plain.truncate(size)
      @plain.grow_to(size, 0)
    }
    :poll => @file.poll()
    :deliver(pick, is_fresh) => if not @file.device.open.is_empty() {
      @file.device.deliver(pick % @file.device.open.size, is_fresh)
    }
    :flush => {
      @file.flush()
      expect @file.device.bytes == @plain
      expect @file.patch_memory() == 0 and @file.device.open.is_empty()
    }
  }

  expect @file.size == @plain.size and @file.patch_memory() <= @cap

  // Reading settles blocks, so it's a copy that is read after every step.
  var twin = copy self
  twin.look(0, @plain.size + 1)
}

test "a file agrees with a plain list of bytes" (setup: Setup, steps: List<Step>) {
  var pair = Pair(setup)
  for step in steps { pair.take_step(step) }
  pair.take_step(:flush)
}
