// Fills the cap with patches of one shape, and checks how much the process really grew. A process's
// peak never falls, so test/memory.sh runs this once for each. With no argument, it lists them.

import patchwork { File, Options }
import random
import unix { Process }
import patchwork/device { BlockSize, Device, Ticket }

const block_size = 4096
const block_count = 1 << 44

type Layout = adjacent | every_1024th | scattered | colliding

// Each block gets `count` separate patches of `size` bytes. `most` limits the process's growth, in
// hundredths of the cap. A cap of 72 MiB holds just over 2^18 small blocks, so that each table has
// just doubled.
table Shape           | mib: Int | layout: Layout | count: Int | size: Int | most: Int {
  tiny                | 72       | :adjacent      | 1          | 1         | 55
  tiny_scattered      | 72       | :scattered     | 1          | 1         | 65
  small               | 72       | :adjacent      | 1          | 17        | 95
  small_strided       | 72       | :every_1024th  | 1          | 17        | 95
  small_scattered     | 72       | :scattered     | 1          | 17        | 105
  small_colliding     | 72       | :colliding     | 1          | 17        | 120
  several             | 84       | :scattered     | 5          | 7         | 110
  dozens              | 64       | :adjacent      | 33         | 8         | 105
  hundreds            | 64       | :adjacent      | 200        | 16        | 122
  half_blocks         | 64       | :adjacent      | 1          | 2049      | 110
  small_then_hundreds | 72       | :adjacent      | 200        | 16        | 172
}

// A huge file of zeros that forgets what's stored, so that it takes no memory itself.
type Sink { fetches: Int = 0 }

Sink is Device {
  fn block_size(self) -> BlockSize { block_size }

  fn size(self) -> Size { block_size * block_count }

  fn start_fetch(edit self, _block: Size) -> Ticket {
    @fetches += 1
    @fetches
  }

  fn arrived_fetch(edit self) -> Ticket? { none }

  fn finish_fetch(edit self, _ticket: Ticket, edit into: [u8]) { into.fill(0) }

  fn cancel_fetch(edit self, _ticket: Ticket) {}

  fn store(edit self, _block: Size, _contents: [u8]) {}

  fn resize(edit self, _size: Size) {}
}

fn peak_memory() -> Int {
  :ok(_, _, peak) = Process.resource_usage() else panic("a process can measure itself")
  peak
}

// Every block gets its first patch before any gets its second, which is hardest on the allocator.
fn fill(edit file: File<Sink>, shape: Shape, cap: Size) {
  piece = List.filled(shape.size, u8(1))
  for patch in 0..shape.count {
    var rng = random.new(1)
    for number in 0..cap / (256 + shape.count * (8 + shape.size)) {
      block = match shape.layout {
        :adjacent => number
        :every_1024th => 1024 * number
        :scattered => rng.below(block_count)
        :colliding => number << 25
      }

      file.write(block * block_size + patch * (shape.size + 1), piece)
    }
  }
}

// Returns how much the process grew, in hundredths of the cap.
fn measure(shape: Shape) -> Int {
  cap = shape.mib << 20
  before = peak_memory()
  var file = File.new(Sink {}, Options { cap })

  // The tables keep their size, and the allocator keeps what the small patches freed.
  if shape == :small_then_hundreds {
    fill(edit file, :small_scattered, cap)
    file.flush()
  }

  fill(edit file, shape, cap)
  if file.patch_memory() < cap * 99 / 100 { panic("the patches should fill the cap") }
  (peak_memory() - before) * 100 / cap
}

fn main() -> u8 {
  [name] = Env.args() else {
    for shape in Shape.all { Console.print(shape.name) }
    return 0
  }

  shape = Shape.from_name(name) else panic("there's no such shape")
  growth = measure(shape)
  Console.print("{shape.name}: {growth}% of the cap, and at most {shape.most}% is allowed")
  if growth <= shape.most { 0 } else { 1 }
}
