// What the scripts share.

import patchwork { File, Options }
import random
import patchwork/simulated { SimulatedDisk }

pub const block_size = 4096
pub const block_count = 1 << 16

// A script fails with this when one of its checks does.
pub data Wrong { what: Text }

// A 256 MiB file of four-byte counts, beside a plain list of the bytes that it should hold.
pub data Desk { file: File<SimulatedDisk>, plain: List<u8>, rng: random.Rng = random.new(1) }

pub fn Desk.new(options: Options) -> Desk {
  plain = List.filled(block_count * block_size, u8(0))
  Desk { file: File.new(SimulatedDisk(plain), options), plain }
}

// The offset of a count, at random.
pub fn Desk.pick_count(edit self) -> Size { 4 * @rng.below(@plain.size / 4) }

pub fn Desk.set_count(edit self, offset: Size, count: u32) {
  @file.write(offset, count.le_bytes())
  @plain.store_le32(offset, count)
}
