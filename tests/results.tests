// The file that most tests use: a desk's results, which are 2,000 blocks of 4 KiB, all dots.

import ../patchwork { File, Options }
import ../simulated { SimulatedDisk }
import ./rig { Rig, open, text_at }

pub const block_size = 4096

pub fn results(options: Options = Options {}) -> File<Rig> { open(dots(), block_size, options) }

pub fn results_disk() -> SimulatedDisk { SimulatedDisk(dots(), block_size) }

fn dots() -> Text { ".".repeat(2000 * block_size) }

pub fn look_at(edit file: File<Rig>, block: Size) { _ = text_at(edit file, block * block_size, 4) }

// Whether a block of a device's contents begins with `text`.
pub fn holds(contents: [u8], block: Size, text: Str) -> Bool {
  contents[block * block_size..].starts_with(text)
}
