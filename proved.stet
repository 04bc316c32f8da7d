// The main rules, as a caller would try them, proved for every input and every timing of the disk.
// They also show that File's claims fit together, and that a real file meets their conditions.

import ./device { BlockSize }
import ./patchwork { File, Options, outlasts_waiting }
import ./simulated { SimulatedDisk, Timing }

// Write, wait, cut, grow and read. Before the cut there's the write, or else what the disk held.
// After it there are only zeros.
pub fn reads_back(
  contents: [u8],
  block_size: BlockSize,
  timing: Timing,
  options: Options,
  offset: Size,
  bytes: [u8],
  pause: Duration,
  cut: Size,
  size: Size,
) -> List<u8> {
  require pause >= 0s, cut <= size
  claim if succeeds {
    result.size == size and every at in 0..size {
      result[at] == if at < cut { bytes.get(at - offset) else contents.get(at) else 0 } else { 0 }
    }
  }

  var file = File.new(SimulatedDisk(contents, block_size, timing), options)
  prove every at: Size { file.byte(at) == (contents.get(at) else 0) }
  file.write(offset, bytes)
  file.poll()
  file.resize(cut)
  prove every at: Size {
    file.byte(at) == if at < cut { bytes.get(at - offset) else contents.get(at) else 0 } else { 0 }
  }

  spec before = file
  file.device.pass_time(pause)
  proof outlasts_waiting(file, before)
  prove every at: Size { file.byte(at) == before.byte(at) }
  file.resize(size)
  spec grown = file
  file.poll()
  prove every at: Size { file.byte(at) == grown.byte(at) }
  prove file.is_sound() and file.size == size
  prove every at: Size { file.byte(at) == before.byte(at) }

  var found = List.filled(size, u8(0xff))
  _ = file.read(0, edit found)
  found
}
