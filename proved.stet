// Some of the rules as a caller would try them, which shows that File's claims fit together.
//
// Keep this generic. If it named a device, File would be proved for that one alone, and not for
// every device, nor for any that fails.

import ./device { Device }
import ./patchwork { File, Options }

// Before the cut there's the write, or else what the device held. After it there are only zeros.
pub fn write_cut_grow_and_read<D: Device>(
  take device: D,
  options: Options,
  offset: Size,
  bytes: [u8],
  cut: Size,
  size: Size,
) -> List<u8> {
  spec block_size = (old device).shape().block_size

  require cut <= size
  claim if succeeds and device.is_modeled() {
    result.size == size and every at in 0..size {
      result[at]
        == if at < cut {
          bytes.get(at - offset) else device.stored_byte(at / block_size, at % block_size)
        } else {
          0
        }
    }
  }

  spec is_modeled = device.is_modeled()
  var file = File.new(device, options)
  file.write(offset, bytes)
  spec written = file
  file.poll()
  prove if is_modeled {
    every at: Size { file.byte(at) == written.byte(at) }
  }

  file.resize(cut)
  file.resize(size)
  prove if is_modeled {
    every at: Size {
      file.byte(at) == if at < cut { written.byte(at) } else { 0 }
    }
  }

  var found = List.filled(size, u8(0xff))
  _ = file.read(0, edit found)
  found
}

// A range that's ready can be read straight afterwards, and the device sees nothing of it.
pub fn ask_and_read<D: Device>(edit file: File<D>, offset: Size, edit into: [u8]) -> Bool {
  claim if (old file).is_sound() { succeeds and file.is_same_as(old file) }

  spec is_sound = file.is_sound()
  if file.ask(offset, into.size) != :ready { return false }
  spec asked = file
  _ = file.read(offset, edit into)

  // So it neither started a fetch nor waited for one.
  prove if is_sound { identical(file.device, asked.device) }
  true
}

// Setting the cap first gives the very file that opening it with that cap does, so no later call
// can tell the two apart.
pub fn open_and_set_cap<D: Device + Copy>(take device: D, options: Options, cap: Size) -> File<D> {
  claim succeeds and identical(result, File.new(device, Options { ..options, cap }))

  var file = File.new(device, options)
  file.set_cap(cap)
  file
}
