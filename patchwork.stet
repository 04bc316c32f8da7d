// A file layer that accepts partial-block writes without first reading the block. It holds them as
// patches until the block's old contents arrive or become unnecessary.
//
// This file has the types, and opens a File. The rest of its methods are in file/, by job.
// file_model.stet defines the words that their claims use.

pub module

part file/writing, file/reading, file/asking, file/resizing
part file/background, file/settling, file/blocks
part file_model, proofs/file

import ./core/asks { Ask, Asks }
import ./core/backlog { Backlog, Fetch, PatchedBlock, Slot, has_one_entry, is_empty_if_all_done }
import ./core/copies { Copies, short_range }
import ./core/patches { Offset }
import ./device { BlockSize, Device, Ticket }

pub const max_file_size = 1 << 56

pub type QueueDepth = Int where 1 <= it

pub data Options {
  // The most patch memory, in bytes. A patched block counts as 256 bytes, plus 8 for each separate
  // range, plus the bytes in its ranges. `File.set_cap` changes it.
  cap: Size = 16 << 20,

  // Writes start background fetches while patch memory is above this. Until then a block has the
  // chance to be covered, and to need no fetch. While it's none or is above the cap in force, half
  // that cap is used in its place.
  fetch_above: Size? = none,

  // The most background fetches that are in flight at once. Asks may have as many more open, and so
  // may a read.
  queue_depth: QueueDepth = 32,

  // The most blocks that the file keeps copies of. Copies aren't patch memory, and take memory only
  // as they're made.
  keep_limit: Size = 0,
}

// The answer to `File.ask`.
pub type Readiness = ready | too_large | not_yet

// The write would have ended past `max_file_size`.
pub data TooLarge {}

TooLarge is Shown {
  fn text(self) -> LogLine { "a file can't be larger than 2^56 bytes" }
}

// To *settle* a block is to store it with its patches applied, and then to forget them. Patches
// that haven't been settled are lost when a File is dropped, so end with `flush`.
//
// If the device fails, no earlier write is lost, and the call can be repeated. A patched block that
// it fails to fetch or store is *marked*, for as long as that block has patches. Blocks are fetched
// and waited for in order: the fullest first, but with the marked ones after all the others. One
// that fails is passed over for the rest of that call.
//
// A block that's *kept* has a copy of what the device holds for it, which stands in for a fetch.
pub type File<D: Device> {
  // Use this to look at the device or to pass a simulated disk's time. Don't fetch from it or
  // change its contents while the File is in use.
  pub device: D,

  pub readonly size: Size,
  block_size: BlockSize,

  // The option as it was given, which never changes.
  fetch_above: Size?,

  // What that comes to under the cap in force. It's stored only for speed, since every write needs
  // it, and the claim below keeps it from going stale.
  threshold: Size,

  queue_depth: QueueDepth,
  backlog: Backlog,
  copies: Copies,
  asks: Asks = Asks.new(),

  // Scratch space for one block.
  buffer: List<u8>,
}
  claim is_right_threshold(@threshold, @fetch_above, @backlog.cap)

  // Writes would wait for room, with nothing on its way, under a threshold that's out of reach.
  claim @threshold <= @backlog.cap
  claim every method {
    @block_size == old @block_size and @copies.limit == old @copies.limit
  }
  claim every method except [set_cap] {
    @backlog.cap == old @backlog.cap and @threshold == old @threshold
  }
  claim every method { @fetch_above == old @fetch_above }
  claim every pub method {
    if (old @copies).has_none_in_use() { @copies.has_none_in_use() }
  }

// The device may come from a file that was dropped, and still have that file's fetches open.
pub fn File.new(take device: D, options: Options = Options {}) -> File<D> {
  claim if device.is_modeled() {
    result.is_sound() and result.size == device.shape().size and every offset: Size {
      result.byte(offset) == device.stored_byte(
        offset / device.shape().block_size,
        offset % device.shape().block_size,
      )
    }
  }

  claim result.copies.has_none_in_use()
  claim result.backlog.cap == options.cap and result.copies.limit == options.keep_limit
  claim result.fetch_above == options.fetch_above

  block_size = device.block_size()
  size = device.size()
  File {
    device,
    size,
    block_size,
    fetch_above: options.fetch_above,
    threshold: threshold_under(options.cap, options.fetch_above),
    queue_depth: options.queue_depth,
    backlog: Backlog.new(options.cap, options.queue_depth),
    copies: Copies.new(options.keep_limit),
    buffer: List.filled(block_size, u8(0)),
  }
}

fn threshold_under(cap: Size, fetch_above: Size?) -> Size {
  if fetch_above is some(size) and size <= cap { size } else { cap / 2 }
}

// The cap that's in force.
pub fn File.cap(self) -> Size { @backlog.cap }

pub fn File.patch_memory(self) -> Size {
  claim result == @backlog.memory and result <= @backlog.cap and result <= @cap()

  @backlog.memory
}

// The numbers of the marked blocks, in rising order. It doesn't touch the device.
pub fn File.marked_blocks(self) -> List<Size> {
  claim result.is_sorted() and every block: Size { result.has(block) == @backlog.is_marked(block) }

  @backlog.marked_blocks()
}

// The numbers of the kept blocks, in rising order. It doesn't touch the device.
pub fn File.kept_blocks(self) -> List<Size> {
  claim result.size <= @copies.limit
  claim result.is_sorted() and every block: Size { result.has(block) == @copies.has(block) }

  @copies.blocks()
}
