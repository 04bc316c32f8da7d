// A file layer that accepts partial-block writes without first reading the block. It holds them as
// patches until the block's old contents arrive or become unnecessary.

pub module

part file_model, proofs/file

import ./core/asks { Ask, Asks }
import ./core/backlog { Backlog, PatchedBlock, Slot, has_one_entry, is_empty_if_all_done }
import ./core/copies { Copies, short_range }
import ./core/patches { Offset }
import ./device { BlockSize, Device, Ticket }

pub const max_file_size = 1 << 56

pub type QueueDepth = Int where 1 <= it

pub data Options {
  // The most patch memory, in bytes. A patched block counts as 256 bytes, plus 8 for each separate
  // range, plus the bytes in its ranges. `File.set_cap` changes it.
  cap: Size = 16 << 20,

  // Writes start background fetches while patch memory is above this. Until then a block has the
  // chance to be covered, and to need no fetch. While it's none or is above the cap in force, half
  // that cap is used in its place.
  fetch_above: Size? = none,

  // The most background fetches that are in flight at once. Asks may have as many more open, and so
  // may a read.
  queue_depth: QueueDepth = 32,

  // The most blocks that the file keeps copies of. Copies aren't patch memory, and take memory only
  // as they're made.
  keep_limit: Size = 0,
}

// The answer to `File.ask`.
pub type Readiness = ready | too_large | not_yet

// The write would have ended past `max_file_size`.
pub data TooLarge {}

TooLarge is Shown {
  fn text(self) -> LogLine { "a file can't be larger than 2^56 bytes" }
}

// To *settle* a block is to store it with its patches applied, and then to forget them. Patches
// that haven't been settled are lost when a File is dropped, so end with `flush`.
//
// If the device fails, no earlier write is lost, and the call can be repeated. A patched block that
// it fails to fetch or store is *marked*, for as long as that block has patches. Blocks are fetched
// and waited for in order: the fullest first, but with the marked ones after all the others. One
// that fails is passed over for the rest of that call.
//
// A block that's *kept* has a copy of what the device holds for it, which stands in for a fetch.
pub type File<D: Device> {
  // Use this to look at the device or to pass a simulated disk's time. Don't fetch from it or
  // change its contents while the File is in use.
  pub device: D,

  pub readonly size: Size,
  block_size: BlockSize,
  fetch_above: Size,

  // The option that `fetch_above` came from, which is needed again when the cap changes.
  given_fetch_above: Size?,

  queue_depth: QueueDepth,
  backlog: Backlog,
  copies: Copies,
  asks: Asks = Asks.new(),

  // Scratch space for one block.
  buffer: List<u8>,
}
  // Writes would wait for room, with nothing on its way, under a threshold that's out of reach.
  claim @fetch_above <= @backlog.cap
  claim every method {
    @block_size == old @block_size and @copies.limit == old @copies.limit
  }
  claim every method except [set_cap] {
    @backlog.cap == old @backlog.cap and @fetch_above == old @fetch_above
  }
  claim every method { @given_fetch_above == old @given_fetch_above }
  claim every pub method {
    if (old @copies).has_none_in_use() { @copies.has_none_in_use() }
  }

// The part of a read or a write that lies in one block. It's start..end of that block, and begins
// at `at` in the caller's bytes.
type Span { start: Offset, end: Offset, at: Size }

// Where a read gets a span's bytes: from patches and zeros alone, from patches and a copy, by
// settling a patched block that was being fetched already or that the read fetches, or from an
// ask's or the read's own fetch of a block that has no patches.
type Source = memory | kept | background | settling | asked | fetch(Ticket)

// What a block is being settled for: to give a read its bytes, or to make a write that covers it or
// is written through. The rest is background work, even when a write picks up its own block.
type Purpose = background | read | write

// The device may come from a file that was dropped, and still have that file's fetches open.
pub fn File.new(take device: D, options: Options = Options {}) -> File<D> {
  claim if device.is_modeled() {
    result.is_sound() and result.size == device.shape().size and every offset: Size {
      result.byte(offset) == device.stored_byte(
        offset / device.shape().block_size,
        offset % device.shape().block_size,
      )
    }
  }

  claim result.copies.has_none_in_use()
  claim result.backlog.cap == options.cap and result.copies.limit == options.keep_limit
  claim result.given_fetch_above == options.fetch_above and result.has_right_threshold()

  block_size = device.block_size()
  size = device.size()
  File {
    device,
    size,
    block_size,
    fetch_above: threshold(options.fetch_above, options.cap),
    given_fetch_above: options.fetch_above,
    queue_depth: options.queue_depth,
    backlog: Backlog.new(options.cap, options.queue_depth),
    copies: Copies.new(options.keep_limit),
    buffer: List.filled(block_size, u8(0)),
  }
}

fn threshold(given: Size?, cap: Size) -> Size {
  if given is some(size) and size <= cap { size } else { cap / 2 }
}

// The cap that's in force.
pub fn File.cap(self) -> Size { @backlog.cap }

pub fn File.patch_memory(self) -> Size {
  claim result == @backlog.memory and result <= @backlog.cap and result <= @cap()

  @backlog.memory
}

// The numbers of the marked blocks, in rising order. It doesn't touch the device.
pub fn File.marked_blocks(self) -> List<Size> {
  claim result.is_sorted() and every block: Size { result.has(block) == @backlog.is_marked(block) }

  @backlog.marked_blocks()
}

// The numbers of the kept blocks, in rising order. It doesn't touch the device.
pub fn File.kept_blocks(self) -> List<Size> {
  claim result.size <= @copies.limit
  claim result.is_sorted() and every block: Size { result.has(block) == @copies.has(block) }

  @copies.blocks()
}

// Writes `bytes` at `offset`, and grows the file if they end past it. Any gap reads as zeros. It
// waits for a fetch only if there's no room for a patch. It fails only if it's too large, or if a
// fetch or a store that it started fails on one of its own blocks. Then each block has either all
// of its part of the write or none of it.
pub simd fn File.write(edit self, offset: Size, bytes: [u8]) fails D.Failure | TooLarge {
  claim if (old self).is_sound() {
    @is_sound()
      and if succeeds {
        @size == (if bytes.is_empty() { old @size } else { max(old @size, offset + bytes.size) })
          and every at: Size {
            @byte(at) == (bytes.get(at - offset) else (old self).byte(at))
          }
      } else {
        old @size <= @size <= max(old @size, offset + bytes.size) and every block: Size {
          @keeps(old self, block) or @has_write(old self, block, offset, bytes)
        }
      }
  }

  claim (fails TooLarge) == (offset + bytes.size > max_file_size)

  // A bad block never makes a write to other blocks fail.
  claim if (old self).is_sound() and offset + bytes.size <= max_file_size {
    succeeds or @touches_bad_block(offset, bytes.size)
  }

  // A block that it covers is stored, and isn't fetched.
  claim if (old self).is_sound() {
    every block: Size {
      not (old self).is_covered(block, offset, bytes.size)
        or (@device.times_fetched(block) == (old @device).times_fetched(block)
          and (fails or @backlog.entry(block) is none))
    }
  }

  // Of the other blocks, it fetches or settles the fullest first, and marked ones last.
  claim if succeeds {
    @backlog.took_turns(
      old @backlog,
      offset / @block_size,
      (offset + bytes.size - 1) / @block_size + 1,
    )
  }

  // Its background work fills the queue, unless the bound on its retries stops it.
  claim if succeeds and not bytes.is_empty() {
    @has_filled_queue(@fetch_above) or any retried: Blocks {
      retried.numbers.size > @queue_depth
        and @lists_failures(retried.numbers, (old self).is_idle())
        and every block in retried.numbers { (old @backlog).is_marked(block) }
    }
  }

  if bytes.size > max_file_size - offset { fail TooLarge {} }
  @begin_call()
  if bytes.is_empty() { return }

  (block, start) = @locate(offset)
  if start + bytes.size <= @block_size
      and not @asks.has(block)
      and @backlog.try_add_quickly(block, @block_size, start, bytes, @stored_size(block)) {
    @size = max(@size, offset + bytes.size)
  } else {
    @write_blocks(offset, bytes)
  }

  prove if (old self).is_sound() {
    @is_sound() and every other: Size { @has_write(old self, other, offset, bytes) }
  }

  // The write has been made, so a failure now only marks its block. Its patience is limited, or on
  // a full device every write would retry every marked block.
  var failure: D.Failure? = none
  @work_in_background(@fetch_above, @queue_depth, edit failure)

  // What holds block by block holds at each offset.
  proof if (old self).is_sound() { is_written_throughout(self, old self, offset, bytes) }
}

fn File.write_blocks(edit self, offset: Size, bytes: [u8]) {
  proved require not bytes.is_empty()
  claim @backlog.readmits_none(old @backlog)
  claim if (old self).is_sound() {
    @is_sound()
      and if succeeds {
        @size == max(old @size, offset + bytes.size)
          and every block: Size { @has_write(old self, block, offset, bytes) }
      } else {
        old @size <= @size <= max(old @size, offset + bytes.size) and every block: Size {
          @keeps(old self, block) or @has_write(old self, block, offset, bytes)
        }
      }
  }

  claim if (old self).is_sound() {
    every block: Size {
      not (old self).is_covered(block, offset, bytes.size)
        or (@device.times_fetched(block) == (old @device).times_fetched(block)
          and (fails or @backlog.entry(block) is none))
    }
  }

  claim if succeeds {
    @backlog.took_in_order(
      old @backlog,
      offset / @block_size,
      (offset + bytes.size - 1) / @block_size + 1,
    )
  }

  claim if (old self).is_sound() { succeeds or @touches_bad_block(offset, bytes.size) }

  // Covered blocks go first, so that making room for a patch can't fetch one of them.
  first = offset / @block_size
  last = (offset + bytes.size - 1) / @block_size
  is_first_stored = @store_if_covered(first, offset, bytes)
  for block in first + 1..last {
    invariant @backlog.took_in_order(old @backlog, first, last + 1)
    invariant @backlog.readmits_none(old @backlog)
    invariant if (old self).is_sound() {
      @is_sound()
        and old @size <= @size <= max(old @size, offset + bytes.size)
        and (not is_first_stored or @size >= min(offset + bytes.size, (first + 1) * @block_size))
        and @device.starts_no_fetch(old @device)
        and every other: Size {
          if first < other < block or (other == first and is_first_stored) {
            @has_write(old self, other, offset, bytes) and @backlog.entry(other) is none
          } else {
            @keeps(old self, other)
              and identical(@backlog.entry(other), (old @backlog).entry(other))
          }
        }
    }

    _ = @store_if_covered(block, offset, bytes)
  }

  if last > first and not @store_if_covered(last, offset, bytes) { @hold(last, offset, bytes) }
  if not is_first_stored { @hold(first, offset, bytes) }
}

// Fills `into` with the bytes from `offset` on, and returns how many there were. That's fewer than
// `into.size` only at the end of the file. It fetches only blocks that aren't kept and whose
// patches don't have the answer. It then keeps them, unless it spans more blocks than the limit.
// It fails only if one of those fetches does. A patched block that can't be stored is just marked.
pub fn File.read(edit self, offset: Size, edit into: [u8]) -> Size fails D.Failure {
  claim if (old self).is_sound() { @is_same_as(old self) }
  claim if succeeds { result == (old @size - offset).clamp(0, into.size) }
  claim if (old self).is_sound() {
    fails or every i in 0..into.size {
      into[i] == if i < result { (old self).byte(offset + i) } else { (old into)[i] }
    }
  }

  claim if (old self).is_sound() and (old self).can_read_at_once(offset, into.size) {
    succeeds and identical(@device, old @device)
  }

  // However stores fail, what can be fetched can be read.
  claim if (old self).is_sound() { succeeds or @touches_unreadable_block(offset, into.size) }

  count = min(into.size, @size - offset)
  if count <= 0 { return 0 }

  @copies.begin_use(offset / @block_size, (offset + count).ceil_div(@block_size))
  proof outlasts_use(self, old self)
  spec begun = self
  @read_blocks(offset, count, edit into) catch problem {
    spec ended = self
    @copies.end_use()
    proof outlasts_use(self, ended)
    fail problem
  }

  spec ended = self
  @copies.end_use()
  proof outlasts_use(self, ended)
  count
}

fn File.read_blocks(edit self, offset: Size, count: Size, edit into: [u8]) {
  proved require 0 < count <= min(into.size, @size - offset)
  claim if (old self).is_sound() { @is_same_as(old self) }
  claim if (old self).is_sound() {
    fails or every i in 0..into.size {
      into[i] == if i < count { (old self).byte(offset + i) } else { (old into)[i] }
    }
  }

  claim if (old self).is_sound() and (old self).can_read_at_once(offset, count) {
    succeeds and identical(self, old self)
  }

  claim if (old self).is_sound() { succeeds or @touches_unreadable_block(offset, count) }

  // Fetches run ahead of the copying, so that a long read waits for many blocks at once.
  first = offset / @block_size
  end = (offset + count).ceil_div(@block_size)
  var sources = Deque<Source>()
  spec is_at_once = @is_sound() and @can_read_at_once(offset, count)
  for block in first..end {
    invariant sources.size <= end - block
    invariant if is_at_once {
      identical(self, old self)
        and every i, source in sources.items() { @is_at_hand(block + i, source) }
    }

    invariant if (old self).is_sound() {
      @is_same_as(old self) and every i, source in sources.items() {
        @is_ready(
          block + i,
          offset - (block + i) * @block_size,
          offset + count - (block + i) * @block_size,
          source,
        )
      }
    }

    invariant if (old self).is_sound() {
      every i in 0..into.size {
        into[i]
          == if i < count and offset + i < block * @block_size {
            (old self).byte(offset + i)
          } else {
            (old into)[i]
          }
      }
    }

    while sources.size < min(@queue_depth, end - block) {
      invariant sources.size <= end - block
      invariant if is_at_once {
        identical(self, old self)
          and every i, source in sources.items() { @is_at_hand(block + i, source) }
      }

      invariant if (old self).is_sound() {
        @is_same_as(old self) and every i, source in sources.items() {
          @is_ready(
            block + i,
            offset - (block + i) * @block_size,
            offset + count - (block + i) * @block_size,
            source,
          )
        }
      }

      ahead = block + sources.size
      prove if is_at_once { not (old self).lacks(ahead, offset, count) }
      span = @span(ahead, offset, count)
      prove if is_at_once { not @is_missing(ahead, span) }
      sources.push_back(@start_reading(ahead, span))
    }

    source = sources.pop_front() else panic("this block's read has been started")
    prove block * @block_size < offset + count
    @read_block(block, @span(block, offset, count), source, edit into) catch problem {
      prove not is_at_once
      prove if (old self).is_sound() {
        -count < offset - block * @block_size < @block_size and D.may_fail_to_fetch(block)
      }

      for done, unread in sources {
        invariant if (old self).is_sound() {
          @is_same_as(old self)
            and every i in done..sources.size { @can_abandon(block + 1 + i, sources.items()[i]) }
        }

        @abandon_reading(block + 1 + done, unread)
      }

      fail problem
    }
  }
}

// Picks up the fetches that have arrived, and says whether `count` bytes at `offset` could be read
// with no fetch. If not, it starts the missing fetches, as far as the queue's depth allows, unless
// the range spans more blocks than the limit. It ignores what lies past the file's end, and never
// waits or fails. So a block that can't be fetched is never ready: read it to learn why.
pub fn File.ask(edit self, offset: Size, count: Size) -> Readiness {
  claim if (old self).is_sound() { @is_same_as(old self) }
  claim if (old self).is_sound() { (result == :ready) == @can_read_at_once(offset, count) }

  size = (@size - offset).clamp(0, count)
  first = offset / @block_size
  end = if size == 0 { first } else { (offset + size).ceil_div(@block_size) }

  @pick_up_arrived(first, end)
  missing = @first_missing(first, end, offset, size) else return :ready
  if end - first > @copies.limit { return :too_large }
  @ask_for(missing, end, offset, size)
  :not_yet
}

// Picks up what has arrived, for an ask of first..end. A failure only marks its block.
fn File.pick_up_arrived(edit self, first: Size, end: Size) {
  claim if (old self).is_sound() { @is_same_as(old self) }

  @begin_call()
  spec readmitted = self
  @copies.begin_use(first, end)
  proof outlasts_use(self, readmitted)
  prove if (old self).is_sound() { @is_same_as(old self) }

  var failure: D.Failure? = none
  if @arrived_slot() is some(slot) { @settle_arrived(slot, edit failure) }
  prove if (old self).is_sound() { @is_same_as(old self) }
  spec ended = self
  @copies.end_use()
  proof outlasts_use(self, ended)
}

// The lowest of first..end that a read of `count` bytes at `offset` would need a fetch for.
fn File.first_missing(edit self, first: Size, end: Size, offset: Size, count: Size) -> Size? {
  claim @only_finds(old self)
  claim result is not some(block) or (first <= block < end and not @copies.has(block))
  claim if (old self).is_sound() { result is not some(block) or block * @block_size < @size }
  claim if (old self).is_sound() {
    (result is not some(block) or @lacks(block, offset, count))
      and every block in first..(result else end) { not @lacks(block, offset, count) }
  }

  // Nothing past the device's end is fetched, however far the file goes on.
  stop = min(end, @device.size().ceil_div(@block_size))
  var block = first
  while block < stop {
    invariant @only_finds(old self) and first <= block
    invariant if (old self).is_sound() {
      every other in first..block { not @lacks(other, offset, count) }
    }

    if @is_missing(block, @span(block, offset, count)) { return block }
    block = if stop - block > short_range { @skip_found(block + 1, stop) } else { block + 1 }
  }

  none
}

// Skips the blocks from `first` on that are kept or have patches and no old bytes, as far as `end`
// at least. A long run of them is noted, so that a repeated ask needn't go through it again.
fn File.skip_found(edit self, first: Size, end: Size) -> Size {
  claim @only_finds(old self) and result >= first
  claim if (old self).is_sound() {
    every block in first..result { @needs_no_fetch(block) }
  }

  var block = @copies.found.skip(first)
  while block < end and (@copies.has(block) or @backlog.get(block)?.kept == 0) {
    invariant first <= block
    invariant if @is_sound() {
      every other in first..block { @needs_no_fetch(other) }
    }

    block = @copies.found.skip(block + 1)
  }

  if block - first > short_range { @copies.found.add(first, block) }
  block
}

// Asks for the blocks among first..end that a read of `count` bytes at `offset` would need a fetch
// for. Those that the background is fetching need no room in the queue.
fn File.ask_for(edit self, first: Size, end: Size, offset: Size, count: Size) {
  proved require @copies.limit > 0
  claim if (old self).is_sound() { @only_asks(old self) }

  for block in @backlog.fetching_in(first, end) {
    invariant if (old self).is_sound() { @only_asks(old self) }

    if @backlog.get(block) is some(patched)
        and not @asks.has(block)
        and @is_missing(block, @span(block, offset, count)) {
      ask = Ask { ticket: patched.ticket, kept: patched.kept, is_own: false, is_patched: true }
      @asks.add(block, ask)
    }
  }

  var from = first
  while @asks.own_count < @queue_depth {
    invariant if (old self).is_sound() { @only_asks(old self) }

    block = @first_missing(from, end, offset, count) else break
    if not @asks.has(block) { @start_asking(block) }
    from = block + 1
  }
}

// Starts an ask's fetch of a block, unless it has one open or has just failed.
fn File.start_asking(edit self, block: Size) {
  proved require @copies.limit > 0 and not @copies.has(block) and not @asks.has(block)
  claim if (old self).is_sound() and block * @block_size < old @size { @only_asks(old self) }

  slot = @backlog.find(block) else {
    kept = @stored_size(block)
    ticket = @fetch(block)
    @asks.add(block, Ask { ticket, kept, is_own: true, is_patched: false })
    proof if (old self).is_sound() and block * @block_size < old @size {
      prove @device.changes_only(old @device, block)
      prove @is_sound_at(block)
      stays_same(self, old self, block)
    }

    return
  }

  if not @backlog.blocks[slot].is_waiting() { return }
  @start_fetch(slot)
  PatchedBlock { ticket, kept, .. } = @backlog.blocks[slot]
  spec started = self
  prove not @is_sound() or @is_sound_at(block)
  @asks.add(block, Ask { ticket, kept, is_own: true, is_patched: true })
  proof if (old self).is_sound() {
    prove @device.changes_only(started.device, block)
    prove @is_sound_at(block)
    stays_same(self, started, block)
  }
}

// Cuts the file short, or extends it with zeros. It never fetches a block or waits for one.
pub fn File.resize(edit self, size: Size) fails D.Failure {
  claim if (old self).is_sound() {
    if fails {
      @is_same_as(old self)
    } else {
      @is_sound() and @size == size and every at: Size {
        @byte(at) == if at < min(size, old @size) { (old self).byte(at) } else { 0 }
      }
    }
  }

  claim if (old self).is_sound() { @device.starts_no_fetch(old @device) }

  // The device is cut at once, so that it never holds bytes which growth could bring back. It only
  // grows when a block is stored or the file is flushed, so that the new blocks need no fetch.
  if size < @device.size() { @device.resize(size) }
  if size < @size {
    spec device = @device
    cut = @backlog.blocks_in(size / @block_size, @size.ceil_div(@block_size))
    for done, block in cut {
      invariant if (old self).is_sound() {
        @device.keeps_bytes(device)
          and @device.starts_no_fetch(device)
          and every other: Size { @is_cut(old self, other, size, cut[..done].has(other)) }
      }

      invariant if (old self).is_sound() {
        every other: Size { @has_open_ask(other, size) }
      }

      invariant every other in 0..size / @block_size {
        identical(@backlog.entry(other), (old @backlog).entry(other))
      }

      unneeded = @backlog.truncate(block, max(size - block * @block_size, 0))
      if unneeded is some(ticket) and not @asks.has(block) { @device.cancel_fetch(ticket) }
    }

    prove if (old self).is_sound() {
      every block: Size { @is_cut(old self, block, size, true) }
    }

    prove if (old self).is_sound() {
      every block: Size { @can_cut_ask(block, size) }
    } by {
      prove every block: Size { @can_cut_ask(block, size) } by {
        prove (old self).is_sound_at(block)
      }
    }

    spec without_patches = self
    @cut_asks(size)
    spec without_asks = self
    @cut_copies(size)
    @size = size
    proof if (old self).is_sound() {
      prove every block: Size { @is_sound_at(block) } by {
        prove (old self).is_sound_at(block)
        prove without_patches.is_cut(old self, block, size, true)
        prove without_asks.has_cut_ask(without_patches, block, size, true)
        prove every at in 0..@block_size {
          @device.stored_byte(block, at)
            == if block * @block_size + at < size {
              (old @device).stored_byte(block, at)
            } else {
              0
            }
        }

        prove @has_sound_patches(block)
        prove @has_sound_copy(block)
        prove @has_sound_ask(block)
      }

      prove every at: Size {
        @byte(at) == if at < size { (old self).byte(at) } else { 0 }
      } by {
        prove without_patches.is_cut(old self, at / @block_size, size, true)
        prove @device.stored_byte(at / @block_size, at % @block_size)
          == if at < size {
            (old @device).stored_byte(at / @block_size, at % @block_size)
          } else {
            0
          }
      }
    }

    return
  }

  @size = size
}

// Cancels the asks' fetches of the blocks that a truncation cuts off wholly, and notes how much is
// left of the block that it cuts through. The patches have been cut already.
fn File.cut_asks(edit self, size: Size) {
  spec can_cut = (old @device).is_modeled()
    and every block: Size { (old self).can_cut_ask(block, size) }

  proved require size < @size
  claim identical(self, File { ..old self, device: @device, asks: @asks })
  claim if can_cut {
    @device.keeps_bytes(old @device)
      and @device.starts_no_fetch(old @device)
      and every block: Size { @has_cut_ask(old self, block, size, true) }
  }

  cut = @asks.blocks_in(size / @block_size, @size.ceil_div(@block_size))
  for done, block in cut {
    invariant if can_cut {
      @device.keeps_bytes(old @device)
        and @device.starts_no_fetch(old @device)
        and every other: Size { @has_cut_ask(old self, other, size, cut[..done].has(other)) }
    }

    ask = @asks.remove(block) else panic("the block has been asked for")
    left = max(size - block * @block_size, 0)
    if left == 0 {
      @device.cancel_fetch(ask.ticket)
    } else {
      is_patched = @backlog.find(block) is not none
      @asks.add(block, Ask { ..ask, kept: min(ask.kept, left), is_patched })
    }
  }
}

fn File.cut_copies(edit self, size: Size) {
  proved require size < @size
  claim identical(self, File { ..old self, copies: @copies })
  claim every block: Size {
    block * @block_size >= @size or @has_cut_copy(old self, block, size)
  }

  claim every block: Size { (old @copies).has(block) or not @copies.has(block) }
  claim every block: Size {
    @copies.stays_found(old @copies, block)
      and not (@copies.found.has(block) and block >= size / @block_size)
  }

  @copies.found.remove(size / @block_size, max_file_size)
  cut = @copies.blocks_in(size / @block_size, @size.ceil_div(@block_size))
  for done, block in cut {
    invariant every other: Size {
      @copies.stays_found(old @copies, other)
        and not (@copies.found.has(other) and other >= size / @block_size)
    }

    invariant every other: Size {
      if cut[..done].has(other) {
        @has_cut_copy(old self, other, size)
      } else {
        @copies.agrees_on(old @copies, other)
      }
    }

    @copies.truncate(block, max(size - block * @block_size, 0))
  }
}

// Settles the blocks whose old contents have arrived, and starts fetches for the next of the rest,
// however little patch memory is in use. It never waits for a fetch, so call it when you're idle.
// If the device fails, it does the rest of its work, and then passes on the first failure.
pub simd fn File.poll(edit self) fails D.Failure {
  claim if (old self).is_sound() { @is_same_as(old self) }

  // It takes the blocks in order, until the queue is full or no block is waiting.
  claim @backlog.took_turns(old @backlog, 0, 0)
  claim @background_count() >= @queue_depth or every block: Size { @backlog.waiting(block) == 0 }
  claim fails or @backlog.passes_over_none()

  var failure: D.Failure? = none
  @begin_call()
  @work_in_background(0, none, edit failure)
  if take failure is some(problem) { fail problem }
}

// Settles every block, so that the device holds exactly the file. If the device fails, it still
// tries each block once and gives the device the file's size, and then passes on the first failure.
pub fn File.flush(edit self) fails D.Failure {
  claim if (old self).is_sound() { @is_same_as(old self) }
  claim if (old self).is_sound() {
    fails
      or (@backlog.memory == 0 and @device.shape().size == @size and every at: Size {
        @device.stored_byte(at / @block_size, at % @block_size) == (old self).byte(at)
      })
  }

  // Even if it fails, the blocks that it didn't store are the marked ones, and they're all bad.
  claim every block: Size {
    (@backlog.entry(block) is not none) == @backlog.is_marked(block)
  }

  claim if (old self).is_sound() {
    every block: Size { not @backlog.is_marked(block) or D.may_fail(block) }
  }

  claim if (old self).is_sound() {
    every at: Size {
      @backlog.is_marked(at / @block_size)
        or @device.stored_byte(at / @block_size, at % @block_size) == (old self).byte(at)
    }
  }

  var failure: D.Failure? = none
  @settle_down_to(0, edit failure)
  proof if failure is none { is_empty_if_all_done(@backlog) }
  if @device.size() < @size {
    @device.resize(@size) catch problem { fail failure else problem }
  }

  if take failure is some(problem) { fail problem }
}

// Changes the cap. If patch memory is above the new one, it first settles blocks as a flush does,
// until it's within it, and leaves any other fetches to the background. If the device fails, it
// goes on with the other blocks, sets the cap, and then passes on the first failure. But if the
// blocks that failed hold more than the new cap, the old one stays, since their patches have to.
pub fn File.set_cap(edit self, cap: Size) fails D.Failure {
  claim if (old self).is_sound() { @is_same_as(old self) }

  // A cap that patch memory is already within is just set.
  claim if old @backlog.memory <= cap {
    succeeds and identical(@device, old @device) and @backlog.memory == old @backlog.memory
  }

  claim if @backlog.memory <= cap {
    @cap() == cap and @has_right_threshold()
  } else {
    fails and @cap() == (old self).cap() and @fetch_above == old @fetch_above
  }

  // Nothing but bad blocks can keep the cap from being set.
  claim @backlog.memory <= cap or every block: Size {
    @backlog.entry(block) is none
      or (@backlog.is_marked(block) and (not (old self).is_sound() or D.may_fail(block)))
  }

  var failure: D.Failure? = none
  if @backlog.memory > cap { @settle_down_to(cap, edit failure) }
  proof if failure is none and @backlog.memory > cap { is_empty_if_all_done(@backlog) }
  if @backlog.memory <= cap {
    @backlog.set_cap(cap)
    @fetch_above = threshold(@given_fetch_above, cap)
  }

  if take failure is some(problem) { fail problem }
}

// Begins a call, and settles blocks until memory is down to `target`, or all that are left have
// failed in it.
fn File.settle_down_to(edit self, target: Size, edit failure: D.Failure?) {
  claim if (old self).is_sound() { @is_same_as(old self) }
  claim @reports(failure)
  claim @backlog.memory <= target
    or every patched in @backlog.blocks { patched.standing == :passed_over }

  @begin_call()
  loop {
    invariant if (old self).is_sound() { @is_same_as(old self) }
    invariant @reports(failure)

    @work_in_background(target, none, edit failure)
    if @backlog.memory <= target { break }
    @settle(@backlog.next() else break, edit failure)
  }
}

// Gives the blocks that failed in earlier calls their turn again.
inline fn File.begin_call(edit self) {
  claim identical(self, File { ..old self, backlog: @backlog }) and @backlog.readmits(old @backlog)
  claim @backlog.passes_over_none()
  claim every block: Size { @backlog.waiting(block) == (old @backlog).turn(block) }
  claim every block: Size {
    every at: Int { @backlog.byte(block, at) == (old @backlog).byte(block, at) }
  }

  claim if (old self).is_sound() { @only_settles(old self) }

  @backlog.readmit()
}

fn File.start_reading(edit self, block: Size, span: Span) -> Source {
  proved require span.end <= @block_size
  claim if (old self).is_sound() {
    @is_same_as(old self)
      and @changes_only(old self, block)
      and @is_ready(block, span.start, span.end, result)
  }

  claim if not (old self).is_missing(block, span) {
    identical(self, old self) and @is_at_hand(block, result)
  }

  if not @needs_old(block, span.start, span.end) { return :memory }
  if @copies.has(block) { return :kept }
  slot = @backlog.find(block) else {
    if @asks.has(block) { return :asked }
    ticket = @fetch(block)
    proof if (old self).is_sound() {
      prove @device.changes_only(old @device, block)
      prove @is_sound_at(block)
      stays_same(self, old self, block)
    }

    return :fetch(ticket)
  }

  if @backlog.blocks[slot].is_fetching { return :background }
  prove not @is_sound() or @is_sound_at(block)
  @start_fetch(slot)
  :settling
}

// Cancels the fetch that `start_reading` started for a block, if it started one.
fn File.abandon_reading(edit self, block: Size, source: Source) {
  claim if (old self).is_sound() and (old self).can_abandon(block, source) {
    @is_same_as(old self) and @changes_only(old self, block)
  }

  prove not @is_sound() or @is_sound_at(block)
  match source {
    :memory | :kept | :background | :asked => {}
    :settling => {
      slot = @backlog.find(block) else panic("nothing else settles a block during a read")
      @device.cancel_fetch(@backlog.take_fetch(slot) else panic("the read's fetch is still open"))
    }
    :fetch(ticket) => @device.cancel_fetch(ticket)
  }

  proof if (old self).is_sound() and (old self).can_abandon(block, source) {
    prove @device.changes_only(old @device, block)
    prove @is_sound_at(block)
    stays_same(self, old self, block)
  }
}

// In a read that spans more than the limit, an asked-for block may have pushed out a copy since it
// was chosen as a source. Then that block's read starts again.
fn File.read_block(edit self, block: Size, span: Span, source: Source, edit into: [u8]) {
  proved require span.end <= @block_size
  claim if (old self).is_sound()
      and block * @block_size < old @size
      and (old self).is_ready(block, span.start, span.end, source) {
    @is_same_as(old self)
      and @changes_only(old self, block)
      and (succeeds or D.may_fail_to_fetch(block))
      and (fails or every i in 0..into.size {
        into[i]
          == if span.at <= i < span.at + span.end - span.start {
            (old self).byte_in(block, span.start + i - span.at)
          } else {
            (old into)[i]
          }
      })
  }

  claim if (old self).is_at_hand(block, source) { succeeds and identical(self, old self) }

  if source is not :kept or @copies.has(block) {
    return @finish_reading(block, span, source, edit into)
  }

  restarted = @start_reading(block, span)
  spec middle = self
  @finish_reading(block, span, restarted, edit into) catch problem {
    proof if (old self).is_sound() and block * @block_size < old @size {
      changes_add_up(self, middle, old self, block)
    }

    fail problem
  }

  proof if (old self).is_sound() and block * @block_size < old @size {
    changes_add_up(self, middle, old self, block)
  }
}

fn File.finish_reading(edit self, block: Size, span: Span, source: Source, edit into: [u8]) {
  proved require span.end <= @block_size
  claim if (old self).is_sound()
      and block * @block_size < old @size
      and (old self).is_ready(block, span.start, span.end, source) {
    @is_same_as(old self)
      and @changes_only(old self, block)
      and (succeeds or D.may_fail_to_fetch(block))
      and (fails or every i in 0..into.size {
        into[i]
          == if span.at <= i < span.at + span.end - span.start {
            (old self).byte_in(block, span.start + i - span.at)
          } else {
            (old into)[i]
          }
      })
  }

  claim if (old self).is_at_hand(block, source) { succeeds and identical(self, old self) }

  Span { start, end, at } = span
  prove not @is_sound() or @is_sound_at(block)
  edit window = into[at..at + end - start]
  match source {
    :memory => {
      window.fill(0)
      if @backlog.get(block) is some(patched) { patched.patches.paint(start, edit window) }
    }
    :kept => {
      contents = @copies.get(block) else panic("the block is still kept")
      window.copy_from(contents[start..end])
      if @backlog.get(block) is some(patched) { patched.patches.paint(start, edit window) }
    }
    :background | :settling => {
      slot = @backlog.find(block) else panic("nothing else settles a block during a read")
      @settle_and_copy(slot, :read, start, edit window)
    }
    :asked => {
      @pick_up(block)
      window.copy_from(@buffer[start..end])
    }
    :fetch(ticket) if @copies.is_in_use(block) => {
      @keep_fetched(block, ticket, @block_size)
      window.copy_from(@buffer[start..end])
    }
    :fetch(ticket) => {
      spec is_ready = @is_sound() and @is_ready(block, start, end, source)
      @device.finish_and_copy(ticket, edit @buffer, start, edit window) catch problem {
        proof if is_ready {
          prove @device.changes_only(old @device, block)
          prove @is_sound_at(block)
          stays_same(self, old self, block)
        }

        fail problem
      }

      proof if is_ready {
        prove @device.changes_only(old @device, block)
        prove @is_sound_at(block)
        stays_same(self, old self, block)
      }
    }
  }
}

// Finishes the fetch of an asked-for block that has no patches.
fn File.pick_up(edit self, block: Size) {
  claim identical(@backlog, old @backlog) and @size == old @size
  claim if (old self).is_sound() and (old @backlog).entry(block) is none {
    @only_settles(old self)
      and @changes_only(old self, block)
      and (succeeds or D.may_fail_to_fetch(block))
      and (fails or every at in 0..@block_size { @buffer[at] == @byte_in(block, at) })
  }

  ask = @asks.remove(block) else panic("the block has been asked for")
  @keep_fetched(block, ask.ticket, ask.kept)
}

// Finishes a fetch of a block that has no patches, of which `kept` bytes still count. It leaves the
// block in the buffer, and keeps it.
fn File.keep_fetched(edit self, block: Size, ticket: Ticket, kept: Offset) {
  claim identical(@backlog, old @backlog) and @size == old @size
  claim if (old self).can_keep(block, ticket, kept) {
    @only_settles(old self)
      and @changes_only(old self, block)
      and (succeeds or D.may_fail_to_fetch(block))
      and (fails or every at in 0..@block_size { @buffer[at] == @byte_in(block, at) })
  }

  @device.finish_fetch(ticket, edit @buffer) catch problem {
    proof if (old self).can_keep(block, ticket, kept) {
      prove @device.changes_only(old @device, block)
      prove @is_sound_at(block)
      stays_same(self, old self, block)
    }

    fail problem
  }

  @buffer[kept..].fill(0)
  @copies.set(block, @buffer)
  proof if (old self).can_keep(block, ticket, kept) {
    prove @device.changes_only(old @device, block)
    prove @is_sound_at(block)
    stays_sound(self, old self, block)
  }
}

// Stores a write's part of one block, if that and the block's patches leave none of it uncovered.
fn File.store_if_covered(edit self, block: Size, offset: Size, bytes: [u8]) -> Bool {
  proved require not bytes.is_empty() and -bytes.size < offset - block * @block_size < @block_size
  claim if succeeds { result == (old self).is_covered(block, offset, bytes.size) }
  claim if (old self).is_sound() {
    @changes_only(old self, block)
      and @device.starts_no_fetch(old @device)
      and if succeeds and result {
        @has_write(old self, block, offset, bytes)
          and @backlog.entry(block) is none
          and @size == max(old @size, min(offset + bytes.size, (block + 1) * @block_size))
      } else {
        @keeps(old self, block) and @size == old @size
      }
  }

  claim if (old self).is_sound() { succeeds or D.may_fail(block) }
  claim if succeeds and not result { identical(self, old self) }
  claim @backlog.readmits_none(old @backlog)
  claim @backlog.differs_only_in(old @backlog, block)

  Span { start, end, at } = @span(block, offset, bytes.size)
  if not @would_cover(block, @block_size, start, end) { return false }
  @settle_with(block, :write, start, bytes[at..at + end - start])
  true
}

// Keeps a write's part of one block as a patch, after making room for it. It's written through if
// it could never fit, or if the block that it waits for is its own or fails.
fn File.hold(edit self, block: Size, offset: Size, bytes: [u8]) {
  proved require not bytes.is_empty() and -bytes.size < offset - block * @block_size < @block_size
  claim if (old self).is_sound() {
    @is_sound()
      and (every other: Size {
        other == block or (@keeps(old self, other) and @leaves_alone(old self, other))
      })
      and if succeeds {
        @has_write(old self, block, offset, bytes)
          and @size == max(old @size, min(offset + bytes.size, (block + 1) * @block_size))
      } else {
        @keeps(old self, block) and @size == old @size
      }
  }

  claim if (old self).is_sound() { succeeds or D.may_fail(block) }
  claim if succeeds { @backlog.took_in_order(old @backlog, block, block + 1) }
  claim @backlog.readmits_none(old @backlog)

  Span { start, end, at } = @span(block, offset, bytes.size)
  piece = bytes[at..at + end - start]
  while @backlog.could_hold(piece.size) {
    invariant @backlog.took_in_order(old @backlog, block, block + 1)
    invariant @backlog.readmits_none(old @backlog)
    invariant if (old self).is_sound() { @only_settles(old self) }

    if @try_hold(block, start, piece) { return }

    // A block that has arrived is background work, so if it fails, there may still be room.
    var failure: D.Failure? = none
    if @arrived_slot() is some(slot) {
      if @backlog.blocks[slot].block != block {
        @store_patched(slot, edit failure)
        continue
      }

      return @settle_with(block, :background, start, piece) catch _ { continue }
    }

    victim = @backlog.next() else break
    if @backlog.blocks[victim].block == block { break }
    @settle(victim, edit failure)
    if failure is not none { break }
  }

  @settle_with(block, :write, start, piece)
}

// Keeps a piece as a patch, if there's room.
inline fn File.try_hold(edit self, block: Size, start: Offset, piece: [u8]) -> Bool {
  proved require not piece.is_empty() and start + piece.size <= @block_size
  claim @backlog.readmits_none(old @backlog)
  claim @backlog.differs_only_in(old @backlog, block)
  claim @size
    == if result { max(old @size, block * @block_size + start + piece.size) } else { old @size }
  claim if (old self).is_sound() {
    @changes_only(old self, block)
      and if result {
        @has_write(old self, block, block * @block_size + start, piece)
      } else {
        @only_settles(old self)
      }
  }

  ask = @asks.get(block)
  is_held = @backlog.try_add(block, ask?.kept else @stored_size(block), start, piece)
  if is_held { @size = max(@size, block * @block_size + start + piece.size) }
  if is_held and ask is some(shared) and not shared.is_patched { @share_fetch(block) }
  is_held
}

// Lets an ask's fetch serve to settle its block, which has just been given its first patch.
fn File.share_fetch(edit self, block: Size) {
  claim identical(self, File { ..old self, backlog: @backlog, asks: @asks })
  claim @backlog.differs_only_in(old @backlog, block) and @asks.differs_only_in(old @asks, block)
  claim (old @asks).get(block) is some(ask)
    and @asks.get(block) == Ask { ..ask, is_patched: true }
    and (old @backlog).entry(block) is some(was)
    and identical(@backlog.entry(block), PatchedBlock {
      ..was,
      is_fetching: true,
      ticket: ask.ticket,
    })

  ask = @asks.remove(block) else panic("the block has been asked for")
  @backlog.set_fetch(@backlog.find(block) else panic("the block has a patch"), ask.ticket)
  @asks.add(block, Ask { ..ask, is_patched: true })
}

// Settles what has arrived, and then moves the next blocks along while memory is above `target`.
// It gives up on the marked ones once more than `patience` of those have failed to be stored.
inline fn File.work_in_background(
  edit self,
  target: Size,
  patience: Int?,
  edit failure: D.Failure?,
) {
  claim if (old self).is_sound() { @only_settles(old self) }
  claim if (old self).reports(old failure) { @reports(failure) }
  claim @backlog.took_in_order(old @backlog, 0, 0)
  claim @has_filled_queue(target)
    or (patience is some(most) and @has_given_up(old @backlog, most, (old self).is_idle()))

  if @arrived_slot() is some(slot) { @settle_arrived(slot, edit failure) }
  if @should_fetch(target) { @start_fetches(target, patience, edit failure) }
}

fn File.should_fetch(self, target: Size) -> Bool {
  @backlog.memory > target and @background_count() < @queue_depth
}

// How many fetches are open, apart from those that asks started.
fn File.background_count(self) -> Int {
  @backlog.fetch_count() + @asks.unpatched_count - @asks.own_count
}

// Settles the blocks that have arrived, of which `first` is one.
simd fn File.settle_arrived(edit self, first: Slot, edit failure: D.Failure?) {
  proved require first < @backlog.blocks.size and @backlog.blocks[first].is_fetching
  claim if (old self).is_sound() { @only_settles(old self) }
  claim if (old self).reports(old failure) { @reports(failure) }
  claim every block: Size { @backlog.waiting(block) == (old @backlog).waiting(block) }
  claim @backlog.readmits_none(old @backlog)

  var slot = first
  loop {
    invariant slot < @backlog.blocks.size and @backlog.blocks[slot].is_fetching
    invariant if (old self).is_sound() { @only_settles(old self) }
    invariant if (old self).reports(old failure) { @reports(failure) }
    invariant every block: Size { @backlog.waiting(block) == (old @backlog).waiting(block) }
    invariant @backlog.readmits_none(old @backlog)

    @store_patched(slot, edit failure)
    slot = @arrived_slot() else break
  }
}

simd fn File.start_fetches(edit self, target: Size, patience: Int?, edit failure: D.Failure?) {
  claim if (old self).is_sound() { @only_settles(old self) }
  claim if (old self).reports(old failure) { @reports(failure) }
  claim @backlog.took_in_order(old @backlog, 0, 0)
  claim @has_filled_queue(target)
    or (patience is some(most) and @has_given_up(old @backlog, most, (old self).is_idle()))

  var failed_retries = 0
  spec var retried = Blocks { numbers: [] }
  while @should_fetch(target) {
    invariant retried.numbers.size == failed_retries
      and @lists_failures(retried.numbers, (old self).is_idle())
    invariant every block in retried.numbers { (old @backlog).entry(block)?.standing == :marked }
    invariant @backlog.readmits_none(old @backlog)
    invariant @backlog.took_in_order(old @backlog, 0, 0)
    invariant if (old self).reports(old failure) { @reports(failure) }
    invariant if (old self).is_sound() { @only_settles(old self) }

    slot = @backlog.next_unfetched() else break
    if @needs_fetch(slot) {
      @start_fetch(slot)
      continue
    }

    PatchedBlock { block, standing, .. } = @backlog.blocks[slot]
    proof has_one_entry(@backlog, slot)
    prove not @is_sound() or @is_sound_at(block)
    prove @has_old_bytes(block)
    @settle(slot, edit failure)
    prove @backlog.took_in_order(old @backlog, 0, 0)
    prove if (old self).is_sound() { @only_settles(old self) }
    prove @lists_failures(retried.numbers, (old self).is_idle())
    if standing == :marked and @backlog.find(block) is not none {
      failed_retries += 1
      spec retried = Blocks { numbers: retried.numbers + [block] }
      if patience is some(most) and failed_retries > most {
        proof gives_up(self, old @backlog, retried, most, (old self).is_idle())
        break
      }
    }
  }
}

inline fn File.start_fetch(edit self, slot: Slot) {
  proved require slot < @backlog.blocks.size and not @copies.has(@backlog.blocks[slot].block)
  claim @backlog.differs_only_in(old @backlog, old @backlog.blocks[slot].block)
    and @backlog.waiting(old @backlog.blocks[slot].block) == 0
  claim if (old @backlog).passes_over_none() { @backlog.passes_over_none() }
  claim if (old self).is_sound() { @only_asks(old self) }
  claim if (old self).is_sound() {
    @only_settles(old self) and @changes_only(old self, old @backlog.blocks[slot].block)
  }

  patched = @backlog.blocks[slot]
  proof has_one_entry(@backlog, slot)
  prove not @is_sound() or @is_sound_at(patched.block)
  patched.patches.visit_starts(start => {
    invariant if (old @device).is_modeled() { @device.is_as_before(old @device, none) }

    @device.will_patch(patched.block, start)
  })

  spec hinted = @device
  @backlog.set_fetch(slot, @fetch(patched.block))
  proof if (old self).is_sound() {
    // The hints changed nothing, so only the fetch did.
    prove hinted.changes_only(old @device, old @backlog.blocks[slot].block)
    prove @device.changes_only(hinted, old @backlog.blocks[slot].block)
    prove @device.changes_only(old @device, old @backlog.blocks[slot].block)
    prove @is_sound_at(old @backlog.blocks[slot].block)
    stays_sound(self, old self, old @backlog.blocks[slot].block)
    is_settling(self, old self, old @backlog.blocks[slot].block)
  }
}

// A patched block whose old contents have arrived, if there is one. Asked-for blocks with no
// patches are picked up on the way.
inline fn File.arrived_slot(edit self) -> Slot? {
  claim if (old self).is_sound() { @only_settles(old self) }
  claim result is not some(slot)
    or (slot < @backlog.blocks.size and @backlog.blocks[slot].is_fetching)
  claim identical(@backlog, old @backlog)

  if @backlog.fetch_count() == 0 and @asks.is_empty() { return none }
  ticket = try @device.arrived_fetch()
  @backlog.fetched_slot(ticket) else @skip_unpatched(ticket)
}

// Closes the fetches that have arrived for no patched block, of which `first` is one, until it
// finds a patched block that has arrived. If one isn't an ask's, it was left open on the device
// before this file had it.
fn File.skip_unpatched(edit self, first: Ticket) -> Slot? {
  proved require every patched in @backlog.blocks { patched.fetch() != first }
  claim if (old self).is_sound() and (old @device).fetched_block(first) is not none {
    @only_settles(old self)
  }

  claim result is not some(slot)
    or (slot < @backlog.blocks.size and @backlog.blocks[slot].is_fetching)
  claim identical(@backlog, old @backlog)

  var ticket = first
  loop {
    invariant every patched in @backlog.blocks { patched.fetch() != ticket }
    invariant if (old self).is_sound() and (old @device).fetched_block(first) is not none {
      @only_settles(old self) and @device.fetched_block(ticket) is not none
    }

    @close_unpatched(ticket)
    next = try @device.arrived_fetch()
    if next == ticket { panic("the device reported a fetch that was closed") }
    if @backlog.fetched_slot(next) is some(slot) { return slot }
    ticket = next
  }
}

// If an ask's fetch has failed, a later ask tries again.
fn File.close_unpatched(edit self, ticket: Ticket) {
  proved require every patched in @backlog.blocks { patched.fetch() != ticket }
  claim identical(@backlog, old @backlog)
  claim if (old self).is_sound() and (old @device).fetched_block(ticket) is not none {
    @only_settles(old self)
  }

  block = @asks.fetched_block(ticket) else {
    @device.cancel_fetch(ticket)
    proof if (old self).is_sound() and (old @device).fetched_block(ticket) is not none {
      prove every other: Size { @is_sound_at(other) } by { prove (old self).is_sound_at(other) }
    }

    return
  }

  prove not @is_sound() or @is_sound_at(block)
  @pick_up(block) catch _ {}
}

// Settles a block that may not have arrived. Only the next in order is ever waited for.
fn File.settle(edit self, slot: Slot, edit failure: D.Failure?) {
  proved require slot < @backlog.blocks.size
  proved require @backlog.is_next(slot) or not @needs_fetch(slot)
  claim if (old self).is_sound() { @only_settles(old self) }
  claim @backlog.differs_only_in(old @backlog, old @backlog.blocks[slot].block)
  claim @backlog.is_done_with(old @backlog.blocks[slot].block)
  claim @keeps_no_more(old self, old @backlog.blocks[slot].block)
  claim if (old self).reports(old failure) { @reports(failure) }

  @store_patched(slot, edit failure)
}

// Settles a block whose new contents nobody has to see. If the device fails, the block is marked,
// and the failure is left in `failure` unless that already has one.
inline fn File.store_patched(edit self, slot: Slot, edit failure: D.Failure?) {
  proved require slot < @backlog.blocks.size
  claim if (old self).is_sound() { @only_settles(old self) }
  claim @backlog.differs_only_in(old @backlog, old @backlog.blocks[slot].block)
  claim @backlog.is_done_with(old @backlog.blocks[slot].block)
  claim @keeps_no_more(old self, old @backlog.blocks[slot].block)
  claim if (old self).reports(old failure) { @reports(failure) }

  var nothing = [u8(0); 0]
  @settle_and_copy(slot, :background, 0, edit nothing) catch problem {
    if failure is none { failure = problem }
  }
}

// Settles a patched block, and fills `window` with its new bytes from `start` on.
inline fn File.settle_and_copy(
  edit self,
  slot: Slot,
  purpose: Purpose,
  start: Offset,
  edit window: [u8],
) {
  proved require slot < @backlog.blocks.size
  claim if (old self).is_sound() {
    @only_settles(old self)
      and @changes_only(old self, old @backlog.blocks[slot].block)
      and (fails or every i in 0..window.size {
        window[i] == (old self).byte_in(old @backlog.blocks[slot].block, start + i)
      })
  }

  claim @backlog.differs_only_in(old @backlog, old @backlog.blocks[slot].block)
  claim if succeeds and purpose != :read { @backlog.entry(old @backlog.blocks[slot].block) is none }
  claim @backlog.is_done_with(old @backlog.blocks[slot].block)
  claim @keeps_no_more(old self, old @backlog.blocks[slot].block)
  claim if (old self).is_sound() and purpose == :read {
    succeeds or D.may_fail_to_fetch(old @backlog.blocks[slot].block)
  }

  patched = @backlog.blocks[slot]
  block = patched.block
  proof has_one_entry(@backlog, slot)
  prove not @is_sound() or @is_sound_at(block)
  if patched.kept != @block_size
      or not patched.needs_old(0, @block_size)
      or (purpose == :read and D.can_stores_fail())
      or (@copies.limit > 0 and (@copies.wants(block) or @asks.has(block))) {
    @settle_with(block, purpose, 0, [])
    proof if (old self).is_sound() { is_settling(self, old self, block) }
    return window.copy_from(@buffer[start..start + window.size])
  }

  // Only the patched bytes change, so the device may be able to leave the rest where they are.
  ticket = if patched.is_fetching { patched.ticket } else { @fetch(block) }
  @device.finish_and_patch(
    ticket,
    block,
    edit @buffer,
    patched.patches,
    start,
    edit window,
  ) catch problem {
    @backlog.mark(slot)
    proof if (old self).is_sound() {
      prove @device.changes_only(old @device, block)
      prove @is_sound_at(block)
      stays_sound(self, old self, block)
      is_settling(self, old self, block)
    }

    fail problem
  }

  @backlog.remove(slot)
  proof if (old self).is_sound() {
    prove @device.changes_only(old @device, block)
    prove @is_sound_at(block)
    stays_sound(self, old self, block)
    is_settling(self, old self, block)
  }
}

// Settles a block with `piece` laid over its patches, and leaves its new contents in the buffer,
// and in its copy if it's to have one. If the device fails, the patches stay as they were, and the
// block is marked. If only the store fails, that doesn't fail a read, and the block is still kept
// as usual, unless it was for a write.
fn File.settle_with(edit self, block: Size, purpose: Purpose, start: Offset, piece: [u8]) {
  proved require start + piece.size <= @block_size
  proved require purpose == :write or @backlog.entry(block) is not none
  proved require purpose != :read or piece.is_empty()
  proved require not piece.is_empty() or (start == 0 and @backlog.entry(block) is not none)
  claim if (old self).is_sound() {
    @changes_only(old self, block)
      and if succeeds {
        @has_write(old self, block, block * @block_size + start, piece)
          and @size == max(old @size, block * @block_size + start + piece.size)
          and every at in 0..@block_size { @buffer[at] == @byte_in(block, at) }
      } else {
        @keeps(old self, block) and @size == old @size
      }
  }

  claim if (old self).is_sound()
      and (old @backlog).covers_with(block, @block_size, start, start + piece.size) {
    @device.starts_no_fetch(old @device)
  }

  claim @backlog.differs_only_in(old @backlog, block)
  claim if succeeds and purpose != :read { @backlog.entry(block) is none }
  claim @backlog.is_done_with(block)
  claim @keeps_no_more(old self, block)
  claim if (old self).is_sound() { succeeds or D.may_fail(block) }
  claim if (old self).is_sound() and purpose == :read { succeeds or D.may_fail_to_fetch(block) }

  // A write that covers an asked-for block cancels its fetch, so that block isn't kept.
  should_keep = @copies.wants(block)
    or (@asks.has(block) and not @would_cover(block, @block_size, start, start + piece.size))
  found = @backlog.find(block)
  @assemble(block, found, purpose, start, piece, should_keep)

  spec middle = self
  size = max(@size, block * @block_size + start + piece.size)
  contents = @buffer.first_items(size - block * @block_size)
  proof if (old self).is_sound() {
    prove @is_sound_at(block) and @device.can_store(block, contents.size)
    prove every at in 0..@block_size { (contents.get(at) else 0) == @buffer[at] }
  }

  @device.store(block, contents) catch problem {
    if found is some(slot) { @backlog.mark(slot) }
    proof if (old self).is_sound() {
      prove @device.changes_only(middle.device, block)
      prove @is_sound_at(block)
      stays_sound(self, middle, block)
      changes_add_up(self, middle, old self, block)
    }

    if purpose == :read { return }
    fail problem
  }

  @size = size
  if found is some(slot) { @backlog.remove(slot) }
  if should_keep { @copies.set(block, @buffer) } else { @copies.found.remove(block, block + 1) }
  proof if (old self).is_sound() {
    prove @device.changes_only(middle.device, block)
    prove @is_sound_at(block)
    stays_sound(self, middle, block)

    // Assembling the block and storing it have each changed only that block.
    changes_add_up(self, middle, old self, block)
  }
}

// Fills the buffer with a block as it would be after a write of `piece`, and closes its fetch. If
// `should_keep`, what was fetched becomes the block's copy, except for a write.
inline fn File.assemble(
  edit self,
  block: Size,
  found: Slot?,
  purpose: Purpose,
  start: Offset,
  piece: [u8],
  should_keep: Bool,
) {
  proved require start + piece.size <= @block_size and @backlog.is_at(block, found)
  proved require purpose == :write or found is not none
  proved require not should_keep or @copies.wants(block) or @asks.has(block)
  claim @backlog.differs_only_in(old @backlog, block)
    and @backlog.is_at(block, found)
    and @size == old @size
  claim succeeds or @backlog.is_done_with(block)
  claim should_keep or identical(@copies, old @copies)
  claim @keeps_no_more(old self, block)
  claim if (old self).is_sound() {
    succeeds or (D.may_fail(block) and D.may_fail_to_fetch(block))
  }

  claim if (old self).is_sound() {
    @changes_only(old self, block)
      and @keeps(old self, block)
      and (@backlog.entry(block) is not some(patched) or not patched.is_fetching)
      and @asks.get(block) is none
  }

  claim if (old self).is_sound() and succeeds {
    every at in 0..@block_size {
      @buffer[at] == (piece.get(at - start) else @byte_in(block, at))
    }
  }

  claim if (old self).is_sound()
      and (old @backlog).covers_with(block, @block_size, start, start + piece.size) {
    @device.starts_no_fetch(old @device)
  }

  end = start + piece.size
  var kept = @stored_size(block), fetch: Ticket? = none
  prove not @is_sound() or @is_sound_at(block)
  if @asks.remove(block) is some(ask) { (kept, fetch) = (ask.kept, ask.ticket) }
  if found is some(slot) {
    (kept, fetch) = (@backlog.blocks[slot].kept, @backlog.take_fetch(slot))
  }

  if @would_cover(block, kept, start, end) {
    if fetch is some(ticket) { @device.cancel_fetch(ticket) }
  } else if @copies.get(block) is some(contents) {
    @buffer.copy_from(contents)
  } else {
    @fetch_old(block, fetch, purpose) catch problem {
      if found is some(slot) { @backlog.mark(slot) }
      proof if (old self).is_sound() {
        prove @device.changes_only(old @device, block)
        prove @is_sound_at(block)
        stays_sound(self, old self, block)
      }

      fail problem
    }

    prove if (old self).is_sound() {
      every at in 0..kept { @buffer[at] == @device.stored_byte(block, at) }
    }

    if should_keep and purpose != :write {
      @buffer[kept..].fill(0)
      @copies.set(block, @buffer)
    }
  }

  @buffer[kept..].fill(0)
  if found is some(slot) { @backlog.blocks[slot].patches.paint_block(edit @buffer) }
  @buffer[start..end].copy_from(piece)
  proof if (old self).is_sound() {
    prove @device.changes_only(old @device, block)
    prove @is_sound_at(block)
    stays_sound(self, old self, block)
  }
}

// Fills the buffer with a block's old contents, from its open fetch if it has one. A write finds
// only one that an earlier call started, whose failure mustn't be the write's.
fn File.fetch_old(edit self, block: Size, fetch: Ticket?, purpose: Purpose) {
  spec can_fetch = (old @device).is_modeled()
    and (old @buffer).size == (old @device).shape().block_size
    and (fetch is not some(ticket) or (old @device).fetched_block(ticket) == block)

  proved require not @copies.has(block)
  claim identical(self, File { ..old self, device: @device, buffer: @buffer })
  claim @buffer.size == old @buffer.size
  claim if can_fetch {
    @device.keeps_bytes(old @device)
      and @device.changes_only(old @device, block)
      and if fails {
        D.may_fail(block) and D.may_fail_to_fetch(block)
      } else {
        every at in 0..@buffer.size {
          (fetch is some(ticket) and not (old @device).is_current(ticket, at))
            or @buffer[at] == @device.stored_byte(block, at)
        }
      }
  }

  if fetch is some(ticket) {
    return @device.finish_fetch(ticket, edit @buffer) catch problem {
      if purpose != :write { fail problem }
      @device.finish_fetch(@fetch(block), edit @buffer)
    }
  }

  @device.finish_fetch(@fetch(block), edit @buffer)
}

// Every fetch starts here, so that no block is fetched while it's kept.
inline fn File.fetch(edit self, block: Size) -> Ticket {
  proved require not @copies.has(block)

  @device.start_fetch(block)
}

// Whether a block's patches and a write to start..end leave none of its first `size` bytes
// uncovered.
fn File.would_cover(self, block: Size, size: Offset, start: Offset, end: Offset) -> Bool {
  require start <= end
  claim result == @backlog.covers_with(block, size, start, end)

  if size == 0 or (start == 0 and end >= size) { return true }
  @backlog.get(block) is some(patched) and patched.patches.would_cover(size, start, end)
}

// Whether any of start..end of a block can only be learned from the device.
fn File.needs_old(self, block: Size, start: Offset, end: Offset) -> Bool {
  start < @stored_size(block)
    and (@backlog.get(block) is not some(patched) or patched.needs_old(start, end))
}

// Whether a read of a span would need a fetch.
fn File.is_missing(self, block: Size, span: Span) -> Bool {
  @needs_old(block, span.start, span.end) and not @copies.has(block)
}

// Whether a patched block has to be fetched before it can be settled.
inline fn File.needs_fetch(self, slot: Slot) -> Bool {
  patched = @backlog.blocks[slot]
  patched.needs_old(0, @block_size) and not @copies.has(patched.block)
}

// How many of a block's bytes lie before the device's end.
fn File.stored_size(self, block: Size) -> Offset {
  claim result <= @block_size
  claim if @is_sound() { result == 0 or block * @block_size + result <= @size }
  claim if @is_sound() {
    every at in result..@block_size { @device.stored_byte(block, at) == 0 }
  }

  (@device.size() - block * @block_size).clamp(0, @block_size)
}

// The block that an offset is in, and where. A division would hold up the whole write.
inline fn File.locate(self, offset: Size) -> (Size, Offset) {
  claim result.0 == offset / @block_size and result.0 * @block_size + result.1 == offset
  claim result.1 < @block_size

  if not @block_size.is_power_of_two() { return (offset / @block_size, offset % @block_size) }
  (offset >> @block_size.trailing_zeros(), offset & (@block_size - 1))
}

fn File.span(self, block: Size, offset: Size, count: Size) -> Span {
  base = block * @block_size
  start = max(offset - base, 0)
  Span { start, end: min(offset + count - base, @block_size), at: base + start - offset }
}
