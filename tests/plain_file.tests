// The plain version of File. It keeps a slot for each byte of a patched block, and searches every
// block for each answer. File has to make exactly the calls on a device that this makes.

import ../device { Device, Ticket }
import ../patchwork { Options, Readiness }

type Patched {
  bytes: List<u8?>,
  old_size: Int,
  fetch: Ticket? = none,
  memory: Int = 0,
  is_marked: Bool = false,
}

// A block that has been asked for, while its fetch is open.
type Asked { ticket: Ticket, old_size: Int, is_own: Bool }

// Why a block is being stored. A fetch that has arrived is background work, even for its own write.
type Reason = background | read | write

type Source = memory | kept | settling | asked | fetch(Ticket)

pub type PlainFile<D: Device> {
  pub device: D,
  pub readonly size: Size,
  block_size: Int,
  options: Options,
  blocks: Map<Int, Patched> = Map(),

  // The kept blocks' copies, and their numbers, with the one that was used last at the end.
  copies: Map<Int, List<u8>> = Map(),
  used: List<Int> = [],

  // The blocks of this read or ask, or none if it spans more than the limit.
  own: List<Int> = [],

  asked: Map<Int, Asked> = Map(),

  // The blocks on which the device has failed during this call.
  failed: Set<Int> = Set(),

  // How many of those were marked already, and were chosen by background work with no need to
  // fetch.
  failed_retries: Int = 0,
}

fn memory_of(bytes: [u8?]) -> Int {
  var memory = 0
  for at, byte in bytes {
    if byte is not none {
      memory += if at == 0 or bytes[at - 1] is none { 9 } else { 1 }
    }
  }

  if memory == 0 { 0 } else { 256 + memory }
}

fn Patched.needs_old(self, start: Int, end: Int) -> Bool {
  start < @old_size and @bytes[start..min(end, @old_size)].has(none)
}

pub fn PlainFile.new(take device: D, options: Options) -> PlainFile<D> {
  size = device.size()
  block_size = device.block_size()
  PlainFile { device, size, block_size, options }
}

pub fn PlainFile.cap(self) -> Size { @options.cap }

pub fn PlainFile.patch_memory(self) -> Int { @blocks.map((_, patched) => patched.memory).sum() }

pub fn PlainFile.marked_blocks(self) -> List<Int> {
  @blocks.filter((_, patched) => patched.is_marked).keys().sorted()
}

pub fn PlainFile.kept_blocks(self) -> List<Int> { @used.sorted() }

pub fn PlainFile.write(edit self, offset: Size, bytes: [u8]) {
  if bytes.is_empty() { return }

  @failed.clear()
  @failed_retries = 0
  var uncovered = List<Int>()
  for block in offset / @block_size..(offset + bytes.size).ceil_div(@block_size) {
    patched = @with_write(block, offset, bytes)
    if patched.bytes.has(none) { uncovered.push(block) } else { @store(block, patched, :write) }
  }

  for block in reverse uncovered { @hold(block, offset, bytes) }
  var threshold = @options.fetch_above else (@options.cap / 2)
  if threshold > @options.cap { threshold = @options.cap / 2 }
  @work_in_background(threshold, is_write: true) catch _ {}
}

pub fn PlainFile.read(edit self, offset: Size, edit into: [u8]) -> Size {
  count = min(into.size, @size - offset)
  if count <= 0 { return 0 }

  end = (offset + count).ceil_div(@block_size)
  @begin_use(offset / @block_size, end)
  in_background = @blocks.filter((_, patched) => patched.fetch is not none).keys()
  var sources = List<Source>()
  for block in offset / @block_size..end {
    while sources.size < min(@options.queue_depth, end - block) {
      sources.push(@start_reading(block + sources.size, offset, count))
    }

    var source = sources.remove(0)
    if source is :kept { source = @start_reading(block, offset, count) }
    contents = @finish_reading(block, source) catch problem {
      for done, unread in sources {
        other = block + 1 + done
        if unread is :fetch(ticket) { @device.cancel_fetch(ticket) }
        if unread is :settling and not in_background.has(other) {
          @device.cancel_fetch(@blocks[other].fetch.take() else panic("the read started it"))
        }
      }

      @end_use()
      fail problem
    }

    for at, byte in contents {
      if 0 <= block * @block_size + at - offset < count {
        into[block * @block_size + at - offset] = byte
      }
    }
  }

  @end_use()
  count
}

pub fn PlainFile.ask(edit self, offset: Size, count: Size) -> Readiness {
  size = min(count, @size - offset)
  first = offset / @block_size
  end = if size > 0 { (offset + size).ceil_div(@block_size) } else { first }
  @failed.clear()
  @begin_use(first, end)
  while @arrived_block() is some(block) {
    @settle(block) catch _ {}
  }

  @end_use()

  missing = List
    .filled_by(end - first, i => first + i)
    .filter(block => @needs_old(block, offset, size) and not @copies.has(block))
  if missing.is_empty() { return :ready }
  if end - first > @options.keep_limit { return :too_large }
  for block in missing {
    if @asked.has(block) or @failed.has(block) { continue }
    Patched { fetch, old_size, .. } = @get(block)
    if fetch is some(ticket) {
      @asked[block] = Asked { ticket, old_size, is_own: false }
    } else if @asked.count((_, asked) => asked.is_own) < @options.queue_depth {
      ticket = @device.start_fetch(block)
      @asked[block] = Asked { ticket, old_size, is_own: true }
      if @blocks.has(block) { @blocks[block].fetch = ticket }
    }
  }

  :not_yet
}

pub fn PlainFile.resize(edit self, size: Size) {
  if size < @device.size() { @device.resize(size) }
  if size < @size {
    first = size / @block_size
    var cut = @blocks.keys().filter(block => block >= first)
    if @size.ceil_div(@block_size) - first <= @blocks.size { cut.sort() }
    for block in cut {
      edit patched = @blocks[block]
      left = max(size - block * @block_size, 0)
      patched.bytes[left..].fill(none)
      patched.old_size = min(patched.old_size, left)
      patched.memory = memory_of(patched.bytes)
      if patched.memory > 0 { continue }
      if patched.fetch is some(ticket) and not @asked.has(block) { @device.cancel_fetch(ticket) }
      @blocks.swap_remove(block)
    }

    for block in @asked.keys().sorted() {
      @asked[block].old_size = min(@asked[block].old_size, size - block * @block_size)
      if @asked[block].old_size > 0 { continue }
      @device.cancel_fetch(@asked[block].ticket)
      @asked.swap_remove(block)
    }

    @used.retain(block => block * @block_size < size)
    @copies.retain((block, _) => block * @block_size < size)
    if edit @copies.get(first) is some(contents) { contents[size % @block_size..].fill(0) }
  }

  @size = size
}

pub fn PlainFile.poll(edit self) {
  @failed.clear()
  @work_in_background(0)
}

pub fn PlainFile.flush(edit self) {
  @failed.clear()
  @settle_all() catch problem {
    @grow_device() catch _ {}
    fail problem
  }

  @grow_device()
}

pub fn PlainFile.set_cap(edit self, cap: Size) {
  @failed.clear()
  if @patch_memory() > cap {
    @shrink_to(cap) catch problem {
      if @patch_memory() <= cap { @options.cap = cap }
      fail problem
    }
  }

  @options.cap = cap
}

fn PlainFile.shrink_to(edit self, cap: Size) fails D.Failure {
  {
    @work_in_background(cap)
    while @patch_memory() > cap {
      @settle(@next(_ => true) else break)
      @work_in_background(cap)
    }
  } catch problem {
    @shrink_to(cap) catch _ {}
    fail problem
  }
}

// After a failure, this, `shrink_to` and `work_in_background` do the rest of their work, and then
// pass it on.
fn PlainFile.settle_all(edit self) fails D.Failure {
  {
    loop {
      @work_in_background(0)
      @settle(@next(_ => true) else break)
    }
  } catch problem {
    @settle_all() catch _ {}
    fail problem
  }
}

fn PlainFile.grow_device(edit self) {
  if @device.size() < @size { @device.resize(@size) }
}

fn PlainFile.begin_use(edit self, first: Int, end: Int) {
  if end - first <= @options.keep_limit { @own = List.filled_by(end - first, i => first + i) }
}

fn PlainFile.end_use(edit self) {
  for block in @own.take() {
    if @used.find(block) is some(at) { @used.push(@used.remove(at)) }
  }
}

fn PlainFile.keep(edit self, block: Int, contents: [u8]) {
  if not @used.has(block) {
    if @used.size == @options.keep_limit {
      oldest = @used.first_where(other => not @own.has(other)) else @own[0]
      @used.retain(other => other != oldest)
      @copies.swap_remove(oldest)
    }

    @used.push(block)
  }

  @copies[block] = contents
}

// Whether a block's part of a range has old bytes that no patch covers.
fn PlainFile.needs_old(self, block: Int, offset: Int, count: Int) -> Bool {
  start = offset - block * @block_size
  if not @blocks.has(block) { return max(offset, block * @block_size) < @device.size() }
  @blocks[block].needs_old(max(start, 0), start + count)
}

fn PlainFile.pick_up(edit self, block: Int) -> ignorable List<u8> {
  asked = @asked.swap_remove(block) else panic("it was asked for")
  var contents = List.filled(@block_size, u8(0))
  @device.finish_fetch(asked.ticket, edit contents)
  contents[asked.old_size..].fill(0)
  @keep(block, contents)
  contents
}

fn PlainFile.start_reading(edit self, block: Int, offset: Int, count: Int) -> Source {
  if not @needs_old(block, offset, count) { return :memory }
  if @copies.has(block) { return :kept }
  if not @blocks.has(block) and @asked.has(block) { return :asked }
  if not @blocks.has(block) { return :fetch(@device.start_fetch(block)) }
  if @blocks[block].fetch is none { @blocks[block].fetch = @device.start_fetch(block) }
  :settling
}

fn PlainFile.finish_reading(edit self, block: Int, source: Source) -> List<u8> {
  match source {
    :memory => @get(block).bytes.map(byte => byte else 0)
    :kept => List.filled_by(@block_size, at => @get(block).bytes[at] else @copies[block][at])
    :settling => @store(block, @get(block), :read)
    :asked => @pick_up(block)
    :fetch(ticket) => {
      var contents = List.filled(@block_size, u8(0))
      @device.finish_fetch(ticket, edit contents)
      if @own.has(block) { @keep(block, contents) }
      contents
    }
  }
}

fn PlainFile.hold(edit self, block: Int, offset: Int, bytes: [u8]) {
  end = min(offset + bytes.size, (block + 1) * @block_size)
  could_fit = 264 + end - max(offset, block * @block_size) <= @options.cap
  while could_fit {
    patched = @with_write(block, offset, bytes)
    if @patch_memory() - @get(block).memory + patched.memory <= @options.cap {
      @blocks[block] = patched
      @size = max(@size, end)
      return
    }

    if @arrived_block() is some(arrived) {
      stored = if arrived == block { patched } else { @get(arrived) }
      @store(arrived, stored, :background) catch _ { continue }
      if arrived == block { return }
    } else {
      victim = @next(_ => true) else break
      if victim == block { break }
      @settle(victim) catch _ { break }
    }
  }

  @store(block, @with_write(block, offset, bytes), :write)
}

fn PlainFile.work_in_background(edit self, target: Int, is_write: Bool = false) fails D.Failure {
  @work_until_failure(target, is_write) catch problem {
    @work_in_background(target, is_write) catch _ {}
    fail problem
  }
}

fn PlainFile.work_until_failure(edit self, target: Int, is_write: Bool) {
  while @arrived_block() is some(block) { @settle(block) }
  while @patch_memory() > target and @fetch_count() < @options.queue_depth {
    if is_write and @failed_retries > @options.queue_depth { break }
    block = @next(patched => patched.fetch is none) else break
    if @blocks[block].needs_old(0, @block_size) and not @copies.has(block) {
      @blocks[block].fetch = @device.start_fetch(block)
    } else {
      was_marked = @blocks[block].is_marked
      @settle(block) catch problem {
        if was_marked { @failed_retries += 1 }
        fail problem
      }
    }
  }
}

fn PlainFile.settle(edit self, block: Int) { @store(block, @get(block), :background) }

// Returns the block's new contents.
fn PlainFile.store(edit self, block: Int, patched: Patched, reason: Reason) -> ignorable List<u8> {
  @fetch_and_store(block, patched, reason) catch problem {
    @mark(block)
    fail problem
  }
}

fn PlainFile.mark(edit self, block: Int) {
  if @blocks.has(block) { @blocks[block].is_marked = true }
  @failed.add(block)
}

fn PlainFile.fetch_and_store(edit self, block: Int, patched: Patched, reason: Reason) -> List<u8> {
  if @blocks.has(block) { @blocks[block].fetch = none }
  was_asked = @asked.swap_remove(block) is not none

  var contents = List.filled(@block_size, u8(0)), size = @size
  if @copies.has(block) {
    contents = @copies[block]
  } else if patched.needs_old(0, @block_size) {
    @device.finish_fetch(
      patched.fetch else @device.start_fetch(block),
      edit contents,
    ) catch problem {
      if reason != :write or patched.fetch is none { fail problem }
      @device.finish_fetch(@device.start_fetch(block), edit contents)
    }
  } else if patched.fetch is some(ticket) {
    @device.cancel_fetch(ticket)
  }

  contents[patched.old_size..].fill(0)
  old_contents = copy contents
  for at, slot in patched.bytes {
    contents[at] = slot else continue
    size = max(size, block * @block_size + at + 1)
  }

  @device.store(block, contents.first_items(size - block * @block_size)) catch problem {
    if reason != :write and patched.needs_old(0, @block_size) and (was_asked or @own.has(block)) {
      @keep(block, old_contents)
    }

    if reason != :read { fail problem }
    @mark(block)
    return contents
  }

  @size = size
  @blocks.swap_remove(block)
  if @copies.has(block) or @own.has(block) or (was_asked and patched.bytes.has(none)) {
    @keep(block, contents)
  }

  contents
}

fn PlainFile.get(self, block: Int) -> Patched {
  if @blocks.get(block) is some(patched) { return patched }
  asked = @asked.get(block)
  old_size = asked?.old_size else (@device.size() - block * @block_size).clamp(0, @block_size)
  Patched { bytes: List<u8?>.filled(@block_size, none), old_size, fetch: asked?.ticket }
}

fn PlainFile.with_write(self, block: Int, offset: Int, bytes: [u8]) -> Patched {
  var patched = @get(block)
  for at in 0..@block_size {
    patched.bytes[at] = bytes.get(block * @block_size + at - offset) else continue
  }

  patched.memory = memory_of(patched.bytes)
  patched
}

fn PlainFile.next(self, is_wanted: fn(Patched) -> Bool) -> Int? {
  @fullest(patched => is_wanted(patched) and not patched.is_marked) else @fullest(is_wanted)
}

// Of the blocks that hold the same amount, it's the first in the Map.
fn PlainFile.fullest(self, is_wanted: fn(Patched) -> Bool) -> Int? {
  var found: Int? = none, most = 0
  for block, patched in @blocks {
    if @failed.has(block) { continue }
    if is_wanted(patched) and patched.memory > most { (found, most) = (block, patched.memory) }
  }

  found
}

// How many of the open fetches the background started.
fn PlainFile.fetch_count(self) -> Int {
  @blocks.count((block, patched) => patched.fetch is not none and not @asked.has(block))
    + @asked.count((_, asked) => not asked.is_own)
}

// It picks up the asked-for blocks that have no patches on the way.
fn PlainFile.arrived_block(edit self) -> Int? {
  loop {
    ticket = try @device.arrived_fetch()
    patched = @blocks.filter((_, patched) => patched.fetch == ticket)
    if not patched.is_empty() { return patched.key_at(0) }
    @pick_up(@asked.filter((_, asked) => asked.ticket == ticket).key_at(0)) catch _ {}
  }
}
