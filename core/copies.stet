// The copies of the kept blocks, and which of them goes next. Nothing here touches a device.

import lru { Lru }
import ./block_maps { blocks_in }

pub type Copies {
  pub readonly limit: Size,
  bytes: Map<Size, List<u8>> = Map(),

  // The kept blocks by when they were last used. It leaves out those that are *in use* by the
  // current call, which are first..end, so that they aren't pushed out.
  order: Lru<Size, ()>,
  first: Size = 0,
  end: Size = 0,
}

pub fn Copies.new(limit: Size) -> Copies { Copies { limit, order: Lru.new(limit, 0) } }

pub inline fn Copies.has(self, block: Size) -> Bool { not @bytes.is_empty() and @bytes.has(block) }

pub fn Copies.get(self, block: Size) -> [u8]? { (try @bytes.get(block))[..] }

// The kept blocks, in rising order.
pub fn Copies.blocks(self) -> List<Size> { @bytes.keys().sorted() }

// Puts first..end in use until `end_use`, unless that's more blocks than the limit.
pub fn Copies.begin_use(edit self, first: Size, end: Size) {
  if end - first > @limit { return }
  (@first, @end) = (first, end)
  for block in @blocks_in(first, end) { @order.remove(block) }
}

pub inline fn Copies.is_in_use(self, block: Size) -> Bool { @first <= block < @end }

// Whether a block's contents should be given to `set`, if they're fetched or stored.
pub inline fn Copies.wants(self, block: Size) -> Bool { @is_in_use(block) or @has(block) }

// Counts the kept blocks that were in use as used just now, in rising order.
pub fn Copies.end_use(edit self) {
  if @first == @end { return }
  for block in @blocks_in(@first, @end) { _ = @order.put(block, (), 0) }
  (@first, @end) = (0, 0)
}

// Replaces a block's copy, which isn't a use, or else makes one.
pub fn Copies.set(edit self, block: Size, contents: [u8]) {
  require @limit > 0

  if edit @bytes.get(block) is some(held) {
    held.clear()
    return held.extend(contents)
  }

  if @bytes.size == @limit { @push_out() }
  @bytes[block] = contents
  if not @is_in_use(block) { _ = @order.put(block, (), 0) }
}

// Drops the copy that has gone longest unused. If they're all in use, that's the lowest.
fn Copies.push_out(edit self) {
  oldest = @order.pop_oldest().map(((block, _)) => block) else @bytes.keys().min()
  @drop(oldest else panic("there's a copy"))
}

fn Copies.drop(edit self, block: Size) {
  @bytes.swap_remove(block)
  @order.remove(block)
}

pub fn Copies.blocks_in(self, first: Size, end: Size) -> List<Size> {
  blocks_in(@bytes, first, end)
}

// Fills a block's copy with zeros from `size` on, or drops it if that's all of it.
pub fn Copies.truncate(edit self, block: Size, size: Size) {
  if size == 0 { return @drop(block) }
  if edit @bytes.get(block) is some(held) { held[size..].fill(0) }
}
