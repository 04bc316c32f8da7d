// The blocks that have patches, with the memory that they hold and its cap. Nothing here touches a
// device.

import ../device { Ticket }
import ./block_index { BlockIndex }
import ./held { Held, too_few_to_cover }
import ./order { Entry, Order, earlier, heaviest_entry }
import ./pair { Pair, is_short }
import ./patches { Offset, range_cost, written }
import ./ranking { Ranking }
import ./tickets { Tickets }

// What each patched block adds to patch memory: its entries in the tables below, with their room to
// grow, and the allocator's rounding if its patches need lists.
pub const block_cost = 256

// A patched block's position in the backlog. It lasts until any block is removed.
pub type Slot = Size

// A block is marked once the device has failed to fetch or store it. At first it's also passed
// over, so that it isn't chosen again until `readmit` is called.
pub type Standing = unmarked | marked | passed_over

// An open fetch of a block that has no patches. The fields are as in a PatchedBlock.
pub data Fetch { ticket: Ticket, old_size: Offset }

pub data PatchedBlock {
  block: Size,
  patches: Held,

  // How many of the block's old bytes still count. Past them, an unpatched byte is zero, though a
  // fetch that began before a truncation may say otherwise.
  old_size: u32,

  standing: Standing = :unmarked,

  // These two are smaller than an optional. The ticket means nothing unless `is_fetching`.
  is_fetching: Bool = false,
  ticket: Ticket = 0,
}

pub type Backlog {
  pub readonly cap: Size,
  pub readonly memory: Int = 0,
  pub readonly blocks: List<PatchedBlock> = [],
  index: BlockIndex = BlockIndex.new(),

  orders: Orders,
  fetches: Tickets<Slot> = Tickets<Slot>.new(0),
}
  claim @memory <= @cap
  claim @memory == @blocks.sum(patched => patched.memory())
  claim every patched in @blocks { patched.patches.memory() > 0 }
  claim is_indexed(@blocks, @index)
  claim has_fetches(@blocks, @fetches)
  claim is_ordered(@blocks, @orders.unfetched, :unfetched)
  claim @orders.fetching is not some(order) or is_ordered(@blocks, order.value, :fetching)
  claim is_ranked(@blocks, @orders.marked_unfetched, :marked_unfetched)
  claim is_ranked(@blocks, @orders.marked_fetching, :marked_fetching)
  claim is_ranked(@blocks, @orders.passed_over, :passed_over)
  claim every method except [set_cap] { @cap == old @cap }

// The index has each block at its slot, and has nothing else. So no block has two slots.
spec fn is_indexed(blocks: [PatchedBlock], index: BlockIndex) -> Bool {
  (every slot, patched in blocks { index.slot(patched.block) == slot }) and every block: Size {
    index.slot(block) is not some(slot) or (slot < blocks.size and blocks[slot].block == block)
  }
}

// Each open fetch's ticket leads to its block, and there are no other tickets.
spec fn has_fetches(blocks: [PatchedBlock], fetches: Tickets<Slot>) -> Bool {
  (every slot, patched in blocks {
    not patched.is_fetching or fetches.get(patched.ticket) == slot
  })
    and every ticket: Ticket {
      fetches.get(ticket) is not some(slot)
        or (slot < blocks.size and blocks[slot].fetch() == ticket)
    }
}

// The order has just the blocks of one group, each by its patches' memory.
spec fn is_ordered(blocks: [PatchedBlock], order: Order, group: Group) -> Bool {
  every slot: Size {
    every weight: Size {
      order.has(slot, weight)
        == (slot < blocks.size
          and blocks[slot].group() == group
          and weight == blocks[slot].patches.memory())
    }
  }
}

// The same, for a ranking.
spec fn is_ranked(blocks: [PatchedBlock], ranking: Ranking, group: Group) -> Bool {
  every slot: Size {
    ranking.weight(slot)
      == if slot < blocks.size and blocks[slot].group() == group {
        blocks[slot].patches.memory()
      } else {
        0
      }
  }
}

// A block's entry, if it has patches.
pub spec fn Backlog.entry(self, block: Size) -> PatchedBlock? {
  claim result is not some(patched) or patched.block == block

  @blocks[try @index.slot(block)]
}

// Whether `slot` is the block's, or is none because it has no patches.
pub spec fn Backlog.is_at(self, block: Size, slot: Slot?) -> Bool {
  if slot is some(position) {
    position < @blocks.size and identical(@entry(block), @blocks[position])
  } else {
    @entry(block) is none
  }
}

// What has been written at `at` in a block, if anything.
pub spec fn Backlog.byte(self, block: Size, at: Int) -> u8? { (try @entry(block)).patches.byte(at) }

// Whether a block's patches and a write to start..end leave none of its first `size` bytes bare.
pub spec fn Backlog.covers_with(self, block: Size, size: Int, start: Int, end: Int) -> Bool {
  every at in 0..size { start <= at < end or @byte(block, at) is not none }
}

pub spec fn Backlog.is_marked(self, block: Size) -> Bool {
  @entry(block) is some(patched) and patched.is_marked()
}

pub spec fn Backlog.is_passed_over(self, block: Size) -> Bool {
  @entry(block)?.standing == :passed_over
}

// Whether a block has no patches, or won't be chosen again for now.
pub spec fn Backlog.is_done_with(self, block: Size) -> Bool {
  @entry(block) is none or @is_passed_over(block)
}

// Whether no block but this one has changed.
pub spec fn Backlog.differs_only_in(self, before: Backlog, block: Size) -> Bool {
  every other: Size {
    other == block or identical(@entry(other), before.entry(other))
  }
}

// Whether this is `before` with one more patch. `old_size` only counts if it's the block's first.
pub spec fn Backlog.is_patched(
  self,
  before: Backlog,
  block: Size,
  old_size: Int,
  start: Int,
  piece: [u8],
) -> Bool {
  @differs_only_in(before, block)
    and @entry(block) is some(patched)
    and patched.old_size
      == (if before.entry(block) is some(was) { Int(was.old_size) } else { old_size })
    and patched.fetch() == (if before.entry(block) is some(was) { was.fetch() } else { none })
    and patched.standing == (before.entry(block)?.standing else :unmarked)
    and every at: Int {
      patched.patches.byte(at) == written(start, piece, at, before.byte(block, at))
    }
}

// A block with a higher priority is chosen first. The bonus is more than any block can hold.
pub spec fn PatchedBlock.priority(self) -> Int {
  block_cost + @patches.memory() + if @is_marked() { 0 } else { 1 << 57 }
}

pub fn PatchedBlock.is_waiting(self) -> Bool { not @is_fetching and @standing != :passed_over }

pub spec fn Backlog.is_next(self, slot: Slot) -> Bool {
  slot < @blocks.size and @blocks[slot].standing != :passed_over and every other in @blocks {
    other.standing == :passed_over or other.priority() <= @blocks[slot].priority()
  }
}

pub spec fn Backlog.is_next_unfetched(self, slot: Slot) -> Bool {
  slot < @blocks.size and @blocks[slot].is_waiting() and every other in @blocks {
    not other.is_waiting() or other.priority() <= @blocks[slot].priority()
  }
}

// A block's priority if it's waiting its turn, or else 0.
pub spec fn Backlog.waiting(self, block: Size) -> Int {
  if @entry(block) is some(patched) and patched.is_waiting() { patched.priority() } else { 0 }
}

// Whether each block that has stopped waiting had as high a priority as any that still waits, and
// the others are as they were. It leaves out the blocks in first..end, which are being written.
pub spec fn Backlog.took_in_order(self, before: Backlog, first: Int, end: Int) -> Bool {
  every taken: Size {
    first <= taken < end
      or @waiting(taken) == before.waiting(taken)
      or (@waiting(taken) == 0 and every left: Size {
        first <= left < end or @waiting(left) <= before.waiting(taken)
      })
  }
}

// What `waiting` gives for a block after `readmit`.
pub spec fn Backlog.turn(self, block: Size) -> Int {
  if @entry(block) is some(patched) and not patched.is_fetching { patched.priority() } else { 0 }
}

// The same as `took_in_order`, for a call that begins with `readmit`.
pub spec fn Backlog.took_turns(self, before: Backlog, first: Int, end: Int) -> Bool {
  every taken: Size {
    first <= taken < end
      or @waiting(taken) == before.turn(taken)
      or (@waiting(taken) == 0
        and every left: Size { first <= left < end or @waiting(left) <= before.turn(taken) })
  }
}

spec fn PatchedBlock.readmitted(self) -> PatchedBlock {
  PatchedBlock { ..self, standing: if @is_marked() { :marked } else { :unmarked } }
}

// Whether this is `before`, except that no block is passed over.
pub spec fn Backlog.readmits(self, before: Backlog) -> Bool {
  every block: Size {
    if before.entry(block) is some(was) {
      identical(@entry(block), was.readmitted())
    } else {
      @entry(block) is none
    }
  }
}

pub spec fn Backlog.passes_over_none(self) -> Bool {
  every block: Size { not @is_passed_over(block) }
}

// Whether each marked block that can be chosen was so before. One that fails is passed over.
pub spec fn Backlog.readmits_none(self, before: Backlog) -> Bool {
  every block: Size {
    @entry(block)?.standing != :marked or before.entry(block)?.standing == :marked
  }
}

// A block has only one entry, and that's the one which is found for it.
pub proof fn has_one_entry(backlog: Backlog, slot: Slot) {
  require slot < backlog.blocks.size
  claim if backlog.find(backlog.blocks[slot].block) returns found { found == slot }
  claim identical(backlog.entry(backlog.blocks[slot].block), backlog.blocks[slot])
  claim every other, patched in backlog.blocks {
    other == slot or patched.block != backlog.blocks[slot].block
  }
}

// If no block can be chosen and none is passed over, there are no patches.
pub proof fn is_empty_if_all_done(backlog: Backlog) {
  require backlog.passes_over_none()
  require every patched in backlog.blocks { patched.standing == :passed_over }
  claim backlog.memory == 0 and every block: Size { backlog.entry(block) is none }

  if not backlog.blocks.is_empty() { has_one_entry(backlog, 0) }
}

type Group = unfetched | fetching | marked_unfetched | marked_fetching | passed_over

// Each group's slots, by their patches' memory. The group `fetching` only matters when a write has
// to wait, so unless the queue is deep, it's cheaper to search it then than to keep it in order.
type Orders {
  unfetched: Order = Order.new(),
  fetching: Box<Order>?,
  marked_unfetched: Ranking = Ranking.new(),
  marked_fetching: Ranking = Ranking.new(),
  passed_over: Ranking = Ranking.new(),
}

const max_searched_depth = 64

fn PatchedBlock.memory(self) -> Int { block_cost + @patches.memory() }

pub spec fn PatchedBlock.fetch(self) -> Ticket? {
  if @is_fetching { @ticket } else { none }
}

pub fn PatchedBlock.is_marked(self) -> Bool { @standing != :unmarked }

inline fn PatchedBlock.group(self) -> Group {
  match @standing {
    :unmarked => if @is_fetching { :fetching } else { :unfetched }
    :marked => if @is_fetching { :marked_fetching } else { :marked_unfetched }
    :passed_over => :passed_over
  }
}

// Whether any of start..end can only be learned from the block's old contents.
pub inline fn PatchedBlock.needs_old(self, start: Int, end: Int) -> Bool {
  claim result == any at in start..min(end, Int(@old_size)) { @patches.byte(at) is none }

  not @patches.covers(start, min(end, Int(@old_size)))
}

// `queue_depth` is about how many fetches will be open at once. It only affects speed.
pub fn Backlog.new(cap: Size, queue_depth: Int) -> Backlog {
  claim result.cap == cap
  claim every block: Size { result.entry(block) is none }

  fetching = if queue_depth > max_searched_depth { some(Box.of(Order.new())) } else { none }
  Backlog { cap, orders: Orders { fetching } }
}

pub fn Backlog.set_cap(edit self, cap: Size) {
  proved require @memory <= cap
  claim identical(self, Backlog { ..old self, cap })

  @cap = cap
}

pub inline fn Backlog.find(self, block: Size) -> Slot? {
  claim @is_at(block, result)

  @index.find(block, slot => @blocks[slot].block)
}

pub fn Backlog.get(self, block: Size) -> read PatchedBlock? {
  claim identical(result, @entry(block))

  @blocks[try @find(block)]
}

// Whether a block's patches and a write to start..end leave none of its first `size` bytes
// uncovered.
pub fn Backlog.would_cover(self, block: Size, size: Offset, start: Offset, end: Offset) -> Bool {
  require start <= end
  claim result == @covers_with(block, size, start, end)

  if size == 0 or (start == 0 and end >= size) { return true }
  @get(block) is some(patched) and patched.patches.would_cover(size, start, end)
}

// Whether a patch of this size could be held, if nothing else were.
pub fn Backlog.could_hold(self, size: Size) -> Bool { block_cost + range_cost + size <= @cap }

// Adds a patch, unless that would exceed the cap. `old_size` is only used if it's the block's
// first.
pub fn Backlog.try_add(
  edit self,
  block: Size,
  old_size: Offset,
  start: Offset,
  piece: [u8],
) -> Bool {
  require not piece.is_empty(), start + piece.size < 1 << 32

  // A refusal may change the form that the block's patches are in, but not their bytes.
  claim if result {
    @is_patched(old self, block, old_size, start, piece)
  } else {
    @is_patched(old self, block, old_size, start, []) or identical(self, old self)
  }

  claim if (old self).entry(block) is none { result or identical(self, old self) }
  claim result or old @memory + block_cost + range_cost + piece.size > @cap

  room = @cap - @memory
  slot = @find(block) else {
    if block_cost + range_cost + piece.size > room { return false }
    @insert(PatchedBlock { block, patches: Held(start, piece), old_size: u32(old_size) })
    return true
  }

  before = @blocks[slot].patches.memory()
  if not @blocks[slot].patches.try_add(start, piece, room) { return false }
  @memory += @blocks[slot].patches.memory() - before
  @orders.update(slot, @blocks[slot], before)
  true
}

// Adds a patch only in the common cases, where it plainly has room and can't cover its block.
// `old_size` is only used if it's the block's first.
pub inline fn Backlog.try_add_quickly(
  edit self,
  block: Size,
  block_size: Offset,
  start: Offset,
  piece: [u8],
  old_size: Offset,
) -> Bool {
  require not piece.is_empty(), start + piece.size <= block_size
  claim if result {
    @is_patched(old self, block, old_size, start, piece)
  } else {
    identical(self, old self)
  }

  claim if result {
    any at in 0..block_size { @byte(block, at) is none }
  }

  room = @cap - @memory
  cost = range_cost + piece.size
  slot = @find(block) else {
    if block_cost + cost > room or piece.size == block_size or not is_short(start, piece.size) {
      return false
    }

    @insert(PatchedBlock { block, patches: :pair(Pair(start, piece)), old_size: u32(old_size) })
    prove @byte(block, if start > 0 { 0 } else { piece.size }) is none
    return true
  }

  edit patched = @blocks[slot]
  before = patched.patches.memory()
  if cost > room or before - range_cost + piece.size >= block_size { return false }
  proof too_few_to_cover(patched.patches, block_size, start, start + piece.size)
  patched.patches.add(start, piece)
  @memory += patched.patches.memory() - before
  @orders.update(slot, patched, before)
  true
}

inline fn Backlog.insert(edit self, take patched: PatchedBlock) {
  require patched.memory() <= @cap - @memory, not patched.is_fetching
  proved require @entry(patched.block) is none and patched.patches.memory() > 0
  proved require not patched.is_marked()
  claim identical(@entry(patched.block), patched) and @differs_only_in(old self, patched.block)

  slot = @blocks.size
  block = patched.block
  weight = patched.patches.memory()
  @blocks.push(patched)
  @memory += block_cost + weight
  @index.add(block, slot, other => @blocks[other].block)
  @orders.add(slot, weight, :unfetched)
}

// Forgets a block's patches, and its fetch, which the caller has to close.
pub inline fn Backlog.remove(edit self, slot: Slot) {
  require slot < @blocks.size
  claim @entry(old @blocks[slot].block) is none
    and @differs_only_in(old self, old @blocks[slot].block)

  removed = @blocks[slot]
  weight = removed.patches.memory()
  @memory -= block_cost + weight
  @index.remove(removed.block, slot)
  @orders.remove(slot, weight, removed.group())
  if removed.is_fetching { @fetches.remove(removed.ticket) }

  // The last block moves into the gap.
  moved = @blocks.pop() else panic("the slot has a block")
  last = @blocks.size
  if slot == last { return }

  moved_weight = moved.patches.memory()
  @orders.move(last, slot, moved_weight, moved.group())
  @index.move(moved.block, last, slot)
  if moved.is_fetching {
    @fetches.remove(moved.ticket)
    @fetches.add(moved.ticket, slot)
  }

  @blocks[slot] = moved
}

// Drops a block's patches and old bytes from `size` on, and forgets the block if no patch is left.
// Then it returns the block's fetch, if it had one, for the caller to cancel or hand on.
pub fn Backlog.truncate(edit self, block: Size, size: Offset) -> Fetch? {
  claim @differs_only_in(old self, block)
  claim every at: Int {
    @byte(block, at) == if at < size { (old self).byte(block, at) } else { none }
  }

  claim if @entry(block) is some(patched) {
    result is none
      and size > 0
      and (old self).entry(block) is some(was)
      and patched.old_size == min(Int(was.old_size), size)
      and patched.fetch() == was.fetch()
      and patched.standing == was.standing
  } else if (old self).entry(block) is some(was) and was.is_fetching {
    result == Fetch { ticket: was.ticket, old_size: min(Int(was.old_size), size) }
  } else {
    result is none
  }

  slot = try @find(block)
  if not @blocks[slot].patches.starts_before(size) {
    old_size = min(Int(@blocks[slot].old_size), size)
    ticket = @take_fetch(slot)
    @remove(slot)
    return Fetch { ticket: try ticket, old_size }
  }

  edit patched = @blocks[slot]
  before = patched.patches.memory()
  patched.patches.truncate(size)
  patched.old_size = min(patched.old_size, u32(size))
  @memory -= before - patched.patches.memory()
  @orders.update(slot, @blocks[slot], before)
  none
}

// The patched blocks among first..end. It looks through that range or the backlog, whichever is
// smaller.
pub fn Backlog.blocks_in(self, first: Size, end: Size) -> List<Size> {
  claim every block: Size {
    result.has(block) == (first <= block < end and @entry(block) is not none)
  }

  if end - first > @blocks.size {
    return @blocks.map(patched => patched.block).filter(block => first <= block < end)
  }

  var found = List<Size>()
  for block in first..end {
    if @find(block) is not none { found.push(block) }
  }

  found
}

// The blocks among first..end that have open fetches. It looks through that range, the backlog or
// the fetches, whichever is smallest.
pub fn Backlog.fetching_in(self, first: Size, end: Size) -> List<Size> {
  claim every block in result { @entry(block) is some(patched) and patched.is_fetching }

  if min(end - first, @blocks.size) <= @fetches.position_count() {
    return @blocks_in(first, end)
      .filter(block => @get(block) is some(patched) and patched.is_fetching)
  }

  var found = List<Size>()
  for position in 0..@fetches.position_count() {
    (_, slot) = @fetches.at(position) else continue
    if first <= @blocks[slot].block < end { found.push(@blocks[slot].block) }
  }

  found
}

// The marked blocks, in rising order.
pub fn Backlog.marked_blocks(self) -> List<Size> {
  claim result.is_sorted() and every block: Size { result.has(block) == @is_marked(block) }

  var found = List<Size>()
  for done, patched in @blocks {
    invariant every block: Size {
      found.has(block)
        == (@index.slot(block) is some(slot) and slot < done and @blocks[slot].is_marked())
    }

    if patched.is_marked() { found.push(patched.block) }
  }

  found.sort()
  found
}

// The fullest unmarked block, or else the fullest marked one that isn't passed over.
pub fn Backlog.next(self) -> Slot? {
  claim if result is some(slot) {
    @is_next(slot)
  } else {
    every patched in @blocks { patched.standing == :passed_over }
  }

  claim every block: Size {
    @entry(block) is none
      or @is_passed_over(block)
      or (result is some(slot) and @waiting(block) <= @blocks[slot].priority())
  }

  if earlier(@orders.unfetched.first(), @first_fetching()) is some(entry) { return entry.slot }
  earlier(heaviest_entry(@orders.marked_unfetched), heaviest_entry(@orders.marked_fetching))?.slot
}

// The fullest unmarked block that has an open fetch.
fn Backlog.first_fetching(self) -> Entry? {
  claim result is not some(entry)
    or (entry.slot < @blocks.size
      and @blocks[entry.slot].standing == :unmarked
      and entry.weight == @blocks[entry.slot].patches.memory())
  claim every patched in @blocks {
    patched.group() != :fetching
      or (result is some(entry) and patched.patches.memory() <= entry.weight)
  }

  if @orders.fetching is some(order) { return order.first() }

  var first: Entry? = none
  for position in 0..@fetches.position_count() {
    invariant every patched in @blocks {
      patched.group() != :fetching
        or @fetches.position(patched.ticket) >= position
        or (first is some(entry) and patched.patches.memory() <= entry.weight)
    }

    (_, slot) = @fetches.at(position) else continue
    if @blocks[slot].is_marked() { continue }
    first = earlier(first, Entry { slot, weight: @blocks[slot].patches.memory() })
  }

  first
}

// The same as `next`, among the blocks that have no open fetch.
pub inline fn Backlog.next_unfetched(self) -> Slot? {
  claim if result is some(slot) {
    @is_next_unfetched(slot)
  } else {
    every patched in @blocks { not patched.is_waiting() }
  }

  prove every slot, patched in @blocks {
    patched.group() != :unfetched or @orders.unfetched.has(slot, patched.patches.memory())
  }

  @orders.unfetched.first()?.slot else @orders.marked_unfetched.heaviest()
}

pub fn Backlog.fetch_count(self) -> Int { @fetches.size }

pub inline fn Backlog.fetched_slot(self, ticket: Ticket) -> Slot? {
  claim every slot, patched in @blocks { (result == slot) == (patched.fetch() == ticket) }
  claim result is not some(slot) or slot < @blocks.size

  @fetches.get(ticket)
}

// Notes that the old contents of a block that had no fetch are on their way.
pub inline fn Backlog.set_fetch(edit self, slot: Slot, ticket: Ticket) {
  require slot < @blocks.size, not @blocks[slot].is_fetching, @fetches.get(ticket) is none
  claim identical(@blocks, (old @blocks).with_item_at(slot, PatchedBlock {
    ..old @blocks[slot],
    is_fetching: true,
    ticket,
  }))

  claim identical(@entry(@blocks[slot].block), @blocks[slot])
    and @differs_only_in(old self, @blocks[slot].block)

  edit patched = @blocks[slot]
  before = patched.group()
  patched.is_fetching = true
  patched.ticket = ticket
  @fetches.add(ticket, slot)
  @orders.regroup(slot, patched, before)
}

// Hands over a block's open fetch, if it has one, for the caller to finish or cancel.
pub fn Backlog.take_fetch(edit self, slot: Slot) -> Ticket? {
  require slot < @blocks.size
  claim result == (old @blocks[slot]).fetch()
  claim result is not none or identical(self, old self)
  claim identical(@blocks, (old @blocks).with_item_at(slot, PatchedBlock {
    ..old @blocks[slot],
    is_fetching: false,
  }))

  claim identical(@entry(@blocks[slot].block), @blocks[slot])
    and @differs_only_in(old self, @blocks[slot].block)

  edit patched = @blocks[slot]
  if not patched.is_fetching { return none }

  before = patched.group()
  patched.is_fetching = false
  @fetches.remove(patched.ticket)
  @orders.regroup(slot, patched, before)
  patched.ticket
}

// Marks a block and passes it over. The failure has closed any fetch that it had.
pub fn Backlog.mark(edit self, slot: Slot) {
  require slot < @blocks.size
  claim identical(@blocks, (old @blocks).with_item_at(slot, PatchedBlock {
    ..old @blocks[slot],
    standing: :passed_over,
    is_fetching: false,
  }))

  claim identical(@entry(@blocks[slot].block), @blocks[slot])
    and @differs_only_in(old self, @blocks[slot].block)

  _ = @take_fetch(slot)
  edit patched = @blocks[slot]
  before = patched.group()
  patched.standing = :passed_over
  @orders.regroup(slot, patched, before)
}

// Lets the blocks that were passed over be chosen again.
pub inline fn Backlog.readmit(edit self) {
  claim @readmits(old self)

  if @orders.passed_over.heaviest() is not none { @readmit_all() }
}

fn Backlog.readmit_all(edit self) {
  claim @readmits(old self)

  while @orders.passed_over.heaviest() is some(slot) {
    invariant identical(@index, old @index) and @blocks.size == old @blocks.size
    invariant every at, was in old @blocks {
      identical(@blocks[at], was) or identical(@blocks[at], was.readmitted())
    }

    edit patched = @blocks[slot]
    patched.standing = :marked
    @orders.regroup(slot, patched, :passed_over)
  }
}

inline fn Orders.add(edit self, slot: Slot, weight: Size, group: Group) {
  match group {
    :unfetched => @unfetched.add(slot, weight)
    :fetching => if edit @fetching is some(order) { add_apart(edit order.value, slot, weight) }
    :marked_unfetched => @marked_unfetched.set(slot, weight)
    :marked_fetching => @marked_fetching.set(slot, weight)
    :passed_over => @passed_over.set(slot, weight)
  }
}

inline fn Orders.remove(edit self, slot: Slot, weight: Size, group: Group) {
  match group {
    :unfetched => @unfetched.remove(slot, weight)
    :fetching => if edit @fetching is some(order) { remove_apart(edit order.value, slot, weight) }
    :marked_unfetched => @marked_unfetched.set(slot, 0)
    :marked_fetching => @marked_fetching.set(slot, 0)
    :passed_over => @passed_over.set(slot, 0)
  }
}

inline fn Orders.move(edit self, from: Slot, to: Slot, weight: Size, group: Group) {
  if group == :unfetched { return @unfetched.move(from, to, weight) }
  @remove(from, weight, group)
  @add(to, weight, group)
}

// Call this after a block's patches have changed. They used to hold `before`.
inline fn Orders.update(edit self, slot: Slot, patched: PatchedBlock, before: Size) {
  weight = patched.patches.memory()
  group = patched.group()
  if group == :unfetched { return @unfetched.update(slot, before, weight) }
  @remove(slot, before, group)
  @add(slot, weight, group)
}

// Call this after a block's group has changed from `before`.
inline fn Orders.regroup(edit self, slot: Slot, patched: PatchedBlock, before: Group) {
  weight = patched.patches.memory()
  @remove(slot, weight, before)
  @add(slot, weight, patched.group())
}

// These two keep a deep queue's code out of the hot paths.
fn add_apart(edit order: Order, slot: Slot, weight: Size) {
  proved require weight > 0 and order.lacks(slot)
  claim every s: Size {
    every w: Size {
      order.has(s, w) == ((s == slot and w == weight) or (old order).has(s, w))
    }
  }

  order.add(slot, weight)
}

fn remove_apart(edit order: Order, slot: Slot, weight: Size) {
  proved require order.has(slot, weight)
  claim every s: Size {
    every w: Size {
      order.has(s, w) == (not (s == slot and w == weight) and (old order).has(s, w))
    }
  }

  order.remove(slot, weight)
}
