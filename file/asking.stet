// Asking ahead: starting the fetches that a read would need, and keeping what they bring.

part of patchwork

// Picks up the fetches that have arrived, and says whether `count` bytes at `offset` could be read
// with no fetch. If not, it starts the missing fetches, as far as the queue's depth allows, unless
// the range spans more blocks than the limit. It ignores what lies past the file's end, and never
// waits or fails. So a block that can't be fetched is never ready: read it to learn why.
pub fn File.ask(edit self, offset: Size, count: Size) -> Readiness {
  claim if (old self).is_sound() { @is_same_as(old self) }
  claim if (old self).is_sound() { (result == :ready) == @can_read_at_once(offset, count) }

  size = (@size - offset).clamp(0, count)
  first = offset / @block_size
  end = if size == 0 { first } else { (offset + size).ceil_div(@block_size) }

  @pick_up_arrived(first, end)
  missing = @first_missing(first, end, offset, size) else return :ready
  if end - first > @copies.limit { return :too_large }
  @ask_for(missing, end, offset, size)
  :not_yet
}

// Picks up what has arrived, for an ask of first..end. A failure only marks its block.
fn File.pick_up_arrived(edit self, first: Size, end: Size) {
  claim if (old self).is_sound() { @is_same_as(old self) }

  @begin_call()
  spec readmitted = self
  @copies.begin_use(first, end)
  proof outlasts_use(self, readmitted)
  prove if (old self).is_sound() { @is_same_as(old self) }

  var failure: D.Failure? = none
  if @arrived_slot() is some(slot) { @settle_arrived(slot, edit failure) }
  prove if (old self).is_sound() { @is_same_as(old self) }
  spec ended = self
  @copies.end_use()
  proof outlasts_use(self, ended)
}

// The lowest of first..end that a read of `count` bytes at `offset` would need a fetch for.
fn File.first_missing(edit self, first: Size, end: Size, offset: Size, count: Size) -> Size? {
  claim @only_notes_skips(old self)
  claim result is not some(block) or (first <= block < end and not @copies.has(block))
  claim if (old self).is_sound() { result is not some(block) or block * @block_size < @size }
  claim if (old self).is_sound() {
    (result is not some(block) or @lacks(block, offset, count))
      and every block in first..(result else end) { not @lacks(block, offset, count) }
  }

  // Nothing past the device's end is fetched, however far the file goes on.
  stop = min(end, @device.size().ceil_div(@block_size))
  var block = first
  while block < stop {
    invariant @only_notes_skips(old self) and first <= block
    invariant if (old self).is_sound() {
      every other in first..block { not @lacks(other, offset, count) }
    }

    if @is_missing(block, @span(block, offset, count)) { return block }
    block = if stop - block > short_range { @skip_at_hand(block + 1, stop) } else { block + 1 }
  }

  none
}

// Skips the blocks from `first` on that are kept or have patches and no old bytes, as far as `end`
// at least.
fn File.skip_at_hand(edit self, first: Size, end: Size) -> Size {
  claim @only_notes_skips(old self) and result >= first
  claim if (old self).is_sound() {
    every block in first..result { @needs_no_fetch(block) }
  }

  @copies.skip(first, end, block => @backlog.get(block)?.old_size == 0)
}

// Asks for the blocks among first..end that a read of `count` bytes at `offset` would need a fetch
// for. Those that the background is fetching need no room in the queue.
fn File.ask_for(edit self, first: Size, end: Size, offset: Size, count: Size) {
  proved require @copies.limit > 0
  claim if (old self).is_sound() { @only_asks(old self) }

  for block in @backlog.fetching_in(first, end) {
    invariant if (old self).is_sound() { @only_asks(old self) }

    if @backlog.get(block) is some(patched)
        and not @asks.has(block)
        and @is_missing(block, @span(block, offset, count)) {
      @share_fetch(block, patched.ticket, is_own: false)
    }
  }

  var from = first
  while @asks.own_count < @queue_depth {
    invariant if (old self).is_sound() { @only_asks(old self) }

    block = @first_missing(from, end, offset, count) else break
    if not @asks.has(block) { @start_asking(block) }
    from = block + 1
  }
}

// Starts an ask's fetch of a block, unless it has one open or has just failed.
fn File.start_asking(edit self, block: Size) {
  proved require @copies.limit > 0 and not @copies.has(block) and not @asks.has(block)
  claim if (old self).is_sound() and block * @block_size < old @size { @only_asks(old self) }

  slot = @backlog.find(block) else {
    old_size = @stored_size(block)
    ticket = @fetch(block)
    if @backlog.fetched_slot(ticket) is not none { panic("two open fetches have the same ticket") }
    @asks.add(block, Ask { is_own: true, fetch: Fetch { ticket, old_size } })
    proof if (old self).is_sound() and block * @block_size < old @size {
      stays_same(self, old self, block)
    }

    return
  }

  if not @backlog.blocks[slot].is_waiting() { return }
  @start_fetch(slot)
  spec started = self
  prove not @is_sound() or @is_sound_at(block)
  @share_fetch(block, @backlog.blocks[slot].ticket, is_own: true)
  proof if (old self).is_sound() { stays_same(self, started, block) }
}

// Lets the fetch that the backlog holds for a block serve an ask too.
fn File.share_fetch(edit self, block: Size, ticket: Ticket, is_own: Bool) {
  if @asks.fetched_block(ticket) is not none { panic("two open fetches have the same ticket") }
  @asks.add(block, Ask { is_own, fetch: none })
}

// Finishes the fetch of an asked-for block that has no patches.
fn File.pick_up(edit self, block: Size) {
  claim identical(@backlog, old @backlog) and @size == old @size
  claim if (old self).is_sound() and (old @backlog).entry(block) is none {
    @only_settles(old self)
      and @changes_only(old self, block)
      and (succeeds or D.may_fail_to_fetch(block))
      and (fails or every at in 0..@block_size { @buffer[at] == @byte_in(block, at) })
  }

  fetch = @asks.remove(block)?.fetch else panic("the block's ask holds its fetch")
  @keep_fetched(block, fetch.ticket, fetch.old_size)
}

// Finishes a fetch of a block that has no patches, of which `old_size` bytes still count. It leaves
// the block in the buffer, and keeps it.
fn File.keep_fetched(edit self, block: Size, ticket: Ticket, old_size: Offset) {
  claim identical(@backlog, old @backlog) and @size == old @size
  claim if (old self).can_keep(block, ticket, old_size) {
    @only_settles(old self)
      and @changes_only(old self, block)
      and (succeeds or D.may_fail_to_fetch(block))
      and (fails or every at in 0..@block_size { @buffer[at] == @byte_in(block, at) })
  }

  @device.finish_fetch(ticket, edit @buffer) catch problem {
    proof if (old self).can_keep(block, ticket, old_size) { stays_same(self, old self, block) }
    fail problem
  }

  @buffer[old_size..].fill(0)
  @copies.set(block, @buffer)
  proof if (old self).can_keep(block, ticket, old_size) { stays_sound(self, old self, block) }
}
