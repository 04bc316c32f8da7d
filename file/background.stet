// Background work: choosing the patched blocks to fetch and settle, and finding those that have
// arrived. A flush and a lower cap do the same work, and also wait for it.

part of patchwork

// Settles the blocks whose old contents have arrived, and starts fetches for the next of the rest,
// however little patch memory is in use. It never waits for a fetch, so call it when you're idle.
// If the device fails, it does the rest of its work, and then passes on the first failure.
pub simd fn File.poll(edit self) fails D.Failure {
  claim if (old self).is_sound() { @is_same_as(old self) }

  // It takes the blocks in order, until the queue is full or no block is waiting.
  claim @backlog.took_turns(old @backlog, 0, 0)
  claim @background_count() >= @queue_depth or every block: Size { @backlog.waiting(block) == 0 }
  claim fails or @backlog.passes_over_none()

  var failure: D.Failure? = none
  @begin_call()
  @work_in_background(0, none, edit failure)
  if take failure is some(problem) { fail problem }
}

// Settles every block, so that the device holds exactly the file. If the device fails, it still
// tries each block once and gives the device the file's size, and then passes on the first failure.
pub fn File.flush(edit self) fails D.Failure {
  claim if (old self).is_sound() { @is_same_as(old self) }
  claim if (old self).is_sound() {
    fails
      or (@backlog.memory == 0 and @device.shape().size == @size and every at: Size {
        @device.stored_byte(at / @block_size, at % @block_size) == (old self).byte(at)
      })
  }

  // Even if it fails, the blocks that it didn't store are the marked ones, and they're all bad.
  claim every block: Size {
    (@backlog.entry(block) is not none) == @backlog.is_marked(block)
  }

  claim if (old self).is_sound() {
    every block: Size { not @backlog.is_marked(block) or D.may_fail(block) }
  }

  claim if (old self).is_sound() {
    every at: Size {
      @backlog.is_marked(at / @block_size)
        or @device.stored_byte(at / @block_size, at % @block_size) == (old self).byte(at)
    }
  }

  var failure: D.Failure? = none
  @settle_down_to(0, edit failure)
  proof if failure is none { is_empty_if_all_done(@backlog) }
  if @device.size() < @size {
    @device.resize(@size) catch problem { fail failure else problem }
  }

  if take failure is some(problem) { fail problem }
}

// Changes the cap. If patch memory is above the new one, it first settles blocks as a flush does,
// until it's within it, and leaves any other fetches to the background. If the device fails, it
// goes on with the other blocks, sets the cap, and then passes on the first failure. But if the
// blocks that failed hold more than the new cap, the old one stays, since their patches have to.
pub fn File.set_cap(edit self, cap: Size) fails D.Failure {
  claim if (old self).is_sound() { @is_same_as(old self) }

  // A cap that patch memory is already within is just set.
  claim if old @backlog.memory <= cap {
    succeeds and identical(@device, old @device) and @backlog.memory == old @backlog.memory
  }

  claim if @backlog.memory <= cap {
    @cap() == cap
  } else {
    fails and @cap() == (old self).cap() and @threshold == old @threshold
  }

  // Nothing but bad blocks can keep the cap from being set.
  claim @backlog.memory <= cap or every block: Size {
    @backlog.entry(block) is none
      or (@backlog.is_marked(block) and (not (old self).is_sound() or D.may_fail(block)))
  }

  var failure: D.Failure? = none
  if @backlog.memory > cap { @settle_down_to(cap, edit failure) }
  proof if failure is none and @backlog.memory > cap { is_empty_if_all_done(@backlog) }
  if @backlog.memory <= cap {
    @backlog.set_cap(cap)
    @threshold = threshold_under(cap, @fetch_above)
  }

  if take failure is some(problem) { fail problem }
}

// Begins a call, and settles blocks until memory is down to `target`, or all that are left have
// failed in it.
fn File.settle_down_to(edit self, target: Size, edit failure: D.Failure?) {
  claim if (old self).is_sound() { @is_same_as(old self) }
  claim @reports(failure)
  claim @backlog.memory <= target
    or every patched in @backlog.blocks { patched.standing == :passed_over }

  @begin_call()
  loop {
    invariant if (old self).is_sound() { @is_same_as(old self) }
    invariant @reports(failure)

    @work_in_background(target, none, edit failure)
    if @backlog.memory <= target { break }
    @settle_in_turn(@backlog.next() else break, edit failure)
  }
}

// Gives the blocks that failed in earlier calls their turn again.
inline fn File.begin_call(edit self) {
  claim identical(self, File { ..old self, backlog: @backlog }) and @backlog.readmits(old @backlog)
  claim @backlog.passes_over_none()
  claim every block: Size { @backlog.waiting(block) == (old @backlog).turn(block) }
  claim every block: Size {
    every at: Int { @backlog.byte(block, at) == (old @backlog).byte(block, at) }
  }

  claim if (old self).is_sound() { @only_settles(old self) }

  @backlog.readmit()
}

// Settles what has arrived, and then moves the next blocks along while memory is above `target`.
// It gives up on the marked ones once more than `patience` of those have failed to be stored.
inline fn File.work_in_background(
  edit self,
  target: Size,
  patience: Int?,
  edit failure: D.Failure?,
) {
  claim if (old self).is_sound() { @only_settles(old self) }
  claim if (old self).reports(old failure) { @reports(failure) }
  claim @backlog.took_in_order(old @backlog, 0, 0)
  claim @has_filled_queue(target)
    or (patience is some(most) and @has_given_up(old @backlog, most, (old self).is_idle()))

  if @arrived_slot() is some(slot) { @settle_arrived(slot, edit failure) }
  if @should_fetch(target) { @start_fetches(target, patience, edit failure) }
}

fn File.should_fetch(self, target: Size) -> Bool {
  @backlog.memory > target and @background_count() < @queue_depth
}

// How many fetches are open. Each is held by the backlog or by the asks, and never by both.
fn File.open_count(self) -> Int { @backlog.fetch_count() + @asks.fetch_count() }

// How many of those are in the background's queue. The ones that asks started have their own.
fn File.background_count(self) -> Int { @open_count() - @asks.own_count }

// Settles the blocks that have arrived, of which `first` is one.
simd fn File.settle_arrived(edit self, first: Slot, edit failure: D.Failure?) {
  proved require first < @backlog.blocks.size and @backlog.blocks[first].is_fetching
  claim if (old self).is_sound() { @only_settles(old self) }
  claim if (old self).reports(old failure) { @reports(failure) }
  claim every block: Size { @backlog.waiting(block) == (old @backlog).waiting(block) }
  claim @backlog.readmits_none(old @backlog)

  var slot = first
  loop {
    invariant slot < @backlog.blocks.size and @backlog.blocks[slot].is_fetching
    invariant if (old self).is_sound() { @only_settles(old self) }
    invariant if (old self).reports(old failure) { @reports(failure) }
    invariant every block: Size { @backlog.waiting(block) == (old @backlog).waiting(block) }
    invariant @backlog.readmits_none(old @backlog)

    @settle(slot, edit failure)
    slot = @arrived_slot() else break
  }
}

simd fn File.start_fetches(edit self, target: Size, patience: Int?, edit failure: D.Failure?) {
  claim if (old self).is_sound() { @only_settles(old self) }
  claim if (old self).reports(old failure) { @reports(failure) }
  claim @backlog.took_in_order(old @backlog, 0, 0)
  claim @has_filled_queue(target)
    or (patience is some(most) and @has_given_up(old @backlog, most, (old self).is_idle()))

  var failed_retries = 0
  spec var retried = Blocks { numbers: [] }
  while @should_fetch(target) {
    invariant retried.numbers.size == failed_retries
      and @lists_failures(retried.numbers, (old self).is_idle())
    invariant every block in retried.numbers { (old @backlog).entry(block)?.standing == :marked }
    invariant @backlog.readmits_none(old @backlog)
    invariant @backlog.took_in_order(old @backlog, 0, 0)
    invariant if (old self).reports(old failure) { @reports(failure) }
    invariant if (old self).is_sound() { @only_settles(old self) }

    slot = @backlog.next_unfetched() else break
    if @needs_fetch(slot) {
      @start_fetch(slot)
      continue
    }

    PatchedBlock { block, standing, .. } = @backlog.blocks[slot]
    proof has_one_entry(@backlog, slot)
    prove not @is_sound() or @is_sound_at(block)
    prove @can_settle_at_once(block)
    @settle_in_turn(slot, edit failure)
    prove @backlog.took_in_order(old @backlog, 0, 0)
    prove if (old self).is_sound() { @only_settles(old self) }
    prove @lists_failures(retried.numbers, (old self).is_idle())
    if standing == :marked and @backlog.find(block) is not none {
      failed_retries += 1
      spec retried = Blocks { numbers: retried.numbers + [block] }
      if patience is some(most) and failed_retries > most {
        proof gives_up(self, old @backlog, retried, most, (old self).is_idle())
        break
      }
    }
  }
}

// A patched block whose old contents have arrived, if there is one. Asked-for blocks with no
// patches are picked up on the way.
inline fn File.arrived_slot(edit self) -> Slot? {
  claim if (old self).is_sound() { @only_settles(old self) }
  claim result is not some(slot)
    or (slot < @backlog.blocks.size and @backlog.blocks[slot].is_fetching)
  claim identical(@backlog, old @backlog)

  if @backlog.fetch_count() == 0 and @asks.is_empty() { return none }
  ticket = try @device.arrived_fetch()
  @backlog.fetched_slot(ticket) else @skip_unpatched(ticket)
}

// Closes the fetches that have arrived for no patched block, of which `first` is one, until it
// finds a patched block that has arrived. If one isn't an ask's, it was left open on the device
// before this file had it.
fn File.skip_unpatched(edit self, first: Ticket) -> Slot? {
  proved require every patched in @backlog.blocks { patched.fetch() != first }
  claim if (old self).is_sound() and (old @device).fetched_block(first) is not none {
    @only_settles(old self)
  }

  claim result is not some(slot)
    or (slot < @backlog.blocks.size and @backlog.blocks[slot].is_fetching)
  claim identical(@backlog, old @backlog)

  var ticket = first
  loop {
    invariant every patched in @backlog.blocks { patched.fetch() != ticket }
    invariant if (old self).is_sound() and (old @device).fetched_block(first) is not none {
      @only_settles(old self) and @device.fetched_block(ticket) is not none
    }

    @close_unpatched(ticket)
    next = try @device.arrived_fetch()
    if next == ticket { panic("the device reported a fetch that was closed") }
    if @backlog.fetched_slot(next) is some(slot) { return slot }
    ticket = next
  }
}

// If an ask's fetch has failed, a later ask tries again.
fn File.close_unpatched(edit self, ticket: Ticket) {
  proved require every patched in @backlog.blocks { patched.fetch() != ticket }
  claim identical(@backlog, old @backlog)
  claim if (old self).is_sound() and (old @device).fetched_block(ticket) is not none {
    @only_settles(old self)
  }

  block = @asks.fetched_block(ticket) else {
    @device.cancel_fetch(ticket)
    proof if (old self).is_sound() and (old @device).fetched_block(ticket) is not none {
      prove every other: Size { @is_sound_at(other) } by { prove (old self).is_sound_at(other) }
    }

    return
  }

  prove not @is_sound() or @is_sound_at(block)
  @pick_up(block) catch _ {}
}
