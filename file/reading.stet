// Reading: choosing where each block's bytes come from, and then getting them.

part of patchwork

// Where a read gets a span's bytes.
type Source =
  // From patches and zeros alone.
  | memory

  // From patches and a copy.
  | kept

  // By settling a patched block, whose fetch an earlier call started, or the read did.
  | already_fetching
  | settling

  // From a fetch of a block that has no patches, which is an ask's or the read's own.
  | asked
  | fetch(Ticket)

// Fills `into` with the bytes from `offset` on, and returns how many there were. That's fewer than
// `into.size` only at the end of the file. It fetches only blocks that aren't kept and whose
// patches don't have the answer. It then keeps them, unless it spans more blocks than the limit.
// It fails only if one of those fetches does. A patched block that can't be stored is just marked.
pub fn File.read(edit self, offset: Size, edit into: [u8]) -> Size fails D.Failure {
  claim if (old self).is_sound() { @is_same_as(old self) }
  claim if succeeds { result == (old @size - offset).clamp(0, into.size) }
  claim if (old self).is_sound() {
    fails or every i in 0..into.size {
      into[i] == if i < result { (old self).byte(offset + i) } else { (old into)[i] }
    }
  }

  claim if (old self).is_sound() and (old self).can_read_at_once(offset, into.size) {
    succeeds and identical(@device, old @device)
  }

  // However stores fail, what can be fetched can be read.
  claim if (old self).is_sound() { succeeds or @touches_unreadable_block(offset, into.size) }

  count = min(into.size, @size - offset)
  if count <= 0 { return 0 }

  @copies.begin_use(offset / @block_size, (offset + count).ceil_div(@block_size))
  proof outlasts_use(self, old self)
  @read_blocks(offset, count, edit into) catch problem {
    spec ended = self
    @copies.end_use()
    proof outlasts_use(self, ended)
    fail problem
  }

  spec ended = self
  @copies.end_use()
  proof outlasts_use(self, ended)
  count
}

fn File.read_blocks(edit self, offset: Size, count: Size, edit into: [u8]) {
  proved require 0 < count <= min(into.size, @size - offset)
  claim if (old self).is_sound() { @is_same_as(old self) }
  claim if (old self).is_sound() {
    fails or every i in 0..into.size {
      into[i] == if i < count { (old self).byte(offset + i) } else { (old into)[i] }
    }
  }

  claim if (old self).is_sound() and (old self).can_read_at_once(offset, count) {
    succeeds and identical(self, old self)
  }

  claim if (old self).is_sound() { succeeds or @touches_unreadable_block(offset, count) }

  // Fetches run ahead of the copying, so that a long read waits for many blocks at once.
  first = offset / @block_size
  end = (offset + count).ceil_div(@block_size)
  var sources = Deque<Source>()
  spec is_at_once = @is_sound() and @can_read_at_once(offset, count)
  for block in first..end {
    invariant sources.size <= end - block
    invariant if is_at_once {
      identical(self, old self)
        and every i, source in sources.items() { @is_at_hand(block + i, source) }
    }

    invariant if (old self).is_sound() {
      @is_same_as(old self) and every i, source in sources.items() {
        @can_read_from(
          block + i,
          offset - (block + i) * @block_size,
          offset + count - (block + i) * @block_size,
          source,
        )
      }
    }

    invariant if (old self).is_sound() {
      every i in 0..into.size {
        into[i]
          == if i < count and offset + i < block * @block_size {
            (old self).byte(offset + i)
          } else {
            (old into)[i]
          }
      }
    }

    while sources.size < min(@queue_depth, end - block) {
      invariant sources.size <= end - block
      invariant if is_at_once {
        identical(self, old self)
          and every i, source in sources.items() { @is_at_hand(block + i, source) }
      }

      invariant if (old self).is_sound() {
        @is_same_as(old self) and every i, source in sources.items() {
          @can_read_from(
            block + i,
            offset - (block + i) * @block_size,
            offset + count - (block + i) * @block_size,
            source,
          )
        }
      }

      ahead = block + sources.size
      prove if is_at_once { not (old self).lacks(ahead, offset, count) }
      span = @span(ahead, offset, count)
      prove if is_at_once { not @is_missing(ahead, span) }
      sources.push_back(@start_reading(ahead, span))
    }

    source = sources.pop_front() else panic("this block's read has been started")
    prove block * @block_size < offset + count
    @read_block(block, @span(block, offset, count), source, edit into) catch problem {
      prove not is_at_once
      prove if (old self).is_sound() {
        -count < offset - block * @block_size < @block_size and D.may_fail_to_fetch(block)
      }

      for done, unread in sources {
        invariant if (old self).is_sound() {
          @is_same_as(old self)
            and every i in done..sources.size { @can_abandon(block + 1 + i, sources.items()[i]) }
        }

        @abandon_reading(block + 1 + done, unread)
      }

      fail problem
    }
  }
}

fn File.start_reading(edit self, block: Size, span: Span) -> Source {
  proved require span.end <= @block_size
  claim if (old self).is_sound() {
    @is_same_as(old self)
      and @changes_only(old self, block)
      and @can_read_from(block, span.start, span.end, result)
  }

  claim if not (old self).is_missing(block, span) {
    identical(self, old self) and @is_at_hand(block, result)
  }

  if not @needs_old(block, span.start, span.end) { return :memory }
  if @copies.has(block) { return :kept }
  slot = @backlog.find(block) else {
    if @asks.has(block) { return :asked }
    ticket = @fetch(block)
    proof if (old self).is_sound() { stays_same(self, old self, block) }
    return :fetch(ticket)
  }

  if @backlog.blocks[slot].is_fetching { return :already_fetching }
  prove not @is_sound() or @is_sound_at(block)
  @start_fetch(slot)
  :settling
}

// In a read that spans more than the limit, an asked-for block may have pushed out a copy since it
// was chosen as a source. Then that block's read starts again.
fn File.read_block(edit self, block: Size, span: Span, source: Source, edit into: [u8]) {
  proved require span.end <= @block_size
  claim if (old self).can_read_span(block, span, source) {
    @has_read_span(old self, block, span, old into, into, succeeds)
  }

  claim if (old self).is_at_hand(block, source) { succeeds and identical(self, old self) }

  if source is not :kept or @copies.has(block) {
    return @finish_reading(block, span, source, edit into)
  }

  restarted = @start_reading(block, span)
  spec middle = self
  @finish_reading(block, span, restarted, edit into) catch problem {
    proof if (old self).is_sound() and block * @block_size < old @size {
      changes_add_up(self, middle, old self, block)
    }

    fail problem
  }

  proof if (old self).is_sound() and block * @block_size < old @size {
    changes_add_up(self, middle, old self, block)
  }
}

fn File.finish_reading(edit self, block: Size, span: Span, source: Source, edit into: [u8]) {
  proved require span.end <= @block_size
  claim if (old self).can_read_span(block, span, source) {
    @has_read_span(old self, block, span, old into, into, succeeds)
  }

  claim if (old self).is_at_hand(block, source) { succeeds and identical(self, old self) }

  Span { start, end, at } = span
  prove not @is_sound() or @is_sound_at(block)
  edit window = into[at..at + end - start]
  match source {
    :memory => {
      window.fill(0)
      if @backlog.get(block) is some(patched) { patched.patches.paint(start, edit window) }
    }
    :kept => {
      contents = @copies.get(block) else panic("the block is still kept")
      window.copy_from(contents[start..end])
      if @backlog.get(block) is some(patched) { patched.patches.paint(start, edit window) }
    }
    :already_fetching | :settling => {
      slot = @backlog.find(block) else panic("nothing else settles a block during a read")
      @settle_for_read(slot, start, edit window)
    }
    :asked => {
      @pick_up(block)
      window.copy_from(@buffer[start..end])
    }
    :fetch(ticket) if @copies.is_in_use(block) => {
      @keep_fetched(block, ticket, @block_size)
      window.copy_from(@buffer[start..end])
    }
    :fetch(ticket) => {
      spec can_read = @can_read_span(block, span, source)
      @device.finish_and_copy(ticket, edit @buffer, start, edit window) catch problem {
        proof if can_read { stays_same(self, old self, block) }
        fail problem
      }

      proof if can_read { stays_same(self, old self, block) }
    }
  }
}

// Cancels the fetch that `start_reading` started for a block, if it started one.
fn File.abandon_reading(edit self, block: Size, source: Source) {
  claim if (old self).is_sound() and (old self).can_abandon(block, source) {
    @is_same_as(old self) and @changes_only(old self, block)
  }

  prove not @is_sound() or @is_sound_at(block)
  match source {
    :memory | :kept | :already_fetching | :asked => {}
    :settling => {
      slot = @backlog.find(block) else panic("nothing else settles a block during a read")
      @device.cancel_fetch(@backlog.take_fetch(slot) else panic("the read's fetch is still open"))
    }
    :fetch(ticket) => @device.cancel_fetch(ticket)
  }

  proof if (old self).is_sound() and (old self).can_abandon(block, source) {
    stays_same(self, old self, block)
  }
}
