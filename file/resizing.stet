// Resizing: a cut reaches the device, the patches, the asks and the copies, in that order.

part of patchwork

// Cuts the file short, or extends it with zeros. It never fetches a block or waits for one.
pub fn File.resize(edit self, size: Size) fails D.Failure {
  claim if (old self).is_sound() {
    if fails {
      @is_same_as(old self)
    } else {
      @is_sound() and @size == size and every at: Size {
        @byte(at) == if at < min(size, old @size) { (old self).byte(at) } else { 0 }
      }
    }
  }

  claim if (old self).is_sound() { @device.starts_no_fetch(old @device) }

  // The device is cut at once, so that it never holds bytes which growth could bring back. It only
  // grows when a block is stored or the file is flushed, so that the new blocks need no fetch.
  if size < @device.size() { @device.resize(size) }
  if size >= @size {
    @size = size
    return
  }

  spec is_sound = (old self).is_sound()
  spec cut_device = self
  prove if is_sound {
    every block: Size { @can_cut_patches(block, size) }
  } by {
    prove every block: Size { @can_cut_patches(block, size) } by {
      prove (old self).is_sound_at(block)
    }
  }

  @cut_patches(size)
  spec without_patches = self
  prove if is_sound {
    every block: Size { @can_cut_ask(block, size) }
  } by {
    prove every block: Size { @can_cut_ask(block, size) } by { prove (old self).is_sound_at(block) }
  }

  @cut_asks(size)
  spec without_asks = self
  @copies.cut(size, @size, @block_size)
  @size = size
  proof if is_sound {
    prove every block: Size { @is_sound_at(block) } by {
      prove (old self).is_sound_at(block)
      prove without_patches.is_cut(cut_device, block, size, true)
      prove without_patches.has_handed_back(cut_device, block, size)
      prove without_patches.has_open_fetch(block, size)
      prove without_asks.has_cut_ask(without_patches, block, size, true)
      prove every at in 0..@block_size {
        @device.stored_byte(block, at)
          == if block * @block_size + at < size { (old @device).stored_byte(block, at) } else { 0 }
      }

      prove @has_sound_patches(block)
      prove @has_sound_copy(block)
      prove @has_sound_ask(block)
      prove @is_rightly_skippable(block)
    }

    prove every at: Size {
      @byte(at) == if at < size { (old self).byte(at) } else { 0 }
    } by {
      prove without_patches.is_cut(cut_device, at / @block_size, size, true)
      prove @device.stored_byte(at / @block_size, at % @block_size)
        == if at < size {
          (old @device).stored_byte(at / @block_size, at % @block_size)
        } else {
          0
        }
    }
  }
}

// Drops the patches from `size` on. If a block is left with none, its fetch goes back to its ask,
// or else is canceled.
fn File.cut_patches(edit self, size: Size) {
  spec can_cut = (old @device).is_modeled()
    and (old @device).shape().block_size == old @block_size
    and every block: Size { (old self).can_cut_patches(block, size) }

  proved require size < @size
  claim identical(self, File { ..old self, device: @device, backlog: @backlog, asks: @asks })
  claim if can_cut {
    @device.keeps_bytes(old @device)
      and @device.starts_no_fetch(old @device)
      and (every block: Size { @is_cut(old self, block, size, true) })
      and (every block: Size { @has_handed_back(old self, block, size) })
      and every block: Size { @has_open_fetch(block, size) and @has_open_ask(block, size) }
  }

  claim every block in 0..size / @block_size {
    identical(@backlog.entry(block), (old @backlog).entry(block))
  }

  cut = @backlog.blocks_in(size / @block_size, @size.ceil_div(@block_size))
  for done, block in cut {
    invariant if can_cut {
      @device.keeps_bytes(old @device)
        and @device.starts_no_fetch(old @device)
        and every other: Size { @is_cut(old self, other, size, cut[..done].has(other)) }
    }

    invariant if can_cut {
      every other: Size { @has_handed_back(old self, other, size) }
    }

    invariant if can_cut {
      every other: Size { @has_open_fetch(other, size) }
    }

    invariant if can_cut {
      every other: Size { @has_open_ask(other, size) }
    }

    invariant every other in 0..size / @block_size {
      identical(@backlog.entry(other), (old @backlog).entry(other))
    }

    prove if can_cut { @has_open_fetch(block, size) and @has_open_ask(block, size) }
    fetch = @backlog.truncate(block, max(size - block * @block_size, 0)) else continue
    prove if can_cut { @device.is_all_current(fetch.ticket, block, fetch.old_size) }
    if @asks.has(block) {
      @asks.set_fetch(block, fetch)
    } else {
      @device.cancel_fetch(fetch.ticket)
    }
  }
}

// Cuts the fetches that the asks hold, which are canceled if nothing is left of their blocks. The
// patches have been cut already.
fn File.cut_asks(edit self, size: Size) {
  spec can_cut = (old @device).is_modeled()
    and every block: Size { (old self).can_cut_ask(block, size) }

  proved require size < @size
  claim identical(self, File { ..old self, device: @device, asks: @asks })
  claim if can_cut {
    @device.keeps_bytes(old @device)
      and @device.starts_no_fetch(old @device)
      and every block: Size { @has_cut_ask(old self, block, size, true) }
  }

  cut = @asks.blocks_in(size / @block_size, @size.ceil_div(@block_size))
  for done, block in cut {
    invariant if can_cut {
      @device.keeps_bytes(old @device)
        and @device.starts_no_fetch(old @device)
        and every other: Size { @has_cut_ask(old self, other, size, cut[..done].has(other)) }
    }

    left = size - block * @block_size
    if left <= 0 {
      fetch = @asks.remove(block)?.fetch else panic("a block that's cut off has no patches")
      @device.cancel_fetch(fetch.ticket)
    } else if @asks.get(block)?.fetch is some(fetch) and left < fetch.old_size {
      @asks.set_fetch(block, Fetch { ..fetch, old_size: left })
    }
  }
}
