// Resizing: a cut reaches the device, the patches, the asks and the copies, in that order.

part of patchwork

// Cuts the file short, or extends it with zeros. It never fetches a block or waits for one.
pub fn File.resize(edit self, size: Size) fails D.Failure {
  claim if (old self).is_sound() {
    if fails {
      @is_same_as(old self)
    } else {
      @is_sound() and @size == size and every at: Size {
        @byte(at) == if at < min(size, old @size) { (old self).byte(at) } else { 0 }
      }
    }
  }

  claim if (old self).is_sound() { @device.starts_no_fetch(old @device) }

  // The device is cut at once, so that it never holds bytes which growth could bring back. It only
  // grows when a block is stored or the file is flushed, so that the new blocks need no fetch.
  if size < @device.size() { @device.resize(size) }
  if size < @size {
    spec device = @device
    cut = @backlog.blocks_in(size / @block_size, @size.ceil_div(@block_size))
    for done, block in cut {
      invariant if (old self).is_sound() {
        @device.keeps_bytes(device)
          and @device.starts_no_fetch(device)
          and every other: Size { @is_cut(old self, other, size, cut[..done].has(other)) }
      }

      invariant if (old self).is_sound() {
        every other: Size { @has_open_ask(other, size) }
      }

      invariant every other in 0..size / @block_size {
        identical(@backlog.entry(other), (old @backlog).entry(other))
      }

      unneeded = @backlog.truncate(block, max(size - block * @block_size, 0))
      if unneeded is some(ticket) and not @asks.has(block) { @device.cancel_fetch(ticket) }
    }

    prove if (old self).is_sound() {
      every block: Size { @is_cut(old self, block, size, true) }
    }

    prove if (old self).is_sound() {
      every block: Size { @can_cut_ask(block, size) }
    } by {
      prove every block: Size { @can_cut_ask(block, size) } by {
        prove (old self).is_sound_at(block)
      }
    }

    spec without_patches = self
    @cut_asks(size)
    spec without_asks = self
    @copies.cut(size, @size, @block_size)
    @size = size
    proof if (old self).is_sound() {
      prove every block: Size { @is_sound_at(block) } by {
        prove (old self).is_sound_at(block)
        prove without_patches.is_cut(old self, block, size, true)
        prove without_asks.has_cut_ask(without_patches, block, size, true)
        prove every at in 0..@block_size {
          @device.stored_byte(block, at)
            == if block * @block_size + at < size {
              (old @device).stored_byte(block, at)
            } else {
              0
            }
        }

        prove @has_sound_patches(block)
        prove @has_sound_copy(block)
        prove @has_sound_ask(block)
      }

      prove every at: Size {
        @byte(at) == if at < size { (old self).byte(at) } else { 0 }
      } by {
        prove without_patches.is_cut(old self, at / @block_size, size, true)
        prove @device.stored_byte(at / @block_size, at % @block_size)
          == if at < size {
            (old @device).stored_byte(at / @block_size, at % @block_size)
          } else {
            0
          }
      }
    }

    return
  }

  @size = size
}

// Cancels the asks' fetches of the blocks that a truncation cuts off wholly, and notes how much is
// left of the block that it cuts through. The patches have been cut already.
fn File.cut_asks(edit self, size: Size) {
  spec can_cut = (old @device).is_modeled()
    and every block: Size { (old self).can_cut_ask(block, size) }

  proved require size < @size
  claim identical(self, File { ..old self, device: @device, asks: @asks })
  claim if can_cut {
    @device.keeps_bytes(old @device)
      and @device.starts_no_fetch(old @device)
      and every block: Size { @has_cut_ask(old self, block, size, true) }
  }

  cut = @asks.blocks_in(size / @block_size, @size.ceil_div(@block_size))
  for done, block in cut {
    invariant if can_cut {
      @device.keeps_bytes(old @device)
        and @device.starts_no_fetch(old @device)
        and every other: Size { @has_cut_ask(old self, other, size, cut[..done].has(other)) }
    }

    ask = @asks.remove(block) else panic("the block has been asked for")
    left = max(size - block * @block_size, 0)
    if left == 0 {
      @device.cancel_fetch(ask.ticket)
    } else {
      is_patched = @backlog.find(block) is not none
      @asks.add(block, Ask { ..ask, old_size: min(ask.old_size, left), is_patched })
    }
  }
}
