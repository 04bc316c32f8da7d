// The lemmas that carry a change to one block over to the whole file.

part of patchwork

// A change that's confined to one block, and leaves it sound, leaves the whole file sound.
proof fn stays_sound<D: Device>(file: File<D>, before: File<D>, block: Size) {
  require before.is_sound(), file.block_size == before.block_size, file.size >= before.size
  require file.buffer.size == file.block_size, file.device.is_modeled()
  require file.device.shape().block_size == file.block_size, file.device.shape().size <= file.size
  require file.backlog.differs_only_in(before.backlog, block)
  require file.copies.sets_only(before.copies, block), file.copies.limit == before.copies.limit
  require file.asks.differs_only_in(before.asks, block)
  require file.device.changes_only(before.device, block), file.is_sound_at(block)
  claim file.changes_only(before, block)
}

// If it also leaves that block's bytes as they were, it leaves the whole file so.
proof fn stays_same<D: Device>(file: File<D>, before: File<D>, block: Size) {
  require before.is_sound(), file.block_size == before.block_size, file.size == before.size
  require file.buffer.size == file.block_size, file.device.is_modeled()
  require file.device.shape().block_size == file.block_size, file.device.shape().size <= file.size
  require file.backlog.differs_only_in(before.backlog, block)
  require file.copies.sets_only(before.copies, block), file.copies.limit == before.copies.limit
  require file.asks.differs_only_in(before.asks, block)
  require file.device.changes_only(before.device, block), file.is_sound_at(block)
  require file.has_same_bytes(before, block)
  claim file.changes_only(before, block) and file.is_same_as(before)
  claim if file.leaves_alone(before, block) { file.only_settles(before) }

  stays_sound(file, before, block)
}

// Which copy goes next makes no difference to the file's bytes, or to what a read would fetch.
proof fn outlasts_use<D: Device>(file: File<D>, before: File<D>) {
  require identical(file, File { ..before, copies: file.copies })
  require file.copies.is_same_as(before.copies), file.copies.limit == before.copies.limit
  require every block: Size {
    file.copies.is_skippable(block) == before.copies.is_skippable(block)
  }

  claim if before.is_sound() { file.is_same_as(before) }
}

// Fetching or settling a patched block changes none of the file's bytes.
proof fn is_settling<D: Device>(file: File<D>, before: File<D>, block: Size) {
  require file.changes_only(before, block),
    file.has_same_bytes(before, block),
    file.size == before.size
  require before.backlog.entry(block) is not none
  claim file.only_settles(before)
}

proof fn changes_add_up<D: Device>(file: File<D>, middle: File<D>, before: File<D>, block: Size) {
  require before.is_sound(), middle.changes_only(before, block), file.changes_only(middle, block)
  require file.block_size == middle.block_size, middle.block_size == before.block_size
  claim file.changes_only(before, block)
}

proof fn is_written_throughout<D: Device>(
  file: File<D>,
  before: File<D>,
  offset: Size,
  bytes: [u8],
) {
  require file.block_size == before.block_size
  require every block: Size { file.has_write(before, block, offset, bytes) }
  claim every at: Size {
    file.byte(at) == (bytes.get(at - offset) else before.byte(at))
  } by {
    prove file.has_write(before, at / file.block_size, offset, bytes)
  }
}

proof fn gives_up<D: Device>(
  file: File<D>,
  before: Backlog,
  retried: Blocks,
  patience: Int,
  is_idle: Bool,
) {
  require retried.numbers.size > patience, file.lists_failures(retried.numbers, is_idle)
  require every block in retried.numbers { before.entry(block)?.standing == :marked }
  claim file.has_given_up(before, patience, is_idle)
}
