# Notes

## Rules that must always hold
1. Every read shows all my earlier writes and truncations, whatever order fetches finish in, and whatever was
   kept or asked for. Bytes that I cut off never come back: if the file grows again, they read as zeros.
2. A block that my writes cover completely is written without starting a fetch.
3. Patch memory never exceeds its cap, however many blocks are marked. The cap bounds that counted memory and
   not the process's, so README.md has to give the measured real figures.
4. Wherever the file chooses a block to fetch or wait for, marked blocks come after all the others, and
   the one holding the most patch memory is first within each group.
5. A small write doesn't wait for the disk while there's room for its patch.
6. No write that succeeded is lost, even if the device fails for a while. After any flush, every block on which
   the device didn't fail is stored with all my writes, and the blocks that still have patches are exactly the
   marked ones. After one that succeeds, the device holds exactly the file, whatever was kept or asked for.
7. A write fails only if it's too large, or if a fetch or store that it started itself fails on one of its
   own blocks. So a bad block never makes a write to other blocks fail.
8. A read fails only if a fetch that it needs fails.
9. Every call ends, however the device fails.
10. No more blocks are kept than the limit, and none is fetched while it's kept.
11. If an ask answers *ready*, a read of that range straight afterwards succeeds with no fetch or wait.
12. Setting a cap that patch memory is already within succeeds, and doesn't touch the device. A file whose cap is
    set before any other call behaves just like one that was opened with that cap.
13. Apart from copies, memory and a call's time don't grow with the number of finished fetches.

## Other rules that a user would notice
These are the ones that neither SPEC.md nor README.md gives.

### Writing and settling
- A threshold that equals the cap means that writes start no background fetches.
- If a block is covered after its fetch has started, the fetch is canceled.
- A block whose old contents have arrived isn't held back for a fuller one. Blocks that hold the same amount are
  settled in no particular order.
- A write's part of a block is *written through*, which is to fetch and store the block at once, if it couldn't fit
  under the cap even by itself, or if it has no room and its own block is the next to wait for. So a cap of 0 gives
  plain read-modify-write.
- A short last block, or one past the device's end, keeps its patches until it's full or is chosen to be settled.
  If they cover its old bytes, a fetch that's in flight isn't waited for.
- Everything before the device's end counts as old bytes. So a gap is fetched like any other block once a later one
  is stored, even by the same write, and so is a short last block that a poll has stored.
- A read that fetches a patched block also settles it. Reading a kept block doesn't store it.
- Growth reaches the device with a stored block or a flush.
- Lowering the cap below patch memory settles all the blocks that have arrived, even once memory is within it. If
  one of them fails, so does the call.

### Failures
- The part of a write that has to be stored, and so can fail, is one that covers its block or is written through.
  If it fails, it isn't held as a patch instead.
- If a write needs room and the block that it waits for fails, it waits for no other, and that part of it is
  written through. This holds for each block, so a write across two blocks may wait once for each.
- Picking up a fetch that has arrived is background work, even for a write that needs room and finds its own block.
- Only a write tries again when an earlier call's fetch fails. A read or a flush doesn't.
- A marked block takes more patches as usual. One that needs no fetch is retried by storing it.
- A read that fails may have filled part of its buffer. It cancels the fetches that it started, and still counts as
  a use of all its blocks that are kept.
- For a block with no patches, a failed fetch marks nothing, and fails only a read that takes it up. The ask that
  picks up that failure may start the fetch again, whereas a patched block waits for the next call.

### Which blocks are kept
- A block that's fetched only to be settled or written through doesn't become kept. One that's kept stays so when
  it's settled or covered, and losing its copy never loses its patches.
- Whichever call picks up an asked-for block keeps it, and settles it if it has patches. If a write covers it first,
  it isn't kept.
- A block that the background is fetching counts as asked for once an ask needs its old bytes, or if it's in the
  range of the ask that picks it up.
- An asked-for short block whose old bytes are then all patched is kept once it's stored, though its fetch is
  canceled. So is such a block in the range of the ask that settles it.
- A block that's fetched for a read or an ask is kept even if its store then fails. That holds when a write with no
  room picks up its own block's asked-for fetch, even if the write is then written through and fails.
- If that fetch has failed instead, the ask is over, and the block isn't kept when the write then fetches it.
- A write that's written through while its block's ask is open keeps the block if it stores it, even after trying
  again with its own fetch. If its store fails, it makes no copy and drops none, and nor does any failed fetch.
- Becoming kept counts as a use, as being read or asked for does. The blocks in the range of one read or ask don't
  push each other out, and are used in rising order. Others that it picks up become kept in the order that they're
  picked up, and push out one of an ask's own blocks only if nothing else is kept.
- A read or an ask that spans more blocks than the limit counts as no use. Such a read does keep an asked-for block
  that it picks up.

### Asks' fetches
- Reads, asks and settling share a block's open fetch. It counts toward the queue of whichever started it, so asks
  and background work never take each other's room.
- A flush or a lower cap waits for no block that has no patches.
- A truncation cancels the asks of the blocks that it cuts off wholly.

### Edges
- A new file can be opened on the device of one that was dropped. It holds what was stored there, and cancels the
  old file's fetches as it comes across them.
- The "reads" that SPEC.md has in flight during a truncation are fetches. A caller's own read returns only once it
  has its bytes.
- An empty write doesn't grow the file. A read past the end returns 0.
- A file holds at most 2^56 bytes, and a write past that fails with `TooLarge`. A block is smaller than 4 GiB.
