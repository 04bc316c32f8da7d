# Notes

## Rules that must always hold
1. Every read shows all my earlier writes and truncations, whatever order fetches finish in.
2. Bytes that I cut off never come back. If the file grows again, they read as zeros.
3. A block that my writes cover completely is written without starting a fetch.
4. Patch memory never exceeds its cap, however many blocks are marked.
5. Wherever the file chooses a block to fetch or wait for, marked blocks come after all the others, and
   the one holding the most patch memory is first within each group.
6. A small write doesn't wait for the disk while there's room for its patch.
7. No write that succeeded is lost, even if the device fails for a while. After a flush that succeeds,
   the device holds exactly the file.
8. After any flush, even one that fails, every block on which the device didn't fail is stored with all
   my writes, and the blocks that still have patches are exactly the marked ones.
9. A bad block never makes a write to other blocks fail.
10. Every call ends, however the device fails.
11. Copies never change my data: reads give the same bytes, and a successful flush leaves the same file,
    whatever was kept or asked for.
12. No more blocks are kept than the limit, and none is fetched while it's kept.
13. If an ask answers *ready*, a read of that range straight afterwards succeeds with no fetch or wait.
14. Setting a cap that patch memory is already within succeeds, and doesn't touch the device.
15. A file whose cap is set before any other call behaves just like one that was opened with that cap.
16. Apart from copies, memory and a call's time don't grow with the number of finished fetches.
17. A read fails only if a fetch that it needs fails.
18. A write fails only if it's too large, or if a fetch or store that it started itself fails on one of its
    own blocks.

## Other rules that a user would notice
- Background fetches start only once patch memory passes a threshold, or when the caller polls,
  flushes or sets a cap below patch memory. If a block is covered after its fetch has started, the fetch
  is canceled.
- A threshold that was left at its default is half of whichever cap is in force. So is one that was given,
  while it's above that cap, even on opening. It applies again whenever the cap is at least as large, and one
  that equals the cap means that writes start no background fetches.
- A write's background work fills the queue, unless the bound on its retries (below) stops it.
- "Settled first" is about the file's choices: the block that it fetches next, and the block that it
  waits for. One whose old contents have already arrived isn't held back for another.
- Patch memory is the patched bytes and their bookkeeping, and "the most" is measured in the same way.
- The cap bounds that counted memory, and not the process's. README.md has to give the measured real
  figures.
- The "reads" that are in flight during a truncation are the fetches of blocks. A caller's own read
  returns only once it has its bytes.
- A patched block is *marked* when the device fails to fetch or store it, in any call. It keeps its
  patches and takes more as usual. The mark goes only when the block is stored or its patches are all
  cut off.
- The part of a write that can fail is one that has to be stored: one that covers its block, that's written
  through, or that has no room while its own block is the next to wait for. It isn't held as a patch instead.
- If such a part takes up a fetch that an earlier call started, and that fails, it tries once with a fetch of
  its own. An asked-for block is kept if that fetch and the store succeed. A read or a flush doesn't try again.
- Background work that fails just marks its block. A fetch that has arrived and fails is background work,
  even if a write that needs room comes across it.
- A block that fails isn't chosen again in the same call, even if it's the fullest of the marked ones.
- Marked blocks don't take turns. So if more than `queue_depth` blocks stay bad and are the fullest, polls
  may never reach the other marked blocks. A flush does.
- If a write needs room and the block that it waits for fails, it waits for no other: that part of it is
  written through. This holds for each block, so a write across two blocks may wait once for each.
- A write that fails may have been made in some of its blocks, each wholly or not at all.
- A marked block that needs no fetch is retried by storing it. A write's background work stops once more
  than `queue_depth` of those retries have failed, so that a full device doesn't make each write try them
  all.
- A poll that meets a failure does the rest of its work, and then passes on the first one.
- A flush tries every patched block once, gives the device the file's size, and then passes on the first
  failure.
- Setting a cap below patch memory settles blocks as a flush does, kept and asked-for ones too. Once patch
  memory is within the new cap, it starts no more fetches and waits for none, and the open ones carry on
  in the background. It passes over the blocks that fail, sets the cap, and passes on the first failure.
- If the blocks that fail hold more than a new cap, all the others are settled, the cap and the threshold
  stay as they were, and the first failure is passed on.
- Lowering the cap settles the blocks that have arrived, even once patch memory is within it. If one of
  them fails, so does the call.
- A read that fails may have filled part of its buffer. It cancels the fetches that it started, and
  still counts as a use of all its blocks that are kept.
- A patch that wouldn't fit under the cap even by itself is written through, so a cap of 0 gives plain
  read-modify-write.
- A short last block, or one past the device's end, keeps its patches until it's full or is chosen to
  be settled, so that appends need no fetch. If they cover its old bytes, it gets none then, and one
  that's in flight isn't waited for.
- Everything before the device's end counts as old bytes. So a gap is fetched like any other block once
  a later one is stored, even by the same write, and so is a short last block that a poll has stored.
- Blocks that hold the same amount are settled in no particular order.
- A read of old bytes that aren't patched fetches their block unless it's kept, and then settles it if it
  has patches. If only the store fails, the block is marked and keeps its patches, and the read goes on.
- A block becomes kept when it's fetched for a read or an ask, and not when it's fetched only to be settled
  or written through. Reading a kept block shows its patches, and neither fetches nor stores it.
- A write to a kept block is a patch, counted and settled in the usual order, but with no fetch. The block
  stays kept, as it does when a write covers it.
- With no room for another copy, the block that has gone longest unused loses its copy, but never its
  patches. The uses are being read, being asked for and becoming kept. One call's blocks don't push each
  other out, and are used in rising order.
- One call's blocks are those in the range of a read or an ask. Others that it picks up become kept in the
  order that they're picked up, and push out one of an ask's own blocks only if nothing else is kept.
- A read that spans more blocks than the limit takes bytes from the copies, but adds none of its own and
  counts as no use. It does keep an asked-for block that it picks up.
- An ask that spans more blocks than the limit counts as no use, whatever it answers.
- A truncation drops the copies, and cancels the asks, of the blocks that it cuts off wholly.
- An ask never waits or fails, and ignores what lies past the file's end. It picks up what has arrived, and
  then answers *ready*, *too large* or *not yet*, whichever applies first. For the last, it starts the
  missing fetches, lowest block first, while fewer than `queue_depth` of asks' fetches are open.
- Reads, asks and settling share a block's open fetch. It counts toward the queue of whichever started it,
  so asks and background work never take each other's room.
- Whichever call picks up an asked-for block keeps it, and settles it if it has patches. If a write covers
  it first, the fetch is canceled and it isn't kept. A flush waits for no block that has no patches.
- A block that the background is fetching counts as asked for once an ask needs its old bytes, or if it's
  in the range of the ask that picks it up.
- A block that's fetched for a read or an ask is kept as usual even if its store then fails, whichever call
  picks it up. A failed fetch makes no new copy and drops none, and nor does a store that fails while a write
  is written through.
- A write with no room may pick up its own block's asked-for fetch, which is background work. If the store
  then fails, the block is kept, even if the write is then written through and fails.
- If it's that fetch which has failed, the ask is over. So the block isn't kept when the write then fetches it.
- An asked-for short block whose old bytes are then all patched is kept once it's stored, though its fetch is
  canceled. So is such a block in the range of the ask that settles it.
- For a block with no patches, a failed fetch fails only a read that takes it up, and a later ask tries again.
- The ask that picks up a failed fetch may start it again if the block has no patches. A patched block is
  passed over until the next call.
- A truncation reaches the device at once. Growth reaches it with a stored block or a flush.
- A new file can be opened on the device of one that was dropped. It holds what was stored there, and
  cancels the old file's fetches as it comes across them.
- An empty write doesn't grow the file. A read past the end returns 0.
- A file holds at most 2^56 bytes, and a write past that fails with `TooLarge`. A block is smaller than
  4 GiB.
