# Notes

## Open questions about the spec
- **Should a call choose a block again once it has failed in that call?** It doesn't, though that block
  may be the fullest of the marked ones. Otherwise a poll would never end at a block that needs no fetch
  and can't be stored, and with a queue's depth of 1, one bad block would keep the other marked ones
  from recovering.
- **Should marked blocks take turns?** They don't, since the fullest is first. So if more than
  `queue_depth` blocks stay bad and are the fullest, polls may never reach the other marked blocks. A
  flush does.
- **Does "it waits for no other" cover the whole write, or one part?** It's taken to be the part in one
  block. A write across two blocks may wait for room for each, so that it can still patch a bad one.
- **When can't a write be made?** When the device fails on a part that has to be stored: one that covers
  its block, that's written through, or that has no room while its own block is the next to wait for. It
  isn't held as a patch instead. A fetch that has arrived and fails is background work, even if a write
  that needs room comes across it.

## Rules that must always hold
1. Every read shows all my earlier writes and truncations, whatever order fetches finish in.
2. Bytes that I cut off never come back. If the file grows again, they read as zeros.
3. A block that my writes cover completely is written without starting a fetch.
4. Patch memory never exceeds its cap, however many blocks are marked.
5. Wherever the file chooses a block to fetch or wait for, marked blocks come after all the others, and
   the one holding the most patch memory is first within each group.
6. A small write doesn't wait for the disk while there's room for its patch.
7. No write that succeeded is lost, even if the device fails for a while. After a flush that succeeds,
   the device holds exactly the file.
8. After any flush, even one that fails, every block on which the device didn't fail is stored with all
   my writes, and the blocks that still have patches are exactly the marked ones.
9. A bad block never makes a write to other blocks fail.
10. Every call ends, however the device fails.

## Other rules that a user would notice
- Background fetches start only once patch memory passes a threshold, or when the caller polls or
  flushes. If a block is covered after its fetch has started, the fetch is canceled.
- "Settled first" is about the file's choices: the block that it fetches next, and the block that it
  waits for. One whose old contents have already arrived isn't held back for another.
- Patch memory is the patched bytes and their bookkeeping, and "the most" is measured in the same way.
- The cap bounds that counted memory, and not the process's. README.md has to give the measured real
  figures.
- The "reads" that are in flight during a truncation are the fetches of blocks. A caller's own read
  returns only once it has its bytes.
- A patched block is *marked* when the device fails to fetch or store it, in any call. It keeps its
  patches and takes more as usual. The mark goes only when the block is stored or its patches are all
  cut off.
- A write fails only if it's too large, or if the device fails on one of its own blocks so that it can't
  be made. Background work that fails just marks its block.
- If a write needs room and the block that it waits for fails, it waits for no other: that part of it is
  written through.
- A write that fails may have been made in some of its blocks, each wholly or not at all.
- A marked block that needs no fetch is retried by storing it. A write's background work stops once more
  than `queue_depth` of those retries have failed, so that a full device doesn't make each write try them
  all.
- A poll that meets a failure does the rest of its work, and then passes on the first one.
- A flush tries every patched block once, gives the device the file's size, and then passes on the first
  failure.
- A read that fails may have filled part of its buffer. It cancels the fetches that it started.
- A patch that wouldn't fit under the cap even by itself is written through, so a cap of 0 gives plain
  read-modify-write.
- A short last block, or one past the device's end, keeps its patches until it's full or is chosen to
  be settled, so that appends need no fetch. If they cover its old bytes, it gets none then, and one
  that's in flight isn't waited for.
- Everything before the device's end counts as old bytes. So a gap is fetched like any other block once
  a later one is stored, even by the same write, and so is a short last block that a poll has stored.
- Blocks that hold the same amount are settled in no particular order.
- Nothing is cached: each read of bytes that aren't patched fetches their block, and settles it if it
  has patches.
- A truncation reaches the device at once. Growth reaches it with a stored block or a flush.
- A new file can be opened on the device of one that was dropped. It holds what was stored there, and
  cancels the old file's fetches as it comes across them.
- An empty write doesn't grow the file. A read past the end returns 0.
- A file holds at most 2^56 bytes, and a write past that fails with `TooLarge`. A block is smaller than
  4 GiB.
