# Notes

## Open questions about the spec
- **Should one block that can never be fetched hold up all the others?** It does, since the fullest is
  always settled first. If that block is the fullest, a flush stops at it with healthy blocks unstored,
  and writes that need room fail. Covering the block or cutting it off clears that. The alternative is
  to pass over it and report it afterward, but then a flush on a dead device would try every block.
- **When does a fetch start?** If the first small write to a block started one, a block that later
  writes cover would have been fetched for nothing, which the spec forbids. So background fetches
  start only once patch memory passes a threshold (half the cap, by default), or when the caller
  polls or flushes. If a block is covered after its fetch has started, the fetch is canceled.
- **What does "settled first" mean, when fetches finish in any order?** It's taken to be about the
  layer's choices: the block that it fetches next, and the block that a write waits for when there's
  no room, is the one holding the most. A smaller block whose old contents have already arrived
  isn't held back for it.
- **What counts as patch memory?** The patched bytes and their bookkeeping, since a cap on the bytes
  alone would be exceeded a hundredfold by scattered one-byte writes. "The most" is measured in the
  same way.
- **Does the cap have to bound the process's real memory?** It's taken to bound the counted memory. The
  real size is near the cap for one shape of patches, and can be several times it if their sizes keep
  changing, as README.md shows. Counting blocks for more wouldn't bound it. The patches would need
  memory of their own, in pieces of one size.
- **Which "reads" are in flight during a truncation?** They're taken to be the fetches of blocks. A
  caller's own read returns only once it has its bytes.

## Rules that must always hold
1. Every read shows all my earlier writes and truncations, whatever order fetches finish in.
2. Bytes that I cut off never come back. If the file grows again, they read as zeros.
3. A block that my writes cover completely is written without starting a fetch.
4. Patch memory never exceeds its cap.
5. The block holding the most patch memory is settled first.
6. A small write doesn't wait for the disk while there's room for its patch.
7. No write that succeeded is lost, even if the device fails for a while. After a flush, the device
   holds exactly the file.

## Other rules that a user would notice
- A write that fails may have been made in some of its blocks, each wholly or not at all. It may even
  have been made in all of them, if what failed was the background work for another block.
- A read that fails may have filled part of its buffer. It cancels the fetches that it started.
- A block that the device can never fetch keeps its patches, and fails each call that tries to settle
  it.
- A patch that wouldn't fit under the cap even by itself is written through, so a cap of 0 gives plain
  read-modify-write.
- A short last block, or one past the device's end, keeps its patches until it's full or is chosen to
  be settled, so that appends need no fetch. If they cover its old bytes, it gets none then, and one
  that's in flight isn't waited for.
- Everything before the device's end counts as old bytes. So a gap is fetched like any other block once
  a later one is stored, even by the same write, and so is a short last block that a poll has stored.
- Blocks that hold the same amount are settled in no particular order.
- Nothing is cached: each read of bytes that aren't patched fetches their block, and settles it if it
  has patches.
- A truncation reaches the device at once. Growth reaches it with a stored block or a flush.
- A new file can be opened on the device of one that was dropped. It holds what was stored there, and
  cancels the old file's fetches as it comes across them.
- An empty write doesn't grow the file. A read past the end returns 0.
- A file holds at most 2^56 bytes, and a write past that fails with `TooLarge`. A block is smaller than
  4 GiB.
