# Reviews

## 2027-01-09, at eb9d41f
I found one bug, which is of speed. I found no wrong bytes, lost write or panic. Blocks are 4,096 bytes
below, and options are the defaults unless they're given.

### What I tried
All of it was from a separate program that added the package.
- 30,400 random runs of 400 steps, on a device of my own. Each checked reads against a plain list of bytes,
  and after every step checked patch memory and the marks against a model written from README.md. They also
  checked that writes with room, polls, asks and truncations don't wait, and that `set_cap` stops waiting
  once it's within the cap and passes on the first failure.
- Those runs had blocks of 1 to 70,001 bytes, files that end near 2^56, and caps, depths and limits from the
  least to the most. Tickets were reused, negative or huge. Fetches were instant, late, stale or fresh, among
  bad blocks and outages.
- A device over a real file, flushed and reopened 20 times.
- The times of one mixed load on 256 MiB, under 45 combinations of depth, limit and cap. None took a second.
- README.md's three examples and the demo, which print what it says.

### Bug: asking for a large range until it's ready takes minutes
**Input.** A 1 GiB file on `SimulatedDisk`, with a `keep_limit` of 262,144, so that all of it may be kept:

    while file.ask(0, file.size) != :ready { file.device.pass_time(10ms) }

**Right answer.** It should take about a second of the processor's time. Asking for the same file 32 blocks
at a time makes the same fetches and keeps the same blocks in 0.34 s. Repeating an ask is how README.md says
to get a range that's longer than the queue, and the call is there so that a desk needn't stall.

**What it did.** It took 100 to 114 s, for 8,192 asks. Once the range was ready, one more ask took 43 to
75 ms, which is several frames. 256 MiB took 8 s and 512 MiB took 26 s, so twice the range costs about four
times as much. README.md says that an ask's time grows with the kept blocks in its range, but gives only the
figure for 256 MiB.

### For the owner to decide
Each of these follows the rules as they're written, and could still hurt a user. I saw each one happen.
1. **One bad block can keep the cap from being lowered at all.** Block 2 can't be fetched, and has a 30-byte
   patch. `set_cap(0)` fails and leaves the cap at 16 MiB, so 1,000 more writes took patch memory from 294 to
   268,294. The ticket says that the cap is set. This is the first open question in NOTES.md.
2. **A healthy block can stay unsaved however long you poll.** Blocks 0 to 63 can't be fetched and hold 8
   bytes each, and block 100 holds 4. A flush during an outage marks them all. After the outage and 1,000
   polls, block 100 is still marked. It takes a flush to store it.
3. **Asks for bad blocks can starve all other asks.** The limit is 1,000, and blocks 0 to 31 can't be fetched.
   Each frame asks for those, and then for healthy block 500. It wasn't ready in any of 1,000 frames.
   README.md doesn't warn of this.
4. **A full disk makes patched blocks unreadable.** Fetches work and stores fail. Write 4 bytes to a block,
   and read its first 8. The read fails, though the old bytes were fetched. Unpatched blocks can be read.
5. **A failed append can leave a hole.** The cap is 0, blocks are 8 bytes, the file is `0123456789`, and
   block 1 can't be fetched. Appending `abcdefghijklmn` fails, but the size is then 24, and a flush stores
   `0123456789`, six zeros and `ghijklmn`. A caller who tries again at `file.size` would keep that.
6. **Retries can be costly while the device is failing.** With 30,000 kept and patched blocks on a full disk,
   each poll tried all 30,000 stores, and took 19 ms. With a `queue_depth` of 50,000, the 100,000 writes of
   test/outage.stet took 88 s, against 0.2 s at the default.
7. **The cap doesn't bound real memory.** The last shape in test/memory.sh grew by 1.64 times the cap, as
   README.md says. I didn't repeat its higher figures, which were measured by hand.

Harmless: README.md says that a truncation's time grows at most with the blocks that it cuts off. On
`SimulatedDisk`, a one-byte cut took 68 µs after a flush with a depth of 50,000, and 0.3 µs at the default.

## 2027-01-09, at 9b2c9d6 (a second look)
I found two more bugs: one of memory and speed, and one needless failure. I found no wrong bytes, lost write or
panic on a device that keeps the rules. The code hasn't changed since the review above, whose findings aren't
repeated. Blocks and options are the defaults unless they're given.

### What I tried
All of it was from separate programs that added the package.
- 200,000 random runs of 300 steps, half with bad blocks, against a model written from NOTES.md. It checks rules
  that are only tested: which blocks are kept and pushed out, which fetches an ask starts, that a read fetches
  only what it needs, how many fetches are open, and that each wait is for the fullest block, with marked ones
  last. Its writes were each within one block. It found only the two harmless cases at the end.
- Long runs of reads with a fetch left open, calls after a failure that has since been repaired, a store that
  fails halfway, a file that's dropped unflushed, and writes straight after lowering the cap.
- Blocks of 2^32 - 1 bytes, fetches of no time and of the longest Duration, filling large blocks in three
  orders, and growing and trimming a file of 65,536 kept blocks 10,000 times.
- `stet release` of a caller with a device of its own, which passes. A device that gives the spec members is
  proved from outside the package, as README.md says, and one that skips a store isn't.

### Bug 1: with one fetch left open, reads use memory without limit, and a later call stalls
**Input.** A 256 MiB file on `SimulatedDisk`. Write, poll once, and then read each count:

    file.write(0, "abcd")
    file.poll()
    var count = [u8(0); 4]
    for at in 4096..file.size by 4 { _ = file.read(at, edit count) }
    file.write(100, "abcd")

**Right answer.** What it does without the poll: the process peaks at 256 MiB, and the last write takes under a
millisecond. The reads keep nothing, and the write has room for its patch.

**What it did.** The process peaked at 1,283 MiB, and the last write took 7.3 s. It grows by 16 bytes for each
block that a read fetches, whatever the cap and the limit. These do the same:
- The ticket's own use, of loading, lowering the cap and then drawing. After case 6's `set_cap`, 20 million reads
  at random block starts took that 8 MiB file to 165 MiB, and the next write took 0.9 s. With a flush before the
  reads, it stayed at 8 MiB.
- One ask for a block that's never read. With 64-byte blocks and a limit of 4, 10 million reads of other blocks
  took 155 MiB, against 2 MiB without the ask, and the next ask took 0.9 s.

### Bug 2: a failed background fetch fails a later write, on a device that works again
**Input.** The cap is 1,000. Write 4 bytes at 0. Poll while block 0 can't be fetched, and let that failure arrive.
Repair the device. Then write 737 bytes at 100, which is too much for the cap and so is written through.

**Right answer.** The write fetches block 0 and succeeds. NOTES.md says that "a fetch that has arrived and fails is
background work", and that such work "just marks its block". README.md says that a write "fails only if one of its
own blocks has to be stored and can't be". A write of 736 bytes, which has no room either, does fetch and succeed.

**What it did.** It failed with the old failure, and tried no fetch or store of its own. Nothing is lost. A read
of that block, or a flush, fails in the same way after the repair, but the rules allow those.

### For the owner to decide
These follow the rules as they're written, and I saw each one happen. The numbers go on from the list above.

8. **A store that fails halfway leaves stray bytes, and a flush then succeeds.** README.md rules such a device
   out, but that's how an ordinary file fails on a full disk. Blocks are 8 bytes, the file is `01234567`, and my
   device stops at 12 bytes. Appending `abcdefgh` fails. A flush succeeds with the size at 8, though the device
   holds `01234567abcd`. After `resize(16)`, the new bytes read as `abcd` and four zeros, and not as eight zeros.
9. **Lowering the cap below a threshold that you gave ends all background fetching by writes.** With
   `fetch_above` at 8 MiB and `set_cap(1 << 20)`, 100,000 four-byte writes at random in 256 MiB, 1 ms apart, waited
   450 s in all. With the default threshold they didn't wait. README.md says that the threshold stays, but not this.
10. **Once bad blocks fill the cap, every small write waits twice,** which is worse than having no patches. With
    100 bad blocks of 4 bytes each and a cap of 26,800, 1,000 writes to healthy blocks made 2,000 waits.
11. **One small write can make tens of thousands of stores.** A 256 MiB file is all kept under a cap of 1 GiB, with
    4 bytes written to each block. After `set_cap(16 << 20)`, the next four-byte write made 31,302 stores. A poll in
    place of both made 65,536. That's 27 and 52 ms on `SimulatedDisk`, but half a minute and more if a store takes 1 ms.
12. **A file that's dropped unflushed can leave contents that it never had,** with no warning. Blocks are 8 bytes
    and the file is `0123456789abcdef`. Cut it to 2, write `new` at 2, and write `COVERED!` at 8. The device has
    `01`, six zeros and `COVERED!`: the later write is there, and the earlier one isn't.
13. **Filling large blocks backwards is 450 times slower than forwards.** With 1 MiB blocks, writing 4 MiB four
    bytes at a time took 5 s from the end and 11 ms from the start, though each block has just one patch.

Harmless, and not in NOTES.md:
- An asked-for short block whose old bytes are then all patched is kept when it's settled, though its fetch is
  canceled. So is one in the range of the ask that settles it.
- If a write that's making room picks up an ask's failed fetch of its own block, and is then written through, that
  block isn't kept.
