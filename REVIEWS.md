# Reviews

## 2027-01-09, at eb9d41f
I found one bug, which is of speed. I found no wrong bytes, lost write or panic. Blocks are 4,096 bytes
below, and options are the defaults unless they're given.

### What I tried
All of it was from a separate program that added the package.
- 30,400 random runs of 400 steps, on a device of my own. Each checked reads against a plain list of bytes,
  and after every step checked patch memory and the marks against a model written from README.md. They also
  checked that writes with room, polls, asks and truncations don't wait, and that `set_cap` stops waiting
  once it's within the cap and passes on the first failure.
- Those runs had blocks of 1 to 70,001 bytes, files that end near 2^56, and caps, depths and limits from the
  least to the most. Tickets were reused, negative or huge. Fetches were instant, late, stale or fresh, among
  bad blocks and outages.
- A device over a real file, flushed and reopened 20 times.
- The times of one mixed load on 256 MiB, under 45 combinations of depth, limit and cap. None took a second.
- README.md's three examples and the demo, which print what it says.

### Bug: asking for a large range until it's ready takes minutes
**Input.** A 1 GiB file on `SimulatedDisk`, with a `keep_limit` of 262,144, so that all of it may be kept:

    while file.ask(0, file.size) != :ready { file.device.pass_time(10ms) }

**Right answer.** It should take about a second of the processor's time. Asking for the same file 32 blocks
at a time makes the same fetches and keeps the same blocks in 0.34 s. Repeating an ask is how README.md says
to get a range that's longer than the queue, and the call is there so that a desk needn't stall.

**What it did.** It took 100 to 114 s, for 8,192 asks. Once the range was ready, one more ask took 43 to
75 ms, which is several frames. 256 MiB took 8 s and 512 MiB took 26 s, so twice the range costs about four
times as much. README.md says that an ask's time grows with the kept blocks in its range, but gives only the
figure for 256 MiB.

### For the owner to decide
Each of these follows the rules as they're written, and could still hurt a user. I saw each one happen.
1. **One bad block can keep the cap from being lowered at all.** Block 2 can't be fetched, and has a 30-byte
   patch. `set_cap(0)` fails and leaves the cap at 16 MiB, so 1,000 more writes took patch memory from 294 to
   268,294. The ticket says that the cap is set. This is the first open question in NOTES.md.
2. **A healthy block can stay unsaved however long you poll.** Blocks 0 to 63 can't be fetched and hold 8
   bytes each, and block 100 holds 4. A flush during an outage marks them all. After the outage and 1,000
   polls, block 100 is still marked. It takes a flush to store it.
3. **Asks for bad blocks can starve all other asks.** The limit is 1,000, and blocks 0 to 31 can't be fetched.
   Each frame asks for those, and then for healthy block 500. It wasn't ready in any of 1,000 frames.
   README.md doesn't warn of this.
4. **A full disk makes patched blocks unreadable.** Fetches work and stores fail. Write 4 bytes to a block,
   and read its first 8. The read fails, though the old bytes were fetched. Unpatched blocks can be read.
5. **A failed append can leave a hole.** The cap is 0, blocks are 8 bytes, the file is `0123456789`, and
   block 1 can't be fetched. Appending `abcdefghijklmn` fails, but the size is then 24, and a flush stores
   `0123456789`, six zeros and `ghijklmn`. A caller who tries again at `file.size` would keep that.
6. **Retries can be costly while the device is failing.** With 30,000 kept and patched blocks on a full disk,
   each poll tried all 30,000 stores, and took 19 ms. With a `queue_depth` of 50,000, the 100,000 writes of
   test/outage.stet took 88 s, against 0.2 s at the default.
7. **The cap doesn't bound real memory.** The last shape in test/memory.sh grew by 1.64 times the cap, as
   README.md says. I didn't repeat its higher figures, which were measured by hand.

Harmless: README.md says that a truncation's time grows at most with the blocks that it cuts off. On
`SimulatedDisk`, a one-byte cut took 68 µs after a flush with a depth of 50,000, and 0.3 µs at the default.
