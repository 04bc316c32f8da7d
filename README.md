# patchwork

A file layer that accepts small writes without first reading their blocks. It holds each write as a
patch, merges patches that overlap, and fetches the old blocks in the background. A block that's
completely covered is stored with no fetch. Patch memory has a cap, and the block that holds the most
is *settled* (stored with its patches applied) first. It can also keep copies of the blocks that you
read, and fetch those that you ask for ahead of time.

Add it with `stet add DIR desk/patchwork`, where DIR is this folder.

```stet
import desk/patchwork { File, Options }
import desk/patchwork/simulated { SimulatedDisk }

fn main() {
  disk = SimulatedDisk("North 0000 South 0000 West 0000", block_size: 8)
  var file = File.new(disk, Options { cap: 1 << 20 })

  file.write(6, "1250")  // These return at once, and fetch nothing.
  file.write(17, "0980")
  file.resize(21)

  var bytes = [u8(0); 64]
  count = file.read(0, edit bytes)
  Console.print(bytes[..count].utf8_lossy())  // North 1250 South 0980

  file.flush()  // Patches that aren't flushed are lost when the file is dropped.
}
```

| Call | What it does | Waits for a fetch |
|-|-|-|
| `write(offset, bytes)` | Writes, and grows the file if need be | Only if there's no room for a patch |
| `read(offset, edit into)` | Returns how many bytes it read | Only for old bytes that no patch covers, in a block that isn't kept |
| `ask(offset, count)` | Says whether a read would need a fetch, and starts those that it would (see below) | Never |
| `resize(size)` | Truncates, or extends with zeros | Never |
| `poll()` | Settles blocks that have arrived, and starts more fetches. Call it when idle | Never |
| `flush()` | Settles everything, so that the device holds exactly the file | If any block needs one |
| `set_cap(cap)` | Changes the cap, after settling enough blocks to be within it (see below) | Only while patch memory is above the new cap |
| `marked_blocks()` | The numbers of the marked blocks (see below), in rising order | Never |
| `kept_blocks()` | The numbers of the kept blocks, in rising order | Never |
| `size`, `patch_memory()`, `cap()` | The file's size, the patch memory in use, and the cap in force | Never |

| Option | Default | Meaning |
|-|-|-|
| `cap` | 16 MiB | The most patch memory. A patched block counts as 256 bytes, plus 8 for each separate range, plus its patched bytes |
| `fetch_above` | half the cap in force | Writes start background fetches while patch memory is above this. While it's above the cap in force, half the cap is used in its place |
| `queue_depth` | 32 | The most background fetches in flight. Asks may have as many more open, and so may a read |
| `keep_limit` | 0 | The most blocks that are kept |

There are no threads: fetches run in the device, and the file picks them up during your calls.
`SimulatedDisk` is a disk in memory whose fetches take 2 to 8 ms of simulated time and finish out of
order. It copies the contents that it's given, so for a large file, hand it the list instead, with
`SimulatedDisk.holding(bytes)`.

For other storage, implement the trait `Device` in device.stet. The members after `resize` are optional.
Four of them let a device in memory be patched and read without copying whole blocks, and the spec
members let you prove that yours keeps the trait's rules. A read that settles a block does copy it, unless
your device's `can_stores_fail` returns false.

## Keeping blocks, and asking ahead
With a `keep_limit`, a block that's fetched for a read or an ask is *kept*: the file has a copy of it, so
reading it, settling it and writing it through need no fetch. Writes to it are still patches. When there's
no room for another copy, the block that has gone longest without being read or asked for loses its copy.
A read that spans more blocks than the limit uses the copies but makes none of its own, so reading the
whole file doesn't push out the busy blocks.

```stet
import desk/patchwork { File, Options }
import desk/patchwork/simulated { SimulatedDisk }

fn main() {
  disk = SimulatedDisk("North 1250 South 0980 West 0000", block_size: 8)
  var file = File.new(disk, Options { keep_limit: 64 })

  // Both fetches run at once, while the program does something else.
  for offset in [0, 17] { _ = file.ask(offset, 4) }
  file.device.pass_time(10ms)

  var count = [u8(0); 4]
  if file.ask(17, 4) == :ready {
    _ = file.read(17, edit count)  // This can't wait or fail.
    Console.print(count[..].utf8_lossy())  // 0980
  }
}
```

`ask` ignores what lies past the file's end. It picks up the fetches that have arrived, and then gives the
first of these answers that applies:

| Answer | Meaning |
|-|-|
| `:ready` | A read of that range, straight afterwards, needs no fetch |
| `:too_large` | The range spans more blocks than the limit. Nothing is started |
| `:not_yet` | It has started the missing fetches, lowest block first, until asks have `queue_depth` open. Ask again later, or just read, which shares those fetches |

An ask never fails, so **a block that can't be fetched is never ready. Read it to learn why.** Don't ask in a loop that only
ends at `:ready`.

## Changing the cap
`set_cap` takes any size that the option does. If patch memory is already within it, the call just sets it.
Otherwise it settles blocks as a flush does, until patch memory is within the new cap. From then on it starts
no fetch and waits for none, and those that are open carry on in the background. Kept blocks stay as they
would in a flush, and the device grows only with the blocks that are stored. A `fetch_above` that you gave
is set aside while it's above the cap, and applies again whenever the cap is at least as large.

```stet
import desk/patchwork { File, Options }
import desk/patchwork/simulated { SimulatedDisk }

fn main() {
  disk = SimulatedDisk("North 0000 South 0000 West 0000", block_size: 8)
  var file = File.new(disk, Options { cap: 1 << 30 })
  file.write(0, "NORTH")
  file.write(17, "0980")

  file.set_cap(300)  // Only the fuller block is settled.
  Console.print("{file.patch_memory()} of {file.cap()}")  // 268 of 300
  file.flush()
}
```

Patch memory never exceeds the cap, and no write is dropped. So **if the blocks that fail hold more than the
new cap, the old cap stays.** After a failure, `cap()` says which is in force.

## When the device fails
No earlier write is lost, and the call can be repeated. A patched block that the device fails to fetch
or store is *marked*. It keeps its patches, which show in reads and count toward the cap, until it's
stored or they're all cut off. Marked blocks are fetched and waited for after all the others, so one bad
block doesn't hold up the rest, and the file recovers from an outage without a flush. A block that
fails is also *passed over* for the rest of that call.

| Call | What it does about a failure |
|-|-|
| `write` | Fails only if one of its own blocks has to be stored and can't be. If an earlier call's fetch of that block fails, it tries once with its own. If the block that it waits for to make room fails, that part of the write is written through. Background work that fails just marks its block |
| `poll` | Does the rest of its work, and then passes on the first failure |
| `flush` | Tries every patched block once, gives the device the file's size, and then passes on the first failure |
| `set_cap` | Goes on with the other blocks, sets the cap unless the failed ones hold more than that, and then passes on the first failure |
| `read` | Fails at once if a fetch that it needs does. If only a store fails, the block is marked, and the read gives its bytes and goes on |
| `resize` | Passes it on at once |
| `ask` | Never fails. A patched block is marked. If it was the fetch that failed, a later ask tries again |

So you can read your results on a full disk, and a block that's fetched for a read or an ask is kept even if
its store fails. A failed fetch makes no new copy and drops none, and nor does a store that fails while a
write is written through. If an ask's fetch fails for a block with no patches, nothing is marked, and only a
read that takes up that fetch fails.

A write or a read that succeeds doesn't mean that the device is well. After a flush fails, `marked_blocks()`
says which blocks aren't safe, and all the others are stored. If the device refused to grow, it's also
short of the file's size, and then no block need be marked.

## Demo
demo/main.stet makes 50,000 four-byte updates to a results file, one each millisecond. Build it with
`stet build demo/main.stet -o tmp/demo`, and run `tmp/demo`:

    no patches: writes waited 249875 ms, 50000 fetches, peak memory 0
    64 KiB cap: writes waited 0 ms, 44485 fetches, peak memory 33816
    2 MiB cap: writes waited 0 ms, 1000 fetches, peak memory 494916
    All three files are the same.

## Speed and memory
test/load.stet makes 10 million updates of 1 to 16 bytes to a 256 MiB file of 4 KiB blocks, among
reads, polls, rewritten sections and truncations. Build it with `stet build test/load.stet -o tmp/load`.
These times include the simulated disk's work, and varied by a third on a shared machine:

| Options | Time | Fetches |
|-|-|-|
| The defaults | 1.2 s | 5.2 million |
| A cap of 1 MiB | 1.0 s | 9.5 million |

The process peaked at 266 MiB, of which 256 are the disk.

test/large.stet makes five million four-byte writes to such a file. A write took about 13 ns in order,
140 ns at random within 2 MiB, and 450 ns at random over the whole file. It's quickest while a block
has at most two patches of up to 16 bytes. Past that, a write's time grows with its block's patches,
so very large blocks are slower. A million four-byte writes, eight bytes apart, took 0.08 s with 4 KiB
blocks, 0.4 s with 64 KiB and 6 s with 1 MiB. A truncation's time grows at most with the number of blocks
that it cuts off.

test/outage.stet makes 100,000 writes to 60,000 blocks while the device is down. They took 0.2 to 0.7 s,
and a flush that marked every block took under 0.1 s. During an outage the queue is kept full of retries,
so a deep one costs more: with a `queue_depth` of 50,000, those writes took two minutes.

test/reading.stet adds to two million counts at random in a 256 MiB file, which took 2.5 s with every block
kept. It then draws 10,000 frames of 30 records that it asked for, in 0.3 s and with no waits.

Repeating an ask until it's ready takes time in proportion to its range. test/large_ask.stet does so for a
1 GiB file, which took 8,193 asks and about 0.2 s, not counting the system's time in giving it memory. It
also reads, writes, truncates and asks for other ranges between the asks. A long range counts as used in one
step, so the first call that then pushes out a copy may go through that range once.

Memory and a call's time don't grow with the fetches that have finished, even while another is left open.
test/left_open.stet finishes 67 million of them after one poll. The process's peak grew by under 1 MiB, and
the next write took under a millisecond.

test/capping.stet patches every block of a 256 MiB file, and then halves the cap until nothing is left, which
took under 0.3 s in all.

The cap is on patch memory as it's counted above, and **the real size can be larger**. test/memory.sh
fills a cap of 64 to 84 MiB with eleven shapes of patches, and fails if the process grows by much more
than this:

| Patches in each 4 KiB block | Growth, as a multiple of the cap |
|-|-|
| One of a single byte | 0.45 to 0.6 |
| One of 17 bytes, in adjacent, strided or scattered blocks | 0.85 to 0.95 |
| The same, in blocks that were chosen to collide in the index | 1.1 |
| From 5 to 33 short ones, or one of half the block | 0.95 to 1.05 |
| 200 of 16 bytes | 1.2 |
| One of 17 bytes, then a flush, and then 200 of 16 bytes | 1.65 |

The last is high because the tables keep their size, and the allocator keeps what was freed. **It isn't
the worst case, and no bound is known.** These were measured by hand, with the default cap:

| Writes | Growth, as a multiple of the cap |
|-|-|
| 1 to 16 bytes, at random within 31 MiB | 1.4 |
| One a block, shrinking from 4 KB to 33 bytes as the run goes on | 2.2 |
| One a block, growing likewise, while 49 blocks in 50 are then covered | 4.5 |

Marked blocks need tables of their own. With every block marked, the first ten of memory.sh's shapes grew
by up to 0.4 of the cap more, and the highest was 1.45. That was measured by hand too.

**Lowering the cap may give little real memory back,** for the same reasons: the tables keep their size, and
the allocator keeps much of what was freed. These were measured by hand, going from a full cap of 64 to 84 MiB
to one of 1 MiB:

| Patches in each 4 KiB block | The process, before | After |
|-|-|-|
| One of a single byte | 32 MiB | 32 MiB |
| One of 17 bytes | 60 MiB | 60 MiB |
| 5 of 7 bytes | 90 MiB | 51 MiB |
| 200 of 16 bytes | 76 MiB | 50 MiB |
| One of half the block | 68 MiB | 6 MiB |

One block of scratch space and the device's own buffers aren't counted. Nor are the copies, each of which
takes a whole block and an entry in two tables, from when it's made.

## What's proved
The proofs are about calls that return or fail. They don't show that a call ends or never panics.
file_model.stet and device_model.stet define the words that the claims use.

### Your data
These hold whatever was kept or asked for, whatever order fetches finish in, and whenever the device fails.
They suppose two things:
- The device keeps the rules in device.stet. One is that **a store or resize that fails changes nothing**,
  so a half-written block isn't covered. `SimulatedDisk` is proved to keep those rules. Your own device is
  taken on trust, unless you give its spec members and prove it.
- You don't change `file.device` yourself, except to pass time.

Given those:
- A read gives exactly the bytes that all earlier writes and truncations left. Bytes that were cut off read
  as zeros if the file grows again. No call but `write` and `resize` changes the file's bytes or size.
- A call that fails loses no earlier write. A failed write has been made wholly or not at all in each
  block, and may have grown the file, though not past the write's end. A failed `resize` changes nothing.
- After a flush that succeeds, no patches are left, and the device has exactly the file's size and bytes.
  After one that fails, it has the file's bytes in every block that isn't marked, but it may be too short.
- If the device only ever fails on certain blocks, no other block is marked, so any flush stores all the
  others. A write that touches none of them succeeds, unless it's too large. Only their patches can keep a
  cap from being set.
- If every block in a read's range can be fetched, the read succeeds, however stores fail.
- A write that covers a full-sized block, by itself or with the block's patches, starts no fetch for it,
  and has stored it if it succeeds. A short last block isn't stored at once, even if you write all of it.
- A `resize` starts no fetch.
- An ask answers `:ready` just when a read of its range would need no fetch. That read, made straight
  afterwards, succeeds and leaves the device exactly as it was.
- Between calls, each copy is just what the device holds for its block, and neither an ask nor the
  background is fetching that block. A block that's cut off wholly has no copy.

### The cap, the order and the lists
These hold on any device, except where one says otherwise.
- Patch memory never exceeds the cap in force. That's the sum of what the patched blocks are counted as,
  and not the process's real memory.
- Only `set_cap` changes the cap or the threshold (`fetch_above`). If it gets patch memory within the new
  cap, it sets that cap, and the threshold is half of it unless you gave one that's within it. If it can't, it
  fails, both stay as they were, and every block that still has patches is marked. The threshold is never
  above the cap.
- Setting a cap that patch memory is already within succeeds, and leaves the device exactly as it was.
- Setting the cap straight after opening gives the same file as opening with that cap. To compare the two,
  this proof supposes a device that can be copied.
- A block's patches are always merged, so that no two overlap or touch.
- A `poll`, or a `write` that succeeds, takes up the blocks that aren't being fetched yet in order: the
  fullest first, with marked blocks after all the others. This leaves out the write's own blocks, and those
  that have failed in that call.
- A poll leaves the background's queue full, or no block waiting for its turn. So does a write of some bytes
  that succeeds and leaves patch memory above the threshold. But a write may stop early, once more than
  `queue_depth` marked blocks have failed again in it. On a device that keeps the rules, those are blocks
  that needed no fetch.
- `marked_blocks()` lists just the marked blocks, in order. After any flush, they're exactly the blocks
  that still have patches.
- No more blocks are kept than the limit, and `kept_blocks()` lists just those, in order.
- No fetch is started for a kept block. That's proved of the one function that starts fetches, though
  nothing proves that it's the only one.

## What's only tested
- That a block's memory is counted as the table of options says, and how real memory compares.
- That a write waits only when there's no room, and that `poll`, `resize` and `ask` never wait.
- That a write or a flush waits for the fullest block, with marked ones last. The search for that block is
  proved, but not that every wait uses it.
- That a flush fetches the fullest blocks first, when fetches start, and how many are open at once, which
  includes the count by which the queue is full.
- That appends need no fetch, and nor does a short last block whose old bytes you've covered.
- That `set_cap` takes blocks in a flush's order and with as many fetches, that it starts and waits for none
  once it's within the cap, that it grows the device only by storing, and that it passes on the first failure.
- That each failure marks its block, that the mark lasts as long as the patches, and that a block which
  has failed before but works now is stored by a flush, can be written, and recovers by polls.
- That a write fails only on a store or on a fetch that it started itself, and that a bad block in a read's
  range fails it only if the read needs that block's fetch.
- That memory and time don't grow with the fetches that have finished, and the time of a repeated ask.
- That a block is passed over only in the call in which it failed.
- That every call ends, that a flush tries each block once and gives the size even if it fails, that the
  first failure is the one passed on, and that a write waits for no other block after one has failed.
- That a read fetches only what it needs, and that fetches which aren't needed are canceled.
- Which blocks become kept and which lose their copies, even when a fetch or a store fails.
- When an ask is `:too_large`, which fetches it starts, that they're shared, and that a flush doesn't wait
  for them.
- The simulated disk's timing, its counts of stores and waits, its `contents()`, and that its fetches are
  as stale as they may be.

Generated runs compare the file with a plain list of bytes after every step, while blocks are kept and
asked for, fetches arrive in any order, stale or fresh, the device fails now and then, blocks go bad
until they're repaired, the cap is changed, and the file is dropped and reopened. They also count the
open fetches. A second model checks each choice to fetch or wait. tests/crowded.tests checks reads,
memory and the choice of blocks with thousands of patched blocks, up to 2,000 open fetches, and blocks
and tickets that collide, among truncations and failures. Two of its runs have over a quarter of a
million patched blocks.

Plain, slow versions of the file and the simulated disk are kept in tests/. Generated runs check that
the real ones give the same answers, with the same fetches, stores and waits.

Indexes and arithmetic that the compiler hasn't proved safe are checked at run time. So is that a device
doesn't give two patched blocks, or two asked-for ones, the same ticket, and that `SimulatedDisk` reports
only open fetches.
