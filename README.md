# patchwork

This package is for programs that change a few bytes at a time in a large file. A disk reads and writes whole
blocks, so each small write normally waits for its block to be read first. With patchwork, the write returns at
once. It is held in memory as a *patch*, and the old block is fetched in the background. Reads always show
your earlier writes and truncations, and a block that your writes cover completely is never fetched for them.

Patch memory has a cap. To stay under it, the file *settles* blocks, which means that it stores them with their
patches applied. The block that holds the most goes first.

## Writing and reading a file
Add the package with `stet add DIR desk/patchwork`, where DIR is this folder. Then open a `File` on a device,
write and read as you like, and end with `flush`.

```stet
import desk/patchwork { File, Options }
import desk/patchwork/simulated { SimulatedDisk }

fn main() {
  disk = SimulatedDisk("North 0000 South 0000 West 0000", block_size: 8)
  var file = File.new(disk, Options { cap: 1 << 20 })

  file.write(6, "1250")  // These return at once, and fetch nothing.
  file.write(17, "0980")
  file.resize(21)

  var bytes = [u8(0); 64]
  count = file.read(0, edit bytes)
  Console.print(bytes[..count].utf8_lossy())  // North 1250 South 0980

  file.flush()  // Patches that aren't flushed are lost when the file is dropped.
}
```

There are no threads. Fetches run in the device, and the file picks them up during your calls, so call `poll`
when your program is idle. `SimulatedDisk` is a disk in memory, whose fetches take 2 to 8 ms of simulated time
and finish out of order. For real storage, [write a device of your own](#your-own-device).

| Call | What it does | Waits for a fetch |
|-|-|-|
| `write(offset, bytes)` | Writes, and grows the file if need be | Only if there's no room for a patch |
| `read(offset, edit into)` | Reads, and returns how many bytes there were | Only for old bytes that aren't patched or kept |
| `resize(size)` | Truncates, or extends with zeros | Never |
| `poll()` | Settles the blocks that have arrived, and starts more fetches | Never |
| `flush()` | Settles everything, so that the device holds exactly the file | If any block needs one |
| `ask(offset, count)` | Starts the fetches that a later read would need | Never |
| `set_cap(cap)` | Changes the cap | Only while patch memory is above the new cap |
| `size`, `patch_memory()`, `cap()` | Give the file's size, the patch memory in use and the cap in force | Never |
| `kept_blocks()`, `marked_blocks()` | List the kept or the marked blocks, in rising order | Never |

A block is *kept* if the file has a copy of it, which saves fetching it again. It is *marked* if it has patches
and the device has failed to fetch or store it.

| Option | Default | Meaning |
|-|-|-|
| `cap` | 16 MiB | The most patch memory. A patched block counts as 256 bytes, plus 8 for each separate range, plus its patched bytes |
| `fetch_above` | half the cap | Writes start background fetches while patch memory is above this *threshold*. Whenever it's above the cap in force, half the cap is used instead |
| `queue_depth` | 32 | The most background fetches in flight. Asks may have as many more open, and so may a read |
| `keep_limit` | 0 | The most blocks that are kept |

## What's proved
The proofs are about calls that return or fail. They don't show that a call ends or never panics.

**Your data is safe,** whatever order fetches finish in, whatever was kept or asked for, and whenever the device
fails. This supposes that you don't change `file.device` yourself, except to pass time, and that the device keeps
the rules in device.stet. One of those is that a store or resize that fails changes nothing. `SimulatedDisk` is
proved to keep them, and your own device is taken on trust unless you prove it too.
- A read gives exactly the bytes that all earlier writes and truncations left. Bytes that were cut off read as
  zeros if the file grows again.
- A call that fails loses no earlier write. A failed write has been made wholly or not at all in each block, and
  may have grown the file, though not past the write's end. A failed `resize` changes nothing.
- After a flush that succeeds, no patches are left, and the device has exactly the file's size and bytes. After
  one that fails, it has the file's bytes in every block that isn't marked, but it may be too short.
- If the device only ever fails on certain blocks, no other block is marked. A write that touches none of them
  succeeds unless it's too large, and only their patches can keep a cap from being set.
- If every block in a read's range can be fetched, the read succeeds, however stores fail.
- A write that covers a full-sized block, by itself or with earlier patches, starts no fetch for it, and has
  stored it if it succeeds. A `resize` starts no fetch at all.
- An ask answers `:ready` just when a read of its range would need no fetch. That read, made straight afterwards,
  succeeds and doesn't touch the device.
- Between calls, each copy is just what the device holds for its block, and that block isn't being fetched for an
  ask or in the background. A block that's cut off wholly has no copy.

**The limits and the order hold** on any device.
- Patch memory, as it's counted, never exceeds the cap. A block's patches are merged, so no two overlap or touch.
- Only `set_cap` changes the cap or the threshold, and the threshold is always as the table of options says. If
  `set_cap` can't get patch memory within the new cap, it fails, the old cap stays, and every block that still
  has patches is marked.
- Setting a cap that patch memory is already within succeeds, and doesn't touch the device. Setting it straight
  after opening gives the same file as opening with it, which is proved for devices that can be copied.
- A poll, or a write that succeeds, takes up the blocks that aren't being fetched yet with the fullest first and
  marked ones last. This leaves out the write's own blocks, and those that have failed in that call.
- A poll leaves the background's queue full, or no block waiting. So does a write of some bytes that succeeds and
  leaves patch memory above the threshold, unless more than `queue_depth` marked blocks have failed again in it.
- `marked_blocks()` and `kept_blocks()` list just those blocks. After any flush, the marked blocks are exactly
  those that still have patches. No more blocks are kept than the limit.
- The function that starts fetches never starts one for a kept block. Nothing proves that it's the only one.

## What's only tested
These rules are tested, but have no proof.
- Each call waits only when the table of calls says so, and a wait for room or in a flush is for the fullest block,
  with marked ones last. A flush and `set_cap` also fetch in that order.
- Fetches start when the options say, no more are open than `queue_depth` allows, calls share them, and those that
  aren't needed are canceled. The proofs about a full queue rely on that count.
- A read fetches only what it needs. Appends need no fetch, and nor does a short last block that you've covered.
- Blocks become kept and lose their copies [as described below](#keeping-blocks-and-asking-ahead), and an ask is
  `:too_large` and starts fetches as it says there.
- Every call ends, and [deals with a failure as described below](#when-the-device-fails). That covers which blocks are
  marked and for how long, what's tried again, which failure is passed on, and recovering once the device does.
- `set_cap` stops once it's within the cap, and grows the device only by storing blocks.
- Patch memory is counted as the table of options says. Real memory and speed are only measured.
- The simulated disk's timing, its counts and its `contents()` are right.

The tests include generated runs, which compare the file with a plain list of bytes and with a slow version of
itself while fetches arrive in any order and the device fails. Indexes and arithmetic that aren't proved safe
are checked at run time. So is that a device doesn't give two patched blocks, or two asked-for ones, the same
ticket.

## What can surprise you
- **A file that's dropped unflushed can leave contents that it never had.** Truncations and covered blocks reach
  the device at once, while earlier patches may still be in memory. Always end with `flush`, and flush before
  anything else looks at the device.
- **A failed append can leave a hole.** A write across blocks may be made in the later ones only, so the file grows
  with zeros in between. Repeat the write at the same offset, and not at `file.size`, or `resize` back to the old
  size first.
- **A write or a read that succeeds doesn't mean that the device is well.** Only a flush tells you that your data
  is stored. If it fails, `marked_blocks()` says which blocks aren't. That list can be empty if the device only
  refused to grow.
- **A store that fails halfway isn't covered,** though that's how an ordinary file fails on a full disk. It can leave
  stray bytes that later reads show. Have your device undo a partial store before it fails.
- **Polls may never save a healthy block.** Marked blocks don't take turns, so if more than `queue_depth` of the fullest
  stay bad, polls may never reach the others. Flush after an outage, since a flush tries every block.
- **A block that can't be fetched is never ready.** An ask never fails, so don't ask in a loop that only ends at
  `:ready`. Read the block to learn what's wrong.
- **Asks for bad blocks can starve your other asks.** Each one starts its fetch again, so `queue_depth` of them
  fill the asks' queue every time. Stop asking for a block once a read of it has failed, or ask for it last.
- **Once bad blocks fill the cap, every small write waits twice,** first for a bad block and then for its own.
  Raise the cap until the device is repaired. If stores still work, covering a bad block also frees its patches,
  and so does cutting it off.
- **Bad blocks can keep the cap from being lowered.** No write is dropped, so if they hold more than the new cap, the
  old one stays. After a failure, `cap()` says which is in force, and you can try a cap of `patch_memory()`.
- **One small write can make thousands of stores.** Kept blocks need no fetch, so a write that finds patch memory
  above the threshold stores them until it's back down, and a poll stores them all. After the cap of a kept
  256 MiB file was lowered, one write made 31,302 stores. Poll or flush at a time that suits you after lowering the
  cap, and poll often, so that there's little to store.
- **Retries are costly while the device is failing.** A poll may retry every marked block that needs no fetch, and
  writes keep the queue full of retries. Poll less often during an outage, and keep `queue_depth` modest: at
  50,000, writes that had taken under a second took two minutes.
- **Large blocks can be slow to patch.** A write's time grows with its block's patches. With 1 MiB blocks, writing
  4 MiB four bytes at a time took 5 s backwards and 11 ms forwards. Write forwards or in larger pieces, or use
  smaller blocks.
- **The cap doesn't bound real memory, and lowering it may give little back.** Leave room, going by
  [the figures below](#real-memory).

## Keeping blocks, and asking ahead
With a `keep_limit`, a block that's fetched for a read or an ask is kept. Reading it, settling it and writing it
through then need no fetch, though writes to it are still patches. When there's no room for another copy, the block
that has gone longest without being read or asked for loses its copy. A read that spans more blocks than the limit
uses the copies but makes none of its own, so reading the whole file doesn't push out the busy blocks.

```stet
import desk/patchwork { File, Options }
import desk/patchwork/simulated { SimulatedDisk }

fn main() {
  disk = SimulatedDisk("North 1250 South 0980 West 0000", block_size: 8)
  var file = File.new(disk, Options { keep_limit: 64 })

  // Both fetches run at once, while the program does something else.
  for offset in [0, 17] { _ = file.ask(offset, 4) }
  file.device.pass_time(10ms)

  var count = [u8(0); 4]
  if file.ask(17, 4) == :ready {
    _ = file.read(17, edit count)  // This can't wait or fail.
    Console.print(count[..].utf8_lossy())  // 0980
  }
}
```

An ask ignores what lies past the file's end. It picks up the fetches that have arrived, and then gives the first
of these answers that applies:

| Answer | Meaning |
|-|-|
| `:ready` | A read of that range, straight afterwards, needs no fetch |
| `:too_large` | The range spans more blocks than the limit, so nothing is started |
| `:not_yet` | It has started the missing fetches, lowest block first, until asks have `queue_depth` open. Ask again later, or just read, which shares those fetches |

## Changing the cap
If patch memory is above the new cap, `set_cap` first settles blocks as a flush does. Once memory is within the cap,
it starts no more fetches and waits for none, and those that are open carry on in the background.

## When the device fails
No earlier write is lost, and the call can be repeated. A marked block keeps its patches, which show in reads and
count toward the cap, and the mark lasts until the block is stored or its patches are all cut off. Marked blocks are
fetched and waited for after all the others, and a block that fails isn't chosen again in the same call.

| Call | What it does about a failure |
|-|-|
| `write` | It fails only if one of its own blocks has to be stored and can't be. If an earlier call's fetch of that block fails, it tries once with its own. Background work that fails just marks its block |
| `read` | It fails at once if a fetch that it needs does. If only a store fails, the block is marked and the read goes on, so you can read on a full disk |
| `resize` | It passes the failure on at once |
| `poll` | It does the rest of its work, and then passes on the first failure |
| `flush` | It tries every patched block once, gives the device the file's size, and then passes on the first failure |
| `set_cap` | It goes on with the other blocks, sets the cap unless the failed ones hold more than that, and then passes on the first failure |
| `ask` | It never fails. A patched block is marked, and if it was the fetch that failed, a later ask tries again |

## Your own device
Implement the trait `Device` in device.stet. The members after `resize` are optional. Four of them let a device in
memory be patched and read without copying whole blocks, and the spec members let you prove that yours keeps the
trait's rules. A read that settles a block does copy it, unless your `can_stores_fail` returns false.

To try a large file first, use `SimulatedDisk.holding(bytes)`, which takes your list without copying it.

## Speed
On a 256 MiB file of 4 KiB blocks, a four-byte write took 13 to 27 ns in order and about 400 ns at random, including
the simulated disk's work. Ten million small updates among reads, polls and truncations took about 2 s, and repeating
an ask until 1 GiB was ready took about 0.3 s. The scripts in test/ print the times for your own machine.

The demo, which `stet run demo/main.stet` runs, makes 50,000 updates. Its writes wait 250 s of simulated time with
no patches, and not at all with a cap of 64 KiB.

## Real memory
test/memory.sh fills a cap of 64 to 84 MiB with eleven shapes of patches, and fails if the process grows by much more
than this:

| Patches in each 4 KiB block | Growth, as a multiple of the cap |
|-|-|
| One of a single byte | 0.45 to 0.6 |
| One of 17 bytes, in adjacent, strided or scattered blocks | 0.85 to 0.95 |
| The same, in blocks that were chosen to collide in the index | 1.1 |
| From 5 to 33 short ones, or one of half the block | 0.95 to 1.05 |
| 200 of 16 bytes | 1.2 |
| One of 17 bytes, then a flush, and then 200 of 16 bytes | 1.65 |

The last is high because the tables keep their size, and the allocator keeps what was freed. It isn't the worst
case, and no bound is known. The rest of these figures were measured by hand, beginning with these at the default cap:

| Writes | Growth, as a multiple of the cap |
|-|-|
| 1 to 16 bytes, at random within 31 MiB | 1.4 |
| One a block, shrinking from 4 KB to 33 bytes as the run goes on | 2.2 |
| One a block, growing likewise, while 49 blocks in 50 are then covered | 4.5 |

With every block marked, the first ten of the script's shapes grew by up to 0.4 of the cap more, and the highest was
1.45. Going from a full cap of 64 to 84 MiB to one of 1 MiB gave this much back:

| Patches in each 4 KiB block | The process, before | After |
|-|-|-|
| One of a single byte | 32 MiB | 32 MiB |
| One of 17 bytes | 60 MiB | 60 MiB |
| 5 of 7 bytes | 90 MiB | 51 MiB |
| 200 of 16 bytes | 76 MiB | 50 MiB |
| One of half the block | 68 MiB | 6 MiB |

The cap doesn't count one block of scratch space, the device's own buffers, or the copies, each of which takes a whole
block and an entry in two tables. The ten million updates above peaked at 266 MiB, of which 256 were the disk. With
one fetch left open while 67 million others finished, the peak grew by under 1 MiB.
