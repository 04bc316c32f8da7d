# patchwork

A file layer that accepts small writes without first reading their blocks. It holds each write as a
patch, merges patches that overlap, and fetches the old blocks in the background. A block that's
completely covered is stored with no fetch. Patch memory has a cap, and the block that holds the most
is *settled* (stored with its patches applied) first.

Add it with `stet add DIR desk/patchwork`, where DIR is this folder.

```stet
import desk/patchwork { File, Options }
import desk/patchwork/simulated { SimulatedDisk }

fn main() {
  disk = SimulatedDisk("North 0000 South 0000 West 0000", block_size: 8)
  var file = File.new(disk, Options { cap: 1 << 20 })

  file.write(6, "1250")  // These return at once, and fetch nothing.
  file.write(17, "0980")
  file.resize(21)

  var bytes = [u8(0); 64]
  count = file.read(0, edit bytes)
  Console.print(bytes[..count].utf8_lossy())  // North 1250 South 0980

  file.flush()  // Patches that aren't flushed are lost when the file is dropped.
}
```

| Call | What it does | Waits for a fetch |
|-|-|-|
| `write(offset, bytes)` | Writes, and grows the file if need be | Only if there's no room for a patch |
| `read(offset, edit into)` | Returns how many bytes it read | Only for old bytes that no patch covers |
| `resize(size)` | Truncates, or extends with zeros | Never |
| `poll()` | Settles blocks that have arrived, and starts more fetches. Call it when idle | Never |
| `flush()` | Settles everything, so that the device holds exactly the file | If any block needs one |
| `size`, `patch_memory()` | The file's size, and the patch memory in use | Never |

| Option | Default | Meaning |
|-|-|-|
| `cap` | 16 MiB | The most patch memory. A patched block counts as 256 bytes, plus 8 for each separate range, plus its patched bytes |
| `fetch_above` | half the cap | Writes start background fetches while patch memory is above this |
| `queue_depth` | 32 | The most background fetches in flight. A read starts at most as many more |

There are no threads: fetches run in the device, and the file picks them up during your calls.
`SimulatedDisk` is a disk in memory whose fetches take 2 to 8 ms of simulated time and finish out of
order. It copies the contents that it's given, so for a large file, hand it the list instead, with
`SimulatedDisk.holding(bytes)`.

For other storage, implement the trait `Device` in device.stet. Its last three members are optional,
and let a device in memory be patched and read without copying whole blocks. If a device fails, the
call passes the failure on, no earlier write is lost, and the call can be repeated.

## Demo
demo/main.stet makes 50,000 four-byte updates to a results file, one each millisecond. Build it with
`stet build demo/main.stet -o tmp/demo`, and run `tmp/demo`:

    no patches: writes waited 249875 ms, 50000 fetches, peak memory 0
    64 KiB cap: writes waited 0 ms, 44485 fetches, peak memory 33816
    2 MiB cap: writes waited 0 ms, 1000 fetches, peak memory 494916
    All three files are the same.

## Speed and memory
test/load.stet makes 10 million updates of 1 to 16 bytes to a 256 MiB file of 4 KiB blocks, among
reads, polls, rewritten sections and truncations. Build it with `stet build test/load.stet -o tmp/load`.
These times include the simulated disk's work, and varied by a third on a shared machine:

| Options | Time | Fetches |
|-|-|-|
| The defaults | 1.2 s | 5.2 million |
| A cap of 1 MiB | 1.0 s | 9.5 million |

The process peaked at 266 MiB, of which 256 are the disk.

test/large.stet makes five million four-byte writes to such a file. A write took about 13 ns in order,
140 ns at random within 2 MiB, and 450 ns at random over the whole file. It's quickest while a block
has at most two patches of up to 16 bytes. Past that, a write's time grows with its block's patches,
so very large blocks are slower.

The cap is on patch memory as it's counted above. The real size depends on the patches' shapes, and
with the cap full, a whole process measured between 0.5 and 1.25 times the cap. One block of scratch
space and the device's own buffers aren't counted.

## What's proved
- Patch memory never exceeds the cap that the file was made with, and it's the sum of what each
  patched block holds. That a block is counted as the table above says is only tested.
- A block's patches never overlap or touch.

## What's only tested
Generated runs compare the file with a plain list of bytes after every step, while fetches arrive in
any order, stale or fresh, and the device fails now and then. A second model checks each choice to
fetch or wait. With the examples beside them, these test that:
- every read shows all earlier writes and truncations, and bytes that were cut off never come back
- a covered block is written without a fetch
- the searches for the fullest block are right, among all blocks and among those not being fetched
- a write waits only when there's no room, and then for the fullest block
- a failure loses no earlier write, and a flush leaves the device equal to the file.

Plain, slow versions of the file and the simulated disk are kept in tests/. Generated runs check that
the real ones give the same answers, with the same fetches, stores and waits.

Indexes and arithmetic that the compiler hasn't proved safe are checked at run time, and so is that a
device reports only fetches that the file has open.
