// Checks each choice that a File makes about fetching and waiting, against a model that only knows
// which bytes have been written since their block was last stored.

import random
import ../patchwork { File, Options }
import ./rig { Rig, open }

const block_count = 8
const block_size = 6

type Cap = Int where 270 <= it <= 2400
type Depth = Int where 1 <= it <= 4

type Watcher {
  file: File<Rig>,
  cap: Cap,
  fetch_above: Cap,
  depth: Depth,
  written: List<List<Bool>>,
}

fn memory_of(flags: [Bool]) -> Int {
  if not flags.has(true) { return 0 }
  256 + 8 * flags.chunks_by(flag => flag).count(run => run[0]) + flags.count(flag => flag)
}

fn Watcher.held(self) -> List<Int> { @written.map(flags => memory_of(flags)) }

fn Watcher.write(edit self, block: Size, start: Size, end: Size) {
  var flags = copy @written[block], is_stored = false
  flags[start..end].fill(true)
  var fetching = Set.of(@file.device.open.map(fetch => fetch.block))
  @file.write(block * block_size + start, List.filled(end - start, u8(1)))
  events = @file.device.events.take()
  for at, event in events {
    var held = @held()
    match event {
      :started(other) if events.get(at + 1) != :waited(other) => {
        if not is_stored { held[block] = memory_of(flags) }
        expect @fetch_above > @cap and held.sum() > @cap / 2
        for rest in 0..block_count { expect fetching.has(rest) or held[rest] <= held[other] }
        fetching.add(other)
      }
      :started(other) | :waited(other) => {
        expect flags.has(false)
        expect held.sum() - held[block] + memory_of(flags) > @cap
        expect held[other] == held.max()
      }
      :stored(other) => {
        @written[other].fill(false)
        fetching.swap_remove(other)
        if other == block { is_stored = true }
      }
      :canceled(other) => expect other == block and not flags.has(false)
      :fetch_failed(_) | :store_failed(_) => panic("this device doesn't fail")
    }
  }

  expect is_stored or flags.has(false)
  if not is_stored { @written[block] = flags }
}

fn Watcher.poll(edit self) {
  var fetching = Set.of(@file.device.open.map(fetch => fetch.block))
  @file.poll()
  for event in @file.device.events.take() {
    expect event is :started(_) | :stored(_)
    if event is :started(block) {
      held = @held()
      for other in 0..block_count { expect fetching.has(other) or held[other] <= held[block] }
      fetching.add(block)
    } else if event is :stored(block) {
      @written[block].fill(false)
      fetching.swap_remove(block)
    }
  }

  expect @file.device.open.all(fetch => not fetch.has_arrived)
  expect @file.device.open.size == min(@depth, @held().count(memory => memory > 0))
}

// It starts a fetch or waits for one only while memory is above the new cap, and the fullest first.
fn Watcher.set_cap(edit self, cap: Cap) {
  var fetching = Set.of(@file.device.open.map(fetch => fetch.block))
  @file.set_cap(cap)
  for event in @file.device.events.take() {
    held = @held()
    match event {
      :started(block) => {
        expect held.sum() > cap
        for other in 0..block_count { expect fetching.has(other) or held[other] <= held[block] }
        fetching.add(block)
      }
      :waited(block) => {
        expect held.sum() > cap and held[block] == held.max()
        expect fetching.size >= min(@depth, held.count(memory => memory > 0))
      }
      :stored(block) => {
        @written[block].fill(false)
        fetching.swap_remove(block)
      }
      :canceled(_) | :fetch_failed(_) | :store_failed(_) =>
        panic("every fetch is still needed, and none fails")
    }
  }

  @cap = cap
}

test "only a write with no room waits, and always for the fullest block" (
  cap: Cap,
  depth: Depth,
  seed: u64,
) {
  // With fetch_above at the cap, any fetch that a write starts is one that it needs for room. Under
  // a lower cap, it also starts background fetches once half of that is in use.
  does_set_cap = each(false, true)
  fetch_above: Cap = if does_set_cap { 2400 } else { cap }
  options = Options { cap, fetch_above, queue_depth: depth }
  file = open(".".repeat(block_count * block_size), block_size, options)
  written = List.filled(block_count, List.filled(block_size, false))
  var watcher = Watcher { file, cap, fetch_above, depth, written }, rng = random.new(seed)
  for _ in 0..200 {
    open_count = watcher.file.device.open.size
    match rng.below(10) {
      0 => watcher.poll()
      1 if open_count > 0 => watcher.file.device.deliver(rng.below(open_count))
      2 if does_set_cap => watcher.set_cap(rng.between(270, 2400))
      else => {
        start = rng.below(block_size)
        watcher.write(rng.below(block_count), start, min(start + rng.between(1, 3), block_size))
      }
    }

    expect watcher.file.patch_memory() == watcher.held().sum()
    expect watcher.held().sum() <= watcher.cap
  }
}
