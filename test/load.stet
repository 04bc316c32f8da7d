// Times a graphics desk's day on a 256 MiB results file, with the default options and then with a
// cap of 1 MiB, and checks that it did exactly what the untuned package did.

import patchwork { File, Options }
import random
import patchwork/simulated { SimulatedDisk, Usage }

const file_size = 256 << 20
const record_size = 128
const record_count = file_size / record_size
const busy_count = record_count / 10
const update_count = 10_000_000
const section_size = 256 << 10
const tail_size = 1 << 20
const report_size = 1 << 20

const default_usage = Usage { fetches: 5_193_216, stores: 5_110_487, waited: 1_011_641_057us }
const small_cap_usage = Usage { fetches: 9_520_742, stores: 9_342_473, waited: 1_006_086_511us }
const expected_checksum: u64 = 0xc3a2_1852_141b_2409

type Desk {
  file: File<SimulatedDisk>,
  rng: random.Rng = random.new(1),
  report: List<u8> = List.filled(report_size, u8(0)),
  checksum: u64 = 0,
}

fn add_to(checksum: u64, bytes: [u8]) -> u64 {
  var sum = checksum
  for at in 0..bytes.size by 8 { sum = sum.rotate_left(5) +% bytes.load_le64(at) }
  sum
}

// Four picks in five are among the busy records, which are the first tenth of the file.
fn Desk.pick_record(edit self) -> Size {
  is_busy = @rng.below(5) < 4
  record_size * @rng.below(if is_busy { busy_count } else { record_count })
}

fn Desk.update(edit self, number: Size) {
  var bytes = [u8(0); 16]
  bytes.store_le64(0, u64(number))
  bytes.store_le64(8, ~u64(number))
  size = @rng.between(1, 16)
  offset = @pick_record() + @rng.between(0, record_size - size)
  @file.write(offset, bytes[..size])
  @file.device.pass_time(100us)
}

fn Desk.read(edit self, offset: Size, size: Size) {
  count = @file.read(offset, edit @report[..size])
  @checksum = add_to(@checksum, @report[..count])
}

fn Desk.republish(edit self, edition: u8) {
  row = [edition; record_size]
  section = section_size * @rng.below(file_size / section_size)
  for offset in section..section + section_size by 16 { @file.write(offset, row[..16]) }

  @file.resize(file_size - tail_size)
  while @file.size < file_size { @file.write(@file.size, row) }

  @read(record_size * @rng.below((file_size - report_size) / record_size), report_size)
}

fn old_results() -> List<u8> {
  var bytes = List.filled(file_size, u8(0))
  for record in 0..record_count { bytes.store_le64(record * record_size, u64(record)) }
  bytes
}

// Returns whether the disk's usage, what was read and what was left on the disk are as expected.
fn run(label: Str, options: Options, expected: Usage) -> Bool {
  disk = SimulatedDisk.holding(old_results())
  var desk = Desk { file: File.new(disk, options) }
  start = Clock.monotonic()
  for number in 1..=update_count {
    desk.update(number)
    if number % 50 == 0 { desk.read(desk.pick_record(), record_size) }
    if number % 1000 == 0 { desk.file.poll() }
    if number % 100_000 == 0 { desk.republish(u8.wrap(number / 100_000)) }
  }

  desk.file.flush()
  time = Clock.monotonic() - start
  usage = desk.file.device.usage
  Console.print("{label}: {time.ms()} ms, {usage.fetches} fetches, {usage.stores} stores")

  for offset in 0..file_size by report_size { desk.read(offset, report_size) }
  usage == expected and desk.checksum == expected_checksum
}

fn main() -> u8 {
  is_same = run("default options", Options {}, default_usage)
    and run("1 MiB cap", Options { cap: 1 << 20 }, small_cap_usage)
  if not is_same { Log.line("the file or the disk's usage has changed") }
  if is_same { 0 } else { 1 }
}
