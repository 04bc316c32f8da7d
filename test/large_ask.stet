// Repeats an ask for a large range until it's ready, and checks the processor's time.

import patchwork { File, Options }
import unix { Process }
import patchwork/simulated { SimulatedDisk }

const block_count = 1 << 18

data Wrong { what: Text }

// The processor's time that the process has used, apart from the system's in giving it memory.
fn time_used() -> Duration {
  :ok(micros, _, _) = Process.resource_usage() else panic("a process can measure itself")
  1us * micros
}

fn ask_for_a_gibibyte(does_read: Bool) {
  disk = SimulatedDisk.holding(List.filled(block_count * 4096, u8('.')))
  var file = File.new(disk, Options { keep_limit: block_count }), found = [u8(0); 8], ask_count = 1
  start = time_used()
  while file.ask(0, file.size) != :ready {
    if time_used() - start > 5s { fail Wrong { what: "it's only made {ask_count} asks in 5s" } }
    file.device.pass_time(10ms)
    if does_read { _ = file.read(0, edit found) }
    ask_count += 1
  }

  Console.print("1 GiB took {(time_used() - start).ms()} ms")
  if ask_count != 8193 or file.device.usage.fetches != block_count {
    fail Wrong { what: "the number of asks or fetches" }
  }
}

fn main() {
  for does_read in [false, true] { ask_for_a_gibibyte(does_read) }
}
