import ../patchwork { File }
import ../simulated { SimulatedDisk }

test "a file can be opened on the disk of one that was dropped with a fetch in flight" {
  var dropped = File.new(SimulatedDisk("North 0000 South 0000", 8))
  dropped.write(6, "12")
  dropped.poll()
  dropped.device.pass_time(10ms)

  var file = File.new(dropped.device)
  file.write(17, "0980")
  file.poll()
  file.flush()
  expect file.device.contents() == "North 0000 South 0980".bytes
}
