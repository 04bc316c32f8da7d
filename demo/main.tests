import system { FakeLog, FakeStdout }

test "every cap gives the same file, and patches take the waiting away" {
  set_time_limit(120s)
  var stdout = FakeStdout.new()
  code = with Console = edit stdout, Log = FakeLog.new() { main() }
  expect code == 0
  expect stdout.out.utf8_lossy() == """
    no patches: writes waited 249875 ms, 50000 fetches, peak memory 0
    64 KiB cap: writes waited 0 ms, 44485 fetches, peak memory 33816
    2 MiB cap: writes waited 0 ms, 1000 fetches, peak memory 494916
    All three files are the same.

    """
}
