import system { FakeLog, FakeStdout }

test "only the dusty wafer's survivors are scattered enough for the bitmap" {
  set_time_limit(120s)
  var stdout = FakeStdout.new()
  code = with Console = edit stdout, Log = FakeLog.new() { main() }
  output = stdout.out.utf8_lossy()
  lines = output.lines()
  expect code == 0
  expect lines[0] == "A clean wafer: 8 survivors, 8 free stretches, by splitting"
  expect lines[2] == "A scratch: 50,001 survivors, 2 free stretches, by splitting"
  expect lines[3] == "  :...................:######:...................................."
  expect lines[4] == "Dust everywhere: 8,074 survivors, 7,904 free stretches, by bitmap"
}
