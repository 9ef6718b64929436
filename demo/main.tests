import system { FakeLog, FakeStdout }

test "the bread comes back, and Tools goes after its knife" {
  var stdout = FakeStdout.new()
  code = with Console = edit stdout, Log = FakeLog.new() { main() }
  printed = stdout.out.utf8_lossy()
  expect code == 0
  expect printed.contains("bread   #####.....  entering\n    cheese  #####.....  leaving\n")
  expect printed.lines().filter(line => line.contains("has gone"))
    == ["  (cheese has gone)", "  (knife has gone)", "  (Tools has gone)"]
}
