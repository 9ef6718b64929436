import system { FakeLog, FakeStdout }

fn printed_lines() -> List<Text> {
  var stdout = FakeStdout.new()
  code = with Console = edit stdout, Log = FakeLog.new() { main() }
  expect code == 0
  stdout.out.utf8_lossy().lines().map(line => "{line}")
}

// The lines that follow a frame's heading.
fn lines_after(heading: Text, count: Size) -> List<Text> {
  lines = printed_lines()
  at = lines.find(heading) else panic("no frame has that heading")
  copy lines[at + 1..at + 1 + count]
}

test "the bread comes back, and Tools goes after its knife" {
  expect lines_after("600 ms: undo, but keep only the bread", 3)[1..] == [
    "    bread   #####.....  entering          |        o 2",
    "    cheese  #####.....  leaving           |          o 2.5",
  ]

  expect printed_lines().filter(line => line.contains("has gone"))
    == ["  (cheese has gone)", "  (knife has gone)", "  (Tools has gone)"]
}

test "the map slides to the top" {
  expect lines_after("1700 ms", 4) == [
    "  map       ##########  shown             |      o 1.5",
    "  Food      ##########  shown             |  o 0.5",
    "    bread   ##########  shown             |          o 2.5",
    "  (the end)                               |                o 4",
  ]
}
