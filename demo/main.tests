import system { FakeLog, FakeStdout }

test "the demo prints what each search finds" {
  var stdout = FakeStdout.new()
  with Console = edit stdout, Log = FakeLog.new() { main() }
  expect stdout.out.utf8_lossy().lines() == [
    "BLT*SS finds 1 part",
    "  BLT-M8-40-SS: steel bolt, 120 in stock",
    "*M8*S* finds 2 parts",
    "  BLT-M8-40-SS: steel bolt, 120 in stock",
    "  NUT-M8-SS: steel nut, 300 in stock",
    "???-M[6-8]-?? finds 1 part",
    "  NUT-M8-SS: steel nut, 300 in stock",
    "NUT-M[68 has an unclosed choice at 5",
    "*M8*S* finds 1 part",
    "  NUT-M8-SS: steel nut, 250 in stock",
    "from stop 1 by way of 9 and back: the loop",
  ]
}
