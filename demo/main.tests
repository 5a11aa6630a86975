import system { FakeLog, FakeStdout }

test "the cymbal ends up on the slam of the door" {
  var stdout = FakeStdout.new()
  code = with Console = edit stdout, Log = FakeLog.new() { main() }
  printed = stdout.out.utf8_lossy()
  expect code == 0 and printed.contains("* horns goes from place 2 to 3")
  expect printed.lines().last_items(4) == [
    "  8 s     bar 4        cymbal      pinned to its beat",
    "  8 s     bar 4        door slams  pinned to its time",
    "",
    "Refused: the meter can't change at beat 5, in the middle of a bar",
  ]
}
