import system { FakeLog, FakeStdout }

test "the demo follows the crossing, bridges the absence and reports the division" {
  var stdout = FakeStdout.new()
  code = with Console = edit stdout, Log = FakeLog.new() { main() }
  expect code == 0
  expect stdout.out.utf8_lossy().lines() == [
    "Track 0, pictures 0 to 4: (0, 0) (4, 0) (8, 0) (12, 0) (16, 0)",
    "Track 1, pictures 0 to 3: (12, 1) (8, 1) (4, 1) (0, 1)",
    "Track 2, pictures 0 to 4: (0, 20) (3, 20) (9, 20) (12, 21)",
    "Track 3, pictures 4 to 4: (12, 18.75)",
    "Close call: item 0 of list 3 went to item 1 of list 4, at 1",
    "  but item 0 of list 3 to item 2 of list 4 was 1.25",
  ]
}
