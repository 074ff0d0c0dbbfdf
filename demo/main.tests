import system { FakeLog, FakeStdout }

test "the demo shows a crossing, an absence, a close call, a pin and a family tree without the debris" {
  var stdout = FakeStdout.new()
  code = with Console = edit stdout, Log = FakeLog.new() { main() }
  expect code == 0
  expect stdout.out.utf8_lossy().lines() == [
    "Track 0, pictures 0 to 4: (0, 0) (4, 0) (8, 0) (12, 0) (16, 0)",
    "Track 1, pictures 0 to 3: (12, 1) (8, 1) (4, 1) (0, 1)",
    "Track 2, pictures 0 to 4: (0, 20) (3, 20) (9, 20) (12, 21)",
    "Track 3, pictures 4 to 4: (12, 18.75)",
    "Close call: item 0 of list 3 went to item 1 of list 4, at 1",
    "  but item 0 of list 3 to item 2 of list 4 was 1.25",
    "With the rival pinned, there are 0 close calls:",
    "Track 2, pictures 0 to 4: (0, 20) (3, 20) (9, 20) (12, 18.75)",
    "",
    "Track 0, from picture 0, areas [96, 100]",
    "  Track 2, from picture 2, areas [52, 80]",
    "    Track 4, from picture 4, areas [44]",
    "    Track 5, from picture 4, areas [40]",
    "  Track 3, from picture 2, areas [48, 60, 75]",
    "Track 1, from picture 1, areas [6, 6]",
    "Track 0 divided into [2, 3], scoring 0.04",
    "Track 2 divided into [4, 5], scoring 0.1",
  ]
}
