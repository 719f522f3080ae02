import system { FakeLog, FakeStdout }

// 46 and 24 are the well-known counts for two bricks of this size.
test "the demo draws the tile and counts the models" {
  var stdout = FakeStdout.new()
  code = with Console = edit stdout, Log = FakeLog.new() { main() }
  expect code == 0
  expect stdout.out.utf8_lossy().lines() == [
    "This tile has 4 orientations and 2 symmetries:",
    "...   a..   ...   .a.",
    ".ba   bb.   ab.   bb.",
    "ab.   .a.   .ba   a..",
    "A blue brick snaps onto a red one in 46 ways.",
    "That makes 24 different models.",
  ]
}
