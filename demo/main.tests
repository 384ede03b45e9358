import system { FakeLog, FakeStdout }

test "the demo draws the split syllable, and ends with a refusal" {
  var stdout = FakeStdout.new()
  code = with Console = edit stdout, Log = FakeLog.new() { main() }
  lines = stdout.out.utf8_lossy().lines().map(line => "{line}")
  expect code == 0
  expect lines.has("syllables [-]   [ba--][N][N][na-----][-------]   [----------------]")
  expect lines.last() == `Refused: syllables "NA" at 4..6 is in the way: it would be overlapped`
}
