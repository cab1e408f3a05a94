import system { FakeLog, FakeStdout }

test "the demo prints a closed bone of 600 triangles, with its patches marked" {
  var stdout = FakeStdout.new()
  code = with Console = edit stdout, Log = FakeLog.new() { main() }
  expect code == 0

  obj = stdout.out.utf8_lossy()
  expect obj.lines().count(line => line.starts_with("f ")) == 600
  expect obj.lines().count(line => line.starts_with("v ")) == 302
  expect obj.contains("g scanned\nf ") and obj.contains("g patched\nf ")
}
