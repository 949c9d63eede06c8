import system { FakeLog, FakeStdout }

test "the vase forks once, and is two closed pieces" {
  var stdout = FakeStdout.new(), log = FakeLog.new()
  code = with Console = edit stdout, Log = edit log { main() }
  expect code == 0
  expect log.lines == ["loop 0 of level 4 seems to branch into 2 loops above it"]

  // By Euler's formula, the stem and the neck that it joins have 2 * vertices - 4 triangles. The
  // other neck is a pipe, which has 2 * vertices.
  obj = stdout.out.utf8_lossy()
  expect obj.count("v ") == 576
  expect obj.count("f ") == 2 * 576 - 4
}
