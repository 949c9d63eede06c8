import system { FakeLog, FakeStdout }
import ../tests/helpers/meshes { piece_count }

fn index_in(word: Str) -> Size { word.to_int() else panic("a face has whole numbers") }

test "the vase forks once, and is one closed piece" {
  var stdout = FakeStdout.new(), log = FakeLog.new()
  code = with Console = edit stdout, Log = edit log { main() }
  expect code == 0
  expect log.lines == ["loop 0 of level 4 is stitched to 2 loops above it"]

  // By Euler's formula, a closed piece with no handles has 2 * vertices - 4 triangles.
  obj = stdout.out.utf8_lossy()
  expect obj.count("v ") == 576
  expect obj.count("f ") == 2 * 576 - 4

  var faces = List<skinning.Triangle>()
  for line in obj.lines() {
    ["f", a, b, c] = line.words().list() else continue
    faces.push([index_in(a), index_in(b), index_in(c)])
  }

  expect piece_count(faces) == 1
}
