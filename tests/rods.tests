// Bands and forks whose levels are very far apart.
import ../geometry/shapes { circle, rectangle }
import ../skinning { Level, Loop, Mesh, skin }
import ./surface { check_closed, volume }

fn rod(lower: List<Loop>, upper: List<Loop>, height: F64) -> Mesh {
  levels = [Level { height: 0.0, loops: lower }, Level { height, loops: upper }]
  skin(levels, stitch_branches: true)
}

fn untangled_volume(lower: Loop, upper: List<Loop>, height: F64) -> F64 {
  mesh = rod([lower], upper, height)
  check_closed(mesh)
  expect mesh.bands.map(band => band.is_tangled) + mesh.forks.map(fork => fork.is_tangled)
    == [false]
  volume(mesh)
}

test "a long fiber keeps its volume" {
  section = circle(200, 0.0625)
  expect untangled_volume(section, [section], 1e5).to_fixed(4) == "1226.9828"
}

test "a long square rod keeps its volume" {
  (section, height) = (rectangle(0, 0, 1, 1), each(1e8, 1e60))
  expect (untangled_volume(section, [section], height) / height).is_near(1.0, 1e-15)
}

test "a long taper keeps its volume" {
  expect untangled_volume(circle(64, 1.0), [circle(64, 0.9)], 1e7).round() == 28_333_488.0
}

test "a long fork keeps its volume" {
  limbs: List<Loop> = [rectangle(0, 0, 2, 2), rectangle(3, 0, 5, 2)]
  expect (untangled_volume(rectangle(0, 0, 5, 2), limbs, 1e9) / 1e9).to_fixed(4) == "9.3333"
}
