// Examples of the limits that README.md warns of.
import vectors { vec2 }
import ../geometry/shapes { circle, rectangle, square }
import ../skinning { Loop, Mesh, Pair }
import ./helpers/meshes { areas, joins, volume }
import ./helpers/stacks { id, refusal, skin_two, stacked }

// Skins two levels, and checks that nothing in the mesh would warn its user.
fn unflagged(lower: List<Loop>, upper: List<Loop>, pairs: [Pair] = []) -> Mesh {
  mesh = skin_two(lower, upper, pairs: pairs)
  expect mesh.branches.is_empty() and not mesh.bands.any(band => band.is_tangled)
  mesh
}

test "a ring is joined to a loop that lies wholly over its hole" {
  mesh = unflagged([square(10), square(9)], [square(1)])
  expect joins(mesh) == [(0, 0)] and areas(mesh) == ["398.4369"]
  expect mesh.caps.map(cap => (cap.rim, cap.openings, cap.side))
    == [(id(0, 0), [id(0, 1)], :below), (id(0, 1), [], :above), (id(1, 0), [], :above)]
  expect volume(mesh) == 148.0
}

fn tip(radius: F64) -> Loop { square(1).map(at => at * radius) }

test "a tip that's as small as a rounding error isn't joined" {
  mesh = unflagged([square(500)], [tip(5e-11)])
  expect mesh.bands.is_empty() and mesh.caps.size == 4
}

test "such a tip is joined if it's named, and a larger one needn't be" {
  (radius, pairs): (F64, List<Pair>) = each((5e-11, [(id(0, 0), id(1, 0))]), (5e-9, []))
  mesh = unflagged([square(500)], [tip(radius)], pairs)
  expect joins(mesh) == [(0, 0)] and volume(mesh).to_fixed(4) == "333333.3333"
}

const unit_square: Loop = rectangle(0, 0, 1, 1)

test "a last point that just misses the first is refused if the loop then crosses itself" {
  problem = refusal(stacked([[unit_square + [vec2(1e-16, -1e-16)]], [unit_square]]))
  expect "{problem}" == "loop 0 of level 0 crosses or touches itself"
}

test "a last point that just misses the first is otherwise a corner of its own" {
  mesh = unflagged([unit_square + [vec2(-1e-16, 1e-16)]], [unit_square])
  expect areas(mesh) == ["4.0000"] and mesh.bands[0].triangles.size == 9
}

test "bands that pass through each other aren't called tangled" {
  bars: List<Loop> = [rectangle(0, 0, 10, 1), rectangle(0, 2, 10, 3)]
  mesh = unflagged(bars, bars, [(id(0, 0), id(1, 1)), (id(0, 1), id(1, 0))])
  expect joins(mesh) == [(0, 1), (1, 0)] and areas(mesh) == ["46.7214", "46.7214"]
  expect volume(mesh) == 20.0
}

test "where a post takes its pipe's place, the bores can't be named unless the pipe is too" {
  (lower, upper) = ([10, 9, 6].map(square), [7, 6, 4].map(square))
  holes = (id(0, 1), id(1, 1))
  expect "{refusal(stacked([lower, upper]), [holes])}"
    == "loop 1 of level 0 can't be joined to loop 1 of level 1, "
      + "since they're holes, and the loops round them aren't joined"

  mesh = unflagged(lower, upper, [holes, (id(0, 0), id(1, 0))])
  expect mesh.bands.size == 3 and volume(mesh).to_fixed(4) == "165.3333"
}

test "a round rod that leans by half its radius is 2% short of its volume" {
  section = circle(32, 1.0)
  mesh = unflagged([section], [section.map(at => at + vec2(0.5, 0.0))])
  expect areas(mesh) == ["6.6425"] and mesh.bands[0].triangles.size == 64
  expect volume(mesh).to_fixed(4) == "3.0645"
  expect volume(unflagged([section], [section])).to_fixed(4) == "3.1214"
}
