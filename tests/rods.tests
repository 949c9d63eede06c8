// Bands and forks whose levels are very far apart.
import random
import vectors { vec2 }
import ../geometry/grid
import ../geometry/plane
import ../geometry/shapes { circle, polygon, rectangle, restarted }
import ../skinning { Level, Loop, LoopId, Mesh, Pair, skin }
import ./helpers/meshes { check_closed, volume }
import ./helpers/stacks { odd_loops, odd_numbers }
import ./models/walls { area_of }

fn rod(lower: List<Loop>, upper: List<Loop>, height: F64, pairs: [Pair] = []) -> Mesh {
  levels = [Level { height: 0.0, loops: lower }, Level { height, loops: upper }]
  skin(levels, stitch_branches: true, pairs: pairs)
}

fn untangled_volume(lower: Loop, upper: List<Loop>, height: F64) -> F64 {
  mesh = rod([lower], upper, height)
  check_closed(mesh)
  expect mesh.bands.map(band => band.is_tangled) + mesh.forks.map(fork => fork.is_tangled)
    == [false]
  volume(mesh)
}

test "a long fiber keeps its volume" {
  section = circle(200, 0.0625)
  expect untangled_volume(section, [section], 1e5).to_fixed(4) == "1226.9828"
}

test "a long square rod keeps its volume" {
  (section, height) = (rectangle(0, 0, 1, 1), each(1e8, 1e60))
  expect (untangled_volume(section, [section], height) / height).is_near(1.0, 1e-15)
}

test "a long taper keeps its volume" {
  expect untangled_volume(circle(64, 1.0), [circle(64, 0.9)], 1e7).round() == 28_333_488.0
}

test "a long fork keeps its volume" {
  limbs: List<Loop> = [rectangle(0, 0, 2, 2), rectangle(3, 0, 5, 2)]
  expect (untangled_volume(rectangle(0, 0, 5, 2), limbs, 1e9) / 1e9).to_fixed(4) == "9.3333"
}

test "a wedge with a side that's too short to square keeps its shape at any height" {
  lower = [vec2(0.0, 1e-250)] + rectangle(0, 0, 2, 1)
  (upper, height) = (rectangle(0, 0, 1, 1), each(1e-100, 1.0, 1e60))
  expect (untangled_volume(lower, [upper], height) / height).is_near(1.5, 1e-15)
}

// The least wall hardly changes once its levels are thousands of widths apart. At 1e5, a twist
// still adds to the area of these loops' walls by much more than rounding does.
test "any long band or fork still has the least area when it's squashed" (seed: u32) {
  var rng = random.new(seed)
  lower = polygon(grid.simple_loop(edit rng, 14))
  upper = grid.scatter(edit rng, each(2, 12)).map(cells => polygon(cells))
  short = rod([lower], upper, 1e5)

  size = rng.between(-198, 160)
  (scale, height) = (F64(1).ldexp(size), F64(1).ldexp(rng.between(size + 20, 199)))
  long = rod(
    [lower.map(at => at * scale)],
    upper.map(points => points.map(at => at * scale)),
    if rng.chance(0.5) { height } else { -height },
  )

  at = short.vertices
  areas =
    [short, long].map(mesh => mesh.triangles().sum(([a, b, c]) => area_of(at[a], at[b], at[c])))
  expect areas[1].is_near(areas[0], 1e-7)
}

test "a round taper of any length is a frustum" (seed: u32) {
  var rng = random.new(seed)
  base = circle(rng.between(3, 200), F64(1).ldexp(rng.between(-196, 0)))
  (ratio, height) = (1.0 - F64(1).ldexp(-rng.between(1, 52)), F64(1).ldexp(rng.between(4, 199)))
  frustum = plane.signed_area(base) * height * (1.0 + ratio + ratio * ratio) / 3.0
  expect (untangled_volume(base, [base.map(at => at * ratio)], height) / frustum).is_near(
    1.0,
    1e-12,
  )
}

// The loops are named, since a very thin one's overlap with its copy is put down to rounding.
fn check_prisms(edit rng: random.Rng, loops: List<Loop>) {
  pairs =
    List.filled_by(loops.size, index => (LoopId { level: 0, index }, LoopId { level: 1, index }))
  height = F64(1).ldexp(rng.between(each(-1074, 0), 199))
  mesh = rod(loops, loops.map(points => restarted(edit rng, points)), height, pairs)
  at = mesh.vertices.map(vertex => vec2(vertex.x, vertex.y))
  for band in mesh.bands {
    expect band.triangles.all(([a, b, c]) => plane.turn(at[a], at[b], at[c]) == :straight)
    expect not band.is_tangled
  }
}

// Once a nest is turned, corners that were in line miss it by a rounding error.
test "any loop and its copy have an upright band, at any distance" (seed: u32) {
  var rng = random.new(seed)
  angle = each(0.0, rng.float())
  loops = grid.nest(edit rng).map(cells => {
    polygon(cells).map(at => at.rotate(vec2(angle.cos(), angle.sin())))
  })

  check_prisms(edit rng, loops)
}

test "a loop that mixes the largest and smallest numbers has an upright band to its copy" (
  seed: u32,
) {
  var rng = random.new(seed)
  numbers = odd_numbers(edit rng)
  check_prisms(edit rng, odd_loops(edit rng, numbers))
}
