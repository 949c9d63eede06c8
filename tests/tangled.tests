// Which bands are said to be tangled.
import random
import vectors { vec2 }
import ../geometry/grid { Cell }
import ../geometry/shapes { polygon, rectangle, restarted, square }
import ../skinning { Level, Loop, LoopId, Mesh, Pair, skin }
import ./models/cuts { Height }
import ./helpers/meshes { volume }
import ./helpers/stacks { stacked }

// Two thin triangles that cross like an X.
const falling: Loop = polygon([(1, -3), (2, -3), (-3, 2)])
const rising: Loop = polygon([(-3, -3), (3, 3), (2, 3)])

fn flags(mesh: Mesh) -> List<Bool> { mesh.bands.map(band => band.is_tangled) }

// Expects each band's area and whether it's tangled, and no branch.
fn check_bands(mesh: Mesh, expected: List<(Text, Bool)>) {
  expect mesh.bands.map(band => (band.area.to_fixed(4), band.is_tangled)) == expected
  expect mesh.branches.is_empty()
}

fn every_way(points: Loop) -> List<Loop> {
  starts = List.filled_by(points.size, i => points[i..] + points[..i])
  starts + starts.map(start => start.reversed())
}

test "a band that turns the solid inside out is tangled, however its loops are given" {
  mesh = skin(stacked([[each(every_way(falling))], [each(every_way(rising))]]))
  check_bands(mesh, [("57.2546", true)])
  expect mesh.bands[0].triangles.size == 6
  expect volume(mesh).to_fixed(4) == "-6.3333"
}

test "a band is tangled at any scale" {
  scale = F64(1).ldexp(each(-199, -100, 100, 197))
  mesh = skin([
    Level { height: 0.0, loops: [falling.map(at => at * scale)] },
    Level { height: scale, loops: [rising.map(at => at * scale)] },
  ])

  expect flags(mesh) == [true]
}

test "a band can be tangled though no float lies between its levels" {
  mesh = skin([Level { height: 0.0, loops: [falling] }, Level { height: 5e-324, loops: [rising] }])
  expect flags(mesh) == [true]
}

test "a band can be tangled though the volume is positive" {
  (lower, upper) = (polygon([(1, -3), (-1, -1), (0, 3)]), polygon([(-2, -1), (3, -1), (-1, 1)]))
  mesh = skin(stacked([[lower], [upper]]))
  check_bands(mesh, [("18.5473", true)])
  expect volume(mesh).to_fixed(4) == "3.6667"
}

test "a band that only crosses itself near one level is tangled" {
  lower = polygon([(2, 1), (-4, -3), (2, 2)])
  upper = polygon([(-3, 3), (0, -3), (2, -4), (-1, 4)])
  mesh = skin(stacked([[lower], [upper]]))
  struts = cuts.struts_of(mesh.bands[0].triangles, mesh.vertices)
  percent = each(10, 25, 50, 75)
  outline = cuts.cut(struts, Height { below: percent, above: 100 - percent })
  expect grid.meets_itself(outline) == (percent == 10)
  check_bands(mesh, [("52.4310", true)])
}

// With its notch at y = 0, this band touches itself at just one point, halfway up.
fn notched(y: F64) -> Mesh {
  lower = polygon([(0, 2), (4, 1), (-3, -3)]) + [vec2(0.0, y)]
  skin(stacked([[lower], [polygon([(4, -3), (3, -1), (-4, 1), (-1, -2)])]]))
}

test "a band that touches itself at one point is tangled, and one that just misses isn't" {
  check_bands(notched(-0.001), [("36.0313", true)])
  check_bands(notched(0.0), [("36.0325", true)])
  check_bands(notched(each(5e-324, 1e-20)), [("36.0325", false)])
  check_bands(notched(0.001), [("36.0336", false)])
}

test "a hole's band is judged as a solid's is" {
  mesh = skin(stacked([[square(10), falling], [square(10), rising]]))
  check_bands(mesh, [("80.0000", false), ("57.2546", true)])
}

test "each band of a stack is judged alone" {
  mesh = skin(stacked([[falling], [rising], [rising], [falling]]))
  check_bands(mesh, [("57.2546", true), ("17.2955", false), ("57.2546", true)])
}

test "loops that cross as seen from above needn't make a tangled band" {
  mesh = skin(stacked([[rectangle(-5, -1, 5, 1)], [rectangle(-1, -5, 1, 5)]]))
  check_bands(mesh, [("98.9545", false)])
}

test "sides that follow each other in line don't touch" {
  lower = polygon([(0, 0), (1, 0), (2, 0), (2, 2), (0, 2)])
  check_bands(skin(stacked([[lower], [rectangle(0, 0, 2, 2)]])), [("8.0000", false)])
}

test "a branch makes no difference to whether a band is tangled" {
  speck: Loop = [vec2(1.0, -2.8), vec2(1.2, -2.8), vec2(1.0, -2.6)]
  (upper, is_tangled) = each((rising, true), (polygon([(0, -1), (-3, 2), (0, -2)]), false))
  mesh = skin(stacked([[falling], [upper, speck]]))
  expect mesh.branches.size == 1 and flags(mesh) == [is_tangled]
}

// Checks that just the bands that meet themselves are tangled, that the rest face out at every
// height, and that it doesn't matter where the loops start or which way they run.
fn check_grid_stack(edit rng: random.Rng, levels: [List<List<Cell>>], pairs: [Pair] = []) {
  loops = levels.map(level => level.map(cells => polygon(cells)))
  mesh = skin(stacked(loops), pairs: pairs)
  for band in mesh.bands {
    is_solid = grid.is_solid(levels[band.lower.level], band.lower.index)
    cuts.check_by_cutting(band.triangles, mesh.vertices, band.is_tangled, is_solid)
  }

  changed = loops.map(level => level.map(points => restarted(edit rng, points)))
  expect flags(skin(stacked(changed), pairs: pairs)) == flags(mesh)
}

// On the smallest grids, many bands only touch themselves, or fold flat.
test "a band between small loops is tangled just if a cut meets itself" (seed: u32) {
  var rng = random.new(seed)
  for size in 2..=12 {
    levels: List<List<List<Cell>>> = List.filled_by(4, _ => [grid.simple_loop(edit rng, size)])
    check_grid_stack(edit rng, levels)
  }
}

test "a band between named loops is tangled just if a cut meets itself, though they're apart" (
  seed: u32,
) {
  var rng = random.new(seed)
  pair = (LoopId { level: 0, index: 0 }, LoopId { level: 1, index: 0 })
  for size in 2..=12 {
    (across, up) = (rng.between(0, 2 * size), rng.between(-size, size))
    upper = grid.simple_loop(edit rng, size).map(((x, y)) => (x + across, y + up))
    lower = grid.simple_loop(edit rng, size)
    check_grid_stack(edit rng, [[lower], [upper]], [pair])
  }
}

test "among holes and branches, a band is tangled just if a cut meets itself" (seed: u32) {
  var rng = random.new(seed)
  levels = List.filled_by(2, _ => grid.nest(edit rng, moves: 60))
  check_grid_stack(edit rng, levels)
}

test "a solid with no tangled band has a positive volume" (seed: u32) {
  var rng = random.new(seed)
  for size in 2..=30 {
    mesh = skin(stacked(List.filled_by(2, _ => [polygon(grid.simple_loop(edit rng, size))])))
    if flags(mesh) == [false] { expect volume(mesh) > 0.0 }
  }
}
