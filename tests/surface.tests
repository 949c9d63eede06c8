// The rules that the whole surface keeps, checked through the package's public names alone.
import random
import vectors { Vec3, vec2 }
import ../geometry/grid
import ../geometry/shapes { polygon, rectangle, restarted, square }
import ../skinning { Level, Loop, LoopId, Side, skin }
import ./helpers/meshes { check_closed, check_same_surface, places, volume }
import ./helpers/stacks { closed_mesh, odd_loops, odd_numbers, stacked }

fn closed_volume(loops: [List<Loop>]) -> F64 { volume(closed_mesh(loops)) }

test "solids have the volumes that they should" {
  (wall, hole, post) = (square(3), square(2), square(1))
  expect closed_volume([[wall], [wall]]) == 36.0
  expect closed_volume([[wall], [post], [wall]]).is_near(104.0 / 3.0, 1e-12)
  expect closed_volume([[hole, wall], [wall, hole]]) == 20.0                  // A pipe.
  expect closed_volume([[wall], [wall, hole], [wall, hole]]) == 56.0          // A cup.
  expect closed_volume([[wall], [wall, hole], [wall, hole], [wall]]) == 92.0  // A closed box.
  expect closed_volume([[wall], [wall, hole, post], [wall, hole, post], [post]]) == 64.0
}

test "a pipe's ends are open, and a cup's floor is a cap on its hole" {
  mesh = skin(stacked([[square(3)], [square(3), square(2)], [square(2), square(3)]]))
  expect mesh.caps.map(cap => (cap.rim, cap.openings, cap.side)) == [
    (LoopId { level: 0, index: 0 }, [], :below),
    (LoopId { level: 1, index: 1 }, [], :below),
    (LoopId { level: 2, index: 1 }, [LoopId { level: 2, index: 0 }], :above),
  ]
}

// The ring between square(10) and square(9) as one loop, with a slit through its right side.
fn slit_ring(half_width: F64) -> Loop {
  faces = [10, 9].map(r => {
    [vec2(F64(r), half_width)]
      + polygon([(r, r), (-r, r), (-r, -r), (r, -r)])
      + [vec2(F64(r), -half_width)]
  })

  faces[0] + faces[1].reversed()
}

test "a window in a pipe's side plugs its bore, unless the other rings are slit" {
  (ring, band_count, expected): (List<Loop>, Int, Str) =
    each(([square(10), square(9)], 6, "734.6667"), ([slit_ring(0.001)], 4, "301.9940"))
  mesh = skin(stacked([ring, ring, [slit_ring(1.0)], ring, ring]))
  check_closed(mesh)
  expect mesh.bands.size == band_count and mesh.branches.is_empty()
  expect volume(mesh).to_fixed(4) == expected
}

test "a loop that joins nothing is capped on both sides" {
  mesh = skin(stacked([[square(1)], [rectangle(5, 5, 6, 6)]]))
  expect mesh.bands.is_empty()
  expect mesh.caps.map(cap => cap.side) == [:below, :above, :below, :above]
  expect skin(stacked([[square(1)]])).triangles().size == 4
}

test "the least band between thin loops that cross can turn the solid inside out" {
  (lower, upper) = (polygon([(1, -3), (2, -3), (-3, 2)]), polygon([(-3, -3), (3, 3), (2, 3)]))
  expect closed_volume([[lower], [upper]]).is_near(-19.0 / 3.0, 1e-12)
}

test "no levels give an empty mesh" {
  mesh = skin([])
  expect mesh.vertices.is_empty() and mesh.triangles().is_empty()
}

fn nested_levels(edit rng: random.Rng) -> List<Level> {
  var levels = stacked(List.filled_by(3, _ => grid.nest(edit rng).map(cells => polygon(cells))))
  rng.shuffle(edit levels)
  levels
}

fn points_of(levels: [Level], id: LoopId) -> List<Vec3<F64>> {
  levels[id.level].loops[id.index].map(point => Vec3.of(point, levels[id.level].height))
}

test "any stack is closed, and each loop has one band or cap on each side" (seed: u32) {
  var rng = random.new(seed)
  levels = nested_levels(edit rng)
  mesh = skin(levels)
  check_closed(mesh)

  var uses_of = Map<(LoopId, Side), Int>()
  for band in mesh.bands {
    expect levels[band.upper.level].height == levels[band.lower.level].height + 1.0
    corners = points_of(levels, band.lower) + points_of(levels, band.upper)
    used = places(mesh, band.triangles)
    expect band.triangles.size == corners.size
    expect corners.all(corner => used.has(corner)) and used.all(corner => corners.has(corner))
    uses_of.increment((band.lower, :above))
    uses_of.increment((band.upper, :below))
  }

  for cap in mesh.caps {
    for id in [cap.rim] + cap.openings { uses_of.increment((id, cap.side)) }
  }

  expect uses_of.size == 2 * levels.sum(level => level.loops.size)
  expect uses_of.all((_, count) => count == 1)
}

test "reversing or restarting loops moves no triangle, and changes no area" (seed: u32) {
  var rng = random.new(seed)
  levels = nested_levels(edit rng)
  var changed = copy levels
  for edit level in changed {
    level.loops = level.loops.map(points => restarted(edit rng, points))
  }

  check_same_surface(skin(levels), skin(changed))
}

test "repeating points moves no triangle, and only one of each run is used" (seed: u32) {
  var rng = random.new(seed)
  levels = nested_levels(edit rng)
  var changed = copy levels
  for edit level in changed {
    for edit points in level.loops {
      repeated = points.flat_map(at => List.filled(rng.between(1, 3), at))
      points = restarted(edit rng, repeated)
    }
  }

  (before, after) = (skin(levels), skin(changed))
  check_same_surface(before, after)
  expect Set.of(after.triangles().flat_map(triangle => triangle)).size == before.vertices.size
}

// Once a nest is turned, corners that were in line miss it by a rounding error.
test "a nest that's repeated makes a prism, at any angle" (seed: u32) {
  var rng = random.new(seed)
  nest = grid.nest(edit rng)
  angle = each(0.0, 90.0, 45.0, 360.0 * rng.float()).to_radians()
  loops = nest.map(cells => polygon(cells).map(at => at.rotate(vec2(angle.cos(), angle.sin()))))
  var area = 0.0
  for i, points in loops {
    var twice = 0.0
    for k, point in points { twice += point.cross(points[(k + 1) % points.size]) }
    area += twice.abs() / if grid.is_solid(nest, i) { 2.0 } else { -2.0 }
  }

  expect closed_volume([loops, loops]).is_near(area, 1e-9)
}

test "loops that mix the largest and smallest numbers never panic, and close up" (seed: u32) {
  var rng = random.new(seed)
  numbers = odd_numbers(edit rng)
  mesh = skin(stacked(List.filled_by(3, _ => odd_loops(edit rng, numbers))), each(false, true))
  check_closed(mesh)
  expect mesh.bands.all(band => band.area.is_finite() and band.area > 0.0)
  expect mesh.forks.all(fork => fork.area.is_finite() and fork.area > 0.0)
}

test "named loops of any size and at any distance close up, however they're given" (seed: u32) {
  var rng = random.new(seed)
  loops = List.filled_by(2, _ => {
    numbers = odd_numbers(edit rng)
    copy odd_loops(edit rng, numbers).first_items(1)
  })

  if loops.any(level => level.is_empty()) { return }
  pairs = [(LoopId { level: 0, index: 0 }, LoopId { level: 1, index: 0 })]
  mesh = skin(stacked(loops), pairs: pairs)
  check_closed(mesh)
  expect mesh.bands[0].area.is_finite() and mesh.bands[0].area > 0.0

  changed = loops.map(level => level.map(points => restarted(edit rng, points)))
  check_same_surface(mesh, skin(stacked(changed), pairs: pairs))
}
