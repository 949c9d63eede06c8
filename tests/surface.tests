// The rules that the whole surface keeps, checked through the package's public names alone.
import graph
import random
import vectors { Vec3, vec2 }
import ../geometry/grid
import ../geometry/shapes { polygon, rectangle, restarted, square }
import ../skinning { Level, Loop, LoopId, Mesh, Pair, Problem, Side, Triangle, skin }

pub fn stacked(loops: [List<Loop>]) -> List<Level> {
  List.filled_by(loops.size, i => Level { height: F64(i), loops: loops[i] })
}

pub fn refusal(levels: [Level], pairs: [Pair], stitch: Bool = false) -> Problem {
  _ = skin(levels, stitch, pairs) catch problem { return problem }
  panic("the pairs weren't refused")
}

// This is only the solid's volume if the surface is closed and faces out.
pub fn volume(mesh: Mesh) -> F64 {
  at = mesh.vertices
  mesh.triangles().sum(([a, b, c]) => at[a].dot(at[b].cross(at[c]))) / 6.0
}

// Every edge is used once in each direction. A loop that joins nothing is a sheet with a cap on
// each face, so the edges across it are used twice. So is a seam that's also an edge of a cap.
pub fn check_closed(mesh: Mesh) {
  var counts = Map<(Int, Int), Int>(), is_joined = Set<Int>()
  for [a, b, c] in mesh.triangles() {
    for edge in [(a, b), (b, c), (c, a)] { counts.increment(edge) }
  }

  walls = mesh.bands.flat_map(band => band.triangles) + mesh.forks.flat_map(fork => fork.triangles)
  is_joined.extend(walls.flat_map(triangle => triangle))

  seams = mesh.forks.flat_map(fork => fork.seams)
  lids = mesh.caps.flat_map(cap => cap.triangles)
  shared = seams.filter(([a, b]) => lids.any(face => face.has(a) and face.has(b)))
  for (a, b), count in counts {
    expect counts.get((b, a)) == count
    if shared.has([a, b]) or shared.has([b, a]) {
      expect count == 2
      continue
    }

    expect count == 1 or (count == 2 and not is_joined.has(a) and not is_joined.has(b))
  }
}

pub fn piece_count(triangles: [Triangle]) -> Size {
  var pieces = graph.UnionFind.new()
  for [a, b, c] in triangles {
    _ = pieces.union(a, b)
    _ = pieces.union(a, c)
  }

  Set.of(triangles.map(triangle => pieces.find(triangle[0]))).size
}

fn closed_volume(loops: [List<Loop>]) -> F64 {
  mesh = skin(stacked(loops))
  check_closed(mesh)
  volume(mesh)
}

test "solids have the volumes that they should" {
  (wall, hole, post) = (square(3), square(2), square(1))
  expect closed_volume([[wall], [wall]]) == 36.0
  expect closed_volume([[wall], [post], [wall]]).is_near(104.0 / 3.0, 1e-12)
  expect closed_volume([[hole, wall], [wall, hole]]) == 20.0                  // A pipe.
  expect closed_volume([[wall], [wall, hole], [wall, hole]]) == 56.0          // A cup.
  expect closed_volume([[wall], [wall, hole], [wall, hole], [wall]]) == 92.0  // A closed box.
  expect closed_volume([[wall], [wall, hole, post], [wall, hole, post], [post]]) == 64.0
}

test "a pipe's ends are open, and a cup's floor is a cap on its hole" {
  mesh = skin(stacked([[square(3)], [square(3), square(2)], [square(2), square(3)]]))
  expect mesh.caps.map(cap => (cap.rim, cap.openings, cap.side)) == [
    (LoopId { level: 0, index: 0 }, [], :below),
    (LoopId { level: 1, index: 1 }, [], :below),
    (LoopId { level: 2, index: 1 }, [LoopId { level: 2, index: 0 }], :above),
  ]
}

// The ring between square(10) and square(9) as one loop, with a slit through its right side.
fn slit_ring(half_width: F64) -> Loop {
  faces = [10, 9].map(r => {
    [vec2(F64(r), half_width)]
      + polygon([(r, r), (-r, r), (-r, -r), (r, -r)])
      + [vec2(F64(r), -half_width)]
  })

  faces[0] + faces[1].reversed()
}

test "a window in a pipe's side plugs its bore, unless the other rings are slit" {
  (ring, band_count, expected): (List<Loop>, Int, Str) =
    each(([square(10), square(9)], 6, "734.6667"), ([slit_ring(0.001)], 4, "301.9940"))
  mesh = skin(stacked([ring, ring, [slit_ring(1.0)], ring, ring]))
  check_closed(mesh)
  expect mesh.bands.size == band_count and mesh.branches.is_empty()
  expect volume(mesh).to_fixed(4) == expected
}

test "a loop that joins nothing is capped on both sides" {
  mesh = skin(stacked([[square(1)], [rectangle(5, 5, 6, 6)]]))
  expect mesh.bands.is_empty()
  expect mesh.caps.map(cap => cap.side) == [:below, :above, :below, :above]
  expect skin(stacked([[square(1)]])).triangles().size == 4
}

test "the least band between thin loops that cross can turn the solid inside out" {
  (lower, upper) = (polygon([(1, -3), (2, -3), (-3, 2)]), polygon([(-3, -3), (3, 3), (2, 3)]))
  expect closed_volume([[lower], [upper]]).is_near(-19.0 / 3.0, 1e-12)
}

test "no levels give an empty mesh" {
  mesh = skin([])
  expect mesh.vertices.is_empty() and mesh.triangles().is_empty()
}

fn tangled_levels(edit rng: random.Rng) -> List<Level> {
  var levels = stacked(List.filled_by(3, _ => grid.tangle(edit rng).map(cells => polygon(cells))))
  rng.shuffle(edit levels)
  levels
}

fn points_of(levels: [Level], id: LoopId) -> List<Vec3<F64>> {
  levels[id.level].loops[id.index].map(point => Vec3.of(point, levels[id.level].height))
}

fn places(mesh: Mesh, triangles: [Triangle]) -> List<Vec3<F64>> {
  triangles.flat_map(triangle => triangle.map(vertex => mesh.vertices[vertex]))
}

test "any stack is closed, and each loop has one band or cap on each side" (seed: u32) {
  var rng = random.new(seed)
  levels = tangled_levels(edit rng)
  mesh = skin(levels)
  check_closed(mesh)

  var uses_of = Map<(LoopId, Side), Int>()
  for band in mesh.bands {
    expect levels[band.upper.level].height == levels[band.lower.level].height + 1.0
    corners = points_of(levels, band.lower) + points_of(levels, band.upper)
    used = places(mesh, band.triangles)
    expect band.triangles.size == corners.size
    expect corners.all(corner => used.has(corner)) and used.all(corner => corners.has(corner))
    uses_of.increment((band.lower, :above))
    uses_of.increment((band.upper, :below))
  }

  for cap in mesh.caps {
    for id in [cap.rim] + cap.openings { uses_of.increment((id, cap.side)) }
  }

  expect uses_of.size == 2 * levels.sum(level => level.loops.size)
  expect uses_of.all((_, count) => count == 1)
}

fn seam_ends(mesh: Mesh) -> List<Vec3<F64>> {
  mesh.forks.flat_map(fork => fork.seams).flat_map(seam => seam.map(end => mesh.vertices[end]))
}

pub fn check_same_surface(before: Mesh, after: Mesh) {
  expect places(before, before.triangles()) == places(after, after.triangles())
  expect before.bands.map(band => band.area) == after.bands.map(band => band.area)
  expect before.bands.map(band => band.is_tangled) == after.bands.map(band => band.is_tangled)
  expect before.branches == after.branches
  expect seam_ends(before) == seam_ends(after)
  expect before.forks.map(fork => (fork.area, fork.is_tangled))
    == after.forks.map(fork => (fork.area, fork.is_tangled))
}

test "reversing or restarting loops moves no triangle, and changes no area" (seed: u32) {
  var rng = random.new(seed)
  levels = tangled_levels(edit rng)
  var changed = copy levels
  for edit level in changed {
    level.loops = level.loops.map(points => restarted(edit rng, points))
  }

  check_same_surface(skin(levels), skin(changed))
}

test "repeating points moves no triangle, and only one of each run is used" (seed: u32) {
  var rng = random.new(seed)
  levels = tangled_levels(edit rng)
  var changed = copy levels
  for edit level in changed {
    for edit points in level.loops {
      repeated = points.flat_map(at => List.filled(rng.between(1, 3), at))
      points = restarted(edit rng, repeated)
    }
  }

  (before, after) = (skin(levels), skin(changed))
  check_same_surface(before, after)
  expect Set.of(after.triangles().flat_map(triangle => triangle)).size == before.vertices.size
}

// Once a tangle is turned, corners that were in line miss it by a rounding error.
test "a tangle that's repeated makes a prism, at any angle" (seed: u32) {
  var rng = random.new(seed)
  tangle = grid.tangle(edit rng)
  angle = each(0.0, 90.0, 45.0, 360.0 * rng.float()).to_radians()
  loops = tangle.map(cells => polygon(cells).map(at => at.rotate(vec2(angle.cos(), angle.sin()))))
  var area = 0.0
  for i, points in loops {
    around = tangle.count(other => other != tangle[i] and grid.encloses(other, tangle[i][0]))
    var twice = 0.0
    for k, point in points { twice += point.cross(points[(k + 1) % points.size]) }
    area += twice.abs() / if around % 2 == 0 { 2.0 } else { -2.0 }
  }

  expect closed_volume([loops, loops]).is_near(area, 1e-9)
}

// From the least that a float can hold to the most that's allowed, with some a rounding apart.
pub const odd_sizes = [
  0.0,
  5e-324,
  3e-308,
  1e-170,
  1e-59,
  0.1,
  0.1 + 0.2,
  0.3,
  1.0,
  1e16,
  9e59,
  1e60,
]

// Draws loops from a few such numbers, and keeps each one that the level is still accepted with.
pub fn odd_loops(edit rng: random.Rng, numbers: [F64]) -> List<Loop> {
  var loops = List<Loop>()
  for _ in 0..12 {
    points = List.filled_by(rng.between(3, 6), _ => {
      vec2(numbers[rng.below(numbers.size)], numbers[rng.below(numbers.size)])
    })

    _ = skin(stacked([loops + [points]])) catch _ { continue }
    loops.push(points)
  }

  loops
}

test "loops that mix the largest and smallest numbers never panic, and close up" (seed: u32) {
  var rng = random.new(seed)
  numbers = List.filled_by(4, _ => odd_sizes[rng.below(odd_sizes.size)]).flat_map(x => [x, -x])
  mesh = skin(stacked(List.filled_by(3, _ => odd_loops(edit rng, numbers))), each(false, true))
  check_closed(mesh)
  expect mesh.bands.all(band => band.area.is_finite() and band.area > 0.0)
  expect mesh.forks.all(fork => fork.area.is_finite() and fork.area > 0.0)
}

test "named loops of any size and at any distance close up, however they're given" (seed: u32) {
  var rng = random.new(seed)
  loops = List.filled_by(2, _ => {
    numbers = List.filled_by(4, _ => odd_sizes[rng.below(odd_sizes.size)]).flat_map(x => [x, -x])
    copy odd_loops(edit rng, numbers).first_items(1)
  })

  if loops.any(level => level.is_empty()) { return }
  pairs = [(LoopId { level: 0, index: 0 }, LoopId { level: 1, index: 0 })]
  mesh = skin(stacked(loops), pairs: pairs)
  check_closed(mesh)
  expect mesh.bands[0].area.is_finite() and mesh.bands[0].area > 0.0

  changed = loops.map(level => level.map(points => restarted(edit rng, points)))
  check_same_surface(mesh, skin(stacked(changed), pairs: pairs))
}
