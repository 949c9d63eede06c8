import math { tau }
import random
import vectors { Vec3, vec2 }
import ../tests/models/walls { Place, area_of }
import ./grid
import ./shapes { comb, polygon, rectangle, rings_of, spiral, square, star }

fn raised(points: [Point], height: F64) -> List<Place> { points.map(at => Vec3.of(at, height)) }

// Tries every order of the triangles, from every first span. Two cones don't count as a band.
fn least_area_of_all(lower: [Place], upper: [Place]) -> F64 {
  count = lower.size + upper.size
  var least = F64.infinity()
  for order in 0..1 << count {
    is_lower = List.filled_by(count, k => ((order >> k) & 1) == 1)
    changes = List.filled_by(count, k => Int(is_lower[k] != is_lower[(k + 1) % count])).sum()
    if is_lower.count(it_is => it_is) != lower.size or changes == 2 { continue }
    for start in 0..upper.size {
      var i = 0, j = start, area = 0.0
      for moves_lower in is_lower {
        (a, b) = (lower[i % lower.size], upper[j % upper.size])
        if moves_lower { i += 1 } else { j += 1 }
        area += area_of(
          a,
          b,
          if moves_lower { lower[i % lower.size] } else { upper[j % upper.size] },
        )
      }

      least = min(least, area)
    }
  }

  least
}

// The plain search: a whole table for each start. It allows two cones.
fn least_area_by_tables(lower: [Place], upper: [Place]) -> F64 {
  var least = F64.infinity()
  for start in 0..upper.size {
    var areas = List.filled(upper.size + 1, F64.infinity())
    areas[0] = 0.0
    for i in 0..=lower.size {
      for j in 0..=upper.size {
        (a, b) = (lower[i % lower.size], upper[(start + j) % upper.size])
        if i > 0 { areas[j] += area_of(a, b, lower[i - 1]) }
        if j > 0 {
          areas[j] =
            min(areas[j], areas[j - 1] + area_of(a, b, upper[(start + j - 1) % upper.size]))
        }
      }
    }

    least = min(least, areas[upper.size])
  }

  least
}

// A walk round a band is made of runs, in which it moves along one loop only. These are the least
// areas of walks that have made 0, 1, 2, 3, and 4 or more runs. Two cones take three runs at most.
type ByRuns = [F64; 5]

const no_walks: ByRuns = [F64.infinity(); 5]

// Adds a triangle to walks whose last move was along the same loop, or along the other.
fn moved_on(same: ByRuns, other: ByRuns, area: F64) -> ByRuns {
  var least = no_walks
  for runs in 1..5 { least[runs] = min(same[runs], other[runs - 1]) + area }
  least[4] = min(least[4], other[4] + area)
  least
}

// A whole table for each start again, but it counts runs, so as to leave out two cones.
fn least_open_area(lower: [Place], upper: [Place]) -> F64 {
  var least = F64.infinity()
  for start in 0..upper.size {
    var along_lower = List.filled(upper.size + 1, no_walks)
    along_lower[0][0] = 0.0
    var along_upper = copy along_lower
    for i in 0..=lower.size {
      for j in 0..=upper.size {
        (a, b) = (lower[i % lower.size], upper[(start + j) % upper.size])
        if i > 0 {
          along_lower[j] = moved_on(along_lower[j], along_upper[j], area_of(a, b, lower[i - 1]))
          along_upper[j] = no_walks
        }

        if j > 0 {
          area = area_of(a, b, upper[(start + j - 1) % upper.size])
          along_upper[j] = moved_on(along_upper[j - 1], along_lower[j - 1], area)
        }
      }
    }

    least = min(least, min(along_lower[upper.size][4], along_upper[upper.size][4]))
  }

  least
}

// Joins two counterclockwise loops, checks that the result is a tube, and returns its area.
fn checked_area(lower: List<Point>, upper: List<Point>, gap: F64) -> F64 {
  rings = rings_of([lower, upper])
  band = band_wall(rings[0], rings[1], gap)
  expect band.triangles.size == lower.size + upper.size

  places = raised(lower, 0.0) + raised(upper, gap)
  var edges = Set<(Int, Int)>(), area = 0.0
  for [a, b, c] in band.triangles {
    edges.extend([(a, b), (b, c), (c, a)])
    area += area_of(places[a], places[b], places[c])
  }

  expect edges.size == 3 * band.triangles.size
  rim = List.filled_by(lower.size, i => (i, (i + 1) % lower.size))
    + List.filled_by(upper.size, i => (lower.size + (i + 1) % upper.size, lower.size + i))

  expect edges.filter(((a, b)) => not edges.has((b, a))) == Set.of(rim)
  expect band.area.is_near(area, 1e-11)
  area
}

test "equal squares are joined by upright walls" {
  expect checked_area(square(1), square(1), 3.0) == 24.0
}

test "a band that's nearly flat covers just the ground between its loops" {
  expect checked_area(square(3), rectangle(0, 0, 2, 1), 1e-9).is_near(34.0, 1e-7)
}

test "a band stays open where two cones would have less area" {
  (lower, upper) = (square(1), rectangle(9, 9, 11, 11))
  area = checked_area(lower, upper, 1.0)
  expect area > least_area_by_tables(raised(lower, 0.0), raised(upper, 1.0)) + 1.0
  expect area.is_near(least_area_of_all(raised(lower, 0.0), raised(upper, 1.0)), 1e-11)
}

test "no other band has less area" (seed: u32) {
  var rng = random.new(seed)
  lower = star(edit rng, rng.between(3, 5), vec2(0.0, 0.0))
  upper = star(edit rng, rng.between(3, 5), vec2(each(0.0, 1.0, 3.0), 0.0))
  gap = 0.01 + rng.float()
  least = least_area_of_all(raised(lower, 0.0), raised(upper, gap))
  expect checked_area(lower, upper, gap).is_near(least, 1e-11)
  expect least_open_area(raised(lower, 0.0), raised(upper, gap)).is_near(least, 1e-11)
}

test "halving the starts finds as small a band as trying them all" (seed: u32) {
  var rng = random.new(seed)
  lower = star(edit rng, rng.between(8, 40), vec2(0.0, 0.0))
  upper = star(edit rng, rng.between(8, 40), vec2(0.0, 0.0))
  gap = 0.01 + rng.float()
  least = least_area_by_tables(raised(lower, 0.0), raised(upper, gap))
  expect checked_area(lower, upper, gap).is_near(least, 1e-11)
}

fn check_least(lower: List<Point>, upper: List<Point>, gap: F64) {
  least = least_open_area(raised(lower, 0.0), raised(upper, gap))
  expect (checked_area(lower, upper, gap) / least).is_near(1.0, 1e-12)
}

// Round loops and those on a grid have many bands that tie.
type Shape = jagged | spiral | comb | round | on_grid

// A counterclockwise loop within about 1 of the origin, which may be squashed and turned.
fn Shape.draw(self, edit rng: random.Rng) -> List<Point> {
  count = rng.between(3, 24)
  var points = match self {
    :jagged => star(edit rng, count, vec2(0.0, 0.0))
    :spiral => spiral(edit rng, rng.between(3, 14))
    :comb => comb(edit rng, rng.between(2, 6))
    :round => List.filled_by(count, i => heading(F64(i) / F64(count)))
    :on_grid => {
      cells = grid.nest(edit rng).max_by(cells => cells.size) else panic("a nest has a loop")
      polygon(cells).map(at => at / 32.0)
    }
  }

  if plane.signed_area(points) < 0.0 { points.reverse() }
  if rng.chance(0.3) { return points }
  (squash, turn) = (0.05 + rng.float(), heading(rng.float()))
  points.map(at => vec2(at.x, at.y * squash).rotate(turn))
}

fn heading(turns: F64) -> Point { vec2((tau * turns).cos(), (tau * turns).sin()) }

fn any_loop(edit rng: random.Rng) -> List<Point> {
  Shape.all[rng.below(Shape.all.size)].draw(edit rng)
}

test "no open band has less area, whatever the loops' shapes, places and gap" (seed: u32) {
  var rng = random.new(seed)
  shift = heading(rng.float()) * each(0.0, 0.5, 2.0, 50.0)
  (lower, upper) = (any_loop(edit rng), any_loop(edit rng).map(at => at + shift))
  check_least(lower, upper, F64(1).ldexp(rng.between(-12, 4)))
}

test "a comb and a spiral get the cheapest open band, though two cones would have less area" {
  var rng = random.new(1)
  lower = spiral(edit rng, 30)
  upper = comb(edit rng, 10).reversed().map(at => at + vec2(3.0, 3.0))
  pinched = least_area_by_tables(raised(lower, 0.0), raised(upper, 0.1))
  expect checked_area(lower, upper, 0.1) > pinched + 1e-6
  check_least(lower, upper, 0.1)
}

test "the least band is found when the gap is too small to square" (seed: u32) {
  var rng = random.new(seed)
  check_least(any_loop(edit rng), any_loop(edit rng).map(at => at + vec2(0.5, 0.0)), 1e-200)
}

// Ties each loop to an earlier one, by seams that may cross anything, since that makes no
// difference to the search. Half of the time, a loop's seams all end at one corner.
fn tied_anyhow(edit rng: random.Rng, limbs: [Ring]) -> Outline {
  has_one_end = limbs.map(_ => rng.chance(0.5))
  var corners = copy limbs[0].corners
  for i in 1..limbs.size {
    earlier = rng.below(i)
    from = limbs[earlier].corner(if has_one_end[earlier] { 1 } else { rng.below(60) })
    start = if has_one_end[i] { 1 } else { rng.below(60) }
    lap = List.filled_by(limbs[i].corners.size + 1, k => limbs[i].corner(start + k))
    cut = corners.find(from) else panic("the earlier loop is in the outline")
    corners = [from] + lap + corners[cut..] + corners[..cut]
  }

  var roles = List.filled(corners.size, Role.plain)
  for limb in limbs {
    for i in 0..=corners.size - limb.corners.size {
      end = i + limb.corners.size
      if corners[i] == corner_at(corners, end)
          and limb.corners.all(corner => corners[i..end].has(corner)) {
        roles[i] = :opens_lobe
        roles[end - 1] = :closes_lobe
      }
    }
  }

  Outline { corners, roles }
}

test "a fork's wall is the least that doesn't pinch, whichever edge is the longer" (seed: u32) {
  var rng = random.new(seed)
  trunk = star(edit rng, rng.between(3, each(5, 20)), vec2(0.0, 0.0))
  spread = 3.0 * rng.float()
  loops = List.filled_by(rng.between(2, each(2, 5)), _ => {
    (center, size) = (heading(rng.float()) * spread * rng.float(), 0.01 + rng.float())
    star(edit rng, rng.between(3, 4), vec2(0.0, 0.0)).map(at => center + at * size)
  })

  (rings, gap) = (rings_of([trunk] + loops), if rng.chance(0.1) { 1e-200 } else { rng.float() })
  limbs = tied_anyhow(edit rng, rings[1..])
  least = walls.least_area(raised(trunk, 0.0), raised(limbs.corners.map(corner => corner.at), gap))
  found = fork_wall(rings[0], limbs, gap)
  expect (found is none) == (least is none)
  (some(wall), some(area)) = (found, least) else return

  at = raised(trunk, 0.0) + loops.flat_map(points => raised(points, gap))
  expect wall.area.is_near(area, 1e-11)
  expect wall.triangles.sum(([a, b, c]) => area_of(at[a], at[b], at[c])).is_near(area, 1e-11)
  edges = wall.triangles.flat_map(([a, b, c]) => [(a, b), (b, c), (c, a)])
  expect Set.of(edges).size == 3 * (at.size + 2 * (loops.size - 1))
}
