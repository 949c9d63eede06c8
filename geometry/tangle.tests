import math { pi }
import random
import vectors { vec2 }
import ../tests/models/cuts { Strut }
import ./grid { Cell }
import ./shapes { comb, spiral, star }

// The corners that each rung joins, in any band that isn't pinched, whatever its area.
fn any_walk(edit rng: random.Rng, lower_count: Size, upper_count: Size) -> List<(Int, Int)> {
  var moves = List.filled(lower_count, true) + List.filled(upper_count, false)
  loop {
    rng.shuffle(edit moves)
    var walk = List<(Int, Int)>(), i = 0, j = 0
    for moves_lower in moves {
      walk.push((i % lower_count, j % upper_count))
      if moves_lower { i += 1 } else { j += 1 }
    }

    if Set.of(walk).size == walk.size { return walk }
  }
}

fn any_band(edit rng: random.Rng, size: Int) -> List<Strut> {
  loops = List.filled_by(2, _ => grid.counterclockwise(grid.simple_loop(edit rng, size)))
  walk = any_walk(edit rng, loops[0].size, loops[1].size)
  walk.map(((i, j)) => Strut { lower: loops[0][i], upper: loops[1][j] })
}

// Moving or enlarging one level changes no tangle, and nor does shearing or stretching both alike.
// Each of these leaves the coordinates exact, but makes their products round or underflow.
test "any band is judged as its cuts are, at any size and however it's stretched" (seed: u32) {
  var rng = random.new(seed)
  for _ in 0..40 {
    struts = any_band(edit rng, rng.between(2, 7))
    rungs = struts.map(strut => Rung { lower: point(strut.lower), upper: point(strut.upper) })
    expected = cuts.is_tangled(struts)
    expect is_tangled(rungs) == expected

    for _ in 0..10 {
      (shear, stretch) = (F64(rng.below(2) * rng.below(1 << 24)), any_factor(edit rng))
      (lower_scale, upper_scale) = (any_scale(edit rng), any_scale(edit rng))
      changed = rungs.map(rung => Rung {
        lower: skewed(rung.lower, shear, stretch) * lower_scale,
        upper: skewed(rung.upper - vec2(3.0, 2.0), shear, stretch) * upper_scale,
      })

      expect is_tangled(changed) == expected
    }
  }
}

fn point(cell: Cell) -> Point { vec2(F64(cell.0), F64(cell.1)) }

fn skewed(at: Point, shear: F64, stretch: F64) -> Point {
  vec2(at.x + shear * at.y, stretch * at.y)
}

fn any_factor(edit rng: random.Rng) -> F64 { F64(rng.between(1, 1 << 24)) }

fn any_scale(edit rng: random.Rng) -> F64 {
  any_factor(edit rng).ldexp([-1074, -570, 0, 140][rng.below(4)])
}

fn any_rung_meets_a_triangle(rungs: [Rung]) -> Bool {
  for i, first in rungs {
    if rungs.any(rung => rung.meets_triangle(first, rungs[(i + 1) % rungs.size])) { return true }
  }

  false
}

// A band from a loop to a copy of it that's turned by this angle. The sine is written so that it's
// exactly 0 for a half turn, where the band always meets itself.
fn twisted(points: [Point], angle: F64) -> List<Rung> {
  var rungs = List<Rung>()
  for i, lower in points {
    upper = lower.rotate(vec2(angle.cos(), (pi - angle).sin()))
    rungs.extend([Rung { lower, upper }, Rung { lower: points[(i + 1) % points.size], upper }])
  }

  rungs
}

// Only one place is tangled at first, so the search can't make up for a pair that it misses.
test "as a long band is twisted, the search finds the first touch that trying every pair does" (
  seed: u32,
) {
  var rng = random.new(seed)
  points = match rng.below(3) {
    0 => star(edit rng, rng.between(3, 40), vec2(0.0, 0.0))
    1 => spiral(edit rng, rng.between(3, 20))
    else => comb(edit rng, rng.between(2, 10))
  }

  var clear = 0.0, tangled = pi
  for _ in 0..55 {
    angle = (clear + tangled) / 2.0
    if is_tangled(twisted(points, angle)) { tangled = angle } else { clear = angle }
  }

  expect not any_rung_meets_a_triangle(twisted(points, clear))
  expect any_rung_meets_a_triangle(twisted(points, tangled))
}

// A band that touches itself does so in several pairs, so the tests above can miss a slip in one.
test "rungs that cross aren't clear of each other, however their gaps round" (seed: u32) {
  var rng = random.new(seed)
  for exponent in -560..-500 {
    [a, b] = List.filled_by(2, _ => {
      lower = vec2(0.0, 0.0).map(_ => F64(rng.below(1 << 50)).ldexp(exponent - rng.below(30)))
      Rung { lower, upper: lower * -3.0 }
    }) else panic("there are two")

    expect not Sleeve.of(a, a).is_clear_of(Sleeve.of(b, b))
  }
}

test "a ray hits an edge at either end or between them, and nowhere else" {
  heading = Arrow { from: vec2(0.0, 0.0), to: point((each(-3..=3), each(-1..=1))) }
  (a, b) = each((vec2(1.0, 7.0), vec2(7.0, 7.0)), (vec2(7.0, 7.0), vec2(1.0, 7.0)))
  expected = heading.to.y == 1.0 and -2.0 <= heading.to.x <= 1.0
  expect ray_hits(vec2(5.0, 5.0), heading, a, b) == expected
}
