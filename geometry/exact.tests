import random
import vectors { vec2 }
import ./fractions { Fraction }
import ./grid
import ./plane { Point }
import ./shapes { polygon, rectangle, rings_of, star }

// Checks the exact likeness to the last bit, and that the quick measure's error is as it says.
fn check_likeness(a: List<Point>, b: List<Point>) {
  covering = fractions.likeness(a, b)
  expected = Fraction { top: covering.top.mul_int(2), bottom: covering.top.add(covering.bottom) }
  (lower, upper) = (rings_of([a]), rings_of([b]))
  var judge = Judge.new(lower, upper)
  expect judge.likeness(0, 0, :plain) == expected.rounded()

  shared = overlap.measure(lower[0], upper[0]) else return
  expect judge.likeness(0, 0, shared.kind) == expected.rounded()
  mean = (lower[0].area + upper[0].area) / 2.0
  expect (shared.area - expected.rounded() * mean).abs() <= shared.error
}

test "loops on a grid have the model's likeness, however they're stretched" (seed: u32) {
  var rng = random.new(seed)
  (a, b) = (polygon(grid.simple_loop(edit rng, 6)), polygon(grid.simple_loop(edit rng, 6)))
  stretch = each(vec2(1.0, 1.0), vec2(0.1, 0.7), vec2(1e59, 1e59), vec2(1e59, 1e-170))
  stretched = [a, b].map(points => points.map(at => vec2(at.x * stretch.x, at.y * stretch.y)))
  check_likeness(stretched[0], stretched[1])
}

test "jagged loops have the model's likeness, however far they are from the origin" (seed: u32) {
  var rng = random.new(seed)
  center = vec2(1.0, -3.0) * each(0.0, 1e9)
  a = star(edit rng, rng.between(3, 6), center)
  b = star(edit rng, rng.between(3, 6), center + vec2(rng.float(), rng.float()))
  check_likeness(a, b)
}

// The areas' mean is 2^55, and the loops share an odd number that has 54 bits.
test "a likeness that's just halfway between two floats is rounded to the even one" {
  side = Int(2).pow(27)
  left = side + each(3, 5)
  check_likeness(rectangle(0, 0, 2 * side, side), rectangle(left, 1, left + 2 * side, side + 1))
}

test "a small loop has the model's likeness wherever it is in a notched one" {
  notched = polygon([(0, 0), (9, 0), (9, 9), (7, 9), (7, 3), (3, 3), (3, 9), (0, 9)])
  (x, y) = (each(-1..9), each(-1..9))
  small = polygon([(x, y), (x + 2, y + 1), (x + 1, y + 2)])
  check_likeness(notched, small)
  check_likeness(small, notched)
}
