import random
import vectors { vec2 }
import ./plane { Point }
import ./shapes { meshed_combs, polygon, rectangle, rings_of, square, star }

fn shared_by(a: List<Point>, b: List<Point>) -> F64 {
  rings = rings_of([a, b])
  if measure(rings[0], rings[1]) is some(shared) and shared.kind != :faint {
    shared.area
  } else {
    0.0
  }
}

test "rectangles share the area that they should" {
  expect shared_by(square(2), square(2)) == 16.0
  expect shared_by(square(2), square(1).reversed()) == 4.0
  expect shared_by(square(2), rectangle(1, -1, 5, 2)) == 3.0
  expect shared_by(rectangle(-5, 0, 5, 1), rectangle(0, -5, 2, 5)) == 2.0
  expect shared_by(square(2), rectangle(2, -2, 3, 2)) == 0.0
}

test "a loop in another's notch shares nothing with it, at any angle" (degrees: u16) {
  angle = F64(degrees).to_radians()
  notched = polygon([(0, 0), (9, 0), (9, 9), (7, 9), (7, 2), (2, 2), (2, 9), (0, 9)])
  inner = each(rectangle(3, 3, 6, 6), rectangle(2, 2, 7, 9))
  turn = vec2(angle.cos(), angle.sin())
  expect shared_by(notched.map(at => at.rotate(turn)), inner.map(at => at.rotate(turn))) == 0.0
}

test "a speck is found inside a huge loop, and a small overlap far from the origin" {
  expect shared_by(square(1_000_000_000), square(1)).is_near(4.0, 1e-6)
  far = 1_000_000_000_000
  expect shared_by(
    rectangle(far, far, far + 2, far + 2),
    rectangle(far + 1, far + 1, far + 3, far + 3),
  ) == 1.0
}

test "very flat loops whose edges cross share the area that they should" {
  flatten = F64(1).ldexp(-560)
  loops = [polygon([(0, 0), (4, 0), (0, 4)]), polygon([(0, 0), (4, 0), (4, 4)])]
  flat = loops.map(points => points.map(at => vec2(at.x * 1e59, at.y * flatten)))
  expect (shared_by(flat[0], flat[1]) / 1e59 / flatten).is_near(4.0, 1e-12)
}

test "a loop that's well inside another is known to be nested" {
  rings = rings_of(each([square(3), square(1)], [square(1), square(3)]))
  expect measure(rings[0], rings[1])?.kind == :nested
}

// Keeps the part of a loop that's to the left of the line from a to b.
fn clipped(points: [Point], a: Point, b: Point) -> List<Point> {
  var kept = List<Point>()
  for i, from in points {
    to = points[(i + 1) % points.size]
    (near, far) = ((b - a).cross(from - a), (b - a).cross(to - a))
    if near >= 0.0 { kept.push(from) }
    if (near >= 0.0) != (far >= 0.0) { kept.push(from.mix(to, near / (near - far))) }
  }

  kept
}

test "jagged loops share as much as clipping one to each wedge of the other leaves" (seed: u32) {
  var rng = random.new(seed)
  center = vec2(1.5 * rng.float(), rng.float())
  a = star(edit rng, rng.between(3, 30), vec2(0.0, 0.0))
  b = star(edit rng, rng.between(3, 30), center)
  var expected = 0.0
  for i, from in b {
    to = b[(i + 1) % b.size]
    expected += plane.signed_area(clipped(clipped(clipped(a, center, from), from, to), to, center))
  }

  expect shared_by(a, b).is_near(expected, 1e-10)
}

test "stretching loops along either axis stretches the area that they share" (seed: u32) {
  var rng = random.new(seed)
  loops = List.filled_by(2, _ => star(edit rng, rng.between(3, 30), vec2(rng.float(), rng.float())))

  // These span the sizes that a loop may have.
  (long, short) = (F64(1).ldexp(195), F64(1).ldexp(rng.between(-585, 195)))
  (across, up) = each((long, short), (short, long))
  stretched = loops.map(points => points.map(at => vec2(at.x * across, at.y * up)))
  expected = shared_by(loops[0], loops[1])
  expect (shared_by(stretched[0], stretched[1]) / across / up).is_near(expected, 1e-10)
}

test "a sliver between jagged loops is measured to within 1%, or else is faint" (seed: u32) {
  var rng = random.new(seed)
  (teeth, length) = (rng.between(2, 60), F64(rng.between(5, 100)))
  (left, right) = meshed_combs(teeth, length)

  // Each tooth but the last is pushed this far into the one above it.
  depth = F64(1).ldexp(-rng.between(10, 40))
  rings = rings_of([left, right.map(at => vec2(at.x, at.y + 1.0 + depth))])
  expected = F64(teeth - 1) * depth * (length - 4.0 + 0.55 * depth)

  shared = measure(rings[0], rings[1]) else panic("their boxes overlap")
  expect (shared.area - expected).abs() <= shared.error
  expect if shared.kind == :faint { depth < 1e-6 } else { shared.error <= expected / 100.0 }
}
