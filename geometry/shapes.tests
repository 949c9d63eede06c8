// Loops for the other tests to use.
import math { tau }
import random
import vectors { vec2 }
import ./plane { Point }
import ./ring { Ring }

pub fn polygon(points: [(Int, Int)]) -> List<Point> { points.map(((x, y)) => vec2(F64(x), F64(y))) }

pub fn rectangle(left: Int, bottom: Int, right: Int, top: Int) -> List<Point> {
  polygon([(left, bottom), (right, bottom), (right, top), (left, top)])
}

// A square round the origin.
pub fn square(radius: Int) -> List<Point> { rectangle(-radius, -radius, radius, radius) }

// A regular polygon round the origin, with its first corner on the x axis.
pub fn circle(corner_count: Size, radius: F64) -> List<Point> {
  List.filled_by(corner_count, i => {
    angle = tau * F64(i) / F64(corner_count)
    vec2(angle.cos(), angle.sin()) * radius
  })
}

// A jagged loop that never crosses itself. Its corners are from 0.3 to 1 away from its center.
pub fn star(edit rng: random.Rng, corner_count: Size, center: Point) -> List<Point> {
  List.filled_by(corner_count, i => {
    angle = tau * (F64(i) + 0.4 * rng.float()) / F64(corner_count)
    center + vec2(angle.cos(), angle.sin()) * (0.3 + 0.7 * rng.float())
  })
}

// A strip that winds out from the origin, so that no point can see all of it. It goes round once
// for every six steps or so, and has two corners for each.
pub fn spiral(edit rng: random.Rng, steps: Size) -> List<Point> {
  angles = List.filled_by(steps, i => F64(i) + 0.2 * rng.float())
  outer = angles.map(angle => vec2(angle.cos(), angle.sin()) * (0.1 * (angle - F64(steps))).exp())
  outer + outer.reversed().map(at => at * 0.8)
}

// A comb within the unit square, with teeth of uneven lengths, and four corners for each.
pub fn comb(edit rng: random.Rng, teeth: Size) -> List<Point> {
  var cells: List<(Int, Int)> = [(2 * teeth - 1, 0), (0, 0)]
  for i in 0..teeth {
    tip = rng.between(2, 10)
    if i > 0 { cells.extend([(2 * i - 1, 1), (2 * i, 1)]) }
    cells.extend([(2 * i, tip), (2 * i + 1, tip)])
  }

  polygon(cells).map(at => vec2(at.x / F64(2 * teeth), at.y / 10.0))
}

// Two combs that face each other, with each one's teeth between the other's. The teeth are 1 wide,
// and have a gap of 1 on each side. `length` has to be more than 4.
pub fn meshed_combs(teeth: Size, length: F64) -> (List<Point>, List<Point>) {
  var left = List<Point>(), right = List<Point>()
  for i in 0..teeth {
    y = 4.0 * F64(i)
    left.extend([vec2(1.0, y), vec2(length, y), vec2(length, y + 1.0), vec2(3.0, y + 1.0)])
    right.extend([vec2(length + 1.0, y + 2.0), vec2(2.9, y + 2.0)])
    right.extend([vec2(4.0, y + 3.0), vec2(length + 1.0, y + 3.0)])
  }

  top = 4.0 * F64(teeth) - 1.0
  left.extend([vec2(0.0, top - 2.0), vec2(0.0, 0.0)])
  right.extend([vec2(length + 2.0, top), vec2(length + 2.0, 2.0)])
  (left, right)
}

// The same loop from another corner, and half of the time the other way round.
pub fn restarted(edit rng: random.Rng, points: [Point]) -> List<Point> {
  start = rng.below(points.size)
  turned = points[start..] + points[..start]
  if rng.chance(0.5) { turned.reversed() } else { turned }
}

// Numbers the loops' points from 0, in order.
pub fn rings_of(loops: [List<Point>]) -> List<Ring> {
  var rings = List<Ring>(), first_vertex = 0
  for points in loops {
    rings.push(Ring.of(points, first_vertex) else panic("a test's loop has three corners"))
    first_vertex += points.size
  }

  rings
}
