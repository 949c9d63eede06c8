// Exact tests on points in a plane. The sweeps rely on these never contradicting each other, which
// rounded arithmetic would for points that are nearly in line.
import big { Integer }
import math
import vectors { Vec2 }

pub type Point = Vec2<F64>
pub type Turn = left | straight | right

// The order in which a sweep meets points: by x, and then by y.
pub fn is_before(a: Point, b: Point) -> Bool { a.x < b.x or (a.x == b.x and a.y < b.y) }

// Which way a walk from a to b has to turn to reach c. Coordinates have to be finite.
pub fn turn(a: Point, b: Point, c: Point) -> Turn {
  Arrow { from: a, to: b }.turn_to(Arrow { from: a, to: c })
}

// A direction. It's kept as two points, since their difference would be rounded.
pub data Arrow { from: Point, to: Point }

// The same two points, in the order that a sweep meets them.
pub fn Arrow.forward(self) -> Arrow {
  if is_before(@to, @from) { Arrow { from: @to, to: @from } } else { self }
}

// The shorter way to turn this arrow so that it points as the other does. It's straight if they're
// parallel or opposite, or if either has no length.
pub fn Arrow.turn_to(self, other: Arrow) -> Turn {
  (u, v) = (@to - @from, other.to - other.from)
  (leftward, rightward) = (u.x * v.y, u.y * v.x)
  rounding = 4.0 * F64.epsilon() * (leftward.abs() + rightward.abs()) + F64.smallest_normal()
  if leftward - rightward > rounding { return :left }
  if rightward - leftward > rounding { return :right }

  // These cases come up all the time, and they don't need the slow test.
  if self == other or (@from == other.to and @to == other.from) { return :straight }
  if (u.x == 0.0 or v.y == 0.0) and (u.y == 0.0 or v.x == 0.0) { return :straight }
  exact_turn(@from, @to, other.from, other.to)
}

// Whether two arrows point in just the same direction. One that has no length points in none.
pub fn Arrow.points_along(self, other: Arrow) -> Bool {
  go_forward = is_before(@from, @to) and is_before(other.from, other.to)
  go_back = is_before(@to, @from) and is_before(other.to, other.from)
  (go_forward or go_back) and @turn_to(other) == :straight
}

// The turn from b - a to d - c.
fn exact_turn(a: Point, b: Point, c: Point, d: Point) -> Turn {
  numbers = [a.x, a.y, b.x, b.y, c.x, c.y, d.x, d.y]
  unit = numbers.map(last_bit).min() else panic("there are eight numbers")
  leftward = difference(b.x, a.x, unit).mul(difference(d.y, c.y, unit))
  rightward = difference(b.y, a.y, unit).mul(difference(d.x, c.x, unit))
  order = leftward.compare(rightward)
  if order > 0 { :left } else if order < 0 { :right } else { :straight }
}

// This has room for the power of two that any bit of any float stands for.
pub type Exponent = Int where -1200 <= it <= 1200

// Any x is a whole multiple of 2^last_bit(x).
pub fn last_bit(x: F64) -> Exponent { x.frexp().1 - 53 }

pub fn Arrow.last_bit(self) -> Exponent {
  min(min(last_bit(@from.x), last_bit(@from.y)), min(last_bit(@to.x), last_bit(@to.y)))
}

// The exact square of the length, where that's measured in 2^unit and unit is at most `last_bit`.
pub fn Arrow.squared_length(self, unit: Exponent) -> Integer {
  (across, up) = (difference(@to.x, @from.x, unit), difference(@to.y, @from.y, unit))
  across.mul(across).add(up.mul(up))
}

// Returns x - y, as a multiple of 2^unit.
fn difference(x: F64, y: F64, unit: Exponent) -> Integer {
  multiple(x, unit).sub(multiple(y, unit))
}

// Returns x as a multiple of 2^unit, where unit is at most last_bit(x).
pub fn multiple(x: F64, unit: Exponent) -> Integer {
  (some(digits), some(shift)) = (x.ldexp(-last_bit(x)).to_int(), Size.of(last_bit(x) - unit)) else {
    panic("a coordinate is a whole multiple of the unit")
  }

  Integer.from_int(digits).shl(shift)
}

// The area inside a loop, rounded just once. It's negative if the loop runs clockwise.
pub fn signed_area(points: [Point]) -> F64 {
  var sum = math.ExactSum.new()
  for i, point in points {
    next = points[(i + 1) % points.size]
    sum.add_product(point.x, next.y)
    sum.add_product(-point.y, next.x)
  }

  sum.value() / 2.0
}
