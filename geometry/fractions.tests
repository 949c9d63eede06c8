// Slow, plain areas in exact fractions. Each loop is cut into a fan of triangles, and each triangle
// of one is clipped to each of the other.
import big { Integer }
import ./plane { Point }

// `bottom` is positive.
pub data Fraction { top: Integer, bottom: Integer }

pub fn fraction(top: Int, bottom: Int) -> Fraction {
  Fraction { top: Integer.from_int(top), bottom: Integer.from_int(bottom) }
}

pub fn Fraction.compare(self, other: Fraction) -> Int {
  @top.mul(other.bottom).compare(other.top.mul(@bottom))
}

pub fn Fraction.times(self, other: Fraction) -> Fraction {
  Fraction { top: @top.mul(other.top), bottom: @bottom.mul(other.bottom) }
}

pub fn Fraction.rounded(self) -> F64 { @top.divide_to_float(@bottom) else panic("it's in range") }

fn Fraction.plus(self, other: Fraction) -> Fraction {
  top = @top.mul(other.bottom).add(other.top.mul(@bottom))
  Fraction { top, bottom: @bottom.mul(other.bottom) }
}

fn Fraction.abs(self) -> Fraction { Fraction { top: @top.abs(), bottom: @bottom } }

// The point (x / scale, y / scale). `scale` is positive.
data Spot { x: Integer, y: Integer, scale: Integer }

fn spot(at: Point) -> Spot {
  var scaled = at, doublings = 0
  while scaled.x != scaled.x.floor() or scaled.y != scaled.y.floor() {
    scaled = scaled * 2.0
    doublings += 1
  }

  Spot {
    x: Integer.from_float(scaled.x) else panic("it's finite"),
    y: Integer.from_float(scaled.y) else panic("it's finite"),
    scale: Integer.from_int(1).shl(doublings),
  }
}

// Twice the area of a triangle, which is negative if it runs clockwise.
fn cross(a: Spot, b: Spot, c: Spot) -> Fraction {
  minor = [(a, b, c), (b, c, a), (c, a, b)].map(((p, q, r)) => {
    p.x.mul(q.y).sub(p.y.mul(q.x)).mul(r.scale)
  })

  Fraction { top: minor[0].add(minor[1]).add(minor[2]), bottom: a.scale.mul(b.scale).mul(c.scale) }
}

fn fan(spots: [Spot]) -> List<List<Spot>> {
  List.filled_by(max(spots.size - 2, 0), i => [spots[0], spots[i + 1], spots[i + 2]])
}

fn twice_area(spots: [Spot]) -> Fraction {
  var sum = fraction(0, 1)
  for corners in fan(spots) { sum = sum.plus(cross(corners[0], corners[1], corners[2])) }
  sum
}

// Keeps the part of a loop that isn't to the right of the line from a to b.
fn clipped(spots: [Spot], a: Spot, b: Spot) -> List<Spot> {
  var kept = List<Spot>()
  sides = spots.map(at => cross(a, b, at).top)
  for i, from in spots {
    next = (i + 1) % spots.size
    if sides[i].sign() >= 0 { kept.push(from) }
    if sides[i].sign() * sides[next].sign() >= 0 { continue }
    (to, near, far) = (spots[next], sides[i].abs(), sides[next].abs())
    kept.push(Spot {
      x: from.x.mul(far).add(to.x.mul(near)),
      y: from.y.mul(far).add(to.y.mul(near)),
      scale: from.scale.mul(far).add(to.scale.mul(near)),
    })
  }

  kept
}

fn twice_shared_area(a: [Spot], b: [Spot]) -> Fraction {
  var sum = fraction(0, 1)
  for window in fan(b) {
    sign = twice_area(window).top.sign()
    if sign == 0 { continue }
    corners = if sign > 0 { window } else { window.reversed() }
    for piece in fan(a) {
      var inside = piece
      for i in 0..3 { inside = clipped(inside, corners[i], corners[(i + 1) % 3]) }
      sum = sum.plus(twice_area(inside).times(fraction(sign, 1)))
    }
  }

  sum.abs()
}

// The area that two loops share, over the area that they cover.
pub fn likeness(a: [Point], b: [Point]) -> Fraction {
  (first, second) = (a.map(spot), b.map(spot))
  shared = twice_shared_area(first, second)
  covered =
    twice_area(first).abs().plus(twice_area(second).abs()).plus(shared.times(fraction(-1, 1)))
  shared.times(Fraction { top: covered.bottom, bottom: covered.top })
}
