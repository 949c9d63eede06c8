// Works out the likeness of two rings by the same sum as overlap.stet, but in whole numbers, and
// rounds it just once. So pairs that are equally alike get the same float, whatever their shapes.
import big { Integer }
import ./overlap { Edge, Kind }
import ./plane { Exponent }
import ./ring { Ring }
import ./span { Span }

// Compares the rings of two levels, all of whose coordinates are multiples of 2^unit. It keeps
// twice the area of each ring that it has seen, since one ring may be in thousands of pairs.
pub type Judge {
  pub readonly lower: [Ring],
  pub readonly upper: [Ring],
  unit: Exponent,
  lower_areas: Map<Size, Integer> = Map(),
  upper_areas: Map<Size, Integer> = Map(),
}

pub fn Judge.new(lower: [Ring], upper: [Ring]) -> Judge {
  claim result.lower.size == lower.size and result.upper.size == upper.size

  Judge { lower, upper, unit: min(common_unit(lower), common_unit(upper)) }
}

fn common_unit(rings: [Ring]) -> Exponent {
  var unit: Exponent = 0
  for ring in rings {
    for corner in ring.corners {
      unit = min(unit, min(plane.last_bit(corner.at.x), plane.last_bit(corner.at.y)))
    }
  }

  unit
}

// The area that a lower and an upper ring share, over the mean of their areas. One that's less
// than `least` may come back as 0, which saves the long way round for rings that share nothing.
pub fn Judge.likeness(edit self, lower: Size, upper: Size, kind: Kind, least: F64 = 0.0) -> F64 {
  require lower < @lower.size, upper < @upper.size

  (a, b, unit) = (@lower[lower], @upper[upper], @unit)
  first = @lower_areas.get_or_insert_by(lower, () => twice_area(a, unit))
  second = @upper_areas.get_or_insert_by(upper, () => twice_area(b, unit))
  areas = first.add(second)
  if kind == :nested {
    inner = if first.compare(second) < 0 { first } else { second }
    return rounded(inner.mul_int(2), areas)
  }

  quick = likeness_bounds(a, b, unit, areas)
  if quick.high < least { return 0.0 }
  if quick.low == quick.high { quick.low } else { full_likeness(a, b, unit, areas) }
}

fn twice_area(ring: Ring, unit: Exponent) -> Integer {
  var sum = Integer.from_int(0)
  for i, corner in ring.corners {
    (from, to) = (corner.at, ring.corner(i + 1).at)
    sum = sum.add(plane.multiple(from.x, unit).mul(plane.multiple(to.y, unit)))
    sum = sum.sub(plane.multiple(from.y, unit).mul(plane.multiple(to.x, unit)))
  }

  sum
}

const fraction_bits = 64

// Rounds each term down and up. Unless the rings share nothing, both nearly always give one float.
fn likeness_bounds(a: Ring, b: Ring, unit: Exponent, areas: Integer) -> Span {
  var sum = Integer.from_int(0), terms = Integer.from_int(0)
  each_term(a, b, unit, (top, bottom) => {
    division = top.shl(fraction_bits).div_rem_floor(bottom) else panic("a bottom is positive")
    sum = sum.add(division.quotient)
    terms = terms.add_int(1)
  })

  divisor = areas.shl(fraction_bits)
  Span { low: rounded(sum, divisor), high: rounded(sum.add(terms), divisor) }
}

// This fraction gets longer with each term, so it's slow for rings with many corners.
fn full_likeness(a: Ring, b: Ring, unit: Exponent, areas: Integer) -> F64 {
  var sum = Integer.from_int(0), divisor = Integer.from_int(1)
  each_term(a, b, unit, (top, bottom) => {
    sum = sum.mul(bottom).add(top.mul(divisor))
    divisor = divisor.mul(bottom)
  })

  rounded(sum, divisor.mul(areas))
}

fn rounded(top: Integer, bottom: Integer) -> F64 {
  top.divide_to_float(bottom) else panic("rings have area, and share no more than they have")
}

// Calls visit with the top and bottom of some fractions that add up to four times the shared area.
fn each_term(a: Ring, b: Ring, unit: Exponent, visit: fn(Integer, Integer)) {
  (firsts, seconds) = (overlap.edges_over(a, b, 0.0).0, overlap.edges_over(b, a, 0.0).0)
  first_lines = firsts.map(edge => Line.of(edge, unit))
  second_lines = seconds.map(edge => Line.of(edge, unit))
  span.each_overlap(firsts.map(edge => edge.across), seconds.map(edge => edge.across), (i, j) => {
    (top, bottom) = twice_area_between(first_lines[i], second_lines[j])
    visit(if firsts[i].direction == seconds[j].direction { top.neg() } else { top }, bottom)
  })
}

// An edge in whole numbers. From left to right, its y is (offset + rise * x) / run.
data Line { left: Integer, right: Integer, offset: Integer, rise: Integer, run: Integer }

fn Line.of(edge: Edge, unit: Exponent) -> Line {
  (left, right) = (plane.multiple(edge.across.low, unit), plane.multiple(edge.across.high, unit))
  (left_y, right_y) = (plane.multiple(edge.left_y, unit), plane.multiple(edge.right_y, unit))
  Line {
    offset: left_y.mul(right).sub(right_y.mul(left)),
    rise: right_y.sub(left_y),
    run: right.sub(left),
    left,
    right,
  }
}

// The top and bottom of a fraction. It's a trapezoid, or two triangles if the edges cross.
fn twice_area_between(a: Line, b: Line) -> (Integer, Integer) {
  from = if a.left.compare(b.left) > 0 { a.left } else { b.left }
  to = if a.right.compare(b.right) < 0 { a.right } else { b.right }
  offset = a.offset.mul(b.run).sub(b.offset.mul(a.run))
  rise = a.rise.mul(b.run).sub(b.rise.mul(a.run))
  (left, right) = (offset.add(rise.mul(from)), offset.add(rise.mul(to)))
  (width, run) = (to.sub(from), a.run.mul(b.run))
  if left.sign() * right.sign() >= 0 { return (width.mul(left.add(right).abs()), run) }
  (width.mul(left.mul(left).add(right.mul(right))), run.mul(left.sub(right).abs()))
}
