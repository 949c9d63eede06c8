// Measures the area that two rings share, as seen from above.
//
// An upright line crosses each ring in some stretches. The length that they share is half the sum
// of the distances from each crossing of one ring to each of the other, where a distance is added
// if the two edges run opposite ways and subtracted if not. So the area is a sum over pairs of
// edges, and needs no special cases for edges that touch or lie along each other.
import math
import ./ring { Ring }
import ./span { Span }

// An edge that isn't upright. `direction` is 1 if it runs to the right, and otherwise -1.
pub data Edge { across: Span, left_y: F64, right_y: F64, direction: F64 }

// The sum cancels to nearly zero for rings that don't overlap. Anything less than this fraction of
// the most that its terms could add up to is put down to rounding.
const noise = 1e-12

// The true area is within `error` of `area`.
pub data Overlap { area: F64, error: F64, kind: Kind }

// A faint overlap is put down to rounding, as it is for rings that are apart or only touch. If it's
// `nested`, one ring is known to lie wholly inside the other. A plain one may or may not be so.
pub type Kind = faint | nested | plain

// This is none if not even the boxes round the rings overlap.
pub fn measure(a: Ring, b: Ring) -> Overlap? {
  // An overlap never counts if rounding could account for all of it.
  claim if result is some(shared) and shared.kind != :faint { shared.error < shared.area }

  if not (a.across.overlaps(b.across) and a.up.overlaps(b.up)) { return none }
  up = a.up.hull(b.up)
  (firsts, a_enters_b) = edges_over(a, b, up.low)
  (seconds, b_enters_a) = edges_over(b, a, up.low)

  // There may be millions of terms. In a plain sum, their rounding would pass for an overlap.
  var sum = math.ExactSum.new(), total_width = 0.0
  span.each_overlap(firsts.map(edge => edge.across), seconds.map(edge => edge.across), (i, j) => {
    (first, second) = (firsts[i], seconds[j])
    across = first.across.common(second.across)
    sum.add(-first.direction * second.direction * area_between(first, second, across) / 2.0)
    total_width += across.length()
  })

  (area, error) = (sum.value(), rounding_error(total_width, up.length()))
  counts = area > noise * total_width * up.length() and area > error
  if not counts { return Overlap { area, error, kind: :faint } }

  // A ring whose edges stay out of the other's box has all of that box inside it, or none.
  Overlap { area, error, kind: if a_enters_b and b_enters_a { :plain } else { :nested } }
}

// A term is at most its width times the height. It's rounded fewer than 32 times as it's worked
// out, and it may underflow. The margin also covers the sum's one rounding, and the few steps from
// here to a likeness.
fn rounding_error(total_width: F64, height: F64) -> F64 {
  total_width * height * (34.0 * F64.epsilon()) + F64.smallest_normal()
}

// The edges that share some x with the other ring, and whether any edge may enter the box round it.
// Each y is measured from `base`, so that rings far from the origin lose no precision.
pub fn edges_over(ring: Ring, other: Ring, base: F64) -> (List<Edge>, Bool) {
  var edges = List<Edge>(), enters = false
  for i, corner in ring.corners {
    (from, to) = (corner.at, ring.corner(i + 1).at)
    across = Span.between(from.x, to.x)
    if not across.overlaps(other.across) { continue }
    if Span.between(from.y, to.y).overlaps(other.up) { enters = true }
    if from.x == to.x { continue }
    (left, right, direction) = if from.x < to.x { (from, to, 1.0) } else { (to, from, -1.0) }
    edges.push(Edge { across, left_y: left.y - base, right_y: right.y - base, direction })
  }

  (edges, enters)
}

fn Edge.y_at(self, x: F64) -> F64 {
  @left_y + (@right_y - @left_y) * ((x - @across.low) / @across.length())
}

// This is a trapezoid, or two triangles if the edges cross. It never multiplies one distance by
// another, which would underflow for very flat rings.
fn area_between(a: Edge, b: Edge, across: Span) -> F64 {
  left = a.y_at(across.low) - b.y_at(across.low)
  right = a.y_at(across.high) - b.y_at(across.high)
  ends = left.abs() + right.abs()
  crosses = min(left, right) < 0.0 < max(left, right)
  twice_mean = if crosses { left * (left / ends) + right * (right / ends) } else { ends }
  across.length() * twice_mean / 2.0
}
