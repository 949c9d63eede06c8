// Measures the area that two rings share, as seen from above.
//
// An upright line crosses each ring in some stretches. The length that they share is half the sum
// of the distances from each crossing of one ring to each of the other, where a distance is added
// if the two edges run opposite ways and subtracted if not. So the area is a sum over pairs of
// edges, and needs no special cases for edges that touch or lie along each other.
import ./ring { Ring }
import ./span { Span }

// An edge that isn't upright. `direction` is 1 if it runs to the right, and otherwise -1.
pub data Edge { across: Span, left_y: F64, right_y: F64, direction: F64 }

// The sum cancels to nearly zero for rings that don't overlap. Anything less than this fraction of
// the most that its terms could add up to is put down to rounding.
const noise = 1e-12

// The true area is within `error` of `area`. It's faint if it's put down to rounding, as it always
// is for rings that are apart or only touch.
pub data Overlap { area: F64, error: F64, is_faint: Bool }

// This is none if not even the boxes round the rings overlap.
pub fn measure(a: Ring, b: Ring) -> Overlap? {
  if not (a.across.overlaps(b.across) and a.up.overlaps(b.up)) { return none }
  up = a.up.hull(b.up)
  (firsts, seconds) = (edges_over(a, b.across, up.low), edges_over(b, a.across, up.low))
  var area = 0.0, total_width = 0.0, terms = 0
  span.each_overlap(firsts.map(edge => edge.across), seconds.map(edge => edge.across), (i, j) => {
    (first, second) = (firsts[i], seconds[j])
    across = first.across.common(second.across)
    area -= first.direction * second.direction * area_between(first, second, across) / 2.0
    total_width += across.length()
    terms += 1
  })

  Overlap {
    area,
    error: rounding_error(terms, total_width, up.length()),
    is_faint: area <= noise * total_width * up.length(),
  }
}

// A term is at most its width times the height. It's rounded fewer than 32 times as it's worked
// out, and once more for each term that's added after it. Distances whose squares underflow, and
// terms that do, may be wholly wrong. The margin also covers the few steps from here to a likeness.
fn rounding_error(terms: Size, total_width: F64, height: F64) -> F64 {
  tiny = F64.smallest_normal()
  total_width * (F64(terms + 32) * F64.epsilon() * height + tiny.sqrt()) + tiny
}

// Each y is measured from `base`, so that rings far from the origin lose no precision.
pub fn edges_over(ring: Ring, wanted: Span, base: F64) -> List<Edge> {
  var edges = List<Edge>()
  for i, corner in ring.corners {
    (from, to) = (corner.at, ring.corner(i + 1).at)
    across = Span.between(from.x, to.x)
    if from.x == to.x or not across.overlaps(wanted) { continue }
    (left, right, direction) = if from.x < to.x { (from, to, 1.0) } else { (to, from, -1.0) }
    edges.push(Edge { across, left_y: left.y - base, right_y: right.y - base, direction })
  }

  edges
}

fn Edge.y_at(self, x: F64) -> F64 {
  @left_y + (@right_y - @left_y) * ((x - @across.low) / @across.length())
}

// This is a trapezoid, or two triangles if the edges cross.
fn area_between(a: Edge, b: Edge, across: Span) -> F64 {
  left = a.y_at(across.low) - b.y_at(across.low)
  right = a.y_at(across.high) - b.y_at(across.high)
  ends = left.abs() + right.abs()
  across.length() / 2.0
    * if left * right >= 0.0 { ends } else { (left * left + right * right) / ends }
}
