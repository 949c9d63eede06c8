// Tells whether a band crosses or touches itself anywhere strictly between its levels.
//
// A cut through the band has a side for each triangle, and a corner for each rung, which is an edge
// from one level to the other. The rings don't meet themselves, so two sides can only come to cross
// or touch if a corner of one lands on the other. So the band is tangled just if some rung meets a
// triangle that it isn't an edge of. The levels' heights make no difference to that.
//
// The same goes for a fork's wall. Its outline does meet itself, at the seams, but two triangles
// that met all the way from there to the trunk would have a rung in common, which is a pinch.
import ./boxes { Bounds }
import ./plane { Arrow, Point }

pub data Rung { lower: Point, upper: Point }

// The rungs are in order round the band, and each shares one end with the next. No two may be the
// same, and neither edge of the band may meet itself, except at seams.
pub fn is_tangled(rungs: [Rung]) -> Bool {
  // A run is some triangles in a row, and the runs make a binary tree. Run rungs.size + i is just
  // the triangle after rung i, and each earlier run k, down to 1, is made of runs 2k and 2k + 1.
  var sleeves = List.filled_by(2 * rungs.size, run => {
    Sleeve.of(rung_at(rungs, run), rung_at(rungs, run + 1))
  })

  for run in reverse 1..rungs.size {
    if runs_meet(rungs, sleeves, 2 * run, 2 * run + 1) { return true }
    sleeves[run] = sleeves[2 * run].hull(sleeves[2 * run + 1])
  }

  false
}

fn rung_at(rungs: [Rung], i: Size) -> Rung {
  require rungs.size > 0

  rungs[i % rungs.size]
}

// Whether a rung of either run meets a triangle of the other. `halvings` is only there to prove
// that the calls fit on the stack.
fn runs_meet(rungs: [Rung], sleeves: [Sleeve], a: Size, b: Size, halvings: u8 = 128) -> Bool {
  proved require sleeves.size == 2 * rungs.size, 0 < a < sleeves.size, 0 < b < sleeves.size
  proved require u64(a).leading_zeros() + u64(b).leading_zeros() <= halvings
  decreases halvings

  if sleeves[a].is_clear_of(sleeves[b]) { return false }
  (longer, other) = (min(a, b), max(a, b))
  if longer < rungs.size {
    return runs_meet(rungs, sleeves, 2 * longer, other, halvings - 1)
      or runs_meet(rungs, sleeves, 2 * longer + 1, other, halvings - 1)
  }

  (i, j) = (a - rungs.size, b - rungs.size)
  rungs[i].meets_triangle(rungs[j], rung_at(rungs, j + 1))
    or rungs[j].meets_triangle(rungs[i], rung_at(rungs, i + 1))
}

// Whether this rung meets the triangle between two that follow each other, other than at its ends.
// It's false for those two themselves.
fn Rung.meets_triangle(self, first: Rung, second: Rung) -> Bool {
  // Seen end on, the rung is a point. That's in the triangle just if a ray from the triangle's apex
  // through the point goes on to hit its base.
  if first.upper == second.upper {
    ray_hits(@lower, Arrow { from: first.upper, to: @upper }, first.lower, second.lower)
  } else {
    ray_hits(@upper, Arrow { from: first.lower, to: @lower }, first.upper, second.upper)
  }
}

// Whether a ray meets the edge from a to b after it leaves its start, which isn't between them.
fn ray_hits(start: Point, heading: Arrow, a: Point, b: Point) -> Bool {
  (to_a, to_b) = (Arrow { from: start, to: a }, Arrow { from: start, to: b })
  if heading.points_along(to_a) or heading.points_along(to_b) { return true }
  turn = to_a.turn_to(to_b)
  turn != :straight and to_a.turn_to(heading) == turn and heading.turn_to(to_b) == turn
}

// The box round a run's corners on each level. Between the levels, the run stays within a box that
// changes steadily from the one to the other.
data Sleeve { lower: Bounds, upper: Bounds }

fn Sleeve.of(a: Rung, b: Rung) -> Sleeve {
  Sleeve { lower: Bounds.of(a.lower, b.lower), upper: Bounds.of(a.upper, b.upper) }
}

fn Sleeve.hull(self, other: Sleeve) -> Sleeve {
  Sleeve { lower: @lower.hull(other.lower), upper: @upper.hull(other.upper) }
}

// This is only true if the runs can't meet. Triangles that fan out from one corner never do.
fn Sleeve.is_clear_of(self, other: Sleeve) -> Bool {
  if @lower.is_same_point_as(other.lower) or @upper.is_same_point_as(other.upper) { return true }

  (lower_x, upper_x) = gaps(self, other, at => at.x)
  (lower_y, upper_y) = gaps(self, other, at => at.y)
  lower_x.stays_open()
    or upper_x.stays_open()
    or lower_y.stays_open()
    or upper_y.stays_open()
    or lower_x.lasts_until(upper_y)
    or lower_y.lasts_until(upper_x)
}

// The room between two sleeves along one axis, on one level, and what becomes of it on the other.
data Gap { near: F64, far: F64 }

// The gaps that start on the lower level and on the upper. The sleeves may change places.
fn gaps(a: Sleeve, b: Sleeve, axis: fn(Point) -> F64) -> (Gap, Gap) {
  after = Gap { near: axis(b.lower.low - a.lower.high), far: axis(b.upper.low - a.upper.high) }
  before = Gap { near: axis(a.lower.low - b.lower.high), far: axis(a.upper.low - b.upper.high) }
  upper = if after.far > before.far { after } else { before }
  (if after.near > before.near { after } else { before }, Gap { near: upper.far, far: upper.near })
}

fn Gap.stays_open(self) -> Bool { @near > 0.0 and @far >= 0.0 }

// Whether a gap that closes on the way is still open when one from the other level has opened. It's
// false if rounding could account for that.
fn Gap.lasts_until(self, other: Gap) -> Bool {
  @near > 0.0
    and @near * other.near
      > (@far * other.far).abs() * (1.0 + 8.0 * F64.epsilon()) + F64.smallest_normal()
}
