// Tells whether a band crosses or touches itself anywhere strictly between its levels.
//
// A cut through the band has a side for each triangle, and a corner for each rung, which is an edge
// from one level to the other. The rings don't meet themselves, so two sides can only come to cross
// or touch if a corner of one lands on the other. So the band is tangled just if some rung meets a
// triangle that it isn't an edge of. The levels' heights make no difference to that.
import ./plane { Arrow, Point }

pub data Rung { lower: Point, upper: Point }

// The rungs are in order round the band, and each shares one end with the next. No two may be the
// same, and neither ring may meet itself.
pub fn is_tangled(rungs: [Rung]) -> Bool {
  for i, first in rungs {
    if rungs.any(rung => rung.meets_triangle(first, rungs[(i + 1) % rungs.size])) { return true }
  }

  false
}

// Whether this rung meets the triangle between two that follow each other, other than at its ends.
// It's false for those two themselves.
fn Rung.meets_triangle(self, first: Rung, second: Rung) -> Bool {
  // Seen end on, the rung is a point. That's in the triangle just if a ray from the triangle's apex
  // through the point goes on to hit its base.
  if first.upper == second.upper {
    ray_hits(@lower, Arrow { from: first.upper, to: @upper }, first.lower, second.lower)
  } else {
    ray_hits(@upper, Arrow { from: first.lower, to: @lower }, first.upper, second.upper)
  }
}

// Whether a ray meets the edge from a to b after it leaves its start, which isn't between them.
fn ray_hits(start: Point, heading: Arrow, a: Point, b: Point) -> Bool {
  (to_a, to_b) = (Arrow { from: start, to: a }, Arrow { from: start, to: b })
  if heading.points_along(to_a) or heading.points_along(to_b) { return true }
  turn = to_a.turn_to(to_b)
  turn != :straight and to_a.turn_to(heading) == turn and heading.turn_to(to_b) == turn
}
