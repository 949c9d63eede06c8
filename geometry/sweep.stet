// The stops that a line makes as it sweeps over some rings from left to right. It leans a little,
// so that it meets the bottom of an upright edge before the top.
import ./plane { Point }
import ./ring { Corner, Ring, is_on_any }

// `next` and `previous` are the corner's neighbors in its ring.
pub data Stop { corner: Corner, ring: Size, next: Point, previous: Point }

// The stops for the rings that have these indexes, in the order that the line meets them.
pub fn stops(rings: [Ring], chosen: [Size]) -> List<Stop> {
  proved require chosen.all(index => index < rings.size)
  claim result.all(stop => stop.ring < rings.size)
  claim every stop in result { is_on_any(stop.corner.vertex, rings, chosen) }

  var found = List<Stop>()
  for index in chosen {
    ring = rings[index]
    for i, corner in ring.corners {
      next = ring.corner(i + 1).at
      previous = ring.corner(i + ring.corners.size - 1).at
      found.push(Stop { corner, ring: index, next, previous })
    }
  }

  found.sort_with((a, b) => plane.is_before(a.corner.at, b.corner.at))
  found
}

// The far ends of the edges that start at a stop. Where there are two, the lower is first.
pub type Ahead = nothing | one(Point) | two(Point, Point)

pub fn Stop.ahead(self) -> Ahead {
  match (plane.is_before(@corner.at, @next), plane.is_before(@corner.at, @previous)) {
    (false, false) => :nothing
    (true, false) => :one(@next)
    (false, true) => :one(@previous)
    (true, true) => if plane.turn(@corner.at, @next, @previous) == :left {
      :two(@next, @previous)
    } else {
      :two(@previous, @next)
    }
  }
}
