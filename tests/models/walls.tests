// A slow, plain way to find the least wall between a trunk and an outline that may pass a corner
// several times. It knows nothing of lobes, and only sees to it that no rung comes twice.
import vectors { Vec3 }

pub type Place = Vec3<F64>

pub fn area_of(a: Place, b: Place, c: Place) -> F64 { (b - a).cross(c - a).length() / 2.0 }

// For each corner that the outline will pass again, the first and the last corner of the trunk that
// it has reached so far, counted from the start. The corner is named by its first position.
type Reached = List<(Int, Int, Int)>

// Tries every wall, and only drops a part of one for a cheaper part that can go on in just the same
// ways. Returns none if they all pinch.
pub fn least_area(trunk: [Place], outline: [Place]) -> F64? {
  List
    .filled_by(trunk.size, start => least_from(trunk[start..] + trunk[..start + 1], outline))
    .filter_map(area => area)
    .min_by(area => area)
}

// The trunk ends with its first corner again, which is the apex of the outline's last side.
fn least_from(trunk: [Place], outline: [Place]) -> F64? {
  lap = trunk.size - 1
  var areas = Map<(Int, Reached), F64>()
  areas[(0, [])] = 0.0
  for i, corner in outline {
    name = outline.find(corner) else panic("it's there")
    comes_again = outline[i + 1..].has(corner)
    var next = Map<(Int, Reached), F64>()
    for (from, reached), area in areas {
      (_, first, last) = reached.first_where(seen => seen.0 == name) else (name, from, -1)
      if from == last { continue }
      var fan = area
      for to in from..=min(lap, first + lap - 1) {
        if to > from { fan += area_of(corner, trunk[to - 1], trunk[to]) }
        var kept = reached.filter(seen => seen.0 != name)
        if comes_again { kept.push((name, min(first, 1), to)) }
        total = fan + area_of(corner, outline[(i + 1) % outline.size], trunk[to])

        // A corner of the trunk that's been left behind can't be reached again, unless it's the
        // first.
        edit least = next.get_or_insert(
          (to, kept.map(((n, a, b)) => (n, a, if b == to { b } else { -1 }))),
          total,
        )
        least = min(least, total)
      }
    }

    areas = next
  }

  areas.get((lap, []))
}
