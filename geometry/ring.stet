// A ring is a loop in a standard form: it runs counterclockwise from its leftmost corner, and has
// no point twice in a row. Every later step works on rings, so none of them can depend on where a
// loop started or which way it ran, even to break a tie.
import ./plane { Arrow, Point }
import ./span { Span }

// `vertex` is the corner's index in the mesh.
pub data Corner { at: Point, vertex: Size }

// `across` is the range of the corners' x, and `up` that of their y.
pub type Ring {
  pub readonly corners: List<Corner>,
  pub readonly area: F64,
  pub readonly across: Span,
  pub readonly up: Span,
} where corners.size >= 3

// How many corners a loop has: one for each point that differs from the next one round.
pub spec fn corner_count(points: [Point]) -> Int { corners_before(points, points.size) }

spec fn corners_before(points: [Point], end: Int) -> Int {
  if not 0 < end <= points.size { return 0 }
  corners_before(points, end - 1) + Int(has_corner_at(points, end - 1))
}

pub spec fn has_corner_at(points: [Point], i: Int) -> Bool {
  0 <= i < points.size and points[i] != points[if i + 1 == points.size { 0 } else { i + 1 }]
}

pub spec fn is_among(vertex: Int, corners: [Corner]) -> Bool {
  any corner in corners { corner.vertex == vertex }
}

pub spec fn Ring.has(self, vertex: Int) -> Bool { is_among(vertex, @corners) }

// Whether a vertex is a corner of one of the rings that have these indexes.
pub spec fn is_on_any(vertex: Int, rings: [Ring], chosen: [Size]) -> Bool {
  any index in chosen { index < rings.size and rings[index].has(vertex) }
}

// How many corners the rings that have these indexes have in all.
pub spec fn corners_on(rings: [Ring], chosen: [Size]) -> Int {
  chosen.sum(index => if index < rings.size { rings[index].corners.size } else { 0 })
}

// Whether the ring has just the corners of a loop whose points are numbered from first_vertex.
pub spec fn Ring.is_from(self, points: [Point], first_vertex: Int) -> Bool {
  @corners.size == corner_count(points)
    and every vertex: Int { @has(vertex) == has_corner_at(points, vertex - first_vertex) }
}

// Returns none if there are fewer than three corners. The points are numbered from first_vertex.
pub fn Ring.of(points: [Point], first_vertex: Size) -> Ring? {
  require first_vertex + points.size <= Size.largest()
  claim (result is none) == (corner_count(points) < 3)
  claim if result is some(ring) { ring.is_from(points, first_vertex) }

  var corners = List<Corner>()
  for i, at in points {
    invariant corners.size == corners_before(points, i)
    invariant every vertex: Int {
      is_among(vertex, corners)
        == (vertex < first_vertex + i and has_corner_at(points, vertex - first_vertex))
    }

    if is_corner(points, i) { corners.push(Corner { at, vertex: first_vertex + i }) }
  }

  if corners.size < 3 { return none }
  area = plane.signed_area(points)
  if area < 0.0 { corners.reverse() }
  start = leftmost(corners)
  Ring {
    corners: corners[start..] + corners[..start],
    area: area.abs(),
    across: extent(corners, at => at.x),
    up: extent(corners, at => at.y),
  }
}

fn extent(corners: [Corner], axis: fn(Point) -> F64) -> Span {
  var range = Span { low: F64.infinity(), high: -F64.infinity() }
  for corner in corners {
    range = range.hull(Span.between(axis(corner.at), axis(corner.at)))
  }

  range
}

// Of several equal points in a row, the last is the corner.
fn is_corner(points: [Point], i: Size) -> Bool {
  require i < points.size

  points[i] != points[(i + 1) % points.size]
}

fn leftmost(corners: [Corner]) -> Size {
  claim result == 0 or result < corners.size

  var best = 0
  for i, corner in corners {
    if plane.is_before(corner.at, corners[best].at) { best = i }
  }

  best
}

pub fn Ring.corner(self, i: Size) -> Corner { corner_at(@corners, i) }

pub fn Ring.sides(self) -> List<Arrow> {
  List.filled_by(@corners.size, i => Arrow { from: @corners[i].at, to: @corner(i + 1).at })
}

// Counts round the corners as many times as it takes.
pub fn corner_at(corners: [Corner], i: Size) -> Corner {
  require corners.size > 0

  corners[i % corners.size]
}
