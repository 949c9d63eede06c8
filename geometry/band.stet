// Finds the wall of a band, which joins one ring to another.
part of wall

// The triangles face away from the rings' insides.
pub fn band_wall(lower: Ring, upper: Ring, gap: F64) -> Wall {
  claim result.triangles.size == lower.corners.size + upper.corners.size
  claim connects(result.triangles, lower.corners, upper.corners)

  least_wall(lower.corners, upper.corners, gap, :band)
}

fn band_path(
  rows: [Row],
  sides: Sides,
  start: Size,
  costs_of: fn(Side, Side) -> (F64, F64),
) -> Path {
  proved require sides.can_search(rows, start)
  claim keeps_within(result.apexes, rows, start, sides.lap)

  short = sides.short[start..start + sides.lap + 1]
  var costs = List.filled(short.size, F64.infinity())
  costs[0] = 0.0
  marks = mark_cells(rows, (i, row, edit row_marks) => {
    advance_band(edit costs, edit row_marks, row, short, sides.long[sides.long_after(i)], costs_of)
  })

  apexes = trace_back(rows, marks, start, sides.lap, (_, row, apex, row_marks) => {
    band_apex_before(apex, row, row_marks)
  })

  Path { apexes, cost: costs[sides.lap] }
}

// One bit of a cell's mark says that this is the best apex for the side before, leaving aside the
// start, and one that the start is better yet.
const enters_here: u8 = 1
const fans_from_start: u8 = 2

// costs holds the cost of the cheapest path so far, for each apex that the last long side could
// have. This moves it on to the next long side.
//
// A path mustn't go the whole lap between two long sides, since the band would then pinch shut into
// two cones. So the fan from the start is costed apart from the rest, and can't reach the end.
simd fn advance_band(
  edit costs: [F64],
  edit marks: [u8],
  row: Row,
  short: [Side],
  side: Side,
  costs_of: fn(Side, Side) -> (F64, F64),
) {
  require marks.size == row.size(), row.last < short.size, costs.size == short.size

  var fan = if row.first == 0 { costs[0] } else { F64.infinity() }, rest = F64.infinity()
  for i, edit mark in marks {
    apex = row.first + i
    enters = apex > 0 and costs[apex] <= rest
    if enters { rest = costs[apex] }
    fans = apex < short.size - 1 and fan <= rest
    mark = u8(enters) * enters_here + u8(fans) * fans_from_start

    (cost, step) = costs_of(side, short[apex])
    costs[apex] = (if fans { fan } else { rest }) + cost
    fan += step
    rest += step
  }
}

fn band_apex_before(apex: Size, row: Row, marks: [u8]) -> Size? {
  require marks.size == row.size()
  claim if result is some(before) { row.first <= before <= apex <= row.last }

  if not row.first <= apex <= row.last { return none }
  cell = apex - row.first
  if row.first == 0 and (marks[cell] & fans_from_start) != 0 { return 0 }
  row.first + try marks[..cell + 1].find_last_where(mark => (mark & enters_here) != 0)
}
