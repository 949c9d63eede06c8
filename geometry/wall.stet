// Finds the wall of least area between two rims, by the method of Fuchs, Kedem and Uselton (1977).
// A band's rims are two rings, and a fork's are a ring and the outline of some tied limbs. They can
// pinch in different ways, so band.stet and fork.stet each have their own steps of the search.
//
// Each side of either rim makes one triangle with a corner of the other, its apex. Call the rim
// with more corners "long" and the other "short". A wall is fixed by its path: the apex of each
// long side in turn, and then of the first again, one lap later. For a given first apex, dynamic
// programming finds the cheapest path. Cheapest paths never need to cross, so each new one is
// looked for between two that are known, and all the starts take long * short * log(short) steps.
//
// A triangle's cost is twice the area that it has beyond an upright one on the same side. Every
// wall has the same sides, so the cheapest has the least area. Whole areas wouldn't do, since
// between levels that are far apart, what a twist adds to them is lost in rounding.
part band, fork

import ./outline { Outline, Role }
import ./plane { Point }
import ./ring { Corner, Ring, corner_at, is_among }
import ./tangle { Rung }
import ./triangle { Triangle }

pub data Wall { triangles: List<Triangle>, area: F64, is_tangled: Bool }

// A fork's search has to know which sides open and close its lobes.
type Kind = band | fork(Roles)

// Whether it suits a lower and an upper rim with this many sides.
fn Kind.fits(self, lower_count: Size, upper_count: Size) -> Bool {
  match self {
    :band => true
    :fork(roles) => roles.fit(lower_count, upper_count)
  }
}

fn Kind.mirrored(take self) -> Kind {
  match take self {
    :band => :band
    :fork(Roles { lower, upper }) => :fork(Roles { lower: upper, upper: lower })
  }
}

// `upright` is the side's length times the gap between the levels.
data Side { from: Point, along: Point, upright: F64 }

// `short` goes round twice and one side further, so that a path can start anywhere without
// wrapping. `is_tiny` says that some triangle's area may be too small to square.
data Sides { long: List<Side>, short: List<Side>, lap: Size, is_tiny: Bool, kind: Kind }
  where long.size > 0 and short.size == 2 * lap + 1 and kind.fits(long.size, lap)

data Path { apexes: List<Int>, cost: F64 }

// A path has an apex for each long side, never goes back, and ends one lap after it starts.
spec fn is_one_lap(apexes: [Int], side_count: Int, lap: Int) -> Bool {
  apexes.size == side_count + 1
    and apexes.size > 0
    and apexes[0] <= lap
    and apexes[side_count] == apexes[0] + lap
    and never_goes_back(apexes)
}

spec fn never_goes_back(apexes: [Int]) -> Bool {
  every i in 0..apexes.size {
    every j in 0..=i { 0 <= apexes[j] <= apexes[i] }
  }
}

spec fn stays_behind(low: [Int], high: [Int]) -> Bool {
  low.size == high.size and every i in 0..low.size { low[i] <= high[i] }
}

// Whether a path from this start can go a whole lap between low and high.
spec fn Sides.has_room(self, start: Int, low: [Int], high: [Int]) -> Bool {
  low.size == @long.size + 1
    and stays_behind(low, high)
    and never_goes_back(low)
    and never_goes_back(high)
    and low[0] <= start <= high[0] <= @lap
    and low[@long.size] <= start + @lap <= high[@long.size]
}

// Whether the triangles use every corner of the two lists and no other vertex, and each of them
// reaches from one list to the other.
pub spec fn connects(triangles: [Triangle], a: [Corner], b: [Corner]) -> Bool {
  (every vertex: Int {
    triangle.is_used(vertex, triangles) == (is_among(vertex, a) or is_among(vertex, b))
  }) and every face in triangles { touches(face, a) and touches(face, b) }
}

spec fn touches(face: Triangle, corners: [Corner]) -> Bool {
  is_among(face[0], corners) or is_among(face[1], corners) or is_among(face[2], corners)
}

fn least_wall(lower: [Corner], upper: [Corner], gap: F64, take kind: Kind) -> Wall {
  require lower.size > 0, upper.size > 0, kind.fits(lower.size, upper.size)
  claim result.triangles.size == lower.size + upper.size
  claim connects(result.triangles, lower, upper)

  if lower.size >= upper.size { return wall_with_long_below(lower, upper, gap, kind) }

  // A wall that's mirrored top to bottom has the same area and tangles, and faces the other way.
  var mirrored = wall_with_long_below(upper, lower, gap, kind.mirrored())
  triangle.flip_all(edit mirrored.triangles)
  mirrored
}

fn wall_with_long_below(long: [Corner], short: [Corner], gap: F64, take kind: Kind) -> Wall {
  require long.size > 0, short.size > 0, kind.fits(long.size, short.size)

  lap = short.size
  (long_sides, short_sides) = (sides_of(long, long.size, gap), sides_of(short, 2 * lap + 1, gap))
  is_tiny = long_sides.any(side => side.underflows()) or short_sides.any(side => side.underflows())
  upright = long_sides.sum(side => side.upright) + short_sides[..lap].sum(side => side.upright)
  path = cheapest_path(Sides { long: long_sides, short: short_sides, lap, is_tiny, kind })
  Wall {
    triangles: triangles_along(path.apexes, long, short),
    area: (upright + path.cost) / 2.0,
    is_tangled: tangle.is_tangled(rungs_along(path.apexes, long, short)),
  }
}

fn sides_of(rim: [Corner], count: Size, gap: F64) -> List<Side> {
  require rim.size > 0

  List.filled_by(count, i => {
    from = corner_at(rim, i).at
    along = corner_at(rim, i + 1).at - from
    Side { from, along, upright: along.x.hypot(along.y) * gap }
  })
}

// Twice the area that a triangle on this side covers, as seen from above. It may be negative.
fn Side.flat(self, apex: Point) -> F64 { @along.cross(apex - @from) }

// The cost of each side's triangle, with the start of the other as its apex. That's
// hypot(upright, flat) - upright, in a form where nothing cancels. Working out two at once pays for
// the division.
inline fn triangle_costs(a: Side, b: Side) -> (F64, F64) {
  (flats, uprights) = ([a.flat(b.from), b.flat(a.from)], [a.upright, b.upright])
  var costs = [0.0; 2]
  for k in 0..2 {
    (flat, upright) = (flats[k], uprights[k])
    costs[k] = flat * flat / ((upright * upright + flat * flat).sqrt() + upright)
  }

  (costs[0], costs[1])
}

// This is slower, but squares nothing, so it doesn't underflow.
fn tiny_triangle_costs(a: Side, b: Side) -> (F64, F64) {
  (a.tiny_cost(b.from), b.tiny_cost(a.from))
}

fn Side.tiny_cost(self, apex: Point) -> F64 {
  flat = @flat(apex)
  if flat == 0.0 { 0.0 } else { flat * (flat / (@upright.hypot(flat) + @upright)) }
}

fn Side.underflows(self) -> Bool { @upright * @upright < F64.smallest_normal() }

// Rings have a standard form, so copies have their corners in the same order.
fn Sides.are_copies(self) -> Bool {
  @long.size == @lap and every i in 0..@lap { @long[i].from == @short[i].from }
}

fn cheapest_path(sides: Sides) -> Path {
  claim is_one_lap(result.apexes, sides.long.size, sides.lap)

  count = sides.long.size + 1

  // The upright band costs nothing. Where corners are nearly in line, others can seem to as well.
  if sides.are_copies() {
    return Path { apexes: List.filled_by(count, i => i), cost: 0.0 }
  }

  first = cheapest_from(sides, 0, List.filled(count, 0), List.filled(count, sides.lap))
  var best = copy first
  improve(edit best, sides, first.apexes, first.apexes.map(apex => apex + sides.lap))
  best
}

// Tries every start that's strictly between those of the paths low and high. `halvings` is only
// there to prove that the calls fit on the stack.
fn improve(edit best: Path, sides: Sides, low: [Int], high: [Int], halvings: u8 = 56) {
  proved require is_one_lap(low, sides.long.size, sides.lap)
  proved require is_one_lap(high, sides.long.size, sides.lap)
  proved require stays_behind(low, high)
  proved require high[0] - low[0] <= 1 << Int(halvings)
  decreases halvings
  claim if is_one_lap((old best).apexes, sides.long.size, sides.lap) {
    is_one_lap(best.apexes, sides.long.size, sides.lap)
  }

  if high[0] - low[0] < 2 { return }
  middle = cheapest_from(sides, (low[0] + high[0]) / 2, low, high)
  if middle.cost < best.cost { best = middle }
  improve(edit best, sides, low, middle.apexes, halvings - 1)
  improve(edit best, sides, middle.apexes, high, halvings - 1)
}

// The cheapest path from this start that stays between the paths low and high.
fn cheapest_from(sides: Sides, start: Size, low: [Int], high: [Int]) -> Path {
  proved require sides.has_room(start, low, high)
  claim is_one_lap(result.apexes, sides.long.size, sides.lap) and result.apexes[0] == start
  claim stays_behind(low, result.apexes) and stays_behind(result.apexes, high)

  rows = List.filled_by(sides.long.size, i => Row {
    first: max(low[i] - start, 0),
    last: min(high[i + 1] - start, sides.lap),
  })

  // Choosing here, and not for each triangle, saves about a tenth of the time.
  if sides.is_tiny {
    cheapest_within(rows, sides, start, tiny_triangle_costs)
  } else {
    cheapest_within(rows, sides, start, triangle_costs)
  }
}

fn cheapest_within(
  rows: [Row],
  sides: Sides,
  start: Size,
  costs_of: fn(Side, Side) -> (F64, F64),
) -> Path {
  proved require sides.can_search(rows, start)
  claim keeps_within(result.apexes, rows, start, sides.lap)

  match sides.kind {
    :band => band_path(rows, sides, start, costs_of)
    :fork(roles) => fork_path(rows, sides, roles, start, costs_of)
  }
}

// The apexes, counted from the start, that a path may pass between one long side and the next.
data Row { first: Size, last: Size } where first <= last

fn Row.size(self) -> Int { @last - @first + 1 }

// The index of the long side whose triangle ends a row. The start is already the apex of side 0, so
// row 0 leads on to side 1, and the last row comes back round to side 0.
fn Sides.long_after(self, row_index: Size) -> Size { (row_index + 1) % @long.size }

spec fn Row.allows(self, from: Int, to: Int) -> Bool { @first <= from and to <= @last }

spec fn Sides.can_search(self, rows: [Row], start: Int) -> Bool {
  rows.size == @long.size
    and rows[0].first == 0
    and start <= @lap
    and every row in rows { row.last <= @lap }
}

// Whether a path goes one lap from this start, and only where the rows allow.
spec fn keeps_within(apexes: [Int], rows: [Row], start: Int, lap: Int) -> Bool {
  is_one_lap(apexes, rows.size, lap)
    and apexes[0] == start
    and every i, row in rows { row.allows(apexes[i] - start, apexes[i + 1] - start) }
}

spec fn cells_in(rows: [Row]) -> Int { rows.sum(row => row.last - row.first + 1) }

// No list can be as long as the cap, so a count that reaches it runs out of memory.
fn cell_count(rows: [Row]) -> Size {
  claim result == min(cells_in(rows), Size.largest())

  var count: Size = 0
  for row in rows { count = min(count + row.size(), Size.largest()) }
  count
}

// Each cell of the search has a mark, from which its path is traced back. `mark_row` is given each
// row's index in turn, the row, and its marks to fill in.
inline fn mark_cells(rows: [Row], mark_row: fn(Size, Row, edit [u8])) -> List<u8> {
  var marks = List.filled(cell_count(rows), u8(0)), done = 0
  for i, row in rows {
    invariant done == cells_in(rows[..i])

    mark_row(i, row, edit marks[done..done + row.size()])
    done += row.size()
  }

  marks
}

// `entry_to` is given a row's index, the row, the apex at which the path leaves it, and its marks.
fn trace_back(
  rows: [Row],
  marks: [u8],
  start: Size,
  lap: Size,
  entry_to: fn(Size, Row, Size, [u8]) -> Size?,
) -> List<Int> {
  proved require rows.size > 0, rows[0].first == 0, marks.size == cells_in(rows), start <= lap
  claim keeps_within(result, rows, start, lap)

  var apexes = List.filled(rows.size + 1, Int(start)), apex = lap, end = marks.size
  for i, row in reverse rows {
    invariant if i == rows.size {
      apex == lap
    } else {
      start + apex <= apexes[i + 1] and apexes[rows.size] == start + lap
    }

    invariant end == cells_in(rows[..i])
    invariant 0 <= apex <= lap
    invariant every k in i + 1..apexes.size {
      every j in i + 1..=k { start + apex <= apexes[j] <= apexes[k] }
    }

    invariant every k in i..rows.size {
      rows[k].allows(if k == i { apex } else { apexes[k] - start }, apexes[k + 1] - start)
    }

    apexes[i + 1] = start + apex
    apex = entry_to(i, row, apex, marks[end - row.size()..end]) else {
      panic("the cheapest path has a finite area, so its marks lead back to the start")
    }

    end -= row.size()
  }

  apexes
}

spec fn spans(face: Triangle, a: [Corner], b: [Corner]) -> Bool {
  touches(face, a)
    and touches(face, b)
    and every vertex in face { is_among(vertex, a) or is_among(vertex, b) }
}

// Whether the triangles use each corner from one position up to another, within two laps.
spec fn passes(triangles: [Triangle], corners: [Corner], from: Int, to: Int) -> Bool {
  every k, corner in corners {
    if from <= k < to or from <= k + corners.size < to {
      triangle.is_used(corner.vertex, triangles)
    }
  }
}

fn triangles_along(apexes: [Int], long: [Corner], short: [Corner]) -> List<Triangle> {
  proved require short.size > 0, is_one_lap(apexes, long.size, short.size)
  claim result.size == long.size + short.size
  claim connects(result, long, short)

  var triangles = List<Triangle>()
  for i in 0..long.size {
    invariant triangles.size == i + apexes[i] - apexes[0]
    invariant every face in triangles { spans(face, long, short) }
    invariant every k in 0..i { triangle.is_used(long[k].vertex, triangles) }

    next = corner_at(long, i + 1).vertex
    triangles.push([corner_at(long, i).vertex, next, corner_at(short, apexes[i]).vertex])
    for j in apexes[i]..apexes[i + 1] {
      invariant passes(triangles, short, apexes[0], j)

      triangles.push([corner_at(short, j + 1).vertex, corner_at(short, j).vertex, next])
    }
  }

  triangles
}

// The edges that each triangle of a path shares with the next.
fn rungs_along(apexes: [Int], long: [Corner], short: [Corner]) -> List<Rung> {
  proved require short.size > 0, is_one_lap(apexes, long.size, short.size)

  var rungs = List<Rung>()
  for i in 0..long.size {
    lower = corner_at(long, i + 1).at
    for j in apexes[i]..=apexes[i + 1] { rungs.push(Rung { lower, upper: corner_at(short, j).at }) }
  }

  rungs
}
