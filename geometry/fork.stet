// Finds the wall of a fork, which joins a trunk to the outline of its tied limbs.
//
// The outline passes each end of a seam more than once, and the wall pinches if two of those passes
// reach the same corner of the trunk. There's always a whole lobe between them, so it stays open
// just if every lobe is "held": some side of the trunk has its apex there, away from the seams.
// Where two such paths cross, the lower parts make another, and so do the upper parts. So cheapest
// paths still never need to cross, and the search halves the starts as it does for a band.
part of wall

// The trunk is on the lower level, and the triangles face away from its inside. Returns none if
// every wall pinches.
pub fn fork_wall(trunk: Ring, limbs: Outline, gap: F64) -> Wall? {
  require limbs.corners.size > 0
  claim if result is some(wall) {
    wall.triangles.size == trunk.corners.size + limbs.corners.size
      and connects(wall.triangles, trunk.corners, limbs.corners)
  }

  if limbs.lobe_count() > trunk.corners.size { return none }
  lower = twice_round(List.filled(trunk.corners.size, none))
  upper = twice_round(limbs.roles.map(role => some(role)))
  least_wall(trunk.corners, limbs.corners, gap, :fork(Roles { lower, upper }))
}

// The role of each side of the two rims, which is none on the trunk. Either rim may be the short
// one, so both go round twice and one side further.
data Roles { lower: List<Role?>, upper: List<Role?> }

fn Roles.fit(self, lower_count: Size, upper_count: Size) -> Bool {
  @lower.size == 2 * lower_count + 1 and @upper.size == 2 * upper_count + 1
}

fn twice_round(roles: [Role?]) -> List<Role?> {
  require roles.size > 0

  roles + roles + roles[..1]
}

// The long rim is the lower one.
fn fork_path(
  rows: [Row],
  sides: Sides,
  roles: Roles,
  start: Size,
  costs_of: fn(Side, Side) -> (F64, F64),
) -> Path {
  proved require sides.can_search(rows, start), roles.fit(sides.long.size, sides.lap)
  claim keeps_within(result.apexes, rows, start, sides.lap)

  end = start + sides.lap + 1
  (short, short_roles) = (sides.short[start..end], roles.upper[start..end])
  var costs = List.filled(short.size, unreached)
  costs[0] = Costs { least: 0.0, held: 0.0 }
  marks = mark_cells(rows, (i, row, edit row_marks) => {
    index = sides.long_after(i)
    (side, role) = (sides.long[index], roles.lower[index])
    advance_fork(edit costs, edit row_marks, row, short, short_roles, side, role, costs_of)
  })

  var must_hold = false
  apexes = trace_back(rows, marks, start, sides.lap, (i, row, apex, row_marks) => {
    role = roles.lower[sides.long_after(i)]
    fork_apex_before(apex, row, row_marks, short_roles, role, edit must_hold)
  })

  Path { apexes, cost: costs[sides.lap].least }
}

// The costs of the cheapest path to some cell, and of the cheapest that holds the lobe which it's
// in. They're the same outside a lobe.
data Costs { least: F64, held: F64 }

const unreached = Costs { least: F64.infinity(), held: F64.infinity() }

// Adds a triangle whose base has this role, which is none for a side of the trunk.
fn Costs.after(self, role: Role?, cost: F64) -> Costs {
  (least, held) = (@least + cost, @held + cost)
  match role {
    none => Costs { least, held: least }
    some(:opens_lobe) => Costs { least, held: F64.infinity() }
    some(:closes_lobe) => Costs { least: held, held }
    some(:plain) => Costs { least, held }
  }
}

// A cell's mark says which of its two paths had this apex for the long side before.
const least_enters_here: u8 = 1
const held_enters_here: u8 = 2

// This is `advance_band` for a fork. A path that holds every lobe can't pinch into two cones.
simd fn advance_fork(
  edit costs: [Costs],
  edit marks: [u8],
  row: Row,
  short: [Side],
  short_roles: [Role?],
  side: Side,
  role: Role?,
  costs_of: fn(Side, Side) -> (F64, F64),
) {
  require marks.size == row.size(), row.last < short.size
  require costs.size == short.size, short_roles.size == short.size

  var here = unreached
  for i, edit mark in marks {
    apex = row.first + i
    (least_enters, held_enters) = (costs[apex].least <= here.least, costs[apex].held <= here.held)
    if least_enters { here.least = costs[apex].least }
    if held_enters { here.held = costs[apex].held }
    mark = u8(least_enters) * least_enters_here + u8(held_enters) * held_enters_here

    (cost, step) = costs_of(side, short[apex])
    costs[apex] = here.after(role, cost)
    here = here.after(short_roles[apex], step)
  }
}

// This is `band_apex_before` for a fork. `must_hold` says that the path is in a lobe, and that the
// part of it that's been traced doesn't hold that lobe.
fn fork_apex_before(
  apex: Size,
  row: Row,
  marks: [u8],
  short_roles: [Role?],
  long_role: Role?,
  edit must_hold: Bool,
) -> Size? {
  require marks.size == row.size(), row.last < short_roles.size
  claim if result is some(before) { row.first <= before <= apex <= row.last }

  if not row.first <= apex <= row.last { return none }
  for before in reverse row.first..apex + 1 {
    role = if before == apex { long_role } else { short_roles[before] }
    if role != :plain { must_hold = role == :closes_lobe }
    enters = if must_hold { held_enters_here } else { least_enters_here }
    if (marks[before - row.first] & enters) != 0 { return before }
  }

  none
}
