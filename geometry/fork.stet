// Finds the wall of a fork, which joins a trunk to the outline of its tied limbs.
//
// The outline passes each end of a seam more than once, and the wall pinches if two of those passes
// reach the same corner of the trunk. There's always a whole lobe between them, so it stays open
// just if every lobe is "held": some side of the trunk has its apex there, away from the seams.
// Where two such paths cross, the lower parts make another, and so do the upper parts. So cheapest
// paths still never need to cross, and the search halves the starts as it does for a band.
part of wall

// The trunk is on the lower level, and the triangles face away from its inside. Returns none if
// every wall pinches.
pub fn fork_wall(trunk: Ring, limbs: Outline, gap: F64) -> Wall? {
  require limbs.corners.size > 0
  claim if result is some(wall) {
    wall.triangles.size == trunk.corners.size + limbs.corners.size
      and connects(wall.triangles, trunk.corners, limbs.corners)
  }

  if limbs.lobe_count() > trunk.corners.size { return none }
  least_wall(
    Rim { corners: trunk.corners },
    Rim { corners: limbs.corners, roles: limbs.roles },
    gap,
  )
}

// The costs of the cheapest path to some cell, and of the cheapest that holds the lobe which it's
// in. They're the same outside a lobe.
data Costs { least: F64, held: F64 }

// Adds a triangle whose base has this role, which is none for a side of the trunk.
fn Costs.after(self, role: Role?, cost: F64) -> Costs {
  (least, held) = (@least + cost, @held + cost)
  match role {
    none => Costs { least, held: least }
    some(:opens_lobe) => Costs { least, held: F64.infinity() }
    some(:closes_lobe) => Costs { least: held, held }
    some(:plain) => Costs { least, held }
  }
}

// A cell's mark says which of its two paths had this apex for the long side before.
const least_enters_here: u8 = 1
const held_enters_here: u8 = 2

// This is `advance` for a fork. A path that holds every lobe can't pinch into two cones either.
simd fn advance_fork(
  edit least: [F64],
  edit held: [F64],
  edit marks: [u8],
  row: Row,
  short: [Side],
  side: Side,
  costs_of: fn(Side, Side) -> (F64, F64),
) {
  require marks.size == row.size(), row.last < short.size
  require least.size == short.size, held.size == short.size

  var here = Costs { least: F64.infinity(), held: F64.infinity() }
  for i, edit mark in marks {
    apex = row.first + i
    (least_enters, held_enters) = (least[apex] <= here.least, held[apex] <= here.held)
    if least_enters { here.least = least[apex] }
    if held_enters { here.held = held[apex] }
    mark = u8(least_enters) * least_enters_here + u8(held_enters) * held_enters_here

    (cost, step) = costs_of(side, short[apex])
    next = here.after(side.role, cost)
    least[apex] = next.least
    held[apex] = next.held
    here = here.after(short[apex].role, step)
  }
}

// This is `apex_before` for a fork. `must_hold` says that the path is in a lobe, and that the part
// of it that's been traced doesn't hold that lobe.
fn fork_apex_before(
  apex: Size,
  row: Row,
  marks: [u8],
  short: [Side],
  side: Side,
  edit must_hold: Bool,
) -> Size? {
  require marks.size == row.size(), row.last < short.size
  claim if result is some(before) { row.first <= before <= apex <= row.last }

  if not row.first <= apex <= row.last { return none }
  for before in reverse row.first..apex + 1 {
    role = if before == apex { side.role } else { short[before].role }
    if role != :plain { must_hold = role == :closes_lobe }
    enters = if must_hold { held_enters_here } else { least_enters_here }
    if (marks[before - row.first] & enters) != 0 { return before }
  }

  none
}
