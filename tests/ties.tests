// Which pairs are joined when several are as likely, or nearly so.
import random
import vectors { vec2 }
import ../geometry/fractions { Fraction, fraction }
import ../geometry/shapes { polygon, restarted, square }
import ../skinning { Branch, Level, Loop, skin }
import ./helpers/meshes { joins }
import ./helpers/stacks { id, skin_two }

fn mirrored(points: Loop) -> Loop { points.map(at => vec2(-at.x, at.y)) }

const trunk: Loop = polygon([(-7, 4), (0, -6), (7, 4)])
const port_limb: Loop = polygon([(-3, 4), (-4, 0), (-5, 4)])
const starboard_limb: Loop = polygon([(3, 4), (4, 0), (5, 4)])

test "a symmetric fork goes on into the limb that was given first" {
  mesh = skin_two([trunk], each([port_limb, starboard_limb], [starboard_limb, port_limb]))
  expect joins(mesh) == [(0, 0)]
  expect mesh.bands[0].triangles.size == 6
  expect mesh.caps.filter(cap => cap.rim == id(1, 1)).map(cap => cap.side) == [:below, :above]
  expect mesh.branches == [Branch { trunk: id(0, 0), limbs: [id(1, 0), id(1, 1)], side: :above }]
}

test "of symmetric legs that merge, the first is joined" {
  mesh = skin_two([port_limb, starboard_limb], [trunk])
  expect joins(mesh) == [(0, 0)]
  expect mesh.branches == [Branch { trunk: id(1, 0), limbs: [id(0, 0), id(0, 1)], side: :below }]
}

test "a hole that forks symmetrically goes on into the first hole" {
  mesh = skin_two([square(10), trunk], [square(10), port_limb, starboard_limb])
  expect joins(mesh) == [(0, 0), (1, 1)]
  expect mesh.bands.map(band => band.triangles.size) == [8, 6]
  expect mesh.branches == [Branch { trunk: id(0, 1), limbs: [id(1, 1), id(1, 2)], side: :above }]
}

test "limbs tie when their corners aren't whole numbers" {
  small_trunk: Loop = [vec2(-0.7, 0.3), vec2(0.0, -0.6), vec2(0.7, 0.3)]
  limb: Loop = [vec2(0.1, 0.3), vec2(0.2, 0.0), vec2(0.6, 0.3)]
  limbs = each([limb, mirrored(limb)], [mirrored(limb), limb])
  expect joins(skin_two([small_trunk], limbs)) == [(0, 0)]
}

test "limbs tie when they only just overlap the trunk" {
  limb: Loop = [vec2(3.499, -1.0), vec2(8.0, -3.0), vec2(8.0, 1.0)]
  limbs = each([limb, mirrored(limb)], [mirrored(limb), limb])
  expect joins(skin_two([trunk], limbs)) == [(0, 0)]
}

test "a limb that's a little likelier wins, though it was given second" {
  wider: Loop = [vec2(2.99999, 4.0), vec2(4.0, 0.0), vec2(5.0, 4.0)]
  expect joins(skin_two([trunk], [port_limb, wider])) == [(0, 1)]
}

test "a tie doesn't depend on where loops start or which way they run" {
  limbs = [port_limb[1..] + port_limb[..1], starboard_limb.reversed()]
  expect joins(skin_two([trunk.reversed()], limbs)) == [(0, 0)]
}

test "the exact model agrees with the areas of a fork that were worked out by hand" {
  limb = each(port_limb, starboard_limb)
  expect fractions.likeness(trunk, limb).compare(fraction(4, 70)) == 0
}

// Whether one pair may be joined in preference to another, by README.md's rule.
fn may_beat(winner: Fraction, loser: Fraction, is_given_first: Bool) -> Bool {
  if winner.compare(loser) == 0 { return is_given_first }
  winner.times(fraction(1_000_000_000_000_001, 1_000_000_000_000_000)).compare(loser) > 0
}

// Whenever two loops overlap and aren't joined, one of them has a better partner. They overlap if
// they plainly share some area, or are just as likely as a pair that was joined.
fn check_joins(lower: [Loop], upper: [Loop], joined: [(Size, Size)]) {
  likeness = lower.map(a => upper.map(b => fractions.likeness(a, b)))
  expect joined.all(((i, j)) => likeness[i][j].top.sign() > 0)
  for i in 0..lower.size {
    for j in 0..upper.size {
      is_tied = joined.any(((k, l)) => likeness[k][l].compare(likeness[i][j]) == 0)
      if joined.has((i, j)) or not (is_tied or likeness[i][j].rounded() > 1e-9) { continue }
      rivals = joined.filter(((k, l)) => k == i or l == j)
      expect rivals.any(((k, l)) => may_beat(likeness[k][l], likeness[i][j], (k, l) < (i, j)))
    }
  }
}

// Each of these leaves areas exactly as they were.
type Symmetry = mirror | diagonal | half_turn | quarter_turn

fn Symmetry.image(self, points: Loop) -> Loop {
  points.map(at => match self {
    :mirror => vec2(-at.x, at.y)
    :diagonal => vec2(at.y, at.x)
    :half_turn => vec2(-at.x, -at.y)
    :quarter_turn => vec2(-at.y, at.x)
  })
}

// A loop and all of its images.
fn Symmetry.copies(self, points: Loop) -> List<Loop> {
  count = if self == :quarter_turn { 4 } else { 2 }
  var loops = List<Loop>()
  for i in 0..count {
    loops.push(if i == 0 { points } else { @image(loops[i - 1]) })
  }

  loops
}

// Whether the loops make a level that's accepted, and none is inside another.
fn are_apart(loops: List<Loop>) -> Bool {
  mesh = skin([Level { height: 0.0, loops }]) catch _ { return false }
  mesh.caps.size == 2 * loops.size
}

// Either one loop that has every symmetry, or the copies of a triangle.
fn symmetric_level(edit rng: random.Rng, symmetry: Symmetry, scale: F64) -> List<Loop> {
  if rng.chance(0.3) {
    (near, far) = (rng.between(2, 6), rng.between(3, 9))
    quarter = polygon([(far, 0), (near, near)])
    points = Symmetry.quarter_turn.copies(quarter).flat_map(part => part)
    return [points.map(at => at * scale)]
  }

  loop {
    points = polygon(List.filled_by(3, _ => (rng.between(-9, 9), rng.between(-9, 9))))
    if are_apart(symmetry.copies(points)) { return symmetry.copies(points.map(at => at * scale)) }
  }
}

// Moves one corner by anything from a rounding error to a millionth, to make near ties.
fn nudge(edit rng: random.Rng, edit loops: List<Loop>) {
  edit at = loops[rng.below(loops.size)][rng.below(3)]
  at = at * (1.0 + F64(1).ldexp(-rng.between(20, 52)))
}

test "in symmetric stacks, the likelier pair is joined, and the first of equals" (seed: u32) {
  var rng = random.new(seed)
  symmetry = each(Symmetry.all)
  scale = rng.choice([1.0, 0.1, 1e-50, 1e50]) else panic("there are four")
  var levels = List.filled_by(2, _ => symmetric_level(edit rng, symmetry, scale))
  if rng.chance(0.4) { nudge(edit rng, edit levels[rng.below(2)]) }
  for edit loops in levels { rng.shuffle(edit loops) }
  joined = joins(skin_two(levels[0], levels[1]))
  check_joins(levels[0], levels[1], joined)

  // The same loops pair off in the same way as holes, from any start and either way round.
  wall = square(20).map(at => at * scale)
  holes = levels.map(loops => loops.map(points => restarted(edit rng, points)) + [wall])
  expect joins(skin_two(holes[0], holes[1])) == joined + [(levels[0].size, levels[1].size)]
}

// The area that one limb shares is small enough to be taken for a rounding error, and the other's
// isn't, since that's judged by how wide the overlap is.
test "limbs tie when only one of them seems to overlap the trunk" {
  edge = 4.0 - F64(1).ldexp(-45)
  top: Loop = [vec2(-1.0, edge), vec2(1.0, edge), vec2(1.0, 6.0), vec2(-1.0, 6.0)]
  side = Symmetry.diagonal.image(top)
  mesh = skin_two([square(4)], each([top, side], [side, top]))
  expect joins(mesh) == [(0, 0)]
  expect mesh.branches == [Branch { trunk: id(0, 0), limbs: [id(1, 0), id(1, 1)], side: :above }]
}

test "a limb that shares only a rounding error isn't flagged if it doesn't tie" {
  edge = 4.0 - F64(1).ldexp(-45)
  top: Loop = [vec2(-1.0, edge), vec2(1.0, edge), vec2(1.0, 6.0), vec2(-1.0, 6.0)]
  far = each(0.5, 1.5)
  side: Loop = [vec2(edge, -1.0), vec2(edge, far), vec2(6.0, far), vec2(6.0, -1.0)]
  mesh = skin_two([square(4)], [top, side])
  expect joins(mesh) == [(0, 1)] and mesh.branches.is_empty()
}

test "a sliver under the cutoff is joined just if it ties, even with a pair that's far away" {
  edge = 4.0 - F64(1).ldexp(-45)
  top: Loop = [vec2(-1.0, edge), vec2(1.0, edge), vec2(1.0, 6.0), vec2(-1.0, 6.0)]
  expect joins(skin_two([square(4)], [top])).is_empty()

  far_square = square(4).map(at => at + vec2(0.0, 100.0))
  far_side = Symmetry.diagonal.image(top).map(at => at + vec2(0.0, 100.0))
  expect joins(skin_two([square(4), far_square], [top, far_side])) == [(0, 0), (1, 1)]
}

test "limbs that reach into a trunk by any amount tie, from any side" (seed: u32) {
  var rng = random.new(seed)
  edge = 4.0 - F64(1).ldexp(-rng.between(2, 51))
  (left, right) = (F64(rng.between(-3, 0)), F64(rng.between(1, 3)))
  tip = vec2(F64(rng.between(-3, 3)), F64(rng.between(5, 9)))
  limb: Loop = each(
    [vec2(left, edge), vec2(right, edge), tip],
    [vec2(0.5, edge), vec2(left, tip.y), vec2(right, tip.y)],
  )

  limbs = each(Symmetry.quarter_turn, :diagonal).copies(limb)
  var levels: List<List<Loop>> = [[square(4)], limbs]
  rng.shuffle(edit levels[1])
  rng.shuffle(edit levels)
  mesh = skin_two(levels[0], levels[1])
  check_joins(levels[0], levels[1], joins(mesh))
  expect mesh.branches.map(branch => branch.limbs.size) == mesh.bands.map(_ => limbs.size)
}
