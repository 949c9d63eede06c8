// Compares the joins, flags and caps of nested loops with the model of joining.
import random
import ../geometry/grid { GridLoop }
import ../geometry/shapes { polygon }
import ../skinning { LoopId, Mesh, Pair, Reason, skin }
import ./helpers/meshes { check_closed, joins }
import ./helpers/stacks { refusal, stacked }
import ./models/joining { Model, checked_mesh, upward }

fn block(left: Int, bottom: Int, right: Int, top: Int) -> GridLoop {
  [(left, bottom), (right, bottom), (right, top), (left, top)]
}

fn squares(radii: [Int]) -> List<GridLoop> { radii.map(r => block(-r, -r, r, r)) }

test "a pipe goes on into the inner of two pipes, and its hole goes with it" {
  mesh = checked_mesh(squares([4, 3]), squares([9, 8, 4, 3]))
  expect joins(mesh) == [(0, 2), (1, 3)] and mesh.branches.is_empty()
}

test "a solid that's most like the posts in a pipe branches into them, and not into the pipe" {
  posts = [block(-3, -3, -1, 3), block(0, -3, 3, 3)]
  mesh = checked_mesh(squares([3]), squares([9, 8]) + posts)
  expect joins(mesh) == [(0, 3)]
  expect mesh.branches.map(branch => branch.limbs.map(limb => limb.index)) == [[2, 3]]
}

test "a solid that's as like a pipe as the post in it joins the one that was given first" {
  mesh = checked_mesh(squares([4]), squares(each([8, 6, 2], [2, 6, 8])))
  expect joins(mesh) == [(0, 0)] and mesh.branches.is_empty()
}

test "a solid that overlaps a post and a block outside the post's pipe is flagged" {
  mesh = checked_mesh([block(-2, -2, 12, 2)], squares([9, 8, 2]) + [block(10, -2, 12, 2)])
  expect joins(mesh) == [(0, 2)]
  expect mesh.branches.map(branch => branch.limbs.map(limb => limb.index)) == [[2, 3]]
}

test "a solid whose likeliest post is taken goes on into a block outside the post's pipe" {
  (post, outside) = (block(-7, -2, 7, 2), block(10, -2, 11, 2))
  mesh = checked_mesh([block(-7, -2, 1, 2), block(2, -2, 11, 2)], squares([9, 8]) + [post, outside])
  expect joins(mesh) == [(0, 2), (1, 3)]
}

test "any two nests of squares go by the rules" {
  radii = [1, 8, 2, 6, 4]
  nests = [each(0..32), each(0..32)].map(chosen => {
    List.filled_by(5, i => i).filter(i => ((chosen >> i) & 1) == 1).map(i => radii[i])
  })

  _ = checked_mesh(squares(nests[0]), squares(nests[1]))
}

test "nests of squares go by the rules, whichever one or two pairs of solids are named" {
  (lower, upper) = (each(0, 2, 4), each(0, 2, 4))
  indexes: List<(Size, Size)> = [(lower, upper), ((lower + 2) % 6, (upper + each(2, 4)) % 6)]
  pairs = indexes.map(((i, j)) => (LoopId { level: 0, index: i }, LoopId { level: 1, index: j }))
  radii = each([10, 9, 7, 6, 4], [8, 7, 6, 5, 2], [5, 4, 3, 2, 1])
  _ = checked_mesh(squares([10, 9, 8, 7, 5]), squares(radii), pairs: pairs[..each(1, 2)])
}

// Blocks inside and beside each other, all strictly within this box. Some have a corner cut off.
fn nest_within(
  edit rng: random.Rng,
  left: Int,
  bottom: Int,
  right: Int,
  top: Int,
) -> List<GridLoop> {
  room = min(right - left, top - bottom) - 2
  if room < 1 or rng.chance(0.05) { return [] }
  if rng.chance(0.3) {
    // The axes are swapped, so that the next cut runs the other way.
    cut = rng.between(bottom + 1, top - 1)
    halves =
      nest_within(edit rng, bottom, left, cut, right) + nest_within(edit rng, cut, left, top, right)

    return halves.map(cells => cells.map(((x, y)) => (y, x)))
  }

  var wall = block(left + 1, bottom + 1, right - 1, top - 1)
  if room > 1 and rng.chance(0.3) {
    wall = [(left + 1, bottom + 2), (left + 2, bottom + 1)] + wall[1..]
  }

  [wall] + nest_within(edit rng, left + 1, bottom + 1, right - 1, top - 1)
}

// Leaving out a loop turns the solids inside it into holes, and the holes into solids.
fn some_of(edit rng: random.Rng, loops: [GridLoop]) -> List<GridLoop> {
  var kept = loops.filter(_ => rng.chance(0.75))
  rng.shuffle(edit kept)
  kept
}

fn shifted(edit rng: random.Rng, loops: [GridLoop]) -> List<GridLoop> {
  (across, up) = (rng.between(-2, 2), rng.between(-2, 2))
  loops.map(cells => cells.map(((x, y)) => (x + across, y + up)))
}

test "blocks that nest differently on each level go by the rules" (seed: u32) {
  var rng = random.new(seed)
  nests = List.filled_by(2, _ => nest_within(edit rng, 0, 0, 18, 18))
  lower = some_of(edit rng, nests[0])
  upper = some_of(edit rng, nests[each(0, 1)])
  _ = checked_mesh(lower, shifted(edit rng, upper), seed)
}

// Each pair then ties with its mirror image, and the two may clash though they share no loop.
test "nested blocks under their mirror image go by the rules" (seed: u32) {
  var rng = random.new(seed)
  lower = shifted(edit rng, some_of(edit rng, nest_within(edit rng, 0, 0, 18, 18)))
  var upper = lower.map(cells => cells.map(((x, y)) => (y, x)))
  rng.shuffle(edit upper)
  _ = checked_mesh(lower, upper, seed)
}

test "jagged loops that nest differently on each level go by the rules" (seed: u32) {
  var rng = random.new(seed)
  nest = grid.nest(edit rng, moves: 30)
  (lower, upper) = (some_of(edit rng, nest), some_of(edit rng, nest))
  _ = checked_mesh(lower, shifted(edit rng, upper), seed)
}

test "nested blocks go by the rules when their branches are stitched" (seed: u32) {
  var rng = random.new(seed)
  cut = rng.between(6, 12)
  whole = nest_within(edit rng, 0, 0, 18, 18)
  halves = nest_within(edit rng, 0, 0, cut, 18) + nest_within(edit rng, cut, 0, 18, 18)
  var levels = [whole, halves].map(loops => shifted(edit rng, some_of(edit rng, loops)))
  rng.shuffle(edit levels)
  _ = checked_mesh(levels[0], levels[1], seed, stitch: true)
}

// This doesn't use the rules for matching, so that it can't share a mistake in them.
test "a lone loop that overlaps two outermost loops is flagged, whatever is in them" (seed: u32) {
  var rng = random.new(seed)
  nests = nest_within(edit rng, 0, 0, 12, 12) + nest_within(edit rng, 11, 0, 23, 12)
  (left, bottom) = (rng.between(2, 10), rng.between(2, 5))
  lone = block(left, bottom, rng.between(12, 16), bottom + rng.between(1, 6))
  level = each(0, 1)
  model = Model { levels: if level == 0 { [[lone], nests] } else { [nests, [lone]] } }
  mesh = checked_mesh(model.levels[0], model.levels[1], seed)

  trunk = LoopId { level, index: 0 }
  outermost = model.overlapping().count(pair => model.depth(pair.other(trunk)) == 0)
  expect outermost < 2 or mesh.branches.any(branch => branch.trunk == trunk)
}

// Most of these are two holes or two solids, one from each level. The rest are anything at all.
fn draw_pairs(edit rng: random.Rng, model: Model) -> List<Pair> {
  alike = model.ids(0)
    .flat_map(a => model.ids(1).filter(b => model.is_hole(a) == model.is_hole(b)).map(b => (a, b)))
  List.filled_by(rng.between(1, 4), _ => {
    if rng.chance(0.9) and rng.choice(alike) is some(pair) { return pair }
    ids = List.filled_by(2, _ => LoopId { level: rng.below(3), index: rng.below(3) })
    (ids[0], ids[1])
  })
}

// The same pairs in another order. Some are turned round, and some are given twice.
fn reordered(edit rng: random.Rng, pairs: [Pair]) -> List<Pair> {
  var repeated = pairs.flat_map(pair => List.filled(rng.between(1, 2), pair))
  rng.shuffle(edit repeated)
  repeated.map(((a, b)) => if rng.chance(0.5) { (a, b) } else { (b, a) })
}

test "any pairs go by the rules in any order, or else the first bad one is refused" (seed: u32) {
  var rng = random.new(seed)
  cut = rng.between(6, 12)
  whole = nest_within(edit rng, 0, 0, 18, 18)
  halves = nest_within(edit rng, 0, 0, cut, 18) + nest_within(edit rng, cut, 0, 18, 18)
  var model = Model { levels: [whole, halves].map(loops => some_of(edit rng, loops)) }
  rng.shuffle(edit model.levels)
  levels = stacked(model.levels.map(level => level.map(cells => polygon(cells))))
  (drawn, stitch) = (draw_pairs(edit rng, model), rng.chance(0.5))
  pairs = reordered(edit rng, drawn)

  var reasons = List<Reason?>()
  for (a, b) in pairs {
    reason = model.reason_against(a, b)
    if reason is none { model.pairs.push(upward((a, b))) }
    reasons.push(reason)
  }

  // The solids are joined in the same way whichever holes are named.
  solids = model.pairs.filter(pair => not model.is_hole(pair.0))
  walls = checked_mesh(model.levels[0], model.levels[1], seed, stitch, solids)
  for i, (a, b) in pairs {
    is_stranded = reasons[i] is none
      and model.is_hole(a)
      and not are_joined(model.parent(a), model.parent(b), walls)
    reason: Reason = if is_stranded { :solids_not_joined } else { reasons[i] else continue }
    expect refusal(levels, pairs, stitch) == :cannot_join(a, b, reason)
    return
  }

  check_closed(checked_mesh(model.levels[0], model.levels[1], seed, stitch, pairs))
  expect skin(levels, stitch, pairs) == skin(levels, stitch, drawn)
}

fn are_joined(a: LoopId?, b: LoopId?, mesh: Mesh) -> Bool {
  walls: List<List<LoopId>> = mesh.bands.map(band => [band.lower, band.upper])
  (walls + mesh.forks.map(fork => fork.limbs + [fork.trunk])).any(ids => {
    ids.any(id => id == a) and ids.any(id => id == b)
  })
}
