// Compares the joins, flags and caps of nested loops with a plain model of the rules in README.md
// and NOTES.md. The model works in whole numbers, and shares no code with the package.
import random
import ../geometry/fractions { Fraction }
import ../geometry/grid { Cell }
import ../geometry/shapes { polygon, restarted }
import ../skinning { Branch, Fork, Level, LoopId, Mesh, Pair, Reason, Side, skin }
import ./helpers/meshes { check_closed, joins }
import ./helpers/stacks { refusal, stacked }
import ./models/stitching

type GridLoop = List<Cell>

// The loops of two levels. Level 0 is the lower. Any forks are the mesh's, and stitching.tests
// checks those. Each named pair has its lower loop first.
data Model { levels: List<List<GridLoop>>, forks: List<Fork> = [], pairs: List<Pair> = [] }

data RatedPair { lower: LoopId, upper: LoopId, likeness: Fraction }

fn RatedPair.has(self, id: LoopId) -> Bool { @lower == id or @upper == id }

fn RatedPair.other(self, id: LoopId) -> LoopId {
  if @lower == id { @upper } else { @lower }
}

fn Model.cells_of(self, id: LoopId) -> GridLoop { @levels[id.level][id.index] }

fn Model.ids(self, level: Size) -> List<LoopId> {
  List.filled_by(@levels[level].size, index => LoopId { level, index })
}

fn Model.around(self, id: LoopId) -> List<LoopId> {
  @ids(id.level).filter(other => @is_inside(id, other))
}

fn Model.depth(self, id: LoopId) -> Size { @around(id).size }
fn Model.is_hole(self, id: LoopId) -> Bool { @depth(id) % 2 == 1 }
fn Model.parent(self, id: LoopId) -> LoopId? { @around(id).max_by(other => @depth(other)) }

fn Model.is_inside(self, inner: LoopId, outer: LoopId) -> Bool {
  inner != outer and grid.encloses(@cells_of(outer), @cells_of(inner)[0])
}

fn Model.are_nested(self, a: LoopId, b: LoopId) -> Bool { @is_inside(a, b) or @is_inside(b, a) }

fn Model.are_solids(self, pair: RatedPair) -> Bool {
  not @is_hole(pair.lower) and not @is_hole(pair.upper)
}

// "Two pairs of solids clash if they share a loop, and one of their other two loops lies inside the
// other. They also clash if one pair's loop is inside the other pair's on one level, and round it
// on the other."
fn Model.clash(self, a: RatedPair, b: RatedPair) -> Bool {
  (a.lower == b.lower and @are_nested(a.upper, b.upper))
    or (a.upper == b.upper and @are_nested(a.lower, b.lower))
    or (@is_inside(a.lower, b.lower) and @is_inside(b.upper, a.upper))
    or (@is_inside(b.lower, a.lower) and @is_inside(a.upper, b.upper))
}

fn Model.is_in_fork(self, pair: RatedPair) -> Bool {
  @forks.any(fork => pair.has(fork.trunk) and fork.limbs.has(pair.other(fork.trunk)))
}

fn Model.rated(self, lower: LoopId, upper: LoopId) -> RatedPair {
  likeness = fractions.likeness(polygon(@cells_of(lower)), polygon(@cells_of(upper)))
  RatedPair { lower, upper, likeness }
}

fn Model.named_pairs(self) -> List<RatedPair> {
  @pairs.map(((lower, upper)) => @rated(lower, upper))
}

// The pairs that share any area: the likeliest first, and equals in the order given.
fn Model.overlapping(self) -> List<RatedPair> {
  var found = List<RatedPair>()
  for lower in @ids(0) {
    for upper in @ids(1) {
      pair = @rated(lower, upper)
      if pair.likeness.top.sign() > 0 { found.push(pair) }
    }
  }

  found.sort_with((a, b) => a.likeness.compare(b.likeness) > 0)
  found
}

// The pairs that may be joined, and that count toward a flag.
fn Model.matched(self) -> List<RatedPair> {
  overlapping = @overlapping()
  solids = overlapping.filter(pair => @are_solids(pair))

  // "A pair that I named always counts, ahead of the rest, though it makes a limb only if it
  // overlaps." Each of the others "counts unless it clashes with one that already counts".
  var counted = @named_pairs().filter(pair => @are_solids(pair)), matched_solids = List<RatedPair>()
  for pair in solids {
    if @pairs.has((pair.lower, pair.upper)) or not counted.any(other => @clash(pair, other)) {
      counted.push(pair)
      matched_solids.push(pair)
    }
  }

  // "A hole joins only a hole, and only if the loops round the two are joined."
  walls = @joined(matched_solids) + matched_solids.filter(pair => @is_in_fork(pair))
  matched_solids + overlapping.filter(pair => {
    @is_hole(pair.lower)
      and walls.any(wall => @parent(pair.lower) == wall.lower and @parent(pair.upper) == wall.upper)
  })
}

// "Each pair gets a band. The loops that are still free are then joined by today's rules."
fn Model.joined(self, matched: [RatedPair]) -> List<RatedPair> {
  var chosen = @named_pairs()
  for pair in matched {
    if not chosen.any(other => other.has(pair.lower) or other.has(pair.upper)) { chosen.push(pair) }
  }

  chosen
}

fn Model.flags(self, matched: [RatedPair]) -> List<Branch> {
  (@ids(0) + @ids(1)).filter_map(trunk => {
    limbs =
      @ids(1 - trunk.level).filter(id => matched.any(pair => pair.has(trunk) and pair.has(id)))
    side: Side = if trunk.level == 0 { :above } else { :below }
    is_stitched = @forks.any(fork => fork.trunk == trunk)
    if limbs.size > 1 { Branch { trunk, limbs, side, is_stitched } } else { none }
  })
}

// Of the loops that end on one side, each has a cap unless it's an opening in its parent's.
fn Model.is_rim(self, id: LoopId, ending: [LoopId]) -> Bool {
  ending.has(id) and not (@parent(id) is some(parent) and @is_rim(parent, ending))
}

fn Model.caps(self, joined: [RatedPair]) -> Set<(LoopId, List<LoopId>, Side)> {
  var caps = Set<(LoopId, List<LoopId>, Side)>()
  for side in Side.all {
    going_on = joined.map(pair => if side == :above { pair.lower } else { pair.upper })
    ending = (@ids(0) + @ids(1)).filter(id => not going_on.has(id))
    for rim in ending.filter(id => @is_rim(id, ending)) {
      caps.add((rim, ending.filter(id => @parent(id) == rim), side))
    }
  }

  caps
}

fn upward(pair: Pair) -> Pair {
  if pair.0.level < pair.1.level { pair } else { (pair.1, pair.0) }
}

// What must never happen to solids. This goes by what the mesh joins and flags, and not by the
// rule for which pairs count, so that it can't share a mistake in that.
fn Model.check_no_harm(self, mesh: Mesh) {
  for branch in mesh.branches {
    expect not branch.limbs.any(a => branch.limbs.any(b => @is_inside(a, b)))
  }

  ids = mesh.bands.map(band => (band.lower, band.upper))
    + mesh.branches.flat_map(branch => branch.limbs.map(limb => upward((branch.trunk, limb))))
  shown = ids.map(((lower, upper)) => @rated(lower, upper)).filter(pair => @are_solids(pair))
  for pair in shown {
    expect @pairs.has((pair.lower, pair.upper)) or not shown.any(other => @clash(pair, other))
  }

  // A pair can count and not be shown, if one of its loops is named with one that's apart from it.
  solids = @overlapping().filter(pair => @are_solids(pair))
  apart = shown.filter(pair => pair.likeness.top.sign() == 0)
  hidden = solids.filter(pair => apart.any(other => other.has(pair.lower) or other.has(pair.upper)))
  capped = mesh.caps.flat_map(cap => (cap.openings + [cap.rim]).map(id => (id, cap.side)))
  for pair in solids {
    if capped.has((pair.lower, :above)) and capped.has((pair.upper, :below)) {
      expect (shown + hidden).any(other => @clash(pair, other))
    }
  }
}

// Skins the two levels, with each loop from any start, and checks the mesh against the model.
fn checked_mesh(
  lower: List<GridLoop>,
  upper: List<GridLoop>,
  seed: u32 = 0,
  stitch: Bool = false,
  pairs: [Pair] = [],
) -> Mesh {
  var rng = random.new(seed)
  var model = Model { levels: [lower, upper], pairs: Set.of(pairs.map(upward)).keys() }
  levels = List.filled_by(2, level => Level {
    height: F64(level),
    loops: model.levels[level].map(cells => restarted(edit rng, polygon(cells))),
  })

  mesh = skin(levels, stitch, pairs)
  model.check_no_harm(mesh)
  if stitch {
    stitching.check_stitching(model.levels, mesh, pairs)
    model.forks = mesh.forks
  }

  matched = model.matched()
  forked = matched.filter(pair => model.is_in_fork(pair))
  banded = model.joined(matched)
    .filter(pair => not model.is_in_fork(pair))
    .sorted_by(pair => pair.lower.index)
  expect joins(mesh) == banded.map(pair => (pair.lower.index, pair.upper.index))
  expect mesh.branches == model.flags(matched)
  expect Set.of(mesh.caps.map(cap => (cap.rim, cap.openings, cap.side)))
    == model.caps(banded + forked)

  // A solid's cap faces away from its wall, and a hole's faces back into the hole.
  for cap in mesh.caps {
    faces_up = if model.is_hole(cap.rim) { cap.side == :below } else { cap.side == :above }
    for [a, b, c] in cap.triangles {
      rise = (mesh.vertices[b] - mesh.vertices[a]).cross(mesh.vertices[c] - mesh.vertices[a]).z
      expect if faces_up { rise > 0.0 } else { rise < 0.0 }
    }
  }

  mesh
}

fn block(left: Int, bottom: Int, right: Int, top: Int) -> GridLoop {
  [(left, bottom), (right, bottom), (right, top), (left, top)]
}

fn squares(radii: [Int]) -> List<GridLoop> { radii.map(r => block(-r, -r, r, r)) }

test "a pipe goes on into the inner of two pipes, and its hole goes with it" {
  mesh = checked_mesh(squares([4, 3]), squares([9, 8, 4, 3]))
  expect joins(mesh) == [(0, 2), (1, 3)] and mesh.branches.is_empty()
}

test "a solid that's most like the posts in a pipe branches into them, and not into the pipe" {
  posts = [block(-3, -3, -1, 3), block(0, -3, 3, 3)]
  mesh = checked_mesh(squares([3]), squares([9, 8]) + posts)
  expect joins(mesh) == [(0, 3)]
  expect mesh.branches.map(branch => branch.limbs.map(limb => limb.index)) == [[2, 3]]
}

test "a solid that's as like a pipe as the post in it joins the one that was given first" {
  mesh = checked_mesh(squares([4]), squares(each([8, 6, 2], [2, 6, 8])))
  expect joins(mesh) == [(0, 0)] and mesh.branches.is_empty()
}

test "a solid that overlaps a post and a block outside the post's pipe is flagged" {
  mesh = checked_mesh([block(-2, -2, 12, 2)], squares([9, 8, 2]) + [block(10, -2, 12, 2)])
  expect joins(mesh) == [(0, 2)]
  expect mesh.branches.map(branch => branch.limbs.map(limb => limb.index)) == [[2, 3]]
}

test "a solid whose likeliest post is taken goes on into a block outside the post's pipe" {
  (post, outside) = (block(-7, -2, 7, 2), block(10, -2, 11, 2))
  mesh = checked_mesh([block(-7, -2, 1, 2), block(2, -2, 11, 2)], squares([9, 8]) + [post, outside])
  expect joins(mesh) == [(0, 2), (1, 3)]
}

test "any two nests of squares go by the rules" {
  radii = [1, 8, 2, 6, 4]
  nests = [each(0..32), each(0..32)].map(chosen => {
    List.filled_by(5, i => i).filter(i => ((chosen >> i) & 1) == 1).map(i => radii[i])
  })

  _ = checked_mesh(squares(nests[0]), squares(nests[1]))
}

test "nests of squares go by the rules, whichever one or two pairs of solids are named" {
  (lower, upper) = (each(0, 2, 4), each(0, 2, 4))
  indexes: List<(Size, Size)> = [(lower, upper), ((lower + 2) % 6, (upper + each(2, 4)) % 6)]
  pairs = indexes.map(((i, j)) => (LoopId { level: 0, index: i }, LoopId { level: 1, index: j }))
  radii = each([10, 9, 7, 6, 4], [8, 7, 6, 5, 2], [5, 4, 3, 2, 1])
  _ = checked_mesh(squares([10, 9, 8, 7, 5]), squares(radii), pairs: pairs[..each(1, 2)])
}

// Blocks inside and beside each other, all strictly within this box. Some have a corner cut off.
fn nest_within(
  edit rng: random.Rng,
  left: Int,
  bottom: Int,
  right: Int,
  top: Int,
) -> List<GridLoop> {
  room = min(right - left, top - bottom) - 2
  if room < 1 or rng.chance(0.05) { return [] }
  if rng.chance(0.3) {
    // The axes are swapped, so that the next cut runs the other way.
    cut = rng.between(bottom + 1, top - 1)
    halves =
      nest_within(edit rng, bottom, left, cut, right) + nest_within(edit rng, cut, left, top, right)

    return halves.map(cells => cells.map(((x, y)) => (y, x)))
  }

  var wall = block(left + 1, bottom + 1, right - 1, top - 1)
  if room > 1 and rng.chance(0.3) {
    wall = [(left + 1, bottom + 2), (left + 2, bottom + 1)] + wall[1..]
  }

  [wall] + nest_within(edit rng, left + 1, bottom + 1, right - 1, top - 1)
}

// Leaving out a loop turns the solids inside it into holes, and the holes into solids.
fn some_of(edit rng: random.Rng, loops: [GridLoop]) -> List<GridLoop> {
  var kept = loops.filter(_ => rng.chance(0.75))
  rng.shuffle(edit kept)
  kept
}

fn shifted(edit rng: random.Rng, loops: [GridLoop]) -> List<GridLoop> {
  (across, up) = (rng.between(-2, 2), rng.between(-2, 2))
  loops.map(cells => cells.map(((x, y)) => (x + across, y + up)))
}

test "blocks that nest differently on each level go by the rules" (seed: u32) {
  var rng = random.new(seed)
  nests = List.filled_by(2, _ => nest_within(edit rng, 0, 0, 18, 18))
  lower = some_of(edit rng, nests[0])
  upper = some_of(edit rng, nests[each(0, 1)])
  _ = checked_mesh(lower, shifted(edit rng, upper), seed)
}

// Each pair then ties with its mirror image, and the two may clash though they share no loop.
test "nested blocks under their mirror image go by the rules" (seed: u32) {
  var rng = random.new(seed)
  lower = shifted(edit rng, some_of(edit rng, nest_within(edit rng, 0, 0, 18, 18)))
  var upper = lower.map(cells => cells.map(((x, y)) => (y, x)))
  rng.shuffle(edit upper)
  _ = checked_mesh(lower, upper, seed)
}

test "jagged loops that nest differently on each level go by the rules" (seed: u32) {
  var rng = random.new(seed)
  nest = grid.nest(edit rng, moves: 30)
  (lower, upper) = (some_of(edit rng, nest), some_of(edit rng, nest))
  _ = checked_mesh(lower, shifted(edit rng, upper), seed)
}

test "nested blocks go by the rules when their branches are stitched" (seed: u32) {
  var rng = random.new(seed)
  cut = rng.between(6, 12)
  whole = nest_within(edit rng, 0, 0, 18, 18)
  halves = nest_within(edit rng, 0, 0, cut, 18) + nest_within(edit rng, cut, 0, 18, 18)
  var levels = [whole, halves].map(loops => shifted(edit rng, some_of(edit rng, loops)))
  rng.shuffle(edit levels)
  _ = checked_mesh(levels[0], levels[1], seed, stitch: true)
}

// This doesn't use the rules for matching, so that it can't share a mistake in them.
test "a lone loop that overlaps two outermost loops is flagged, whatever is in them" (seed: u32) {
  var rng = random.new(seed)
  nests = nest_within(edit rng, 0, 0, 12, 12) + nest_within(edit rng, 11, 0, 23, 12)
  (left, bottom) = (rng.between(2, 10), rng.between(2, 5))
  lone = block(left, bottom, rng.between(12, 16), bottom + rng.between(1, 6))
  level = each(0, 1)
  model = Model { levels: if level == 0 { [[lone], nests] } else { [nests, [lone]] } }
  mesh = checked_mesh(model.levels[0], model.levels[1], seed)

  trunk = LoopId { level, index: 0 }
  outermost = model.overlapping().count(pair => model.depth(pair.other(trunk)) == 0)
  expect outermost < 2 or mesh.branches.any(branch => branch.trunk == trunk)
}

// What's wrong with a pair, leaving aside the loops round it. The model has the good pairs before
// it.
fn Model.reason_against(self, a: LoopId, b: LoopId) -> Reason? {
  if [a, b].first_where(id => not (@ids(0) + @ids(1)).has(id)) is some(id) {
    return :no_such_loop(id)
  }

  if a.level == b.level { return :not_neighbors }
  if @is_hole(a) != @is_hole(b) { return :hole_and_solid }

  (lower, upper) = upward((a, b))
  taken = @pairs.filter(pair => pair != (lower, upper)).flat_map(pair => [pair.0, pair.1])
  :already_paired(try [lower, upper].first_where(id => taken.has(id)))
}

// Most of these are two holes or two solids, one from each level. The rest are anything at all.
fn Model.draw_pairs(self, edit rng: random.Rng) -> List<Pair> {
  alike = @ids(0).flat_map(a => @ids(1).filter(b => @is_hole(a) == @is_hole(b)).map(b => (a, b)))
  List.filled_by(rng.between(1, 4), _ => {
    if rng.chance(0.9) and rng.choice(alike) is some(pair) { return pair }
    ids = List.filled_by(2, _ => LoopId { level: rng.below(3), index: rng.below(3) })
    (ids[0], ids[1])
  })
}

// The same pairs in another order. Some are turned round, and some are given twice.
fn reordered(edit rng: random.Rng, pairs: [Pair]) -> List<Pair> {
  var repeated = pairs.flat_map(pair => List.filled(rng.between(1, 2), pair))
  rng.shuffle(edit repeated)
  repeated.map(((a, b)) => if rng.chance(0.5) { (a, b) } else { (b, a) })
}

test "any pairs go by the rules in any order, or else the first bad one is refused" (seed: u32) {
  var rng = random.new(seed)
  cut = rng.between(6, 12)
  whole = nest_within(edit rng, 0, 0, 18, 18)
  halves = nest_within(edit rng, 0, 0, cut, 18) + nest_within(edit rng, cut, 0, 18, 18)
  var model = Model { levels: [whole, halves].map(loops => some_of(edit rng, loops)) }
  rng.shuffle(edit model.levels)
  levels = stacked(model.levels.map(level => level.map(cells => polygon(cells))))
  (drawn, stitch) = (model.draw_pairs(edit rng), rng.chance(0.5))
  pairs = reordered(edit rng, drawn)

  var reasons = List<Reason?>()
  for (a, b) in pairs {
    reason = model.reason_against(a, b)
    if reason is none { model.pairs.push(upward((a, b))) }
    reasons.push(reason)
  }

  // The solids are joined in the same way whichever holes are named.
  solids = model.pairs.filter(pair => not model.is_hole(pair.0))
  walls = checked_mesh(model.levels[0], model.levels[1], seed, stitch, solids)
  for i, (a, b) in pairs {
    is_stranded = reasons[i] is none
      and model.is_hole(a)
      and not are_joined(model.parent(a), model.parent(b), walls)
    reason: Reason = if is_stranded { :solids_not_joined } else { reasons[i] else continue }
    expect refusal(levels, pairs, stitch) == :cannot_join(a, b, reason)
    return
  }

  check_closed(checked_mesh(model.levels[0], model.levels[1], seed, stitch, pairs))
  expect skin(levels, stitch, pairs) == skin(levels, stitch, drawn)
}

fn are_joined(a: LoopId?, b: LoopId?, mesh: Mesh) -> Bool {
  walls: List<List<LoopId>> = mesh.bands.map(band => [band.lower, band.upper])
  (walls + mesh.forks.map(fork => fork.limbs + [fork.trunk])).any(ids => {
    ids.any(id => id == a) and ids.any(id => id == b)
  })
}
