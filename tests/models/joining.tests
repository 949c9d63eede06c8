// A plain model of the rules in README.md and NOTES.md for which loops are joined, flagged and
// capped, and which pairs are refused. It works in whole numbers, and shares no code with the
// package.
import random
import /geometry/fractions { Fraction }
import /geometry/grid { GridLoop }
import /geometry/shapes { polygon, restarted }
import /skinning { Branch, Fork, Level, LoopId, Mesh, Pair, Reason, Side, skin }
import ../helpers/meshes { joins }
import ./stitching

// The loops of two levels. Level 0 is the lower. Any forks are the mesh's, and stitching.tests
// checks those. Each named pair has its lower loop first.
pub data Model { levels: List<List<GridLoop>>, forks: List<Fork> = [], pairs: List<Pair> = [] }

pub data RatedPair { lower: LoopId, upper: LoopId, likeness: Fraction }

fn RatedPair.has(self, id: LoopId) -> Bool { @lower == id or @upper == id }

pub fn RatedPair.other(self, id: LoopId) -> LoopId {
  if @lower == id { @upper } else { @lower }
}

fn Model.cells_of(self, id: LoopId) -> GridLoop { @levels[id.level][id.index] }

pub fn Model.ids(self, level: Size) -> List<LoopId> {
  List.filled_by(@levels[level].size, index => LoopId { level, index })
}

fn Model.around(self, id: LoopId) -> List<LoopId> {
  @ids(id.level).filter(other => @is_inside(id, other))
}

pub fn Model.depth(self, id: LoopId) -> Size { @around(id).size }
pub fn Model.is_hole(self, id: LoopId) -> Bool { @depth(id) % 2 == 1 }
pub fn Model.parent(self, id: LoopId) -> LoopId? { @around(id).max_by(other => @depth(other)) }

fn Model.is_inside(self, inner: LoopId, outer: LoopId) -> Bool {
  inner != outer and grid.encloses(@cells_of(outer), @cells_of(inner)[0])
}

fn Model.are_nested(self, a: LoopId, b: LoopId) -> Bool { @is_inside(a, b) or @is_inside(b, a) }

fn Model.are_solids(self, pair: RatedPair) -> Bool {
  not @is_hole(pair.lower) and not @is_hole(pair.upper)
}

// "Two pairs of solids clash if they share a loop, and one of their other two loops lies inside the
// other. They also clash if one pair's loop is inside the other pair's on one level, and round it
// on the other."
fn Model.clash(self, a: RatedPair, b: RatedPair) -> Bool {
  (a.lower == b.lower and @are_nested(a.upper, b.upper))
    or (a.upper == b.upper and @are_nested(a.lower, b.lower))
    or (@is_inside(a.lower, b.lower) and @is_inside(b.upper, a.upper))
    or (@is_inside(b.lower, a.lower) and @is_inside(a.upper, b.upper))
}

fn Model.is_in_fork(self, pair: RatedPair) -> Bool {
  @forks.any(fork => pair.has(fork.trunk) and fork.limbs.has(pair.other(fork.trunk)))
}

fn Model.rated(self, lower: LoopId, upper: LoopId) -> RatedPair {
  likeness = fractions.likeness(polygon(@cells_of(lower)), polygon(@cells_of(upper)))
  RatedPair { lower, upper, likeness }
}

fn Model.named_pairs(self) -> List<RatedPair> {
  @pairs.map(((lower, upper)) => @rated(lower, upper))
}

// The pairs that share any area: the likeliest first, and equals in the order given.
pub fn Model.overlapping(self) -> List<RatedPair> {
  var found = List<RatedPair>()
  for lower in @ids(0) {
    for upper in @ids(1) {
      pair = @rated(lower, upper)
      if pair.likeness.top.sign() > 0 { found.push(pair) }
    }
  }

  found.sort_with((a, b) => a.likeness.compare(b.likeness) > 0)
  found
}

// The pairs that may be joined, and that count toward a flag.
fn Model.matched(self) -> List<RatedPair> {
  overlapping = @overlapping()
  solids = overlapping.filter(pair => @are_solids(pair))

  // A named pair always counts, ahead of the rest, but makes a limb only if it overlaps. Each of
  // the others counts unless it clashes with one that already counts.
  var counted = @named_pairs().filter(pair => @are_solids(pair)), matched_solids = List<RatedPair>()
  for pair in solids {
    if @pairs.has((pair.lower, pair.upper)) or not counted.any(other => @clash(pair, other)) {
      counted.push(pair)
      matched_solids.push(pair)
    }
  }

  // "A hole joins only a hole, and only if the loops round the two are joined."
  walls = @joined(matched_solids) + matched_solids.filter(pair => @is_in_fork(pair))
  matched_solids + overlapping.filter(pair => {
    @is_hole(pair.lower)
      and walls.any(wall => @parent(pair.lower) == wall.lower and @parent(pair.upper) == wall.upper)
  })
}

// Each named pair is joined, and then each matched one whose loops are both still free.
fn Model.joined(self, matched: [RatedPair]) -> List<RatedPair> {
  var chosen = @named_pairs()
  for pair in matched {
    if not chosen.any(other => other.has(pair.lower) or other.has(pair.upper)) { chosen.push(pair) }
  }

  chosen
}

fn Model.flags(self, matched: [RatedPair]) -> List<Branch> {
  (@ids(0) + @ids(1)).filter_map(trunk => {
    limbs =
      @ids(1 - trunk.level).filter(id => matched.any(pair => pair.has(trunk) and pair.has(id)))
    side: Side = if trunk.level == 0 { :above } else { :below }
    is_stitched = @forks.any(fork => fork.trunk == trunk)
    if limbs.size > 1 { Branch { trunk, limbs, side, is_stitched } } else { none }
  })
}

// Of the loops that end on one side, each has a cap unless it's an opening in its parent's.
fn Model.is_rim(self, id: LoopId, ending: [LoopId]) -> Bool {
  ending.has(id) and not (@parent(id) is some(parent) and @is_rim(parent, ending))
}

fn Model.caps(self, joined: [RatedPair]) -> Set<(LoopId, List<LoopId>, Side)> {
  var caps = Set<(LoopId, List<LoopId>, Side)>()
  for side in Side.all {
    going_on = joined.map(pair => if side == :above { pair.lower } else { pair.upper })
    ending = (@ids(0) + @ids(1)).filter(id => not going_on.has(id))
    for rim in ending.filter(id => @is_rim(id, ending)) {
      caps.add((rim, ending.filter(id => @parent(id) == rim), side))
    }
  }

  caps
}

pub fn upward(pair: Pair) -> Pair {
  if pair.0.level < pair.1.level { pair } else { (pair.1, pair.0) }
}

// What must never happen to solids. This goes by what the mesh joins and flags, and not by the
// rule for which pairs count, so that it can't share a mistake in that.
fn Model.check_no_harm(self, mesh: Mesh) {
  for branch in mesh.branches {
    expect not branch.limbs.any(a => branch.limbs.any(b => @is_inside(a, b)))
  }

  ids = mesh.bands.map(band => (band.lower, band.upper))
    + mesh.branches.flat_map(branch => branch.limbs.map(limb => upward((branch.trunk, limb))))
  shown = ids.map(((lower, upper)) => @rated(lower, upper)).filter(pair => @are_solids(pair))
  for pair in shown {
    expect @pairs.has((pair.lower, pair.upper)) or not shown.any(other => @clash(pair, other))
  }

  // A pair can count and not be shown, if one of its loops is named with one that's apart from it.
  solids = @overlapping().filter(pair => @are_solids(pair))
  apart = shown.filter(pair => pair.likeness.top.sign() == 0)
  hidden = solids.filter(pair => apart.any(other => other.has(pair.lower) or other.has(pair.upper)))
  capped = mesh.caps.flat_map(cap => (cap.openings + [cap.rim]).map(id => (id, cap.side)))
  for pair in solids {
    if capped.has((pair.lower, :above)) and capped.has((pair.upper, :below)) {
      expect (shown + hidden).any(other => @clash(pair, other))
    }
  }
}

// Skins the two levels, with each loop from any start, and checks the mesh against the model.
pub fn checked_mesh(
  lower: List<GridLoop>,
  upper: List<GridLoop>,
  seed: u32 = 0,
  stitch: Bool = false,
  pairs: [Pair] = [],
) -> Mesh {
  var rng = random.new(seed)
  var model = Model { levels: [lower, upper], pairs: Set.of(pairs.map(upward)).keys() }
  levels = List.filled_by(2, level => Level {
    height: F64(level),
    loops: model.levels[level].map(cells => restarted(edit rng, polygon(cells))),
  })

  mesh = skin(levels, stitch, pairs)
  model.check_no_harm(mesh)
  if stitch {
    stitching.check_stitching(model.levels, mesh, pairs)
    model.forks = mesh.forks
  }

  matched = model.matched()
  forked = matched.filter(pair => model.is_in_fork(pair))
  banded = model.joined(matched)
    .filter(pair => not model.is_in_fork(pair))
    .sorted_by(pair => pair.lower.index)
  expect joins(mesh) == banded.map(pair => (pair.lower.index, pair.upper.index))
  expect mesh.branches == model.flags(matched)
  expect Set.of(mesh.caps.map(cap => (cap.rim, cap.openings, cap.side)))
    == model.caps(banded + forked)

  // A solid's cap faces away from its wall, and a hole's faces back into the hole.
  for cap in mesh.caps {
    faces_up = if model.is_hole(cap.rim) { cap.side == :below } else { cap.side == :above }
    for [a, b, c] in cap.triangles {
      rise = (mesh.vertices[b] - mesh.vertices[a]).cross(mesh.vertices[c] - mesh.vertices[a]).z
      expect if faces_up { rise > 0.0 } else { rise < 0.0 }
    }
  }

  mesh
}

// What's wrong with a pair, leaving aside the loops round it. The model has the good pairs before
// it.
pub fn Model.reason_against(self, a: LoopId, b: LoopId) -> Reason? {
  if [a, b].first_where(id => not (@ids(0) + @ids(1)).has(id)) is some(id) {
    return :no_such_loop(id)
  }

  if a.level == b.level { return :not_neighbors }
  if @is_hole(a) != @is_hole(b) { return :hole_and_solid }

  (lower, upper) = upward((a, b))
  taken = @pairs.filter(pair => pair != (lower, upper)).flat_map(pair => [pair.0, pair.1])
  :already_paired(try [lower, upper].first_where(id => taken.has(id)))
}
