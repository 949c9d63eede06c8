// Builds a surface through a stack of cross-section outlines. Call `skin` with the levels, and read
// the triangles from the Mesh that it returns.

pub module

// This covers geometry/ too, so a release has to prove every index and sum in the package.
must only panic explicitly

part forks, lemmas, pairs, terms

import vectors { Vec2, Vec3 }
import ./geometry/band
import ./geometry/cap
import ./geometry/nesting { Nesting }
import ./geometry/obstacles { Obstacles }
import ./geometry/outline { Outline }
import ./geometry/pairing { Link, Pairing, Section, hole_links, solid_links }
import ./geometry/ring { Ring }
import ./geometry/seams
import ./geometry/triangle

// Areas are squared along the way, so they would overflow or vanish not far beyond these.
pub const max_coordinate = 1e60
pub const min_loop_area = 1e-120

// A loop is its corners in order, from any start and either way round. It closes by itself, and a
// point that's repeated in a row is one corner.
pub type Loop = List<Vec2<F64>>

// The outlines at one height. A loop inside another is a hole, and one inside a hole is solid
// again.
pub data Level { height: F64, loops: List<Loop> }

// Names the loop levels[level].loops[index].
pub data LoopId { level: Size, index: Size }

LoopId is Shown {
  fn text(self) -> LogLine { "loop {@index} of level {@level}" }
}

// Two loops that are to be joined, in either order.
pub type Pair = (LoopId, LoopId)

// Three indexes into the mesh's vertices, counterclockwise as seen from outside the solid.
pub type Triangle = triangle.Triangle

// The wall between two loops on neighboring levels. It's tangled if it crosses or touches itself
// anywhere strictly between them, and then it may face in. Other bands play no part in that.
pub data Band {
  lower: LoopId,
  upper: LoopId,
  triangles: List<Triangle>,
  area: F64,
  is_tangled: Bool,
}

// One of the two sides of a level.
pub type Side = below | above

// A flat lid on a loop that joins nothing on this side. `openings` are the loops directly inside
// the rim that end there too, and which the lid goes round.
pub data Cap { rim: LoopId, openings: List<LoopId>, side: Side, triangles: List<Triangle> }

// A loop that overlaps several on the level to this side of it. The limbs are in the order that
// they were given. If it's stitched it has a fork, and otherwise it's joined to one limb at most.
pub data Branch { trunk: LoopId, limbs: List<LoopId>, side: Side, is_stitched: Bool = false }

// An edge from a corner of one limb to a corner of another, as two indexes into the mesh's
// vertices. The end with the lesser x, or else the lesser y, comes first.
pub type Seam = [Size; 2]

// The wall between a branch's trunk and all its limbs, which the seams tie together. They're listed
// from the shortest up. It's tangled just as a band is, and other parts play no part in that.
pub data Fork {
  trunk: LoopId,
  limbs: List<LoopId>,
  side: Side,
  seams: List<Seam>,
  triangles: List<Triangle>,
  area: F64,
  is_tangled: Bool,
}

// `vertices` has every given point in the order that it was given, with its level's height as z.
// The other lists run from the bottom of the stack to the top.
pub data Mesh {
  vertices: List<Vec3<F64>>,
  bands: List<Band>,
  caps: List<Cap>,
  branches: List<Branch>,
  forks: List<Fork> = [],
}

// The whole surface: the bands' triangles, then the forks', and then the caps'.
pub fn Mesh.triangles(self) -> List<Triangle> {
  claim if @has_parts_in_range() { are_below(result, @vertices.size) }

  @bands.flat_map(band => band.triangles)
    + @forks.flat_map(fork => fork.triangles)
    + @caps.flat_map(cap => cap.triangles)
}

// A level is named by its position in the list that was given, and a pair's loops are in the order
// that they were given.
pub type Problem =
  | bad_height(Size)
  | same_height(Size, Size)
  | bad_coordinate(LoopId)
  | too_few_corners(LoopId)
  | too_small(LoopId)
  | meets_itself(LoopId)
  | loops_meet(LoopId, LoopId)
  | cannot_join(LoopId, LoopId, Reason)

Problem is Shown {
  fn text(self) -> LogLine {
    allowed: LogLine = "a number from {-max_coordinate} to {max_coordinate}"
    match self {
      :bad_height(level) => "the height of level {level} isn't {allowed}"
      :same_height(first, second) => "levels {first} and {second} are at the same height"
      :bad_coordinate(id) => "{id} has a coordinate that isn't {allowed}"
      :too_few_corners(id) => "{id} has fewer than three corners"
      :too_small(id) => "{id} has an area of less than {min_loop_area}"
      :meets_itself(id) => "{id} crosses or touches itself"
      :loops_meet(first, second) => "{first} crosses or touches {second}"
      :cannot_join(first, second, reason) => "{first} can't be joined to {second}, since {reason}"
    }
  }
}

// Why a pair can't be joined.
pub type Reason =
  | no_such_loop(LoopId)
  | not_neighbors
  | hole_and_solid
  | already_paired(LoopId)
  | solids_not_joined

Reason is Shown {
  fn text(self) -> LogLine {
    match self {
      :no_such_loop(id) => "{id} doesn't exist"
      :not_neighbors => "their levels aren't neighbors by height"
      :hole_and_solid => "one is a hole and the other isn't"
      :already_paired(id) => "an earlier pair gives {id} another partner on that side"
      :solids_not_joined => "they're holes, and the loops round them aren't joined"
    }
  }
}

// Builds the surface. The levels may come in any order. With `stitch_branches`, each branch that
// can be stitched gets a fork, in place of the band and caps between its trunk and limbs. Each of
// the `pairs` gets a band, and the loops that are still free are then joined by overlap.
pub fn skin(levels: [Level], stitch_branches: Bool = false, pairs: [Pair] = []) -> Mesh
    fails Problem {
  claim if succeeds { identical(result.vertices, given_points(levels)) }
  claim if succeeds {
    every band in result.bands { has_a_triangle_per_corner(band, levels) }
  }

  claim if succeeds {
    every band in result.bands { rises_one_level(band, levels) }
  }

  claim if succeeds {
    every band in result.bands {
      uses_just_its_corners(band, levels) and spans_its_loops(band, levels)
    }
  }

  claim if succeeds {
    every cap in result.caps { stays_on_its_loops(cap, levels) }
  }

  claim if succeeds {
    every fork in result.forks {
      fork.has_the_right_size(levels)
        and fork.uses_just_its_corners(levels)
        and fork.spans_one_gap(levels)
    }
  }

  claim if succeeds {
    every pair in pairs {
      has_a_band(pair.0, pair.1, result.bands) or has_a_band(pair.1, pair.0, result.bands)
    }
  }

  claim if succeeds and not stitch_branches { result.forks.is_empty() }
  claim if succeeds { are_below(result.triangles(), result.vertices.size) }

  claim if succeeds { joins_no_loop_twice(result.bands) }
  claim if succeeds {
    every id: LoopId {
      every side: Side { result.parts_on(id, side) == Int(is_given(id, levels)) }
    }
  }

  claim if fails problem { problem.is_true_of(levels) }
  claim if fails :cannot_join(a, b, _) { pairs.has((a, b)) }
  claim terminates

  var mesh = Mesh { vertices: vertices_of(levels), bands: [], caps: [], branches: [] }
  layers = stack(levels)
  checked_pairs = CheckedPairs.of(pairs, levels, layers)
  if layers.is_empty() { return mesh }

  (bottom, top) = (layers[0], layers[layers.size - 1])
  mesh.caps.append(caps_of(bottom, :below, bottom.all_ending()))
  var lower_edges = Obstacles.new()
  for i in 1..layers.size {
    invariant identical(mesh.vertices, given_points(levels))
    invariant every band in mesh.bands { has_a_triangle_per_corner(band, levels) }
    invariant every band in mesh.bands { rises_one_level(band, levels) }
    invariant every band in mesh.bands { uses_just_its_corners(band, levels) }
    invariant every band in mesh.bands { spans_its_loops(band, levels) }
    invariant every cap in mesh.caps { stays_on_its_loops(cap, levels) }
    invariant every fork in mesh.forks { fork.uses_just_its_corners(levels) }
    invariant stitch_branches or mesh.forks.is_empty()
    invariant joins_no_loop_twice(mesh.bands)
    invariant every band in mesh.bands {
      every k in i - 1..layers.size { band.lower.level != layers[k].level }
    }

    invariant every band in mesh.bands {
      every k in i..layers.size { band.upper.level != layers[k].level }
    }

    invariant every id: LoopId {
      mesh.parts_on(id, :below) == layers[..i].count(layer => layer.holds(id))
        and mesh.parts_on(id, :above) == layers[..i - 1].count(layer => layer.holds(id))
    }

    invariant have_bands(checked_pairs.pairings, i - 1, layers, mesh.bands)

    (lower, upper) = (layers[i - 1], layers[i])
    var upper_edges = Obstacles.new()
    joins = joins_between(
      lower,
      upper,
      checked_pairs.pairing_above(i - 1, layers),
      stitch_branches,
      edit lower_edges,
      edit upper_edges,
    )
    proof forks_fit_their_loops(joins.forks, lower, upper, levels)
    proof forks_are_on_the_inner_sides(joins, lower, upper)

    // The prover can do without this step, but only by a long search.
    proof forks_span_one_gap(joins.forks, i, layers, levels)

    mesh.bands.append(bands_between(lower, upper, joins.pairing))
    mesh.caps.append(caps_of(lower, :above, joins.endings(lower, joins.pairing.above)))
    mesh.caps.append(caps_of(upper, :below, joins.endings(upper, joins.pairing.below)))
    mesh.branches.append(joins.branches(lower, upper))
    mesh.forks.append(take joins.forks)
    lower_edges = upper_edges
  }

  mesh.caps.append(caps_of(top, :above, top.all_ending()))
  checked_pairs.finish_checking(mesh)
  proof each_pair_has_a_band(pairs, checked_pairs.pairings, layers, mesh.bands)
  proof indexes_are_in_range(mesh, levels)
  mesh
}

fn vertices_of(levels: [Level]) -> List<Vec3<F64>> {
  claim identical(result, given_points(levels))
  claim result.size == points_on(levels)

  var vertices = List<Vec3<F64>>()
  for level in levels {
    for points in level.loops {
      for point in points { vertices.push(Vec3.of(point, level.height)) }
    }
  }

  vertices
}

// A level that has been checked. Its rings are in the same order as its loops.
data Layer { level: Size, height: F64, section: Section }

fn Layer.id(self, index: Size) -> LoopId { LoopId { level: @level, index } }

// Checks the levels, and puts them in order from the bottom up.
fn stack(levels: [Level]) -> List<Layer> fails Problem {
  proved require points_on(levels) <= Size.largest()
  claim if succeeds { are_stacked_from(result, levels) }
  claim if fails problem {
    problem.is_true_of(levels) and problem is not :cannot_join(_, _, _)
  }

  var layers = List<Layer>(), first_vertex = 0
  for position, level in levels {
    invariant layers.size == position and first_vertex == points_on(levels[..position])
    invariant every i, layer in layers { layer.level == i and layer.is_from(levels) }
    invariant every id: LoopId {
      layers.count(layer => layer.holds(id)) == Int(id.level < position and is_given(id, levels))
    }

    layers.push(layer_of(level, position, first_vertex))
    first_vertex += level.loops.sum(points => points.size)
  }

  layers.sort_with((a, b) => a.height < b.height)
  for i in 1..layers.size {
    (lower, upper) = (layers[i - 1], layers[i])
    if lower.height == upper.height { fail :same_height(lower.level, upper.level) }
  }

  layers
}

fn layer_of(level: Level, position: Size, first_vertex: Size) -> Layer fails Problem {
  proved require first_vertex + points_in(level.loops) <= Size.largest()
  claim if succeeds {
    result.level == position
      and result.height == level.height
      and has_the_corners_of(result.section.rings, level.loops, first_vertex)
  }

  if not is_in_range(level.height) { fail :bad_height(position) }
  var rings = List<Ring>(), vertex = first_vertex
  for index, points in level.loops {
    id = LoopId { level: position, index }
    if not points.all(at => is_in_range(at.x) and is_in_range(at.y)) { fail :bad_coordinate(id) }
    rings.push(Ring.of(points, vertex) else fail :too_few_corners(id))
    vertex += points.size
  }

  section = Section.of(rings) catch collision {
    first = LoopId { level: position, index: collision.first }
    second = LoopId { level: position, index: collision.second }
    fail if first == second { :meets_itself(first) } else { :loops_meet(first, second) }
  }

  // This comes last, since a loop that crosses itself can seem to have no area.
  if section.rings.find_where(ring => ring.area < min_loop_area) is some(index) {
    fail :too_small(LoopId { level: position, index })
  }

  Layer { level: position, height: level.height, section }
}

fn is_in_range(number: F64) -> Bool { number.abs() <= max_coordinate }

fn bands_between(lower: Layer, upper: Layer, pairing: Pairing) -> List<Band> {
  proved require pairing.is_between(lower.section, upper.section)
  claim joins_no_loop_twice(result)
  claim every index, partner in pairing.above {
    if partner is some(other) { has_a_band(lower.id(index), upper.id(other), result) }
  }

  claim every band in result { band.is_between(lower, upper) }
  claim every id: LoopId {
    band_count(result, id, :above)
        == Int(id.level == lower.level and goes_on(id.index, pairing.above))
      and band_count(result, id, :below)
        == Int(id.level == upper.level and goes_on(id.index, pairing.below))
  }

  var bands = List<Band>()
  for index, partner in pairing.above {
    invariant every band in bands {
      band.is_between(lower, upper)
        and band.lower.index < index
        and pairing.above[band.lower.index] == band.upper.index
    }

    if partner is some(upper_index) { bands.push(band_between(lower, index, upper, upper_index)) }
  }

  bands
}

fn band_between(lower: Layer, lower_index: Size, upper: Layer, upper_index: Size) -> Band {
  proved require lower.has(lower_index), upper.has(upper_index)
  claim result.lower.index == lower_index and result.upper.index == upper_index
  claim result.is_between(lower, upper)

  gap = upper.height - lower.height
  var wall = band.stitch(lower.section.rings[lower_index], upper.section.rings[upper_index], gap)
  if lower.section.nestings[lower_index].is_hole() { triangle.flip_all(edit wall.triangles) }
  Band {
    lower: lower.id(lower_index),
    upper: upper.id(upper_index),
    area: wall.area,
    is_tangled: wall.is_tangled,
    triangles: take wall.triangles,
  }
}

fn Layer.all_ending(self) -> List<Bool> { List.filled(@section.rings.size, true) }

// `endings` says which loops join nothing on this side, and so are capped.
fn caps_of(layer: Layer, side: Side, endings: [Bool]) -> List<Cap> {
  proved require endings.size == layer.section.rings.size
  claim every cap in result { cap.is_on(layer) }
  claim every id: LoopId {
    every on: Side {
      cap_count(result, id, on)
        == Int(on == side and id.level == layer.level and ends(id.index, endings))
    }
  }

  rims = rims_of(layer.section.nestings, endings).entry_list()
  var caps = List<Cap>()
  for i, rim in rims {
    invariant every id: LoopId {
      every on: Side {
        cap_count(caps, id, on)
          == if on == side and id.level == layer.level { rim_count(rims[..i], id.index) } else { 0 }
      }
    }

    caps.push(cap_of(layer, side, rim.key, rim.value))
  }

  caps
}

// Each loop that ends is the rim of a cap, unless it's directly inside such a rim. Then it's one of
// the openings that are listed under that rim.
fn rims_of(nestings: [Nesting], endings: [Bool]) -> Map<Size, List<Size>> {
  require nestings.size == endings.size
  claim every index: Size {
    rim_count(result.entry_list(), index) == Int(ends(index, endings))
  }

  var rims = Map<Size, List<Size>>()
  order = nesting.outermost_first(nestings)
  for i, index in order {
    invariant every other: Size {
      rim_count(rims.entry_list(), other) == Int(order[..i].has(other) and ends(other, endings))
    }

    if not endings[index] { continue }
    prove rim_count(rims.entry_list(), index) == 0
    prove not rims.has(index)
    if nestings[index].parent is some(parent) and edit rims.get(parent) is some(openings) {
      openings.push(index)
    } else {
      rims[index] = []
    }
  }

  rims
}

fn cap_of(layer: Layer, side: Side, rim: Size, openings: [Size]) -> Cap {
  proved require layer.has(rim), every opening in openings { layer.has(opening) }
  claim result.is_on(layer) and result.side == side
  claim every id: LoopId {
    result.closes(id) == (id.level == layer.level and (id.index == rim or openings.has(id.index)))
  }

  var triangles = cap.fill(layer.section.rings, [rim] + openings)

  // Where a hole ends there's solid beyond it, so its cap faces back into the hole.
  faces_up = (side == :above) != layer.section.nestings[rim].is_hole()
  if not faces_up { triangle.flip_all(edit triangles) }
  Cap { rim: layer.id(rim), openings: openings.map(index => layer.id(index)), side, triangles }
}

// `next` is the layer on that side of this one.
fn branches_of(layer: Layer, side: Side, next: Layer, links: [Link]) -> List<Branch> {
  proved require every link in links { layer.has(near_end(link, side)) }
  claim every index in 0..layer.section.rings.size {
    (any branch in result { branch.trunk == layer.id(index) and branch.side == side })
      == (link_count(links, index, side) >= 2)
  }

  claim have_different_trunks(result)
  claim every branch in result {
    layer.holds(branch.trunk)
      and branch.side == side
      and branch.limbs.size >= 2
      and every limb in branch.limbs {
        limb.level == next.level and has_link(links, side, branch.trunk.index, limb.index)
      }
  }

  var linked = List.filled(layer.section.rings.size, List<Size>())
  for i, link in links {
    invariant every index, others in linked { others.size == link_count(links[..i], index, side) }
    invariant every index, others in linked {
      every other in others { has_link(links, side, index, other) }
    }

    match side {
      :above => linked[link.lower].push(link.upper)
      :below => linked[link.upper].push(link.lower)
    }
  }

  var branches = List<Branch>()
  for index, others in linked {
    invariant have_different_trunks(branches)
      and every branch in branches { branch.trunk.index < index }

    if others.size < 2 { continue }
    limbs = others.sorted().map(other => next.id(other))
    branches.push(Branch { trunk: layer.id(index), limbs, side })
  }

  branches
}
