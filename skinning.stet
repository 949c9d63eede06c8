// Builds a surface through a stack of cross-section outlines. Call `skin` with the levels, and read
// the triangles from the Mesh that it returns.

pub module

// This covers geometry/ too, so a release has to prove every index and sum in the package.
must only panic explicitly

part bands, branches, caps, forks, joins, layers, lemmas, pairs, terms

import vectors { Vec2, Vec3 }
import ./geometry/cap
import ./geometry/nesting { Nesting }
import ./geometry/obstacles { Obstacles }
import ./geometry/outline { Outline }
import ./geometry/pairing { Link, Pairing, Section, hole_links, solid_links }
import ./geometry/ring { Ring }
import ./geometry/seams
import ./geometry/triangle
import ./geometry/wall { band_wall, fork_wall }

// Areas are squared along the way, so they would overflow or vanish not far beyond these.
pub const max_coordinate = 1e60
pub const min_loop_area = 1e-120

// A loop is its corners in order, from any start and either way round. It closes by itself, and a
// point that's repeated in a row is one corner.
pub type Loop = List<Vec2<F64>>

// The outlines at one height. A loop inside another is a hole, and one inside a hole is solid
// again.
pub data Level { height: F64, loops: List<Loop> }

// Names the loop levels[level].loops[index].
pub data LoopId { level: Size, index: Size }

LoopId is Shown {
  fn text(self) -> LogLine { "loop {@index} of level {@level}" }
}

// Two loops that are to be joined, in either order.
pub type Pair = (LoopId, LoopId)

// Three indexes into the mesh's vertices, counterclockwise as seen from outside the solid.
pub type Triangle = triangle.Triangle

// The wall between two loops on neighboring levels. It's tangled if it crosses or touches itself
// anywhere strictly between them, and then it may face in. Other bands play no part in that.
pub data Band {
  lower: LoopId,
  upper: LoopId,
  triangles: List<Triangle>,
  area: F64,
  is_tangled: Bool,
}

// One of the two sides of a level.
pub type Side = below | above

// A flat lid on a loop that joins nothing on this side. `openings` are the loops directly inside
// the rim that end there too, and which the lid goes round.
pub data Cap { rim: LoopId, openings: List<LoopId>, side: Side, triangles: List<Triangle> }

// A loop that overlaps several on the level to this side of it. The limbs are in the order that
// they were given. If it's stitched it has a fork, and otherwise it's joined to one limb at most.
pub data Branch { trunk: LoopId, limbs: List<LoopId>, side: Side, is_stitched: Bool = false }

// An edge from a corner of one limb to a corner of another, as two indexes into the mesh's
// vertices. The end with the lesser x, or else the lesser y, comes first.
pub type Seam = [Size; 2]

// The wall between a branch's trunk and all its limbs, which the seams tie together. They're listed
// from the shortest up. It's tangled just as a band is, and other parts play no part in that.
pub data Fork {
  trunk: LoopId,
  limbs: List<LoopId>,
  side: Side,
  seams: List<Seam>,
  triangles: List<Triangle>,
  area: F64,
  is_tangled: Bool,
}

// `vertices` has every given point in the order that it was given, with its level's height as z.
// The other lists run from the bottom of the stack to the top.
pub data Mesh {
  vertices: List<Vec3<F64>>,
  bands: List<Band>,
  caps: List<Cap>,
  branches: List<Branch>,
  forks: List<Fork> = [],
}

// The whole surface: the bands' triangles, then the forks', and then the caps'.
pub fn Mesh.triangles(self) -> List<Triangle> {
  claim if @has_parts_in_range() { are_below(result, @vertices.size) }

  @bands.flat_map(band => band.triangles)
    + @forks.flat_map(fork => fork.triangles)
    + @caps.flat_map(cap => cap.triangles)
}

// A level is named by its position in the list that was given, and a pair's loops are in the order
// that they were given.
pub type Problem =
  | bad_height(Size)
  | same_height(Size, Size)
  | bad_coordinate(LoopId)
  | too_few_corners(LoopId)
  | too_small(LoopId)
  | meets_itself(LoopId)
  | loops_meet(LoopId, LoopId)
  | cannot_join(LoopId, LoopId, Reason)

Problem is Shown {
  fn text(self) -> LogLine {
    allowed: LogLine = "a number from {-max_coordinate} to {max_coordinate}"
    match self {
      :bad_height(level) => "the height of level {level} isn't {allowed}"
      :same_height(first, second) => "levels {first} and {second} are at the same height"
      :bad_coordinate(id) => "{id} has a coordinate that isn't {allowed}"
      :too_few_corners(id) => "{id} has fewer than three corners"
      :too_small(id) => "{id} has an area of less than {min_loop_area}"
      :meets_itself(id) => "{id} crosses or touches itself"
      :loops_meet(first, second) => "{first} crosses or touches {second}"
      :cannot_join(first, second, reason) => "{first} can't be joined to {second}, since {reason}"
    }
  }
}

// Why a pair can't be joined.
pub type Reason =
  | no_such_loop(LoopId)
  | not_neighbors
  | hole_and_solid
  | already_paired(LoopId)
  | solids_not_joined

Reason is Shown {
  fn text(self) -> LogLine {
    match self {
      :no_such_loop(id) => "{id} doesn't exist"
      :not_neighbors => "their levels aren't neighbors by height"
      :hole_and_solid => "one is a hole and the other isn't"
      :already_paired(id) => "an earlier pair gives {id} another partner on that side"
      :solids_not_joined => "they're holes, and the loops round them aren't joined"
    }
  }
}

// Builds the surface. The levels may come in any order. With `stitch_branches`, each branch that
// can be stitched gets a fork, in place of the band and caps between its trunk and limbs. Each of
// the `pairs` gets a band, and the loops that are still free are then joined by overlap.
pub fn skin(levels: [Level], stitch_branches: Bool = false, pairs: [Pair] = []) -> Mesh
    fails Problem {
  claim if succeeds { identical(result.vertices, given_points(levels)) }
  claim if succeeds {
    every band in result.bands { has_a_triangle_per_corner(band, levels) }
  }

  claim if succeeds {
    every band in result.bands { rises_one_level(band, levels) }
  }

  claim if succeeds {
    every band in result.bands {
      uses_just_its_corners(band, levels) and spans_its_loops(band, levels)
    }
  }

  claim if succeeds {
    every cap in result.caps { stays_on_its_loops(cap, levels) }
  }

  claim if succeeds {
    every fork in result.forks {
      fork.has_the_right_size(levels)
        and fork.uses_just_its_corners(levels)
        and fork.spans_one_gap(levels)
    }
  }

  claim if succeeds {
    every pair in pairs {
      has_a_band(pair.0, pair.1, result.bands) or has_a_band(pair.1, pair.0, result.bands)
    }
  }

  claim if succeeds and not stitch_branches { result.forks.is_empty() }
  claim if succeeds { are_below(result.triangles(), result.vertices.size) }

  claim if succeeds {
    every id: LoopId {
      every side: Side { result.parts_on(id, side) == Int(is_given(id, levels)) }
    }
  }

  // This follows from the claim above, but an importer's proof wouldn't find that by itself.
  claim if succeeds { joins_no_loop_twice(result.bands) }

  claim if fails problem { problem.is_true_of(levels) }
  claim if fails :cannot_join(a, b, _) { pairs.has((a, b)) }
  claim terminates

  var mesh = Mesh { vertices: vertices_of(levels), bands: [], caps: [], branches: [] }
  layers = stack(levels)
  checked_pairs = CheckedPairs.of(pairs, levels, layers)
  if layers.is_empty() { return mesh }

  (bottom, top) = (layers[0], layers[layers.size - 1])
  mesh.caps.append(caps_of(bottom, :below, bottom.all_ending()))
  var lower_edges = Obstacles.new()
  for i in 1..layers.size {
    // What is claimed of the whole mesh holds of the parts that have been made so far.
    invariant identical(mesh.vertices, given_points(levels))
    invariant every band in mesh.bands { has_a_triangle_per_corner(band, levels) }
    invariant every band in mesh.bands { rises_one_level(band, levels) }
    invariant every band in mesh.bands { uses_just_its_corners(band, levels) }
    invariant every band in mesh.bands { spans_its_loops(band, levels) }
    invariant every cap in mesh.caps { stays_on_its_loops(cap, levels) }
    invariant every fork in mesh.forks { fork.uses_just_its_corners(levels) }
    invariant stitch_branches or mesh.forks.is_empty()
    invariant every id: LoopId {
      mesh.parts_on(id, :below) == layers[..i].count(layer => layer.holds(id))
        and mesh.parts_on(id, :above) == layers[..i - 1].count(layer => layer.holds(id))
    }

    invariant have_bands(checked_pairs.pairings, i - 1, layers, mesh.bands)

    (lower, upper) = (layers[i - 1], layers[i])
    var upper_edges = Obstacles.new()
    joins = joins_between(
      lower,
      upper,
      checked_pairs.pairing_above(i - 1, layers),
      stitch_branches,
      edit lower_edges,
      edit upper_edges,
    )
    proof forks_fit_their_loops(joins.forks, lower, upper, levels)
    proof forks_are_on_the_inner_sides(joins, lower, upper)

    // The prover can do without this step, but only by a long search.
    proof forks_span_one_gap(joins.forks, i, layers, levels)

    mesh.bands.append(bands_between(lower, upper, joins.pairing))
    mesh.caps.append(caps_of(lower, :above, joins.endings(lower, joins.pairing.above)))
    mesh.caps.append(caps_of(upper, :below, joins.endings(upper, joins.pairing.below)))
    mesh.branches.append(joins.branches(lower, upper))
    mesh.forks.append(take joins.forks)
    lower_edges = upper_edges
  }

  mesh.caps.append(caps_of(top, :above, top.all_ending()))
  checked_pairs.finish_checking(mesh)
  proof each_pair_has_a_band(pairs, checked_pairs.pairings, layers, mesh.bands)
  proof indexes_are_in_range(mesh, levels)
  proof no_loop_is_joined_twice(mesh.bands)
  mesh
}
