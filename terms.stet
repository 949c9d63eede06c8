// The terms that the claims of `skin` are written in. None of them is ever compiled.
part of skinning

pub spec fn given_points(levels: [Level]) -> [Vec3<F64>] {
  levels.flat_map(level => raised(level.loops, level.height))
}

spec fn raised(loops: [Loop], height: F64) -> [Vec3<F64>] {
  loops.flat_map(points => points.map(at => Vec3 { x: at.x, y: at.y, z: height }))
}

spec fn points_in(loops: [Loop]) -> Int { loops.sum(points => points.size) }
spec fn points_on(levels: [Level]) -> Int { levels.sum(level => points_in(level.loops)) }

// How many points were given before a loop's first, which is that point's index in the mesh.
pub spec fn first_vertex_of(id: LoopId, levels: [Level]) -> Int {
  if not is_given(id, levels) { return 0 }
  points_on(levels[..id.level]) + points_in(levels[id.level].loops[..id.index])
}

// Whether the vertex with this index is one of a loop's corners.
pub spec fn is_corner_of(vertex: Int, id: LoopId, levels: [Level]) -> Bool {
  is_given(id, levels)
    and ring.has_corner_at(levels[id.level].loops[id.index], vertex - first_vertex_of(id, levels))
}

pub spec fn uses_just_its_corners(band: Band, levels: [Level]) -> Bool {
  every vertex: Int {
    triangle.is_used(vertex, band.triangles)
      == (is_corner_of(vertex, band.lower, levels) or is_corner_of(vertex, band.upper, levels))
  }
}

pub spec fn spans_its_loops(band: Band, levels: [Level]) -> Bool {
  every face in band.triangles {
    touches(face, band.lower, levels) and touches(face, band.upper, levels)
  }
}

pub spec fn stays_on_its_loops(cap: Cap, levels: [Level]) -> Bool {
  every face in cap.triangles {
    every vertex in face {
      is_corner_of(vertex, cap.rim, levels)
        or any opening in cap.openings { is_corner_of(vertex, opening, levels) }
    }
  }
}

pub spec fn are_below(triangles: [Triangle], vertex_count: Int) -> Bool {
  every face in triangles {
    every vertex in face { vertex < vertex_count }
  }
}

pub spec fn Mesh.has_parts_in_range(self) -> Bool {
  (every band in @bands { are_below(band.triangles, @vertices.size) })
    and (every fork in @forks { are_below(fork.triangles, @vertices.size) })
    and every cap in @caps { are_below(cap.triangles, @vertices.size) }
}

spec fn touches(face: Triangle, id: LoopId, levels: [Level]) -> Bool {
  is_corner_of(face[0], id, levels)
    or is_corner_of(face[1], id, levels)
    or is_corner_of(face[2], id, levels)
}

pub spec fn has_a_triangle_per_corner(band: Band, levels: [Level]) -> Bool {
  is_given(band.lower, levels)
    and is_given(band.upper, levels)
    and band.triangles.size
      == ring.corner_count(levels[band.lower.level].loops[band.lower.index])
        + ring.corner_count(levels[band.upper.level].loops[band.upper.index])
}

pub spec fn Fork.uses_just_its_corners(self, levels: [Level]) -> Bool {
  every vertex: Int {
    triangle.is_used(vertex, @triangles)
      == (is_corner_of(vertex, @trunk, levels)
        or any limb in @limbs { is_corner_of(vertex, limb, levels) })
  }
}

// It has one seam fewer than limbs, a triangle for each corner, and two more for each seam.
pub spec fn Fork.has_the_right_size(self, levels: [Level]) -> Bool {
  corners = corner_count_of(@trunk, levels) + @limbs.sum(limb => corner_count_of(limb, levels))
  @seams.size == @limbs.size - 1 and @triangles.size == corners + 2 * @seams.size
}

spec fn corner_count_of(id: LoopId, levels: [Level]) -> Int {
  if is_given(id, levels) { ring.corner_count(levels[id.level].loops[id.index]) } else { 0 }
}

spec fn is_given(id: LoopId, levels: [Level]) -> Bool {
  id.level < levels.size and id.index < levels[id.level].loops.size
}

pub spec fn joins_no_loop_twice(bands: [Band]) -> Bool {
  every i in 0..bands.size {
    every j in 0..i {
      bands[i].lower != bands[j].lower and bands[i].upper != bands[j].upper
    }
  }
}

pub spec fn has_a_band(lower: LoopId, upper: LoopId, bands: [Band]) -> Bool {
  any band in bands { band.lower == lower and band.upper == upper }
}

// Whether a band goes from one level up to the next, with no other level between them.
pub spec fn rises_one_level(band: Band, levels: [Level]) -> Bool {
  is_just_below(band.lower, band.upper, levels)
}

// Whether a fork's limbs are all on the next level to its side of the trunk.
pub spec fn Fork.spans_one_gap(self, levels: [Level]) -> Bool {
  every limb in @limbs {
    if @side == :above {
      is_just_below(@trunk, limb, levels)
    } else {
      is_just_below(limb, @trunk, levels)
    }
  }
}

spec fn is_just_below(lower: LoopId, upper: LoopId, levels: [Level]) -> Bool {
  if not (is_given(lower, levels) and is_given(upper, levels)) { return false }
  (low, high) = (levels[lower.level].height, levels[upper.level].height)
  low < high and every level in levels { level.height <= low or high <= level.height }
}

pub spec fn Mesh.parts_on(self, id: LoopId, side: Side) -> Int {
  band_count(@bands, id, side) + cap_count(@caps, id, side) + fork_count(@forks, id, side)
}

spec fn band_count(bands: [Band], id: LoopId, side: Side) -> Int {
  bands.count(band => id == if side == :above { band.lower } else { band.upper })
}

spec fn cap_count(caps: [Cap], id: LoopId, side: Side) -> Int {
  caps.count(cap => cap.side == side and cap.closes(id))
}

spec fn Cap.closes(self, id: LoopId) -> Bool { @rim == id or @openings.has(id) }

spec fn fork_count(forks: [Fork], id: LoopId, side: Side) -> Int {
  forks.count(fork => if fork.side == side { fork.trunk == id } else { fork.limbs.has(id) })
}

// Where loops are too small or meet, they're only said to exist.
pub spec fn Problem.is_true_of(self, levels: [Level]) -> Bool {
  match self {
    :bad_height(i) => i < levels.size and not is_allowed(levels[i].height)
    :same_height(i, j) =>
      i != j and max(i, j) < levels.size and levels[i].height == levels[j].height
    :bad_coordinate(id) => is_given(id, levels)
      and any at in levels[id.level].loops[id.index] { not (is_allowed(at.x) and is_allowed(at.y)) }
    :too_few_corners(id) =>
      is_given(id, levels) and ring.corner_count(levels[id.level].loops[id.index]) < 3
    :too_small(id) | :meets_itself(id) => is_given(id, levels)
    :loops_meet(a, b) =>
      is_given(a, levels) and is_given(b, levels) and a.level == b.level and a != b
    :cannot_join(a, b, reason) => reason.is_true_of(a, b, levels)
  }
}

// The last reasons are only said to be given for loops on neighboring levels.
spec fn Reason.is_true_of(self, a: LoopId, b: LoopId, levels: [Level]) -> Bool {
  are_neighbors = is_just_below(a, b, levels) or is_just_below(b, a, levels)
  match self {
    :no_such_loop(id) => (id == a or id == b) and not is_given(id, levels)
    :not_neighbors => is_given(a, levels) and is_given(b, levels) and not are_neighbors
    :already_paired(_) | :hole_and_solid | :solids_not_joined => are_neighbors
  }
}

spec fn is_allowed(number: F64) -> Bool { -1e60 <= number <= 1e60 }
