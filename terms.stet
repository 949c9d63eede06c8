// The terms that the claims in skinning.stet are written in. None of them is ever compiled.
part of skinning

pub spec fn given_points(levels: [Level]) -> [Vec3<F64>] {
  levels.flat_map(level => {
    level.loops.flat_map(points => points.map(at => Vec3 { x: at.x, y: at.y, z: level.height }))
  })
}

spec fn points_in(loops: [Loop]) -> Int { loops.sum(points => points.size) }
spec fn points_on(levels: [Level]) -> Int { levels.sum(level => points_in(level.loops)) }

pub spec fn has_a_triangle_per_corner(band: Band, levels: [Level]) -> Bool {
  is_given(band.lower, levels)
    and is_given(band.upper, levels)
    and band.triangles.size
      == ring.corner_count(levels[band.lower.level].loops[band.lower.index])
        + ring.corner_count(levels[band.upper.level].loops[band.upper.index])
}

spec fn is_given(id: LoopId, levels: [Level]) -> Bool {
  id.level < levels.size and id.index < levels[id.level].loops.size
}

pub spec fn joins_no_loop_twice(bands: [Band]) -> Bool {
  every i in 0..bands.size {
    every j in 0..i {
      bands[i].lower != bands[j].lower and bands[i].upper != bands[j].upper
    }
  }
}

spec fn has_the_corners_of(rings: [Ring], loops: [Loop]) -> Bool {
  rings.size == loops.size
    and every i, points in loops { rings[i].corners.size == ring.corner_count(points) }
}

spec fn Layer.has(self, index: Int) -> Bool { 0 <= index < @section.rings.size }

spec fn Layer.is_from(self, levels: [Level]) -> Bool {
  @level < levels.size
    and @height == levels[@level].height
    and has_the_corners_of(@section.rings, levels[@level].loops)
}

spec fn Band.is_between(self, lower: Layer, upper: Layer) -> Bool {
  @lower.level == lower.level
    and @upper.level == upper.level
    and @lower.index < lower.section.rings.size
    and @upper.index < upper.section.rings.size
    and @triangles.size
      == lower.section.rings[@lower.index].corners.size
        + upper.section.rings[@upper.index].corners.size
}

// Whether a band goes from one level up to the next, with no other level between them.
pub spec fn rises_one_level(band: Band, levels: [Level]) -> Bool {
  if not (is_given(band.lower, levels) and is_given(band.upper, levels)) { return false }
  (low, high) = (levels[band.lower.level].height, levels[band.upper.level].height)
  low < high and every level in levels { level.height <= low or high <= level.height }
}
