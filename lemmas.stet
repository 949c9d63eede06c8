// The terms and lemmas that only the proofs in skinning.stet need. What `skin` promises can be read
// without them. None of this is ever compiled.
part of skinning

spec fn has_the_corners_of(rings: [Ring], loops: [Loop], first_vertex: Int) -> Bool {
  rings.size == loops.size and every i, points in loops {
    rings[i].is_from(points, first_vertex + points_in(loops[..i]))
  }
}

spec fn Layer.has(self, index: Int) -> Bool { 0 <= index < @section.rings.size }

spec fn Layer.holds(self, id: LoopId) -> Bool { id.level == @level and @has(id.index) }

spec fn Layer.is_from(self, levels: [Level]) -> Bool {
  @level < levels.size
    and @height == levels[@level].height
    and has_the_corners_of(@section.rings, levels[@level].loops, points_on(levels[..@level]))
}

spec fn Band.is_between(self, lower: Layer, upper: Layer) -> Bool {
  @lower.level == lower.level
    and @upper.level == upper.level
    and @lower.index < lower.section.rings.size
    and @upper.index < upper.section.rings.size
    and @triangles.size
      == lower.section.rings[@lower.index].corners.size
        + upper.section.rings[@upper.index].corners.size
    and band.connects(
      @triangles,
      lower.section.rings[@lower.index].corners,
      upper.section.rings[@upper.index].corners,
    )
}

spec fn Cap.is_on(self, layer: Layer) -> Bool {
  every face in @triangles {
    every vertex in face {
      layer.has_corner(vertex, @rim)
        or any opening in @openings { layer.has_corner(vertex, opening) }
    }
  }
}

spec fn Layer.has_corner(self, vertex: Int, id: LoopId) -> Bool {
  @holds(id) and @section.rings[id.index].has(vertex)
}

spec fn rim_count(rims: [MapEntry<Size, List<Size>>], index: Size) -> Int {
  rims.count(rim => rim.key == index or rim.value.has(index))
}

spec fn ends(index: Size, endings: [Bool]) -> Bool { index < endings.size and endings[index] }

spec fn goes_on(index: Size, partners: [Size?]) -> Bool {
  index < partners.size and partners[index] is not none
}

// Of a link's two loops, the one that has the link on this side.
spec fn near_end(link: Link, side: Side) -> Size {
  if side == :above { link.lower } else { link.upper }
}

spec fn link_count(links: [Link], index: Int, side: Side) -> Int {
  links.count(link => near_end(link, side) == index)
}

// The vertices from first_vertex_of on really are that loop's points.
pub proof fn points_are_in_place(id: LoopId, levels: [Level]) {
  require is_given(id, levels)
  claim every i, at in levels[id.level].loops[id.index] {
    first_vertex_of(id, levels) + i < given_points(levels).size
      and identical(given_points(levels)[first_vertex_of(id, levels) + i], Vec3 {
        x: at.x,
        y: at.y,
        z: levels[id.level].height,
      })
  }

  level = levels[id.level]
  points = level.loops[id.index]
  (earlier, later) = (level.loops[..id.index], level.loops[id.index + 1..])
  prove identical(
    given_points(levels),
    given_points(levels[..id.level])
      + raised(level.loops, level.height)
      + given_points(levels[id.level + 1..]),
  )
  prove identical(level.loops, earlier + [points] + later)
  count_given_points(levels[..id.level])
  count_raised(earlier, level.height)
}

proof fn indexes_are_in_range(mesh: Mesh, levels: [Level]) {
  require mesh.vertices.size == given_points(levels).size
  require every band in mesh.bands { uses_just_its_corners(band, levels) }
  require every cap in mesh.caps { stays_on_its_loops(cap, levels) }
  claim mesh.has_parts_in_range()

  corners_are_in_range(levels)
  prove every band in mesh.bands {
    every face in band.triangles {
      every vertex in face { triangle.is_used(vertex, band.triangles) }
    }
  }
}

proof fn corners_are_in_range(levels: [Level]) {
  claim every vertex: Int {
    every id: LoopId {
      if is_corner_of(vertex, id, levels) { vertex < given_points(levels).size }
    }
  } by {
    points_are_in_place(id, levels)
  }
}

proof fn count_given_points(levels: [Level]) {
  claim given_points(levels).size == points_on(levels)

  if levels.last() is some(level) {
    count_given_points(levels[..levels.size - 1])
    count_raised(level.loops, level.height)
  }
}

proof fn count_raised(loops: [Loop], height: F64) {
  claim raised(loops, height).size == points_in(loops)

  if loops.size > 0 { count_raised(loops[..loops.size - 1], height) }
}
