// Facts about how the given points are numbered. None of this is ever compiled.
part of skinning

// The vertices from first_vertex_of on really are that loop's points.
pub proof fn points_are_in_place(id: LoopId, levels: [Level]) {
  require is_given(id, levels)
  claim every i, at in levels[id.level].loops[id.index] {
    first_vertex_of(id, levels) + i < given_points(levels).size
      and identical(given_points(levels)[first_vertex_of(id, levels) + i], Vec3 {
        x: at.x,
        y: at.y,
        z: levels[id.level].height,
      })
  }

  level = levels[id.level]
  points = level.loops[id.index]
  (earlier, later) = (level.loops[..id.index], level.loops[id.index + 1..])
  prove identical(
    given_points(levels),
    given_points(levels[..id.level])
      + raised(level.loops, level.height)
      + given_points(levels[id.level + 1..]),
  )
  prove identical(level.loops, earlier + [points] + later)
  count_given_points(levels[..id.level])
  count_raised(earlier, level.height)
}

proof fn indexes_are_in_range(mesh: Mesh, levels: [Level]) {
  require mesh.vertices.size == given_points(levels).size
  require every band in mesh.bands { uses_just_its_corners(band, levels) }
  require every cap in mesh.caps { stays_on_its_loops(cap, levels) }
  claim mesh.has_parts_in_range()

  corners_are_in_range(levels)
  prove every band in mesh.bands {
    every face in band.triangles {
      every vertex in face { triangle.is_used(vertex, band.triangles) }
    }
  }
}

proof fn corners_are_in_range(levels: [Level]) {
  claim every vertex: Int {
    every id: LoopId {
      if is_corner_of(vertex, id, levels) { vertex < given_points(levels).size }
    }
  } by {
    points_are_in_place(id, levels)
  }
}

proof fn count_given_points(levels: [Level]) {
  claim given_points(levels).size == points_on(levels)

  if levels.last() is some(level) {
    count_given_points(levels[..levels.size - 1])
    count_raised(level.loops, level.height)
  }
}

proof fn count_raised(loops: [Loop], height: F64) {
  claim raised(loops, height).size == points_in(loops)

  if loops.size > 0 { count_raised(loops[..loops.size - 1], height) }
}
