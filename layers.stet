// Checks the levels, numbers their points, and stacks them in order of height.
part of skinning

fn vertices_of(levels: [Level]) -> List<Vec3<F64>> {
  claim identical(result, given_points(levels))
  claim result.size == points_on(levels)

  var vertices = List<Vec3<F64>>()
  for level in levels {
    for points in level.loops {
      for point in points { vertices.push(Vec3.of(point, level.height)) }
    }
  }

  vertices
}

// A level that has been checked. Its rings are in the same order as its loops.
data Layer { level: Size, height: F64, section: Section }

fn Layer.id(self, index: Size) -> LoopId { LoopId { level: @level, index } }

// Checks the levels, and puts them in order from the bottom up.
fn stack(levels: [Level]) -> List<Layer> fails Problem {
  proved require points_on(levels) <= Size.largest()
  claim if succeeds { are_stacked_from(result, levels) }
  claim if fails problem {
    problem.is_true_of(levels) and problem is not :cannot_join(_, _, _)
  }

  var layers = List<Layer>(), first_vertex = 0
  for position, level in levels {
    invariant layers.size == position and first_vertex == points_on(levels[..position])
    invariant every i, layer in layers { layer.level == i and layer.is_from(levels) }
    invariant every id: LoopId {
      layers.count(layer => layer.holds(id)) == Int(id.level < position and is_given(id, levels))
    }

    layers.push(layer_of(level, position, first_vertex))
    first_vertex += level.loops.sum(points => points.size)
  }

  layers.sort_with((a, b) => a.height < b.height)
  for i in 1..layers.size {
    (lower, upper) = (layers[i - 1], layers[i])
    if lower.height == upper.height { fail :same_height(lower.level, upper.level) }
  }

  layers
}

fn layer_of(level: Level, position: Size, first_vertex: Size) -> Layer fails Problem {
  proved require first_vertex + points_in(level.loops) <= Size.largest()
  claim if succeeds {
    result.level == position
      and result.height == level.height
      and has_the_corners_of(result.section.rings, level.loops, first_vertex)
  }

  if not is_in_range(level.height) { fail :bad_height(position) }
  var rings = List<Ring>(), vertex = first_vertex
  for index, points in level.loops {
    id = LoopId { level: position, index }
    if not points.all(at => is_in_range(at.x) and is_in_range(at.y)) { fail :bad_coordinate(id) }
    rings.push(Ring.of(points, vertex) else fail :too_few_corners(id))
    vertex += points.size
  }

  section = Section.of(rings) catch collision {
    first = LoopId { level: position, index: collision.first }
    second = LoopId { level: position, index: collision.second }
    fail if first == second { :meets_itself(first) } else { :loops_meet(first, second) }
  }

  // This comes last, since a loop that crosses itself can seem to have no area.
  if section.rings.find_where(ring => ring.area < min_loop_area) is some(index) {
    fail :too_small(LoopId { level: position, index })
  }

  Layer { level: position, height: level.height, section }
}

fn is_in_range(number: F64) -> Bool { number.abs() <= max_coordinate }
