// The terms and lemmas for the proofs in skinning.stet and all its parts. What `skin` promises can
// be read without them. None of this is ever compiled.
part of skinning

spec fn has_the_corners_of(rings: [Ring], loops: [Loop], first_vertex: Int) -> Bool {
  rings.size == loops.size and every i, points in loops {
    rings[i].is_from(points, first_vertex + points_in(loops[..i]))
  }
}

spec fn Layer.has(self, index: Int) -> Bool { 0 <= index < @section.rings.size }

spec fn Layer.holds(self, id: LoopId) -> Bool { id.level == @level and @has(id.index) }

spec fn Layer.is_from(self, levels: [Level]) -> Bool {
  @level < levels.size
    and @height == levels[@level].height
    and has_the_corners_of(@section.rings, levels[@level].loops, points_on(levels[..@level]))
}

spec fn Band.is_between(self, lower: Layer, upper: Layer) -> Bool {
  @lower.level == lower.level
    and @upper.level == upper.level
    and @lower.index < lower.section.rings.size
    and @upper.index < upper.section.rings.size
    and @triangles.size
      == lower.section.rings[@lower.index].corners.size
        + upper.section.rings[@upper.index].corners.size
    and wall.connects(
      @triangles,
      lower.section.rings[@lower.index].corners,
      upper.section.rings[@upper.index].corners,
    )
}

spec fn Branch.has(self, id: LoopId) -> Bool { @trunk == id or @limbs.has(id) }
spec fn Fork.has(self, id: LoopId) -> Bool { @trunk == id or @limbs.has(id) }

spec fn Branch.is_between(self, lower: Layer, upper: Layer) -> Bool {
  if @side == :above { @goes_from(lower, upper) } else { @goes_from(upper, lower) }
}

spec fn Branch.goes_from(self, layer: Layer, next: Layer) -> Bool {
  layer.holds(@trunk) and @limbs.size >= 2 and every limb in @limbs { next.holds(limb) }
}

spec fn Fork.is_between(self, lower: Layer, upper: Layer) -> Bool {
  if @side == :above { @goes_from(lower, upper) } else { @goes_from(upper, lower) }
}

spec fn Fork.goes_from(self, layer: Layer, next: Layer) -> Bool {
  layer.holds(@trunk)
    and (every limb in @limbs { next.holds(limb) })
    and @seams.size == @limbs.size - 1
    and @triangles.size
      == layer.corner_count(@trunk) + @limbs.sum(limb => next.corner_count(limb)) + 2 * @seams.size
    and every vertex: Int {
      triangle.is_used(vertex, @triangles)
        == (layer.has_corner(vertex, @trunk)
          or any limb in @limbs { next.has_corner(vertex, limb) })
    }
}

spec fn Layer.corner_count(self, id: LoopId) -> Int {
  if @has(id.index) { @section.rings[id.index].corners.size } else { 0 }
}

spec fn have_different_trunks(branches: [Branch]) -> Bool {
  every i in 0..branches.size {
    every j in 0..i { branches[i].trunk != branches[j].trunk }
  }
}

spec fn flag_their_shared_limbs(branches: [Branch]) -> Bool {
  every one in branches {
    every other in branches {
      every limb in one.limbs {
        if one.trunk != other.trunk and other.limbs.has(limb) {
          any branch in branches { branch.trunk == limb }
        }
      }
    }
  }
}

spec fn run_between(links: [Link], lower: Layer, upper: Layer) -> Bool {
  lower.level != upper.level
    and pairing.are_within(links, lower.section.rings.size, upper.section.rings.size)
}

spec fn is_linked(id: LoopId, links: [Link], lower: Layer, upper: Layer) -> Bool {
  any link in links { id == lower.id(link.lower) or id == upper.id(link.upper) }
}

spec fn has_a_partner(id: LoopId, pairing: Pairing, lower: Layer, upper: Layer) -> Bool {
  (id.level == lower.level and goes_on(id.index, pairing.above))
    or (id.level == upper.level and goes_on(id.index, pairing.below))
}

// There's a pairing between each layer and the next, and none has been offered any links yet.
spec fn fill_the_gaps(pairings: [Pairing], layers: [Layer]) -> Bool {
  pairings.size == max(layers.size - 1, 0) and every k, pairing in pairings {
    pairing.is_between(layers[k].section, layers[k + 1].section) and pairing.offered.is_empty()
  }
}

spec fn are_partners(a: LoopId, b: LoopId, pairing: Pairing, lower: Layer, upper: Layer) -> Bool {
  a.level == lower.level and b.level == upper.level and pairing.joins(a.index, b.index)
}

// Whether one of the pairings joins a to b, which is above it.
spec fn are_named(a: LoopId, b: LoopId, pairings: [Pairing], layers: [Layer]) -> Bool {
  any k in 0..min(pairings.size, layers.size - 1) {
    are_partners(a, b, pairings[k], layers[k], layers[k + 1])
  }
}

spec fn are_all_named(pairs: [Pair], pairings: [Pairing], layers: [Layer]) -> Bool {
  opaque
  every pair in pairs {
    are_named(pair.0, pair.1, pairings, layers) or are_named(pair.1, pair.0, pairings, layers)
  }
}

// Whether all the partners in the first `count` pairings have bands.
spec fn have_bands(pairings: [Pairing], count: Int, layers: [Layer], bands: [Band]) -> Bool {
  opaque
  every k in 0..min(count, min(pairings.size, layers.size - 1)) {
    every index, partner in pairings[k].above {
      if partner is some(other) {
        has_a_band(layers[k].id(index), layers[k + 1].id(other), bands)
      }
    }
  }
}

spec fn are_stacked_from(layers: [Layer], levels: [Level]) -> Bool {
  (every level in levels {
    any layer in layers { layer.height == level.height }
  })
    and (every layer in layers { layer.is_from(levels) })
    and (every i in 0..layers.size {
      every j in 0..i { layers[j].height < layers[i].height }
    })
    and every id: LoopId {
      layers.count(layer => layer.holds(id)) == Int(is_given(id, levels))
    }
}

spec fn are_ranks_of(ranks: [Size], layers: [Layer], levels: [Level]) -> Bool {
  ranks.size == levels.size and every id: LoopId {
    if is_given(id, levels) {
      ranks[id.level] < layers.size and layers[ranks[id.level]].holds(id) and every other: LoopId {
        is_just_below(id, other, levels)
          == (is_given(other, levels) and ranks[other.level] == ranks[id.level] + 1)
      }
    }
  }
}

spec fn Problem.is_true_of_a_pair(self, levels: [Level], pairs: [Pair]) -> Bool {
  opaque
  self is :cannot_join(a, b, reason) and pairs.has((a, b)) and reason.is_true_of(a, b, levels)
}

// Each problem that `finish_checking` could fail with is true.
spec fn CheckedPairs.has_true_problems(self, levels: [Level], pairs: [Pair]) -> Bool {
  (if @problem is some(problem) { problem.is_true_of_a_pair(levels, pairs) })
    and every holes in @holes { holes.problem().is_true_of_a_pair(levels, pairs) }
}

// No loop is in two forks, or in a fork and a pair.
spec fn Joins.are_between(self, lower: Layer, upper: Layer) -> Bool {
  @pairing.is_between(lower.section, upper.section)
    and run_between(@links, lower, upper)
    and (every fork in @forks { fork.is_between(lower, upper) })
    and (every id: LoopId { @forks.count(fork => fork.has(id)) == Int(@trunks.has(id)) })
    and (every id: LoopId {
      not (@trunks.has(id) and has_a_partner(id, @pairing, lower, upper))
    })
    and every id: LoopId {
      Int(@trunks.has(id)) + Int(is_linked(id, @pairing.offered, lower, upper))
        <= Int(is_linked(id, @links, lower, upper))
    }
}

spec fn Cap.is_on(self, layer: Layer) -> Bool {
  every face in @triangles {
    every vertex in face {
      layer.has_corner(vertex, @rim)
        or any opening in @openings { layer.has_corner(vertex, opening) }
    }
  }
}

spec fn Layer.has_corner(self, vertex: Int, id: LoopId) -> Bool {
  @holds(id) and @section.rings[id.index].has(vertex)
}

spec fn rim_count(rims: [MapEntry<Size, List<Size>>], index: Size) -> Int {
  rims.count(rim => rim.key == index or rim.value.has(index))
}

spec fn ends(index: Size, endings: [Bool]) -> Bool { index < endings.size and endings[index] }

spec fn goes_on(index: Size, partners: [Size?]) -> Bool {
  index < partners.size and partners[index] is not none
}

// Of a link's two loops, the one that has the link on this side.
spec fn near_end(link: Link, side: Side) -> Size {
  if side == :above { link.lower } else { link.upper }
}

spec fn far_end(link: Link, side: Side) -> Size {
  if side == :above { link.upper } else { link.lower }
}

spec fn has_link(links: [Link], side: Side, near: Int, far: Int) -> Bool {
  any link in links { near_end(link, side) == near and far_end(link, side) == far }
}

spec fn link_count(links: [Link], index: Int, side: Side) -> Int {
  links.count(link => near_end(link, side) == index)
}

// The vertices from first_vertex_of on really are that loop's points.
pub proof fn points_are_in_place(id: LoopId, levels: [Level]) {
  require is_given(id, levels)
  claim every i, at in levels[id.level].loops[id.index] {
    first_vertex_of(id, levels) + i < given_points(levels).size
      and identical(given_points(levels)[first_vertex_of(id, levels) + i], Vec3 {
        x: at.x,
        y: at.y,
        z: levels[id.level].height,
      })
  }

  level = levels[id.level]
  points = level.loops[id.index]
  (earlier, later) = (level.loops[..id.index], level.loops[id.index + 1..])
  prove identical(
    given_points(levels),
    given_points(levels[..id.level])
      + raised(level.loops, level.height)
      + given_points(levels[id.level + 1..]),
  )
  prove identical(level.loops, earlier + [points] + later)
  count_given_points(levels[..id.level])
  count_raised(earlier, level.height)
}

proof fn each_pair_has_a_band(pairs: [Pair], pairings: [Pairing], layers: [Layer], bands: [Band]) {
  require are_all_named(pairs, pairings, layers),
    have_bands(pairings, layers.size - 1, layers, bands)
  claim every pair in pairs {
    has_a_band(pair.0, pair.1, bands) or has_a_band(pair.1, pair.0, bands)
  }
}

proof fn no_loop_is_joined_twice(bands: [Band]) {
  require every id: LoopId {
    band_count(bands, id, :above) <= 1 and band_count(bands, id, :below) <= 1
  }

  claim joins_no_loop_twice(bands)

  if bands.last() is some(last) {
    earlier = bands[..bands.size - 1]
    no_loop_is_joined_twice(earlier)
  }
}

proof fn two_ends_take_two_links(links: [Link], side: Side) {
  claim every one in links {
    every other in links {
      if near_end(one, side) == near_end(other, side)
          and far_end(one, side) != far_end(other, side) {
        link_count(links, near_end(one, side), side) >= 2
      }
    }
  }

  if links.size > 0 { two_ends_take_two_links(links[..links.size - 1], side) }
}

proof fn forks_fit_their_loops(forks: [Fork], lower: Layer, upper: Layer, levels: [Level]) {
  require lower.is_from(levels), upper.is_from(levels)
  require every fork in forks { fork.is_between(lower, upper) }
  claim every fork in forks {
    fork.has_the_right_size(levels) and fork.uses_just_its_corners(levels)
  } by {
    // The trunk's layer goes first, whichever of the two it is.
    if fork.side == :above {
      fork_fits(fork, lower, upper, levels)
    } else {
      fork_fits(fork, upper, lower, levels)
    }
  }
}

proof fn fork_fits(fork: Fork, layer: Layer, next: Layer, levels: [Level]) {
  require layer.is_from(levels), next.is_from(levels), fork.goes_from(layer, next)
  claim fork.has_the_right_size(levels) and fork.uses_just_its_corners(levels)

  sum_same(fork.limbs, limb => next.corner_count(limb), limb => corner_count_of(limb, levels))
}

proof fn forks_span_one_gap(forks: [Fork], i: Int, layers: [Layer], levels: [Level]) {
  require are_stacked_from(layers, levels), 0 < i < layers.size
  require every fork in forks { fork.is_between(layers[i - 1], layers[i]) }
  claim every fork in forks { fork.spans_one_gap(levels) }
}

proof fn forks_are_on_the_inner_sides(joins: Joins, lower: Layer, upper: Layer) {
  require joins.are_between(lower, upper)
  claim every id: LoopId {
    fork_count(joins.forks, id, :above) == Int(lower.holds(id) and joins.trunks.has(id))
      and fork_count(joins.forks, id, :below) == Int(upper.holds(id) and joins.trunks.has(id))
  }
}

proof fn indexes_are_in_range(mesh: Mesh, levels: [Level]) {
  require mesh.vertices.size == given_points(levels).size
  require every band in mesh.bands { uses_just_its_corners(band, levels) }
  require every fork in mesh.forks { fork.uses_just_its_corners(levels) }
  require every cap in mesh.caps { stays_on_its_loops(cap, levels) }
  claim mesh.has_parts_in_range()

  corners_are_in_range(levels)
  prove every band in mesh.bands {
    every face in band.triangles {
      every vertex in face { triangle.is_used(vertex, band.triangles) }
    }
  }

  prove every fork in mesh.forks {
    every face in fork.triangles {
      every vertex in face { triangle.is_used(vertex, fork.triangles) }
    }
  }
}

proof fn corners_are_in_range(levels: [Level]) {
  claim every vertex: Int {
    every id: LoopId {
      if is_corner_of(vertex, id, levels) { vertex < given_points(levels).size }
    }
  } by {
    points_are_in_place(id, levels)
  }
}

proof fn count_given_points(levels: [Level]) {
  claim given_points(levels).size == points_on(levels)

  if levels.last() is some(level) {
    count_given_points(levels[..levels.size - 1])
    count_raised(level.loops, level.height)
  }
}

proof fn count_raised(loops: [Loop], height: F64) {
  claim raised(loops, height).size == points_in(loops)

  if loops.size > 0 { count_raised(loops[..loops.size - 1], height) }
}
