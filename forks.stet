// Stitches each branch that can be stitched, by making its fork.
part of skinning

// These links haven't been paired yet, so any partner that one of their loops has was named.
fn forks_among(
  links: [Link],
  pairing: Pairing,
  lower: Layer,
  upper: Layer,
  edit lower_edges: Obstacles,
  edit upper_edges: Obstacles,
) -> List<Fork> {
  proved require run_between(links, lower, upper)
  claim every fork in result { fork.is_between(lower, upper) }
  claim every id: LoopId {
    result.count(fork => fork.has(id)) <= Int(is_linked(id, links, lower, upper))
  }

  claim every fork in result {
    every id: LoopId {
      not (fork.has(id) and has_a_partner(id, pairing, lower, upper))
    }
  }

  branches = branches_between(lower, upper, links)
  flagged = Set.of(branches.map(branch => branch.trunk))
  var forks = List<Fork>()
  for i, branch in branches {
    invariant every fork in forks { fork.is_between(lower, upper) }
    invariant every id: LoopId {
      forks.count(fork => fork.has(id)) <= Int(any k in 0..i {
        branches[k].has(id) and every limb in branches[k].limbs { not flagged.has(limb) }
      })
    }

    if branch.limbs.any(limb => flagged.has(limb)) or branch.has_a_partner_in(pairing) { continue }
    found = match branch.side {
      :above => fork_of(branch, lower, upper, edit upper_edges)
      :below => fork_of(branch, upper, lower, edit lower_edges)
    }

    if found is some(fork) { forks.push(fork) }
  }

  forks
}

fn Branch.has_a_partner_in(self, pairing: Pairing) -> Bool {
  near = if @side == :above { pairing.above[..] } else { pairing.below[..] }
  far = if @side == :above { pairing.below[..] } else { pairing.above[..] }
  near.get(@trunk.index) is some(some(_))
    or @limbs.any(limb => far.get(limb.index) is some(some(_)))
}

// `layer` has the trunk, and `next` has the limbs and the edges. A fork's seams are added to those.
fn fork_of(branch: Branch, layer: Layer, next: Layer, edit edges: Obstacles) -> Fork? {
  proved require branch.goes_from(layer, next)
  claim if result is some(fork) {
    fork.trunk == branch.trunk
      and fork.limbs == branch.limbs
      and fork.side == branch.side
      and fork.goes_from(layer, next)
  }

  (rings, limbs) = (next.section.rings, branch.limbs.map(limb => limb.index))

  // Limbs in different loops can't be tied, and the search would try every seam to find that out.
  parents = limbs.map(limb => next.section.nestings[limb].parent)
  if parents.any(parent => parent != parents[0]) { return none }

  if edges.is_empty() { edges.add(rings.flat_map(other => other.sides())) }
  tied = try seams.tie(rings, limbs, edges)
  (trunk, gap) = (branch.trunk.index, (next.height - layer.height).abs())
  var wall = try fork_wall(layer.section.rings[trunk], Outline.around(rings, limbs, tied), gap)
  edges.add(tied.map(seam => seam.arrow()))

  // The wall was made for a solid whose trunk is below its limbs.
  if (branch.side == :below) != layer.section.nestings[trunk].is_hole() {
    triangle.flip_all(edit wall.triangles)
  }

  Fork {
    trunk: branch.trunk,
    limbs: branch.limbs,
    side: branch.side,
    seams: tied.map(seam => [seam.from.vertex, seam.to.vertex]),
    area: wall.area,
    is_tangled: wall.is_tangled,
    triangles: take wall.triangles,
  }
}
