// Decides what joins two neighboring layers, and stitches their branches if that's asked for.
part of skinning

// `links` has every pair of loops that could join, and `pairing` those that no fork took. `trunks`
// has each loop that's in a fork, with that fork's trunk.
data Joins { links: List<Link>, pairing: Pairing, forks: List<Fork>, trunks: Map<LoopId, LoopId> }

// `named_pairing` has the caller's pairs. The edges are those that a seam may not touch on each
// layer. They're empty until one is needed.
fn joins_between(
  lower: Layer,
  upper: Layer,
  take named_pairing: Pairing,
  stitch_branches: Bool,
  edit lower_edges: Obstacles,
  edit upper_edges: Obstacles,
) -> Joins {
  proved require lower.level != upper.level
  proved require named_pairing.is_between(lower.section, upper.section),
    named_pairing.links.is_empty()
  claim result.are_between(lower, upper) and result.pairing.keeps(named_pairing)
  claim stitch_branches or result.forks.is_empty()

  var joins = Joins { links: [], pairing: named_pairing, forks: [], trunks: Map() }

  // Holes have to wait for the solids round them. That changes no seam, since the seams of holes
  // run through solid and those of solids don't.
  solids = solid_links(lower.section, upper.section, joins.pairing)
  joins.add(solids, lower, upper, stitch_branches, edit lower_edges, edit upper_edges)
  holes = hole_links(lower.section, upper.section, (i, j) => joins.has(lower.id(i), upper.id(j)))
  joins.add(holes, lower, upper, stitch_branches, edit lower_edges, edit upper_edges)

  joins.forks.sort_by(fork => (fork.side == :below, fork.trunk.index))
  joins
}

// Stitches the branches among these links, if that's asked for, and pairs the loops that are left.
fn Joins.add(
  edit self,
  links: [Link],
  lower: Layer,
  upper: Layer,
  stitch_branches: Bool,
  edit lower_edges: Obstacles,
  edit upper_edges: Obstacles,
) {
  proved require @are_between(lower, upper), run_between(links, lower, upper)
  proved require every id: LoopId {
    not (is_linked(id, links, lower, upper) and is_linked(id, @links, lower, upper))
  }

  claim @are_between(lower, upper) and identical(@links, old @links + links)
  claim @pairing.keeps(old @pairing)
  claim stitch_branches or identical(@forks, old @forks)

  if stitch_branches {
    @add_forks(forks_among(links, @pairing, lower, upper, edit lower_edges, edit upper_edges))
  }

  @pairing.join_free(links.filter(link => {
    not @trunks.has(lower.id(link.lower)) and not @trunks.has(upper.id(link.upper))
  }))

  @links.extend(links)
}

fn Joins.add_forks(edit self, take forks: List<Fork>) {
  claim identical(@forks, old @forks + forks)
  claim every id: LoopId {
    @trunks.has(id) == ((old @trunks).has(id) or any fork in forks { fork.has(id) })
  }

  for fork in forks { note_loops(edit @trunks, fork) }
  @forks.append(forks)
}

fn note_loops(edit trunks: Map<LoopId, LoopId>, fork: Fork) {
  claim every id: LoopId { trunks.has(id) == ((old trunks).has(id) or fork.has(id)) }

  for limb in fork.limbs { trunks[limb] = fork.trunk }
  trunks[fork.trunk] = fork.trunk
}

// Whether a band or a fork joins these two loops.
fn Joins.has(self, lower: LoopId, upper: LoopId) -> Bool {
  @pairing.joins(lower.index, upper.index)
    or @trunks.get(lower) == upper
    or @trunks.get(upper) == lower
}

// Which of a layer's loops have neither a partner nor a fork.
fn Joins.endings(self, layer: Layer, partners: [Size?]) -> List<Bool> {
  List.filled_by(
    partners.size,
    index => partners[index] is none and not @trunks.has(layer.id(index)),
  )
}

fn Joins.branches(self, lower: Layer, upper: Layer) -> List<Branch> {
  proved require run_between(@links, lower, upper)

  var branches = branches_between(lower, upper, @links)
  for edit branch in branches { branch.is_stitched = @trunks.has(branch.trunk) }
  branches
}

fn branches_between(lower: Layer, upper: Layer, links: [Link]) -> List<Branch> {
  proved require run_between(links, lower, upper)
  claim every branch in result { branch.is_between(lower, upper) }
  claim every branch in result {
    every id: LoopId {
      if branch.has(id) { is_linked(id, links, lower, upper) }
    }
  }

  claim have_different_trunks(result) and flag_their_shared_limbs(result)

  proof two_ends_take_two_links(links, :above)
  proof two_ends_take_two_links(links, :below)
  branches_of(lower, :above, upper, links) + branches_of(upper, :below, lower, links)
}

// These links haven't been paired yet, so any partner that one of their loops has was named.
fn forks_among(
  links: [Link],
  pairing: Pairing,
  lower: Layer,
  upper: Layer,
  edit lower_edges: Obstacles,
  edit upper_edges: Obstacles,
) -> List<Fork> {
  proved require run_between(links, lower, upper)
  claim every fork in result { fork.is_between(lower, upper) }
  claim every id: LoopId {
    result.count(fork => fork.has(id)) <= Int(is_linked(id, links, lower, upper))
  }

  claim every fork in result {
    every id: LoopId {
      not (fork.has(id) and has_a_partner(id, pairing, lower, upper))
    }
  }

  branches = branches_between(lower, upper, links)
  flagged = Set.of(branches.map(branch => branch.trunk))
  var forks = List<Fork>()
  for i, branch in branches {
    invariant every fork in forks { fork.is_between(lower, upper) }
    invariant every id: LoopId {
      forks.count(fork => fork.has(id)) <= Int(any k in 0..i {
        branches[k].has(id) and every limb in branches[k].limbs { not flagged.has(limb) }
      })
    }

    if branch.limbs.any(limb => flagged.has(limb)) or branch.has_a_partner_in(pairing) { continue }
    found = match branch.side {
      :above => fork_of(branch, lower, upper, edit upper_edges)
      :below => fork_of(branch, upper, lower, edit lower_edges)
    }

    if found is some(fork) { forks.push(fork) }
  }

  forks
}

fn Branch.has_a_partner_in(self, pairing: Pairing) -> Bool {
  near = if @side == :above { pairing.above[..] } else { pairing.below[..] }
  far = if @side == :above { pairing.below[..] } else { pairing.above[..] }
  near.get(@trunk.index) is some(some(_))
    or @limbs.any(limb => far.get(limb.index) is some(some(_)))
}

// `layer` has the trunk, and `next` has the limbs and the edges. A fork's seams are added to those.
fn fork_of(branch: Branch, layer: Layer, next: Layer, edit edges: Obstacles) -> Fork? {
  proved require branch.goes_from(layer, next)
  claim if result is some(fork) {
    fork.trunk == branch.trunk
      and fork.limbs == branch.limbs
      and fork.side == branch.side
      and fork.goes_from(layer, next)
  }

  (rings, limbs) = (next.section.rings, branch.limbs.map(limb => limb.index))

  // Limbs in different loops can't be tied, and the search would try every seam to find that out.
  parents = limbs.map(limb => next.section.nestings[limb].parent)
  if parents.any(parent => parent != parents[0]) { return none }

  if edges.is_empty() { edges.add(rings.flat_map(other => other.sides())) }
  tied = try seams.tie(rings, limbs, edges)
  (trunk, gap) = (branch.trunk.index, (next.height - layer.height).abs())
  var wall =
    try band.stitch_fork(layer.section.rings[trunk], Outline.around(rings, limbs, tied), gap)
  edges.add(tied.map(seam => seam.arrow()))

  // The wall was made for a solid whose trunk is below its limbs.
  if (branch.side == :below) != layer.section.nestings[trunk].is_hole() {
    triangle.flip_all(edit wall.triangles)
  }

  Fork {
    trunk: branch.trunk,
    limbs: branch.limbs,
    side: branch.side,
    seams: tied.map(seam => [seam.from.vertex, seam.to.vertex]),
    area: wall.area,
    is_tangled: wall.is_tangled,
    triangles: take wall.triangles,
  }
}
