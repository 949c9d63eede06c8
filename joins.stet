// Decides what joins two neighboring layers: which loops get a band, which a fork, and which end.
part of skinning

// `links` has every two loops whose overlap counts, and `pairing` those that get a band. `trunks`
// has each loop that's in a fork, with that fork's trunk.
data Joins { links: List<Link>, pairing: Pairing, forks: List<Fork>, trunks: Map<LoopId, LoopId> }

// `named_pairing` has the caller's pairs. The edges are those that a seam may not touch on each
// layer. They're empty until one is needed.
fn joins_between(
  lower: Layer,
  upper: Layer,
  take named_pairing: Pairing,
  stitch_branches: Bool,
  edit lower_edges: Obstacles,
  edit upper_edges: Obstacles,
) -> Joins {
  proved require lower.level != upper.level
  proved require named_pairing.is_between(lower.section, upper.section),
    named_pairing.offered.is_empty()
  claim result.are_between(lower, upper) and result.pairing.keeps(named_pairing)
  claim stitch_branches or result.forks.is_empty()

  var joins = Joins { links: [], pairing: named_pairing, forks: [], trunks: Map() }

  // Holes have to wait for the solids round them. That changes no seam, since the seams of holes
  // run through solid and those of solids don't.
  solids = solid_links(lower.section, upper.section, joins.pairing)
  joins.add(solids, lower, upper, stitch_branches, edit lower_edges, edit upper_edges)
  holes = hole_links(lower.section, upper.section, (i, j) => joins.has(lower.id(i), upper.id(j)))
  joins.add(holes, lower, upper, stitch_branches, edit lower_edges, edit upper_edges)

  joins.forks.sort_by(fork => (fork.side == :below, fork.trunk.index))
  joins
}

// Stitches the branches among these links, if that's asked for, and pairs the loops that are left.
fn Joins.add(
  edit self,
  links: [Link],
  lower: Layer,
  upper: Layer,
  stitch_branches: Bool,
  edit lower_edges: Obstacles,
  edit upper_edges: Obstacles,
) {
  proved require @are_between(lower, upper), run_between(links, lower, upper)
  proved require every id: LoopId {
    not (is_linked(id, links, lower, upper) and is_linked(id, @links, lower, upper))
  }

  claim @are_between(lower, upper) and identical(@links, old @links + links)
  claim @pairing.keeps(old @pairing)
  claim stitch_branches or identical(@forks, old @forks)

  if stitch_branches {
    @add_forks(forks_among(links, @pairing, lower, upper, edit lower_edges, edit upper_edges))
  }

  @pairing.join_free(links.filter(link => {
    not @trunks.has(lower.id(link.lower)) and not @trunks.has(upper.id(link.upper))
  }))

  @links.extend(links)
}

fn Joins.add_forks(edit self, take forks: List<Fork>) {
  claim identical(@forks, old @forks + forks)
  claim every id: LoopId {
    @trunks.has(id) == ((old @trunks).has(id) or any fork in forks { fork.has(id) })
  }

  for fork in forks { note_loops(edit @trunks, fork) }
  @forks.append(forks)
}

fn note_loops(edit trunks: Map<LoopId, LoopId>, fork: Fork) {
  claim every id: LoopId { trunks.has(id) == ((old trunks).has(id) or fork.has(id)) }

  for limb in fork.limbs { trunks[limb] = fork.trunk }
  trunks[fork.trunk] = fork.trunk
}

// Whether a band or a fork joins these two loops.
fn Joins.has(self, lower: LoopId, upper: LoopId) -> Bool {
  @pairing.joins(lower.index, upper.index)
    or @trunks.get(lower) == upper
    or @trunks.get(upper) == lower
}

// Which of a layer's loops have neither a partner nor a fork.
fn Joins.endings(self, layer: Layer, partners: [Size?]) -> List<Bool> {
  List.filled_by(
    partners.size,
    index => partners[index] is none and not @trunks.has(layer.id(index)),
  )
}

fn Joins.branches(self, lower: Layer, upper: Layer) -> List<Branch> {
  proved require run_between(@links, lower, upper)

  var branches = branches_between(lower, upper, @links)
  for edit branch in branches { branch.is_stitched = @trunks.has(branch.trunk) }
  branches
}
