// Checks the pairs of loops that the caller named, and joins them before any others.
part of skinning

// `pairings` has the named partners between each layer and the next. Two holes can only be judged
// once the solids are joined, so `problem`, the first that's known, has to wait for the `holes`
// that were named before it.
data Named { pairings: List<Pairing>, holes: List<NamedHoles> = [], problem: Problem? = none }

// A pair of holes, and the loops round them.
data NamedHoles { pair: Pair, solids: Pair }

fn Named.of(pairs: [Pair], layers: [Layer]) -> Named fails Problem {
  var named = Named { pairings: [] }
  for i in 1..layers.size {
    named.pairings.push(Pairing.new(layers[i - 1].section, layers[i].section))
  }

  if pairs.is_empty() { return named }

  ranks = ranks_of(layers)
  for (a, b) in pairs {
    solids = join_pair(edit named.pairings, a, b, layers, ranks) catch reason {
      problem: Problem = :cannot_join(a, b, reason)
      if named.holes.is_empty() { fail problem }
      if named.problem is none { named.problem = problem }
      continue
    }

    if named.problem is none and solids is some(around) {
      named.holes.push(NamedHoles { pair: (a, b), solids: around })
    }
  }

  named
}

// Fails for the first bad pair. A band between holes whose solids aren't joined would run out
// through a cap or a wall.
fn Named.check(self, mesh: Mesh) fails Problem {
  if not @holes.is_empty() {
    joined = joined_loops(mesh)
    for holes in @holes {
      (a, b) = holes.solids
      if not (joined.has((a, b)) or joined.has((b, a))) {
        fail :cannot_join(holes.pair.0, holes.pair.1, :solids_not_joined)
      }
    }
  }

  if @problem is some(problem) { fail problem }
}

fn joined_loops(mesh: Mesh) -> Set<Pair> {
  Set.of(
    mesh.bands.map(band => (band.lower, band.upper))
      + mesh.forks.flat_map(fork => fork.limbs.map(limb => (fork.trunk, limb)))
  )
}

// Each level's rank, which is its position among the layers.
fn ranks_of(layers: [Layer]) -> Map<Size, Size> {
  var ranks = Map<Size, Size>()
  for rank, layer in layers { ranks[layer.level] = rank }
  ranks
}

fn rank_of(id: LoopId, layers: [Layer], ranks: Map<Size, Size>) -> Size fails Reason {
  if ranks.get(id.level) is some(rank) and id.index < layers[rank].section.rings.size {
    return rank
  }

  fail :no_such_loop(id)
}

// Changes nothing if it fails. If the two are holes, it returns the loops round them.
fn join_pair(
  edit pairings: [Pairing],
  a: LoopId,
  b: LoopId,
  layers: [Layer],
  ranks: Map<Size, Size>,
) -> Pair? fails Reason {
  (a_rank, b_rank) = (rank_of(a, layers, ranks), rank_of(b, layers, ranks))
  if (a_rank - b_rank).abs() != 1 { fail :not_neighbors }

  (lower, upper, rank) = if a_rank < b_rank { (a, b, a_rank) } else { (b, a, b_rank) }
  below = layers[rank].section.nestings[lower.index]
  above = layers[rank + 1].section.nestings[upper.index]
  if below.is_hole() != above.is_hole() { fail :hole_and_solid }

  edit partners = pairings[rank]
  if not partners.joins(lower.index, upper.index) {
    if partners.above[lower.index] is not none { fail :already_paired(lower) }
    if partners.below[upper.index] is not none { fail :already_paired(upper) }
    partners.join_named(lower.index, upper.index)
  }

  if not below.is_hole() { return none }
  (layers[rank].id(try below.parent), layers[rank + 1].id(try above.parent))
}
