// Checks the pairs of loops that the caller named, and joins them before any others.
part of skinning

// `pairings` has the named partners between each layer and the next, or is empty if there are no
// pairs. Two holes can only be judged once the solids are joined, so `problem`, the first that's
// known, has to wait for the `holes` that were named before it.
data CheckedPairs {
  pairings: List<Pairing>,
  holes: List<NamedHoles> = [],
  problem: Problem? = none,
}

// A pair of holes, and the loops round them.
data NamedHoles { pair: Pair, solids: Pair }

fn NamedHoles.problem(self) -> Problem { :cannot_join(@pair.0, @pair.1, :solids_not_joined) }

fn CheckedPairs.of(pairs: [Pair], levels: [Level], layers: [Layer]) -> CheckedPairs fails Problem {
  proved require are_stacked_from(layers, levels)
  claim if succeeds {
    result.pairings.is_empty() or fill_the_gaps(result.pairings, layers)
  }

  claim if succeeds { result.has_true_problems(levels, pairs) }
  claim if succeeds and result.problem is none { are_all_named(pairs, result.pairings, layers) }
  claim if succeeds and layers.is_empty() { pairs.is_empty() }
  claim if fails problem { problem.is_true_of_a_pair(levels, pairs) }

  var checked = CheckedPairs { pairings: [] }
  if pairs.is_empty() { return checked }

  for i in 1..layers.size {
    checked.pairings.push(Pairing.new(layers[i - 1].section, layers[i].section))
  }

  ranks = ranks_of(levels, layers)
  for i, (a, b) in pairs {
    invariant if checked.problem is none { are_all_named(pairs[..i], checked.pairings, layers) }

    solids = join_pair(edit checked.pairings, a, b, levels, layers, ranks) catch reason {
      problem: Problem = :cannot_join(a, b, reason)
      if checked.holes.is_empty() { fail problem }
      if checked.problem is none { checked.problem = problem }
      continue
    }

    if checked.problem is none and solids is some(around) {
      checked.holes.push(NamedHoles { pair: (a, b), solids: around })
    }
  }

  checked
}

// The named partners between the layer of this rank and the next.
fn CheckedPairs.pairing_above(self, rank: Size, layers: [Layer]) -> Pairing {
  proved require rank + 1 < layers.size

  if rank < @pairings.size { return @pairings[rank] }
  Pairing.new(layers[rank].section, layers[rank + 1].section)
}

// Fails for the first bad pair. A band between holes whose solids aren't joined would run out
// through a cap or a wall.
fn CheckedPairs.finish_checking(self, mesh: Mesh) fails Problem {
  claim if succeeds { @problem is none }
  claim if fails found {
    @problem == found or any holes in @holes { holes.problem() == found }
  }

  if not @holes.is_empty() {
    joined = joined_loops(mesh)
    for holes in @holes {
      (a, b) = holes.solids
      if not (joined.has((a, b)) or joined.has((b, a))) { fail holes.problem() }
    }
  }

  if @problem is some(problem) { fail problem }
}

fn joined_loops(mesh: Mesh) -> Set<Pair> {
  Set.of(
    mesh.bands.map(band => (band.lower, band.upper))
      + mesh.forks.flat_map(fork => fork.limbs.map(limb => (fork.trunk, limb)))
  )
}

// Each level's rank, which is its position among the layers.
fn ranks_of(levels: [Level], layers: [Layer]) -> List<Size> {
  proved require are_stacked_from(layers, levels)
  claim are_ranks_of(result, layers, levels)

  var ranks: List<Size> = List.filled(levels.size, 0)
  for rank, layer in layers {
    invariant every k in 0..rank { ranks[layers[k].level] == k }

    ranks[layer.level] = rank
  }

  ranks
}

fn check_exists(id: LoopId, levels: [Level]) fails Reason {
  if id.level >= levels.size or id.index >= levels[id.level].loops.size { fail :no_such_loop(id) }
}

// Changes nothing if it fails. If the two are holes, it returns the loops round them.
fn join_pair(
  edit pairings: [Pairing],
  a: LoopId,
  b: LoopId,
  levels: [Level],
  layers: [Layer],
  ranks: [Size],
) -> Pair? fails Reason {
  proved require fill_the_gaps(pairings, layers), are_ranks_of(ranks, layers, levels)
  claim fill_the_gaps(pairings, layers)
  claim every k, pairing in pairings { pairing.keeps((old pairings)[k]) }
  claim if succeeds { is_just_below(a, b, levels) or is_just_below(b, a, levels) }
  claim if succeeds {
    are_named(a, b, pairings, layers) or are_named(b, a, pairings, layers)
  }

  claim if fails reason { reason.is_true_of(a, b, levels) }

  check_exists(a, levels)
  check_exists(b, levels)
  (a_rank, b_rank) = (ranks[a.level], ranks[b.level])
  if (a_rank - b_rank).abs() != 1 { fail :not_neighbors }

  (lower, upper, rank) = if a_rank < b_rank { (a, b, a_rank) } else { (b, a, b_rank) }
  below = layers[rank].section.nestings[lower.index]
  above = layers[rank + 1].section.nestings[upper.index]
  if below.is_hole() != above.is_hole() { fail :hole_and_solid }

  edit pairing = pairings[rank]
  if not pairing.joins(lower.index, upper.index) {
    if pairing.above[lower.index] is not none { fail :already_paired(lower) }
    if pairing.below[upper.index] is not none { fail :already_paired(upper) }
    pairing.join_named(lower.index, upper.index)
  }

  if not below.is_hole() { return none }
  (layers[rank].id(try below.parent), layers[rank + 1].id(try above.parent))
}
