// Checks the pairs of loops that the caller named, and joins them before any others.
part of skinning

// `pairings` has the named partners between each layer and the next.
data Named { pairings: List<Pairing> }

fn Named.of(pairs: [Pair], layers: [Layer]) -> Named fails Problem {
  var pairings = List<Pairing>()
  for i in 1..layers.size {
    pairings.push(Pairing.new(layers[i - 1].section, layers[i].section))
  }

  if pairs.is_empty() { return Named { pairings } }

  ranks = ranks_of(layers)
  for (a, b) in pairs {
    join_pair(edit pairings, a, b, layers, ranks) catch reason { fail :cannot_join(a, b, reason) }
  }

  Named { pairings }
}

// Each level's rank, which is its position among the layers.
fn ranks_of(layers: [Layer]) -> Map<Size, Size> {
  var ranks = Map<Size, Size>()
  for rank, layer in layers { ranks[layer.level] = rank }
  ranks
}

fn rank_of(id: LoopId, layers: [Layer], ranks: Map<Size, Size>) -> Size fails Reason {
  if ranks.get(id.level) is some(rank) and id.index < layers[rank].section.rings.size {
    return rank
  }

  fail :no_such_loop(id)
}

fn join_pair(
  edit pairings: [Pairing],
  a: LoopId,
  b: LoopId,
  layers: [Layer],
  ranks: Map<Size, Size>,
) fails Reason {
  (a_rank, b_rank) = (rank_of(a, layers, ranks), rank_of(b, layers, ranks))
  if (a_rank - b_rank).abs() != 1 { fail :not_neighbors }

  (lower, upper, rank) = if a_rank < b_rank { (a, b, a_rank) } else { (b, a, b_rank) }
  below = layers[rank].section.nestings[lower.index]
  above = layers[rank + 1].section.nestings[upper.index]
  if below.is_hole() != above.is_hole() { fail :hole_and_solid }

  edit partners = pairings[rank]
  if partners.joins(lower.index, upper.index) { return }
  if partners.above[lower.index] is not none { fail :already_paired(lower) }
  if partners.below[upper.index] is not none { fail :already_paired(upper) }
  partners.join_named(lower.index, upper.index)
}
