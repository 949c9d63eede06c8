// Names pairs at random, and compares the mesh or the refusal with the model of joining.
import random
import ../geometry/shapes { polygon }
import ../skinning { LoopId, Mesh, Pair, Reason, skin }
import ./helpers/blocks { some_of, whole_and_halves }
import ./helpers/meshes { check_closed }
import ./helpers/stacks { refusal, stacked }
import ./models/joining { Model, checked_mesh, upward }

// Most of these are two holes or two solids, one from each level. The rest are anything at all.
fn draw_pairs(edit rng: random.Rng, model: Model) -> List<Pair> {
  alike = model.ids(0)
    .flat_map(a => model.ids(1).filter(b => model.is_hole(a) == model.is_hole(b)).map(b => (a, b)))
  List.filled_by(rng.between(1, 4), _ => {
    if rng.chance(0.9) and rng.choice(alike) is some(pair) { return pair }
    ids = List.filled_by(2, _ => LoopId { level: rng.below(3), index: rng.below(3) })
    (ids[0], ids[1])
  })
}

// The same pairs in another order. Some are turned round, and some are given twice.
fn reordered(edit rng: random.Rng, pairs: [Pair]) -> List<Pair> {
  var repeated = pairs.flat_map(pair => List.filled(rng.between(1, 2), pair))
  rng.shuffle(edit repeated)
  repeated.map(((a, b)) => if rng.chance(0.5) { (a, b) } else { (b, a) })
}

fn are_joined(a: LoopId?, b: LoopId?, mesh: Mesh) -> Bool {
  walls: List<List<LoopId>> = mesh.bands.map(band => [band.lower, band.upper])
  (walls + mesh.forks.map(fork => fork.limbs + [fork.trunk])).any(ids => {
    ids.any(id => id == a) and ids.any(id => id == b)
  })
}

test "any pairs go by the rules in any order, or else the first bad one is refused" (seed: u32) {
  var rng = random.new(seed)
  nests = whole_and_halves(edit rng)
  var model = Model { levels: nests.map(loops => some_of(edit rng, loops)) }
  rng.shuffle(edit model.levels)
  levels = stacked(model.levels.map(level => level.map(cells => polygon(cells))))
  (drawn, stitch) = (draw_pairs(edit rng, model), rng.chance(0.5))
  pairs = reordered(edit rng, drawn)

  var reasons = List<Reason?>()
  for (a, b) in pairs {
    reason = model.reason_against(a, b)
    if reason is none { model.pairs.push(upward((a, b))) }
    reasons.push(reason)
  }

  // The solids are joined in the same way whichever holes are named.
  solids = model.pairs.filter(pair => not model.is_hole(pair.0))
  walls = checked_mesh(model.levels[0], model.levels[1], seed, stitch, solids)
  for i, (a, b) in pairs {
    is_stranded = reasons[i] is none
      and model.is_hole(a)
      and not are_joined(model.parent(a), model.parent(b), walls)
    reason: Reason = if is_stranded { :solids_not_joined } else { reasons[i] else continue }
    expect refusal(levels, pairs, stitch) == :cannot_join(a, b, reason)
    return
  }

  check_closed(checked_mesh(model.levels[0], model.levels[1], seed, stitch, pairs))
  expect skin(levels, stitch, pairs) == skin(levels, stitch, drawn)
}
