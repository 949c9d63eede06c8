// Draws nests of blocks on a grid.
import random
import /geometry/grid { GridLoop }

pub fn block(left: Int, bottom: Int, right: Int, top: Int) -> GridLoop {
  [(left, bottom), (right, bottom), (right, top), (left, top)]
}

// Blocks inside and beside each other, all strictly within this box. Some have a corner cut off.
pub fn nest_within(
  edit rng: random.Rng,
  left: Int,
  bottom: Int,
  right: Int,
  top: Int,
) -> List<GridLoop> {
  room = min(right - left, top - bottom) - 2
  if room < 1 or rng.chance(0.05) { return [] }
  if rng.chance(0.3) {
    // The axes are swapped, so that the next cut runs the other way.
    cut = rng.between(bottom + 1, top - 1)
    halves =
      nest_within(edit rng, bottom, left, cut, right) + nest_within(edit rng, cut, left, top, right)

    return halves.map(cells => cells.map(((x, y)) => (y, x)))
  }

  var wall = block(left + 1, bottom + 1, right - 1, top - 1)
  if room > 1 and rng.chance(0.3) {
    wall = [(left + 1, bottom + 2), (left + 2, bottom + 1)] + wall[1..]
  }

  [wall] + nest_within(edit rng, left + 1, bottom + 1, right - 1, top - 1)
}

// Two levels that are likely to branch: one nest, and two side by side in the same box.
pub fn whole_and_halves(edit rng: random.Rng) -> List<List<GridLoop>> {
  cut = rng.between(6, 12)
  whole = nest_within(edit rng, 0, 0, 18, 18)
  halves = nest_within(edit rng, 0, 0, cut, 18) + nest_within(edit rng, cut, 0, 18, 18)
  [whole, halves]
}

// Leaving out a loop turns the solids inside it into holes, and the holes into solids.
pub fn some_of(edit rng: random.Rng, loops: [GridLoop]) -> List<GridLoop> {
  var kept = loops.filter(_ => rng.chance(0.75))
  rng.shuffle(edit kept)
  kept
}

pub fn shifted(edit rng: random.Rng, loops: [GridLoop]) -> List<GridLoop> {
  (across, up) = (rng.between(-2, 2), rng.between(-2, 2))
  loops.map(cells => cells.map(((x, y)) => (x + across, y + up)))
}
