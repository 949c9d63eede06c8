// Compares the forks of drawn stacks with the model of stitching.
import random
import ../geometry/grid { Cell }
import ../geometry/shapes { polygon, restarted }
import ../skinning { LoopId, Mesh, Pair, skin }
import ./helpers/blocks { shifted, some_of, whole_and_halves }
import ./helpers/meshes { check_same_surface }
import ./helpers/stacks { stacked }
import ./models/joining { checked_mesh }
import ./models/stitching { Stack, check_stitching }

fn stitched(stack: Stack, pairs: [Pair] = []) -> Mesh {
  skin(
    stacked(stack.map(level => level.map(cells => polygon(cells)))),
    stitch_branches: true,
    pairs: pairs,
  )
}

const frame: List<Cell> = [(-1, -1), (15, -1), (15, 15), (-1, 15)]

// Small loops between two levels of larger ones, so that forks from both sides want the same seams.
// Some of the time, there's a frame round them all that makes them holes.
fn sandwich(edit rng: random.Rng) -> Stack {
  var stack = List.filled_by(2, _ => {
    if rng.chance(0.3) { grid.scatter(edit rng, 5) } else { [grid.simple_loop(edit rng, 14)] }
  })

  stack.insert(1, grid.scatter(edit rng, rng.between(3, 25)))
  if rng.chance(0.3) {
    for edit level in stack { level.push(frame) }
  }

  stack
}

test "the right branches are stitched, by the right seams and the least open walls" (seed: u32) {
  var rng = random.new(seed)
  stack = sandwich(edit rng)
  check_stitching(stack, stitched(stack))
}

// One of the loops that have nothing but the frame round them. Any two of those can be joined.
fn any_outermost(edit rng: random.Rng, stack: Stack, level: Size) -> LoopId {
  loops = stack[level].filter(cells => cells != frame)
  loop {
    index = rng.below(loops.size)
    if not loops.any(other => other != loops[index] and grid.encloses(other, loops[index][0])) {
      return LoopId { level, index }
    }
  }
}

test "a named pair stops just the branches that it touches between its own levels" (seed: u32) {
  var rng = random.new(seed)
  stack = sandwich(edit rng)
  outer_level = 2 * rng.below(2)
  pairs = [(any_outermost(edit rng, stack, outer_level), any_outermost(edit rng, stack, 1))]
  check_stitching(stack, stitched(stack, pairs), pairs)
}

test "reversing or restarting loops, or repeating points, moves no seam and no fork" (seed: u32) {
  var rng = random.new(seed)
  stack = sandwich(edit rng)
  changed = stack.map(level => level.map(cells => {
    repeated = polygon(cells).flat_map(at => List.filled(rng.between(1, 2), at))
    restarted(edit rng, repeated)
  }))

  check_same_surface(stitched(stack), skin(stacked(changed), stitch_branches: true))
}

test "nested blocks go by the rules when their branches are stitched" (seed: u32) {
  var rng = random.new(seed)
  nests = whole_and_halves(edit rng)
  var levels = nests.map(loops => shifted(edit rng, some_of(edit rng, loops)))
  rng.shuffle(edit levels)
  _ = checked_mesh(levels[0], levels[1], seed, stitch: true)
}
