// The loops and stacks that the tests share, and their ways to skin one.
import random
import vectors { vec2 }
import /geometry/shapes { rectangle }
import /skinning { Level, Loop, LoopId, Mesh, Pair, Problem, skin }
import ./meshes { check_closed }

pub fn id(level: Size, index: Size) -> LoopId { LoopId { level, index } }

// Puts the levels at heights 0, 1, 2 and so on.
pub fn stacked(loops: [List<Loop>]) -> List<Level> {
  List.filled_by(loops.size, i => Level { height: F64(i), loops: loops[i] })
}

pub fn closed_mesh(loops: [List<Loop>], stitch: Bool = false, pairs: [Pair] = []) -> Mesh {
  mesh = skin(stacked(loops), stitch, pairs)
  check_closed(mesh)
  mesh
}

pub fn skin_two(
  lower: List<Loop>,
  upper: List<Loop>,
  stitch: Bool = false,
  pairs: [Pair] = [],
) -> Mesh {
  closed_mesh([lower, upper], stitch, pairs)
}

pub fn refusal(levels: [Level], pairs: [Pair] = [], stitch: Bool = false) -> Problem {
  _ = skin(levels, stitch, pairs) catch problem { return problem }
  panic("the stack wasn't refused")
}

// A wide pipe, and the outsides and the bores of two narrow ones that it can split into.
pub const pipe: List<Loop> = [rectangle(0, 0, 9, 4), rectangle(1, 1, 8, 3)]
pub const walls: List<Loop> = [rectangle(0, 0, 4, 4), rectangle(5, 0, 9, 4)]
pub const bores: List<Loop> = [rectangle(1, 1, 3, 3), rectangle(6, 1, 8, 3)]

// From the least that a float can hold to the most that's allowed, with some a rounding apart.
const odd_sizes = [0.0, 5e-324, 3e-308, 1e-170, 1e-59, 0.1, 0.1 + 0.2, 0.3, 1.0, 1e16, 9e59, 1e60]

// A few of those sizes, each with both signs.
pub fn odd_numbers(edit rng: random.Rng) -> List<F64> {
  List.filled_by(4, _ => odd_sizes[rng.below(odd_sizes.size)]).flat_map(x => [x, -x])
}

// Draws loops from these numbers, and keeps each one that the level is still accepted with.
pub fn odd_loops(edit rng: random.Rng, numbers: [F64]) -> List<Loop> {
  var loops = List<Loop>()
  for _ in 0..12 {
    points = List.filled_by(rng.between(3, 6), _ => {
      vec2(numbers[rng.below(numbers.size)], numbers[rng.below(numbers.size)])
    })

    _ = skin(stacked([loops + [points]])) catch _ { continue }
    loops.push(points)
  }

  loops
}
