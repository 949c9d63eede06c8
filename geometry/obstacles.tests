import random
import ./grid { Cell }

fn any_edge(edit rng: random.Rng, size: Int) -> (Cell, Cell) {
  loop {
    from = (rng.below(size), rng.below(size))
    to = (from.0 + rng.between(-3, 3), from.1 + rng.between(-3, 3))
    if from != to { return (from, to) }
  }
}

fn arrow(edge: (Cell, Cell), scale: F64) -> Arrow {
  (from, to) = edge
  Arrow { from: vec2(F64(from.0), F64(from.1)) * scale, to: vec2(F64(to.0), F64(to.1)) * scale }
}

test "an edge blocks a seam by crossing it, ending on it or lying along it, but not at its ends" {
  seam = arrow(((0, 0), (2, 2)), 1.0)
  expect blocks(arrow(each(((0, 2), (2, 0)), ((1, 1), (2, 0)), ((2, 2), (0, 0))), 1.0), seam)
  expect not blocks(arrow(each(((0, 0), (2, 1)), ((2, 2), (3, 3)), ((3, 3), (3, 0))), 1.0), seam)
}

test "as edges are added, a seam is blocked just if one of them touches it" (seed: u32) {
  var rng = random.new(seed)
  (size, scale) = (rng.between(2, 30), F64(1).ldexp([-1074, 0, 190][rng.below(3)]))
  var obstacles = Obstacles.new(), edges = List<(Cell, Cell)>()
  for _ in 0..30 {
    added = List.filled_by(rng.below(4), _ => any_edge(edit rng, size))
    obstacles.add(added.map(edge => arrow(edge, scale)))
    edges.extend(added)

    seam = any_edge(edit rng, size)
    expect obstacles.block(arrow(seam, scale))
      == edges.any(edge => grid.meets_between_ends(seam, edge))
  }
}
