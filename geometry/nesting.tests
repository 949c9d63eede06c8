import random
import ./grid { Cell }
import ./shapes { polygon, rectangle, rings_of, square }

test "a post stands in a hole, beside a loop that's on its own" {
  nestings = nest(rings_of([square(1), rectangle(5, 0, 6, 1), square(3), square(2).reversed()]))
  expect nestings.map(nesting => nesting.parent) == [3, none, none, 2]
  expect nestings.map(nesting => nesting.is_hole()) == [false, false, false, true]
}

test "a loop may not cross or touch itself" {
  bow_tie = polygon([(0, 0), (2, 2), (2, 0), (0, 2)])
  flat = polygon([(0, 0), (1, 1), (2, 2)])
  pinched = polygon([(0, 0), (4, 0), (4, 2), (2, 0), (0, 2)])
  twice_round = square(1) + square(1)
  expect nest(rings_of([each(bow_tie, flat, pinched, twice_round)])) fails Collision {
    first: 0,
    second: 0,
  }
}

test "two loops may not cross, touch or be the same" {
  other = each(rectangle(0, 0, 3, 3), rectangle(2, 2, 3, 3), rectangle(2, 0, 3, 1), square(2))
  expect nest(rings_of([square(2), other])) fails Collision { first: 0, second: 1 }
}

fn collides(loops: [List<Cell>], a: Size, b: Size) -> Bool {
  if a == b { grid.meets_itself(loops[a]) } else { grid.loops_meet(loops[a], loops[b]) }
}

fn check_against_grid(loops: [List<Cell>]) {
  nestings = nest(rings_of(loops.map(cells => polygon(cells)))) catch found {
    expect collides(loops, found.first, found.second)
    return
  }

  for i, nesting in nestings {
    var around = List<Size>()
    for j, other in loops {
      expect not collides(loops, i, j)
      if j != i and grid.encloses(other, loops[i][0]) { around.push(j) }
    }

    expect nesting.depth == around.size
    expect nesting.parent == around.max_by(j => nestings[j].depth)
  }
}

test "scribbles collide just when some two of their edges meet" (seed: u32) {
  var rng = random.new(seed)
  for _ in 0..100 {
    size = rng.between(2, 8)
    check_against_grid(List.filled_by(rng.between(1, 3), _ => grid.scribble(edit rng, size)))
  }
}

test "drawn loops nest as a plain count says, until a corner is moved onto or over an edge" (
  seed: u32,
) {
  var rng = random.new(seed)
  var loops = grid.nest(edit rng)
  check_against_grid(loops)

  cell = (rng.below(25), rng.below(25))
  if not loops[0].has(cell) { loops[0][0] = cell }
  check_against_grid(loops)
}
