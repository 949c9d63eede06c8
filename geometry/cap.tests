import random
import vectors { vec2 }
import ./grid
import ./nesting
import ./shapes { polygon, rectangle, rings_of, square, star }

// Triangles that all face up, and whose unshared edges are just the loops' own, cover the area
// between the loops exactly once.
fn check_fill(loops: [List<Point>], chosen: [Size]) {
  rings = rings_of(loops)
  points = loops.flat_map(each_loop => each_loop)
  triangles = fill(rings, chosen)
  var edges = Set<(Int, Int)>()
  for [a, b, c] in triangles {
    expect plane.signed_area([points[a], points[b], points[c]]) > 0.0
    edges.extend([(a, b), (b, c), (c, a)])
  }

  var rim = Set<(Int, Int)>()
  for index in chosen {
    for i, corner in rings[index].corners {
      next = rings[index].corner(i + 1)
      rim.add(
        if index == chosen[0] { (corner.vertex, next.vertex) } else { (next.vertex, corner.vertex) }
      )
    }
  }

  expect edges.size == 3 * triangles.size
  expect edges.filter(((a, b)) => not edges.has((b, a))) == rim
  expect triangles.size == rim.size + 2 * chosen.size - 4
}

test "a cap fills a comb, whichever way it points" {
  comb = polygon([(0, 0), (5, 0), (5, 3), (4, 3), (4, 1), (3, 1), (3, 3), (2, 3), (2, 1), (0, 1)])
  turn = each(vec2(1.0, 0.0), vec2(0.0, 1.0), vec2(-1.0, 0.0), vec2(0.0, -1.0))
  check_fill([comb.map(point => point.rotate(turn))], [0])
}

test "corners that are in line are all used" {
  check_fill(
    [polygon([(0, 0), (1, 0), (2, 0), (3, 0), (2, 1), (1, 2), (0, 3), (0, 2), (0, 1)])],
    [0],
  )
}

test "a cap leaves open the holes that it's given, and covers any others" {
  loops = [square(5), rectangle(-3, -3, -1, 3), rectangle(1, -3, 3, 3)]
  check_fill(loops, [0, 1, 2])
  check_fill(loops, [0, 2])
}

test "jagged loops are filled" (seed: u32) {
  var rng = random.new(seed)
  check_fill([star(edit rng, rng.between(3, 100), vec2(0.0, 0.0))], [0])
}

test "each loop of a nest is filled round the loops inside it" (seed: u32) {
  var rng = random.new(seed)
  loops = grid.nest(edit rng).map(cells => polygon(cells))
  nestings = nesting.nest(rings_of(loops))
  for i in 0..loops.size {
    var chosen: List<Size> = [i]
    for j, inner in nestings {
      if inner.parent == i { chosen.push(j) }
    }

    check_fill(loops, chosen)
  }
}
