import random
import vectors { vec2 }
import ./grid
import ./plane { Point }
import ./shapes { polygon, rectangle, rings_of, square }

fn seams_of(loops: [List<Point>], limbs: [Size]) -> List<List<Point>>? {
  rings = rings_of(loops)
  var level = Obstacles.new()
  level.add(rings.flat_map(each_ring => each_ring.sides()))
  (try tie(rings, limbs, level)).map(seam => [seam.from.at, seam.to.at])
}

test "of equal seams, the one whose lesser end is least is taken, and then it goes by the other" {
  expect seams_of([rectangle(3, 0, 5, 2), rectangle(0, 0, 2, 2)], [0, 1])
    == [polygon([(2, 0), (3, 0)])]
  expect seams_of([polygon([(-3, 0), (-5, 1), (-5, -1)]), square(1)], [0, 1])
    == [polygon([(-3, 0), (-1, -1)])]
}

test "a seam that's shorter by less than a rounding error is taken" {
  tip = vec2(each(5e-324, 1e-200, 1e-17), 2.0)
  left = polygon([(-2, 0), (0, 0)]) + [tip]
  expect seams_of([left, rectangle(1, 0, 3, 2)], [0, 1]) == [[tip, vec2(1.0, 2.0)]]
}

test "seams that are equal tie, though their lengths round apart" (seed: u32) {
  var rng = random.new(seed)
  scale = F64(rng.between(1, 1 << 48))
  loops = [[(0, 0), (-1, 0), (0, -1)], [(3, 4), (5, 0), (9, 9)]].map(
    cells => polygon(cells).map(at => at * scale)
  )
  expect seams_of(loops, [0, 1]) == [[loops[0][0], loops[1][0]]]
}

test "limbs with another loop between them can't be tied" {
  expect seams_of([square(1), rectangle(2, -9, 3, 9), rectangle(4, 0, 5, 1)], [0, 2]) is none
}

test "a seam doesn't cross an earlier one of its own fork" {
  // Four blocks leave just a crossroads free, and a limb points down each road.
  blocks = [(1, 1), (-9, 1), (1, -9), (-9, -9)].map(((x, y)) => rectangle(x, y, x + 8, y + 8))
  limbs = [(1, 0), (0, 1), (-1, 0), (0, -1)].map(((x, y)) => {
    polygon([(10 * x, 10 * y), (12 * x - y, 12 * y - x), (12 * x + y, 12 * y + x)])
  })

  // A fifth limb can be tied to the first two, so it would take both roads to tie them all.
  loops = limbs + blocks + [rectangle(40, 40, 41, 41)]
  expect seams_of(loops, [0, 1, each(2, 3), 8]) is not none
  expect seams_of(loops, [0, 1, 2, 3, 8]) is none
}

test "the seams are those that sorting every pair of corners gives, at any scale" (seed: u32) {
  var rng = random.new(seed)
  loops = if rng.chance(0.2) { grid.nest(edit rng, moves: 40) } else { grid.scatter(edit rng, 30) }

  limbs = List.filled_by(loops.size, i => Size(i)).filter(i => i < 2 or rng.chance(0.5))
  if limbs.size < 2 { return }

  scale = F64(rng.between(1, 1 << 40)).ldexp([-520, 0, 140][rng.below(3)])
  expected = grid.seams(limbs.map(i => loops[i]), loops.flat_map(cells => grid.edges_of(cells)))
  expect seams_of(loops.map(cells => polygon(cells).map(at => at * scale)), limbs)
    == expected.map(seams => seams.map(((a, b)) => polygon([a, b]).map(at => at * scale)))
}
