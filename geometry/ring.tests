import random
import vectors { vec2 }
import ./shapes { polygon, restarted, rings_of, star }

test "a ring runs counterclockwise from its leftmost corner, and remembers its vertices" {
  ring = Ring.of(polygon([(2, 3), (2, 0), (0, 0), (0, 3)]), 10) else panic("four corners")
  expect ring.corners.map(corner => corner.vertex) == [12, 11, 10, 13]
  expect ring.area == 6.0
}

test "a point that's repeated in a row is one corner" {
  ring = Ring.of(polygon([(0, 0), (1, 0), (1, 0), (0, 1), (0, 0)]), 0) else panic("three corners")
  expect ring.corners.map(corner => corner.at) == polygon([(0, 0), (1, 0), (0, 1)])
}

test "a ring needs three corners" {
  expect Ring.of([], 0) is none
  expect Ring.of(polygon([(1, 1), (1, 1), (1, 1)]), 0) is none
  expect Ring.of(polygon([(0, 0), (1, 1), (0, 0)]), 0) is none
}

test "a loop's start and direction don't change its ring" (seed: u32) {
  var rng = random.new(seed)
  points = star(edit rng, rng.between(3, 20), vec2(0.0, 0.0))
  rings = rings_of([points, restarted(edit rng, points)])
  expect rings[0].corners.map(corner => corner.at) == rings[1].corners.map(corner => corner.at)
  expect rings[0].area == rings[1].area
}
