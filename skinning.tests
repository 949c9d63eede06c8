import vectors { vec2, vec3 }
import ./geometry/shapes { polygon, rectangle, square }
import ./tests/helpers/stacks { id, refusal, stacked }

test "a square and a triangle are joined by seven triangles, through the points as given" {
  mesh = skin(stacked([[square(2)], [polygon([(0, 1), (1, 0), (-1, 0)])]]))
  expect mesh.bands.map(band => (band.lower, band.upper)) == [(id(0, 0), id(1, 0))]
  expect mesh.bands[0].triangles.size == 7
  expect mesh.vertices.size == 7
  expect mesh.vertices[0] == vec3(-2.0, -2.0, 0.0) and mesh.vertices[5] == vec3(1.0, 0.0, 1.0)
}

test "levels may come in any order" {
  mesh = skin([2.0, -5.0, 0.5].map(height => Level { height, loops: [square(1)] }))
  expect mesh.bands.map(band => (band.lower, band.upper))
    == [(id(1, 0), id(2, 0)), (id(2, 0), id(0, 0))]
  expect mesh.bands.map(band => band.area) == [44.0, 12.0]
}

test "nothing is joined across a level with no loops" {
  expect skin(stacked([[square(1)], [], [square(1)]])).bands.is_empty()
}

test "a loop that ends with its first point again has no extra corner" {
  closed = square(1) + [square(1)[0]]
  mesh = skin(stacked([[closed], [closed]]))
  expect mesh.vertices.size == 10 and mesh.bands[0].triangles.size == 8
}

// A band from square(1) to this is upright, but has to be searched for, since it isn't a copy.
const five_cornered_square: Loop = square(1) + [vec2(-1.0, 0.0)]

test "the largest and smallest loops have the right area" {
  size = each(max_coordinate, 1e-60)
  loops = [square(1).map(at => at * size)]
  upper = each(square(1), five_cornered_square).map(at => at * size)
  mesh = skin([Level { height: -size, loops }, Level { height: size, loops: [upper] }])
  expect (mesh.bands[0].area / (size * size)).is_near(16.0, 1e-12)
}

test "a band between levels that are next to no distance apart has the right area" {
  (loops, gap) = ([square(1)], each(1e-150, 1e-160, 1e-170, 1e-300))
  upper = each(square(1), five_cornered_square)
  mesh = skin([Level { height: 0.0, loops }, Level { height: gap, loops: [upper] }])
  expect (mesh.bands[0].area / gap).is_near(8.0, 1e-12)
}

test "a number that's out of range is refused" {
  bad = each(F64.nan(), F64.infinity(), -1e61)
  expect skin([Level { height: bad, loops: [] }]) fails :bad_height(0)
  points = square(1) + [each(vec2(bad, 0.0), vec2(0.0, bad))]
  expect skin(stacked([[], [square(5), points]])) fails :bad_coordinate(LoopId {
    level: 1,
    index: 1,
  })
}

fn message(levels: [Level]) -> Text { "{refusal(levels)}" }

test "a refusal says what's wrong, and where" {
  expect message([Level { height: F64.nan(), loops: [] }])
    == "the height of level 0 isn't a number from -1e+60 to 1e+60"
  expect message(stacked([[square(1).map(at => at * 1e61)]]))
    == "loop 0 of level 0 has a coordinate that isn't a number from -1e+60 to 1e+60"
  expect message([0.0, 1.0, -0.0].map(height => Level { height, loops: [] }))
    == "levels 0 and 2 are at the same height"
  expect message(stacked([[square(1), polygon([(5, 5), (6, 6)])]]))
    == "loop 1 of level 0 has fewer than three corners"
  expect message(stacked([[], [polygon([(0, 0), (2, 2), (2, 0), (0, 2)])]]))
    == "loop 0 of level 1 crosses or touches itself"
  expect message(stacked([[square(1), rectangle(0, 0, 2, 2)]]))
    == "loop 0 of level 0 crosses or touches loop 1 of level 0"
  expect message(stacked([[square(1).map(at => at * 1e-200)]]))
    == "loop 0 of level 0 has an area of less than 1e-120"
}
