import vectors { vec2 }

test "a turn on a grid agrees with whole numbers, at any scale" (xs: [i8; 3], ys: [i8; 3]) {
  scale = F64(1).ldexp(each(-1074, -500, 0, 1000))
  [a, b, c] = [0, 1, 2].map(i => vec2(F64(xs[i]), F64(ys[i])) * scale) else panic("three points")
  area = (Int(xs[1]) - xs[0]) * (Int(ys[2]) - ys[0]) - (Int(ys[1]) - ys[0]) * (Int(xs[2]) - xs[0])
  expect turn(a, b, c) == if area > 0 { Turn.left } else if area < 0 { :right } else { :straight }
}

type Small = Int where -3 <= it <= 3

test "arrows on a grid agree with whole numbers, at any scale" (xs: [Small; 4], ys: [Small; 4]) {
  [a, b, c, d] = [0, 1, 2, 3].map(i => vec2(F64(xs[i]), F64(ys[i]))) else panic("four points")
  (one, other) = (F64(1).ldexp(each(-1074, 0, 200)), F64(1).ldexp(each(-1074, 0, 200)))
  (first, second) = (Arrow { from: a * one, to: b * one }, Arrow { from: c * other, to: d * other })
  area = (b - a).cross(d - c)
  expected = if area > 0.0 { Turn.left } else if area < 0.0 { :right } else { :straight }
  expect first.turn_to(second) == expected
  expect first.points_along(second) == (area == 0.0 and (b - a).dot(d - c) > 0.0)
}

test "arrows that only rounding would make parallel aren't" {
  diagonal = Arrow { from: vec2(5.0, 0.0), to: vec2(7.0, 2.0) }
  (x, expected) = each((-5e-324, Turn.right), (0.0, Turn.straight), (5e-324, Turn.left))
  near = Arrow { from: vec2(x, 0.0), to: vec2(1e60, 1e60) }
  expect diagonal.turn_to(near) == expected
  expect diagonal.points_along(near) == (x == 0.0)
}

test "a point that's off a line by the last bit is on the right side of it" {
  steps = each(-3..=3)
  near = vec2(0.5, 0.5 + F64(steps) * F64.epsilon() / 2.0)
  expected = if steps > 0 { Turn.left } else if steps < 0 { :right } else { :straight }
  expect turn(near, vec2(12.0, 12.0), vec2(24.0, 24.0)) == expected
}

test "a small loop far from the origin has its exact area" {
  corners = [vec2(1e15, 1e15), vec2(1e15 + 3.0, 1e15), vec2(1e15, 1e15 + 1.0)]
  expect signed_area(corners) == 1.5
  expect signed_area(corners.reversed()) == -1.5
}
