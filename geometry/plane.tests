import vectors { vec2 }

test "a turn on a grid agrees with whole numbers, at any scale" (xs: [i8; 3], ys: [i8; 3]) {
  scale = F64(1).ldexp(each(-1074, -500, 0, 1000))
  [a, b, c] = [0, 1, 2].map(i => vec2(F64(xs[i]), F64(ys[i])) * scale) else panic("three points")
  area = (Int(xs[1]) - xs[0]) * (Int(ys[2]) - ys[0]) - (Int(ys[1]) - ys[0]) * (Int(xs[2]) - xs[0])
  expect turn(a, b, c) == if area > 0 { Turn.left } else if area < 0 { :right } else { :straight }
}

test "a point that's off a line by the last bit is on the right side of it" {
  steps = each(-3..=3)
  near = vec2(0.5, 0.5 + F64(steps) * F64.epsilon() / 2.0)
  expected = if steps > 0 { Turn.left } else if steps < 0 { :right } else { :straight }
  expect turn(near, vec2(12.0, 12.0), vec2(24.0, 24.0)) == expected
}

test "a small loop far from the origin has its exact area" {
  corners = [vec2(1e15, 1e15), vec2(1e15 + 3.0, 1e15), vec2(1e15, 1e15 + 1.0)]
  expect signed_area(corners) == 1.5
  expect signed_area(corners.reversed()) == -1.5
}
