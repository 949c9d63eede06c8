// A slow, plain way to tell whether a band between loops on a grid is tangled. It cuts the band at
// every height that could matter, and judges each outline as it would a given loop.
import vectors { Vec3 }
import /geometry/grid { Cell }
import /skinning { Triangle }

// An edge of the band that goes from one level to the other.
pub data Strut { lower: Cell, upper: Cell }

// A height that divides the gap in this ratio.
pub data Height { below: Int, above: Int }

// Checks that a band or a fork is called tangled just if a cut meets itself, and that otherwise it
// faces out at every height.
pub fn check_by_cutting(
  triangles: [Triangle],
  vertices: [Vec3<F64>],
  is_called_tangled: Bool,
  is_solid: Bool,
) {
  struts = struts_of(triangles, vertices)
  expect is_called_tangled == is_tangled(struts)
  if is_called_tangled { return }
  for height in heights_to_try(struts) {
    expect grid.runs_counterclockwise(cut(struts, height)) == is_solid
  }
}

// The struts in the order that the triangles lead round the band. Seen from above, the triangles
// face to the right of a walk in that order.
pub fn struts_of(triangles: [Triangle], vertices: [Vec3<F64>]) -> List<Strut> {
  var next = Map<Strut, Strut>()
  for [a, b, c] in triangles {
    edges = [(a, b), (b, c), (c, a)].map(((from, to)) => (vertices[from], vertices[to]))
    down = edges.first_where(((from, to)) => from.z > to.z) else panic("an edge goes down")
    up = edges.first_where(((from, to)) => from.z < to.z) else panic("an edge goes up")
    next[strut_between(down.1, down.0)] = strut_between(up.0, up.1)
  }

  var struts: List<Strut> = [next.keys()[0]]
  for i in 1..triangles.size {
    struts.push(next.get(struts[i - 1]) else panic("a band is a tube"))
  }

  struts
}

fn strut_between(lower: Vec3<F64>, upper: Vec3<F64>) -> Strut {
  Strut { lower: (whole(lower.x), whole(lower.y)), upper: (whole(upper.x), whole(upper.y)) }
}

fn whole(number: F64) -> Int { number.to_int() else panic("it's on a grid") }

// The outline at this height, enlarged so that it's in whole numbers.
pub fn cut(struts: [Strut], height: Height) -> List<Cell> {
  struts.map(
    strut => (
      strut.lower.0 * height.above + strut.upper.0 * height.below,
      strut.lower.1 * height.above + strut.upper.1 * height.below,
    )
  )
}

pub fn is_tangled(struts: [Strut]) -> Bool {
  heights_to_try(struts).any(height => grid.meets_itself(cut(struts, height)))
}

// Whether the outline meets itself can only change where a corner crosses the line of a side, or
// passes another corner's x or y. These are all such heights, and one in each gap that they leave.
fn heights_to_try(struts: [Strut]) -> List<Height> {
  middle = cut(struts, Height { below: 1, above: 1 })
  var changes = Set.of([Height { below: 0, above: 1 }, Height { below: 1, above: 0 }])
  for i, from in struts {
    // A side points the same way at every height, since its triangle is flat.
    next = middle[(i + 1) % middle.size]
    for (x, y) in [(next.1 - middle[i].1, middle[i].0 - next.0), (1, 0), (0, 1)] {
      for strut in struts {
        low = x * (strut.lower.0 - from.lower.0) + y * (strut.lower.1 - from.lower.1)
        high = x * (strut.upper.0 - from.upper.0) + y * (strut.upper.1 - from.upper.1)
        if low * high >= 0 { continue }
        common = low.abs().gcd(high.abs())
        changes.add(Height { below: low.abs() / common, above: high.abs() / common })
      }
    }
  }

  var stops = changes.keys()
  stops.sort_with((a, b) => a.below * b.above < b.below * a.above)
  stops[1..stops.size - 1] + List.filled_by(stops.size - 1, i => Height {
    below: stops[i].below + stops[i + 1].below,
    above: stops[i].above + stops[i + 1].above,
  })
}
