// Examples of branches that are stitched, and of those that can't be.
import ../geometry/shapes { polygon, rectangle }
import ../skinning { Branch, Fork, Loop, Mesh, Pair, skin }
import ./helpers/meshes { piece_count, volume }
import ./helpers/stacks { bores, closed_mesh, id, pipe, stacked, walls }

fn stitched(loops: [List<Loop>], pairs: [Pair] = []) -> Mesh {
  closed_mesh(loops, stitch: true, pairs: pairs)
}

fn seams_of(fork: Fork, mesh: Mesh) -> Text {
  at = mesh.vertices
  fork.seams.map(([a, b]) => "({at[a].x},{at[a].y})-({at[b].x},{at[b].y})").join(" ")
}

// Expects each fork's seams, its number of triangles and its area.
fn check_forks(mesh: Mesh, expected: List<(Text, Int, Text)>, are_tangled: Bool = false) {
  expect mesh.forks.map(fork => (seams_of(fork, mesh), fork.triangles.size, fork.area.to_fixed(4)))
    == expected
  expect mesh.forks.all(fork => fork.is_tangled == are_tangled)
}

fn check_solid(mesh: Mesh, pieces: Size, expected_volume: Str) {
  expect piece_count(mesh.triangles()) == pieces
  expect volume(mesh).to_fixed(4) == expected_volume
}

test "a branch is stitched into one piece, but only if that's asked for" {
  limbs = [rectangle(0, 0, 3, 2), polygon([(4, 0), (5, 2), (6, 0)])]
  mesh = stitched([[rectangle(0, 0, 6, 2)], limbs])
  branch = Branch { trunk: id(0, 0), limbs: [id(1, 0), id(1, 1)], side: :above, is_stitched: true }
  expect mesh.branches == [branch] and mesh.bands.is_empty() and mesh.caps.size == 3
  check_forks(mesh, [("(3,0)-(4,0)", 13, "20.7803")])
  check_solid(mesh, 1, "10.6667")

  plain = skin(stacked([[rectangle(0, 0, 6, 2)], limbs]))
  expect plain.branches == [Branch { ..branch, is_stitched: false }] and plain.forks.is_empty()
  check_solid(plain, 2, "9.0000")
}

test "a ring's upper fork takes another seam than its lower one" {
  whole = rectangle(0, 0, 5, 2)
  mesh = stitched([[whole], [rectangle(0, 0, 2, 2), rectangle(3, 0, 5, 2)], [whole]])
  check_forks(mesh, [("(2,0)-(3,0)", 14, "20.0164"), ("(2,2)-(3,2)", 14, "20.0164")])
  expect mesh.forks.map(fork => (fork.trunk, fork.side)) == [(id(0, 0), :above), (id(2, 0), :below)]
  expect mesh.triangles().size == 32
  check_solid(mesh, 1, "18.6667")
}

test "seams may share a corner" {
  mesh = stitched([
    [rectangle(-4, -4, 4, 4)],
    [
      polygon([(0, 0), (-1, -3), (1, -3)]),
      polygon([(-2, 1), (-2, 3), (-4, 1)]),
      polygon([(2, 1), (4, 1), (2, 3)]),
    ],
  ])

  check_forks(mesh, [("(-2,1)-(0,0) (0,0)-(2,1)", 17, "75.0815")])
  check_solid(mesh, 1, "42.3333")
}

test "a fork stays open where a wall that pinches would have less area" {
  limbs = [polygon([(4, 2), (0, 5), (5, 5)]), polygon([(2, 6), (6, 7), (8, 6)])]
  mesh = stitched([[polygon([(1, 8), (0, 3), (6, 4)])], limbs])
  check_forks(mesh, [("(0,5)-(2,6)", 11, "49.2992")])
}

test "a tangled fork is returned all the same" {
  limbs = [polygon([(8, 0), (6, 4), (3, 6)]), polygon([(0, 8), (5, 1), (2, 6)])]
  mesh = stitched([[polygon([(3, 3), (7, 3), (1, 1)])], limbs])
  check_forks(mesh, [("(2,6)-(3,6)", 11, "44.2953")], are_tangled: true)
}

test "a bore that splits before its wall is stitched, and goes on through the wall's fork" {
  mesh = stitched([pipe, [pipe[0]] + bores, walls + bores])
  check_forks(mesh, [("(3,1)-(6,1)", 14, "27.1892"), ("(4,0)-(5,0)", 14, "46.0058")])
  expect mesh.bands.map(band => (band.lower, band.upper, band.area))
    == [(id(0, 0), id(1, 0), 26.0), (id(1, 1), id(2, 2), 8.0), (id(1, 2), id(2, 3), 8.0)]
  check_solid(mesh, 1, "50.6667")
}

test "a bore that splits together with its wall is flagged, and isn't stitched" {
  mesh = stitched([pipe, walls + bores])
  check_forks(mesh, [("(4,0)-(5,0)", 14, "46.0058")])
  expect mesh.branches == [
    Branch { trunk: id(0, 0), limbs: [id(1, 0), id(1, 1)], side: :above, is_stitched: true },
    Branch { trunk: id(0, 1), limbs: [id(1, 2), id(1, 3)], side: :above, is_stitched: false },
  ]

  expect mesh.bands.map(band => (band.lower, band.upper)) == [(id(0, 1), id(1, 2))]
  expect mesh.caps.any(cap => cap.rim == id(1, 3) and cap.side == :below)
}

test "a fork isn't tangled by meeting a cap along its seam" {
  mesh = stitched([pipe, [pipe[0]] + bores])
  check_forks(mesh, [("(3,1)-(6,1)", 14, "27.1892")])
  expect mesh.caps[1].openings == mesh.forks[0].limbs
}

test "a hole can fork within one limb of a fork, and the two are listed in the order given" {
  limbs = [rectangle(0, 0, 9, 4), rectangle(10, 0, 12, 4)]
  levels: List<List<Loop>> = [[pipe[1], rectangle(0, 0, 12, 4)], limbs + bores]
  mesh = stitched(each(levels, levels.reversed()))
  expect mesh.forks.map(fork => seams_of(fork, mesh)) == ["(3,1)-(6,1)", "(9,0)-(10,0)"]
}

fn check_left_alone(loops: [List<Loop>], branch_count: Size) {
  mesh = stitched(loops)
  expect mesh == skin(stacked(loops)) and mesh.branches.size == branch_count
}

test "a branch isn't stitched if one of its limbs branches back" {
  lower = [rectangle(0, 0, 4, 2), rectangle(5, 0, 8, 2)]
  check_left_alone([lower, [rectangle(0, 0, 2, 2), rectangle(3, 0, 8, 2)]], 2)
}

const wedge: Loop = polygon([(-9, -4), (9, -4), (0, 9)])

const five_posts: List<Loop> = [
  rectangle(-1, -1, 1, 1),
  rectangle(2, 2, 3, 3),
  rectangle(-3, 2, -2, 3),
  rectangle(-3, -3, -2, -2),
  rectangle(2, -3, 3, -2),
]

test "a branch isn't stitched if every wall pinches" { check_left_alone([[wedge], five_posts], 1) }

test "a branch that isn't stitched leaves its seams for the next" {
  mesh = stitched([[wedge], five_posts, [rectangle(-4, -4, 4, 4)]])
  expect mesh.branches.map(branch => branch.is_stitched) == [false, true]
  expect seams_of(mesh.forks[0], mesh) == "(-2,-2)-(-1,-1) (-2,2)-(-1,1) (1,-1)-(2,-2) (1,1)-(2,2)"
}

const ring: List<List<Loop>> = [
  [rectangle(0, 0, 5, 2)],
  [rectangle(0, 0, 2, 2), rectangle(3, 0, 5, 2)],
  [rectangle(0, 0, 5, 2)],
]

test "a branch with a named pair isn't stitched, and leaves its seam for the next" {
  mesh = stitched(ring, [(id(0, 0), id(1, 1))])
  expect mesh.bands.map(band => (band.lower, band.upper, band.area.to_fixed(4)))
    == [(id(0, 0), id(1, 1), "15.3246")]
  expect mesh.branches.map(branch => branch.is_stitched) == [false, true]
  expect mesh.caps.any(cap => cap.rim == id(1, 0) and cap.side == :below)
  check_forks(mesh, [("(2,0)-(3,0)", 14, "20.0164")])
  check_solid(mesh, 1, "16.3333")
}

test "a branch isn't stitched if its trunk or a limb is paired with a loop outside it" {
  (pair, are_stitched) = each(
    ((id(0, 0), id(1, 2)), [false, true]),
    ((id(0, 1), id(1, 1)), [false, true]),
    ((id(1, 2), id(2, 0)), [true, false]),
    ((id(1, 0), id(2, 1)), [true, false]),
    ((id(0, 1), id(1, 2)), [true, true]),
  )

  mesh = stitched(ring.map(loops => loops + [rectangle(8, 0, 9, 2)]), [pair])
  expect mesh.branches.map(branch => branch.is_stitched) == are_stitched
}
