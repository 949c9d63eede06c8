import ./shapes { polygon, rectangle, rings_of }

// The loops' points are numbered from 0, and each seam is given by the numbers of its ends.
fn outline_of(loops: [List<Point>], ends: [(Size, Size)]) -> Outline {
  points = loops.flat_map(corners => corners)
  seams = ends.map(((a, b)) => Seam {
    from: Corner { at: points[a], vertex: a },
    to: Corner { at: points[b], vertex: b },
  })

  Outline.around(rings_of(loops), List.filled_by(loops.size, i => i), seams)
}

fn Outline.vertices(self) -> List<Size> { @corners.map(corner => corner.vertex) }

test "two tied rings are two lobes" {
  outline = outline_of([rectangle(0, 0, 3, 2), polygon([(4, 0), (5, 2), (6, 0)])], [(1, 4)])
  expect outline.vertices() == [1, 4, 6, 5, 4, 1, 2, 3, 0]
  expect outline.roles[..4] == [:plain, :opens_lobe, :plain, :closes_lobe]
  expect outline.roles[4..] == [:plain, :opens_lobe, :plain, :plain, :closes_lobe]
}

test "a ring with seams at two corners is passed once on each side, and isn't a lobe" {
  outline = outline_of([0, 2, 4].map(x => rectangle(x, 0, x + 1, 1)), [(1, 4), (5, 8)])
  expect outline.vertices() == [1, 4, 5, 8, 9, 10, 11, 8, 5, 6, 7, 4, 1, 2, 3, 0]
  expect outline.lobe_count() == 2
}

test "seams that share a corner are taken counterclockwise, and their ring is still a lobe" {
  loops = [
    polygon([(0, 0), (-1, -3), (1, -3)]),
    polygon([(-2, each(1, 0, -1)), (-2, 3), (-4, 1)]),
    polygon([(2, each(1, 0, -1)), (4, 1), (2, 3)]),
  ]

  outline = outline_of(loops, [(0, 3), (0, 6)])
  expect outline.vertices() == [0, 3, 4, 5, 3, 0, 1, 2, 0, 6, 7, 8, 6]
  expect outline.lobe_count() == 3
}
