// Examples of posts, which are solids that stand in a pipe's bore.
import ../geometry/shapes { circle, rectangle, square }
import ../skinning { Branch, Level, Loop, skin }
import ./helpers/meshes { areas, joins, piece_count, volume }
import ./helpers/stacks { id, skin_two }

fn squares(radii: [Int]) -> List<Loop> { radii.map(square) }

test "a post that narrows in a straight pipe goes on" {
  mesh = skin_two(squares([10, 9, 8]), squares([10, 9, 6]))
  expect joins(mesh) == [(0, 0), (1, 1), (2, 2)] and mesh.branches.is_empty()
  expect areas(mesh)[2] == "125.2198" and volume(mesh).to_fixed(4) == "273.3333"
}

const split_post: List<Loop> = squares([10, 9]) + [rectangle(-8, -8, -1, 8), rectangle(1, -8, 8, 8)]

test "a post that splits in a straight pipe is flagged, and goes on into one limb" {
  mesh = skin_two(squares([10, 9, 8]), split_post)
  expect mesh.branches == [Branch { trunk: id(0, 2), limbs: [id(1, 2), id(1, 3)], side: :above }]
  expect joins(mesh) == [(0, 0), (1, 1), (2, 2)] and areas(mesh)[2] == "183.8862"
}

test "a post that splits in a straight pipe can be stitched" {
  mesh = skin_two(squares([10, 9, 8]), split_post, stitch: true)
  expect mesh.forks.map(fork => (fork.trunk, fork.area.to_fixed(4))) == [(id(0, 2), "208.0428")]
  ends = mesh.forks[0].seams.flat_map(seam => seam.map(end => mesh.vertices[end]))
  expect ends.map(at => (at.x, at.y)) == [(-1.0, -8.0), (1.0, -8.0)]
  expect volume(mesh).to_fixed(4) == "321.3333"
}

fn ball_in_shell(radius: F64) -> List<Level> {
  List.filled_by(19, i => {
    height = F64(i - 9)
    radii = [10.0, 9.5, radius].filter(r => r > height.abs())
    Level { height, loops: radii.map(r => circle(64, (r * r - height * height).sqrt())) }
  })
}

test "a ball in a shell is whole" {
  mesh = skin(ball_in_shell(8.5))
  expect mesh.bands.size == 52 and piece_count(mesh.triangles()) == 2
  expect volume(mesh).to_fixed(4) == "3092.7622"
}

test "a ball that fits its shell closely is whole if the shell's outside is named" {
  mesh = skin(ball_in_shell(9.0), pairs: List.filled_by(18, i => (id(i, 0), id(i + 1, 0))))
  expect mesh.bands.size == 52 and volume(mesh).to_fixed(4) == "3533.9760"
}

test "a post that's likeliest to the outside of a pipe is joined to it" {
  mesh = skin_two(squares([10, 9, 6]), squares([7, 6, 4]))
  expect joins(mesh) == [(2, 0)] and areas(mesh) == ["73.5391"]
}

test "naming the outside of a pipe that shrinks joins its bore and its post too" {
  mesh = skin_two(squares([10, 9, 6]), squares([7, 6, 4]), pairs: [(id(0, 0), id(1, 0))])
  expect areas(mesh) == ["215.0349", "189.7367", "89.4427"] and mesh.branches.is_empty()
  expect volume(mesh).to_fixed(4) == "165.3333"
}

test "a post in one of a branch's pipes isn't a limb" {
  bores: List<Loop> = [rectangle(1, 1, 6, 4), rectangle(9, 1, 12, 4)]
  upper = [rectangle(0, 0, 7, 5), rectangle(8, 0, 13, 5)] + bores + [rectangle(10, 2, 11, 3)]
  mesh = skin_two([rectangle(0, 0, 13, 5)] + bores, upper, stitch: true)
  expect mesh.branches.map(branch => branch.limbs) == [[id(1, 0), id(1, 1)]]
  expect mesh.forks.map(fork => fork.area.to_fixed(4)) == ["66.0040"]
  expect joins(mesh) == [(1, 2), (2, 3)] and mesh.caps.count(cap => cap.rim == id(1, 4)) == 2
  expect volume(mesh).to_fixed(4) == "39.3333"
}

test "a telescope's inner tube goes on as the outer one" {
  mesh = skin_two(squares([10, 9, 8, 7]), squares([8, 7, 6, 5]))
  expect joins(mesh) == [(2, 0), (3, 1)] and mesh.branches.is_empty() and volume(mesh) == 60.0
}

test "a post goes on alone where its pipe ends" {
  mesh = skin_two(squares([10, 9, 8]), squares([8]))
  expect joins(mesh) == [(2, 0)] and mesh.branches.is_empty() and volume(mesh) == 256.0
}
