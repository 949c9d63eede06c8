// What the tests read from a mesh, and the checks that they share.
import graph
import vectors { Vec3 }
import /skinning { Mesh, Triangle }

// The indexes of each band's lower and upper loops.
pub fn joins(mesh: Mesh) -> List<(Size, Size)> {
  mesh.bands.map(band => (band.lower.index, band.upper.index))
}

pub fn areas(mesh: Mesh) -> List<Text> { mesh.bands.map(band => band.area.to_fixed(4)) }

// This is only the solid's volume if the surface is closed and faces out.
pub fn volume(mesh: Mesh) -> F64 {
  at = mesh.vertices
  mesh.triangles().sum(([a, b, c]) => at[a].dot(at[b].cross(at[c]))) / 6.0
}

pub fn piece_count(triangles: [Triangle]) -> Size {
  var pieces = graph.UnionFind.new()
  for [a, b, c] in triangles {
    _ = pieces.union(a, b)
    _ = pieces.union(a, c)
  }

  Set.of(triangles.map(triangle => pieces.find(triangle[0]))).size
}

pub fn places(mesh: Mesh, triangles: [Triangle]) -> List<Vec3<F64>> {
  triangles.flat_map(triangle => triangle.map(vertex => mesh.vertices[vertex]))
}

// Every edge is used once in each direction. A loop that joins nothing is a sheet with a cap on
// each face, so the edges across it are used twice. So is a seam that's also an edge of a cap.
pub fn check_closed(mesh: Mesh) {
  var counts = Map<(Int, Int), Int>(), is_joined = Set<Int>()
  for [a, b, c] in mesh.triangles() {
    for edge in [(a, b), (b, c), (c, a)] { counts.increment(edge) }
  }

  walls = mesh.bands.flat_map(band => band.triangles) + mesh.forks.flat_map(fork => fork.triangles)
  is_joined.extend(walls.flat_map(triangle => triangle))

  seams = mesh.forks.flat_map(fork => fork.seams)
  lids = mesh.caps.flat_map(cap => cap.triangles)
  shared = seams.filter(([a, b]) => lids.any(face => face.has(a) and face.has(b)))
  for (a, b), count in counts {
    expect counts.get((b, a)) == count
    if shared.has([a, b]) or shared.has([b, a]) {
      expect count == 2
      continue
    }

    expect count == 1 or (count == 2 and not is_joined.has(a) and not is_joined.has(b))
  }
}

pub fn check_same_surface(before: Mesh, after: Mesh) {
  expect places(before, before.triangles()) == places(after, after.triangles())
  expect before.bands.map(band => band.area) == after.bands.map(band => band.area)
  expect before.bands.map(band => band.is_tangled) == after.bands.map(band => band.is_tangled)
  expect before.branches == after.branches
  expect seam_ends(before) == seam_ends(after)
  expect before.forks.map(fork => (fork.area, fork.is_tangled))
    == after.forks.map(fork => (fork.area, fork.is_tangled))
}

fn seam_ends(mesh: Mesh) -> List<Vec3<F64>> {
  mesh.forks.flat_map(fork => fork.seams).flat_map(seam => seam.map(end => mesh.vertices[end]))
}
