// A plain model of the rules for stitching. It takes the branches as the mesh lists them, and
// joining.tests checks those.
import math { tau }
import vectors { vec3 }
import /geometry/grid { Cell }
import /skinning { Fork, Mesh, Pair }
import ../helpers/meshes { check_closed, places }
import ./cuts
import ./walls { Place }

// The loops of each level, from the bottom up.
pub type Stack = List<List<List<Cell>>>

fn raised(cells: [Cell], level: Size) -> List<Place> {
  cells.map(((x, y)) => vec3(F64(x), F64(y), F64(level)))
}

fn bearing(from: Cell, to: Cell) -> F64 { F64(to.1 - from.1).atan2(F64(to.0 - from.0)) }

fn outline_round(limbs: [List<Cell>], seams: List<(Cell, Cell)>) -> List<Cell> {
  edges = limbs.flat_map(cells => grid.edges_of(cells)) + seams + seams.map(((a, b)) => (b, a))
  var cells: List<Cell> = [edges[0].0, edges[0].1]
  for i in 2..edges.size {
    back = bearing(cells[i - 1], cells[i - 2])
    ahead = edges.filter(edge => edge.0 == cells[i - 1])
    next = ahead.min_by(((a, b)) => bearing(a, b) + if bearing(a, b) <= back { tau } else { 0.0 })
    cells.push((next else panic("an edge leaves each corner")).1)
  }

  cells
}

pub fn check_stitching(stack: Stack, mesh: Mesh, pairs: [Pair] = []) {
  var edges = stack.map(level => level.flat_map(cells => grid.edges_of(cells))), count = 0
  for branch in mesh.branches {
    branches_back =
      mesh.branches.any(other => other.side != branch.side and branch.limbs.has(other.trunk))
    level = branch.limbs[0].level
    limbs = branch.limbs.map(id => grid.counterclockwise(stack[level][id.index]))
    is_named = pairs.any(((a, b)) => {
      Set.of([a.level, b.level]) == Set.of([branch.trunk.level, level])
        and [a, b].any(id => id == branch.trunk or branch.limbs.has(id))
    })

    seams = (if branches_back or is_named { none } else { grid.seams(limbs, edges[level]) }) else {
      expect not branch.is_stitched
      continue
    }

    trunk = raised(
      grid.counterclockwise(stack[branch.trunk.level][branch.trunk.index]),
      branch.trunk.level,
    )
    outline = raised(outline_round(limbs, seams), level)
    least = walls.least_area(trunk, outline)
    expect branch.is_stitched == (least is not none)
    area = least else continue

    (fork, at) = (mesh.forks[count], mesh.vertices)
    expect fork.trunk == branch.trunk and fork.limbs == branch.limbs and fork.side == branch.side
    expect fork.seams.map(seam => seam.map(end => at[end]))
      == seams.map(((a, b)) => raised([a, b], level))
    expect fork.area.is_near(area, 1e-9)
    expect fork.triangles.sum(([a, b, c]) => walls.area_of(at[a], at[b], at[c])).is_near(area, 1e-9)
    check_corners(fork, mesh, trunk + outline)
    is_solid = grid.is_solid(stack[branch.trunk.level], branch.trunk.index)
    cuts.check_by_cutting(fork.triangles, at, fork.is_tangled, is_solid)
    edges[level].extend(seams)
    count += 1
  }

  expect mesh.forks.size == count
  check_closed(mesh)
}

// There's a triangle for each of these corners, they use just those, and no edge is used twice
// over.
fn check_corners(fork: Fork, mesh: Mesh, corners: [Place]) {
  used = places(mesh, fork.triangles)
  expect fork.triangles.size == corners.size
  expect corners.all(corner => used.has(corner)) and used.all(corner => corners.has(corner))
  expect Set.of(fork.triangles.flat_map(([a, b, c]) => [(a, b), (b, c), (c, a)])).size == used.size
}
