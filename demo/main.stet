// Skins slices of a forked vase, and prints the mesh as an OBJ file. Its stem is solid, and each of
// its two necks is hollow.
import math { tau }
import vectors { vec2 }
import ../skinning { Level, Loop, Mesh }

fn oval(center_x: F64, width: F64, depth: F64, corner_count: Size) -> Loop {
  List.filled_by(corner_count, i => {
    angle = tau * F64(i) / F64(corner_count)
    vec2(center_x + width * angle.cos(), depth * angle.sin())
  })
}

fn stem(height: F64, width: F64, depth: F64) -> Level {
  Level { height, loops: [oval(0.0, width, depth, 40)] }
}

// The inner loop of each pair is a hole.
fn necks(height: F64, spread: F64, radius: F64) -> Level {
  bore = radius - 0.2
  loops = [-spread, spread].flat_map(x => [oval(x, radius, radius, 28), oval(x, bore, bore, 19)])
  Level { height, loops }
}

fn vase() -> List<Level> {
  [
    stem(0.0, 2.4, 2.0),
    stem(0.5, 1.4, 1.3),
    stem(2.0, 1.1, 1.0),
    stem(3.5, 1.8, 1.2),
    stem(4.9, 2.6, 1.3),
    necks(5.0, 1.2, 1.1),
    necks(6.5, 1.9, 0.9),
    necks(8.0, 2.3, 0.8),
    necks(9.0, 2.5, 1.2),
  ]
}

fn print_obj(mesh: Mesh) {
  for vertex in mesh.vertices { Console.print("v {vertex.x} {vertex.y} {vertex.z}") }
  for [a, b, c] in mesh.triangles() { Console.print("f {a + 1} {b + 1} {c + 1}") }
}

fn main() {
  mesh = skinning.skin(vase(), stitch_branches: true)
  for branch in mesh.branches {
    verb: LogLine = if branch.is_stitched { "is stitched to" } else { "seems to branch into" }
    Log.line("{branch.trunk} {verb} {branch.limbs.size} loops {branch.side.name} it")
  }

  for band in mesh.bands {
    if band.is_tangled {
      Log.line("the band above {band.lower} passes through itself")
    }
  }

  for fork in mesh.forks {
    if fork.is_tangled {
      Log.line("the fork {fork.side.name} {fork.trunk} passes through itself")
    }
  }

  print_obj(mesh)
}
