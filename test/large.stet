// Skins large stacks of several shapes, checks each mesh, and prints how long it took.
import math { tau }
import vectors { vec2 }
import ../skinning { Level, Loop, LoopId, Pair }

// A wavy loop that changes a little with its height.
pub fn blob(corner_count: Size, height: F64) -> Loop {
  List.filled_by(corner_count, i => {
    angle = tau * F64(i) / F64(corner_count)
    vec2(angle.cos(), angle.sin()) * (100.0 + 10.0 * (5.0 * angle + height / 10.0).sin())
  })
}

// Small squares in rows of `width`, from the origin to (50, 50).
fn specks(width: Size) -> List<Loop> {
  step = 50.0 / F64(width)
  List.filled_by(width * width, i => {
    corner = vec2(F64(i % width), F64(i / width))
    [vec2(0.0, 0.0), vec2(0.5, 0.0), vec2(0.5, 0.5), vec2(0.0, 0.5)].map(at => (corner + at) * step)
  })
}

// A sweep across this crosses every edge at once.
fn zigzag(teeth: Size) -> Loop {
  List.filled_by(2 * teeth + 1, i => vec2(F64(1 + i % 2 * 99), F64(i)))
    + [vec2(0.0, F64(2 * teeth)), vec2(0.0, 0.0)]
}

// The box round each of these spikes overlaps a great many others, which slows the search for
// tangles.
fn sunburst(corner_count: Size) -> Loop {
  List.filled_by(corner_count, i => {
    angle = tau * F64(i) / F64(corner_count)
    vec2(angle.cos(), angle.sin()) * F64(1_000 + i % 2 * 9_000)
  })
}

// Two loops that are mirror images, so that they tie as partners for a symmetric one.
pub fn fork(corner_count: Size) -> List<Loop> {
  limb = blob(corner_count, 0.0).map(at => at * 0.5 + vec2(60.0, 0.0))
  [limb, limb.map(at => vec2(-at.x, at.y))]
}

// A trunk shaped like a U, under two limbs that have a smooth bar between them.
fn barred_fork(corner_count: Size) -> List<Level> {
  half = [
    vec2(0.0, -120.0),
    vec2(120.0, -110.0),
    vec2(120.0, 90.0),
    vec2(3.0, 90.0),
    vec2(3.0, -100.0),
  ]
  trunk = half + half[1..].reversed().map(at => vec2(-at.x, at.y))
  bar = blob(corner_count, 0.0).map(at => vec2(at.x / 100.0, at.y * 0.8))
  two([trunk], fork(corner_count) + [bar])
}

// Pipes, each in the bore of the next.
fn nest(pipe_count: Size, least_scale: F64) -> List<Loop> {
  List.filled_by(2 * pipe_count, i => blob(4, 0.0).map(at => at * (least_scale + F64(i))))
}

pub fn stack(count: Size, loops_at: fn(F64) -> List<Loop>) -> List<Level> {
  List.filled_by(count, i => Level { height: F64(i), loops: loops_at(F64(i)) })
}

// By Euler's formula, a closed piece has 2 * vertices - 4 triangles, and 4 more for each handle.
pub fn run(
  title: Str,
  levels: [Level],
  pieces: Int = 1,
  handles: Int = 0,
  stitch: Bool = false,
  pairs: [Pair] = [],
) {
  start = Clock.monotonic()
  mesh = skinning.skin(levels, stitch_branches: stitch, pairs: pairs)
  Console.print("{title}: {(Clock.monotonic() - start).ms()} ms")
  if mesh.triangles().size != 2 * mesh.vertices.size + 4 * (handles - pieces) {
    panic("the mesh has the wrong number of triangles")
  }

  if mesh.bands.any(band => band.is_tangled) { panic("a band is called tangled") }
}

pub fn two(lower: List<Loop>, upper: List<Loop>) -> List<Level> {
  [Level { height: 0.0, loops: lower }, Level { height: 1.0, loops: upper }]
}

// Names each loop with the one that has its index on the level before.
fn all_pairs(levels: [Level]) -> List<Pair> {
  var pairs = List<Pair>()
  for level in 1..levels.size {
    for index in 0..levels[level].loops.size {
      pairs.push((LoopId { level, index }, LoopId { level: level - 1, index }))
    }
  }

  pairs
}

fn main() {
  run("500 levels of 200 corners", stack(500, height => [blob(200, height)]))
  run("2 levels of 1,000 corners", stack(2, height => [blob(1_000, height)]))
  run("100,000 levels of 8 corners", stack(100_000, height => [blob(8, height / 100.0)]))
  run("1,000,000 corners to 8", two([blob(1_000_000, 0.0)], [blob(8, 0.0)]))
  run("2 levels of 90,000 loops", stack(2, _ => specks(300)), pieces: 90_000)
  run("a plate with 90,000 holes", stack(2, _ => [blob(100, 0.0)] + specks(300)), handles: 90_000)
  run("one loop to 10,000", two([blob(10_000, 0.0)], specks(100)), pieces: 10_000)
  run("a symmetric fork of 2,000 corners", two([blob(2_000, 0.0)], fork(2_000)), pieces: 2)
  run("a zigzag of 20,000 teeth", stack(1, _ => [zigzag(20_000)]))
  run("a sunburst of 10,000 corners to 8", two([sunburst(10_000)], [blob(8, 0.0)]))
  slanted = zigzag(1_000).map(at => vec2(at.x, at.y + 20.0 * at.x))
  run("2 levels of 1,000 slanted teeth", two([slanted], [slanted]))

  run("800 corners to 800", two([blob(800, 0.0)], [blob(800, 1.0)]))
  run("800 stitched to two of 400", two([blob(800, 0.0)], fork(400)), stitch: true)
  run("200,000 stitched to two of 8", two([blob(200_000, 1.0)], fork(8)), stitch: true)
  run("8 stitched to two of 100,000", two([blob(8, 1.0)], fork(100_000)), stitch: true)
  run("1,000 stitched to 900 loops", two([blob(1_000, 0.0)], specks(30)), stitch: true)
  run(
    "8 that can't be stitched to 10,000 loops",
    two([blob(8, 0.0)], specks(100)),
    pieces: 10_000,
    stitch: true,
  )
  run("two of 400 that can't be tied", barred_fork(400), pieces: 3, stitch: true)
  trunks = specks(100).map(speck => speck.map(at => at + (at - speck[0]) * 0.5))
  run("10,000 forks on a level", two(trunks, specks(200)), pieces: 10_000, stitch: true)
  chain = stack(10_001, height => if height % 2.0 == 0.0 { [blob(8, 1.0)] } else { fork(8) })
  run("a chain of 5,000 rings", chain, handles: 5_000, stitch: true)

  tall = stack(100_000, height => [blob(8, height / 100.0)])
  run("100,000 levels in a chain of pairs", tall, pairs: all_pairs(tall))
  plate = stack(2, _ => [blob(100, 0.0)] + specks(300))
  run("90,000 pairs of holes", plate, handles: 90_000, pairs: all_pairs(plate))

  pipe = [2.0, 1.0].map(scale => blob(100, 0.0).map(at => at * scale))
  run("90,000 posts in a pipe", stack(2, _ => pipe + specks(300)), pieces: 90_001, handles: 1)
  run("a telescope of 750 pipes", two(nest(500, 1.0), nest(500, 501.0)), pieces: 750, handles: 750)
  run("2,000 corners that are 1e60 apart", [
    Level { height: 0.0, loops: [blob(2_000, 0.0)] },
    Level { height: 1e60, loops: [blob(2_000, 1.0)] },
  ])
}
