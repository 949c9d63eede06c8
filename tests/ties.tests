// Which pairs are joined when several are as likely, or nearly so.
import vectors { vec2 }
import ../geometry/shapes { polygon, square }
import ../skinning { Branch, Level, Loop, LoopId, Mesh, skin }

fn skin_two(lower: List<Loop>, upper: List<Loop>) -> Mesh {
  skin([Level { height: 0.0, loops: lower }, Level { height: 1.0, loops: upper }])
}

fn id(level: Size, index: Size) -> LoopId { LoopId { level, index } }

fn joins(mesh: Mesh) -> List<(Size, Size)> {
  mesh.bands.map(band => (band.lower.index, band.upper.index))
}

fn mirrored(points: Loop) -> Loop { points.map(at => vec2(-at.x, at.y)) }

const trunk: Loop = polygon([(-7, 4), (0, -6), (7, 4)])
const port_limb: Loop = polygon([(-3, 4), (-4, 0), (-5, 4)])
const starboard_limb: Loop = polygon([(3, 4), (4, 0), (5, 4)])

test "a symmetric fork goes on into the limb that was given first" {
  mesh = skin_two([trunk], each([port_limb, starboard_limb], [starboard_limb, port_limb]))
  expect joins(mesh) == [(0, 0)]
  expect mesh.bands[0].triangles.size == 6
  expect mesh.caps.filter(cap => cap.rim == id(1, 1)).map(cap => cap.side) == [:below, :above]
  expect mesh.branches == [Branch { trunk: id(0, 0), limbs: [id(1, 0), id(1, 1)], side: :above }]
}

test "of symmetric legs that merge, the first is joined" {
  mesh = skin_two([port_limb, starboard_limb], [trunk])
  expect joins(mesh) == [(0, 0)]
  expect mesh.branches == [Branch { trunk: id(1, 0), limbs: [id(0, 0), id(0, 1)], side: :below }]
}

test "a hole that forks symmetrically goes on into the first hole" {
  mesh = skin_two([square(10), trunk], [square(10), port_limb, starboard_limb])
  expect joins(mesh) == [(0, 0), (1, 1)]
  expect mesh.bands.map(band => band.triangles.size) == [8, 6]
  expect mesh.branches == [Branch { trunk: id(0, 1), limbs: [id(1, 1), id(1, 2)], side: :above }]
}

test "limbs tie when their corners aren't whole numbers" {
  small_trunk: Loop = [vec2(-0.7, 0.3), vec2(0.0, -0.6), vec2(0.7, 0.3)]
  limb: Loop = [vec2(0.1, 0.3), vec2(0.2, 0.0), vec2(0.6, 0.3)]
  limbs = each([limb, mirrored(limb)], [mirrored(limb), limb])
  expect joins(skin_two([small_trunk], limbs)) == [(0, 0)]
}

test "limbs tie when they only just overlap the trunk" {
  limb: Loop = [vec2(3.499, -1.0), vec2(8.0, -3.0), vec2(8.0, 1.0)]
  limbs = each([limb, mirrored(limb)], [mirrored(limb), limb])
  expect joins(skin_two([trunk], limbs)) == [(0, 0)]
}

test "a limb that's a little likelier wins, though it was given second" {
  wider: Loop = [vec2(2.99999, 4.0), vec2(4.0, 0.0), vec2(5.0, 4.0)]
  expect joins(skin_two([trunk], [port_limb, wider])) == [(0, 1)]
}

test "a tie doesn't depend on where loops start or which way they run" {
  limbs = [port_limb[1..] + port_limb[..1], starboard_limb.reversed()]
  expect joins(skin_two([trunk.reversed()], limbs)) == [(0, 0)]
}
