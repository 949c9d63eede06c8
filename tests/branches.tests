import random
import ../geometry/shapes { polygon, rectangle, square }
import ../skinning { Branch, Side }
import ./helpers/stacks { id, skin_two }

test "a trunk that splits is flagged, and goes on into its larger limb" {
  mesh = skin_two([square(5)], [rectangle(-5, -5, -2, 5), rectangle(0, -5, 5, 5)])
  expect mesh.branches == [Branch { trunk: id(0, 0), limbs: [id(1, 0), id(1, 1)], side: :above }]
  expect mesh.bands.map(band => band.upper) == [id(1, 1)]
  expect mesh.caps.any(cap => cap.rim == id(1, 0) and cap.side == :below)
}

test "legs that merge are flagged too" {
  mesh = skin_two([rectangle(-5, -5, -2, 5), square(1), rectangle(7, 0, 8, 1)], [square(5)])
  expect mesh.branches == [Branch { trunk: id(1, 0), limbs: [id(0, 0), id(0, 1)], side: :below }]
}

test "a hole can branch, but a hole that opens isn't a branch" {
  holes = [rectangle(-3, -3, -1, 3), rectangle(1, -3, 3, 3)]
  expect skin_two([square(5), square(3)], [square(5)] + holes).branches
    == [Branch { trunk: id(0, 1), limbs: [id(1, 1), id(1, 2)], side: :above }]
  expect skin_two([square(5)], [square(5)] + holes).branches.is_empty()
}

test "a post whose arm breaks off is flagged, though a pipe stands between the two parts" {
  arm = polygon([(4, -1), (20, -1), (20, 1), (4, 1)])
  trunk = polygon([(4, 4), (-4, 4), (-4, -4), (4, -4)]) + arm
  mesh = skin_two([trunk], [square(4), rectangle(16, -1, 20, 1), square(12), square(10)])
  expect mesh.branches == [Branch { trunk: id(0, 0), limbs: [id(1, 0), id(1, 1)], side: :above }]
  expect mesh.bands.map(band => band.upper) == [id(1, 0)]
}

type Block { left: Int, bottom: Int, right: Int, top: Int }

fn Block.overlaps(self, other: Block, margin: Int) -> Bool {
  max(@left, other.left) < min(@right, other.right) + margin
    and max(@bottom, other.bottom) < min(@top, other.top) + margin
}

fn scattered(edit rng: random.Rng) -> List<Block> {
  var blocks = List<Block>()
  for _ in 0..12 {
    (left, bottom) = (rng.below(12), rng.below(12))
    block = Block { left, bottom, right: left + rng.between(1, 8), top: bottom + rng.between(1, 8) }
    if not blocks.any(other => block.overlaps(other, 1)) { blocks.push(block) }
  }

  blocks
}

test "blocks are flagged when they overlap several, and join whenever both are free" (seed: u32) {
  var rng = random.new(seed)
  blocks = [scattered(edit rng), scattered(edit rng)]
  loops = blocks.map(
    level => level.map(block => rectangle(block.left, block.bottom, block.right, block.top))
  )
  mesh = skin_two(loops[0], loops[1])
  joined = mesh.bands.flat_map(band => [band.lower, band.upper])
  expect mesh.bands.all(
    band => blocks[0][band.lower.index].overlaps(blocks[1][band.upper.index], 0)
  )

  var expected = List<Branch>()
  for level, side in [Side.above, :below] {
    for index, block in blocks[level] {
      trunk = id(level, index)
      others = List.filled_by(blocks[1 - level].size, other => id(1 - level, other))
      limbs = others.filter(other => block.overlaps(blocks[other.level][other.index], 0))
      expect joined.has(trunk) or limbs.all(limb => joined.has(limb))
      if limbs.size > 1 { expected.push(Branch { trunk, limbs, side }) }
    }
  }

  expect mesh.branches == expected
}
