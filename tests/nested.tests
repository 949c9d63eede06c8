// Compares the joins, flags and caps of nested loops with the model of joining.
import random
import ../geometry/grid { GridLoop }
import ../skinning { LoopId }
import ./helpers/blocks { block, nest_within, shifted, some_of }
import ./helpers/meshes { joins }
import ./models/joining { Model, checked_mesh }

fn squares(radii: [Int]) -> List<GridLoop> { radii.map(r => block(-r, -r, r, r)) }

test "a pipe goes on into the inner of two pipes, and its hole goes with it" {
  mesh = checked_mesh(squares([4, 3]), squares([9, 8, 4, 3]))
  expect joins(mesh) == [(0, 2), (1, 3)] and mesh.branches.is_empty()
}

test "a solid that's most like the posts in a pipe branches into them, and not into the pipe" {
  posts = [block(-3, -3, -1, 3), block(0, -3, 3, 3)]
  mesh = checked_mesh(squares([3]), squares([9, 8]) + posts)
  expect joins(mesh) == [(0, 3)]
  expect mesh.branches.map(branch => branch.limbs.map(limb => limb.index)) == [[2, 3]]
}

test "a solid that's as like a pipe as the post in it joins the one that was given first" {
  mesh = checked_mesh(squares([4]), squares(each([8, 6, 2], [2, 6, 8])))
  expect joins(mesh) == [(0, 0)] and mesh.branches.is_empty()
}

test "a solid that overlaps a post and a block outside the post's pipe is flagged" {
  mesh = checked_mesh([block(-2, -2, 12, 2)], squares([9, 8, 2]) + [block(10, -2, 12, 2)])
  expect joins(mesh) == [(0, 2)]
  expect mesh.branches.map(branch => branch.limbs.map(limb => limb.index)) == [[2, 3]]
}

test "a solid whose likeliest post is taken goes on into a block outside the post's pipe" {
  (post, outside) = (block(-7, -2, 7, 2), block(10, -2, 11, 2))
  mesh = checked_mesh([block(-7, -2, 1, 2), block(2, -2, 11, 2)], squares([9, 8]) + [post, outside])
  expect joins(mesh) == [(0, 2), (1, 3)]
}

test "any two nests of squares go by the rules" {
  radii = [1, 8, 2, 6, 4]
  nests = [each(0..32), each(0..32)].map(chosen => {
    List.filled_by(5, i => i).filter(i => ((chosen >> i) & 1) == 1).map(i => radii[i])
  })

  _ = checked_mesh(squares(nests[0]), squares(nests[1]))
}

test "nests of squares go by the rules, whichever one or two pairs of solids are named" {
  (lower, upper) = (each(0, 2, 4), each(0, 2, 4))
  indexes: List<(Size, Size)> = [(lower, upper), ((lower + 2) % 6, (upper + each(2, 4)) % 6)]
  pairs = indexes.map(((i, j)) => (LoopId { level: 0, index: i }, LoopId { level: 1, index: j }))
  radii = each([10, 9, 7, 6, 4], [8, 7, 6, 5, 2], [5, 4, 3, 2, 1])
  _ = checked_mesh(squares([10, 9, 8, 7, 5]), squares(radii), pairs: pairs[..each(1, 2)])
}

test "blocks that nest differently on each level go by the rules" (seed: u32) {
  var rng = random.new(seed)
  nests = List.filled_by(2, _ => nest_within(edit rng, 0, 0, 18, 18))
  lower = some_of(edit rng, nests[0])
  upper = some_of(edit rng, nests[each(0, 1)])
  _ = checked_mesh(lower, shifted(edit rng, upper), seed)
}

// Each pair then ties with its mirror image, and the two may clash though they share no loop.
test "nested blocks under their mirror image go by the rules" (seed: u32) {
  var rng = random.new(seed)
  lower = shifted(edit rng, some_of(edit rng, nest_within(edit rng, 0, 0, 18, 18)))
  var upper = lower.map(cells => cells.map(((x, y)) => (y, x)))
  rng.shuffle(edit upper)
  _ = checked_mesh(lower, upper, seed)
}

test "jagged loops that nest differently on each level go by the rules" (seed: u32) {
  var rng = random.new(seed)
  nest = grid.nest(edit rng, moves: 30)
  (lower, upper) = (some_of(edit rng, nest), some_of(edit rng, nest))
  _ = checked_mesh(lower, shifted(edit rng, upper), seed)
}

// This doesn't use the rules for matching, so that it can't share a mistake in them.
test "a lone loop that overlaps two outermost loops is flagged, whatever is in them" (seed: u32) {
  var rng = random.new(seed)
  nests = nest_within(edit rng, 0, 0, 12, 12) + nest_within(edit rng, 11, 0, 23, 12)
  (left, bottom) = (rng.between(2, 10), rng.between(2, 5))
  lone = block(left, bottom, rng.between(12, 16), bottom + rng.between(1, 6))
  level = each(0, 1)
  model = Model { levels: if level == 0 { [[lone], nests] } else { [nests, [lone]] } }
  mesh = checked_mesh(model.levels[0], model.levels[1], seed)

  trunk = LoopId { level, index: 0 }
  outermost = model.overlapping().count(pair => model.depth(pair.other(trunk)) == 0)
  expect outermost < 2 or mesh.branches.any(branch => branch.trunk == trunk)
}
