// Examples of pairs that the caller names, and of those that are refused.
import ../geometry/shapes { polygon, rectangle, square }
import ../skinning { Branch, Level, Loop, LoopId, Mesh, Pair, Problem, skin }
import ./helpers/meshes { check_closed, piece_count, volume }
import ./helpers/stacks { bores, closed_mesh, id, pipe, refusal, stacked, walls }

fn paired(loops: [List<Loop>], pairs: [Pair]) -> Mesh { closed_mesh(loops, pairs: pairs) }

fn bands_of(mesh: Mesh) -> List<(LoopId, LoopId, Text)> {
  mesh.bands.map(band => (band.lower, band.upper, band.area.to_fixed(4)))
}

test "a pair is joined though its loops don't overlap, in either order or both" {
  loops: List<List<Loop>> = [[rectangle(0, 0, 10, 1)], [rectangle(0, 2, 10, 3)]]
  (lower, upper) = (id(0, 0), id(1, 0))
  mesh = paired(loops, [(lower, upper)])
  expect bands_of(mesh) == [(lower, upper, "46.7214")]
  expect mesh.bands[0].triangles.size == 8 and not mesh.bands[0].is_tangled
  expect mesh.caps.size == 2 and mesh.branches.is_empty() and volume(mesh) == 10.0
  expect paired(loops, [(upper, lower)]) == mesh
  expect paired(loops, [(lower, upper), (upper, lower), (lower, upper)]) == mesh

  plain = paired(loops, [])
  expect plain.caps.size == 4 and plain.bands.is_empty()
}

test "a pair's band is returned though it's tangled" {
  mesh = paired([[rectangle(0, 0, 2, 2)], [rectangle(3, 0, 5, 2)]], [(id(0, 0), id(1, 0))])
  expect bands_of(mesh) == [(id(0, 0), id(1, 0), "15.6251")] and mesh.bands[0].is_tangled
}

test "a loop whose likeliest partner is in a pair joins the next, and is still flagged" {
  lower = [rectangle(0, 0, 6, 2), rectangle(0, 3, 3, 4)]
  upper = [rectangle(0, 0, 3, 2), polygon([(4, 0), (5, 2), (6, 0)])]
  mesh = paired([lower, upper], [(id(0, 1), id(1, 0))])
  expect bands_of(mesh) == [(id(0, 0), id(1, 1), "18.7466"), (id(0, 1), id(1, 0), "18.5836")]
  expect mesh.branches == [Branch { trunk: id(0, 0), limbs: [id(1, 0), id(1, 1)], side: :above }]
}

test "a pair overrules a tie, and the hole follows it" {
  expect paired([pipe, walls + bores], []).bands[0].upper == id(1, 0)
  mesh = paired([pipe, walls + bores], [(id(0, 0), id(1, 1))])
  expect bands_of(mesh) == [(id(0, 0), id(1, 1), "37.3961"), (id(0, 1), id(1, 3), "21.1980")]
  expect mesh.branches.map(branch => branch.trunk) == [id(0, 0)] and volume(mesh) == 17.0
}

test "two holes can be named, and their band faces into the hole" {
  plate = rectangle(0, 0, 12, 5)
  loops: List<List<Loop>> = [[plate, rectangle(1, 1, 11, 2)], [plate, rectangle(1, 3, 11, 4)]]
  mesh = paired(loops, [(id(0, 1), id(1, 1))])
  expect bands_of(mesh) == [(id(0, 0), id(1, 0), "34.0000"), (id(0, 1), id(1, 1), "46.7214")]
  expect mesh.caps.map(cap => cap.openings) == [[id(0, 1)], [id(1, 1)]]
  expect volume(mesh) == 50.0 and volume(paired(loops, [])) == 60.0
}

test "a chain of pairs makes one piece of 19 sections of thin plating" {
  loops: List<List<Loop>> = List.filled_by(19, i => [rectangle(0, 2 * i, 10, 2 * i + 1)])
  mesh = paired(loops, List.filled_by(18, i => (id(i, 0), id(i + 1, 0))))
  expect piece_count(mesh.triangles()) == 1 and mesh.caps.size == 2 and volume(mesh) == 180.0
}

const posts: List<Loop> = [rectangle(0, 0, 1, 1), rectangle(2, 0, 3, 1)]
const unsorted: List<Level> = [0.0, 2.0, 1.0].map(height => Level { height, loops: posts })

test "naming loops that are joined anyway changes nothing" {
  expect skin(unsorted, pairs: [(id(0, 0), id(2, 0))]) == skin(unsorted)
}

test "a pair is refused unless its levels are neighbors by height" {
  other = each(id(1, 0), id(1, 1), id(0, 1), id(0, 0))
  (a, b) = each((id(0, 0), other), (other, id(0, 0)))
  expect refusal(unsorted, [(a, b)]) == :cannot_join(a, b, :not_neighbors)
}

test "a pair is refused across a level with no loops" {
  expect refusal(stacked([posts, [], posts]), [(id(0, 0), id(2, 0))])
    == :cannot_join(id(0, 0), id(2, 0), :not_neighbors)
}

test "a pair is refused if one of its loops doesn't exist, even if there are no levels" {
  missing = each(id(2, 2), id(3, 0), id(Size.largest(), 0), id(2, Size.largest()))
  (a, b) = each((id(0, 0), missing), (missing, id(0, 0)))
  expect refusal(unsorted, [(a, b)]) == :cannot_join(a, b, :no_such_loop(missing))
  expect refusal([], [(a, b)]) == :cannot_join(a, b, :no_such_loop(a))
}

test "a hole can't be paired with a solid, but a post in a hole can" {
  loops: List<List<Loop>> = [[square(3), square(2), square(1)], [square(3), square(2)]]
  (a, b) = each((id(0, 1), id(1, 0)), (id(0, 0), id(1, 1)), (id(1, 1), id(0, 2)))
  expect refusal(stacked(loops), [(a, b)]) == :cannot_join(a, b, :hole_and_solid)
  expect paired(loops, [(id(0, 2), id(1, 0))]).bands.map(band => band.lower) == [id(0, 2)]
}

test "a pair is refused if an earlier one gives either loop another partner on that side" {
  (taken, other) = each((id(0, 0), id(2, 1)), (id(2, 0), id(0, 1)))
  (a, b) = each((taken, other), (other, taken))
  expect refusal(unsorted, [(id(0, 0), id(2, 0)), (a, b)])
    == :cannot_join(a, b, :already_paired(taken))
}

test "a fault in the levels is reported first, and then the first bad pair" {
  pairs = [(id(0, 0), id(2, 0)), (id(1, 0), id(1, 1)), (id(0, 0), id(9, 0))]
  expect refusal(unsorted, pairs) == :cannot_join(id(1, 0), id(1, 1), :not_neighbors)

  var levels = copy unsorted
  levels[2].loops[1].truncate(2)
  expect refusal(levels, pairs) == :too_few_corners(id(2, 1))
  expect refusal(unsorted + [unsorted[1]], pairs) == :same_height(1, 3)
}

test "a refusal names both loops of the pair, and says why" {
  (other, reason) = each(
    (id(1, 4), "loop 4 of level 1 doesn't exist"),
    (id(0, 1), "their levels aren't neighbors by height"),
    (id(1, 2), "one is a hole and the other isn't"),
    (id(1, 1), "an earlier pair gives loop 0 of level 0 another partner on that side"),
  )

  problem = refusal(stacked([pipe, walls + bores]), [(id(0, 0), id(1, 0)), (id(0, 0), other)])
  expect "{problem}" == "loop 0 of level 0 can't be joined to {other}, since {reason}"
}

// The pipe goes on into the first wall, unless it's paired with the second.
const split_pipe: List<Level> = stacked([pipe, walls + bores])
const second_wall: Pair = (id(0, 0), id(1, 1))
const second_bore: Pair = (id(1, 3), id(0, 1))

test "two holes are refused unless the loops round them are joined" {
  expect "{refusal(split_pipe, [second_bore])}"
    == "loop 3 of level 1 can't be joined to loop 1 of level 0, "
      + "since they're holes, and the loops round them aren't joined"
  expect skin(split_pipe, pairs: [second_bore, second_wall])
    == skin(split_pipe, pairs: [second_wall])
}

test "a hole can be named into any limb of a fork" {
  (levels, pair) =
    each((split_pipe, second_bore), (stacked([walls + bores, pipe]), (id(1, 1), id(0, 3))))

  mesh = skin(levels, stitch_branches: true, pairs: [pair])
  check_closed(mesh)
  expect mesh.forks.size == 1 and mesh.bands.map(band => (band.upper, band.lower)) == [pair]
}

test "two holes are judged in their turn, by the good pairs before and after a bad one" {
  bad = (id(1, 0), id(1, 1))
  of_bad: Problem = :cannot_join(bad.0, bad.1, :not_neighbors)
  expect refusal(split_pipe, [second_bore, bad])
    == :cannot_join(id(1, 3), id(0, 1), :solids_not_joined)
  expect refusal(split_pipe, [bad, second_bore]) == of_bad
  expect refusal(split_pipe, [second_bore, bad, second_wall]) == of_bad
}

test "of two bad pairs of holes, the first in the list is reported, even if it's the higher" {
  higher = (id(1, 3), id(2, 1))
  (first, second) = each((second_bore, higher), (higher, second_bore))
  expect refusal(stacked([pipe, walls + bores, pipe]), [first, second])
    == :cannot_join(first.0, first.1, :solids_not_joined)
}

test "a post can be named though the hole round it ends, just as overlap would join it" {
  (plate, post) = (rectangle(0, 0, 12, 5), rectangle(9, 2, 10, 3))
  levels = stacked([
    [post, plate, rectangle(1, 1, 11, 4)],
    [post, plate, rectangle(1, 1, 7, 4), rectangle(8, 1, 11, 4)],
  ])

  mesh = skin(levels, pairs: [(id(0, 0), id(1, 0))])
  expect mesh == skin(levels) and mesh.caps.any(cap => cap.rim == id(1, 3) and cap.side == :below)
}
