import random
import vectors { vec2 }
import ./grid
import ./plane { Point }
import ./shapes { meshed_combs, polygon, rectangle, rings_of, square }

fn section_of(loops: [List<Point>]) -> Section {
  Section.of(rings_of(loops)) catch _ { panic("a test's loops are apart") }
}

// Each loop's partner, and all the links that were found.
data Outcome { above: List<Size?>, below: List<Size?>, links: List<Link> }

fn paired(lower: [List<Point>], upper: [List<Point>]) -> Outcome {
  (below, above) = (section_of(lower), section_of(upper))
  var pairing = Pairing.new(below, above)
  solids = solid_links(below, above, pairing)
  pairing.join_free(solids)
  holes = hole_links(below, above, (i, j) => pairing.joins(i, j))
  pairing.join_free(holes)
  Outcome { above: pairing.above, below: pairing.below, links: solids + holes }
}

fn strip(left: Int, right: Int) -> List<Point> { rectangle(left, 0, right, 1) }

test "loops join those that they overlap, and not those that they only touch" {
  outcome =
    paired([strip(0, 2), strip(4, 6), strip(8, 10)], [strip(5, 7), strip(10, 12), strip(1, 3)])
  expect outcome.above == [2, 0, none]
  expect outcome.below == [1, none, 0]
}

test "a loop joins the likeliest of several, and the first of equals" {
  expect paired([strip(0, 9)], [strip(0, 2), strip(3, 9)]).above == [1]
  expect paired([strip(0, 9)], [strip(5, 9), strip(0, 4)]).above == [0]
  expect paired([strip(5, 9), strip(0, 4)], [strip(0, 9)]).below == [0]
}

test "loops that touch or are apart don't join, though others overlap by next to nothing" {
  below = polygon([(0, 0), (9, 0), (0, 9)])
  above = polygon(each([(9, 0), (9, 9), (0, 9)], [(9, 1), (9, 9), (1, 9)]))
  grazing = strip(21, 22).map(at => at - vec2(4e-15, 0.0))
  expect paired([below, strip(20, 21)], [above, grazing]).above == [none, 1]
}

test "combs that are apart don't join, however many teeth they have" {
  set_time_limit(120s)
  (left, right) = meshed_combs(2_000, 50.0)
  expect paired([left], [right]).links.is_empty()
}

// This takes milliseconds. It runs out of time if the other two are measured in one long fraction.
test "combs that overlap by a sliver don't slow down two that are apart" {
  (left, right) = meshed_combs(200, 50.0)
  lower = [left, left.map(at => at + vec2(100.0, 0.0))]
  upper = [right, right.map(at => at + vec2(100.0, 1.000001))]
  expect paired(lower, upper).above == [none, 1]
}

test "a loop whose likeliest partner is taken joins the next" {
  expect paired([strip(0, 6), strip(7, 12)], [strip(0, 10), strip(11, 20)]).above == [0, 1]
}

test "a thin pipe that narrows quickly joins wall to wall and hole to hole" {
  expect paired([square(10), square(9)], [square(7), square(8)]).above == [1, 0]
}

test "a post goes on when the pipe round it ends" {
  outcome = paired([square(10), square(9), square(2)], [square(3)])
  expect outcome.above == [none, none, 0]
  expect outcome.links.size == 1
}

test "a pipe isn't linked to the posts in it" {
  loops = [square(10), square(9), strip(-3, -1), strip(1, 3)]
  outcome = paired(loops, loops)
  expect outcome.above == [0, 1, 2, 3]
  expect outcome.links.size == 4
}

test "a hole ends with the loop round it" {
  hole = rectangle(1, 1, 2, 2)
  outcome =
    paired([rectangle(0, 0, 9, 3), hole], [rectangle(0, 0, 3, 3), hole, rectangle(4, 0, 9, 3)])
  expect outcome.above == [2, none]
}

test "a nest joins each loop of a copy of itself" (seed: u32) {
  var rng = random.new(seed)
  loops = grid.nest(edit rng).map(cells => polygon(cells))
  outcome = paired(loops, loops.reversed())
  for i, partner in outcome.above { expect partner == loops.size - 1 - i }
  expect outcome.links.size == loops.size
}

test "just those links are measured exactly whose bounds meet a rival's or a faint one's" (
  seed: u32,
) {
  var rng = random.new(seed)
  section = section_of([strip(0, 1), strip(2, 3), strip(4, 5)])
  var links = List.filled_by(9, i => {
    low = F64(rng.below(30))
    bounds = Span { low, high: low + F64(rng.below(12)) }
    Link { lower: i / 3, upper: i % 3, likeness: -1.0, bounds, kind: :plain }
  })

  highest_faint = F64(rng.between(-5, 5))
  settle_close_calls(edit links, section, section, highest_faint)
  for link in links {
    rivals = links.filter(other => (other.lower == link.lower) != (other.upper == link.upper))
    meets_rival = rivals.any(other => other.bounds.common(link.bounds).length() >= 0.0)
    expect (link.likeness != -1.0) == (meets_rival or link.bounds.low <= highest_faint)
  }
}
