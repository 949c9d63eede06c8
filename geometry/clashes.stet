// Decides which pairs of solids count. Whatever overlaps a post in a pipe also overlaps the pipe's
// outer ring, and that's no sign of a branch.
//
// Say that a ring is within itself, and within each that's round it. Two pairs clash if one has its
// lower ring within the other's, and the other has its upper ring within the first's.
import ./nesting { Nesting, has_parents_within }
import ./pairing { Link }

// A lower ring and an upper one.
pub type Pair = (Size, Size)

// The named pairs count first, and then each link in turn, unless it clashes with one that does.
pub fn links_that_count(
  links: [Link],
  named: Set<Pair>,
  lower: [Nesting],
  upper: [Nesting],
) -> List<Link> {
  proved require has_parents_within(lower), has_parents_within(upper)
  proved require pairing.are_within(links, lower.size, upper.size)
  proved require every pair in named { pair.0 < lower.size and pair.1 < upper.size }
  claim every link in result {
    any given in links { identical(link, given) }
  }

  var marks = Marks {}, counted = List<Link>()
  for pair in named { marks.add(pair, lower, upper) }
  for link in links {
    pair = (link.lower, link.upper)
    if not named.has(pair) and marks.rule_out(pair, lower, upper) { continue }
    marks.add(pair, lower, upper)
    counted.push(link)
  }

  counted
}

// A pair is `widening` if it's known to have its lower ring within that of a pair that counts,
// whose upper ring is within its own. It's `narrowing` if that's so with the levels swapped.
type Marks { widening: Set<Pair> = Set(), narrowing: Set<Pair> = Set() }

// Marks a pair that counts, and each that has one of its rings and a ring round the other.
fn Marks.add(edit self, pair: Pair, lower: [Nesting], upper: [Nesting]) {
  proved require has_parents_within(lower), has_parents_within(upper)
  proved require pair.0 < lower.size, pair.1 < upper.size

  var outer = pair
  for _ in 0..=max(lower[pair.0].depth, upper[pair.1].depth) {
    @widening.add((pair.0, outer.1))
    @narrowing.add((outer.0, pair.1))
    outer = (lower[outer.0].parent else outer.0, upper[outer.1].parent else outer.1)
  }
}

// Whether a new pair clashes with one that counts. If so it's marked too, so that in a deep nest,
// the search from a ring inside one of its own stops here.
fn Marks.rule_out(edit self, pair: Pair, lower: [Nesting], upper: [Nesting]) -> Bool {
  proved require has_parents_within(lower), has_parents_within(upper)
  proved require pair.0 < lower.size, pair.1 < upper.size

  var outer = pair
  for _ in 0..=max(lower[pair.0].depth, upper[pair.1].depth) {
    if @widening.has((outer.0, pair.1)) {
      @widening.add(pair)
      return true
    }

    if @narrowing.has((pair.0, outer.1)) {
      @narrowing.add(pair)
      return true
    }

    outer = (lower[outer.0].parent else outer.0, upper[outer.1].parent else outer.1)
  }

  false
}
