// Decides which pairs of solids count. Whatever overlaps a post in a pipe also overlaps the pipe's
// outer ring, and that's no sign of a branch.
import ./nesting { Nesting, has_parents_within, has_shallower_parents, is_within }
import ./pairing { Link }

// A lower ring and an upper one.
pub type RingPair = (Size, Size)

// A ring is within itself, so this covers pairs that share a ring, and is true of a pair and
// itself.
spec fn clash(a: RingPair, b: RingPair, lower: [Nesting], upper: [Nesting]) -> Bool {
  (is_within(a.0, b.0, lower) and is_within(b.1, a.1, upper))
    or (is_within(b.0, a.0, lower) and is_within(a.1, b.1, upper))
}

spec fn clashes_with_any(
  pair: RingPair,
  named_solids: Set<RingPair>,
  links: [Link],
  lower: [Nesting],
  upper: [Nesting],
) -> Bool {
  (any other in named_solids { clash(pair, other, lower, upper) })
    or any link in links { clash(pair, (link.lower, link.upper), lower, upper) }
}

spec fn are_sound(lower: [Nesting], upper: [Nesting]) -> Bool {
  has_shallower_parents(lower) and has_shallower_parents(upper)
}

// The named pairs count first, and then each link in turn, unless it clashes with one that does.
pub fn links_that_count(
  links: [Link],
  named_solids: Set<RingPair>,
  lower: [Nesting],
  upper: [Nesting],
) -> List<Link> {
  proved require has_parents_within(lower), has_parents_within(upper)
  proved require pairing.are_within(links, lower.size, upper.size)
  proved require every pair in named_solids { pair.0 < lower.size and pair.1 < upper.size }
  claim every link in result {
    any given in links { identical(link, given) }
  }

  // No link that counts clashes with a named pair or an earlier link, unless it's named itself.
  claim if are_sound(lower, upper) {
    every i, link in result {
      named_solids.has((link.lower, link.upper))
        or not clashes_with_any((link.lower, link.upper), named_solids, result[..i], lower, upper)
    }
  }

  // Each link counts, or clashes with a pair that does.
  claim if are_sound(lower, upper) {
    every link in links {
      clashes_with_any((link.lower, link.upper), named_solids, result, lower, upper)
    }
  }

  var marks = Marks {}, counted = List<Link>()
  for pair in named_solids {
    invariant if are_sound(lower, upper) {
      every other: RingPair {
        marks.cover(other, lower, upper)
          == any done in named_solids { not _rest.has(done) and clash(other, done, lower, upper) }
      }
    }

    marks.add(pair, lower, upper)
  }

  for link in links {
    invariant if are_sound(lower, upper) {
      every other: RingPair {
        marks.cover(other, lower, upper)
          == clashes_with_any(other, named_solids, counted, lower, upper)
      }
    }

    pair = (link.lower, link.upper)
    if not named_solids.has(pair) and marks.rule_out(pair, lower, upper) { continue }
    marks.add(pair, lower, upper)
    counted.push(link)
  }

  counted
}

// A pair is `widening` if it's known to have its lower ring within that of a pair that counts,
// whose upper ring is within its own. It's `narrowing` if that's so with the levels swapped.
type Marks { widening: Set<RingPair> = Set(), narrowing: Set<RingPair> = Set() }

spec fn Marks.cover(self, pair: RingPair, lower: [Nesting], upper: [Nesting]) -> Bool {
  any ring: Size {
    (is_within(pair.0, ring, lower) and @widening.has((ring, pair.1)))
      or (is_within(pair.1, ring, upper) and @narrowing.has((pair.0, ring)))
  }
}

// Whether a walk out from one ring has reached another, and has at most this many parents to go.
spec fn has_reached(inner: Size, outer: Size, steps: Int, nestings: [Nesting]) -> Bool {
  outer < nestings.size
    and is_within(inner, outer, nestings)
    and (nestings[outer].parent is none or nestings[outer].depth <= steps)
}

// Marks a pair that counts, and each that has one of its rings and a ring round the other.
fn Marks.add(edit self, pair: RingPair, lower: [Nesting], upper: [Nesting]) {
  proved require has_parents_within(lower), has_parents_within(upper)
  proved require pair.0 < lower.size, pair.1 < upper.size
  claim if are_sound(lower, upper) {
    every other: RingPair {
      @cover(other, lower, upper)
        == ((old self).cover(other, lower, upper) or clash(other, pair, lower, upper))
    }
  }

  proof nesting.within_is_transitive(pair.0, lower)
  proof nesting.within_is_transitive(pair.1, upper)
  depth = max(lower[pair.0].depth, upper[pair.1].depth)
  var outer = pair
  for step in 0..depth + 1 {
    invariant if are_sound(lower, upper) {
      has_reached(pair.0, outer.0, depth - step, lower)
        and has_reached(pair.1, outer.1, depth - step, upper)
    }

    invariant if are_sound(lower, upper) {
      every other: RingPair {
        (@widening.has(other)
              or (step <= depth and other.0 == pair.0 and is_within(outer.1, other.1, upper)))
            == ((old @widening).has(other)
              or (other.0 == pair.0 and is_within(pair.1, other.1, upper)))
          and (@narrowing.has(other)
              or (step <= depth and other.1 == pair.1 and is_within(outer.0, other.0, lower)))
            == ((old @narrowing).has(other)
              or (other.1 == pair.1 and is_within(pair.0, other.0, lower)))
      }
    }

    @widening.add((pair.0, outer.1))
    @narrowing.add((outer.0, pair.1))
    outer = (lower[outer.0].parent else outer.0, upper[outer.1].parent else outer.1)
  }
}

// Whether a new pair clashes with one that counts. If so it's marked too, so that in a deep nest,
// the search from a ring inside one of its own stops here.
fn Marks.rule_out(edit self, pair: RingPair, lower: [Nesting], upper: [Nesting]) -> Bool {
  proved require has_parents_within(lower), has_parents_within(upper)
  proved require pair.0 < lower.size, pair.1 < upper.size
  claim if are_sound(lower, upper) { result == (old self).cover(pair, lower, upper) }
  claim every other: RingPair {
    if are_sound(lower, upper) {
      @cover(other, lower, upper) == (old self).cover(other, lower, upper)
    }
  } by {
    nesting.within_is_transitive(other.0, lower)
    nesting.within_is_transitive(other.1, upper)
  }

  proof nesting.within_is_transitive(pair.0, lower)
  proof nesting.within_is_transitive(pair.1, upper)
  depth = max(lower[pair.0].depth, upper[pair.1].depth)
  var outer = pair
  for step in 0..depth + 1 {
    invariant if are_sound(lower, upper) {
      has_reached(pair.0, outer.0, depth - step, lower)
        and has_reached(pair.1, outer.1, depth - step, upper)
    }

    invariant if are_sound(lower, upper) {
      every ring: Size {
        (if is_within(pair.0, ring, lower) and @widening.has((ring, pair.1)) {
          step <= depth and is_within(outer.0, ring, lower)
        })
          and if is_within(pair.1, ring, upper) and @narrowing.has((pair.0, ring)) {
            step <= depth and is_within(outer.1, ring, upper)
          }
      }
    }

    if @widening.has((outer.0, pair.1)) {
      @widening.add(pair)
      return true
    }

    if @narrowing.has((pair.0, outer.1)) {
      @narrowing.add(pair)
      return true
    }

    outer = (lower[outer.0].parent else outer.0, upper[outer.1].parent else outer.1)
  }

  false
}
