// Decides which pairs of solids count. Whatever overlaps a post in a pipe also overlaps the pipe's
// outer ring, and that's no sign of a branch.
import ./nesting { Nesting, has_parents_within, is_within }
import ./outwards { Outwards, RingPair, are_sound, can_walk_from }
import ./pairing { Link }

// Two pairs clash if one's ring is inside the other's on one level, and round it on the other. A
// ring is within itself, so that covers README.md's pairs that share a loop too. It also makes a
// pair clash with itself.
spec fn clash(a: RingPair, b: RingPair, lower: [Nesting], upper: [Nesting]) -> Bool {
  (is_within(a.0, b.0, lower) and is_within(b.1, a.1, upper))
    or (is_within(b.0, a.0, lower) and is_within(a.1, b.1, upper))
}

spec fn clashes_with_any(
  pair: RingPair,
  named_solids: Set<RingPair>,
  links: [Link],
  lower: [Nesting],
  upper: [Nesting],
) -> Bool {
  (any other in named_solids { clash(pair, other, lower, upper) })
    or any link in links { clash(pair, (link.lower, link.upper), lower, upper) }
}

// The named pairs count first, and then each link in turn, unless it clashes with one that does.
pub fn links_that_count(
  links: [Link],
  named_solids: Set<RingPair>,
  lower: [Nesting],
  upper: [Nesting],
) -> List<Link> {
  proved require has_parents_within(lower), has_parents_within(upper)
  proved require pairing.are_within(links, lower.size, upper.size)
  proved require every pair in named_solids { pair.0 < lower.size and pair.1 < upper.size }
  claim every link in result {
    any given in links { identical(link, given) }
  }

  // No link that counts clashes with a named pair or an earlier link, unless it's named itself.
  claim if are_sound(lower, upper) {
    every i, link in result {
      named_solids.has((link.lower, link.upper))
        or not clashes_with_any((link.lower, link.upper), named_solids, result[..i], lower, upper)
    }
  }

  // Each link counts, or clashes with a pair that does.
  claim if are_sound(lower, upper) {
    every link in links {
      clashes_with_any((link.lower, link.upper), named_solids, result, lower, upper)
    }
  }

  var known = KnownClashes {}, counted = List<Link>()
  for pair in named_solids {
    invariant if are_sound(lower, upper) {
      every other: RingPair {
        known.cover(other, lower, upper)
          == any done in named_solids { not _rest.has(done) and clash(other, done, lower, upper) }
      }
    }

    known.add_clashes_with(pair, lower, upper)
  }

  for link in links {
    invariant if are_sound(lower, upper) {
      every other: RingPair {
        known.cover(other, lower, upper)
          == clashes_with_any(other, named_solids, counted, lower, upper)
      }
    }

    pair = (link.lower, link.upper)
    if not named_solids.has(pair) and known.find_clash(pair, lower, upper) is some(way) {
      known.remember(pair, way, lower, upper)
    } else {
      known.add_clashes_with(pair, lower, upper)
      counted.push(link)
    }
  }

  counted
}

// The two ways that one pair can clash with another. If it's `inside_below`, its lower ring is
// within the other's, and the other's upper ring is within its own. `inside_above` is the reverse.
type Way = inside_below | inside_above

// Pairs that clash in each way with one that counts. A pair still clashes if its inside ring is
// swapped for one further in, so those needn't be kept, and are found by walking outwards.
type KnownClashes { inside_below: Set<RingPair> = Set(), inside_above: Set<RingPair> = Set() }

spec fn KnownClashes.cover_in(
  self,
  way: Way,
  pair: RingPair,
  lower: [Nesting],
  upper: [Nesting],
) -> Bool {
  match way {
    :inside_below => any ring: Size {
      is_within(pair.0, ring, lower) and @inside_below.has((ring, pair.1))
    }
    :inside_above => any ring: Size {
      is_within(pair.1, ring, upper) and @inside_above.has((pair.0, ring))
    }
  }
}

spec fn KnownClashes.cover(self, pair: RingPair, lower: [Nesting], upper: [Nesting]) -> Bool {
  @cover_in(:inside_below, pair, lower, upper) or @cover_in(:inside_above, pair, lower, upper)
}

// Keeps a clash that was found. That changes no answer, but in a deep nest, it lets the walks from
// further in stop here.
fn KnownClashes.remember(edit self, pair: RingPair, way: Way, lower: [Nesting], upper: [Nesting]) {
  claim every other: RingPair {
    if (old self).cover_in(way, pair, lower, upper) {
      @cover(other, lower, upper) == (old self).cover(other, lower, upper)
    }
  } by {
    nesting.within_is_transitive(other.0, lower)
    nesting.within_is_transitive(other.1, upper)
  }

  match way {
    :inside_below => @inside_below.add(pair)
    :inside_above => @inside_above.add(pair)
  }
}

// Adds each pair that has one of this pair's rings, and the other or a ring round it.
fn KnownClashes.add_clashes_with(edit self, pair: RingPair, lower: [Nesting], upper: [Nesting]) {
  proved require can_walk_from(pair, lower, upper)
  claim if are_sound(lower, upper) {
    every other: RingPair {
      @cover(other, lower, upper)
        == ((old self).cover(other, lower, upper) or clash(other, pair, lower, upper))
    }
  }

  for outer in Outwards.from(pair, lower, upper) {
    invariant if are_sound(lower, upper) {
      every other: RingPair {
        (@inside_below.has(other) or any rings in _rest.remaining() { other == (pair.0, rings.1) })
          == ((old @inside_below).has(other)
            or (other.0 == pair.0 and is_within(pair.1, other.1, upper)))
      }
    }

    invariant if are_sound(lower, upper) {
      every other: RingPair {
        (@inside_above.has(other) or any rings in _rest.remaining() { other == (rings.0, pair.1) })
          == ((old @inside_above).has(other)
            or (other.1 == pair.1 and is_within(pair.0, other.0, lower)))
      }
    }

    @inside_below.add((pair.0, outer.1))
    @inside_above.add((outer.0, pair.1))
  }
}

// How a pair clashes with one that counts, if it does.
fn KnownClashes.find_clash(self, pair: RingPair, lower: [Nesting], upper: [Nesting]) -> Way? {
  proved require can_walk_from(pair, lower, upper)
  claim if are_sound(lower, upper) {
    if result is some(way) {
      @cover_in(way, pair, lower, upper)
    } else {
      not @cover(pair, lower, upper)
    }
  }

  for outer in Outwards.from(pair, lower, upper) {
    if @inside_below.has((outer.0, pair.1)) { return :inside_below }
    if @inside_above.has((pair.0, outer.1)) { return :inside_above }
  }

  none
}
