// Decides which rings of one level continue into which of the next.
import ./clashes
import ./exact { Judge }
import ./nesting { Collision, Nesting }
import ./outwards { RingPair }
import ./overlap { Kind }
import ./ring { Ring }
import ./span { Span }

// The rings of one level, and the nesting of each.
pub type Section { pub readonly rings: List<Ring>, pub readonly nestings: List<Nesting> }
  where nestings.size == rings.size
  claim nesting.has_parents_within(@nestings)

pub fn Section.of(take rings: List<Ring>) -> Section fails Collision {
  claim if succeeds { identical(result.rings, rings) }

  Section { nestings: nesting.nest(rings), rings }
}

fn Section.has_posts(self) -> Bool { @nestings.any(nesting => nesting.depth >= 2) }

// Two rings that could join. `likeness` is the area that they share, over the mean of their areas.
// That ranks links just as dividing by the area that they cover would, and its error is easier to
// bound. Its true value is within `bounds`.
pub data Link { lower: Size, upper: Size, likeness: F64, bounds: Span, kind: Kind }

// Whether each link names rings that exist, on levels that have this many.
pub spec fn are_within(links: [Link], lower_count: Int, upper_count: Int) -> Bool {
  every link in links { link.lower < lower_count and link.upper < upper_count }
}

// Whether the links are all between holes, or all between solids.
pub spec fn are_all(links: [Link], lower: Section, upper: Section, holes: Bool) -> Bool {
  every link in links {
    link.lower < lower.rings.size
      and lower.nestings[link.lower].is_hole() == holes
      and link.upper < upper.rings.size
      and upper.nestings[link.upper].is_hole() == holes
  }
}

// `above` has the partner of each lower ring, and `below` that of each upper ring. For the claims
// alone, `offered` records the links that `join_free` was given, and `named_rings` the rings that
// `join_named` was.
pub type Pairing {
  pub readonly above: List<Size?>,
  pub readonly below: List<Size?>,
  pub readonly offered: ProofOnly<List<Link>> = proof_only([]),
  named_rings: ProofOnly<List<(Size, Size)>> = proof_only([]),
}
  claim are_within(@offered, @above.size, @below.size)

  // Partners name each other, so no two rings have the same one.
  claim every i, partner in @above {
    if partner is some(j) { j < @below.size and @below[j] == i }
  }
  claim every j, partner in @below {
    if partner is some(i) { i < @above.size and @above[i] == j }
  }

  // Only named or linked rings are joined, and no two linked rings are both left without a partner.
  claim every i, partner in @above {
    if partner is some(j) {
      @named_rings.has((i, j)) or any link in @offered { link.lower == i and link.upper == j }
    }
  }
  claim every link in @offered {
    @above[link.lower] is not none or @below[link.upper] is not none
  }

pub spec fn Pairing.is_between(self, lower: Section, upper: Section) -> Bool {
  @above.size == lower.rings.size and @below.size == upper.rings.size
}

// Whether the rings that were joined in an earlier pairing are still joined.
pub spec fn Pairing.keeps(self, earlier: Pairing) -> Bool {
  @above.size == earlier.above.size
    and every i, partner in earlier.above { partner is none or @above[i] == partner }
}

// No ring has a partner yet.
pub fn Pairing.new(lower: Section, upper: Section) -> Pairing {
  Pairing { above: List.filled(lower.rings.size, none), below: List.filled(upper.rings.size, none) }
}

// The pairs of solids that overlap and count, likeliest first.
pub fn solid_links(lower: Section, upper: Section, named_pairing: Pairing) -> List<Link> {
  proved require named_pairing.is_between(lower, upper)
  claim are_within(result, lower.rings.size, upper.rings.size)
  claim are_all(result, lower, upper, holes: false)

  links = links_between(lower, upper, holes: false, may_join: (_, _) => true)

  // Two different pairs can only clash if one solid is inside another, which makes it a post.
  if not (lower.has_posts() or upper.has_posts()) { return links }

  var named_solids = Set<RingPair>()
  for i, partner in named_pairing.above {
    if partner is some(j) and not lower.nestings[i].is_hole() { named_solids.add((i, j)) }
  }

  clashes.links_that_count(links, named_solids, lower.nestings, upper.nestings)
}

// The same for holes. `are_joined` is asked of the lower and the upper ring round them, since a
// hole that went on without the loop round it would run through that loop's cap.
pub fn hole_links(
  lower: Section,
  upper: Section,
  are_joined: fn(Size, Size) -> Bool,
) -> List<Link> {
  claim are_within(result, lower.rings.size, upper.rings.size)
  claim are_all(result, lower, upper, holes: true)

  links_between(lower, upper, holes: true, may_join: (a, b) => {
    (a.parent, b.parent) is (some(i), some(j)) and are_joined(i, j)
  })
}

pub fn Pairing.joins(self, lower: Size, upper: Size) -> Bool {
  @above.get(lower) is some(some(partner)) and upper == partner
}

// Joins two free rings, whether or not they overlap.
pub fn Pairing.join_named(edit self, lower: Size, upper: Size) {
  proved require lower < @above.size, upper < @below.size
  proved require @above[lower] is none, @below[upper] is none

  @named_rings = proof_only(@named_rings + [(lower, upper)])
  @above[lower] = upper
  @below[upper] = lower
}

// Joins each link in turn, unless one of its rings already has a partner.
pub fn Pairing.join_free(edit self, links: [Link]) {
  proved require are_within(links, @above.size, @below.size)
  claim identical(@offered, old @offered + links)
  claim @keeps(old self)
  claim every i, partner in @above {
    partner == (old @above)[i] or any link in links { link.lower == i }
  }

  claim every j, partner in @below {
    partner == (old @below)[j] or any link in links { link.upper == j }
  }

  for link in links {
    @offered = proof_only(@offered + [link])
    if @above[link.lower] is none and @below[link.upper] is none {
      @above[link.lower] = link.upper
      @below[link.upper] = link.lower
    }
  }
}

// The pairs of holes, or of solids, that overlap and pass the test, likeliest first.
fn links_between(
  lower: Section,
  upper: Section,
  holes: Bool,
  may_join: fn(Nesting, Nesting) -> Bool,
) -> List<Link> {
  claim are_within(result, lower.rings.size, upper.rings.size)
  claim are_all(result, lower, upper, holes)

  var links = List<Link>(), lowest = F64.infinity(), highest_faint = -F64.infinity()
  each_link(lower, upper, holes, may_join, link => {
    invariant are_all(links, lower, upper, holes)

    if link.kind == :faint {
      highest_faint = max(highest_faint, link.bounds.high)
    } else {
      lowest = min(lowest, link.bounds.low)
      links.push(link)
    }
  })

  settle_close_calls(edit links, lower, upper, highest_faint)

  // A faint link counts only if it ties with one that isn't faint. There may be very many, so they
  // aren't kept, and are found again in the rare case that one could.
  if highest_faint >= lowest {
    likenesses = Set.of(links.map(link => link.likeness.bits()))
    var judge = Judge.new(lower.rings, upper.rings)
    each_link(lower, upper, holes, may_join, link => {
      invariant are_within(links, lower.rings.size, upper.rings.size)
      invariant are_all(links, lower, upper, holes)

      if link.kind != :faint or link.bounds.high < lowest { return }
      likeness = judge.likeness(link.lower, link.upper, link.kind, least: lowest)
      if likeness > 0.0 and likenesses.has(likeness.bits()) {
        links.push(Link { ..link, likeness })
      }
    })
  }

  links.sort_by(link => (-link.likeness, link.lower, link.upper))
  links
}

// Measures each pair of holes, or of solids, that passes the test, unless they're plainly apart.
inline fn each_link(
  lower: Section,
  upper: Section,
  holes: Bool,
  may_join: fn(Nesting, Nesting) -> Bool,
  visit: fn(Link),
) {
  span.each_overlap(
    lower.rings.map(ring => ring.across),
    upper.rings.map(ring => ring.across),
    (i, j) => {
      if lower.nestings[i].is_hole() != holes or upper.nestings[j].is_hole() != holes { return }
      if not may_join(lower.nestings[i], upper.nestings[j]) { return }
      (a, b) = (lower.rings[i], upper.rings[j])
      shared = overlap.measure(a, b) else return
      mean = (a.area + b.area) / 2.0
      bounds =
        Span.between((shared.area - shared.error) / mean, (shared.area + shared.error) / mean)
      visit(Link { lower: i, upper: j, likeness: shared.area / mean, bounds, kind: shared.kind })
    },
  )
}

// Links are rivals if they have a ring in common, and only the order of rivals decides anything.
// Where rounding could have changed that order, both get their exact likeness, so that equals tie.
// So does a link that could tie with a faint one.
//
// Two links can also clash with no ring in common. But then the link of their outer rings, or that
// of their inner ones, is a rival of both, and is at least as likely as one of them. So it either
// fixes their order, or comes first, and then one of them is ruled out whether or not it counts.
fn settle_close_calls(edit links: [Link], lower: Section, upper: Section, highest_faint: F64) {
  proved require are_within(links, lower.rings.size, upper.rings.size)
  claim are_within(links, lower.rings.size, upper.rings.size)
  claim every holes: Bool {
    if are_all(old links, lower, upper, holes) { are_all(links, lower, upper, holes) }
  }

  links.sort_by(link => -link.bounds.high)
  var is_close = links.map(link => link.bounds.low <= highest_faint)
  mark_close_rivals(edit is_close, links, lower.rings.size, link => link.lower)
  mark_close_rivals(edit is_close, links, upper.rings.size, link => link.upper)
  if not is_close.has(true) { return }

  var judge = Judge.new(lower.rings, upper.rings)
  for i, edit link in links {
    if is_close[i] {
      link.likeness = judge.likeness(link.lower, link.upper, link.kind)
    }
  }
}

// Marks each link whose bounds meet those of another with the same ring. The links have to be in
// order of their high bounds, from the highest down.
fn mark_close_rivals(
  edit is_close: [Bool],
  links: [Link],
  ring_count: Size,
  ring_of: fn(Link) -> Size,
) {
  proved require is_close.size == links.size
  proved require every link in links { ring_of(link) < ring_count }

  // For each ring, the link so far whose bounds reach lowest.
  var lowest: List<Size?> = List.filled(ring_count, none)
  for i, link in links {
    invariant every seen in lowest {
      if seen is some(rival) { rival < i }
    }

    if lowest[ring_of(link)] is some(rival) and links[rival].bounds.low <= link.bounds.high {
      is_close[i] = true
      is_close[rival] = true
      if links[rival].bounds.low <= link.bounds.low { continue }
    }

    lowest[ring_of(link)] = i
  }
}
