// Decides which rings of one level continue into which of the next.
import ./nesting { Nesting }
import ./overlap
import ./ring { Ring }
import ./span

// The rings of one level, and the nesting of each.
pub data Section { rings: List<Ring>, nestings: List<Nesting> }

// Two rings that could join. `likeness` is the area that they share, over the area that they cover.
pub data Link { lower: Size, upper: Size, likeness: F64 }

// `above` has the partner of each lower ring, and `below` that of each upper ring. `links` has
// every pair that was considered, whether or not it was joined.
pub type Pairing {
  pub readonly above: List<Size?>,
  pub readonly below: List<Size?>,
  pub readonly links: List<Link>,
}
  // Partners name each other, so no two rings have the same one.
  claim every i, partner in @above {
    if partner is some(j) { j < @below.size and @below[j] == i }
  }
  claim every j, partner in @below {
    if partner is some(i) { i < @above.size and @above[i] == j }
  }

pub fn pair(lower: Section, upper: Section) -> Pairing {
  var pairing = Pairing {
    above: List.filled(lower.rings.size, none),
    below: List.filled(upper.rings.size, none),
    links: [],
  }

  solids = links_between(lower, upper, (a, b) => not a.is_hole() and not b.is_hole())
  pairing.join_free(at_likeliest_depths(solids, lower, upper))

  // A hole that went on without the loop round it would run through that loop's cap.
  holes = links_between(lower, upper, (a, b) => {
    a.is_hole() and b.is_hole() and a.parent is some(parent) and pairing.above[parent] == b.parent
  })

  pairing.join_free(holes)
  pairing
}

// Joins each link in turn, unless one of its rings already has a partner.
fn Pairing.join_free(edit self, links: [Link]) {
  for link in links {
    if @above[link.lower] is none and @below[link.upper] is none {
      @above[link.lower] = link.upper
      @below[link.upper] = link.lower
    }
  }

  @links.extend(links)
}

// The pairs of rings that overlap and pass the test, likeliest first.
fn links_between(
  lower: Section,
  upper: Section,
  may_join: fn(Nesting, Nesting) -> Bool,
) -> List<Link> {
  var links = List<Link>()
  span.each_overlap(
    lower.rings.map(ring => ring.across),
    upper.rings.map(ring => ring.across),
    (i, j) => {
      if not may_join(lower.nestings[i], upper.nestings[j]) { return }
      (a, b) = (lower.rings[i], upper.rings[j])
      shared = overlap.shared_area(a, b)
      if shared > 0.0 {
        links.push(Link { lower: i, upper: j, likeness: shared / (a.area + b.area - shared) })
      }
    },
  )

  links.sort_by(link => (-link.likeness, link.lower, link.upper))
  links
}

// Whatever overlaps a post in a pipe also lies within the pipe's outer loop, and that's no sign of
// a branch. So a ring keeps only its links to rings that are nested as deep as its likeliest one.
fn at_likeliest_depths(links: [Link], lower: Section, upper: Section) -> List<Link> {
  var depth_above = List.filled(lower.rings.size, 0), depth_below = List.filled(upper.rings.size, 0)
  for link in reverse links {
    depth_above[link.lower] = upper.nestings[link.upper].depth
    depth_below[link.upper] = lower.nestings[link.lower].depth
  }

  links.filter(link => {
    depth_above[link.lower] == upper.nestings[link.upper].depth
      and depth_below[link.upper] == lower.nestings[link.lower].depth
  })
}
