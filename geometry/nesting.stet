// Finds which rings of a level lie inside which, and checks in the same sweep that none cross or
// touch. As in Shamos and Hoey's method, only edges that are neighbors on the line are compared.
import ./plane { Point }
import ./ring { Ring }
import ./sweep { Stop }

// `parent` is the innermost ring round this one, and `depth` is how many there are in all.
pub data Nesting { parent: Size?, depth: Size }

pub fn Nesting.is_hole(self) -> Bool { @depth % 2 == 1 }

pub spec fn has_parents_within(nestings: [Nesting]) -> Bool {
  every nesting in nestings {
    if nesting.parent is some(parent) { parent < nestings.size }
  }
}

pub spec fn has_shallower_parents(nestings: [Nesting]) -> Bool {
  every nesting in nestings {
    if nesting.parent is some(parent) { depth_of(parent, nestings) < nesting.depth }
  }
}

spec fn depth_of(index: Size, nestings: [Nesting]) -> Size { nestings.get(index)?.depth else 0 }

// Whether one ring is the other, or is inside it at any depth.
pub spec fn is_within(inner: Size, outer: Size, nestings: [Nesting]) -> Bool {
  decreases depth_of(inner, nestings)

  inner == outer
    or (inner < nestings.size
      and nestings[inner].parent is some(parent)
      and depth_of(parent, nestings) < depth_of(inner, nestings)
      and is_within(parent, outer, nestings))
}

pub proof fn within_is_transitive(inner: Size, nestings: [Nesting]) {
  decreases depth_of(inner, nestings)
  claim every middle: Size {
    every outer: Size {
      if is_within(inner, middle, nestings) and is_within(middle, outer, nestings) {
        is_within(inner, outer, nestings)
      }
    }
  }

  if inner < nestings.size
      and nestings[inner].parent is some(parent)
      and depth_of(parent, nestings) < depth_of(inner, nestings) {
    within_is_transitive(parent, nestings)
  }
}

// Two rings that cross or touch. They're the same if a ring meets itself.
pub data Collision { first: Size, second: Size }

fn collision(a: Size, b: Size) -> Collision { Collision { first: min(a, b), second: max(a, b) } }

data Edge { left: Point, right: Point, ring: Size, has_inside_above: Bool }

pub fn nest(rings: [Ring]) -> List<Nesting> fails Collision {
  claim if succeeds { result.size == rings.size and has_parents_within(result) }
  claim if fails found { found.first < rings.size and found.second < rings.size }

  var nestings = List.filled(rings.size, Nesting { parent: none, depth: 0 })
  var edges = List<Edge>()  // Those that the line crosses, from the bottom up.
  stops = sweep.stops(rings, List.filled_by(rings.size, i => i))
  for i, stop in stops {
    invariant edges.all(edge => edge.ring < rings.size)
    invariant nestings.all(nesting => nesting.depth <= i)

    at = stop.corner.at
    if stops.get(i + 1) is some(next) and next.corner.at == at {
      fail collision(stop.ring, next.ring)
    }

    slot = edges.partition_point(edge => plane.turn(edge.left, edge.right, at) == :left)
    if slot > 0 and at == rings[stop.ring].corners[0].at {
      nestings[stop.ring] = nesting_above(edges[slot - 1], nestings)
    }

    pass(edit edges, slot, stop)
  }

  nestings
}

// The nesting of a ring that begins just above this edge.
inline fn nesting_above(edge: Edge, nestings: [Nesting]) -> Nesting {
  if not edge.has_inside_above { return nestings[edge.ring] }
  Nesting { parent: edge.ring, depth: nestings[edge.ring].depth + 1 }
}

// Replaces the edges that end at a stop with those that start there. `slot` edges lie below it.
inline fn pass(edit edges: List<Edge>, slot: Size, stop: Stop) fails Collision {
  require slot <= edges.size

  at = stop.corner.at
  var end = slot
  while edges.get(end) is some(edge) and plane.turn(edge.left, edge.right, at) == :straight {
    if edge.right != at { fail collision(edge.ring, stop.ring) }
    end += 1
  }

  match stop.ahead() {
    :nothing => edges.remove_range(slot, end)
    :one(right) => {
      edit edge = edges.get(slot) else panic("the line crosses an edge until it ends")
      edge = edge_from(stop, right)
    }
    :two(lower, upper) => {
      edges.insert(slot, edge_from(stop, lower))
      edges.insert(slot + 1, edge_from(stop, upper))
    }
  }

  for above in max(slot, 1)..min(slot + 3, edges.size) {
    (a, b) = (edges[above - 1], edges[above])
    if a.separates_ends_of(b) and b.separates_ends_of(a) { fail collision(a.ring, b.ring) }
  }
}

fn edge_from(stop: Stop, right: Point) -> Edge {
  Edge { left: stop.corner.at, right, ring: stop.ring, has_inside_above: right == stop.next }
}

fn Edge.separates_ends_of(self, other: Edge) -> Bool {
  sides = (plane.turn(@left, @right, other.left), plane.turn(@left, @right, other.right))
  sides is (:left, :right) | (:right, :left)
}

pub fn outermost_first(nestings: [Nesting]) -> List<Size> {
  claim every index: Size { result.has(index) == (index < nestings.size) }
  claim every i in 0..result.size {
    every j in 0..i { result[j] != result[i] }
  }

  var order: List<Size> = List.filled_by(nestings.size, i => i)
  order.sort_by(i => nestings[i].depth)
  order
}
