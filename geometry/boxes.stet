// Boxes along the axes, and a tree of them for finding what lies near something else.
import ./plane { Point }

pub data Bounds { low: Point, high: Point }

pub fn Bounds.of(a: Point, b: Point) -> Bounds { Bounds { low: a.min(b), high: a.max(b) } }

pub fn Bounds.hull(self, other: Bounds) -> Bounds {
  Bounds { low: @low.min(other.low), high: @high.max(other.high) }
}

pub fn Bounds.is_same_point_as(self, other: Bounds) -> Bool {
  @low == other.high and @high == other.low
}

// The room between two boxes along each axis. It's zero along both just if they touch or overlap.
pub fn Bounds.gap_to(self, other: Bounds) -> Point {
  (other.low - @high).max(@low - other.high).max(Point.zero())
}

// Some of a tree's entries in a row. A tree's nodes are the whole list, its halves, theirs and so
// on.
pub data Node { from: Size, to: Size } where from < to

pub fn Node.size(self) -> Size { @to - @from }
fn Node.middle(self) -> Size { (@from + @to) / 2 }

pub fn Node.halves(self) -> (Node, Node) {
  require @size() > 1

  (Node { from: @from, to: @middle() }, Node { from: @middle(), to: @to })
}

pub data Entry<T: Plain> { bounds: Bounds, item: T }

// `hulls` has the box round each node of several entries, at that node's middle.
pub type Tree<T: Plain> { pub readonly entries: List<Entry<T>>, hulls: List<Bounds> }
  where entries.size > 0 and hulls.size == entries.size

pub spec fn are_among<T: Plain>(entries: [Entry<T>], others: [Entry<T>]) -> Bool {
  every entry in entries {
    any other in others { identical(entry, other) }
  }
}

// Returns none if there are no entries.
pub fn Tree.of(take entries: List<Entry<T>>) -> Tree<T>? {
  claim if result is some(tree) { are_among(tree.entries, entries) }

  if entries.is_empty() { return none }
  var hulls = entries.map(entry => entry.bounds), arranged = entries
  arrange(edit arranged, edit hulls, Node { from: 0, to: hulls.size })
  Tree { entries: arranged, hulls }
}

// `halvings` is only there to prove that the calls fit on the stack.
fn arrange<T: Plain>(
  edit entries: [Entry<T>],
  edit hulls: [Bounds],
  node: Node,
  halvings: u8 = 56,
) {
  proved require node.to <= entries.size, hulls.size == entries.size
  proved require node.size() <= 1 << Int(halvings)
  decreases halvings
  claim are_among(entries, old entries)

  if node.size() == 1 { return }
  var hull = entries[node.from].bounds
  for entry in entries[node.from..node.to] { hull = hull.hull(entry.bounds) }
  hulls[node.middle()] = hull

  sort_along_longer_side(edit entries[node.from..node.to], hull)
  (first, second) = node.halves()
  arrange(edit entries, edit hulls, first, halvings - 1)
  arrange(edit entries, edit hulls, second, halvings - 1)
}

fn sort_along_longer_side<T: Plain>(edit entries: [Entry<T>], hull: Bounds) {
  claim are_among(entries, old entries)

  is_wide = hull.high.x - hull.low.x > hull.high.y - hull.low.y
  entries.sort_with((a, b) => {
    if is_wide { a.bounds.low.x < b.bounds.low.x } else { a.bounds.low.y < b.bounds.low.y }
  })
}

pub fn Tree.root(self) -> Node { Node { from: 0, to: @entries.size } }

pub fn Tree.bounds(self, node: Node) -> Bounds {
  require node.to <= @entries.size

  if node.size() == 1 { @entries[node.from].bounds } else { @hulls[node.middle()] }
}

// Whether any item passes the test. Nothing is tried within a box that isn't near.
pub fn Tree.has_any(self, is_near: fn(Bounds) -> Bool, passes: fn(T) -> Bool) -> Bool {
  @has_any_in(@root(), is_near, passes)
}

fn Tree.has_any_in(
  self,
  node: Node,
  is_near: fn(Bounds) -> Bool,
  passes: fn(T) -> Bool,
  halvings: u8 = 56,
) -> Bool {
  proved require node.to <= @entries.size, node.size() <= 1 << Int(halvings)
  decreases halvings

  if not is_near(@bounds(node)) { return false }
  if node.size() == 1 { return passes(@entries[node.from].item) }
  (first, second) = node.halves()
  @has_any_in(first, is_near, passes, halvings - 1)
    or @has_any_in(second, is_near, passes, halvings - 1)
}
