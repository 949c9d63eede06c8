// The edges on a level that a new seam may not touch.
import vectors { vec2 }
import ./boxes { Bounds, Entry, Tree }
import ./plane { Arrow, Point }

// Each tree has over twice as many edges as the next, so there are few of them, and an edge is
// seldom moved into another.
pub type Obstacles { trees: List<Tree<Arrow>> }

pub fn Obstacles.new() -> Obstacles { Obstacles { trees: [] } }
pub fn Obstacles.is_empty(self) -> Bool { @trees.is_empty() }

pub fn Obstacles.add(edit self, edges: [Arrow]) {
  var entries = edges.map(edge => Entry { bounds: Bounds.of(edge.from, edge.to), item: edge })
  while @trees.last() is some(tree) and tree.entries.size <= 2 * entries.size {
    entries.extend(tree.entries)
    _ = @trees.pop()
  }

  if Tree.of(entries) is some(tree) { @trees.push(tree) }
}

// Whether any edge touches the seam other than at its two ends.
pub fn Obstacles.block(self, seam: Arrow) -> Bool {
  @trees.any(tree => tree.has_any(bounds => meets_box(seam, bounds), edge => blocks(edge, seam)))
}

fn meets_box(seam: Arrow, bounds: Bounds) -> Bool {
  if Bounds.of(seam.from, seam.to).gap_to(bounds) != Point.zero() { return false }

  // These are the corners that lie furthest to each side of the seam's line.
  rises = (seam.from.x < seam.to.x) == (seam.from.y < seam.to.y)
  (a, b) = if rises {
    (vec2(bounds.low.x, bounds.high.y), vec2(bounds.high.x, bounds.low.y))
  } else {
    (bounds.low, bounds.high)
  }

  sides_of(seam, a, b) is not (:left, :left) | (:right, :right)
}

fn blocks(edge: Arrow, seam: Arrow) -> Bool {
  match sides_of(seam, edge.from, edge.to) {
    (:straight, :straight) => overlaps(seam, edge)
    (:straight, _) => overlaps(seam, Arrow { from: edge.from, to: edge.from })
    (_, :straight) => overlaps(seam, Arrow { from: edge.to, to: edge.to })
    (:left, :left) | (:right, :right) => false
    else => sides_of(edge, seam.from, seam.to) is (:left, :right) | (:right, :left)
  }
}

fn sides_of(line: Arrow, a: Point, b: Point) -> (plane.Turn, plane.Turn) {
  (plane.turn(line.from, line.to, a), plane.turn(line.from, line.to, b))
}

// Whether a stretch of the seam's own line reaches between its ends.
fn overlaps(seam: Arrow, stretch: Arrow) -> Bool {
  (a, b) = (seam.forward(), stretch.forward())
  plane.is_before(a.from, b.to) and plane.is_before(b.from, a.to)
}
