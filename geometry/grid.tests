// Slow, plain geometry in whole numbers. Loops on a small grid are full of the cases that trouble a
// sweep: upright edges, corners in line, and corners that share an x.
import random

pub type Cell = (Int, Int)
pub type GridLoop = List<Cell>

fn cross(a: Cell, b: Cell, c: Cell) -> Int { (b.0 - a.0) * (c.1 - a.1) - (b.1 - a.1) * (c.0 - a.0) }

fn is_on(point: Cell, a: Cell, b: Cell) -> Bool {
  cross(a, b, point) == 0 and min(a, b) <= point <= max(a, b)
}

fn edges_meet(a: Cell, b: Cell, c: Cell, d: Cell) -> Bool {
  crosses =
    cross(a, b, c).sign() * cross(a, b, d) < 0 and cross(c, d, a).sign() * cross(c, d, b) < 0
  crosses or is_on(a, c, d) or is_on(b, c, d) or is_on(c, a, b) or is_on(d, a, b)
}

// Whether an edge has a point in common with a seam, other than the seam's two ends.
pub fn meets_between_ends(seam: (Cell, Cell), edge: (Cell, Cell)) -> Bool {
  // Each end is cut short, by less than the least distance at which small edges could meet.
  (a, b) = seam
  edges_meet(nudged(a, b), nudged(b, a), nudged(edge.0, edge.0), nudged(edge.1, edge.1))
}

// A point that's moved a very small part of the way to another, on a grid that's as much finer.
fn nudged(from: Cell, to: Cell) -> Cell { (99_999 * from.0 + to.0, 99_999 * from.1 + to.1) }

pub fn edges_of(cells: [Cell]) -> List<(Cell, Cell)> {
  List.filled_by(cells.size, i => (cells[i], cells[(i + 1) % cells.size]))
}

pub fn loops_meet(one: [Cell], other: [Cell]) -> Bool {
  edges_of(one).any(((a, b)) => edges_of(other).any(((c, d)) => edges_meet(a, b, c, d)))
}

pub fn meets_itself(cells: [Cell]) -> Bool {
  edges = edges_of(cells)
  for i, (a, b) in edges {
    after = edges[(i + 1) % edges.size].1
    if is_on(after, a, b) or is_on(a, b, after) { return true }
    for j in 2..edges.size - 1 {
      (c, d) = edges[(i + j) % edges.size]
      if edges_meet(a, b, c, d) { return true }
    }
  }

  false
}

pub fn encloses(cells: [Cell], point: Cell) -> Bool {
  crossings = edges_of(cells).count(((a, b)) => {
    (a.1 > point.1) != (b.1 > point.1) and (cross(a, b, point) > 0) == (b.1 > a.1)
  })

  crossings % 2 == 1
}

// Whether one of a level's loops has an even number of the others round it.
pub fn is_solid(loops: [List<Cell>], index: Size) -> Bool {
  loops.count(other => other != loops[index] and encloses(other, loops[index][0])) % 2 == 0
}

pub fn runs_counterclockwise(cells: [Cell]) -> Bool {
  edges_of(cells).sum(((a, b)) => cross((0, 0), a, b)) > 0
}

pub fn counterclockwise(cells: List<Cell>) -> List<Cell> {
  if runs_counterclockwise(cells) { cells } else { cells.reversed() }
}

// A loop on a grid from 0 to size, which may well cross itself. No two corners in a row are equal.
pub fn scribble(edit rng: random.Rng, size: Int) -> List<Cell> {
  loop {
    cells = List.filled_by(rng.between(3, 5), _ => (rng.between(0, size), rng.between(0, size)))
    if edges_of(cells).all(((a, b)) => a != b) { return cells }
  }
}

// A scribble that doesn't meet itself.
pub fn simple_loop(edit rng: random.Rng, size: Int) -> List<Cell> {
  loop {
    cells = scribble(edit rng, size)
    if not meets_itself(cells) { return cells }
  }
}

// Loops that neither cross nor touch, on a grid from 0 to 24. They start as a nest of squares and
// some triangles, and then grow and move corners at random.
pub fn nest(edit rng: random.Rng, moves: Size = 150) -> List<List<Cell>> {
  var loops = List<List<Cell>>()
  for low in [0, 3, 6, 9] {
    high = 24 - low
    if rng.chance(0.6) {
      loops.push([(low, low), (high, low), (high, high), (low, high)])
    }
  }

  for _ in 0..rng.between(1, 12) {
    (x, y) = (rng.below(23), rng.below(23))
    triangle = [(x, y), (x + 1, y), (x, y + 1)]
    if not loops.any(other => loops_meet(other, triangle)) { loops.push(copy triangle[..]) }
  }

  for _ in 0..moves {
    index = rng.below(loops.size)
    var changed = loops.swap_remove(index)
    before = copy changed
    i = rng.below(changed.size)
    cell = (
      (changed[i].0 + rng.between(-4, 4)).clamp(0, 24),
      (changed[i].1 + rng.between(-4, 4)).clamp(0, 24),
    )
    if rng.chance(0.5) { changed.insert(i, cell) } else { changed[i] = cell }
    is_clear = not meets_itself(changed) and not loops.any(other => loops_meet(other, changed))
    loops.push(if is_clear { changed } else { before })
  }

  loops
}

// Small loops that neither cross nor touch, on a grid from 0 to 14.
pub fn scatter(edit rng: random.Rng, tries: Size) -> List<List<Cell>> {
  var loops = List<List<Cell>>()
  for _ in 0..tries {
    size = rng.between(1, 6)
    (x, y) = (rng.between(0, 14 - size), rng.between(0, 14 - size))
    cells = simple_loop(edit rng, size).map(cell => (cell.0 + x, cell.1 + y))
    if not loops.any(other => loops_meet(other, cells)) { loops.push(cells) }
  }

  loops
}

// The seams that tie some limbs, found by sorting every pair of their corners. `edges` has the
// sides of all the level's loops, and its earlier seams.
pub fn seams(limbs: [List<Cell>], edges: [(Cell, Cell)]) -> List<(Cell, Cell)>? {
  corners = limbs.flat_map(cells => cells)
  pairs = corners.flat_map(a => corners.filter(b => a < b).map(b => (a, b)))
  var groups = copy limbs, taken = List<(Cell, Cell)>()
  for (a, b) in pairs.sorted_by(((p, q)) => ((p.0 - q.0).pow(2) + (p.1 - q.1).pow(2), p, q)) {
    tied = groups.filter(group => group.has(a) or group.has(b))
    if tied.size == 1 or (taken + edges).any(edge => meets_between_ends((a, b), edge)) { continue }
    groups.retain(group => not tied.has(group))
    groups.push(tied[0] + tied[1])
    taken.push((a, b))
    if groups.size == 1 { return taken }
  }

  none
}
