// Chooses the seams that tie a branch's limbs together, from the shortest up.
//
// There may be far too many pairs of corners to list. So a queue holds pairs of nodes from a tree
// of the corners, and a pair is only split up once nothing in the queue is nearer.
import ./boxes { Bounds, Entry, Node, Tree }
import ./obstacles { Obstacles }
import ./outline { Seam }
import ./plane { Arrow }
import ./ring { Corner, Ring }

// `limb` is a position in the list of limbs.
data End { corner: Corner, limb: Size }

// A seam that could be taken, and the limbs that it would tie.
data Candidate { seam: Seam, limbs: (Size, Size) }

// `least` is the square of the distance between the nodes' boxes, rounded.
data Pair { a: Node, b: Node, least: F64 }

fn Pair.of(ends: Tree<End>, a: Node, b: Node) -> Pair {
  require a.to <= ends.entries.size, b.to <= ends.entries.size

  Pair { a, b, least: ends.bounds(a).gap_to(ends.bounds(b)).length_squared() }
}

fn is_nearer(one: Pair, other: Pair) -> Bool { one.least < other.least }

// `limbs` has the indexes of the rings to tie. The seams are in the order that they were taken, and
// each starts at its lesser end. Returns none if they don't tie all the limbs.
pub fn tie(rings: [Ring], limbs: [Size], level: Obstacles) -> List<Seam>? {
  proved require limbs.all(index => index < rings.size)
  claim if result is some(seams) {
    seams.size == limbs.size - 1 and outline.end_on(seams, rings, limbs)
  }

  ends = try Tree.of(ends_of(rings, limbs))
  var ties = Ties.new(limbs.size, ends.entries.size), queue = Heap<Pair>()
  queue.push(Pair.of(ends, ends.root(), ends.root()), is_nearer)

  // Candidates wait here until all that's left is longer by more than rounding could account for.
  var waiting = List<Candidate>(), longest = 0.0
  while queue.pop(is_nearer) is some(pair) {
    if not ties.has_tied(ends.entries, pair) {
      if pair.a.size() > 1 or pair.b.size() > 1 {
        split(edit queue, ends, pair)
      } else {
        candidate = Candidate.of(ends.entries[pair.a.from].item, ends.entries[pair.b.from].item)
        if not level.block(candidate.seam.arrow()) {
          waiting.push(candidate)
          longest = pair.least * (1.0 + 8.0 * F64.epsilon()) + F64.smallest_normal()
        }
      }
    }

    if waiting.is_empty() or (queue.peek() is some(next) and next.least <= longest) { continue }
    for candidate in shortest_first(waiting) { ties.offer(candidate) }
    if ties.seams.size == limbs.size - 1 { return ties.seams }
    waiting.clear()
  }

  none
}

fn ends_of(rings: [Ring], limbs: [Size]) -> List<Entry<End>> {
  proved require limbs.all(index => index < rings.size)

  var ends = List<Entry<End>>()
  for limb, index in limbs {
    for corner in rings[index].corners {
      ends.push(Entry { bounds: Bounds.of(corner.at, corner.at), item: End { corner, limb } })
    }
  }

  ends
}

// Queues smaller pairs that have just the same pairs of corners between them.
fn split(edit queue: Heap<Pair>, ends: Tree<End>, pair: Pair) {
  (larger, other) = if pair.a.size() >= pair.b.size() { (pair.a, pair.b) } else { (pair.b, pair.a) }
  (first, second) = larger.halves()
  if larger == other {
    queue.push(Pair.of(ends, first, first), is_nearer)
    queue.push(Pair.of(ends, second, second), is_nearer)
    queue.push(Pair.of(ends, first, second), is_nearer)
  } else {
    queue.push(Pair.of(ends, first, other), is_nearer)
    queue.push(Pair.of(ends, second, other), is_nearer)
  }
}

fn Candidate.of(a: End, b: End) -> Candidate {
  (from, to) = if plane.is_before(a.corner.at, b.corner.at) { (a, b) } else { (b, a) }
  Candidate { seam: Seam { from: from.corner, to: to.corner }, limbs: (a.limb, b.limb) }
}

// Equals go by their lesser ends, and then by their other ends.
fn shortest_first(candidates: [Candidate]) -> List<Candidate> {
  lengths = plane.squared_lengths(candidates.map(candidate => candidate.seam.arrow()))
  var measured = List.filled_by(candidates.size, i => (lengths[i], candidates[i]))
  measured.sort_with((a, b) => {
    (order, one, other) = (a.0.compare(b.0), a.1.seam.arrow(), b.1.seam.arrow())
    if order != 0 { return order < 0 }
    if one.from != other.from { return plane.is_before(one.from, other.from) }
    plane.is_before(one.to, other.to)
  })

  measured.map(((_, candidate)) => candidate)
}

// The seams so far, and the groups of limbs that they tie. A group is named by one of its limbs.
type Ties {
  seams: List<Seam>,
  taken: Obstacles,
  group_of: List<Size>,
  members: List<List<Size>>,

  // The tree's entries from i up to run_ends[i] are known to be in one group.
  run_ends: List<Size>,
}

fn Ties.new(limb_count: Size, corner_count: Size) -> Ties {
  Ties {
    seams: [],
    taken: Obstacles.new(),
    group_of: List.filled_by(limb_count, limb => limb),
    members: List.filled_by(limb_count, limb => [limb]),
    run_ends: List.filled_by(corner_count, i => i + 1),
  }
}

// Takes the seam, unless its limbs are tied already or it touches one that was taken.
fn Ties.offer(edit self, candidate: Candidate) {
  (a, b) = (@group_of[candidate.limbs.0], @group_of[candidate.limbs.1])
  if a == b or @taken.block(candidate.seam.arrow()) { return }
  @seams.push(candidate.seam)
  @taken.add([candidate.seam.arrow()])

  (smaller, larger) = if @members[a].size < @members[b].size { (a, b) } else { (b, a) }
  moved = replace(edit @members[smaller], [])
  for limb in moved { @group_of[limb] = larger }
  @members[larger].append(moved)
}

// Whether all the corners of both nodes are in one group.
fn Ties.has_tied(edit self, ends: [Entry<End>], pair: Pair) -> Bool {
  @sole_group(ends, pair.a) is some(group) and @sole_group(ends, pair.b) == group
}

fn Ties.sole_group(edit self, ends: [Entry<End>], node: Node) -> Size? {
  group = @group_of[ends[node.from].item.limb]
  var end = @run_ends[node.from]
  while end < node.to and @group_of[ends[end].item.limb] == group { end = @run_ends[end] }
  @run_ends[node.from] = end
  if end < node.to { none } else { group }
}
