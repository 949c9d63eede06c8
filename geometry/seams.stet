// Chooses the seams that tie a branch's limbs together, from the shortest up.
//
// There may be far too many pairs of corners to list. So a queue holds pairs of nodes from a tree
// of the corners, and a pair is only split up once nothing in the queue is nearer.
import ./boxes { Bounds, Entry, Node, Tree }
import ./obstacles { Obstacles }
import ./outline { Seam }
import ./plane { Arrow }
import ./ring { Corner, Ring }

// `limb` is a position in the list of limbs.
data End { corner: Corner, limb: Size }

// A seam that could be taken, from its lesser end.
data Candidate { from: End, to: End }

fn Candidate.of(a: End, b: End) -> Candidate {
  (from, to) = if plane.is_before(a.corner.at, b.corner.at) { (a, b) } else { (b, a) }
  Candidate { from, to }
}

fn Candidate.arrow(self) -> Arrow { Arrow { from: @from.corner.at, to: @to.corner.at } }

// `least` is the square of the distance between the nodes' boxes, rounded.
data NodePair { a: Node, b: Node, least: F64 }

spec fn NodePair.is_within(self, count: Int) -> Bool { @a.to <= count and @b.to <= count }

// A pair weighs more than all the pairs that it's split into.
spec fn weight(a: Node, b: Node) -> Int {
  claim result > 0

  2 * (a.to - a.from) * (b.to - b.from) - 1
}

spec fn weight_of(queue: Heap<NodePair>) -> Int {
  queue.items().sum(pair => weight(pair.a, pair.b))
}

spec fn End.is_on(self, rings: [Ring], limbs: [Size]) -> Bool {
  @limb < limbs.size and ring.is_on_any(@corner.vertex, rings, limbs)
}

spec fn Candidate.is_on(self, rings: [Ring], limbs: [Size]) -> Bool {
  @from.is_on(rings, limbs) and @to.is_on(rings, limbs)
}

fn is_nearer(one: NodePair, other: NodePair) -> Bool { one.least < other.least }

fn enqueue(edit queue: Heap<NodePair>, ends: Tree<End>, a: Node, b: Node) {
  proved require a.to <= ends.entries.size, b.to <= ends.entries.size
  proved require every pair in queue.items() { pair.is_within(ends.entries.size) }
  claim every pair in queue.items() { pair.is_within(ends.entries.size) }
  claim weight_of(queue) == weight_of(old queue) + weight(a, b)

  least = ends.bounds(a).gap_to(ends.bounds(b)).length_squared()
  queue.push(NodePair { a, b, least }, is_nearer)
}

// `limbs` has the indexes of the rings to tie. The seams are in the order that they were taken, and
// each starts at its lesser end. Returns none if they don't tie all the limbs.
pub fn tie(rings: [Ring], limbs: [Size], level: Obstacles) -> List<Seam>? {
  proved require limbs.all(index => index < rings.size)
  claim if result is some(seams) {
    seams.size == limbs.size - 1 and outline.end_on(seams, rings, limbs)
  }

  ends = try Tree.of(ends_of(rings, limbs))
  var ties = Ties.new(limbs.size, ends.entries.size), queue = Heap<NodePair>()
  enqueue(edit queue, ends, ends.root(), ends.root())

  // Candidates wait here until all that's left is longer by more than rounding could account for.
  var waiting = List<Candidate>(), longest = 0.0
  while queue.pop(is_nearer) is some(pair) {
    decreases weight_of(queue)
    invariant every queued in queue.items() { queued.is_within(ends.entries.size) }
    invariant every candidate in waiting { candidate.is_on(rings, limbs) }

    if not ties.has_tied(ends.entries, pair) {
      if pair.a.size() > 1 or pair.b.size() > 1 {
        split(edit queue, ends, pair)
      } else {
        candidate = Candidate.of(ends.entries[pair.a.from].item, ends.entries[pair.b.from].item)
        if not level.block(candidate.arrow()) {
          waiting.push(candidate)
          longest = pair.least * (1.0 + 8.0 * F64.epsilon()) + F64.smallest_normal()
        }
      }
    }

    if waiting.is_empty() or (queue.peek() is some(next) and next.least <= longest) { continue }
    for candidate in shortest_first(waiting) { ties.offer(candidate) }
    if ties.seams.size == limbs.size - 1 { return ties.seams }
    waiting.clear()
  }

  none
}

fn ends_of(rings: [Ring], limbs: [Size]) -> List<Entry<End>> {
  proved require limbs.all(index => index < rings.size)
  claim every end in result { end.item.is_on(rings, limbs) }

  var ends = List<Entry<End>>()
  for limb, index in limbs {
    for corner in rings[index].corners {
      ends.push(Entry { bounds: Bounds.of(corner.at, corner.at), item: End { corner, limb } })
    }
  }

  ends
}

// Queues smaller pairs that have just the same pairs of corners between them.
fn split(edit queue: Heap<NodePair>, ends: Tree<End>, pair: NodePair) {
  proved require pair.is_within(ends.entries.size), pair.a.size() > 1 or pair.b.size() > 1
  proved require every queued in queue.items() { queued.is_within(ends.entries.size) }
  claim every queued in queue.items() { queued.is_within(ends.entries.size) }
  claim weight_of(queue) < weight_of(old queue) + weight(pair.a, pair.b)

  (larger, other) = if pair.a.size() >= pair.b.size() { (pair.a, pair.b) } else { (pair.b, pair.a) }
  (first, second) = larger.halves()
  if larger == other {
    enqueue(edit queue, ends, first, first)
    enqueue(edit queue, ends, second, second)
    enqueue(edit queue, ends, first, second)
  } else {
    enqueue(edit queue, ends, first, other)
    enqueue(edit queue, ends, second, other)
  }
}

// Equals go by their lesser ends, and then by their other ends.
fn shortest_first(candidates: [Candidate]) -> List<Candidate> {
  claim every candidate in result {
    any given in candidates { identical(candidate, given) }
  }

  var unit: plane.Exponent = 0
  for candidate in candidates { unit = min(unit, candidate.arrow().last_bit()) }
  var measured = candidates.map(candidate => (candidate.arrow().squared_length(unit), candidate))
  measured.sort_with((a, b) => {
    (order, one, other) = (a.0.compare(b.0), a.1.arrow(), b.1.arrow())
    if order != 0 { return order < 0 }
    if one.from != other.from { return plane.is_before(one.from, other.from) }
    plane.is_before(one.to, other.to)
  })

  measured.map(((_, candidate)) => candidate)
}

// The seams so far, and the groups of limbs that they tie. A group is named by one of its limbs.
type Ties {
  seams: List<Seam>,
  taken: Obstacles,
  group_of: List<Size>,
  members: List<List<Size>>,

  // The tree's entries from i up to run_ends[i] are known to be in one group.
  run_ends: List<Size>,
}
  claim @members.size == @group_of.size and every group in @group_of { group < @members.size }
  claim every limbs in @members {
    every limb in limbs { limb < @group_of.size }
  }
  claim every i, end in @run_ends { i < end }

fn Ties.new(limb_count: Size, corner_count: Size) -> Ties {
  Ties {
    seams: [],
    taken: Obstacles.new(),
    group_of: List.filled_by(limb_count, limb => limb),
    members: List.filled_by(limb_count, limb => [limb]),
    run_ends: List.filled_by(corner_count, i => i + 1),
  }
}

// Takes the seam, unless its limbs are tied already or it touches one that was taken.
fn Ties.offer(edit self, candidate: Candidate) {
  proved require candidate.from.limb < @group_of.size, candidate.to.limb < @group_of.size

  (a, b) = (@group_of[candidate.from.limb], @group_of[candidate.to.limb])
  if a == b or @taken.block(candidate.arrow()) { return }
  @seams.push(Seam { from: candidate.from.corner, to: candidate.to.corner })
  @taken.add([candidate.arrow()])

  (smaller, larger) = if @members[a].size < @members[b].size { (a, b) } else { (b, a) }
  moved = replace(edit @members[smaller], [])
  for limb in moved { @group_of[limb] = larger }
  @members[larger].append(moved)
}

// Whether all the corners of both nodes are in one group.
fn Ties.has_tied(edit self, ends: [Entry<End>], pair: NodePair) -> Bool {
  proved require pair.is_within(ends.size), ends.size == @run_ends.size
  proved require every entry in ends { entry.item.limb < @group_of.size }

  @sole_group(ends, pair.a) is some(group) and @sole_group(ends, pair.b) == group
}

fn Ties.sole_group(edit self, ends: [Entry<End>], node: Node) -> Size? {
  proved require node.to <= ends.size, ends.size == @run_ends.size
  proved require every entry in ends { entry.item.limb < @group_of.size }

  group = @group_of[ends[node.from].item.limb]
  var end = @run_ends[node.from]
  while end < node.to and @group_of[ends[end].item.limb] == group {
    decreases node.to - end

    end = @run_ends[end]
  }

  @run_ends[node.from] = end
  if end < node.to { none } else { group }
}
