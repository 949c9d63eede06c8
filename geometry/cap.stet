// Fills a ring with triangles, leaving out any rings that are cut from it. It takes one sweep, and
// adds no corners.
import ./plane { Point, Turn }
import ./ring { Corner, Ring }
import ./sweep { Stop }
import ./triangle { Triangle, is_used }

// The corners behind the line that still need triangles, from the left end of an edge that the line
// crosses to the latest corner. `edge_end` is that edge's right end.
data Chain { corners: List<Corner>, edge_end: Point } where corners.size > 0

// A stretch of the line that's inside the cap. Its chains end at the same corner.
data Region { floor: Chain, ceiling: Chain }

// Each step of the sweep claims that it brings in no vertex but its corner's.
spec fn Chain.has(self, vertex: Int) -> Bool { ring.is_among(vertex, @corners) }
spec fn Region.has(self, vertex: Int) -> Bool { @floor.has(vertex) or @ceiling.has(vertex) }

spec fn is_held(vertex: Int, regions: [Region]) -> Bool {
  any region in regions { region.has(vertex) }
}

// `chosen` has the index of a ring, and of any that are directly inside it and to be left open.
// None may cross or touch. The triangles face up.
pub fn fill(rings: [Ring], chosen: [Size]) -> List<Triangle> {
  proved require chosen.all(index => index < rings.size)
  claim every vertex: Int {
    if is_used(vertex, result) { ring.is_on_any(vertex, rings, chosen) }
  }

  var triangles = List<Triangle>()
  var regions = List<Region>()  // From the bottom up.
  for stop in sweep.stops(rings, chosen) {
    invariant every vertex: Int {
      if is_held(vertex, regions) or is_used(vertex, triangles) {
        ring.is_on_any(vertex, rings, chosen)
      }
    }

    corner = stop.corner
    slot = regions.partition_point(region => region.ceiling.turn_to(corner) == :left)
    match stop.ahead() {
      :two(lower, upper) => open(edit regions, slot, corner, lower, upper, edit triangles)
      :one(end) => regions[occupied(slot, regions)].extend(corner, end, edit triangles)
      :nothing => close(edit regions, slot, corner, edit triangles)
    }
  }

  triangles
}

// The slot of a corner at which an edge ends. It's only tested that there's always a region there.
fn occupied(slot: Size, regions: [Region]) -> Size {
  claim result == slot and result < regions.size

  if slot >= regions.size { panic("an edge that ends bounds a region") }
  slot
}

// Two edges start at the corner. They either begin a region, or split one.
fn open(
  edit regions: List<Region>,
  slot: Size,
  corner: Corner,
  lower: Point,
  upper: Point,
  edit triangles: List<Triangle>,
) {
  require slot <= regions.size
  claim every vertex: Int {
    if vertex != corner.vertex and (is_held(vertex, regions) or is_used(vertex, triangles)) {
      is_held(vertex, old regions) or is_used(vertex, old triangles)
    }
  }

  (lower_chain, upper_chain) = (chain_from(corner, lower), chain_from(corner, upper))
  if slot == regions.size or regions[slot].floor.turn_to(corner) == :right {
    regions.insert(slot, Region { floor: lower_chain, ceiling: upper_chain })
    return
  }

  edit below = regions[slot]
  var above = Region { floor: upper_chain, ceiling: replace(edit below.ceiling, lower_chain) }
  below.floor.add(corner, :right, edit triangles)
  above.ceiling.add(corner, :left, edit triangles)
  regions.insert(slot + 1, above)
}

// One edge ends at the corner, and the next runs on to `end`.
fn Region.extend(edit self, corner: Corner, end: Point, edit triangles: List<Triangle>) {
  @add(corner, edit triangles)
  edit chain = if @floor.edge_end == corner.at { @floor } else { @ceiling }
  chain.restart(corner, end)
}

// Two edges end at the corner. They either finish a region, or let two merge.
fn close(edit regions: List<Region>, slot: Size, corner: Corner, edit triangles: List<Triangle>) {
  claim every vertex: Int {
    if vertex != corner.vertex and (is_held(vertex, regions) or is_used(vertex, triangles)) {
      is_held(vertex, old regions) or is_used(vertex, old triangles)
    }
  }

  var region = regions.remove(occupied(slot, regions))
  region.add(corner, edit triangles)
  if region.floor.edge_end == corner.at { return }
  edit above = regions[occupied(slot, regions)]
  above.add(corner, edit triangles)
  above.floor = take region.floor
}

fn Region.add(edit self, corner: Corner, edit triangles: List<Triangle>) {
  @floor.add(corner, :right, edit triangles)
  @ceiling.add(corner, :left, edit triangles)
}

fn chain_from(corner: Corner, edge_end: Point) -> Chain { Chain { corners: [corner], edge_end } }

fn Chain.restart(edit self, corner: Corner, edge_end: Point) {
  @corners.clear()
  @corners.push(corner)
  @edge_end = edge_end
}

// Whether a corner is to the left of the chain's edge, which is above it.
fn Chain.turn_to(self, corner: Corner) -> Turn { plane.turn(@corners[0].at, @edge_end, corner.at) }

// Adds a corner, and first makes a triangle with each link that it can see. The unfilled area is on
// the `open_side` of the chain. A link that's in line with it waits, so no triangle is flat.
fn Chain.add(edit self, corner: Corner, open_side: Turn, edit triangles: List<Triangle>) {
  claim every vertex: Int {
    if vertex != corner.vertex and (@has(vertex) or is_used(vertex, triangles)) {
      (old self).has(vertex) or is_used(vertex, old triangles)
    }
  }

  while @corners.size >= 2 {
    (a, b) = (@corners[@corners.size - 2], @corners[@corners.size - 1])
    if plane.turn(a.at, b.at, corner.at) != open_side { break }
    (first, second) = if open_side == :left { (a, b) } else { (b, a) }
    triangles.push([first.vertex, second.vertex, corner.vertex])
    _ = @corners.pop()
  }

  @corners.push(corner)
}
