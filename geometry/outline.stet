// Goes round rings that are tied together by seams, along each seam once each way.
import ./plane { Arrow, Point }
import ./ring { Corner, Ring, is_among, is_on_any }

// A straight edge from a corner of one ring to a corner of another.
pub data Seam { from: Corner, to: Corner }

pub fn Seam.arrow(self) -> Arrow { Arrow { from: @from.at, to: @to.at } }

// A lobe is a ring whose seams all end at one corner, so that the outline goes right round it.
pub type Role = opens_lobe | closes_lobe | plain

// It runs counterclockwise, and starts along a seam. A corner is in it once more for each seam that
// ends there. `roles` has the role of the side that starts at each corner.
pub data Outline { corners: List<Corner>, roles: List<Role> } where roles.size == corners.size

pub fn Outline.lobe_count(self) -> Size { @roles.count(role => role == :opens_lobe) }

pub spec fn end_on(seams: [Seam], rings: [Ring], chosen: [Size]) -> Bool {
  every seam in seams {
    is_on_any(seam.from.vertex, rings, chosen) and is_on_any(seam.to.vertex, rings, chosen)
  }
}

// A side of a ring, or a seam in one direction. `onward` is the next side, or the way back along
// the seam, and `place` is where the step comes in the outline.
data Step { from: Corner, to: Corner, is_seam: Bool, onward: Size, place: Size = 0 }

spec fn leave(steps: [Step], vertex: Int) -> Bool {
  any step in steps { step.from.vertex == vertex }
}

spec fn lead_to_each_other(steps: [Step]) -> Bool {
  every step in steps { step.onward < steps.size }
}

// The seams have to tie all the chosen rings together, with none to spare, and may touch nothing
// except at their ends.
pub fn Outline.around(rings: [Ring], chosen: [Size], seams: [Seam]) -> Outline {
  proved require chosen.all(index => index < rings.size), end_on(seams, rings, chosen)
  claim result.corners.size == ring.corners_on(rings, chosen) + 2 * seams.size
  claim every vertex: Int {
    is_among(vertex, result.corners) == is_on_any(vertex, rings, chosen)
  }

  var steps = steps_along(rings, chosen, seams)
  put_in_order(edit steps)
  Outline { corners: steps.map(step => step.from), roles: roles_of(steps) }
}

fn steps_along(rings: [Ring], chosen: [Size], seams: [Seam]) -> List<Step> {
  proved require chosen.all(index => index < rings.size), end_on(seams, rings, chosen)
  claim result.size == ring.corners_on(rings, chosen) + 2 * seams.size
    and lead_to_each_other(result)
  claim every vertex: Int { leave(result, vertex) == is_on_any(vertex, rings, chosen) }

  var steps = List<Step>()
  for seam in seams {
    first = steps.size
    steps.push(Step { from: seam.from, to: seam.to, is_seam: true, onward: first + 1 })
    steps.push(Step { from: seam.to, to: seam.from, is_seam: true, onward: first })
  }

  for i, index in chosen {
    invariant steps.size == ring.corners_on(rings, chosen[..i]) + 2 * seams.size
    invariant every vertex: Int {
      if leave(steps, vertex) { is_on_any(vertex, rings, chosen) }
    }

    add_sides(edit steps, rings[index])
  }

  steps
}

fn add_sides(edit steps: List<Step>, limb: Ring) {
  claim steps.size == old steps.size + limb.corners.size
  claim if lead_to_each_other(old steps) { lead_to_each_other(steps) }
  claim every vertex: Int {
    leave(steps, vertex) == (leave(old steps, vertex) or limb.has(vertex))
  }

  first = steps.size
  for i, from in limb.corners {
    next = (i + 1) % limb.corners.size
    steps.push(Step { from, to: limb.corners[next], is_seam: false, onward: first + next })
  }
}

// Walks on from the first step, and keeps to the right wherever there's a choice.
fn put_in_order(edit steps: [Step]) {
  proved require lead_to_each_other(steps)
  claim every vertex: Int { leave(steps, vertex) == leave(old steps, vertex) }

  // The steps that leave each end of a seam. The seams come first in the list.
  var choices = Map<Size, List<Size>>()
  for i, step in steps {
    invariant every _, others in choices {
      every other in others { other < steps.size }
    }

    vertex = step.from.vertex
    if step.is_seam or choices.has(vertex) { choices.get_or_insert(vertex, []).push(i) }
  }

  var next = 0
  for place in 0..steps.size {
    steps[next].place = place
    step = steps[next]
    next = step.onward
    others = choices.get(step.to.vertex) else continue
    for other in others {
      if step.is_further_right(steps[other].to.at, steps[next].to.at) { next = other }
    }
  }

  steps.sort_by_int(step => step.place)
}

// Whether going on to a is more of a right turn than going on to b. Going back is the least.
fn Step.is_further_right(self, a: Point, b: Point) -> Bool {
  if a == @from.at { return false }
  if b == @from.at { return true }
  a_is_right = plane.turn(@from.at, @to.at, a) == :right
  b_is_right = plane.turn(@from.at, @to.at, b) == :right
  if a_is_right == b_is_right { plane.turn(@to.at, a, b) == :left } else { a_is_right }
}

fn roles_of(steps: [Step]) -> List<Role> {
  var roles = List.filled(steps.size, Role.plain), after_seam = 0
  for i, step in steps {
    if step.is_seam {
      after_seam = i + 1
    } else if step.to.vertex == steps[after_seam].from.vertex {
      roles[after_seam] = :opens_lobe
      roles[i] = :closes_lobe
    }
  }

  roles
}
