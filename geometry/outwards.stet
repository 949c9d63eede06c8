// Walks outwards from a ring on each of two levels, through the rings round them.
import ./nesting { Nesting, has_parents_within, has_shallower_parents, is_within }

// A lower ring and an upper one.
pub type RingPair = (Size, Size)

pub spec fn are_sound(lower: [Nesting], upper: [Nesting]) -> Bool {
  has_shallower_parents(lower) and has_shallower_parents(upper)
}

pub spec fn can_walk_from(rings: RingPair, lower: [Nesting], upper: [Nesting]) -> Bool {
  has_parents_within(lower)
    and has_parents_within(upper)
    and rings.0 < lower.size
    and rings.1 < upper.size
}

// It moves on both levels at once, so that a search ends as soon as either has what it's after. A
// level that runs out of rings stays at its outermost.
pub type Outwards { rings: RingPair, steps_left: Int, lower: [Nesting], upper: [Nesting] }
  claim can_walk_from(@rings, @lower, @upper)

pub fn Outwards.from(rings: RingPair, lower: [Nesting], upper: [Nesting]) -> Outwards {
  proved require can_walk_from(rings, lower, upper)
  claim if are_sound(lower, upper) {
    passes_just_those_round(result.remaining(), rings, lower, upper)
  }

  steps_left = max(lower[rings.0].depth, upper[rings.1].depth) + 1
  proof walk_is_whole(rings, steps_left, lower, upper)
  Outwards { rings, steps_left, lower, upper }
}

pub Outwards is Iterator {
  fn next(edit self) -> RingPair? {
    claim result is none or 0 <= @steps_left < old @steps_left
    claim if result is some(rings) {
      (old self).remaining() == [rings] + @remaining()
    } else {
      (old self).remaining().is_empty()
    }

    if @steps_left <= 0 { return none }
    here = @rings
    @rings = (@lower[here.0].parent else here.0, @upper[here.1].parent else here.1)
    @steps_left -= 1
    here
  }
}

pub spec fn Outwards.remaining(self) -> [RingPair] { walk(@rings, @steps_left, @lower, @upper) }

spec fn walk(rings: RingPair, steps: Int, lower: [Nesting], upper: [Nesting]) -> [RingPair] {
  if steps <= 0 { return [] }
  [rings] + walk(step_out(rings, lower, upper), steps - 1, lower, upper)
}

spec fn step_out(rings: RingPair, lower: [Nesting], upper: [Nesting]) -> RingPair {
  (lower.get(rings.0)?.parent else rings.0, upper.get(rings.1)?.parent else rings.1)
}

// Whether the steps have, on each level, just the starting ring and those round it.
pub spec fn passes_just_those_round(
  steps: [RingPair],
  start: RingPair,
  lower: [Nesting],
  upper: [Nesting],
) -> Bool {
  every ring: Size {
    is_within(start.0, ring, lower) == (any step in steps { step.0 == ring })
      and is_within(start.1, ring, upper) == (any step in steps { step.1 == ring })
  }
}

proof fn walk_is_whole(rings: RingPair, steps: Int, lower: [Nesting], upper: [Nesting]) {
  require can_walk_from(rings, lower, upper), steps > 0
  require lower[rings.0].parent is none or lower[rings.0].depth < steps
  require upper[rings.1].parent is none or upper[rings.1].depth < steps
  claim if are_sound(lower, upper) {
    passes_just_those_round(walk(rings, steps, lower, upper), rings, lower, upper)
  }

  if steps > 1 and are_sound(lower, upper) {
    walk_is_whole(step_out(rings, lower, upper), steps - 1, lower, upper)
  }
}
