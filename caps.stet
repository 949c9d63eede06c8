// Makes the caps of the loops that end on one side of a layer.
part of skinning

fn Layer.all_ending(self) -> List<Bool> { List.filled(@section.rings.size, true) }

// `endings` says which loops join nothing on this side, and so are capped.
fn caps_of(layer: Layer, side: Side, endings: [Bool]) -> List<Cap> {
  proved require endings.size == layer.section.rings.size
  claim every cap in result { cap.is_on(layer) }
  claim every id: LoopId {
    every on: Side {
      cap_count(result, id, on)
        == Int(on == side and id.level == layer.level and ends(id.index, endings))
    }
  }

  rims = rims_of(layer.section.nestings, endings).entry_list()
  var caps = List<Cap>()
  for i, rim in rims {
    invariant every id: LoopId {
      every on: Side {
        cap_count(caps, id, on)
          == if on == side and id.level == layer.level { rim_count(rims[..i], id.index) } else { 0 }
      }
    }

    caps.push(cap_of(layer, side, rim.key, rim.value))
  }

  caps
}

// Each loop that ends is the rim of a cap, unless it's directly inside such a rim. Then it's one of
// the openings that are listed under that rim.
fn rims_of(nestings: [Nesting], endings: [Bool]) -> Map<Size, List<Size>> {
  require nestings.size == endings.size
  claim every index: Size {
    rim_count(result.entry_list(), index) == Int(ends(index, endings))
  }

  var rims = Map<Size, List<Size>>()
  order = nesting.outermost_first(nestings)
  for i, index in order {
    invariant every other: Size {
      rim_count(rims.entry_list(), other) == Int(order[..i].has(other) and ends(other, endings))
    }

    if not endings[index] { continue }
    prove rim_count(rims.entry_list(), index) == 0
    prove not rims.has(index)
    if nestings[index].parent is some(parent) and edit rims.get(parent) is some(openings) {
      openings.push(index)
    } else {
      rims[index] = []
    }
  }

  rims
}

fn cap_of(layer: Layer, side: Side, rim: Size, openings: [Size]) -> Cap {
  proved require layer.has(rim), every opening in openings { layer.has(opening) }
  claim result.is_on(layer) and result.side == side
  claim every id: LoopId {
    result.closes(id) == (id.level == layer.level and (id.index == rim or openings.has(id.index)))
  }

  var triangles = cap.fill(layer.section.rings, [rim] + openings)

  // Where a hole ends there's solid beyond it, so its cap faces back into the hole.
  faces_up = (side == :above) != layer.section.nestings[rim].is_hole()
  if not faces_up { triangle.flip_all(edit triangles) }
  Cap { rim: layer.id(rim), openings: openings.map(index => layer.id(index)), side, triangles }
}
