// Makes a band between each two loops that are partners.
part of skinning

fn bands_between(lower: Layer, upper: Layer, pairing: Pairing) -> List<Band> {
  proved require pairing.is_between(lower.section, upper.section)
  claim every index, partner in pairing.above {
    if partner is some(other) { has_a_band(lower.id(index), upper.id(other), result) }
  }

  claim every band in result { band.is_between(lower, upper) }
  claim every id: LoopId {
    band_count(result, id, :above)
        == Int(id.level == lower.level and goes_on(id.index, pairing.above))
      and band_count(result, id, :below)
        == Int(id.level == upper.level and goes_on(id.index, pairing.below))
  }

  var bands = List<Band>()
  for index, partner in pairing.above {
    invariant every band in bands {
      band.is_between(lower, upper)
        and band.lower.index < index
        and pairing.above[band.lower.index] == band.upper.index
    }

    if partner is some(upper_index) { bands.push(band_between(lower, index, upper, upper_index)) }
  }

  bands
}

fn band_between(lower: Layer, lower_index: Size, upper: Layer, upper_index: Size) -> Band {
  proved require lower.has(lower_index), upper.has(upper_index)
  claim result.lower.index == lower_index and result.upper.index == upper_index
  claim result.is_between(lower, upper)

  gap = upper.height - lower.height
  var wall = band_wall(lower.section.rings[lower_index], upper.section.rings[upper_index], gap)
  if lower.section.nestings[lower_index].is_hole() { triangle.flip_all(edit wall.triangles) }
  Band {
    lower: lower.id(lower_index),
    upper: upper.id(upper_index),
    area: wall.area,
    is_tangled: wall.is_tangled,
    triangles: take wall.triangles,
  }
}
