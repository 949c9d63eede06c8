// Finds the loops that are linked to several on a neighboring layer.
part of skinning

fn branches_between(lower: Layer, upper: Layer, links: [Link]) -> List<Branch> {
  proved require run_between(links, lower, upper)
  claim every branch in result { branch.is_between(lower, upper) }
  claim every branch in result {
    every id: LoopId {
      if branch.has(id) { is_linked(id, links, lower, upper) }
    }
  }

  claim have_different_trunks(result) and flag_their_shared_limbs(result)

  proof two_ends_take_two_links(links, :above)
  proof two_ends_take_two_links(links, :below)
  branches_of(lower, :above, upper, links) + branches_of(upper, :below, lower, links)
}

// `next` is the layer on that side of this one.
fn branches_of(layer: Layer, side: Side, next: Layer, links: [Link]) -> List<Branch> {
  proved require every link in links { layer.has(near_end(link, side)) }
  claim every index in 0..layer.section.rings.size {
    (any branch in result { branch.trunk == layer.id(index) and branch.side == side })
      == (link_count(links, index, side) >= 2)
  }

  claim have_different_trunks(result)
  claim every branch in result {
    layer.holds(branch.trunk)
      and branch.side == side
      and branch.limbs.size >= 2
      and every limb in branch.limbs {
        limb.level == next.level and has_link(links, side, branch.trunk.index, limb.index)
      }
  }

  var linked = List.filled(layer.section.rings.size, List<Size>())
  for i, link in links {
    invariant every index, others in linked { others.size == link_count(links[..i], index, side) }
    invariant every index, others in linked {
      every other in others { has_link(links, side, index, other) }
    }

    match side {
      :above => linked[link.lower].push(link.upper)
      :below => linked[link.upper].push(link.lower)
    }
  }

  var branches = List<Branch>()
  for index, others in linked {
    invariant have_different_trunks(branches)
      and every branch in branches { branch.trunk.index < index }

    if others.size < 2 { continue }
    limbs = others.sorted().map(other => next.id(other))
    branches.push(Branch { trunk: layer.id(index), limbs, side })
  }

  branches
}
