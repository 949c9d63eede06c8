type Place = Int where 0 <= it <= 6

fn spans_of(pairs: [(Place, Place)]) -> List<Span> {
  pairs.map(((low, extra)) => Span { low: F64(low), high: F64(low + extra + 1) })
}

test "each pair that overlaps is visited once" (a: List<(Place, Place)>, b: List<(Place, Place)>) {
  (firsts, seconds) = (spans_of(a), spans_of(b))
  var visited = List<(Int, Int)>(), expected = List<(Int, Int)>()
  each_overlap(firsts, seconds, (i, j) => visited.push((i, j)))
  for i, first in firsts {
    for j, second in seconds {
      if first.overlaps(second) { expected.push((i, j)) }
    }
  }

  expect visited.sorted() == expected
}
