// A stretch of one axis.
pub data Span { low: F64, high: F64 }

pub fn Span.between(a: F64, b: F64) -> Span { Span { low: min(a, b), high: max(a, b) } }

pub fn Span.length(self) -> F64 { @high - @low }

// Spans that only touch don't overlap.
pub fn Span.overlaps(self, other: Span) -> Bool { @low < other.high and other.low < @high }

pub fn Span.common(self, other: Span) -> Span {
  Span { low: max(@low, other.low), high: min(@high, other.high) }
}

pub fn Span.hull(self, other: Span) -> Span {
  Span { low: min(@low, other.low), high: max(@high, other.high) }
}

// Calls visit with the indexes of each pair that overlaps, one from each list, without looking at
// the other pairs. No span may be empty.
pub inline fn each_overlap(firsts: [Span], seconds: [Span], visit: fn(Size, Size)) {
  (a, b) = (in_order(firsts), in_order(seconds))
  var i = 0, j = 0
  while i < a.size and j < b.size {
    (first, second) = (a[i], b[j])
    if firsts[first].low <= seconds[second].low {
      for other in b[j..] {
        if seconds[other].low >= firsts[first].high { break }
        visit(first, other)
      }

      i += 1
    } else {
      for other in a[i..] {
        if firsts[other].low >= seconds[second].high { break }
        visit(other, second)
      }

      j += 1
    }
  }
}

// The spans' indexes, in order of their low ends.
fn in_order(spans: [Span]) -> List<Size> {
  claim result.all(index => index < spans.size)

  var numbered: List<(F64, Size)> = List.filled_by(spans.size, index => (spans[index].low, index))
  numbered.sort_by(((low, _)) => low)
  numbered.map(((_, index)) => index)
}
