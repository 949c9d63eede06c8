// A stretch of one axis.
pub data Span { low: F64, high: F64 }

pub fn Span.between(a: F64, b: F64) -> Span { Span { low: min(a, b), high: max(a, b) } }

pub fn Span.length(self) -> F64 { @high - @low }

// Spans that only touch don't overlap.
pub fn Span.overlaps(self, other: Span) -> Bool { @low < other.high and other.low < @high }

pub fn Span.common(self, other: Span) -> Span {
  Span { low: max(@low, other.low), high: min(@high, other.high) }
}

pub fn Span.hull(self, other: Span) -> Span {
  Span { low: min(@low, other.low), high: max(@high, other.high) }
}

// Calls visit with the indexes of each pair that overlaps, one from each list, without looking at
// the other pairs. No span may be empty.
pub fn each_overlap(firsts: [Span], seconds: [Span], visit: fn(Size, Size)) {
  (a, b) = (in_order(firsts), in_order(seconds))
  var i = 0, j = 0
  while i < a.size and j < b.size {
    if a[i].span.low <= b[j].span.low {
      for other in b[j..] {
        if other.span.low >= a[i].span.high { break }
        visit(a[i].index, other.index)
      }

      i += 1
    } else {
      for other in a[i..] {
        if other.span.low >= b[j].span.high { break }
        visit(other.index, b[j].index)
      }

      j += 1
    }
  }
}

data Numbered { span: Span, index: Size }

fn in_order(spans: [Span]) -> List<Numbered> {
  var numbered = List.filled_by(spans.size, index => Numbered { span: spans[index], index })
  numbered.sort_by(item => item.span.low)
  numbered
}
