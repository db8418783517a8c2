type Start = Int where 0 <= it <= 8
type Extent = Int where 1 <= it <= 6

test "the answers are those of a plain list" (drawn: List<(Start, Extent)>) {
  spans = drawn.map(((low, extent)) => Span { low, high: low + extent })
  var kept = Innermost()
  for at, added in spans {
    kept.add(added)
    for outer in spans {
      expect kept.has_one_inside(outer) == spans[..at + 1].any(span => span.is_inside(outer))
    }
  }
}
