// Breaks an extension line where it would cross a number.

import ./geometry { Rect, Side, Span }

// Returns the parts of a line that keep `margin` away from all of the texts, from the object
// outward. The line is at `along`, and covers `outward`.
pub fn clear_parts(
  side: Side,
  along: Int,
  outward: Span,
  texts: [Rect],
  margin: Int,
) -> List<Span> {
  var holes = List<Span>()
  for text in texts {
    if side.along_span(text).widened(margin).surrounds(along) {
      holes.push(side.outward_span(text).widened(margin))
    }
  }

  holes.sort_by(hole => hole.low)
  without(outward, holes)
}

// The holes have to be in order of their low ends.
fn without(whole: Span, holes: [Span]) -> List<Span> {
  var parts = List<Span>(), start = whole.low
  for hole in holes {
    end = min(hole.low, whole.high)
    if start < end { parts.push(Span { low: start, high: end }) }
    start = max(start, hole.high)
  }

  if start < whole.high { parts.push(Span { low: start, high: whole.high }) }
  parts
}
