// Breaks an extension line where it would cross a number.

import ./geometry { Rect, Side, Span }

// Returns the parts of a line that keep `margin` away from all of the texts, from the object
// outward. The line is at `along`, and covers `outward`.
pub fn clear_parts(
  side: Side,
  along: Int,
  outward: Span,
  texts: [Rect],
  margin: Int,
) -> List<Span> {
  claim every part in result { outward.low <= part.low < part.high <= outward.high }
  claim every part in result, text in texts {
    not (side.along_span(text).widened(margin).surrounds(along)
      and side.outward_span(text).widened(margin).overlaps(part))
  }

  var holes = List<Span>()
  for at, text in texts {
    invariant every done in texts[..at] {
      if side.along_span(done).widened(margin).surrounds(along) {
        holes.has(side.outward_span(done).widened(margin))
      }
    }

    if side.along_span(text).widened(margin).surrounds(along) {
      holes.push(side.outward_span(text).widened(margin))
    }
  }

  holes.sort_by(hole => hole.low)
  without(outward, holes)
}

fn without(whole: Span, holes: [Span]) -> List<Span> {
  proved require every i in 0..holes.size, j in i..holes.size { holes[i].low <= holes[j].low }
  claim every part in result { whole.low <= part.low < part.high <= whole.high }
  claim every part in result, hole in holes { not hole.overlaps(part) }

  var parts = List<Span>(), start = whole.low
  for hole in holes {
    end = min(hole.low, whole.high)
    if start < end { parts.push(Span { low: start, high: end }) }
    start = max(start, hole.high)
  }

  if start < whole.high { parts.push(Span { low: start, high: whole.high }) }
  parts
}
