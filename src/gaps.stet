// Breaks an extension line where it would cross a number.

import ./geometry { Rect, Side, Span }

// Returns the parts of a line that keep `margin` away from all of the texts, from the object
// outward. The line is at `along`, and covers `outward`.
pub fn clear_parts(
  side: Side,
  along: Int,
  outward: Span,
  texts: [Rect],
  margin: Int,
) -> List<Span> {
  claim every part in result { outward.low <= part.low < part.high <= outward.high }
  claim every part in result, text in texts {
    not (side.along_span(text).widened(margin).surrounds(along)
      and side.outward_span(text).widened(margin).overlaps(part))
  }

  // Nothing else is left out. A step is the stretch from that coordinate to the next.
  claim every step in outward.low..outward.high {
    is_in_any(result, step) or any text in texts { is_beside(text, side, along, step, margin) }
  }

  var holes = List<Span>()
  for at, text in texts {
    invariant every done in texts[..at] {
      if side.along_span(done).widened(margin).surrounds(along) {
        holes.has(side.outward_span(done).widened(margin))
      }
    }

    invariant every hole in holes, step in hole.low..hole.high {
      any done in texts { is_beside(done, side, along, step, margin) }
    }

    if side.along_span(text).widened(margin).surrounds(along) {
      holes.push(side.outward_span(text).widened(margin))
    }
  }

  holes.sort_by(hole => hole.low)
  without(outward, holes)
}

pub fn without(whole: Span, holes: [Span]) -> List<Span> {
  proved require every i in 0..holes.size, j in i..holes.size { holes[i].low <= holes[j].low }
  claim every part in result { whole.low <= part.low < part.high <= whole.high }
  claim every part in result, hole in holes { not hole.overlaps(part) }
  claim every step in whole.low..whole.high { is_in_any(result, step) or is_in_any(holes, step) }

  var parts = List<Span>(), start = whole.low
  for hole in holes {
    end = min(hole.low, whole.high)
    if start < end { parts.push(Span { low: start, high: end }) }
    start = max(start, hole.high)
  }

  if start < whole.high { parts.push(Span { low: start, high: whole.high }) }
  parts
}

pub spec fn is_in_any(spans: [Span], step: Int) -> Bool {
  any span in spans { span.low <= step < span.high }
}

pub spec fn is_beside(text: Rect, side: Side, along: Int, step: Int, margin: Int) -> Bool {
  side.along_span(text).low - margin < along < side.along_span(text).high + margin
    and side.near_border(text) - margin <= step < side.far_border(text) + margin
}
