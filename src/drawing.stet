// Turns a measurement and its place into lines and arrowheads, in the drawing's coordinates.

part proofs/drawing

import ./gaps
import ./geometry { Point, Rect, Segment, Side, Span }
import ./placing { Place }
import ./request { Measurement }
import ./rules
import ./style { Style }

// A triangle to fill.
pub data Arrowhead { tip: Point, corners: [Point; 2] }

pub data Dot { center: Point, radius: Int }

// A dot stands where two spans meet that are both too short for arrows.
pub type Mark = arrow(Arrowhead) | dot(Dot)

// One end of a measured span. `at` is where the extension line meets the dimension line. The
// extension line runs from the object outward, and is in several pieces if it has gaps for numbers.
pub data End { at: Point, mark: Mark, extension: List<Segment> }

// All that's drawn for one measurement.
pub data Dimension {
  // A sloped dimension has `:top` if it's above its edge, and `:bottom` if it's below.
  side: Side,

  // Only a sloped dimension has this. It's the wall of the outline, or else the pair of points,
  // that started its edge. It runs from left to right, and is the same for all on that edge.
  edge: Segment? = none,

  // Tier 0 is the nearest to the object. Empty tiers count, though they take no room.
  tier: Size,

  // This runs past the ends where an arrow or the number is outside them.
  line: Segment,
  from: End,
  to: End,

  // The box that the number fills. A turned number reads from the bottom of it to the top.
  text: Rect,
  is_text_turned: Bool,

  // This leads from the span to a number that was lifted out of a chain, and is usually empty.
  leader: List<Segment>,
}

pub fn Dimension.is_sloped(self) -> Bool { @edge is not none }

// Every line to stroke.
pub fn Dimension.lines(self) -> List<Segment> {
  claim result.size == 1 + @from.extension.size + @to.extension.size + @leader.size
  claim every line: Segment {
    result.has(line)
      == (line == @line
        or @from.extension.has(line)
        or @to.extension.has(line)
        or @leader.has(line))
  }

  [@line] + @from.extension + @to.extension + @leader
}

// The box around all that's drawn.
pub fn Dimension.bounds(self) -> Rect {
  claim rules.holds_all(result, self)

  var box = @text.union(@from.mark.bounds()).union(@to.mark.bounds())
  spec start = box
  lines = @lines()
  for at, line in lines {
    invariant rules.holds_box(box, start)
      and every done in lines[..at] { rules.holds_line(box, done) }

    box = box.union(Rect.at(line.from)).union(Rect.at(line.to))
  }

  box
}

fn Mark.bounds(self) -> Rect {
  match self {
    :arrow(head) =>
      Rect.at(head.tip).union(Rect.at(head.corners[0])).union(Rect.at(head.corners[1]))
    :dot(dot) => Rect.at(dot.center).widened(dot.radius)
  }
}

// Draws each measurement at its place.
pub fn draw_all(
  measurements: [Measurement],
  places: [Place],
  texts: [Rect],
  style: Style,
) -> List<Dimension> {
  proved require places.size == measurements.size and every at, place in places {
    place.side.axis.along(measurements[at].from) != place.side.axis.along(measurements[at].to)
  }

  claim result.size == places.size and every at, each in result {
    is_complete(each, places[at], measurements[at], texts, style)
  }

  List.filled_by(places.size, at => draw(measurements[at], places[at], texts, style))
}

// `texts` has the boxes of all the numbers in the drawing.
pub fn draw(measurement: Measurement, place: Place, texts: [Rect], style: Style) -> Dimension {
  proved require place.side.axis.along(measurement.from) != place.side.axis.along(measurement.to)
  claim depicts(result, place, measurement, style)
  claim rules.lines_up(result, measurement)
  claim rules.has_extensions(result, measurement, texts, style)
  claim every text in texts { rules.extensions_avoid(result, text) }

  side = place.side
  Dimension {
    side,
    tier: place.tier,
    line: Segment {
      from: side.point(place.fit.line.low, place.offset),
      to: side.point(place.fit.line.high, place.offset),
    },
    from: draw_end(measurement.from, measurement.to, place, texts, style),
    to: draw_end(measurement.to, measurement.from, place, texts, style),
    text: place.text(),
    is_text_turned: placing.is_text_turned(side, style),
    leader: draw_leader(place),
  }
}

// `other` is the point at the span's other end.
fn draw_end(point: Point, other: Point, place: Place, texts: [Rect], style: Style) -> End {
  side = place.side
  along = side.axis.along(point)
  inward = (side.axis.along(other) - along).sign()
  at = side.point(along, place.offset)
  ending = if inward > 0 { place.fit.low_end } else { place.fit.high_end }
  End {
    at,
    mark: match ending {
      :arrow_inside => :arrow(arrowhead(along, along + inward * style.arrow_length, place, style))
      :arrow_outside => :arrow(arrowhead(along, along - inward * style.arrow_length, place, style))
      :dot => :dot(Dot { center: at, radius: style.arrow_half_width })
    },
    extension: draw_extension(point, place, texts, style),
  }
}

fn draw_extension(point: Point, place: Place, texts: [Rect], style: Style) -> List<Segment> {
  claim every piece in result {
    rules.is_in_line(piece.from, point, place.side)
      and rules.is_in_line(piece.to, point, place.side)
  }

  claim every piece in result, text in texts { rules.avoids(piece, text) }
  claim rules.is_whole(result, point, place.offset, place.side, texts, style)

  side = place.side
  along = side.axis.along(point)
  whole = Span { low: side.outward(point) + style.point_gap, high: place.offset + style.overshoot }
  gaps.clear_parts(side, along, whole, texts, style.text_gap).map(part => {
    Segment { from: side.point(along, part.low), to: side.point(along, part.high) }
  })
}

fn draw_leader(place: Place) -> List<Segment> {
  claim is_leader_of(result, place)

  leader = place.fit.leader else return []
  start = place.side.point(leader.along, place.offset)
  bend = place.side.point(leader.along, place.offset + leader.bend)
  end = place.side.point(place.fit.text_along.middle(), place.offset + place.fit.text_outward.low)

  var pieces: List<Segment> = [Segment { from: start, to: bend }]
  if end != bend { pieces.push(Segment { from: bend, to: end }) }
  pieces
}

fn arrowhead(tip: Int, base: Int, place: Place, style: Style) -> Arrowhead {
  Arrowhead {
    tip: place.side.point(tip, place.offset),
    corners: [
      place.side.point(base, place.offset - style.arrow_half_width),
      place.side.point(base, place.offset + style.arrow_half_width),
    ],
  }
}
