// Carries what's proved of places, in each side's own coordinates, over to the rules about what's
// drawn.

part of drawing

// The dimension is what its place describes.
pub spec fn depicts(
  dimension: Dimension,
  place: Place,
  measurement: Measurement,
  style: Style,
) -> Bool {
  side = place.side
  fit = place.fit
  dimension.edge is none
    and dimension.side == side
    and dimension.tier == place.tier
    and is_at(dimension.line.from, side, fit.line.low, place.offset)
    and is_at(dimension.line.to, side, fit.line.high, place.offset)
    and is_at(dimension.from.at, side, side.axis.along(measurement.from), place.offset)
    and is_at(dimension.to.at, side, side.axis.along(measurement.to), place.offset)
    and is_text_of(dimension.text, place)
    and dimension.is_text_turned == placing.is_text_turned(side, style)
    and is_leader_of(dimension.leader, place)
    and is_mark_of(dimension.from.mark, measurement.from, measurement.to, place, style)
    and is_mark_of(dimension.to.mark, measurement.to, measurement.from, place, style)
}

// What `draw` claims.
pub spec fn is_complete(
  dimension: Dimension,
  place: Place,
  measurement: Measurement,
  texts: [Rect],
  style: Style,
) -> Bool {
  depicts(dimension, place, measurement, style)
    and rules.lines_up(dimension, measurement)
    and rules.has_extensions(dimension, measurement, texts, style)
    and every text in texts { rules.extensions_avoid(dimension, text) }
}

// `other` is the point at the span's other end.
spec fn is_mark_of(mark: Mark, point: Point, other: Point, place: Place, style: Style) -> Bool {
  side = place.side
  along = side.axis.along(point)
  is_low = along < side.axis.along(other)
  ending = if is_low { place.fit.low_end } else { place.fit.high_end }
  match mark {
    :dot(dot) => ending == :dot
      and is_at(dot.center, side, along, place.offset)
      and dot.radius == style.arrow_half_width
    :arrow(head) => {
      base = if is_low == (ending == :arrow_inside) {
        along + style.arrow_length
      } else {
        along - style.arrow_length
      }

      ending != :dot
        and is_at(head.tip, side, along, place.offset)
        and is_at(head.corners[0], side, base, place.offset - style.arrow_half_width)
        and is_at(head.corners[1], side, base, place.offset + style.arrow_half_width)
    }
  }
}

// The second piece is left out if it would have no length.
spec fn is_leader_of(pieces: [Segment], place: Place) -> Bool {
  fit = place.fit
  leader = fit.leader else return pieces.size == 0
  middle = (fit.text_along.low + fit.text_along.high).floor_div(2)
  1 <= pieces.size <= 2
    and is_at(pieces[0].from, place.side, leader.along, place.offset)
    and is_at(pieces[0].to, place.side, leader.along, place.offset + leader.bend)
    and (pieces.size == 1 or pieces[1].from == pieces[0].to)
    and is_at(pieces[pieces.size - 1].to, place.side, middle, place.offset + fit.text_outward.low)
}

spec fn is_at(point: Point, side: Side, along: Int, outward: Int) -> Bool {
  match side {
    :top => point.x == along and point.y == -outward
    :bottom => point.x == along and point.y == outward
    :left => point.y == along and point.x == -outward
    :right => point.y == along and point.x == outward
  }
}

pub spec fn is_text_of(text: Rect, place: Place) -> Bool {
  place.side.along_span(text) == place.fit.text_along
    and place.side.far_border(text) == place.offset + place.fit.text_outward.high
    and place.side.near_border(text) == place.offset + place.fit.text_outward.low
}

// A sloped number is far enough from the first tier on any side that its gap stops short of it.
pub spec fn leaves_room(text: Rect, body: Rect, style: Style) -> Bool {
  room = style.point_gap + style.object_gap + style.arrow_half_width - style.text_gap
  body.left - room < text.left
    and body.top - room < text.top
    and text.right < body.right + room
    and text.bottom < body.bottom + room
}

// Each dimension depicts its place, and the places are as `placing.place` claims.
pub spec fn are_drawn(
  dimensions: [Dimension],
  places: [Place],
  measurements: [Measurement],
  body: Rect,
  style: Style,
) -> Bool {
  dimensions.size == places.size
    and measurements.size == places.size
    and (every at, place in places {
      is_drawn(dimensions[at], place, measurements[at], body, style)
    })
    and (every i, one in places, j, other in places {
      i == j or placing.are_placed_apart(one, other, measurements[i], measurements[j], style)
    })
}

pub spec fn is_drawn(
  dimension: Dimension,
  place: Place,
  measurement: Measurement,
  body: Rect,
  style: Style,
) -> Bool {
  depicts(dimension, place, measurement, style)
    and placing.can_go_on(measurement, place.side, body)
    and placing.is_placed(place, measurement, place.side, body, style)
}

pub proof fn all_are_legible(
  dimensions: [Dimension],
  places: [Place],
  measurements: [Measurement],
  outline: [Point],
  body: Rect,
  style: Style,
) {
  require are_drawn(dimensions, places, measurements, body, style)
  require every corner in outline { rules.holds(body, corner) }
  claim rules.is_legible(dimensions, outline)

  prove every i, one in dimensions, j, other in dimensions {
    i == j or rules.is_apart(one.text, other.text)
  }
}

// No number is within its margin of the place where an extension line meets its dimension line.
pub proof fn all_reach_their_lines(
  dimensions: [Dimension],
  places: [Place],
  measurements: [Measurement],
  texts: [Rect],
  body: Rect,
  style: Style,
) {
  require are_drawn(dimensions, places, measurements, body, style)
  require every text in texts {
    leaves_room(text, body, style) or any each in dimensions { each.text == text }
  }

  require every at, each in dimensions {
    rules.has_extensions(each, measurements[at], texts, style)
  }

  claim every each in dimensions {
    rules.reaches_line(each.from, each) and rules.reaches_line(each.to, each)
  }

  prove every at, place in places, text in texts {
    not rules.is_beside(text, measurements[at].from, place.offset - 1, place.side, style.text_gap)
      and not rules.is_beside(
        text,
        measurements[at].to,
        place.offset - 1,
        place.side,
        style.text_gap,
      )
  }
}

pub proof fn all_numbers_are_shown(
  dimensions: [Dimension],
  places: [Place],
  measurements: [Measurement],
  body: Rect,
  style: Style,
) {
  require are_drawn(dimensions, places, measurements, body, style)
  claim every at, each in dimensions { rules.has_text_size(each, measurements[at]) }

  claim every each in dimensions { rules.is_number_attached(each, style) }
}

pub proof fn all_stay_out_of_numbers(
  dimensions: [Dimension],
  places: [Place],
  measurements: [Measurement],
  body: Rect,
  style: Style,
) {
  require are_drawn(dimensions, places, measurements, body, style)
  claim every i, one in dimensions, j, other in dimensions {
    rules.stays_out_of(one, other.text)
  } by {
    stays_out(one, places[i], measurements[i], other.text, places[j], body, style)
  }
}

// The text belongs to `owner`, which is either the place itself or keeps clear of it.
spec fn is_text_clear(text: Rect, owner: Place, place: Place, body: Rect, style: Style) -> Bool {
  is_text_of(text, owner)
    and owner.fit.text_along.low <= owner.fit.text_along.high
    and max(style.text_gap, style.arrow_half_width)
      <= owner.fit.text_outward.low
      <= owner.fit.text_outward.high
    and owner.offset > owner.side.far_border(body)
    and if owner.side != place.side {
      place.area(style).is_apart(owner.area(style))
    } else {
      owner == place
        or place.ends_before(owner, style)
        or owner.ends_before(place, style)
        or (owner.offset == place.offset and place.fit.clears(owner.fit))
    }
}

proof fn stays_out(
  dimension: Dimension,
  place: Place,
  measurement: Measurement,
  text: Rect,
  owner: Place,
  body: Rect,
  style: Style,
) {
  require is_drawn(dimension, place, measurement, body, style)
  require is_text_clear(text, owner, place, body, style)
  claim rules.stays_out_of(dimension, text)

  prove rules.avoids(dimension.line, text) by { cases place.side }
  prove every piece in dimension.leader {
    rules.are_to_one_side([piece.from, piece.to], text, 0)
  } by {
    cases place.side
  }

  prove rules.is_mark_outside(dimension.from.mark, text) by { cases place.side }
  prove rules.is_mark_outside(dimension.to.mark, text) by { cases place.side }
}

// A straight dimension is beyond the body, and so is clear of any that's all within it.
pub proof fn clears_inner(
  dimension: Dimension,
  place: Place,
  measurement: Measurement,
  inner: Dimension,
  body: Rect,
  style: Style,
) {
  require is_drawn(dimension, place, measurement, body, style) and rules.holds_all(body, inner)
  claim rules.is_apart(dimension.text, inner.text)
  claim rules.stays_out_of(dimension, inner.text)
  claim rules.stays_out_of(inner, dimension.text)
  claim rules.extensions_avoid(inner, dimension.text)
}
