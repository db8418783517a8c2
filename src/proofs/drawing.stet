// Carries what's proved of places, in each side's own coordinates, over to the rules about what's
// drawn.

part of drawing

// The dimension is what its place describes.
pub spec fn depicts(
  dimension: Dimension,
  place: Place,
  measurement: Measurement,
  style: Style,
) -> Bool {
  side = place.side
  fit = place.fit
  dimension.side == side
    and dimension.tier == place.tier
    and is_at(dimension.line.from, side, fit.line.low, place.offset)
    and is_at(dimension.line.to, side, fit.line.high, place.offset)
    and is_at(dimension.from.at, side, side.axis.along(measurement.from), place.offset)
    and is_at(dimension.to.at, side, side.axis.along(measurement.to), place.offset)
    and is_text_of(dimension.text, place)
    and dimension.is_text_turned == placing.is_text_turned(side, style)
    and is_leader_of(dimension.leader, place)
}

// The second piece is left out if it would have no length.
spec fn is_leader_of(pieces: [Segment], place: Place) -> Bool {
  fit = place.fit
  leader = fit.leader else return pieces.size == 0
  middle = (fit.text_along.low + fit.text_along.high).floor_div(2)
  1 <= pieces.size <= 2
    and is_at(pieces[0].from, place.side, leader.along, place.offset)
    and is_at(pieces[0].to, place.side, leader.along, place.offset + leader.bend)
    and (pieces.size == 1 or pieces[1].from == pieces[0].to)
    and is_at(pieces[pieces.size - 1].to, place.side, middle, place.offset + fit.text_outward.low)
}

spec fn is_at(point: Point, side: Side, along: Int, outward: Int) -> Bool {
  match side {
    :top => point.x == along and point.y == -outward
    :bottom => point.x == along and point.y == outward
    :left => point.y == along and point.x == -outward
    :right => point.y == along and point.x == outward
  }
}

pub spec fn is_text_of(text: Rect, place: Place) -> Bool {
  place.side.along_span(text) == place.fit.text_along
    and place.side.edge(text) == place.offset + place.fit.text_outward.high
    and place.side.near_edge(text) == place.offset + place.fit.text_outward.low
}

// Each dimension depicts its place, and the places are as `placing.place` claims.
pub spec fn are_drawn(
  dimensions: [Dimension],
  places: [Place],
  measurements: [Measurement],
  body: Rect,
  style: Style,
) -> Bool {
  dimensions.size == places.size
    and measurements.size == places.size
    and (every at, place in places {
      is_drawn(dimensions[at], place, measurements[at], body, style)
    })
    and (every i, one in places, j, other in places {
      i == j or placing.are_placed_apart(one, other, measurements[i], measurements[j], style)
    })
}

spec fn is_drawn(
  dimension: Dimension,
  place: Place,
  measurement: Measurement,
  body: Rect,
  style: Style,
) -> Bool {
  depicts(dimension, place, measurement, style)
    and placing.can_go_on(measurement, place.side, body)
    and placing.is_placed(place, measurement, place.side, body, style)
}

pub proof fn all_are_legible(
  dimensions: [Dimension],
  places: [Place],
  measurements: [Measurement],
  outline: [Point],
  body: Rect,
  style: Style,
) {
  require are_drawn(dimensions, places, measurements, body, style)
  require every corner in outline { rules.holds(body, corner) }
  claim rules.is_legible(dimensions, outline)

  prove every one in dimensions, other in dimensions {
    one.side != other.side or not rules.is_contained(one, other) or rules.is_nearer(one, other)
  } by {
    cases one.side
  }

  prove every i, one in dimensions, j, other in dimensions {
    i == j or rules.is_apart(one.text, other.text)
  } by {
    cases one.side
  }

  prove every dimension in dimensions { rules.is_outside(dimension.text, outline) } by {
    cases dimension.side
  }
}

// No number is within its margin of the place where an extension line meets its dimension line.
pub proof fn all_reach_their_lines(
  dimensions: [Dimension],
  places: [Place],
  measurements: [Measurement],
  texts: [Rect],
  body: Rect,
  style: Style,
) {
  require are_drawn(dimensions, places, measurements, body, style)
  require texts == dimensions.map(each => each.text)
  require every at, each in dimensions {
    rules.has_extensions(each, measurements[at], texts, style)
  }

  claim every each in dimensions {
    rules.reaches_line(each.from, each) and rules.reaches_line(each.to, each)
  }

  prove every at, place in places, text in texts {
    not rules.is_beside(text, measurements[at].from, place.offset - 1, place.side, style.text_gap)
      and not rules.is_beside(
        text,
        measurements[at].to,
        place.offset - 1,
        place.side,
        style.text_gap,
      )
  } by {
    cases place.side
  }

  prove every at, each in dimensions {
    rules.has_step(each.from.extension, places[at].offset - 1, each.side)
      and rules.has_step(each.to.extension, places[at].offset - 1, each.side)
  }
}

pub proof fn all_numbers_are_shown(
  dimensions: [Dimension],
  places: [Place],
  measurements: [Measurement],
  body: Rect,
  style: Style,
) {
  require are_drawn(dimensions, places, measurements, body, style)
  claim every at, each in dimensions { rules.has_text_size(each, measurements[at]) } by {
    cases each.side
  }

  claim every each in dimensions { rules.is_number_attached(each, style) } by { cases each.side }
}
