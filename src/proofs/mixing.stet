// Carries what's proved of each kind of dimension over to a drawing that has both.

part of mixing

pub spec fn sloped_before(measurements: [Measurement], edges: [Segment], at: Int) -> Int {
  if 0 <= at <= measurements.size {
    measurements[..at].count(each => slope_rules.is_sloped(each, edges))
  } else {
    0
  }
}

// Where the measurement comes among those of its own kind.
spec fn rank(measurements: [Measurement], edges: [Segment], at: Int) -> Int {
  if measurements.get(at) is some(each) and slope_rules.is_sloped(each, edges) {
    sloped_before(measurements, edges, at)
  } else {
    at - sloped_before(measurements, edges, at)
  }
}

spec fn is_from(
  dimension: Dimension,
  at: Int,
  measurements: [Measurement],
  edges: [Segment],
  straight: [Dimension],
  sloped: [Dimension],
) -> Bool {
  own = rank(measurements, edges, at)
  0 <= at < measurements.size
    and if slope_rules.is_sloped(measurements[at], edges) {
      0 <= own < sloped.size and dimension == sloped[own]
    } else {
      0 <= own < straight.size and dimension == straight[own]
    }
}

pub spec fn is_merged(
  dimensions: [Dimension],
  measurements: [Measurement],
  edges: [Segment],
  straight: [Dimension],
  sloped: [Dimension],
) -> Bool {
  dimensions.size == measurements.size
    and (every at, each in dimensions { is_from(each, at, measurements, edges, straight, sloped) })
    and (every each in straight { dimensions.has(each) })
    and (every each in sloped { dimensions.has(each) })
}

proof fn ranks_rise(measurements: [Measurement], edges: [Segment]) {
  claim every j in 0..measurements.size, i in 0..j {
    slope_rules.is_sloped(measurements[i], edges) != slope_rules.is_sloped(measurements[j], edges)
      or rank(measurements, edges, i) < rank(measurements, edges, j)
  }
}

proof fn rank_finds(
  measurements: [Measurement],
  edges: [Segment],
  at: Int,
  straight: [Measurement],
  sloped: [Measurement],
) {
  require straight == measurements.filter(each => not slope_rules.is_sloped(each, edges))
  require sloped == measurements.filter(each => slope_rules.is_sloped(each, edges))
  require 0 <= at < measurements.size

  spec own = rank(measurements, edges, at)
  claim if slope_rules.is_sloped(measurements[at], edges) {
    0 <= own < sloped.size and sloped[own] == measurements[at]
  } else {
    0 <= own < straight.size and straight[own] == measurements[at]
  }

  prove measurements == measurements[..at] + measurements[at..]
  kinds_add_up(measurements[..at], edges)
  filter_join(
    [measurements[at]],
    measurements[at + 1..],
    each => slope_rules.is_sloped(each, edges),
  )
  filter_join(
    [measurements[at]],
    measurements[at + 1..],
    each => not slope_rules.is_sloped(each, edges),
  )
}

proof fn kinds_add_up(measurements: [Measurement], edges: [Segment]) {
  claim measurements.count(each => slope_rules.is_sloped(each, edges))
      + measurements.count(each => not slope_rules.is_sloped(each, edges))
    == measurements.size
}

// The rules about one dimension. `texts` has all the numbers in the drawing.
pub spec fn is_sound(
  dimension: Dimension,
  measurement: Measurement,
  texts: [Rect],
  outline: [Point],
  style: Style,
) -> Bool {
  rules.has_text_size(dimension, measurement)
    and dimension.tier >= measurement.tier
    and if dimension.edge is none {
      not rules.needs_slope(measurement)
        and rules.is_allowed(dimension.side, measurement)
        and rules.lines_up(dimension, measurement)
        and rules.has_extensions(dimension, measurement, texts, style)
        and rules.reaches_line(dimension.from, dimension)
        and rules.reaches_line(dimension.to, dimension)
        and rules.is_number_attached(dimension, style)
        and rules.is_outside(dimension.text, outline)
    } else {
      measurement.placement is :along_slope
        and slope_rules.lines_up(dimension, measurement)
        and slope_rules.reaches_ends(dimension, measurement)
        and slope_rules.is_outside(dimension.text, outline)
    }
}

// The rules about two dimensions, which may be the same one.
pub spec fn agree(
  one: Dimension,
  measured: Measurement,
  other: Dimension,
  around: Measurement,
) -> Bool {
  if one.edge is not none and other.edge is not none {
    slope_rules.stays_out_of(one, other.text)
      and slope_rules.is_nested(one, measured, other, around)
  } else {
    rules.extensions_avoid(one, other.text)
      and rules.stays_out_of(one, other.text)
      and rules.is_in_tier_order(one, other)
      and (not rules.share_side(one, other)
        or not rules.is_contained(one, other)
        or rules.is_nearer(one, other))
  }
}

pub spec fn are_sound(
  dimensions: [Dimension],
  measurements: [Measurement],
  texts: [Rect],
  outline: [Point],
  style: Style,
) -> Bool {
  dimensions.size == measurements.size
    and (every at, each in dimensions { is_sound(each, measurements[at], texts, outline, style) })
    and (every i, one in dimensions, j, other in dimensions {
      agree(one, measurements[i], other, measurements[j])
        and (i == j or rules.is_apart(one.text, other.text))
    })
}

pub spec fn kinds_agree(straight: [Dimension], sloped: [Dimension]) -> Bool {
  every one in straight, other in sloped {
    rules.is_apart(one.text, other.text)
      and rules.extensions_avoid(one, other.text)
      and rules.stays_out_of(one, other.text)
      and rules.extensions_avoid(other, one.text)
      and rules.stays_out_of(other, one.text)
  }
}

spec fn texts_of(straight: [Dimension], sloped: [Dimension]) -> [Rect] {
  straight.map(each => each.text) + sloped.map(each => each.text)
}

// The straight dimensions keep their own rules, and keep clear of the sloped ones.
pub spec fn stand_outside(
  straight: [Dimension],
  measurements: [Measurement],
  sloped: [Dimension],
  outline: [Point],
  style: Style,
) -> Bool {
  (every each in straight { each.edge is none })
    and are_sound(straight, measurements, texts_of(straight, sloped), outline, style)
    and kinds_agree(straight, sloped)
}

pub proof fn straight_are_sound(
  straight: [Dimension],
  places: [Place],
  measurements: [Measurement],
  sloped: [Dimension],
  texts: [Rect],
  outline: [Point],
  body: Rect,
  style: Style,
) {
  require drawing.are_drawn(straight, places, measurements, body, style)
  require every at, each in straight {
    drawing.is_complete(each, places[at], measurements[at], texts, style)
      and rules.is_allowed(each.side, measurements[at])
      and not rules.needs_slope(measurements[at])
  }

  require texts == texts_of(straight, sloped)
  require every corner in outline { rules.holds(body, corner) }
  require every each in sloped {
    rules.holds_all(body, each) and drawing.leaves_room(each.text, body, style)
  }

  claim are_sound(straight, measurements, texts, outline, style)
  claim kinds_agree(straight, sloped)

  drawing.all_reach_their_lines(straight, places, measurements, texts, body, style)
  drawing.all_numbers_are_shown(straight, places, measurements, body, style)
  drawing.all_stay_out_of_numbers(straight, places, measurements, body, style)
  drawing.all_are_legible(straight, places, measurements, outline, body, style)
  prove every at, one in straight, other in sloped {
    rules.is_apart(one.text, other.text)
      and rules.stays_out_of(one, other.text)
      and rules.extensions_avoid(other, one.text)
      and rules.stays_out_of(other, one.text)
  } by {
    drawing.clears_inner(one, places[at], measurements[at], other, body, style)
  }
}

proof fn sloped_are_sound(
  sloped: [Dimension],
  measurements: [Measurement],
  texts: [Rect],
  outline: [Point],
  style: Style,
) {
  require slope_rules.are_legible(sloped, measurements, outline)
  require every at, each in sloped {
    each.edge is not none
      and measurements[at].placement is :along_slope
      and rules.has_text_size(each, measurements[at])
      and slope_rules.lines_up(each, measurements[at])
      and each.tier >= measurements[at].tier
  }

  claim are_sound(sloped, measurements, texts, outline, style)
}

proof fn merging_is_sound(
  dimensions: [Dimension],
  measurements: [Measurement],
  edges: [Segment],
  straight: [Dimension],
  sloped: [Dimension],
  texts: [Rect],
  outline: [Point],
  style: Style,
) {
  spec straight_ones = measurements.filter(each => not slope_rules.is_sloped(each, edges))
  spec sloped_ones = measurements.filter(each => slope_rules.is_sloped(each, edges))

  require is_merged(dimensions, measurements, edges, straight, sloped)
  require are_sound(straight, straight_ones, texts, outline, style)
  require are_sound(sloped, sloped_ones, texts, outline, style)
  require kinds_agree(straight, sloped)
  require (every each in straight { each.edge is none })
    and (every each in sloped { each.edge is not none })

  claim are_sound(dimensions, measurements, texts, outline, style)

  ranks_rise(measurements, edges)
  prove every at, each in dimensions {
    is_sound(each, measurements[at], texts, outline, style)
  } by {
    rank_finds(measurements, edges, at, straight_ones, sloped_ones)
  }

  prove every i, one in dimensions, j, other in dimensions {
    agree(one, measurements[i], other, measurements[j])
      and (i == j or rules.is_apart(one.text, other.text))
  } by {
    rank_finds(measurements, edges, i, straight_ones, sloped_ones)
    rank_finds(measurements, edges, j, straight_ones, sloped_ones)
  }
}

proof fn kinds_are_right(
  dimensions: [Dimension],
  measurements: [Measurement],
  edges: [Segment],
  straight: [Dimension],
  sloped: [Dimension],
) {
  spec straight_ones = measurements.filter(each => not slope_rules.is_sloped(each, edges))
  spec sloped_ones = measurements.filter(each => slope_rules.is_sloped(each, edges))

  require is_merged(dimensions, measurements, edges, straight, sloped)
  require every each in straight { each.edge is none }
  require sloped.size == sloped_ones.size and every at, each in sloped {
    each.edge is some(edge) and gathering.is_on(edge, edges, sloped_ones[at])
  }

  claim every at, one in dimensions, other in dimensions {
    slope_rules.is_of_right_kind(one, measurements[at], other)
  }

  claim if gathering.is_one_for_all(edges, measurements) {
    slope_rules.share_an_edge(dimensions, measurements)
  }

  prove every at, each in dimensions {
    slope_rules.is_sloped(measurements[at], edges) == (each.edge is not none)
      and if each.edge is some(edge) { gathering.is_on(edge, edges, measurements[at]) }
  } by {
    rank_finds(measurements, edges, at, straight_ones, sloped_ones)
  }
}

// A gap that's beside one of the texts is beside one of the drawing's numbers.
proof fn texts_are_numbers(
  dimensions: [Dimension],
  measurements: [Measurement],
  edges: [Segment],
  straight: [Dimension],
  sloped: [Dimension],
  texts: [Rect],
  outline: [Point],
  style: Style,
) {
  spec numbers = dimensions.map(each => each.text)

  require are_sound(dimensions, measurements, texts, outline, style)
  require is_merged(dimensions, measurements, edges, straight, sloped)
  require texts == texts_of(straight, sloped)

  claim every at, each in dimensions {
    each.edge is not none or rules.has_extensions(each, measurements[at], numbers, style)
  }

  prove every text in texts { numbers.has(text) }
}

proof fn sound_is_legible(
  dimensions: [Dimension],
  measurements: [Measurement],
  texts: [Rect],
  outline: [Point],
  style: Style,
) {
  require are_sound(dimensions, measurements, texts, outline, style)
  claim rules.is_legible(dimensions, outline)
}

// Goes from what's claimed of each step of `arrange` to what's claimed of its answer.
pub proof fn keeps_rules(
  dimensions: [Dimension],
  measurements: [Measurement],
  edges: [Segment],
  straight: [Dimension],
  sloped: [Dimension],
  outline: [Point],
  style: Style,
) {
  spec straight_ones = measurements.filter(each => not slope_rules.is_sloped(each, edges))
  spec sloped_ones = measurements.filter(each => slope_rules.is_sloped(each, edges))
  spec texts = texts_of(straight, sloped)
  spec numbers = dimensions.map(each => each.text)

  require is_merged(dimensions, measurements, edges, straight, sloped)
  require stand_outside(straight, straight_ones, sloped, outline, style)
  require slope_rules.are_legible(sloped, sloped_ones, outline)
  require every at, each in sloped {
    each.edge is some(edge)
      and gathering.is_on(edge, edges, sloped_ones[at])
      and rules.has_text_size(each, sloped_ones[at])
      and slope_rules.lines_up(each, sloped_ones[at])
      and each.tier >= sloped_ones[at].tier
  }

  claim are_sound(dimensions, measurements, texts, outline, style)
  claim rules.is_legible(dimensions, outline)
  claim every at, each in dimensions {
    each.edge is not none or rules.has_extensions(each, measurements[at], numbers, style)
  }

  claim every at, one in dimensions, other in dimensions {
    slope_rules.is_of_right_kind(one, measurements[at], other)
  }

  claim if gathering.is_one_for_all(edges, measurements) {
    slope_rules.share_an_edge(dimensions, measurements)
  }

  // Each kind keeps its own rules, so the two together keep them all.
  sloped_are_sound(sloped, sloped_ones, texts, outline, style)
  merging_is_sound(dimensions, measurements, edges, straight, sloped, texts, outline, style)
  texts_are_numbers(dimensions, measurements, edges, straight, sloped, texts, outline, style)
  kinds_are_right(dimensions, measurements, edges, straight, sloped)
  sound_is_legible(dimensions, measurements, texts, outline, style)
}
