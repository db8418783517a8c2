// Arranges dimension lines and their numbers around a drawing. `arrange` takes an outline and the
// pairs of points to measure, and returns what to draw.
//
// Coordinates are whole numbers in a unit of your choice. x grows to the right, and y downward.

pub module

import ./src/drawing
import ./src/gathering
import ./src/geometry
import ./src/mixing
import ./src/placing
import ./src/request
import ./src/rules
import ./src/sides
import ./src/slope_rules
import ./src/slopes
import ./src/style as styles

pub type Point = geometry.Point
pub type Segment = geometry.Segment
pub type Rect = geometry.Rect
pub type Axis = geometry.Axis
pub type Side = geometry.Side

pub const max_length = request.max_length
pub const max_tier = request.max_tier

pub type Length = request.Length
pub type Tier = request.Tier
pub type TextSize = request.TextSize
pub type Placement = request.Placement
pub type Measurement = request.Measurement
pub type Problem = request.Problem
pub type PositiveLength = styles.PositiveLength
pub type Style = styles.Style

pub type Arrowhead = drawing.Arrowhead
pub type Dot = drawing.Dot
pub type Mark = drawing.Mark
pub type End = drawing.End
pub type Dimension = drawing.Dimension

// `dimensions` has one for each measurement, in the same order. `bounds` is the box around them and
// the outline, and is all zeros if there's nothing at all.
pub data Layout { dimensions: List<Dimension>, bounds: Rect }

// Lays out the measurements around the outline, which is the corners of a closed polygon. With no
// style, the sizes of arrowheads and gaps follow from the height of the tallest text.
//
// What's claimed of how sloped dimensions nest, reach their ends and keep clear of the outline and
// one another holds because slope_check.stet checks it on every call.
pub fn arrange(outline: [Point], measurements: [Measurement], style: Style? = none) -> Layout
    fails Problem {
  spec used_style = style_for(measurements, style)

  claim terminates
  claim succeeds == rules.is_drawable(outline, measurements)
  claim if fails problem { rules.is_true_of(problem, outline, measurements) }
  claim if succeeds {
    result.dimensions.size == measurements.size and every at, dimension in result.dimensions {
      if dimension.is_sloped() {
        measurements[at].placement is :along_slope
          and slope_rules.lines_up(dimension, measurements[at])
      } else {
        not rules.needs_slope(measurements[at])
          and rules.is_allowed(dimension.side, measurements[at])
          and rules.lines_up(dimension, measurements[at])
      }
    }
  }

  // So a level or plumb pair is sloped just when it asks for that, and lies along an edge.
  claim if succeeds {
    every at, one in result.dimensions, other in result.dimensions {
      slope_rules.is_of_right_kind(one, measurements[at], other)
    }
  }

  // Measurements on one rake are never split between edges, or between sloped and straight.
  claim if succeeds {
    every rake in 0..outline.size {
      if slope_rules.are_on_one_rake(measurements, outline, rake) {
        slope_rules.share_an_edge(result.dimensions, measurements)
      }
    }
  }

  // None stands in a nearer tier than it asked for. On a side, a lower tier really is nearer, and
  // each tier is one line.
  claim if succeeds {
    every at, dimension in result.dimensions { dimension.tier >= measurements[at].tier }
  }

  claim if succeeds {
    every one in result.dimensions, other in result.dimensions {
      rules.is_in_tier_order(one, other)
    }
  }

  // No line or mark runs through a number.
  claim if succeeds {
    every one in result.dimensions, other in result.dimensions {
      if one.is_sloped() and other.is_sloped() {
        slope_rules.stays_out_of(one, other.text)
      } else {
        rules.extensions_avoid(one, other.text) and rules.stays_out_of(one, other.text)
      }
    }
  }

  // A straight extension line loses only the stretches beside numbers, and always reaches its line.
  // A sloped one reaches its end.
  claim if succeeds {
    every at, dimension in result.dimensions {
      numbers = result.dimensions.map(each => each.text)
      if dimension.is_sloped() {
        slope_rules.reaches_ends(dimension, measurements[at])
      } else {
        rules.has_extensions(dimension, measurements[at], numbers, used_style)
          and rules.reaches_line(dimension.from, dimension)
          and rules.reaches_line(dimension.to, dimension)
      }
    }
  }

  // Each number has the size that was given. A straight one stands on its line or has a leader to
  // its span.
  claim if succeeds {
    every at, dimension in result.dimensions {
      rules.has_text_size(dimension, measurements[at])
        and (dimension.is_sloped() or rules.is_number_attached(dimension, used_style))
    }
  }

  // Spans nest, and numbers touch neither one another nor the outline.
  claim if succeeds { rules.is_legible(result.dimensions, outline) }
  claim if succeeds {
    every i, one in result.dimensions, j, other in result.dimensions {
      slope_rules.is_nested(one, measurements[i], other, measurements[j])
        and (not one.is_sloped() or slope_rules.is_outside(one.text, outline))
    }
  }

  request.check(outline, measurements)
  sizes = style_for(measurements, style)

  // The sloped dimensions come first, and the straight ones stand outside them.
  edges = gathering.edges_for(outline, measurements)
  sloped_ones = measurements.filter(each => gathering.is_sloped(each, edges))
  sloped = slopes.arrange(edges, outline, sloped_ones, sizes)

  var bounds = box_around(outline, measurements)
  spec object = bounds
  for at, dimension in sloped {
    invariant rules.holds_box(bounds, object)
    invariant every done in sloped[..at] { rules.holds_all(bounds, done) }

    bounds = bounds.union(dimension.bounds())
  }

  // Sloped measurements have no say in the sides.
  straight_ones = measurements.filter(each => not gathering.is_sloped(each, edges))
  chosen = sides.choose(outline, box_around(outline, straight_ones), straight_ones)
  body = mixing.body_for(bounds, sloped, sizes)
  places = placing.place(straight_ones, chosen, body, sizes)
  for place in places { bounds = bounds.union(place.bounds(sizes)) }

  var texts = places.map(place => place.text())
  texts.append(sloped.map(dimension => dimension.text))

  straight = drawing.draw_all(straight_ones, places, texts, sizes)
  proof mixing.straight_are_sound(
    straight, places, straight_ones, sloped, texts, outline, body, sizes,
  )
  proof mixing.sloped_are_sound(sloped, sloped_ones, texts, outline, sizes)
  proof mixing.kinds_add_up(measurements, edges)

  spec drawn = straight
  dimensions = mixing.in_order(measurements, edges, straight, sloped)
  proof mixing.merging_is_sound(
    dimensions, measurements, edges, drawn, sloped, texts, outline, sizes,
  )
  proof mixing.texts_are_numbers(
    dimensions, measurements, edges, drawn, sloped, texts, outline, sizes,
  )
  proof mixing.kinds_are_right(dimensions, measurements, edges, drawn, sloped)
  proof mixing.sound_is_legible(dimensions, measurements, texts, outline, sizes)
  Layout { dimensions, bounds }
}

fn style_for(measurements: [Measurement], style: Style?) -> Style {
  style else styles.suiting(measurements.map(measurement => measurement.text))
}

// A measured point may be outside the outline, as the center of an arc can be.
fn box_around(outline: [Point], measurements: [Measurement]) -> Rect {
  claim every corner in outline { rules.holds(result, corner) }
  claim every each in measurements {
    rules.holds(result, each.from) and rules.holds(result, each.to)
  }

  first = outline.first() else measurements.first()?.from else Point { x: 0, y: 0 }
  var box = Rect.at(first)
  for corner in outline { box = box.union(Rect.at(corner)) }
  for each in measurements { box = box.union(Rect.at(each.from)).union(Rect.at(each.to)) }

  box
}
