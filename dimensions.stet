// Arranges dimension lines and their numbers around a drawing. `arrange` takes an outline and the
// pairs of points to measure, and returns what to draw.
//
// Coordinates are whole numbers in a unit of your choice. x grows to the right, and y downward.

pub module

import ./src/drawing
import ./src/geometry
import ./src/placing
import ./src/request
import ./src/rules
import ./src/sides
import ./src/slopes
import ./src/style as styles

pub type Point = geometry.Point
pub type Segment = geometry.Segment
pub type Rect = geometry.Rect
pub type Axis = geometry.Axis
pub type Side = geometry.Side

pub const max_length = request.max_length

pub type Length = request.Length
pub type TextSize = request.TextSize
pub type Placement = request.Placement
pub type Measurement = request.Measurement
pub type Problem = request.Problem
pub type PositiveLength = styles.PositiveLength
pub type Style = styles.Style

pub type Arrowhead = drawing.Arrowhead
pub type Dot = drawing.Dot
pub type Mark = drawing.Mark
pub type End = drawing.End
pub type Dimension = drawing.Dimension

// `dimensions` has one for each measurement, in the same order. `bounds` is the box around them and
// the outline, and is all zeros if there's nothing at all.
pub data Layout { dimensions: List<Dimension>, bounds: Rect }

// Lays out the measurements around the outline, which is the corners of a closed polygon. With no
// style, the sizes of arrowheads and gaps follow from the height of the tallest text.
pub fn arrange(outline: [Point], measurements: [Measurement], style: Style? = none) -> Layout
    fails Problem {
  spec used_style = style_for(measurements, style)

  claim terminates
  claim succeeds == rules.is_drawable(outline, measurements)
  claim if fails problem { rules.is_true_of(problem, outline, measurements) }
  claim if succeeds {
    result.dimensions.size == measurements.size and every at, dimension in result.dimensions {
      rules.is_allowed(dimension.side, measurements[at])
        and rules.lines_up(dimension, measurements[at])
    }
  }

  // No line or mark runs through a number.
  claim if succeeds {
    every one in result.dimensions, other in result.dimensions {
      rules.extensions_avoid(one, other.text) and rules.stays_out_of(one, other.text)
    }
  }

  // An extension line loses only the stretches beside numbers, and always reaches its line.
  claim if succeeds {
    every at, dimension in result.dimensions {
      numbers = result.dimensions.map(each => each.text)
      rules.has_extensions(dimension, measurements[at], numbers, used_style)
        and rules.reaches_line(dimension.from, dimension)
        and rules.reaches_line(dimension.to, dimension)
    }
  }

  // Each number has the size that was given, and stands on its line or has a leader to its span.
  claim if succeeds {
    every at, dimension in result.dimensions {
      rules.has_text_size(dimension, measurements[at])
        and rules.is_number_attached(dimension, used_style)
    }
  }

  // Spans nest, and numbers touch neither one another nor the outline.
  claim if succeeds { rules.is_legible(result.dimensions, outline) }

  request.check(outline, measurements)
  sizes = style_for(measurements, style)

  // The sloped dimensions come first, and the straight ones stand outside them.
  sloped = slopes.arrange(outline, measurements.filter(each => each.is_sloped()), sizes)
  straight = measurements.filter(each => not each.is_sloped())

  var bounds = box_around(outline, measurements)
  for dimension in sloped { bounds = bounds.union(dimension.bounds()) }

  chosen = sides.choose(outline, box_around(outline, straight), straight)
  places = placing.place(straight, chosen, slopes.body_for(bounds, sloped, sizes), sizes)

  texts = places.map(place => place.text()) + sloped.map(dimension => dimension.text)
  var dimensions = List<Dimension>()
  for at, place in places {
    dimensions.push(drawing.draw(straight[at], place, texts, sizes))
    bounds = bounds.union(place.bounds(sizes))
  }

  Layout { dimensions: in_order(measurements, dimensions, sloped), bounds }
}

// Puts the two kinds of dimension back in the order of their measurements.
fn in_order(
  measurements: [Measurement],
  take straight: List<Dimension>,
  sloped: [Dimension],
) -> List<Dimension> {
  if sloped.is_empty() { return straight }

  var dimensions = List<Dimension>(), next_sloped = 0
  for at, measurement in measurements {
    if measurement.is_sloped() {
      dimensions.push(sloped[next_sloped])
      next_sloped += 1
    } else {
      dimensions.push(straight[at - next_sloped])
    }
  }

  dimensions
}

fn style_for(measurements: [Measurement], style: Style?) -> Style {
  style else styles.suiting(measurements.map(measurement => measurement.text))
}

// A measured point may be outside the outline, as the center of an arc can be.
fn box_around(outline: [Point], measurements: [Measurement]) -> Rect {
  claim every corner in outline { rules.holds(result, corner) }
  claim every each in measurements {
    rules.holds(result, each.from) and rules.holds(result, each.to)
  }

  var points = copy outline
  for at, measurement in measurements {
    invariant every corner in outline { points.has(corner) }
    invariant every each in measurements[..at] { points.has(each.from) and points.has(each.to) }

    points.extend([measurement.from, measurement.to])
  }

  var box = Rect.at(points.first() else Point { x: 0, y: 0 })
  for point in points { box = box.union(Rect.at(point)) }

  box
}
