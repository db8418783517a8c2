// Arranges dimension lines and their numbers around a drawing. `arrange` takes an outline and the
// pairs of points to measure, and returns what to draw.
//
// Coordinates are whole numbers in a unit of your choice. x grows to the right, and y downward.

pub module

import ./src/boxes
import ./src/drawing
import ./src/gathering
import ./src/geometry
import ./src/mixing
import ./src/request
import ./src/rules
import ./src/slope_rules
import ./src/slopes
import ./src/straights
import ./src/style as styles

pub type Point = geometry.Point
pub type Segment = geometry.Segment
pub type Rect = geometry.Rect
pub type Axis = geometry.Axis
pub type Side = geometry.Side

pub const max_length = request.max_length
pub const max_tier = request.max_tier

pub type Length = request.Length
pub type Tier = request.Tier
pub type TextSize = request.TextSize
pub type Placement = request.Placement
pub type Measurement = request.Measurement
pub type Problem = request.Problem
pub type PositiveLength = styles.PositiveLength
pub type Style = styles.Style

pub type Arrowhead = drawing.Arrowhead
pub type Dot = drawing.Dot
pub type Mark = drawing.Mark
pub type End = drawing.End
pub type Dimension = drawing.Dimension

// `dimensions` has one for each measurement, in the same order. `bounds` is the box around them and
// the outline, and is all zeros if there's nothing at all.
pub data Layout { dimensions: List<Dimension>, bounds: Rect }

// Lays out the measurements around the outline, which is the corners of a closed polygon. With no
// style, the sizes of arrowheads and gaps follow from the height of the tallest text.
//
// What's claimed of how sloped dimensions nest, reach their ends and keep clear of the outline and
// one another holds because slope_check.stet checks it on every call.
pub fn arrange(outline: [Point], measurements: [Measurement], style: Style? = none) -> Layout
    fails Problem {
  spec used_style = style_for(measurements, style)

  // A request is refused just when it has a fault, and the problem names an entry that has it.
  claim terminates
  claim succeeds == rules.is_drawable(outline, measurements)
  claim if fails problem { rules.is_true_of(problem, outline, measurements) }

  // Every measurement is drawn. It's sloped just when it asks for that and lies along an edge, as a
  // slanted pair that asks always does. Otherwise it's on a side that its placement allows.
  claim if succeeds { result.dimensions.size == measurements.size }
  claim if succeeds {
    every at, one in result.dimensions, other in result.dimensions {
      slope_rules.is_of_right_kind(one, measurements[at], other)
    }
  }

  claim if succeeds {
    every at, dimension in result.dimensions {
      if not dimension.is_sloped() {
        not rules.needs_slope(measurements[at])
          and rules.is_allowed(dimension.side, measurements[at])
      }
    }
  }

  // Extension lines line up with their points, and reach their dimension line. A straight one loses
  // only the stretches beside numbers.
  claim if succeeds {
    every at, dimension in result.dimensions {
      numbers = result.dimensions.map(each => each.text)
      if dimension.is_sloped() {
        slope_rules.lines_up(dimension, measurements[at])
          and slope_rules.reaches_ends(dimension, measurements[at])
      } else {
        rules.lines_up(dimension, measurements[at])
          and rules.has_extensions(dimension, measurements[at], numbers, used_style)
          and rules.reaches_line(dimension.from, dimension)
          and rules.reaches_line(dimension.to, dimension)
      }
    }
  }

  // On a side or an edge, a span that's contained in another is nearer. That covers all the
  // measurements on one rake, unless they're all straight, since they're never split between edges.
  claim if succeeds {
    rules.is_nested(result.dimensions)
      and every i, one in result.dimensions, j, other in result.dimensions {
        slope_rules.is_nested(one, measurements[i], other, measurements[j])
      }
  }

  claim if succeeds {
    every rake in 0..outline.size {
      if slope_rules.are_on_one_rake(measurements, outline, rake) {
        slope_rules.share_an_edge(result.dimensions, measurements)
      }
    }
  }

  // None stands in a nearer tier than it asked for. On a side, a lower tier really is nearer, and
  // each tier is one line.
  claim if succeeds {
    every at, dimension in result.dimensions { dimension.tier >= measurements[at].tier }
  }

  claim if succeeds {
    every one in result.dimensions, other in result.dimensions {
      rules.is_in_tier_order(one, other)
    }
  }

  // Each number has the size that was given. A straight one stands on its line or has a leader to
  // its span.
  claim if succeeds {
    every at, dimension in result.dimensions {
      rules.has_text_size(dimension, measurements[at])
        and (dimension.is_sloped() or rules.is_number_attached(dimension, used_style))
    }
  }

  // Numbers touch neither one another nor the outline, and no line or mark runs through one.
  claim if succeeds { rules.are_apart(result.dimensions.map(each => each.text)) }
  claim if succeeds {
    every dimension in result.dimensions {
      if dimension.is_sloped() {
        slope_rules.is_outside(dimension.text, outline)
      } else {
        rules.is_outside(dimension.text, outline)
      }
    }
  }

  claim if succeeds {
    every one in result.dimensions, other in result.dimensions {
      if one.is_sloped() and other.is_sloped() {
        slope_rules.stays_out_of(one, other.text)
      } else {
        rules.extensions_avoid(one, other.text) and rules.stays_out_of(one, other.text)
      }
    }
  }

  request.check(outline, measurements)
  sizes = style_for(measurements, style)

  edges = gathering.edges_for(outline, measurements)
  sloped_ones = measurements.filter(each => gathering.is_sloped(each, edges))
  straight_ones = measurements.filter(each => not gathering.is_sloped(each, edges))

  // The sloped dimensions come first, and the straight ones stand outside them.
  sloped = slopes.arrange(edges, outline, sloped_ones, sizes)
  inner = boxes.with_dimensions(boxes.around(outline, measurements), sloped)
  (straight, bounds) = straights.arrange(outline, straight_ones, sloped, inner, sizes)

  spec drawn = straight
  dimensions = mixing.in_order(measurements, edges, straight, sloped)
  proof mixing.keeps_rules(dimensions, measurements, edges, drawn, sloped, outline, sizes)
  Layout { dimensions, bounds }
}

fn style_for(measurements: [Measurement], style: Style?) -> Style {
  style else styles.suiting(measurements.map(measurement => measurement.text))
}
