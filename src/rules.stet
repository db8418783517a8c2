// The rules that a layout keeps, in the drawing's own x and y. They're written apart from the code
// that lays it out, and call none of it.

import ./drawing { Dimension, End }
import ./geometry { Point, Rect, Segment, Side }
import ./request { Measurement }

// A request is refused just when it doesn't meet this.
pub spec fn is_drawable(outline: [Point], measurements: [Measurement]) -> Bool {
  (every point in outline { is_in_range(point) })
    and (every measurement in measurements { is_measurable(measurement) })
}

pub spec fn is_in_range(point: Point) -> Bool {
  point.x.abs() <= 1_000_000_000 and point.y.abs() <= 1_000_000_000
}

pub spec fn is_measurable(measurement: Measurement) -> Bool {
  has_width = measurement.from.x != measurement.to.x
  has_height = measurement.from.y != measurement.to.y
  is_in_range(measurement.from) and is_in_range(measurement.to) and match measurement.placement {
    :anywhere => has_width != has_height
    :along(:horizontal) | :on(:top) | :on(:bottom) => has_width
    :along(:vertical) | :on(:left) | :on(:right) => has_height
  }
}

// The side is one that the measurement's placement allows.
pub spec fn is_allowed(side: Side, measurement: Measurement) -> Bool {
  match measurement.placement {
    :on(asked) => side == asked
    :along(axis) => (side is :top | :bottom) == (axis is :horizontal)
    :anywhere => (side is :top | :bottom) == (measurement.from.y == measurement.to.y)
  }
}

// Each end of the dimension is exactly in line with its point.
pub spec fn lines_up(dimension: Dimension, measurement: Measurement) -> Bool {
  end_lines_up(dimension.from, measurement.from, dimension.side)
    and end_lines_up(dimension.to, measurement.to, dimension.side)
}

pub spec fn end_lines_up(end: End, point: Point, side: Side) -> Bool {
  is_in_line(end.at, point, side) and every piece in end.extension {
    is_in_line(piece.from, point, side) and is_in_line(piece.to, point, side)
  }
}

pub spec fn is_in_line(a: Point, b: Point, side: Side) -> Bool {
  if side is :top | :bottom { a.x == b.x } else { a.y == b.y }
}

// No piece of either extension line enters the box, or touches it.
pub spec fn extensions_avoid(dimension: Dimension, box: Rect) -> Bool {
  (every piece in dimension.from.extension { avoids(piece, box) })
    and (every piece in dimension.to.extension { avoids(piece, box) })
}

pub spec fn avoids(line: Segment, box: Rect) -> Bool {
  max(line.from.x, line.to.x) < box.left
    or min(line.from.x, line.to.x) > box.right
    or max(line.from.y, line.to.y) < box.top
    or min(line.from.y, line.to.y) > box.bottom
}
