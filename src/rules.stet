// The rules that a layout keeps, in the drawing's own x and y. They're written apart from the code
// that lays it out, and call none of it.

import ./drawing { Dimension, End, Mark }
import ./geometry { Point, Rect, Segment, Side }
import ./request { Measurement, Problem }
import ./style { Style }

// A request is refused just when it doesn't meet this.
pub spec fn is_drawable(outline: [Point], measurements: [Measurement]) -> Bool {
  (every point in outline { is_in_range(point) })
    and (every measurement in measurements { is_measurable(measurement) })
}

pub spec fn is_in_range(point: Point) -> Bool {
  point.x.abs() <= 1_000_000_000 and point.y.abs() <= 1_000_000_000
}

pub spec fn is_measurable(measurement: Measurement) -> Bool {
  has_width = measurement.from.x != measurement.to.x
  has_height = measurement.from.y != measurement.to.y
  is_in_range(measurement.from) and is_in_range(measurement.to) and match measurement.placement {
    :anywhere => has_width != has_height
    :along_slope => has_width or has_height
    :along(:horizontal) | :on(:top) | :on(:bottom) => has_width
    :along(:vertical) | :on(:left) | :on(:right) => has_height
  }
}

// The entry that the problem names really has that fault.
pub spec fn is_true_of(problem: Problem, outline: [Point], measurements: [Measurement]) -> Bool {
  match problem {
    :outline_out_of_range(at) => outline.get(at) is some(point) and not is_in_range(point)
    :measurement_out_of_range(at) =>
      measurements.get(at) is some(bad) and not (is_in_range(bad.from) and is_in_range(bad.to))
    :slanted(at) => measurements.get(at) is some(bad) and lacks_placement(bad)
    :zero_length(at) => measurements.get(at) is some(bad)
      and is_in_range(bad.from)
      and is_in_range(bad.to)
      and not lacks_placement(bad)
      and not is_measurable(bad)
  }
}

spec fn is_slanted(measurement: Measurement) -> Bool {
  measurement.from.x != measurement.to.x and measurement.from.y != measurement.to.y
}

spec fn lacks_placement(measurement: Measurement) -> Bool {
  is_slanted(measurement) and measurement.placement is :anywhere
}

pub spec fn needs_slope(measurement: Measurement) -> Bool {
  is_slanted(measurement) and measurement.placement is :along_slope
}

// The side is one that the measurement's placement allows.
pub spec fn is_allowed(side: Side, measurement: Measurement) -> Bool {
  match measurement.placement {
    :on(asked) => side == asked
    :along(axis) => (side is :top | :bottom) == (axis is :horizontal)
    :anywhere | :along_slope => (side is :top | :bottom) == (measurement.from.y == measurement.to.y)
  }
}

// Each end of the dimension is exactly in line with its point.
pub spec fn lines_up(dimension: Dimension, measurement: Measurement) -> Bool {
  end_lines_up(dimension.from, measurement.from, dimension.side)
    and end_lines_up(dimension.to, measurement.to, dimension.side)
}

pub spec fn end_lines_up(end: End, point: Point, side: Side) -> Bool {
  is_in_line(end.at, point, side) and every piece in end.extension {
    is_in_line(piece.from, point, side) and is_in_line(piece.to, point, side)
  }
}

pub spec fn is_in_line(a: Point, b: Point, side: Side) -> Bool {
  if side is :top | :bottom { a.x == b.x } else { a.y == b.y }
}

// Both extension lines are whole, apart from their gaps.
pub spec fn has_extensions(
  dimension: Dimension,
  measurement: Measurement,
  texts: [Rect],
  style: Style,
) -> Bool {
  side = dimension.side
  line = outward(dimension.line.from, side)
  is_whole(dimension.from.extension, measurement.from, line, side, texts, style)
    and is_whole(dimension.to.extension, measurement.to, line, side, texts, style)
}

// The pieces run from `point_gap` past the point to `overshoot` past the dimension line, whose
// outward coordinate is `line`. A step of the way is only missing if it's within `text_gap` of a
// number.
pub spec fn is_whole(
  pieces: [Segment],
  point: Point,
  line: Int,
  side: Side,
  texts: [Rect],
  style: Style,
) -> Bool {
  first = outward(point, side) + style.point_gap
  last = line + style.overshoot
  (every piece in pieces {
    first <= outward(piece.from, side) < outward(piece.to, side) <= last
  })
    and (every step in first..last {
      has_step(pieces, step, side)
        or any text in texts { is_beside(text, point, step, side, style.text_gap) }
    })
}

// One of the pieces covers the stretch from `step` to one unit farther out.
pub spec fn has_step(pieces: [Segment], step: Int, side: Side) -> Bool {
  any piece in pieces { outward(piece.from, side) <= step < outward(piece.to, side) }
}

// That stretch of the line from `point` is within the margin around the box.
pub spec fn is_beside(box: Rect, point: Point, step: Int, side: Side, margin: Int) -> Bool {
  left = box.left - margin
  top = box.top - margin
  right = box.right + margin
  bottom = box.bottom + margin
  match side {
    :top => left < point.x < right and top < -step <= bottom
    :bottom => left < point.x < right and top <= step < bottom
    :left => top < point.y < bottom and left < -step <= right
    :right => top < point.y < bottom and left <= step < right
  }
}

// The end is on the dimension line, and its extension line gets there, however many gaps it has.
pub spec fn reaches_line(end: End, dimension: Dimension) -> Bool {
  side = dimension.side
  line = dimension.line
  outward(line.from, side) == outward(end.at, side) == outward(line.to, side)
    and along(line.from, side) <= along(end.at, side) <= along(line.to, side)
    and has_step(end.extension, outward(end.at, side) - 1, side)
}

// The box has the text's size, turned if the dimension says so.
pub spec fn has_text_size(dimension: Dimension, measurement: Measurement) -> Bool {
  width = dimension.text.right - dimension.text.left
  height = dimension.text.bottom - dimension.text.top
  if dimension.is_text_turned {
    width == measurement.text.height and height == measurement.text.width
  } else {
    width == measurement.text.width and height == measurement.text.height
  }
}

// The number stands on its own dimension line, as near as the style allows, or else a leader joins
// it to its span.
pub spec fn is_number_attached(dimension: Dimension, style: Style) -> Bool {
  if dimension.leader.size > 0 { return leads_to_number(dimension) }

  side = dimension.side
  line = dimension.line
  (low, high) = along_extent(dimension.text, side)
  near_border(dimension.text, side) - outward(line.from, side)
      == max(style.text_gap, style.arrow_half_width)
    and along(line.from, side) <= low
    and high <= along(line.to, side)
}

// The leader runs unbroken from the middle of the span to the middle of the number's near border.
pub spec fn leads_to_number(dimension: Dimension) -> Bool {
  side = dimension.side
  leader = dimension.leader
  first = leader.first() else return false
  tip = leader[leader.size - 1].to
  (low, high) = along_extent(dimension.text, side)
  middle = (along(dimension.from.at, side) + along(dimension.to.at, side)).floor_div(2)
  along(first.from, side) == middle
    and outward(first.from, side) == outward(dimension.line.from, side)
    and (every at in 1..leader.size { leader[at].from == leader[at - 1].to })
    and along(tip, side) == (low + high).floor_div(2)
    and outward(tip, side) == near_border(dimension.text, side)
}

spec fn along_extent(box: Rect, side: Side) -> (Int, Int) {
  if side is :top | :bottom { (box.left, box.right) } else { (box.top, box.bottom) }
}

spec fn near_border(box: Rect, side: Side) -> Int {
  match side {
    :top => -box.bottom
    :bottom => box.top
    :left => -box.right
    :right => box.left
  }
}

pub spec fn along(point: Point, side: Side) -> Int {
  if side is :top | :bottom { point.x } else { point.y }
}

pub spec fn outward(point: Point, side: Side) -> Int {
  match side {
    :top => -point.y
    :bottom => point.y
    :left => -point.x
    :right => point.x
  }
}

// No piece of either extension line enters the box, or touches it.
pub spec fn extensions_avoid(dimension: Dimension, box: Rect) -> Bool {
  (every piece in dimension.from.extension { avoids(piece, box) })
    and (every piece in dimension.to.extension { avoids(piece, box) })
}

pub spec fn avoids(line: Segment, box: Rect) -> Bool {
  max(line.from.x, line.to.x) < box.left
    or min(line.from.x, line.to.x) > box.right
    or max(line.from.y, line.to.y) < box.top
    or min(line.from.y, line.to.y) > box.bottom
}

// The dimension line doesn't touch the box. The leader and the marks may touch it, but don't enter.
pub spec fn stays_out_of(dimension: Dimension, box: Rect) -> Bool {
  avoids(dimension.line, box)
    and (every piece in dimension.leader { are_to_one_side([piece.from, piece.to], box, 0) })
    and is_mark_outside(dimension.from.mark, box)
    and is_mark_outside(dimension.to.mark, box)
}

pub spec fn is_mark_outside(mark: Mark, box: Rect) -> Bool {
  match mark {
    :arrow(head) => are_to_one_side([head.tip, head.corners[0], head.corners[1]], box, 0)
    :dot(dot) => are_to_one_side([dot.center], box, dot.radius)
  }
}

// The points are all at least `margin` past the same border, and so is any shape between them.
pub spec fn are_to_one_side(points: [Point], box: Rect, margin: Int) -> Bool {
  (every point in points { point.x + margin <= box.left })
    or (every point in points { point.x - margin >= box.right })
    or (every point in points { point.y + margin <= box.top })
    or (every point in points { point.y - margin >= box.bottom })
}

pub spec fn holds(box: Rect, point: Point) -> Bool {
  box.left <= point.x <= box.right and box.top <= point.y <= box.bottom
}

pub spec fn holds_box(outer: Rect, box: Rect) -> Bool {
  outer.left <= box.left
    and outer.top <= box.top
    and box.right <= outer.right
    and box.bottom <= outer.bottom
}

// All that's drawn for the dimension is in the box.
pub spec fn holds_all(box: Rect, dimension: Dimension) -> Bool {
  holds_box(box, dimension.text)
    and holds_line(box, dimension.line)
    and (every piece in dimension.from.extension { holds_line(box, piece) })
    and (every piece in dimension.to.extension { holds_line(box, piece) })
    and (every piece in dimension.leader { holds_line(box, piece) })
    and holds_mark(box, dimension.from.mark)
    and holds_mark(box, dimension.to.mark)
}

pub spec fn holds_line(box: Rect, line: Segment) -> Bool {
  holds(box, line.from) and holds(box, line.to)
}

spec fn holds_mark(box: Rect, mark: Mark) -> Bool {
  match mark {
    :arrow(head) =>
      holds(box, head.tip) and holds(box, head.corners[0]) and holds(box, head.corners[1])
    :dot(dot) => box.left + dot.radius <= dot.center.x <= box.right - dot.radius
      and box.top + dot.radius <= dot.center.y <= box.bottom - dot.radius
  }
}

// Of two straight dimensions on one side, the first is nearer just when its tier is lower.
pub spec fn is_in_tier_order(one: Dimension, other: Dimension) -> Bool {
  not share_side(one, other) or is_nearer(one, other) == (one.tier < other.tier)
}

// The rules below are ordinary functions, so that rules.tests can try them on wrong layouts.

// On any one side, a span that's contained in another is nearer to the object.
pub fn is_nested(dimensions: [Dimension]) -> Bool {
  dimensions.all(inner => dimensions.all(outer => {
    not share_side(inner, outer) or not is_contained(inner, outer) or is_nearer(inner, outer)
  }))
}

pub fn share_side(a: Dimension, b: Dimension) -> Bool {
  a.edge is none and b.edge is none and a.side == b.side
}

pub fn is_contained(inner: Dimension, outer: Dimension) -> Bool {
  (low, high) = extent(inner)
  (outer_low, outer_high) = extent(outer)
  outer_low <= low and high <= outer_high and (outer_low < low or high < outer_high)
}

fn extent(dimension: Dimension) -> (Int, Int) {
  from = dimension.from.at
  to = dimension.to.at
  match dimension.side {
    :top | :bottom => (min(from.x, to.x), max(from.x, to.x))
    :left | :right => (min(from.y, to.y), max(from.y, to.y))
  }
}

pub fn is_nearer(inner: Dimension, outer: Dimension) -> Bool {
  match inner.side {
    :top => inner.line.from.y > outer.line.from.y
    :bottom => inner.line.from.y < outer.line.from.y
    :left => inner.line.from.x > outer.line.from.x
    :right => inner.line.from.x < outer.line.from.x
  }
}

// No number overlaps or touches another.
pub fn are_apart(texts: [Rect]) -> Bool {
  for at, text in texts {
    if not texts[..at].all(other => is_apart(text, other)) { return false }
  }

  true
}

pub fn is_apart(a: Rect, b: Rect) -> Bool {
  a.right < b.left or b.right < a.left or a.bottom < b.top or b.bottom < a.top
}

// All of the outline's corners are to one side of the number, and so its walls and its inside are
// too.
pub fn is_outside(text: Rect, outline: [Point]) -> Bool {
  outline.all(corner => corner.x < text.left)
    or outline.all(corner => corner.x > text.right)
    or outline.all(corner => corner.y < text.top)
    or outline.all(corner => corner.y > text.bottom)
}

// slope_rules.stet says how sloped dimensions nest, and keep outside the outline.
pub fn is_legible(dimensions: [Dimension], outline: [Point]) -> Bool {
  is_nested(dimensions)
    and are_apart(dimensions.map(dimension => dimension.text))
    and dimensions.all(
      dimension => dimension.edge is not none or is_outside(dimension.text, outline)
    )
}
