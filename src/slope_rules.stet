// The rules that sloped dimensions keep, in the drawing's own x and y, and with no rounding. Like
// those in rules.stet, they call none of the code that lays them out.

import ./drawing { Dimension, End, Mark }
import ./geometry { Point, Rect, Segment }
import ./request { Measurement }
import ./rules

// Both ends are their points, moved by the same amount, and both extension lines follow that move.
pub spec fn lines_up(dimension: Dimension, measurement: Measurement) -> Bool {
  dimension.from.at.x - measurement.from.x == dimension.to.at.x - measurement.to.x
    and dimension.from.at.y - measurement.from.y == dimension.to.at.y - measurement.to.y
    and end_lines_up(dimension.from, measurement.from)
    and end_lines_up(dimension.to, measurement.to)
}

pub spec fn end_lines_up(end: End, point: Point) -> Bool {
  every piece in end.extension {
    is_within_a_unit(piece.from, point, end.at) and is_within_a_unit(piece.to, point, end.at)
  }
}

// The point is at most one unit from the straight line through the other two.
pub spec fn is_within_a_unit(point: Point, from: Point, to: Point) -> Bool {
  aside(point, from, to) * aside(point, from, to) <= ahead(to, from, to)
}

// How far the point is to the right of the way from `from` to `to`, times that way's length.
pub spec fn aside(point: Point, from: Point, to: Point) -> Int {
  (to.x - from.x) * (point.y - from.y) - (to.y - from.y) * (point.x - from.x)
}

// How far the point is along that way, times its length.
pub spec fn ahead(point: Point, from: Point, to: Point) -> Int {
  (to.x - from.x) * (point.x - from.x) + (to.y - from.y) * (point.y - from.y)
}

// The measurement gets a sloped dimension, in a drawing that has these edges.
pub spec fn is_sloped(measurement: Measurement, edges: [Segment]) -> Bool {
  opaque

  rules.needs_slope(measurement) or any edge in edges { is_along(measurement, edge) }
}

// The measurement asks for the slope, and both its points are within two units of the line.
pub spec fn is_along(measurement: Measurement, line: Segment) -> Bool {
  measurement.placement is :along_slope
    and is_near_line(measurement.from, line)
    and is_near_line(measurement.to, line)
}

pub spec fn is_near_line(point: Point, line: Segment) -> Bool {
  aside(point, line.from, line.to) * aside(point, line.from, line.to)
    <= 4 * ahead(line.to, line.from, line.to)
}

// The measurements that ask for the slope all lie along the outline's wall at `rake`, and along no
// other that slopes.
pub spec fn are_on_one_rake(measurements: [Measurement], outline: [Point], rake: Int) -> Bool {
  every each in measurements {
    if each.placement is :along_slope { is_only_on(each, outline, rake) }
  }
}

pub spec fn is_only_on(measurement: Measurement, outline: [Point], rake: Int) -> Bool {
  is_on_rake(measurement, wall_of(outline, rake)) and every at in 0..outline.size {
    at == rake or not is_on_rake(measurement, wall_of(outline, at))
  }
}

pub spec fn is_on_rake(measurement: Measurement, wall: Segment) -> Bool {
  wall.from.x != wall.to.x
    and wall.from.y != wall.to.y
    and is_near_wall(measurement.from, wall)
    and is_near_wall(measurement.to, wall)
}

// The point is within two units of the wall's line between its corners, or of one of those.
pub spec fn is_near_wall(point: Point, wall: Segment) -> Bool {
  is_near_line(point, wall)
    and (0 <= ahead(point, wall.from, wall.to) <= ahead(wall.to, wall.from, wall.to)
      or ahead(point, wall.from, point) <= 4
      or ahead(point, wall.to, point) <= 4)
}

// Those that ask for the slope all have the same edge, or are all straight.
pub spec fn share_an_edge(dimensions: [Dimension], measurements: [Measurement]) -> Bool {
  dimensions.size == measurements.size and every i, one in measurements, j, other in measurements {
    if one.placement is :along_slope and other.placement is :along_slope {
      dimensions[i].edge == dimensions[j].edge
    }
  }
}

// A sloped dimension lies along its own edge, and a straight one doesn't lie along the other's.
pub spec fn is_of_right_kind(one: Dimension, measured: Measurement, other: Dimension) -> Bool {
  if one.edge is some(own) { return is_along(measured, own) }
  not (other.edge is some(edge) and is_along(measured, edge))
}

// The rules that are checked on every call. The dimensions are all sloped.
pub spec fn are_legible(
  dimensions: [Dimension],
  measurements: [Measurement],
  outline: [Point],
) -> Bool {
  dimensions.size == measurements.size
    and (every at, each in dimensions {
      reaches_ends(each, measurements[at]) and is_outside(each.text, outline)
    })
    and (every i, one in dimensions, j, other in dimensions {
      (i == j or rules.is_apart(one.text, other.text))
        and stays_out_of(one, other.text)
        and is_nested(one, measurements[i], other, measurements[j])
    })
}

// Each extension line gets to its end, however many gaps it has.
pub spec fn reaches_ends(dimension: Dimension, measurement: Measurement) -> Bool {
  reaches(dimension.from, measurement.from) and reaches(dimension.to, measurement.to)
}

pub spec fn reaches(end: End, point: Point) -> Bool {
  any piece in end.extension {
    ahead(piece.from, point, end.at)
      < ahead(end.at, point, end.at)
      <= ahead(piece.to, point, end.at)
  }
}

// If the two are on one edge, and the first's span is contained in the second's, then it's nearer.
pub spec fn is_nested(
  inner: Dimension,
  measured: Measurement,
  outer: Dimension,
  around: Measurement,
) -> Bool {
  edge = inner.edge else return true
  if outer.edge != edge or not is_contained(measured, around, edge) { return true }
  inner.side == outer.side
    and every near in [inner.from.at, inner.to.at], far in [outer.from.at, outer.to.at] {
      if inner.side == :top {
        aside(near, edge.from, edge.to) > aside(far, edge.from, edge.to)
      } else {
        aside(near, edge.from, edge.to) < aside(far, edge.from, edge.to)
      }
    }
}

pub spec fn is_contained(inner: Measurement, outer: Measurement, edge: Segment) -> Bool {
  (low, high) = extent(inner, edge)
  (outer_low, outer_high) = extent(outer, edge)
  outer_low <= low and high <= outer_high and (outer_low < low or high < outer_high)
}

pub spec fn extent(measurement: Measurement, edge: Segment) -> (Int, Int) {
  from = ahead(measurement.from, edge.from, edge.to)
  to = ahead(measurement.to, edge.from, edge.to)
  (min(from, to), max(from, to))
}

// No wall of the outline touches the number, and the outline doesn't wind around it.
pub spec fn is_outside(text: Rect, outline: [Point]) -> Bool {
  walls = range_list(0, outline.size).map(at => wall_of(outline, at))
  (every wall in walls { avoids(wall, text) })
    and walls.sum(wall => turn(wall, Point { x: text.left, y: text.top })) == 0
}

pub spec fn wall_of(outline: [Point], at: Int) -> Segment {
  origin = Point { x: 0, y: 0 }
  Segment {
    from: outline.get(at) else origin,
    to: outline.get(if at + 1 == outline.size { 0 } else { at + 1 }) else origin,
  }
}

// This is 1 if the wall goes down past the point's right, and -1 if it goes up there.
pub spec fn turn(wall: Segment, point: Point) -> Int {
  if wall.from.y <= point.y < wall.to.y and aside(point, wall.from, wall.to) > 0 { return 1 }
  if wall.to.y <= point.y < wall.from.y and aside(point, wall.from, wall.to) < 0 { return -1 }
  0
}

// The dimension line and the extension lines don't touch the box. The leader and the marks may
// touch it, but don't enter.
pub spec fn stays_out_of(dimension: Dimension, box: Rect) -> Bool {
  avoids(dimension.line, box)
    and (every piece in dimension.from.extension { avoids(piece, box) })
    and (every piece in dimension.to.extension { avoids(piece, box) })
    and (every piece in dimension.leader {
      is_triangle_outside(piece.from, piece.to, piece.to, box)
    })
    and is_mark_outside(dimension.from.mark, box)
    and is_mark_outside(dimension.to.mark, box)
}

// The line is past one of the box's borders, or the box is all to one side of the line.
pub spec fn avoids(line: Segment, box: Rect) -> Bool {
  rules.avoids(line, box)
    or is_to_right(box, line.from, line.to, 1)
    or is_to_right(box, line.to, line.from, 1)
}

pub spec fn is_mark_outside(mark: Mark, box: Rect) -> Bool {
  match mark {
    :arrow(head) => is_triangle_outside(head.tip, head.corners[0], head.corners[1], box)
    :dot(dot) => {
      x = max(0, max(box.left - dot.center.x, dot.center.x - box.right))
      y = max(0, max(box.top - dot.center.y, dot.center.y - box.bottom))
      x * x + y * y >= dot.radius * dot.radius
    }
  }
}

pub spec fn is_triangle_outside(a: Point, b: Point, c: Point, box: Rect) -> Bool {
  rules.are_to_one_side([a, b, c], box, 0)
    or parts(a, b, c, box)
    or parts(b, c, a, box)
    or parts(c, a, b, box)
}

// The line through the first two points has the third on one side, and the box on the other.
pub spec fn parts(from: Point, to: Point, third: Point, box: Rect) -> Bool {
  from != to
    and ((aside(third, from, to) <= 0 and is_to_right(box, from, to, 0))
      or (aside(third, to, from) <= 0 and is_to_right(box, to, from, 0)))
}

pub spec fn is_to_right(box: Rect, from: Point, to: Point, least: Int) -> Bool {
  aside(Point { x: box.left, y: box.top }, from, to) >= least
    and aside(Point { x: box.right, y: box.top }, from, to) >= least
    and aside(Point { x: box.left, y: box.bottom }, from, to) >= least
    and aside(Point { x: box.right, y: box.bottom }, from, to) >= least
}
