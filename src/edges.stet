// Gathers sloped measurements into edges, and picks the way that each edge faces. Coordinates
// aren't rounded here, so a tie is always seen as one.

part proofs/edges

import ./geometry { Point, Segment, Side }
import ./nearness { is_near_line, is_near_side, tolerance }
import ./request { Measurement }
import ./rules
import ./slope_rules
import ./style { Style }

// `line` runs from left to right, and is never level or plumb. So the edge faces either partly up,
// and its `side` is the top, or partly down.
pub data Edge { line: Segment, side: Side }

// `members` are positions in the list of measurements, in order.
pub data Group { edge: Edge, members: List<Size> }

// Returns the edges' lines, in the order that they're started. Only a slanted pair starts one.
pub fn lines_for(outline: [Point], measurements: [Measurement]) -> List<Segment> {
  claim every rake in 0..outline.size {
    if slope_rules.are_on_one_rake(measurements, outline, rake) {
      is_one_for_all(result, measurements)
    }
  }

  var longest_first = measurements.filter(each => each.is_sloped())
  longest_first.sort_by(each => -line_of(each).squared_length())

  var lines = List<Segment>()
  for each in longest_first {
    // On one rake, the first measurement takes the rake's line, and all the others fit that.
    invariant every rake in 0..outline.size {
      if slope_rules.are_on_one_rake(measurements, outline, rake) {
        is_one_for_all(lines, measurements)
      }
    }

    prove measurements.has(each) and each.placement is :along_slope
    if lines.any(line => fits(each, line)) { continue }
    prove lines.size == 0 or not slope_rules.is_along(each, lines[0])
    line = line_started_by(each, outline)
    prove every rake in 0..outline.size, other in measurements {
      if slope_rules.are_on_one_rake(measurements, outline, rake)
          and other.placement is :along_slope {
        slope_rules.is_along(other, line)
      }
    } by {
      either_way(other, line, slope_rules.side_of(outline, rake))
    }

    lines.push(line)
  }

  lines
}

// Whether it gets a sloped dimension. On a slight slope, its points may have rounded to level or
// plumb.
pub fn takes(lines: [Segment], measurement: Measurement) -> Bool {
  claim result == is_taken(lines, measurement)

  measurement.is_sloped()
    or (measurement.placement is :along_slope and lines.any(line => fits(measurement, line)))
}

// Returns an edge for each of the lines. Each measurement joins the first that it fits.
pub fn gather(
  lines: [Segment],
  outline: [Point],
  measurements: [Measurement],
  style: Style,
) -> List<Group> {
  claim every group in result { group.is_sound(lines, measurements) }

  var groups = lines.map(line => Group { edge: Edge { line, side: :bottom }, members: [] })
  for at, measurement in measurements {
    invariant groups.size == lines.size and every index, group in groups {
      group.edge.line == lines[index] and group.is_sound(lines, measurements)
    }

    first = lines.find_where(line => fits(measurement, line)) else panic("it fits one of the lines")
    groups[first].members.push(at)
  }

  for edit group in groups {
    ends = group.members.flat_map(at => measurements[at].points())
    upward = Edge { ..group.edge, side: :top }
    if upward.is_better_than(group.edge, ends, outline, style) { group.edge = upward }
  }

  groups
}

fn fits(measurement: Measurement, line: Segment) -> Bool {
  is_near_line(measurement.from, line) and is_near_line(measurement.to, line)
}

// Rounding can tilt a short measurement's own line away from the others on its side of the outline,
// so it takes that side's line if it can.
fn line_started_by(measurement: Measurement, outline: [Point]) -> Segment {
  claim every rake in 0..outline.size {
    if slope_rules.is_only_on(measurement, outline, rake) {
      is_line_of(result, slope_rules.side_of(outline, rake))
    }
  }

  var sides = List<Segment>()
  for at, corner in outline {
    invariant every each in sides {
      any done in 0..at {
        each == slope_rules.side_of(outline, done) and slope_rules.is_on_rake(measurement, each)
      }
    }

    invariant every done in 0..at {
      if slope_rules.is_on_rake(measurement, slope_rules.side_of(outline, done)) { sides.size > 0 }
    }

    side = Segment { from: corner, to: outline[(at + 1) % outline.size] }
    if side.is_sloping()
        and is_near_side(measurement.from, side)
        and is_near_side(measurement.to, side) {
      sides.push(side)
    }
  }

  longest = sides.max_by(side => side.squared_length()) else return line_of(measurement)
  line_between(longest.from, longest.to)
}

fn line_of(measurement: Measurement) -> Segment { line_between(measurement.from, measurement.to) }

fn line_between(from: Point, to: Point) -> Segment {
  if from.x < to.x { Segment { from, to } } else { Segment { from: to, to: from } }
}

// A point's coordinates from the edge's left end, each multiplied by the edge's length to keep it
// whole. They fit in an Int for any point that's in range.

pub fn Edge.along(self, point: Point) -> Int {
  step = @line.step()
  step.x * (point.x - @line.from.x) + step.y * (point.y - @line.from.y)
}

fn Edge.outward(self, point: Point) -> Int {
  step = @line.step()
  downward = step.x * (point.y - @line.from.y) - step.y * (point.x - @line.from.x)
  if @side == :top { -downward } else { downward }
}

// `other` is the same line, facing the other way. The better one has fewer extension lines that
// start inside the object, or else costs less.
fn Edge.is_better_than(self, other: Edge, ends: [Point], outline: [Point], style: Style) -> Bool {
  // A point that was rounded to just inside the object mustn't count as being behind the outline.
  gap = F64(max(style.point_gap, tolerance)) * @line.length()
  inside = ends.count(end => @starts_inside(outline, end, gap))
  other_inside = ends.count(end => other.starts_inside(outline, end, gap))
  if inside != other_inside { return inside < other_inside }

  @cost(ends, outline, gap) < other.cost(ends, outline, gap)
}

// Whether the outline winds around the place that's `gap` outward from the point.
fn Edge.starts_inside(self, outline: [Point], point: Point, gap: F64) -> Bool {
  along = @along(point)
  var winding = 0, previous = outline.last() else return false
  for corner in outline {
    // A corner that's on the extension line counts as past it, so that no crossing counts twice.
    is_before = @along(corner) < along
    if is_before != (@along(previous) < along) and @crossing(point, previous, corner) > gap {
      winding += if is_before { 1 } else { -1 }
    }

    previous = corner
  }

  winding != 0
}

// How far outward from the point its extension line crosses the line between two corners, which
// are to each side of it.
fn Edge.crossing(self, point: Point, from: Point, to: Point) -> F64 {
  aside = [from, to].map(end => (i128(@along(end)) - @along(point)).abs())
  beyond = [from, to].map(end => i128(@outward(end)) - @outward(point))
  F64(beyond[0] * aside[1] + beyond[1] * aside[0]) / F64(aside[0] + aside[1])
}

// How many extension lines meet the outline, and how far the outline reaches beyond the edge.
fn Edge.cost(self, ends: [Point], outline: [Point], gap: F64) -> (Int, Int) {
  start = i128(gap.round().to_int() else panic("a gap times a length fits in an Int"))

  obstructed = ends.count(end => @meets(outline, @along(end), start + @outward(end)))
  (obstructed, outline.map(corner => @outward(corner)).max() else 0)
}

// Whether the line that runs outward at `along` crosses or touches the outline beyond `start`.
fn Edge.meets(self, outline: [Point], along: Int, start: i128) -> Bool {
  var previous = outline.last() else return false
  for corner in outline {
    ends = [corner, previous]
    previous = corner
    if ends.all(end => @along(end) < along) or ends.all(end => @along(end) > along) { continue }

    aside = ends.map(end => i128(@along(end)) - along)
    beyond = ends.map(end => @outward(end) - start)
    if aside[0] == 0 and beyond[0] > 0 { return true }

    // This is the weighted average that `sides.meets` explains.
    is_across = aside[0].sign() * aside[1].sign() < 0
    if is_across and beyond[0] * aside[1].abs() + beyond[1] * aside[0].abs() > 0 { return true }
  }

  false
}
