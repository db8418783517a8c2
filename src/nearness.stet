// Says whether a point that may have been rounded lies on a slope. The products here fit for any
// points that are in range.

import ./geometry { Point, Segment }
import ./slope_rules

// Whole coordinates can seldom lie exactly on a slope, so a point that's this near counts as on it.
pub const tolerance = 2

// The line goes on without end.
pub fn is_near_line(point: Point, line: Segment) -> Bool {
  claim result == slope_rules.is_near_line(point, line)

  step = line.step()
  aside = i128(step.x * (point.y - line.from.y) - step.y * (point.x - line.from.x))
  aside * aside <= i128(line.squared_length()) * tolerance * tolerance
}

// A wall ends at its corners.
pub fn is_near_wall(point: Point, wall: Segment) -> Bool {
  claim result == slope_rules.is_near_wall(point, wall)

  step = wall.step()
  ahead = step.x * (point.x - wall.from.x) + step.y * (point.y - wall.from.y)
  is_near_line(point, wall)
    and (0 <= ahead <= wall.squared_length()
      or is_near_corner(point, wall.from)
      or is_near_corner(point, wall.to))
}

fn is_near_corner(point: Point, corner: Point) -> Bool {
  Segment { from: corner, to: point }.squared_length() <= tolerance * tolerance
}
