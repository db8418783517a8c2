// Picks the way that an edge faces. Coordinates aren't rounded here, so a tie is always seen as
// one.

import ./geometry { Point, Segment, Side }
import ./nearness { tolerance }
import ./style { Style }

// An edge, and the way that its dimensions stand from it. An edge is never level or plumb, so it
// faces either partly up, and its `side` is the top, or partly down.
pub data Facing { edge: Segment, side: Side }

// `ends` are the points that the edge's extension lines start from. In a tie it faces downward.
pub fn Facing.choose(edge: Segment, ends: [Point], outline: [Point], style: Style) -> Facing {
  claim result.edge == edge

  upward = Facing { edge, side: :top }
  downward = Facing { edge, side: :bottom }
  if upward.is_better_than(downward, ends, outline, style) { upward } else { downward }
}

// A point's coordinates from the edge's left end, each multiplied by the edge's length to keep it
// whole. They fit in an Int for any point that's in range.

pub fn Facing.along(self, point: Point) -> Int {
  step = @edge.step()
  step.x * (point.x - @edge.from.x) + step.y * (point.y - @edge.from.y)
}

fn Facing.outward(self, point: Point) -> Int {
  step = @edge.step()
  downward = step.x * (point.y - @edge.from.y) - step.y * (point.x - @edge.from.x)
  if @side == :top { -downward } else { downward }
}

// `other` is the same edge, facing the other way. The better one has fewer extension lines that
// start inside the object, or else costs less.
fn Facing.is_better_than(
  self,
  other: Facing,
  ends: [Point],
  outline: [Point],
  style: Style,
) -> Bool {
  // A point that was rounded to just inside the object mustn't count as being behind the outline.
  gap = F64(max(style.point_gap, tolerance)) * @edge.length()
  inside = ends.count(end => @starts_inside(outline, end, gap))
  other_inside = ends.count(end => other.starts_inside(outline, end, gap))
  if inside != other_inside { return inside < other_inside }

  @cost(ends, outline, gap) < other.cost(ends, outline, gap)
}

// Whether the outline winds around the place that's `gap` outward from the point.
fn Facing.starts_inside(self, outline: [Point], point: Point, gap: F64) -> Bool {
  along = @along(point)
  var winding = 0, previous = outline.last() else return false
  for corner in outline {
    // A corner that's on the extension line counts as past it, so that no crossing counts twice.
    is_before = @along(corner) < along
    if is_before != (@along(previous) < along) and @crossing(point, previous, corner) > gap {
      winding += if is_before { 1 } else { -1 }
    }

    previous = corner
  }

  winding != 0
}

// How far outward from the point its extension line crosses the line between two corners, which
// are to each side of it.
fn Facing.crossing(self, point: Point, from: Point, to: Point) -> F64 {
  aside = [from, to].map(end => (i128(@along(end)) - @along(point)).abs())
  beyond = [from, to].map(end => i128(@outward(end)) - @outward(point))
  F64(beyond[0] * aside[1] + beyond[1] * aside[0]) / F64(aside[0] + aside[1])
}

// How many extension lines meet the outline, and how far the outline reaches beyond the edge.
fn Facing.cost(self, ends: [Point], outline: [Point], gap: F64) -> (Int, Int) {
  start = i128(gap.round().to_int() else panic("a gap times a length fits in an Int"))

  obstructed = ends.count(end => @meets(outline, @along(end), start + @outward(end)))
  (obstructed, outline.map(corner => @outward(corner)).max() else 0)
}

// Whether the line that runs outward at `along` crosses or touches the outline beyond `start`.
fn Facing.meets(self, outline: [Point], along: Int, start: i128) -> Bool {
  var previous = outline.last() else return false
  for corner in outline {
    ends = [corner, previous]
    previous = corner
    if ends.all(end => @along(end) < along) or ends.all(end => @along(end) > along) { continue }

    aside = ends.map(end => i128(@along(end)) - along)
    beyond = ends.map(end => @outward(end) - start)
    if aside[0] == 0 and beyond[0] > 0 { return true }

    // This is the weighted average that `sides.meets` explains.
    is_across = aside[0].sign() * aside[1].sign() < 0
    if is_across and beyond[0] * aside[1].abs() + beyond[1] * aside[0].abs() > 0 { return true }
  }

  false
}
