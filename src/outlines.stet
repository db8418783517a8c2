// Cuts an outline into walls, and says where an extension line runs into them.

import ./geometry { Point, Segment }
import ./slope_rules

// Returns the walls in order. A corner that's listed twice makes no wall of its own, unless the
// whole outline is that one point.
pub fn walls_of(outline: [Point]) -> List<Segment> {
  claim every wall in result {
    any at in 0..outline.size { wall == slope_rules.wall_of(outline, at) }
  }

  claim every at in 0..outline.size {
    wall = slope_rules.wall_of(outline, at)
    wall.from == wall.to or result.has(wall)
  }

  var walls = List<Segment>()
  walls.reserve(outline.size)
  for at, from in outline {
    to = outline[if at + 1 == outline.size { 0 } else { at + 1 }]
    if from != to { walls.push(Segment { from, to }) }
  }

  if walls.is_empty() and outline.first() is some(only) {
    return [Segment { from: only, to: only }]
  }

  walls
}

// An extension line that runs `outward` from its point without end. `along` is square to that, and
// just as long. Distances are multiplied by that length to keep them whole, and then they fit in an
// Int for any points that are in range.
pub data Ray { point: Point, along: Point, outward: Point }

// Whether it crosses, touches or runs along the wall, anywhere past `start`.
pub fn Ray.meets(self, wall: Segment, start: Int = 0) -> Bool {
  from = @aside(wall.from)
  to = @aside(wall.to)
  if min(from, to) > 0 or max(from, to) < 0 { return false }
  if from == to { return max(@beyond(wall.from), @beyond(wall.to)) > start }

  (total, weight) = @crossing(wall)
  total > weight * start
}

// Whether the walls wind around the place that's `start` from the point.
pub fn Ray.starts_inside(self, walls: [Segment], start: F64) -> Bool {
  var winding = 0
  for wall in walls {
    // A corner that's on the ray counts as past it, so that no crossing counts twice.
    ends_before = @aside(wall.to) < 0
    if ends_before == (@aside(wall.from) < 0) { continue }

    (total, weight) = @crossing(wall)
    if F64(total) / F64(weight) > start {
      winding += if ends_before { 1 } else { -1 }
    }
  }

  winding != 0
}

// Where a wall crosses the ray's line is an average of how far out its ends are, each weighted by
// the other's distance from that line. Returns the weighted total and the weight, undivided.
fn Ray.crossing(self, wall: Segment) -> (i128, i128) {
  from_weight = i128(@aside(wall.to)).abs()
  to_weight = i128(@aside(wall.from)).abs()
  (from_weight * @beyond(wall.from) + to_weight * @beyond(wall.to), from_weight + to_weight)
}

fn Ray.aside(self, corner: Point) -> Int {
  @along.x * (corner.x - @point.x) + @along.y * (corner.y - @point.y)
}

pub fn Ray.beyond(self, corner: Point) -> Int {
  @outward.x * (corner.x - @point.x) + @outward.y * (corner.y - @point.y)
}
