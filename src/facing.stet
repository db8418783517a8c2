// Picks the way that an edge faces. Coordinates aren't rounded here, so a tie is always seen as
// one.

import ./geometry { Point, Segment, Side }
import ./nearness { tolerance }
import ./outlines { Ray }
import ./style { Style }

// An edge, and the way that its dimensions stand from it. An edge is never level or plumb, so it
// faces either partly up, and its `side` is the top, or partly down.
pub data Facing { edge: Segment, side: Side }

// `ends` are the points that the edge's extension lines start from. The better way has fewer lines
// that start inside the object, or else costs less. In a tie it faces downward.
pub fn Facing.choose(edge: Segment, ends: [Point], walls: [Segment], style: Style) -> Facing {
  claim result.edge == edge

  upward = Facing { edge, side: :top }
  downward = Facing { edge, side: :bottom }

  // A point that was rounded to just inside the object mustn't count as being behind the outline.
  gap = F64(max(style.point_gap, tolerance)) * edge.length()
  inside_above = ends.count(end => upward.ray_from(end).starts_inside(walls, gap))
  inside_below = ends.count(end => downward.ray_from(end).starts_inside(walls, gap))
  is_upward = if inside_above != inside_below {
    inside_above < inside_below
  } else {
    upward.cost(ends, walls, gap) < downward.cost(ends, walls, gap)
  }

  if is_upward { upward } else { downward }
}

// How far the point is from the edge's left end, multiplied by the edge's length to keep it whole.
// That fits in an Int for any point that's in range.
pub fn Facing.along(self, point: Point) -> Int {
  step = @edge.step()
  step.x * (point.x - @edge.from.x) + step.y * (point.y - @edge.from.y)
}

fn Facing.ray_from(self, point: Point) -> Ray {
  along = @edge.step()
  down = if @side == :top { -1 } else { 1 }
  Ray { point, along, outward: Point { x: -along.y * down, y: along.x * down } }
}

// How many extension lines meet the outline, and how far the outline reaches beyond the edge.
fn Facing.cost(self, ends: [Point], walls: [Segment], gap: F64) -> (Int, Int) {
  start = gap.round().to_int() else panic("a gap times a length fits in an Int")
  obstructed = ends.count(end => {
    ray = @ray_from(end)
    walls.any(wall => ray.meets(wall, start))
  })

  from_edge = @ray_from(@edge.from)
  (obstructed, walls.map(wall => from_edge.beyond(wall.from)).max() else 0)
}
