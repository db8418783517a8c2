// Slides shapes outward from an edge, to find where they're clear of the object and of other
// shapes.

import ./frames { Frame, Spot }
import ./geometry { Point, Rect, Segment }

// A convex polygon, a line or a point, with all that's within `radius` of it.
pub data Shape { corners: List<Point>, radius: Int = 0 }

pub data Stretch { low: F64, high: F64 }

// A shape in a frame's coordinates. The stretches are all that it covers.
pub data Hull { corners: List<Spot>, radius: F64, along: Stretch, outward: Stretch }

// What an edge's tiers have to keep clear of. The obstacles include the outline's own walls.
pub type Scene { walls: List<(Spot, Spot)>, obstacles: List<Hull> }

// Far less than a unit, and far more than a float's error within the outline.
const hair = 0.001

const nowhere = Stretch { low: F64.infinity(), high: -F64.infinity() }

fn Stretch.include(edit self, middle: F64, radius: F64 = 0.0) {
  @low = min(@low, middle - radius)
  @high = max(@high, middle + radius)
}

pub fn Shape.of(box: Rect) -> Shape { Shape { corners: copy box.corners()[..] } }

pub fn Shape.moved(self, shift: Point) -> Shape {
  Shape { corners: @corners.map(corner => corner.plus(shift)), radius: @radius }
}

pub fn Shape.seen_from(self, frame: Frame) -> Hull {
  corners = @corners.map(corner => frame.spot(corner))
  radius = F64(@radius)
  var along = nowhere, outward = nowhere
  for corner in corners {
    along.include(corner.along, radius)
    outward.include(corner.outward, radius)
  }

  Hull { corners, radius, along, outward }
}

pub fn Scene.new(frame: Frame, walls: [Segment], taken: [Shape]) -> Scene {
  var obstacles = taken.map(shape => shape.seen_from(frame))
  for wall in walls {
    obstacles.push(Shape { corners: [wall.from, wall.to] }.seen_from(frame))
  }

  Scene { walls: walls.map(wall => (frame.spot(wall.from), frame.spot(wall.to))), obstacles }
}

// The least slide, from `floor` on, that puts the hulls outside the object and `gap` from all else.
pub fn Scene.first_clear(self, hulls: [Hull], floor: F64, gap: F64) -> F64 {
  var blocked = List<Stretch>()
  for hull in hulls {
    for obstacle in @obstacles {
      is_behind = obstacle.outward.high + gap <= hull.outward.low + floor
      if not is_behind and hull.slides_near(obstacle, gap) is some(slides) { blocked.push(slides) }
    }

    // A hull that's clear of the outline is on the same side of it as any one of its corners.
    blocked.extend(@slides_inside(hull.corners[0]))
  }

  blocked.sort_by(slides => slides.low)
  var slide = floor
  for slides in blocked {
    if slides.low < slide { slide = max(slide, slides.high) }
  }

  slide
}

// How far a spot has to slide to come out of the object. It counts as inside if it gets there
// within `tolerance`, or if it slides along the outline.
pub fn Scene.way_out(self, spot: Spot, tolerance: F64) -> F64 {
  var distance = 0.0
  for aside in [-hair, hair] {
    for slides in @slides_inside(Spot { ..spot, along: spot.along + aside }) {
      if slides.low <= tolerance { distance = max(distance, slides.high) }
    }
  }

  distance
}

// The slides that put the spot in the object, which is wherever the outline winds around it.
// The way to a hole is crossed twice in one place, in either order, and doesn't end a stretch.
fn Scene.slides_inside(self, spot: Spot) -> List<Stretch> {
  var crossings = List<(F64, Int)>()
  for (from, to) in @walls {
    if crossing(spot, from, to) is some(slide) {
      crossings.push((slide, if from.along < spot.along { 1 } else { -1 }))
    }
  }

  crossings.sort_by(each => each.0)
  var inside = List<Stretch>(), winding = 0, start = 0.0
  for (slide, turn) in crossings {
    if winding == 0 {
      start = slide
      if inside.last() is some(last) and slide - last.high < hair {
        start = last.low
        _ = inside.pop()
      }
    }

    winding += turn
    if winding == 0 { inside.push(Stretch { low: start, high: slide }) }
  }

  inside
}

// The slides that bring this hull within `gap` of the other. Both are convex, so there's one
// stretch of them, and at each end of it a corner of one is just that far from a side of the other.
pub fn Hull.slides_near(self, other: Hull, gap: F64) -> Stretch? {
  if @along.high + gap <= other.along.low or other.along.high + gap <= @along.low { return none }

  distance = @radius + other.radius + gap
  ahead = slides_to_sides(@corners, other.corners, distance)
  back = slides_to_sides(other.corners, @corners, distance)
  slides = Stretch { low: min(ahead.low, -back.high), high: max(ahead.high, -back.low) }
  if slides.low < slides.high { slides } else { none }
}

// Covers the slides that bring any of the spots within `distance` of a side of the polygon.
fn slides_to_sides(spots: [Spot], corners: [Spot], distance: F64) -> Stretch {
  var slides = nowhere
  for at, from in corners {
    to = corners[(at + 1) % corners.size]
    for spot in spots {
      aside = (from.along - spot.along).abs()
      if aside < distance {
        slides.include(
          from.outward - spot.outward,
          ((distance - aside) * (distance + aside)).sqrt(),
        )
      }
    }

    // Between its corners, a side is reached on the lines that are `distance` to each side of it.
    if from.along == to.along { continue }
    run = to.along - from.along
    rise = to.outward - from.outward
    scale = distance / (run * run + rise * rise).sqrt()
    for by in [-scale, scale] {
      for spot in spots {
        moved = Spot { along: spot.along + rise * by, outward: spot.outward - run * by }
        if crossing(moved, from, to) is some(slide) { slides.include(slide) }
      }
    }
  }

  slides
}

// The slide that puts the spot on the line between the other two. Only the end that's farther along
// counts as part of it, so that a closed outline is crossed as often one way as the other.
fn crossing(spot: Spot, from: Spot, to: Spot) -> F64? {
  if (from.along < spot.along) == (to.along < spot.along) { return none }
  share = (spot.along - from.along) / (to.along - from.along)
  from.outward + share * (to.outward - from.outward) - spot.outward
}
