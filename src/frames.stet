// Coordinates that are turned to follow a slope. As on a side, `along` runs with the dimension
// lines, and `outward` grows away from the object. They're floats, in the drawing's own unit.

import ./facing { Facing }
import ./geometry { Point, Rect, Segment }
import ./request { TextSize }

// Rounding a point moves it by up to the square root of a half. The rest allows for the floats.
pub const rounding = 0.75

pub data Spot { along: F64, outward: F64 }

// It's one unit long.
pub data Direction { x: F64, y: F64 }

pub data Frame { origin: Point, along: Direction, outward: Direction }

pub fn Frame.of(facing: Facing) -> Frame {
  along = direction_of(facing.edge)
  down = if facing.side == :top { -1.0 } else { 1.0 }
  outward = Direction { x: -along.y * down, y: along.x * down }
  Frame { origin: facing.edge.from, along, outward }
}

// The line runs outward from this frame's origin.
pub fn Frame.out_along(line: Segment) -> Frame {
  outward = direction_of(line)
  Frame { origin: line.from, along: Direction { x: outward.y, y: -outward.x }, outward }
}

fn direction_of(line: Segment) -> Direction {
  step = line.step()
  Direction { x: F64(step.x) / line.length(), y: F64(step.y) / line.length() }
}

// How far an upright number reaches in this direction, from one corner to the opposite one.
pub fn Direction.covered_by(self, text: TextSize) -> F64 {
  F64(text.width) * @x.abs() + F64(text.height) * @y.abs()
}

pub fn Frame.spot(self, point: Point) -> Spot {
  x = F64(point.x - @origin.x)
  y = F64(point.y - @origin.y)
  Spot { along: x * @along.x + y * @along.y, outward: x * @outward.x + y * @outward.y }
}

// The spot that's halfway between two points.
pub fn Frame.between(self, a: Point, b: Point) -> Spot {
  one = @spot(a)
  other = @spot(b)
  Spot { along: (one.along + other.along) / 2.0, outward: (one.outward + other.outward) / 2.0 }
}

// The whole move that's nearest to this one.
pub fn Frame.step(self, along: F64, outward: F64) -> Point {
  Point {
    x: whole(along * @along.x + outward * @outward.x),
    y: whole(along * @along.y + outward * @outward.y),
  }
}

pub fn Frame.point(self, along: F64, outward: F64) -> Point { @origin.plus(@step(along, outward)) }

// The upright box of this size whose center is nearest to the spot.
pub fn Frame.box(self, along: F64, outward: F64, size: TextSize) -> Rect {
  left = @origin.x + whole(along * @along.x + outward * @outward.x - F64(size.width) / 2.0)
  top = @origin.y + whole(along * @along.y + outward * @outward.y - F64(size.height) / 2.0)
  Rect { left, top, right: left + size.width, bottom: top + size.height }
}

// The nearest whole number.
pub fn whole(number: F64) -> Int {
  number.round().to_int() else panic("a layout fits in an Int")
}
