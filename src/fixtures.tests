// The shapes, sizes and style that the tests here and in tests/ share.

import ./geometry { Point, Segment }
import ./request { Measurement, Placement, TextSize }
import ./style { Style }

pub const small_text = TextSize { width: 30, height: 12 }

// The worked examples use this with the `workshop` style.
pub const workshop_text = TextSize { width: 30, height: 20 }

pub fn point(x: Int, y: Int) -> Point { Point { x, y } }

pub fn segment(from: (Int, Int), to: (Int, Int)) -> Segment {
  Segment { from: point(from.0, from.1), to: point(to.0, to.1) }
}

pub fn measure(
  from: (Int, Int),
  to: (Int, Int),
  placement: Placement = :anywhere,
  text: TextSize = small_text,
) -> Measurement {
  Measurement { from: point(from.0, from.1), to: point(to.0, to.1), text, placement }
}

pub fn along_slope(
  from: (Int, Int),
  to: (Int, Int),
  text: TextSize = workshop_text,
) -> Measurement {
  measure(from, to, :along_slope, text)
}

pub fn polygon(corners: [(Int, Int)]) -> List<Point> { corners.map(((x, y)) => point(x, y)) }

// 400 wide and 300 high.
pub fn plate() -> List<Point> { polygon([(0, 0), (400, 0), (400, 300), (0, 300)]) }

// Its rake runs from (200, 0) to (600, 300).
pub fn window() -> List<Point> {
  polygon([(0, 0), (200, 0), (600, 300), (600, 700), (0, 700)])
}

// Its diagonal runs across the inside corner, from (900, 620) to (620, 900).
pub fn worktop() -> List<Point> {
  polygon([(0, 0), (3200, 0), (3200, 620), (900, 620), (620, 900), (620, 2400), (0, 2400)])
}

// The slot is 24 wide, and its left wall runs from (200, 0) to (440, 320).
pub fn slotted_plate() -> List<Point> {
  polygon([(0, 0), (200, 0), (440, 320), (470, 320), (230, 0), (600, 0), (600, 700), (0, 700)])
}

// The usual distance to a first tier is 30.
pub const workshop = Style {
  arrow_length: 15,
  arrow_half_width: 5,
  text_gap: 5,
  object_gap: 20,
  tier_gap: 10,
  point_gap: 5,
  overshoot: 10,
}
