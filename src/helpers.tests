import ./geometry { Point }
import ./request { Measurement, Placement, TextSize }

pub fn point(x: Int, y: Int) -> Point { Point { x, y } }

// A measurement whose number is 30 wide and 12 high.
pub fn measure(from: (Int, Int), to: (Int, Int), placement: Placement = :anywhere) -> Measurement {
  text = TextSize { width: 30, height: 12 }
  Measurement { from: point(from.0, from.1), to: point(to.0, to.1), text, placement }
}

pub fn polygon(corners: [(Int, Int)]) -> List<Point> { corners.map(((x, y)) => point(x, y)) }

// 400 wide and 300 high.
pub fn plate() -> List<Point> { polygon([(0, 0), (400, 0), (400, 300), (0, 300)]) }
