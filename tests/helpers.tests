// Generated drawings, and the geometry for judging their layouts.

import dimensions { Measurement, Placement, Point, Rect, Side, Style, TextSize, Tier }
import random

// With so few places, spans often meet, nest and repeat.
pub type Stop = Int where 0 <= it <= 7
pub type Width = Int where 0 <= it <= 60
pub type Height = Int where 0 <= it <= 20
pub type Gap = Int where 1 <= it <= 30

pub type Sketch {
  from: (Stop, Stop),
  to: (Stop, Stop),
  width: Width,
  height: Height,
  placement: Placement,
}

const stops = [-40, -39, -30, 0, 12, 45, 150, 156]

pub fn point_at(place: (Stop, Stop)) -> Point { Point { x: stops[place.0], y: stops[place.1] } }

// Returns none for a sketch with no length to measure, which `arrange` refuses. None is sloped.
pub fn measurement_of(sketch: Sketch) -> Measurement? {
  from = point_at(sketch.from)
  var to = point_at(sketch.to)
  if sketch.placement is :anywhere | :along_slope and from.x != to.x { to.y = from.y }

  text = TextSize { width: sketch.width, height: sketch.height }
  measurement = Measurement { from, to, text, placement: sketch.placement }
  (low, high) = span_of(measurement)
  if low < high { measurement } else { none }
}

// Generated lists seldom make long chains, so this cuts each side up several times.
pub fn crowded_chains(seed: Int) -> List<Measurement> {
  var rng = random.new(seed)
  var measurements = List<Measurement>()
  for side in Side.all {
    for _ in 0..3 {
      var at = rng.below(20)
      for _ in 0..rng.below(9) {
        next = at + 1 + rng.below(if rng.below(3) == 0 { 90 } else { 15 })
        measurements.push(Measurement {
          from: Point { x: at, y: at },
          to: Point { x: next, y: next },
          text: TextSize { width: 5 + rng.below(40), height: 8 + rng.below(8) },
          placement: :on(side),
        })

        at = next
      }
    }
  }

  measurements
}

// Each measurement asks for one of a few tiers, so that neighbors often ask for the same one.
pub fn with_random_tiers(measurements: [Measurement], seed: Int) -> List<Measurement> {
  var rng = random.new(seed)
  some_tiers: [Tier; 8] = [0, 0, 1, 1, 2, 5, 99, 100]
  tiers = List.filled_by(2 + rng.below(3), _ => some_tiers[rng.below(8)])
  measurements.map(each => Measurement { ..each, tier: tiers[rng.below(tiers.size)] })
}

pub fn style_of(gaps: [Gap; 7], is_upright: Bool) -> Style {
  Style {
    arrow_length: gaps[0],
    arrow_half_width: gaps[1],
    text_gap: gaps[2],
    object_gap: gaps[3],
    tier_gap: gaps[4],
    point_gap: gaps[5] - 1,
    overshoot: gaps[6] - 1,
    keeps_text_upright: is_upright,
  }
}

// The style that `arrange` should use when it's given none.
pub fn usual_style(measurements: [Measurement]) -> Style {
  tallest = measurements.map(measurement => Int(measurement.text.height)).max() else 0
  Style.for_text_height(max(tallest, 1))
}

pub fn is_horizontal(measurement: Measurement) -> Bool {
  match measurement.placement {
    :anywhere | :along_slope => measurement.from.y == measurement.to.y
    :along(axis) => axis == :horizontal
    :on(side) => side is :top | :bottom
  }
}

pub fn span_of(measurement: Measurement) -> (Int, Int) {
  box = box_of([measurement.from, measurement.to])
  if is_horizontal(measurement) { (box.left, box.right) } else { (box.top, box.bottom) }
}

pub fn along(point: Point, side: Side) -> Int {
  if side is :top | :bottom { point.x } else { point.y }
}

pub table outward(point: Point, side: Side) -> Int {
  _ | :top    => -point.y
  _ | :bottom => point.y
  _ | :left   => -point.x
  _ | :right  => point.x
}

// The least and the greatest that a coordinate is in the box.
pub fn extent(box: Rect, coordinate: fn(Point) -> Int) -> (Int, Int) {
  one = coordinate(Point { x: box.left, y: box.top })
  other = coordinate(Point { x: box.right, y: box.bottom })
  (min(one, other), max(one, other))
}

pub fn box_of(points: [Point]) -> Rect {
  xs = points.map(point => point.x).sorted()
  ys = points.map(point => point.y).sorted()
  Rect { left: xs[0], top: ys[0], right: xs[xs.size - 1], bottom: ys[ys.size - 1] }
}
