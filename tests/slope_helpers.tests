// Generated drawings with slopes, and plain geometry in floats for judging their layouts.

import dimensions { Dimension, End, Measurement, Placement, Point, Rect, Segment, Style, TextSize }
import random
import ./helpers { with_random_tiers }

pub data Drawing { outline: List<Point>, measurements: List<Measurement>, style: Style }

// Outlines may cross themselves. Small drawings are mostly rounding, and large ones mostly space.
pub fn drawing_of(seed: Int) -> Drawing {
  var rng = random.new(seed)
  reach = [6, 40, 300, 300, 2_000, dimensions.max_length - 2][rng.below(6)]
  sizes = [1, 3, 12, 30, min(reach, dimensions.max_length / 3)]
  most = sizes[rng.below(5)]
  tallest = if rng.below(3) == 0 { sizes[rng.below(5)] } else { most }
  outline = List.filled_by(rng.below(9), _ => somewhere(edit rng, reach))

  var measurements = List<Measurement>()
  for _ in 0..1 + rng.below(4) {
    // This is one of the outline's walls or any line, with stops that are on it or nearly so.
    corner = rng.below(outline.size + 2)
    from = outline.get(corner) else somewhere(edit rng, reach)
    var to = outline.get(corner + 1) else somewhere(edit rng, reach)

    // Some slopes are as slight or as steep as can be.
    match rng.below(8) {
      0 => to.x = from.x - from.x.sign()
      1 => to.y = from.y - from.y.sign()
      else => {}
    }

    is_rough = rng.below(3) == 0
    var stops: List<Point> = [from], share = 0
    for _ in 0..rng.below(7) {
      share = min(share + rng.below(if rng.below(3) == 0 { 400 } else { 30 }), 1000)
      off = somewhere(edit rng, if is_rough { 2 } else { 0 })
      stops.push(Point {
        x: from.x + (to.x - from.x) * share / 1000 + off.x,
        y: from.y + (to.y - from.y) * share / 1000 + off.y,
      })
    }

    stops.push(to)
    var pairs = List.filled_by(stops.size - 1, at => (at, at + 1))
    for _ in 0..rng.below(4) { pairs.push((rng.below(stops.size), rng.below(stops.size))) }

    for (a, b) in pairs {
      if stops[a] == stops[b] { continue }
      text = TextSize { width: rng.below(3 * tallest + 1), height: rng.below(tallest + 1) }
      axis = if stops[a].x == stops[b].x { dimensions.Axis.vertical } else { :horizontal }
      placement: Placement = if rng.below(6) == 0 { :along(axis) } else { :along_slope }
      measurements.push(Measurement { from: stops[a], to: stops[b], text, placement })
    }
  }

  rng.shuffle(edit measurements)
  gaps = List.filled_by(7, _ => rng.below(most))
  style = Style {
    arrow_length: gaps[0] + 1,
    arrow_half_width: gaps[1] + 1,
    text_gap: gaps[2] + 1,
    object_gap: gaps[3] + 1,
    tier_gap: gaps[4] + 1,
    point_gap: gaps[5],
    overshoot: gaps[6],
  }

  Drawing { outline, measurements, style }
}

// The same drawing, with its measurements asking for tiers.
pub fn tiered_drawing_of(seed: Int) -> Drawing {
  drawing = drawing_of(seed)
  Drawing { ..drawing, measurements: with_random_tiers(drawing.measurements, seed) }
}

// Rounding has the least room here. The gaps are as small as can be, and many short spans share a
// slope, so that their extension lines cross the numbers of the tiers before them.
pub fn tight_drawing_of(seed: Int) -> Drawing {
  var rng = random.new(seed)
  corner = Point { x: 20 + rng.below(30), y: [-1, 1][rng.below(2)] * (20 + rng.below(30)) }
  roughness = rng.below(3)
  stops = List.filled_by(12, at => {
    off = somewhere(edit rng, roughness)
    Point { x: corner.x * at / 11 + off.x, y: corner.y * at / 11 + off.y }
  })

  var measurements = List<Measurement>()
  for _ in 0..16 {
    [from, to] = [0, 1].map(_ => stops[rng.below(12)]) else panic("there are two")
    text = TextSize { width: rng.below(8), height: rng.below(8) }
    if from != to {
      measurements.push(Measurement { from, to, text, placement: :along_slope })
    }
  }

  outline = [Point { x: 0, y: 0 }, corner, Point { x: 0, y: corner.y }]
  Drawing {
    outline,
    measurements: with_random_tiers(measurements, seed),
    style: tight_style(edit rng),
  }
}

// The parts of a slope, in the same styles. Each stands a tier beyond the one before, and starts at
// its middle, behind its number.
pub fn stairs_of(seed: Int) -> Drawing {
  var rng = random.new(seed)
  step = Point { x: 20 + rng.below(20), y: [-1, 1][rng.below(2)] * (20 + rng.below(20)) }
  stops = List.filled_by(22, at => {
    off = somewhere(edit rng, if 0 < at < 21 { 1 } else { 0 })
    Point { x: step.x * at + off.x, y: step.y * at + off.y }
  })

  pairs = List.filled_by(20, at => (at, at + 2)) + [(0, 21)]
  measurements = pairs.map(((from, to)) => Measurement {
    from: stops[from],
    to: stops[to],
    text: TextSize { width: rng.below(8), height: rng.below(8) },
    placement: :along_slope,
    tier: from,
  })

  Drawing { outline: [], measurements, style: tight_style(edit rng) }
}

fn tight_style(edit rng: random.Rng) -> Style {
  Style {
    ..Style.for_text_height(1),
    arrow_length: 1 + rng.below(12),
    text_gap: 1 + rng.below(12),
    point_gap: rng.below(2),
    overshoot: rng.below(2),
  }
}

fn somewhere(edit rng: random.Rng, reach: Int) -> Point {
  Point { x: rng.below(2 * reach + 1) - reach, y: rng.below(2 * reach + 1) - reach }
}

// Each `turn` from 0 to 7 is one of the ways to turn or mirror a drawing.
pub fn turned(place: (Int, Int), turn: Int) -> Point {
  x = if turn % 2 == 0 { place.0 } else { -place.0 }
  y = if turn / 2 % 2 == 0 { place.1 } else { -place.1 }
  if turn < 4 { Point { x, y } } else { Point { x: y, y: x } }
}

pub fn minus(a: Point, b: Point) -> Point { Point { x: a.x - b.x, y: a.y - b.y } }

pub fn dot(a: Point, b: Point) -> i128 { i128(a.x) * b.x + i128(a.y) * b.y }

pub fn cross(a: Point, b: Point) -> i128 { i128(a.x) * b.y - i128(a.y) * b.x }

pub fn length(step: Point) -> F64 { F64(step.x).hypot(F64(step.y)) }

// How much of the step is in the given direction.
pub fn part_of(step: Point, direction: Point) -> F64 {
  F64(dot(step, direction)) / length(direction)
}

pub fn is_slanted(measurement: Measurement) -> Bool {
  measurement.from.x != measurement.to.x and measurement.from.y != measurement.to.y
}

// The points are all within two units of the edge's line.
pub fn is_near(points: [Point], edge: Segment) -> Bool {
  step = minus(edge.to, edge.from)
  points
    .map(point => cross(step, minus(point, edge.from)))
    .all(off => off * off <= 4 * dot(step, step))
}

pub fn direction_of(dimension: Dimension) -> Point {
  edge = dimension.edge else panic("a sloped dimension was expected")
  minus(edge.to, edge.from)
}

pub fn facing_of(dimension: Dimension) -> Point {
  step = direction_of(dimension)
  if dimension.side == :top {
    Point { x: step.y, y: -step.x }
  } else {
    Point { x: -step.y, y: step.x }
  }
}

// A convex polygon, a line or a point, and all that's within `radius` of it.
pub data Figure { corners: List<Point>, radius: Int = 0 }

pub fn line_figure(line: Segment) -> Figure { Figure { corners: [line.from, line.to] } }

pub fn box_figure(box: Rect) -> Figure {
  corners = [
    (box.left, box.top),
    (box.right, box.top),
    (box.right, box.bottom),
    (box.left, box.bottom),
  ]
  Figure { corners: corners.map(((x, y)) => Point { x, y }) }
}

pub fn mark_figure(end: End) -> Figure {
  match end.mark {
    :arrow(head) => Figure { corners: [head.tip, head.corners[0], head.corners[1]] }
    :dot(round) => Figure { corners: [round.center], radius: round.radius }
  }
}

// All but the extension lines.
pub fn figures_of(dimension: Dimension) -> List<Figure> {
  ([dimension.line] + dimension.leader).map(line_figure)
    + [mark_figure(dimension.from), mark_figure(dimension.to), box_figure(dimension.text)]
}

pub fn walls_of(corners: [Point]) -> List<Segment> {
  List.filled_by(corners.size, at => Segment {
    from: corners[at],
    to: corners[(at + 1) % corners.size],
  })
}

// It's at most 0 if they touch or overlap.
pub fn distance(a: Figure, b: Figure) -> F64 {
  var least = F64.infinity()
  if is_inside(a.corners[0], b.corners) or is_inside(b.corners[0], a.corners) { least = 0.0 }
  for one in walls_of(a.corners) {
    for other in walls_of(b.corners) {
      if straddles(one, other) and straddles(other, one) { least = 0.0 }
      least = min(least, min(distance_to(one.from, other), distance_to(other.from, one)))
    }
  }

  least - F64(a.radius + b.radius)
}

fn straddles(one: Segment, line: Segment) -> Bool {
  step = minus(line.to, line.from)
  cross(step, minus(one.from, line.from)).sign() * cross(step, minus(one.to, line.from)).sign() < 0
}

pub fn distance_to(point: Point, line: Segment) -> F64 {
  step = minus(line.to, line.from)
  if dot(minus(point, line.from), step) <= 0 { return length(minus(point, line.from)) }
  if dot(minus(point, line.to), step) >= 0 { return length(minus(point, line.to)) }
  F64(cross(step, minus(point, line.from)).abs()) / length(step)
}

// Adds up the angles that the walls make at the point.
pub fn is_inside(point: Point, corners: [Point]) -> Bool {
  var angle = 0.0
  for wall in walls_of(corners) {
    from = minus(wall.from, point)
    to = minus(wall.to, point)
    if cross(from, to) == 0 and dot(from, to) <= 0 { return true }
    angle += F64(cross(from, to)).atan2(F64(dot(from, to)))
  }

  angle.abs() > 3.0
}
