// Tries the rules in NOTES.md on generated drawings. This only uses what a caller can see, and does
// its own geometry.

import dimensions { Dimension, End, Layout, Measurement, Point, Rect, Segment, Style, TextSize }
import ./helpers {
  Gap, Sketch, Stop, along, with_random_tiers, box_of, crowded_chains, extent, is_horizontal,
}
import ./helpers { measurement_of, outward, point_at, span_of, style_of, usual_style }

test "the rules hold in the usual style" (corners: List<(Stop, Stop)>, sketches: List<Sketch>) {
  expect_rules(corners.map(point_at), sketches.filter_map(measurement_of), none)
}

test "the rules hold in any style" (sketches: List<Sketch>, gaps: [Gap; 7], is_upright: Bool) {
  expect_rules([], sketches.filter_map(measurement_of), style_of(gaps, is_upright))
}

test "the rules hold for crowded chains" { expect_rules([], crowded_chains(each(0..60)), none) }

test "the rules hold when tiers are asked for" (sketches: List<Sketch>, gaps: [Gap; 7], seed: Int) {
  expect_rules(
    [],
    with_random_tiers(sketches.filter_map(measurement_of), seed),
    style_of(gaps, false),
  )
}

test "the rules hold for crowded chains that ask for tiers" {
  seed = each(0..60)
  expect_rules([], with_random_tiers(crowded_chains(seed), seed), none)
}

test "the rules hold at the largest coordinates and sizes" {
  far = dimensions.max_length
  corners = [Point { x: -far, y: far }, Point { x: far, y: -far }, Point { x: far, y: far }]
  places = [-far, -far + 1, -far + 2, -far + 3, 0, far - 1, far]

  var measurements = List<Measurement>()
  for at, low in places {
    for high in places[at + 1..] {
      for axis in dimensions.Axis.all {
        measurements.push(Measurement {
          from: Point { x: low, y: low },
          to: Point { x: high, y: high },
          text: TextSize { width: far, height: far },
          placement: :along(axis),
        })
      }
    }
  }

  expect_rules(corners, measurements, none)
}

fn expect_rules(outline: [Point], measurements: [Measurement], style: Style?) {
  layout = dimensions.arrange(outline, measurements, style)
  expect layout.dimensions.size == measurements.size

  sizes = style else usual_style(measurements)
  texts = layout.dimensions.map(dimension => dimension.text)
  var object = copy outline
  for measurement in measurements { object.extend([measurement.from, measurement.to]) }

  for at, dimension in layout.dimensions {
    expect_measures(dimension, measurements[at])
    expect_extension(dimension, dimension.from, measurements[at].from, texts, sizes)
    expect_extension(dimension, dimension.to, measurements[at].to, texts, sizes)
    expect_number_attached(dimension, sizes)
    expect_all_lines(dimension)
    expect not overlap(dimension.text, box_of(object))
    expect object.all(point => distance(dimension, point) > 0)
    expect_within_bounds(dimension, layout)

    for other_at, other in layout.dimensions {
      expect at == other_at or not overlap(dimension.text, other.text)
      expect not dimension.lines().any(line => crosses(line, other.text))
      expect not overlap(mark_box(dimension.from), other.text)
      expect not overlap(mark_box(dimension.to), other.text)
      if at != other_at and dimension.side == other.side {
        expect_stacked(dimension, span_of(measurements[at]), other, span_of(measurements[other_at]))
      }
    }
  }
}

fn expect_measures(dimension: Dimension, measurement: Measurement) {
  if measurement.placement is :on(side) { expect dimension.side == side }
  expect dimension.tier >= measurement.tier
  is_level = is_horizontal(measurement)
  expect is_level == (dimension.side is :top | :bottom)

  for (end, point) in [(dimension.from, measurement.from), (dimension.to, measurement.to)] {
    pieces = end.extension.flat_map(piece => copy [piece.from, piece.to][..])
    expect pieces.all(each => if is_level { each.x == point.x } else { each.y == point.y })
    expect end.extension.any(piece => holds(box_of([piece.from, piece.to]), end.at))
    expect holds(box_of([dimension.line.from, dimension.line.to]), end.at)
    expect end.at == match end.mark {
      :arrow(head) => head.tip
      :dot(dot) => dot.center
    }
  }

  size = (dimension.text.width(), dimension.text.height())
  text = measurement.text
  expect size
    == if dimension.is_text_turned {
      (Int(text.height), Int(text.width))
    } else {
      (Int(text.width), Int(text.height))
    }
}

// The line runs from near its point to just past the dimension line, and loses only the stretches
// that are beside numbers.
fn expect_extension(dimension: Dimension, end: End, point: Point, texts: [Rect], style: Style) {
  side = dimension.side
  first = outward(point, side) + style.point_gap
  last = outward(end.at, side) + style.overshoot
  pieces = end.extension.map(piece => (outward(piece.from, side), outward(piece.to, side)))
  expect pieces.all(((low, high)) => low < high) and pieces.is_sorted()

  holes = texts.filter_map(text => {
    (low, high) = extent(text, corner => along(corner, side))
    (near, far) = extent(text, corner => outward(corner, side))
    is_beside = low - style.text_gap < along(point, side) < high + style.text_gap
    if is_beside { (near - style.text_gap, far + style.text_gap) } else { none }
  })

  // Nothing changes between one of these borders and the next.
  for (low, high) in pieces + holes + [(first, last)] {
    for step in [low, high] {
      is_wanted = first <= step < last and not holes.any(hole => hole.0 <= step < hole.1)
      expect pieces.count(piece => piece.0 <= step < piece.1) == if is_wanted { 1 } else { 0 }
    }
  }
}

// A number stands on its own line, or else an unbroken leader runs to it from the span's middle.
fn expect_number_attached(dimension: Dimension, style: Style) {
  side = dimension.side
  line = outward(dimension.line.from, side)
  (low, high) = extent(dimension.text, corner => along(corner, side))
  (near, _) = extent(dimension.text, corner => outward(corner, side))

  leader = dimension.leader
  if leader.is_empty() {
    expect near - line == max(style.text_gap, style.arrow_half_width)
    expect along(dimension.line.from, side) <= low and high <= along(dimension.line.to, side)
    return
  }

  middle = (along(dimension.from.at, side) + along(dimension.to.at, side)).floor_div(2)
  expect (along(leader[0].from, side), outward(leader[0].from, side)) == (middle, line)
  for at in 1..leader.size { expect leader[at].from == leader[at - 1].to }

  tip = leader[leader.size - 1].to
  expect (along(tip, side), outward(tip, side)) == ((low + high).floor_div(2), near)
}

fn expect_all_lines(dimension: Dimension) {
  parts = [dimension.line] + dimension.from.extension + dimension.to.extension + dimension.leader
  lines = dimension.lines()
  expect lines.size == parts.size and parts.all(part => lines.has(part))
}

fn expect_stacked(one: Dimension, span: (Int, Int), other: Dimension, other_span: (Int, Int)) {
  is_nearer = distance(other, one.from.at) > 0
  expect is_nearer == (one.tier < other.tier)
  if other_span.0 <= span.0 and span.1 <= other_span.1 and span != other_span { expect is_nearer }
  if span.0 < other_span.1 and other_span.0 < span.1 { expect one.tier != other.tier }
}

fn expect_within_bounds(dimension: Dimension, layout: Layout) {
  boxes = dimension.lines().map(line => box_of([line.from, line.to]))
  for box in boxes + [dimension.text, mark_box(dimension.from), mark_box(dimension.to)] {
    expect holds(layout.bounds, Point { x: box.left, y: box.top })
    expect holds(layout.bounds, Point { x: box.right, y: box.bottom })
  }
}

// How far the dimension's line is beyond the point.
fn distance(dimension: Dimension, point: Point) -> Int {
  outward(dimension.line.from, dimension.side) - outward(point, dimension.side)
}

fn mark_box(end: End) -> Rect {
  match end.mark {
    :arrow(head) => box_of([head.tip, head.corners[0], head.corners[1]])
    :dot(dot) => box_of([-dot.radius, dot.radius].map(by => Point {
      x: dot.center.x + by,
      y: dot.center.y + by,
    }))
  }
}

fn holds(box: Rect, point: Point) -> Bool {
  box.left <= point.x <= box.right and box.top <= point.y <= box.bottom
}

fn overlap(a: Rect, b: Rect) -> Bool {
  a.left < b.right and b.left < a.right and a.top < b.bottom and b.top < a.bottom
}

// This is exact for a level or plumb line, and asks more of a slanted one, whose whole box counts.
fn crosses(line: Segment, box: Rect) -> Bool { overlap(box_of([line.from, line.to]), box) }
