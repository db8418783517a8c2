// Tries the rules in NOTES.md on generated drawings that mix sloped and straight measurements.

import dimensions { Dimension, End, Layout, Measurement, Point, Rect, Segment, Style, TextSize }
import ./helpers { box_of, outward }
import ./slope_helpers { Drawing, Figure, box_figure, cross, direction_of, distance, dot }
import ./slope_helpers { drawing_of, facing_of, figures_of, is_inside, length, line_figure }
import ./slope_helpers { mark_figure, minus, part_of, walls_of, tiered_drawing_of }
import ./slope_helpers { is_near, is_slanted, stairs_of, tight_drawing_of }

test "the rules hold in mixed drawings" { expect_rules(drawing_of(each(0..300))) }

test "the rules hold in any mixed drawing" (seed: Int) { expect_rules(drawing_of(seed)) }

test "the rules hold in mixed drawings that ask for tiers" {
  expect_rules(tiered_drawing_of(each(0..300)))
}

test "the rules hold in the tightest styles" { expect_rules(tight_drawing_of(each(0..100))) }

test "the rules hold in any of the tightest styles" (seed: Int) {
  expect_rules(tight_drawing_of(seed))
}

// `arrange` checks its own answer, and a slip in rounding may show in just one of a few hundred.
test "stairs of tiers are always drawn, however their positions round" {
  set_time_limit(120s)
  for seed in 0..3_000 {
    drawing = stairs_of(seed)
    layout = dimensions.arrange(drawing.outline, drawing.measurements, drawing.style)
    expect layout.dimensions.size == drawing.measurements.size
  }
}

test "the rules hold in any stairs of tiers" (seed: Int) { expect_rules(stairs_of(seed)) }

test "the rules hold on slopes at the largest coordinates and sizes" {
  far = dimensions.max_length
  places = [
    (-far, -far),
    (-far + 1, -far + 1),
    (-far + 2, -far + 3),
    (far, far - 1),
    (far - 1, -far),
  ]
  points = places.map(((x, y)) => Point { x, y })

  var measurements = List<Measurement>()
  for at, from in points {
    for to in points[at + 1..] {
      text = TextSize { width: far, height: far }
      measurements.push(Measurement { from, to, text, placement: :along_slope })
    }
  }

  gap = each(1, far)
  style = Style { ..Style.for_text_height(each(1, far)), text_gap: gap, point_gap: gap }
  expect_rules(Drawing { outline: points, measurements, style })
}

test "extension lines reach a line that leans more than it stands off" {
  text = TextSize { width: 3, height: 0 }
  measurements = [((-38, -22), (-1, 16)), ((5, 20), (3, 22))].map(((from, to)) => Measurement {
    from: Point { x: from.0, y: from.1 },
    to: Point { x: to.0, y: to.1 },
    text,
    placement: :along_slope,
  })

  style = Style { ..Style.for_text_height(1), point_gap: 0, overshoot: 0 }
  expect_rules(Drawing { outline: [], measurements, style })
}

fn expect_rules(drawing: Drawing) {
  style = drawing.style
  layout = dimensions.arrange(drawing.outline, drawing.measurements, style)
  drawn = layout.dimensions
  expect drawn.size == drawing.measurements.size

  texts = drawn.map(each => box_figure(each.text))
  for at, dimension in drawn {
    measurement = drawing.measurements[at]
    is_on_an_edge = drawn
      .filter_map(each => each.edge)
      .any(edge => { is_near([measurement.from, measurement.to], edge) })

    expect dimension.is_sloped()
      == (measurement.placement is :along_slope and (is_slanted(measurement) or is_on_an_edge))

    expect_extension(dimension, dimension.from, measurement.from, texts, style)
    expect_extension(dimension, dimension.to, measurement.to, texts, style)
    expect_within(dimension, layout.bounds)
    expect dimension.tier >= measurement.tier

    for other_at, text in texts {
      expect at == other_at or distance(texts[at], text) > 0.0
      expect distance(line_figure(dimension.line), text) > 0.0
      expect_not_entered(dimension, drawn[other_at].text)
    }

    if not dimension.is_sloped() { continue }
    expect minus(dimension.from.at, measurement.from) == minus(dimension.to.at, measurement.to)
    expect dimension.text.width() == measurement.text.width
    expect dimension.text.height() == measurement.text.height and not dimension.is_text_turned
    expect_clear(figures_of(dimension), drawing.outline, style)

    for other_at, other in drawn {
      if other.edge == dimension.edge {
        expect_stacked(dimension, measurement, other, drawing.measurements[other_at])
      } else if other.is_sloped() {
        for one in figures_of(dimension) {
          expect figures_of(other).all(each => distance(one, each) >= F64(style.text_gap))
        }
      } else {
        expect_beyond(other, dimension, style)
      }
    }
  }
}

// The line keeps to the straight one through its point and its end, reaches the dimension line, and
// loses just the stretches that are beside numbers.
fn expect_extension(dimension: Dimension, end: End, point: Point, texts: [Figure], style: Style) {
  shift = minus(end.at, point)
  for piece in end.extension {
    for each in [piece.from, piece.to] {
      expect F64(cross(shift, minus(each, point)).abs()) <= length(shift)
    }

    for text in texts {
      expect distance(line_figure(piece), text) > F64(style.text_gap) - 0.75
    }
  }

  expect end.extension.any(piece => {
    dot(minus(piece.from, end.at), shift) < 0 <= dot(minus(piece.to, end.at), shift)
  })

  expect end.extension.any(
    piece => distance(line_figure(piece), line_figure(dimension.line)) < 0.75
  )

  first = F64(style.point_gap)
  last = length(shift) + F64(style.overshoot)
  pieces = end.extension.map(piece => {
    (part_of(minus(piece.from, point), shift), part_of(minus(piece.to, point), shift))
  })

  expect pieces.all(((low, high)) => first - 1.5 < low < high < last + 7.0)

  // A straight line's gap has square corners.
  margin = F64(style.text_gap) * (if dimension.is_sloped() { 1.0 } else { 1.415 }) + 3.5
  for sample in 0..=20 {
    far = first + (last - first) * F64(sample) / 20.0
    if pieces.any(((low, high)) => low - 1.5 < far < high + 1.5) { continue }
    moved = [shift.x, shift.y].map(
      by => (F64(by) * far / length(shift)).round().to_int() else panic("it fits")
    )
    missing = Figure { corners: [Point { x: point.x + moved[0], y: point.y + moved[1] }] }
    expect texts.any(text => distance(missing, text) < margin)
  }
}

// A leader or a mark may touch a box, so this doubles everything and takes a unit off the box.
fn expect_not_entered(dimension: Dimension, box: Rect) {
  if box.width() == 0 or box.height() == 0 { return }
  inside = box_figure(Rect {
    left: 2 * box.left + 1,
    top: 2 * box.top + 1,
    right: 2 * box.right - 1,
    bottom: 2 * box.bottom - 1,
  })

  marks = [mark_figure(dimension.from), mark_figure(dimension.to)]
  for figure in dimension.leader.map(line_figure) + marks {
    corners = figure.corners.map(corner => Point { x: 2 * corner.x, y: 2 * corner.y })
    expect distance(Figure { corners, radius: 2 * figure.radius }, inside) > 0.0
  }
}

fn expect_clear(figures: [Figure], outline: [Point], style: Style) {
  for figure in figures {
    expect not is_inside(figure.corners[0], outline)
    expect walls_of(outline).all(wall => distance(figure, line_figure(wall)) >= F64(style.text_gap))
  }
}

fn expect_stacked(one: Dimension, measured: Measurement, other: Dimension, around: Measurement) {
  expect one.side == other.side
  if one.tier == other.tier {
    expect minus(one.from.at, measured.from) == minus(other.from.at, around.from)
  }

  if one.tier < other.tier {
    for corner in figures_of(one).flat_map(figure => figure.corners) {
      expect [other.from.at, other.to.at].all(at => dot(minus(at, corner), facing_of(one)) > 0)
    }
  }

  span = [measured.from, measured.to].map(point => dot(point, direction_of(one))).sorted()
  outer = [around.from, around.to].map(point => dot(point, direction_of(one))).sorted()
  if outer[0] <= span[0] and span[1] <= outer[1] and span != outer { expect one.tier < other.tier }
}

// The straight dimension stands the usual distance outside all of the sloped one.
fn expect_beyond(straight: Dimension, sloped: Dimension, style: Style) {
  usual = style.point_gap + style.object_gap + style.arrow_half_width
  for point in extremes_of(sloped) {
    expect outward(straight.line.from, straight.side) - outward(point, straight.side) >= usual
  }
}

fn expect_within(dimension: Dimension, bounds: Rect) {
  expect box_of(extremes_of(dimension) + box_figure(bounds).corners) == bounds
}

fn extremes_of(dimension: Dimension) -> List<Point> {
  (figures_of(dimension) + dimension.lines().map(line_figure)).flat_map(figure => {
    [-figure.radius, figure.radius].flat_map(by => {
      figure.corners.map(corner => Point { x: corner.x + by, y: corner.y + by })
    })
  })
}
