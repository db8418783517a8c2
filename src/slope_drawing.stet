// Turns a sloped measurement and its place into lines and arrowheads. It's all rounded where the
// points are, and then moved by the tier's whole shift, so it has the same shape wherever it
// stands.

import ./drawing { Arrowhead, Dimension, Dot, End, Mark }
import ./facing { Facing }
import ./fitting { Ending, Fit, Item }
import ./frames { Frame, rounding, whole }
import ./gaps
import ./geometry { Point, Rect, Segment, Span }
import ./request { Measurement, TextSize }
import ./rules
import ./slope_rules
import ./style { Style }
import ./sweeping { Shape }

// `span` is rounded to whole units along the edge. A chain's points may be a little off the edge,
// so the fit's outward distances start from `crest`, which is where the farthest out of them is.
pub data Place { facing: Facing, tier: Size, shift: Point, span: Span, crest: F64, fit: Fit }

// A number's box and an arrowhead's corner may each be rounded toward the other.
const text_margin = 2.0 * rounding

// The number is given room for its box to be rounded in any direction.
pub fn item_for(span: Span, text: TextSize, frame: Frame) -> Item {
  require span.low <= span.high
  claim result.span == span and result.text_length >= 0 and result.text_depth >= 0

  Item {
    span,
    text_length: Size(whole((frame.along.covered_by(text) + 2.0 * rounding).ceil())),
    text_depth: Size(whole((text_margin + frame.outward.covered_by(text) + rounding).ceil())),
  }
}

// `texts` has the boxes of all the sloped numbers.
pub fn draw(measurement: Measurement, place: Place, texts: [Rect], style: Style) -> Dimension {
  claim result.is_sloped() and rules.has_text_size(result, measurement)
  claim slope_rules.lines_up(result, measurement) and result.tier == place.tier
  claim result.edge == place.facing.edge

  var dimension = sketch(measurement, place, style)
  from = dimension.from.at
  to = dimension.to.at
  overshoots = [from, to].map(at => {
    is_flush = at == dimension.line.from or at == dimension.line.to
    max(
      F64(style.overshoot),
      if is_flush { 0.0 } else { miss(measurement, Frame.of(place.facing)) },
    )
  })

  dimension.from.extension = extension(measurement.from, from, overshoots[0], texts, style)
  dimension.to.extension = extension(measurement.to, to, overshoots[1], texts, style)
  dimension
}

// How far a dimension line may miss an end that it runs past. Its tails follow the edge, though one
// point may be farther out than the other.
pub fn miss(measurement: Measurement, frame: Frame) -> F64 {
  (frame.spot(measurement.from).outward - frame.spot(measurement.to).outward).abs() + 2.0 * rounding
}

// All but the extension lines, which have to wait until every number has its place.
pub fn sketch(measurement: Measurement, place: Place, style: Style) -> Dimension {
  claim result.is_sloped() and rules.has_text_size(result, measurement)
  claim result.tier == place.tier and result.edge == place.facing.edge
  claim result.from.at == measurement.from.plus(place.shift)
  claim result.to.at == measurement.to.plus(place.shift)

  facing = place.facing
  fit = place.fit
  frame = Frame.of(facing)

  // Two points can be square to an edge that they're both near, and then the left one comes first.
  from = measurement.from
  to = measurement.to
  is_forward = (facing.along(from), from.x) < (facing.along(to), to.x)
  low = (if is_forward { from } else { to }).plus(place.shift)
  high = (if is_forward { to } else { from }).plus(place.shift)

  low_end = End { at: low, mark: mark(low, fit.low_end, 1.0, frame, style), extension: [] }
  high_end = End { at: high, mark: mark(high, fit.high_end, -1.0, frame, style), extension: [] }
  Dimension {
    side: facing.side,
    edge: facing.edge,
    tier: place.tier,
    line: Segment {
      from: low.plus(frame.step(F64(fit.line.low - place.span.low), 0.0)),
      to: high.plus(frame.step(F64(fit.line.high - place.span.high), 0.0)),
    },
    from: if is_forward { low_end } else { high_end },
    to: if is_forward { high_end } else { low_end },
    text: place.text(measurement.text),
    is_text_turned: false,
    leader: leader(measurement, place),
  }
}

// The box that the number fills.
pub fn Place.text(self, size: TextSize) -> Rect {
  frame = @moved_frame()
  along = F64(@fit.text_along.low + @fit.text_along.high) / 2.0
  near = @crest + F64(@fit.text_outward.low) + text_margin
  frame.box(along, near + frame.outward.covered_by(size) / 2.0, size)
}

fn Place.moved_frame(self) -> Frame {
  frame = Frame.of(@facing)
  Frame { ..frame, origin: frame.origin.plus(@shift) }
}

// `inward` is 1 at the low end of a span, and -1 at the high end.
fn mark(at: Point, ending: Ending, inward: F64, frame: Frame, style: Style) -> Mark {
  if ending == :dot {
    return :dot(Dot { center: at, radius: style.arrow_half_width })
  }

  base = F64(style.arrow_length) * if ending == :arrow_inside { inward } else { -inward }
  width = F64(style.arrow_half_width)
  corners = [at.plus(frame.step(base, -width)), at.plus(frame.step(base, width))]
  :arrow(Arrowhead { tip: at, corners })
}

// An upright number has a corner toward its line. So the leader slants to below the number's
// center, as on a side, and then goes straight out again until it meets the box.
fn leader(measurement: Measurement, place: Place) -> List<Segment> {
  plan = place.fit.leader else return []
  frame = place.moved_frame()
  text = place.text(measurement.text)
  center =
    frame.between(Point { x: text.left, y: text.top }, Point { x: text.right, y: text.bottom })
  half_depth = min(
    F64(text.width()) / 2.0 / frame.outward.x.abs(),
    F64(text.height()) / 2.0 / frame.outward.y.abs(),
  )

  level = Frame.of(place.facing).between(measurement.from, measurement.to).outward
  var points: List<Point> = [
    frame.point(F64(plan.along), level),
    frame.point(F64(plan.along), place.crest + F64(plan.bend)),
    frame.point(center.along, place.crest + F64(place.fit.text_outward.low)),
    frame.point(center.along, center.outward - half_depth),
  ]

  points.dedup()
  List.filled_by(points.size - 1, at => Segment { from: points[at], to: points[at + 1] })
}

// The line through the point and its end is cut into steps of at most a unit, so that one step ends
// exactly at the dimension line.
fn extension(
  point: Point,
  end: Point,
  overshoot: F64,
  texts: [Rect],
  style: Style,
) -> List<Segment> {
  claim every piece in result {
    slope_rules.is_within_a_unit(piece.from, point, end)
      and slope_rules.is_within_a_unit(piece.to, point, end)
  }

  line = Segment { from: point, to: end }
  frame = Frame.out_along(line)
  steps = whole(line.length().ceil())
  step = line.length() / F64(steps)

  start = Shape { corners: [point] }.seen_from(frame)
  var holes = texts.filter_map(text => {
    near = try start.slides_near(Shape.of(text).seen_from(frame), F64(style.text_gap))
    Span { low: whole((near.low / step).floor()), high: whole((near.high / step).ceil()) }
  })

  holes.sort_by(hole => hole.low)
  all = Span { low: whole(F64(style.point_gap) / step), high: steps + whole(overshoot / step) }
  gaps.without(all, holes)
    .map(part => Segment {
      from: part_way(point, end, part.low, steps),
      to: part_way(point, end, part.high, steps),
    })
    .filter(piece => piece.from != piece.to)
}

// The point that's `step / steps` of the way to the end.
fn part_way(point: Point, end: Point, step: Int, steps: Int) -> Point {
  require steps > 0
  claim slope_rules.is_within_a_unit(result, point, end)

  shift = Segment { from: point, to: end }.step()
  moved = Point { x: share(shift.x, step, steps), y: share(shift.y, step, steps) }
  proof rounding_stays_near(shift.x, shift.y, moved.x, moved.y, step, steps)
  point.plus(moved)
}

// The nearest whole number to `amount * step / steps`.
fn share(amount: Int, step: Int, steps: Int) -> Int {
  require steps > 0
  claim 2 * (result * steps - amount * step).abs() <= steps

  Int((2 * i128(amount) * step + steps).floor_div(2 * i128(steps)))
}

// (a, b) is within half a unit each way of a point on the line toward (x, y).
proof fn rounding_stays_near(x: Int, y: Int, a: Int, b: Int, step: Int, steps: Int) {
  require steps > 0
  require 2 * (a * steps - x * step).abs() <= steps and 2 * (b * steps - y * step).abs() <= steps
  claim (x * b - y * a) * (x * b - y * a) <= x * x + y * y

  spec off = x * b - y * a
  spec off_x = a * steps - x * step
  spec off_y = b * steps - y * step

  // The point on the line drops out, which leaves just the two rounding errors.
  prove off * steps == x * off_y - y * off_x
  prove 2 * (x * off_y).abs() <= x.abs() * steps
  prove 2 * (y * off_x).abs() <= y.abs() * steps

  // So `off` is at most half of |x| + |y|,
  prove 2 * off.abs() * steps <= (x.abs() + y.abs()) * steps

  // and that's at most the larger of the two.
  prove off.abs() <= max(x.abs(), y.abs())
  squares_rise(off.abs(), max(x.abs(), y.abs()))
}

proof fn squares_rise(small: Int, large: Int) {
  require 0 <= small <= large
  claim small * small <= large * large
}

// What has to keep clear of the outline and of other edges, which is all but the extension lines.
pub fn shapes_of(dimension: Dimension) -> List<Shape> {
  lines = ([dimension.line] + dimension.leader).map(line => Shape { corners: [line.from, line.to] })
  marks = [dimension.from.mark, dimension.to.mark].map(each => match each {
    :arrow(head) => Shape { corners: [head.tip, head.corners[0], head.corners[1]] }
    :dot(dot) => Shape { corners: [dot.center], radius: dot.radius }
  })

  lines + marks + [Shape.of(dimension.text)]
}
