// Tries NOTES.md's choices along a slope on generated drawings, by working each out again in a
// slow, plain way. Positions may be rounded or padded by a few units.

import dimensions { Dimension, Measurement, Point, Segment, Style }
import ./slope_helpers { Drawing, Figure, box_figure, cross, direction_of, distance, dot }
import ./slope_helpers { distance_to, drawing_of, facing_of, figures_of, is_inside, length }
import ./slope_helpers {
  is_near, is_slanted, line_figure, minus, part_of, walls_of, tiered_drawing_of,
}

data Drawn { measurement: Measurement, dimension: Dimension }

test "the choices hold in mixed drawings" { expect_choices(drawing_of(each(0..300))) }

test "the choices hold in any mixed drawing" (seed: Int) { expect_choices(drawing_of(seed)) }

test "the choices hold in mixed drawings that ask for tiers" {
  expect_choices(tiered_drawing_of(each(0..300)))
}

test "asking has no say in a side, an edge or a facing" {
  seed = each(0..300)
  expect dimensions_of(tiered_drawing_of(seed)).map(each => (each.side, each.edge))
    == dimensions_of(drawing_of(seed)).map(each => (each.side, each.edge))
}

test "if all ask for the same tier, only the tier numbers change" {
  drawing = drawing_of(each(0..150))
  tier = each(1, 100)
  measurements = drawing.measurements.map(each => Measurement { ..each, tier })
  expect dimensions_of(Drawing { ..drawing, measurements })
    == dimensions_of(drawing).map(each => Dimension { ..each, tier: each.tier + tier })
}

fn dimensions_of(drawing: Drawing) -> List<Dimension> {
  dimensions.arrange(drawing.outline, drawing.measurements, drawing.style).dimensions
}

fn expect_choices(drawing: Drawing) {
  style = drawing.style
  found = dimensions_of(drawing)
  all = List.filled_by(found.size, at => {
    Drawn { measurement: drawing.measurements[at], dimension: found[at] }
  })

  // Straight dimensions keep their sides, and sloped ones take no notice of them.
  straight = all.filter(each => not each.dimension.is_sloped())
  sloped = all.filter(each => each.dimension.is_sloped())
  expect alone(straight, drawing).map(each => each.side)
    == straight.map(each => each.dimension.side)
  expect alone(sloped, drawing) == sloped.map(each => each.dimension)

  edges = edges_of(sloped, drawing.outline)
  for started, edge in edges {
    members = sloped.filter(each => each.dimension.edge == edge)
    expect_facing(members, drawing)
    for member in members {
      expect_marks_and_number(member, members, style)
      expect_as_asked(member, members)
    }

    // An edge only gives way to those that were started after it.
    later = sloped.filter(each => edges[started + 1..].any(other => each.dimension.edge == other))
    obstacles = later.flat_map(each => figures_of(each.dimension))
    for tier in Set.of(members.map(each => each.dimension.tier)) {
      expect_nearest(tier, members, obstacles, drawing)
    }
  }
}

fn alone(some_of: [Drawn], drawing: Drawing) -> List<Dimension> {
  dimensions.arrange(
    drawing.outline,
    some_of.map(each => each.measurement),
    drawing.style,
  ).dimensions
}

fn Drawn.points(self) -> List<Point> { [@measurement.from, @measurement.to] }

// Returns the edges in the order that they should start, and expects each dimension to be on its
// own.
fn edges_of(sloped: [Drawn], outline: [Point]) -> List<Segment> {
  var edges = List<Segment>(), rest = sloped.filter(each => is_slanted(each.measurement))
  while rest.find_max_by(each => squared(minus(each.measurement.to, each.measurement.from)))
      is some(at) {
    next = rest.remove(at)
    ends = next.points()
    if not edges.any(edge => is_near(ends, edge)) { edges.push(edge_started_by(ends, outline)) }

    expect next.dimension.edge == edges.first_where(edge => is_near(ends, edge))
  }

  for level in sloped.filter(each => not is_slanted(each.measurement)) {
    expect level.dimension.edge == edges.first_where(edge => is_near(level.points(), edge))
  }

  edges
}

fn edge_started_by(ends: [Point], outline: [Point]) -> Segment {
  walls = walls_of(outline)
    .filter(wall => wall.from.x != wall.to.x and wall.from.y != wall.to.y)
    .filter(wall => ends.all(end => distance_to(end, wall) <= 2.0))
    .sorted_by(wall => -squared(minus(wall.to, wall.from)))

  line = walls.first() else Segment { from: ends[0], to: ends[1] }
  points = [line.from, line.to].sorted_by(point => point.x)
  Segment { from: points[0], to: points[1] }
}

fn squared(step: Point) -> i128 { dot(step, step) }

fn expect_facing(members: [Drawn], drawing: Drawing) {
  dimension = members[0].dimension
  origin = (dimension.edge else panic("it's sloped")).from
  start = F64(max(drawing.style.point_gap, 2))
  ahead = facing_of(dimension)
  points = members.flat_map(each => each.points())
  ways = [ahead, Point { x: -ahead.x, y: -ahead.y }]

  // A start that's on the outline is counted in favor of the way that was chosen.
  starts = ways.map(way => points.map(point => is_start_inside(drawing.outline, point, way, start)))
  fewest = starts[0].count(each => each == true)
  most = starts[1].count(each => each != false)
  expect fewest <= most
  if fewest < most { return }

  costs = ways.map(way => {
    meetings = points.map(point => meetings_with(drawing.outline, point, way))
    reach = drawing.outline.map(corner => dot(minus(corner, origin), way)).max() else 0

    // A meeting that's just where the line starts may count either way.
    counts = [-0.5, 0.5].map(by => meetings.count(each => each.any(far => far > start + by)))
    (counts, reach, way.y < 0)
  })

  expect (costs[0].0[1], costs[0].1, costs[0].2) < (costs[1].0[0], costs[1].1, costs[1].2)
}

// Whether the place that's `far` from the point is in the object, or none if it's on the outline.
fn is_start_inside(outline: [Point], point: Point, way: Point, far: F64) -> Bool? {
  var angle = 0.0
  for wall in walls_of(outline) {
    [(x, y), (to_x, to_y)] = [wall.from, wall.to].map(corner => {
      step = minus(corner, point)
      (part_of(step, way) - far, F64(cross(way, step)) / length(way))
    }) else panic("a wall has two ends")

    across = x * to_y - y * to_x
    ahead = x * to_x + y * to_y
    is_between = ahead < 0.0 and across.abs() < 0.0001 * length(minus(wall.to, wall.from))
    if is_between or x.hypot(y) < 0.0001 { return none }
    angle += across.atan2(ahead)
  }

  angle.abs() > 3.0
}

// The distances at which a line from the point meets the outline.
fn meetings_with(outline: [Point], point: Point, way: Point) -> List<F64> {
  walls_of(outline).filter_map(wall => {
    from = minus(wall.from, point)
    to = minus(wall.to, point)
    if cross(way, from) == 0 { return part_of(from, way) }
    if cross(way, from).sign() * cross(way, to).sign() >= 0 { return none }
    F64(cross(from, to)) / F64(cross(way, minus(to, from))) * length(way)
  })
}

// A dimension is only chained to those that ask for the same tier, and only stands beyond that tier
// if the one just inside its own is in use.
fn expect_as_asked(drawn: Drawn, members: [Drawn]) {
  tier = drawn.dimension.tier
  along = direction_of(drawn.dimension)
  expect tier == drawn.measurement.tier or members.any(each => each.dimension.tier + 1 == tier)
  for other in members.filter(each => each.dimension.tier == tier) {
    meets =
      drawn.points().any(one => other.points().any(point => dot(minus(point, one), along) == 0))
    if meets { expect other.measurement.tier == drawn.measurement.tier }
  }
}

// A tier is no nearer than it may be, and has no room at any of a spread of nearer places.
fn expect_nearest(tier: Size, members: [Drawn], obstacles: [Figure], drawing: Drawing) {
  style = drawing.style
  own = members.filter(each => each.dimension.tier == tier)
  way = facing_of(own[0].dimension)
  shift = minus(own[0].dimension.from.at, own[0].measurement.from)
  found = part_of(shift, way)
  expect part_of(shift, direction_of(own[0].dimension)).abs() < 0.75

  // A point that's within two units of the outline may count as on it.
  usual = F64(style.point_gap + style.object_gap + style.arrow_half_width)
  points = own.flat_map(each => each.points())
  var least = usual, most = usual
  for point in points {
    meetings = meetings_with(drawing.outline, point, way).filter(far => far > 0.0)
    is_on_outline = walls_of(drawing.outline).any(wall => distance_to(point, wall) <= 2.1)
    if is_on_outline or is_inside(point, drawing.outline) {
      for far in meetings { most = max(most, usual + far) }
    }

    if not is_on_outline and is_inside(point, drawing.outline) {
      least = max(least, usual + (meetings.min_by(far => far) else panic("there's a way out")))
    }
  }

  // Empty tiers take no room.
  inner_tier = members.map(each => each.dimension.tier).filter(each => each < tier).max()
  for inner in members.filter(each => each.dimension.tier == inner_tier) {
    spacing = F64(style.text_gap + style.tier_gap + style.arrow_half_width)
    for point in points {
      for corner in box_figure(inner.dimension.text).corners {
        least = max(least, part_of(minus(corner, point), way) + spacing - 1.0)
        most = max(most, part_of(minus(corner, point), way) + spacing)
      }

      for at in [inner.dimension.from.at, inner.dimension.to.at] {
        most = max(most, part_of(minus(at, point), way) + F64(style.overshoot) + spacing)
      }
    }
  }

  expect found > least - 0.75

  figures = own.flat_map(each => figures_of(each.dimension))
  around = obstacles + walls_of(drawing.outline).map(line_figure)
  for sample in 0..=10 {
    back = (found - most - 4.5) * F64(sample) / 10.0
    if back < 1.0 { continue }
    by = [way.x, way.y].map(
      part => (F64(part) * back / length(way)).round().to_int() else panic("it fits")
    )
    expect figures.any(figure => {
      moved = Figure {
        ..figure,
        corners: figure.corners.map(each => minus(each, Point { x: by[0], y: by[1] })),
      }

      is_inside(moved.corners[0], drawing.outline)
        or around.any(other => distance(moved, other) < F64(style.text_gap) + 3.5)
    })
  }
}

fn expect_marks_and_number(drawn: Drawn, members: [Drawn], style: Style) {
  dimension = drawn.dimension
  along = direction_of(dimension)
  way = facing_of(dimension)
  ends = [dimension.from, dimension.to].sorted_by(end => (dot(end.at, along), end.at.x))
  span = part_of(minus(ends[1].at, ends[0].at), along)
  stops = drawn.points().map(point => dot(point, along)).sorted()
  has_neighbor = [0, 1].map(
    end => span > 0.0 and members.any(other => {
      others = other.points().map(point => dot(point, along)).sorted()
      other.dimension.tier == dimension.tier and others[1 - end] == stops[end]
    })
  )

  // A dot is only for tight neighbors, and arrows flip in a tight span.
  room = span - F64(2 * style.arrow_length + style.text_gap)
  for at, end in ends {
    :arrow(head) = end.mark else {
      expect room < 1.0 and has_neighbor[at]
      continue
    }

    expect head.tip == end.at
    for side, corner in head.corners {
      inward = part_of(minus(corner, end.at), along) * if at == 0 { 1.0 } else { -1.0 }
      expect (inward.abs() - F64(style.arrow_length)).abs() < 0.75
      expect room.abs() <= 1.0 or (inward > 0.0) == (room > 0.0)
      expect (
        part_of(minus(corner, end.at), way) - F64(style.arrow_half_width * (2 * side - 1))
      ).abs() < 0.75
    }
  }

  corners = box_figure(dimension.text).corners.map(corner => minus(corner, ends[0].at))
  lengthwise = corners.map(corner => part_of(corner, along)).sorted_by(each => each)
  (start, end) = (lengthwise[0], lengthwise[3])
  spare = span - (end - start) - F64(2 * style.text_gap)
  is_centered = (start + end - span).abs() < 4.0 and dimension.leader.is_empty()
  if spare > 3.5 { expect is_centered }

  if dimension.leader.first() is some(first) {
    expect has_neighbor == [true, true]
    expect length(minus(minus(first.from, ends[0].at), minus(ends[1].at, first.from))) < 4.0
    tip = dimension.leader[dimension.leader.size - 1].to
    expect distance(Figure { corners: [tip] }, box_figure(dimension.text)) == 0.0
    for at in 1..dimension.leader.size {
      expect dimension.leader[at].from == dimension.leader[at - 1].to
    }

    return
  }

  if spare < -1.0 or not is_centered {
    beyond = if start > span { start - span } else { -end }
    expect not has_neighbor[if start > span { 1 } else { 0 }]
    margins = [style.text_gap, style.text_gap + style.arrow_length].map(each => F64(each))
    expect (room > -1.0 and (beyond - margins[0] - 1.0).abs() < 2.0)
      or (room < 1.0 and (beyond - margins[1] - 1.0).abs() < 2.0)
  }

  // The line runs under the number, which is the usual distance beyond the farthest end in its
  // chain.
  expect part_of(minus(dimension.line.from, ends[0].at), along) < start + 2.0
  expect part_of(minus(dimension.line.to, ends[0].at), along) > end - 2.0
  near = corners.map(corner => part_of(corner, way)).sorted_by(each => each)[0]
  var crest = 0.0
  for other in members {
    for point in other.points() {
      crest = max(crest, part_of(minus(point, drawn.points()[0]), way).abs())
    }
  }

  expect 0.0 < near - F64(max(style.text_gap, style.arrow_half_width)) < 2.0 * crest + 2.25
}
