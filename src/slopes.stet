// Finds each sloped measurement its place, one edge at a time, and draws it.

import ./drawing { Dimension }
import ./facing { Facing }
import ./gathering
import ./frames { Frame, whole }
import ./geometry { Point, Segment, Span }
import ./nearness
import ./outlines { walls_of }
import ./request { Measurement }
import ./rules
import ./slope_check
import ./slope_drawing { Place }
import ./slope_rules
import ./stacking
import ./style { Style }
import ./sweeping { Scene, Shape }

// A tier keeps this much more than a text gap from what's around it. That allows for rounding its
// shift, and leaves each extension line a last step that no number hides.
const slack = 2.0

// Returns a dimension for each measurement. Each has to fit one of the edges.
pub fn arrange(
  edges: [Segment],
  outline: [Point],
  measurements: [Measurement],
  style: Style,
) -> List<Dimension> {
  claim slope_rules.are_legible(result, measurements, outline)
  claim every at, each in result {
    each.edge is some(edge)
      and gathering.is_on(edge, edges, measurements[at])
      and rules.has_text_size(each, measurements[at])
      and slope_rules.lines_up(each, measurements[at])
      and each.tier >= measurements[at].tier
  }

  if measurements.is_empty() { return [] }

  walls = walls_of(outline)
  var found = List<Place?>.filled(measurements.size, none), taken = List<Shape>()

  // The edge that was started last has the first choice of room.
  for group in gathering.gather(edges, measurements).reversed() {
    invariant are_as_asked(found, edges, measurements)

    members = group.members.map(at => measurements[at])
    facing = Facing.choose(group.edge, members.flat_map(each => each.points()), walls, style)
    for (at, place) in place_edge(facing, members, walls, edit taken, style) {
      found[group.members[at]] = place
    }
  }

  places = found.map(place => place else panic("every measurement is on one of the edges"))
  texts = List.filled_by(places.size, at => places[at].text(measurements[at].text))
  dimensions = List.filled_by(places.size, at => {
    slope_drawing.draw(measurements[at], places[at], texts, style)
  })

  if not slope_check.passes(dimensions, measurements, outline) {
    panic("the padding leaves room for all rounding")
  }

  dimensions
}

spec fn are_as_asked(found: [Place?], edges: [Segment], measurements: [Measurement]) -> Bool {
  found.size == measurements.size and every at, entry in found {
    if entry is some(place) {
      place.tier >= measurements[at].tier
        and gathering.is_on(place.facing.edge, edges, measurements[at])
    }
  }
}

// Each place is on the edge, and in no nearer tier than its measurement asked for.
spec fn are_placed(entries: [(Size, Place)], facing: Facing, measurements: [Measurement]) -> Bool {
  every entry in entries {
    entry.0 < measurements.size
      and entry.1.facing == facing
      and entry.1.tier >= measurements[entry.0].tier
  }
}

// Returns each measurement's position in the list, and its place. `taken` is what the edges before
// this one have filled, and this one's shapes are added to it.
fn place_edge(
  facing: Facing,
  measurements: [Measurement],
  walls: [Segment],
  edit taken: List<Shape>,
  style: Style,
) -> List<(Size, Place)> {
  claim are_placed(result, facing, measurements)

  frame = Frame.of(facing)
  scene = Scene(frame, walls, taken)
  gap = F64(style.text_gap) + slack

  var placed = List<(Size, Place)>(), inner_edge: F64? = none
  for tier in places_by_tier(facing, measurements, style) {
    if tier.is_empty() { continue }

    shapes = tier.flat_map(((at, place)) => {
      slope_drawing.shapes_of(slope_drawing.sketch(measurements[at], place, style))
    })

    // The tier starts with its ends on its points, and slides out from there.
    hulls = shapes.map(shape => shape.seen_from(frame))
    var floor = 0.0, far_edge = 0.0
    for hull in hulls {
      far_edge = max(far_edge, hull.outward.high)
      if inner_edge is some(inner) {
        floor = max(floor, inner + F64(style.clearance()) - hull.outward.low)
      }
    }

    for (at, _) in tier {
      floor = max(floor, floor_under(measurements[at], facing, scene, style))
      for point in measurements[at].points() {
        level = frame.spot(point).outward
        far_edge = max(far_edge, level + F64(style.overshoot))

        // The clearance alone may not leave an extension line its last step, once it's rounded.
        if inner_edge is some(inner) { floor = max(floor, inner + gap - level) }
      }
    }

    shift = frame.step(0.0, scene.first_clear(hulls, floor, gap))
    inner_edge = far_edge + frame.spot(frame.origin.plus(shift)).outward
    for (at, place) in tier { placed.push((at, Place { ..place, shift })) }
    for shape in shapes {
      taken.push(Shape { ..shape, corners: shape.corners.map(corner => corner.plus(shift)) })
    }
  }

  placed
}

// The nearest that a dimension line may come to its points.
fn floor_under(measurement: Measurement, facing: Facing, scene: Scene, style: Style) -> F64 {
  // Even in the tightest style, it has to be beyond the start of both extension lines.
  var floor = F64(style.point_gap) + slope_drawing.miss(measurement, facing)
  for point in measurement.points() {
    depth = scene.way_out(Frame.of(facing).spot(point), F64(nearness.tolerance))
    floor = max(floor, depth + F64(style.first_distance()))
  }

  floor
}

// Returns the places in each tier, with no shift.
fn places_by_tier(
  facing: Facing,
  measurements: [Measurement],
  style: Style,
) -> List<List<(Size, Place)>> {
  claim every tier in result { are_placed(tier, facing, measurements) }

  frame = Frame.of(facing)
  exact = measurements.map(each => Span.between(facing.along(each.from), facing.along(each.to)))
  items = List.filled_by(exact.size, at => {
    span = Span { low: in_units(exact[at].low, facing), high: in_units(exact[at].high, facing) }
    slope_drawing.item_for(span, measurements[at].text, frame)
  })

  stack = stacking.stack(exact, items, measurements.map(each => each.tier), style)

  var by_tier = List<List<(Size, Place)>>()
  for at, tier in stack.tier_of {
    invariant every row in by_tier { are_placed(row, facing, measurements) }

    chain = stack.joined[at]
    var crest = -F64.infinity()
    for point in chain.flat_map(member => measurements[member].points()) {
      crest = max(crest, frame.spot(point).outward)
    }

    by_tier.grow_to(tier + 1, [])
    for link, member in chain {
      span = items[member].span
      fit = stack.fitted[at].fits[link]
      by_tier[tier].push(
        (member, Place { facing, tier, shift: Point { x: 0, y: 0 }, span, crest, fit })
      )
    }
  }

  by_tier
}

fn in_units(along: Int, facing: Facing) -> Int { whole(F64(along) / facing.edge.length()) }
