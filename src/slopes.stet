// Finds each sloped measurement its place, one edge at a time, and draws it.

import ./drawing { Dimension }
import ./facing { Facing }
import ./frames { Frame, Spot, whole }
import ./gathering
import ./geometry { Point, Segment, Span }
import ./nearness
import ./outlines { walls_of }
import ./request { Measurement }
import ./rules
import ./slope_check
import ./slope_drawing { Place }
import ./slope_rules
import ./stacking
import ./style { Style }
import ./sweeping { Hull, Scene, Shape }

// Returns a dimension for each measurement. Each has to fit one of the edges.
pub fn arrange(
  edges: [Segment],
  outline: [Point],
  measurements: [Measurement],
  style: Style,
) -> List<Dimension> {
  claim slope_rules.are_legible(result, measurements, outline)
  claim every at, each in result {
    each.edge is some(edge)
      and gathering.is_on(edge, edges, measurements[at])
      and rules.has_text_size(each, measurements[at])
      and slope_rules.lines_up(each, measurements[at])
      and each.tier >= measurements[at].tier
  }

  if measurements.is_empty() { return [] }

  walls = walls_of(outline)
  var found = List<Place?>.filled(measurements.size, none), taken = List<Shape>()

  // The edge that was started last has the first choice of room.
  for group in gathering.gather(edges, measurements).reversed() {
    invariant are_as_asked(found, edges, measurements)

    members = group.members.map(at => measurements[at])
    facing = Facing.choose(group.edge, members.flat_map(each => each.points()), walls, style)
    for (at, place) in place_edge(facing, members, walls, edit taken, style) {
      found[group.members[at]] = place
    }
  }

  places = found.map(place => place else panic("every measurement is on one of the edges"))
  texts = List.filled_by(places.size, at => places[at].text(measurements[at].text))
  dimensions = List.filled_by(places.size, at => {
    slope_drawing.draw(measurements[at], places[at], texts, style)
  })

  if not slope_check.passes(dimensions, measurements, outline) {
    panic("the padding leaves room for all rounding")
  }

  dimensions
}

spec fn are_as_asked(found: [Place?], edges: [Segment], measurements: [Measurement]) -> Bool {
  found.size == measurements.size and every at, entry in found {
    if entry is some(place) {
      place.tier >= measurements[at].tier
        and gathering.is_on(place.facing.edge, edges, measurements[at])
    }
  }
}

// Each place is on the edge, and in no nearer tier than its measurement asked for.
spec fn are_placed(entries: [(Size, Place)], facing: Facing, measurements: [Measurement]) -> Bool {
  every entry in entries {
    entry.0 < measurements.size
      and entry.1.facing == facing
      and entry.1.tier >= measurements[entry.0].tier
  }
}

// Returns each measurement's position in the list, and its place. `taken` is what the edges before
// this one have filled, and this one's shapes are added to it.
fn place_edge(
  facing: Facing,
  measurements: [Measurement],
  walls: [Segment],
  edit taken: List<Shape>,
  style: Style,
) -> List<(Size, Place)> {
  claim are_placed(result, facing, measurements)

  frame = Frame.of(facing)
  scene = Scene(frame, walls, taken)

  var placed = List<(Size, Place)>(), inner_reach: F64? = none
  for tier in places_by_tier(facing, measurements, style) {
    if tier.is_empty() { continue }

    // The tier starts with its ends on its points, and slides out from there.
    members = tier.map(((at, _)) => measurements[at])
    shapes = tier.flat_map(((at, place)) => {
      slope_drawing.shapes_of(slope_drawing.sketch(measurements[at], place, style))
    })

    hulls = shapes.map(shape => shape.seen_from(frame))
    floor = floor_under(members, hulls, inner_reach, frame, scene, style)
    shift = frame.step(0.0, scene.first_clear(hulls, floor, padded_gap(style)))

    inner_reach =
      reach_of(members, hulls, frame, style) + frame.spot(frame.origin.plus(shift)).outward
    for (at, place) in tier { placed.push((at, Place { ..place, shift })) }
    for shape in shapes { taken.push(shape.moved(shift)) }
  }

  placed
}

// How far out a tier stands. It slides at least this far, and then on to the first place that has
// room. `inner_reach` is how far out the tier before it reaches, if there is one.
fn floor_under(
  members: [Measurement],
  hulls: [Hull],
  inner_reach: F64?,
  frame: Frame,
  scene: Scene,
  style: Style,
) -> F64 {
  // Its lines stand the usual distance beyond where its extension lines come out of the object.
  spots = spots_of(members, frame)
  way_out = greatest(spots, spot => scene.way_out(spot, F64(nearness.tolerance)))
  past_object = way_out + F64(style.first_distance())

  // Even in the tightest style, they're beyond where those extension lines start.
  past_starts = F64(style.point_gap) + greatest(members, each => slope_drawing.miss(each, frame))

  inner = inner_reach else return max(past_object, past_starts)

  // All that it draws keeps the clearance from the tier before it.
  past_inner = greatest(hulls, hull => inner + F64(style.clearance()) - hull.outward.low)

  // The clearance alone may not leave an extension line its last step, once it's rounded.
  past_last_gap = greatest(spots, spot => inner + padded_gap(style) - spot.outward)

  max(max(past_object, past_starts), max(past_inner, past_last_gap))
}

// How far out a tier reaches before it slides, with the overshoot of its extension lines.
fn reach_of(members: [Measurement], hulls: [Hull], frame: Frame, style: Style) -> F64 {
  drawn = greatest(hulls, hull => hull.outward.high)
  overshot = greatest(spots_of(members, frame), spot => spot.outward + F64(style.overshoot))
  max(0.0, max(drawn, overshot))
}

// A tier keeps a little more than a text gap from what's around it. That allows for rounding its
// shift, and leaves each extension line a last step that no number hides.
fn padded_gap(style: Style) -> F64 { F64(style.text_gap) + 2.0 }

fn spots_of(measurements: [Measurement], frame: Frame) -> List<Spot> {
  measurements.flat_map(each => [frame.spot(each.from), frame.spot(each.to)])
}

fn greatest<T>(items: [T], value_of: fn(T) -> F64) -> F64 {
  var most = -F64.infinity()
  for item in items { most = max(most, value_of(item)) }

  most
}

// Returns the places in each tier, with no shift.
fn places_by_tier(
  facing: Facing,
  measurements: [Measurement],
  style: Style,
) -> List<List<(Size, Place)>> {
  claim every tier in result { are_placed(tier, facing, measurements) }

  frame = Frame.of(facing)
  exact = measurements.map(each => Span.between(facing.along(each.from), facing.along(each.to)))
  items = List.filled_by(exact.size, at => {
    span = Span { low: in_units(exact[at].low, facing), high: in_units(exact[at].high, facing) }
    slope_drawing.item_for(span, measurements[at].text, frame)
  })

  stack = stacking.stack(exact, items, measurements.map(each => each.tier), style)

  var by_tier = List<List<(Size, Place)>>()
  for at, tier in stack.tier_of {
    invariant every row in by_tier { are_placed(row, facing, measurements) }

    chain = stack.joined[at]
    crest =
      greatest(spots_of(chain.map(member => measurements[member]), frame), spot => spot.outward)

    by_tier.grow_to(tier + 1, [])
    for link, member in chain {
      span = items[member].span
      fit = stack.fitted[at].fits[link]
      by_tier[tier].push(
        (member, Place { facing, tier, shift: Point { x: 0, y: 0 }, span, crest, fit })
      )
    }
  }

  by_tier
}

fn in_units(along: Int, facing: Facing) -> Int { whole(F64(along) / facing.edge.length()) }
