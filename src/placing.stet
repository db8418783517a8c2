// Finds each measurement its place around the object, one side at a time.

import ./chains
import ./fitting { Fit, FittedChain, Item }
import ./geometry { Rect, Side, Span }
import ./request { Measurement }
import ./rules
import ./style { Style }
import ./tiers { Block }

// `offset` is the outward coordinate of the dimension line.
pub data Place { side: Side, tier: Size, offset: Int, fit: Fit }

// The room that one tier needs.
type Band { floor: Int, depth: Int }

// Returns a place for each measurement, on the side that `sides` has for it.
pub fn place(measurements: [Measurement], sides: [Side], body: Rect, style: Style) -> List<Place> {
  require sides.size == measurements.size
  proved require every at, side in sides { can_go_on(measurements[at], side, body) }
  claim result.size == measurements.size
  claim every at, found in result { found.side == sides[at] }

  var places = List<Place?>.filled(measurements.size, none)
  for side in Side.all {
    invariant are_on_sides(places, sides)

    var members = List<Size>()
    for at, chosen in sides {
      invariant every member in members { member < at and sides[member] == side }

      if chosen == side { members.push(at) }
    }

    items = members.map(at => item_for(measurements[at], side, style))
    taken = places.filter_map(earlier => earlier.map(each => each.bounds(style)))
    for (at, found) in place_side(items, side, body, taken, style) { places[members[at]] = found }
  }

  places.map(found => found else panic("every measurement is on one of the sides"))
}

// The measurement has some length along the side, and its points are in the body.
pub spec fn can_go_on(measurement: Measurement, side: Side, body: Rect) -> Bool {
  side.axis.along(measurement.from) != side.axis.along(measurement.to)
    and rules.holds(body, measurement.from)
    and rules.holds(body, measurement.to)
}

spec fn are_on_sides(places: [Place?], sides: [Side]) -> Bool {
  places.size == sides.size and every at, entry in places {
    if entry is some(found) { found.side == sides[at] }
  }
}

pub fn is_text_turned(side: Side, style: Style) -> Bool {
  side.axis == :vertical and not style.keeps_text_upright
}

// The box that the number fills.
pub fn Place.text(self) -> Rect {
  outward = Span { low: @offset + @fit.text_outward.low, high: @offset + @fit.text_outward.high }
  @side.rect(@fit.text_along, outward)
}

// The box around the dimension line, its arrows and its number.
pub fn Place.bounds(self, style: Style) -> Rect {
  outward = Span { low: @offset - style.arrow_half_width, high: @offset + @fit.depth(style) }
  @side.rect(@fit.reach(style), outward)
}

fn item_for(measurement: Measurement, side: Side, style: Style) -> Item {
  span = measurement.span(side.axis)
  text = measurement.text
  if side.axis == :horizontal or is_text_turned(side, style) {
    Item { span, text_length: text.width, text_depth: text.height }
  } else {
    Item { span, text_length: text.height, text_depth: text.width }
  }
}

// Returns each item's position in the list, and its place. `taken` is what the sides before this
// one have filled.
fn place_side(
  items: [Item],
  side: Side,
  body: Rect,
  taken: [Rect],
  style: Style,
) -> List<(Size, Place)> {
  proved require every item in items { item.has_size() }
  claim every found in result { found.1.side == side }

  joined = chains.join(items.map(item => item.span))
  stops = items.map(item => item.span.low) + items.map(item => item.span.high)
  fitted = joined.map(chain => fitting.fit_chain(chain.map(at => items[at]), stops, style))
  blocks = List.filled_by(joined.size, at => {
    Block { spans: joined[at].map(member => items[member].span), reach: fitted[at].reach }
  })

  tier_of = tiers.assign(blocks, style.clearance())
  floors = fitted.map(chain => floor_under(chain.reach, side, body, taken, style))
  offsets = tier_offsets(fitted, floors, tier_of, style)

  var places = List<(Size, Place)>()
  for at, tier in tier_of {
    for link, fit in fitted[at].fits {
      places.push((joined[at][link], Place { side, tier, offset: offsets[tier], fit }))
    }
  }

  places
}

// The nearest that a chain may come to the object. A chain that runs past a corner has to go beyond
// anything that the adjoining side has put there.
fn floor_under(reach: Span, side: Side, body: Rect, taken: [Rect], style: Style) -> Int {
  var floor = side.outward_span(body).high + style.point_gap + style.object_gap
  for box in taken {
    if side.along_span(box).widened(style.text_gap).overlaps(reach) {
      floor = max(floor, side.outward_span(box).high + style.clearance())
    }
  }

  floor
}

// Returns the outward coordinate of each tier's dimension lines.
fn tier_offsets(fitted: [FittedChain], floors: [Int], tier_of: [Size], style: Style) -> List<Int> {
  var bands = List<Band>()
  for at, tier in tier_of {
    // A tier is only used once all of those inside it have been.
    if tier == bands.size {
      bands.push(Band { floor: floors[at], depth: fitted[at].depth })
    }

    edit band = bands[tier]
    band.floor = max(band.floor, floors[at])
    band.depth = max(band.depth, fitted[at].depth)
  }

  var offsets = List<Int>()
  for tier, band in bands {
    var start = band.floor
    if tier > 0 {
      start = max(start, offsets[tier - 1] + bands[tier - 1].depth + style.clearance())
    }

    offsets.push(start + style.arrow_half_width)
  }

  offsets
}
