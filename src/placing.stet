// Finds each measurement its place around the object, one side at a time.

import ./chains
import ./fitting { Fit, FittedChain, Item }
import ./geometry { Rect, Side, Span }
import ./request { Measurement }
import ./style { Style }
import ./tiers { Block }

// `offset` is the outward coordinate of the dimension line.
pub data Place { side: Side, tier: Size, offset: Int, fit: Fit }

// Returns a place for each measurement, on the side that `sides` has for it.
pub fn place(measurements: [Measurement], sides: [Side], body: Rect, style: Style) -> List<Place> {
  var places = List<Place?>.filled(measurements.size, none)
  for side in Side.all {
    var members = List<Size>()
    for at, chosen in sides {
      if chosen == side { members.push(at) }
    }

    items = members.map(at => item_for(measurements[at], side, style))
    for (at, found) in place_side(items, side, body, style) { places[members[at]] = found }
  }

  places.map(found => found else panic("every measurement is on one of the sides"))
}

pub fn is_text_turned(side: Side, style: Style) -> Bool {
  side.axis == :vertical and not style.keeps_text_upright
}

// The box that the number fills.
pub fn Place.text(self) -> Rect {
  outward = Span { low: @offset + @fit.text_outward.low, high: @offset + @fit.text_outward.high }
  @side.rect(@fit.text_along, outward)
}

// The box around the dimension line, its arrows and its number.
pub fn Place.bounds(self, style: Style) -> Rect {
  outward = Span { low: @offset - style.arrow_half_width, high: @offset + @fit.depth(style) }
  @side.rect(@fit.reach(style), outward)
}

fn item_for(measurement: Measurement, side: Side, style: Style) -> Item {
  span = measurement.span(side.axis)
  text = measurement.text
  if side.axis == :horizontal or is_text_turned(side, style) {
    Item { span, text_length: text.width, text_depth: text.height }
  } else {
    Item { span, text_length: text.height, text_depth: text.width }
  }
}

// Returns each item's position in the list, and its place.
fn place_side(items: [Item], side: Side, body: Rect, style: Style) -> List<(Size, Place)> {
  joined = chains.join(items.map(item => item.span))
  stops = items.map(item => item.span.low) + items.map(item => item.span.high)
  fitted = joined.map(chain => fitting.fit_chain(chain.map(at => items[at]), stops, style))
  blocks = List.filled_by(joined.size, at => {
    Block { spans: joined[at].map(member => items[member].span), reach: fitted[at].reach }
  })

  tier_of = tiers.assign(blocks, style.text_gap + style.tier_gap)
  offsets = tier_offsets(fitted, tier_of, side.outward_span(body).high, style)

  var places = List<(Size, Place)>()
  for at, tier in tier_of {
    for link, fit in fitted[at].fits {
      places.push((joined[at][link], Place { side, tier, offset: offsets[tier], fit }))
    }
  }

  places
}

// Returns the outward coordinate of each tier's dimension lines. `edge` is that of the object.
fn tier_offsets(fitted: [FittedChain], tier_of: [Size], edge: Int, style: Style) -> List<Int> {
  var depths = List<Int>()
  for at, tier in tier_of {
    if tier >= depths.size { depths.grow_to(tier + 1, 0) }
    depths[tier] = max(depths[tier], fitted[at].depth)
  }

  var offsets = List<Int>(), start = edge + style.point_gap + style.object_gap
  for depth in depths {
    offset = start + style.arrow_half_width
    offsets.push(offset)
    start = offset + depth + style.text_gap + style.tier_gap
  }

  offsets
}
