// Finds each measurement its place around the object, one side at a time.

import ./fitting { Fit, Item }
import ./geometry { Rect, Side, Span }
import ./request { Measurement }
import ./style { Style }
import ./tiers { Block }

// `offset` is the outward coordinate of the dimension line.
pub data Place { side: Side, tier: Size, offset: Int, fit: Fit }

// Returns a place for each measurement, on the side that `sides` has for it.
pub fn place(measurements: [Measurement], sides: [Side], body: Rect, style: Style) -> List<Place> {
  var places = List<Place?>.filled(measurements.size, none)
  for side in Side.all {
    var members = List<Size>()
    for at, chosen in sides {
      if chosen == side { members.push(at) }
    }

    members.sort_by(at => measurements[at].span(side.axis).length())

    items = members.map(at => item_for(measurements[at], side, style))
    for at, found in place_side(items, side, body, style) { places[members[at]] = found }
  }

  places.map(found => found else panic("every measurement is on one of the sides"))
}

pub fn is_text_turned(side: Side, style: Style) -> Bool {
  side.axis == :vertical and not style.keeps_text_upright
}

// The box that the number fills.
pub fn Place.text(self) -> Rect {
  outward = Span { low: @offset + @fit.text_outward.low, high: @offset + @fit.text_outward.high }
  @side.rect(@fit.text_along, outward)
}

// The box around the dimension line, its arrows and its number.
pub fn Place.bounds(self, style: Style) -> Rect {
  outward = Span { low: @offset - style.arrow_half_width, high: @offset + @fit.depth(style) }
  @side.rect(@fit.reach(), outward)
}

fn item_for(measurement: Measurement, side: Side, style: Style) -> Item {
  span = measurement.span(side.axis)
  text = measurement.text
  if side.axis == :horizontal or is_text_turned(side, style) {
    Item { span, text_length: text.width, text_depth: text.height }
  } else {
    Item { span, text_length: text.height, text_depth: text.width }
  }
}

// The items have to be in order of length.
fn place_side(items: [Item], side: Side, body: Rect, style: Style) -> List<Place> {
  fits = items.map(item => fitting.fit(item, style))
  blocks =
    List.filled_by(items.size, at => { Block { spans: [items[at].span], reach: fits[at].reach() } })

  tier_of = tiers.assign(blocks, style.text_gap + style.tier_gap)
  offsets = tier_offsets(fits, tier_of, side.outward_span(body).high, style)
  List.filled_by(items.size, at => {
    Place { side, tier: tier_of[at], offset: offsets[tier_of[at]], fit: fits[at] }
  })
}

// Returns the outward coordinate of each tier's dimension lines. `edge` is that of the object.
fn tier_offsets(fits: [Fit], tier_of: [Size], edge: Int, style: Style) -> List<Int> {
  var depths = List<Int>()
  for at, tier in tier_of {
    if tier >= depths.size { depths.grow_to(tier + 1, 0) }
    depths[tier] = max(depths[tier], fits[at].depth(style))
  }

  var offsets = List<Int>(), start = edge + style.point_gap + style.object_gap
  for depth in depths {
    offset = start + style.arrow_half_width
    offsets.push(offset)
    start = offset + depth + style.text_gap + style.tier_gap
  }

  offsets
}
