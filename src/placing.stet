// Finds each measurement its place around the object, one side at a time.

part proofs/placing

import ./chains
import ./fitting { Fit, FittedChain, Item }
import ./geometry { Rect, Side, Span }
import ./request { Measurement, Tier }
import ./rules
import ./stacking { Stack }
import ./style { Style }

// `offset` is the outward coordinate of the dimension line.
pub data Place { side: Side, tier: Size, offset: Int, fit: Fit }

// The room that one tier needs.
type Band { floor: Int, depth: Int }

// A box whose coordinates can't overflow.
pub spec data Area { left: Int, top: Int, right: Int, bottom: Int }

pub spec fn Area.of(box: Rect) -> Area {
  Area { left: box.left, top: box.top, right: box.right, bottom: box.bottom }
}

pub spec fn Area.is_apart(self, other: Area) -> Bool {
  @right < other.left or other.right < @left or @bottom < other.top or other.bottom < @top
}

// What `Place.bounds` returns.
pub spec fn Place.area(self, style: Style) -> Area {
  start = @fit.start(style)
  end = @fit.end(style)
  near = @offset - style.arrow_half_width
  far = @offset + @fit.depth(style)
  match @side {
    :top => Area { left: start, top: -far, right: end, bottom: -near }
    :bottom => Area { left: start, top: near, right: end, bottom: far }
    :left => Area { left: -far, top: start, right: -near, bottom: end }
    :right => Area { left: near, top: start, right: far, bottom: end }
  }
}

// The measurement has some length along the side, and its points are in the body.
pub spec fn can_go_on(measurement: Measurement, side: Side, body: Rect) -> Bool {
  side.axis.along(measurement.from) != side.axis.along(measurement.to)
    and rules.holds(body, measurement.from)
    and rules.holds(body, measurement.to)
}

// The place is made for the item, and is beyond the body.
pub spec fn Place.suits(self, item: Item, body: Rect, style: Style) -> Bool {
  @fit.suits(item, style)
    and @fit.has_arrows_in(@side.along_span(body), item.span, style)
    and @offset - style.arrow_half_width
      >= @side.far_border(body) + style.point_gap + style.object_gap
}

// The two places keep out of each other's way, and this one is nearer if its span is in the
// other's.
pub spec fn Place.agrees_with(
  self,
  other: Place,
  span: Span,
  other_span: Span,
  style: Style,
) -> Bool {
  if @side != other.side { return @area(style).is_apart(other.area(style)) }
  if @tier < other.tier { return @ends_before(other, style) }
  not span.is_inside(other_span)
    and if @tier == other.tier {
      @offset == other.offset and @fit.clears(other.fit)
    } else {
      other.ends_before(self, style)
    }
}

pub spec fn Place.ends_before(self, outer: Place, style: Style) -> Bool {
  @offset + @fit.depth(style) + style.text_gap < outer.offset - style.arrow_half_width
}

// Returns a place for each measurement, on the side that `sides` has for it.
pub fn place(measurements: [Measurement], sides: [Side], body: Rect, style: Style) -> List<Place> {
  require sides.size == measurements.size
  proved require every at, side in sides { can_go_on(measurements[at], side, body) }
  claim result.size == measurements.size
  claim every at, found in result { is_placed(found, measurements[at], sides[at], body, style) }
  claim every i, one in result, j, other in result {
    i == j or are_placed_apart(one, other, measurements[i], measurements[j], style)
  }

  var places = List<Place?>.filled(measurements.size, none)
  for done, side in Side.all {
    // The sides so far keep every rule, and the next one stays clear of what they've taken.
    invariant are_placed(places, measurements, sides, body, style)
    invariant every at, entry in places { (entry is none) == (Int(sides[at]) >= done) }

    members = positions_of(side, sides)
    items = members.map(at => item_for(measurements[at], side, style))
    taken = places.filter_map(earlier => earlier.map(each => each.bounds(style)))
    asked = members.map(at => measurements[at].tier)
    found = place_side(items, asked, side, body, taken, style)

    spec before = places
    for count, (at, each) in found {
      invariant is_filled_in(places, before, members, found[..count])

      places[members[at]] = each
    }

    proof side_is_added(
      places, before, members, found, items, taken, side, measurements, sides, body, style,
    )
  }

  // No measurement is left out, so this never panics.
  prove every found in places { found is not none }
  places.map(found => found else panic("every measurement is on one of the sides"))
}

pub spec fn is_placed(
  place: Place,
  measurement: Measurement,
  side: Side,
  body: Rect,
  style: Style,
) -> Bool {
  place.side == side
    and place.tier >= measurement.tier
    and place.suits(item_for(measurement, side, style), body, style)
}

pub spec fn are_placed_apart(
  one: Place,
  other: Place,
  measurement: Measurement,
  other_measurement: Measurement,
  style: Style,
) -> Bool {
  one.agrees_with(
    other,
    measurement.span(one.side.axis),
    other_measurement.span(other.side.axis),
    style,
  )
}

fn positions_of(side: Side, sides: [Side]) -> List<Size> {
  claim are_positions_of(result, side, sides)

  var members = List<Size>()
  for at, chosen in sides {
    if chosen == side { members.push(at) }
  }

  members
}

pub fn is_text_turned(side: Side, style: Style) -> Bool {
  side.axis == :vertical and not style.keeps_text_upright
}

// The box that the number fills.
pub fn Place.text(self) -> Rect {
  outward = Span { low: @offset + @fit.text_outward.low, high: @offset + @fit.text_outward.high }
  @side.rect(@fit.text_along, outward)
}

// The box around the dimension line, its arrows and its number.
pub fn Place.bounds(self, style: Style) -> Rect {
  claim Area.of(result) == @area(style)

  outward = Span { low: @offset - style.arrow_half_width, high: @offset + @fit.depth(style) }
  @side.rect(@fit.reach(style), outward)
}

pub fn item_for(measurement: Measurement, side: Side, style: Style) -> Item {
  span = measurement.span(side.axis)
  text = measurement.text
  if side.axis == :horizontal or is_text_turned(side, style) {
    Item { span, text_length: text.width, text_depth: text.height }
  } else {
    Item { span, text_length: text.height, text_depth: text.width }
  }
}

// Returns each item's position in the list, and its place. `taken` is what the sides before this
// one have filled.
fn place_side(
  items: [Item],
  asked: [Tier],
  side: Side,
  body: Rect,
  taken: [Rect],
  style: Style,
) -> List<(Size, Place)> {
  proved require are_within(items, side, body) and asked.size == items.size
  claim is_side_placed(result, items, side, body, taken, style)
  claim every entry in result { entry.0 < asked.size and entry.1.tier >= asked[entry.0] }

  stack = stacking.stack(items.map(item => item.span), items, asked, style)
  floors = stack.fitted.map(chain => floor_under(chain.reach, side, body, taken, style))
  offsets = tier_offsets(stack.fitted, floors, stack.tier_of, style)

  // The rules now hold between whole chains. The loop only hands each member its share.
  spec plan = Plan { joined: stack.joined, fitted: stack.fitted, tier_of: stack.tier_of, offsets }
  proof stack_is_sound(plan, stack, floors, items, side, body, taken, style)

  var places = List<(Size, Place)>()
  for at, tier in stack.tier_of {
    for link, fit in stack.fitted[at].fits {
      invariant every entry in places { plan.has(entry, side) }

      places.push((stack.joined[at][link], Place { side, tier, offset: offsets[tier], fit }))
    }
  }

  proof plan_is_placed(places, plan, items, side, body, taken, style)
  places
}

// The nearest that a chain may come to the object. A chain that runs past a corner has to go beyond
// anything that the adjoining side has put there.
fn floor_under(reach: Span, side: Side, body: Rect, taken: [Rect], style: Style) -> Int {
  claim is_beyond(reach, result, side, body, taken, style)

  var floor = side.outward_span(body).high + style.point_gap + style.object_gap
  for box in taken {
    if side.along_span(box).widened(style.text_gap).overlaps(reach) {
      floor = max(floor, side.outward_span(box).high + style.clearance())
    }
  }

  floor
}

// Returns the outward coordinate of each tier's dimension lines. An empty tier takes no room.
fn tier_offsets(fitted: [FittedChain], floors: [Int], tier_of: [Size], style: Style) -> List<Int> {
  proved require fitted.size == tier_of.size and floors.size == tier_of.size
  proved require every chain in fitted { chain.depth >= 0 }
  claim every at, tier in tier_of {
    tier < result.size and result[tier] - style.arrow_half_width >= floors[at]
  }

  claim every at, tier in tier_of, outer in tier + 1..result.size {
    result[tier] + fitted[at].depth + style.text_gap < result[outer] - style.arrow_half_width
  }

  var bands = List<Band?>()
  for at, tier in tier_of {
    invariant every entry in bands {
      if entry is some(band) { band.depth >= 0 }
    }

    invariant every done, used in tier_of[..at] {
      used < bands.size
        and bands[used] is some(band)
        and band.floor >= floors[done]
        and band.depth >= fitted[done].depth
    }

    bands.grow_to(tier + 1, none)
    band = bands[tier] else Band { floor: floors[at], depth: 0 }
    bands[tier] = Band {
      floor: max(band.floor, floors[at]),
      depth: max(band.depth, fitted[at].depth),
    }
  }

  // `start` is the nearest that the next tier may come.
  var offsets = List<Int>(), start = floors.min() else return []
  for entry in bands {
    if entry is some(band) { start = max(start, band.floor) }
    offset = start + style.arrow_half_width
    offsets.push(offset)
    if entry is some(band) { start = offset + band.depth + style.clearance() }
  }

  offsets
}
