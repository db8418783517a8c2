// The terms and lemmas that the proofs in placing.stet use.

part of placing

// One side

type Entry = (Size, Place)

spec fn are_within(items: [Item], side: Side, body: Rect) -> Bool {
  every item in items { item.has_size() and side.along_span(body).covers(item.span) }
}

// Each item has a place, which keeps clear of the body, the other sides and the other items.
spec fn is_side_placed(
  entries: [Entry],
  items: [Item],
  side: Side,
  body: Rect,
  taken: [Rect],
  style: Style,
) -> Bool {
  (every at in 0..items.size { has_entry(entries, at) })
    and (every entry in entries { is_entry_placed(entry, items, side, body, taken, style) })
    and (every one in entries, other in entries { entries_agree(one, other, items, style) })
}

spec fn has_entry(entries: [Entry], at: Int) -> Bool {
  any entry in entries { entry.0 == at }
}

spec fn is_entry_placed(
  entry: Entry,
  items: [Item],
  side: Side,
  body: Rect,
  taken: [Rect],
  style: Style,
) -> Bool {
  entry.0 < items.size
    and entry.1.side == side
    and entry.1.suits(items[entry.0], body, style)
    and every box in taken { entry.1.area(style).is_apart(Area.of(box)) }
}

spec fn entries_agree(one: Entry, other: Entry, items: [Item], style: Style) -> Bool {
  one.0 < items.size
    and other.0 < items.size
    and (one.0 == other.0
      or one.1.agrees_with(other.1, items[one.0].span, items[other.0].span, style))
}

// Whatever stands on the floor, and stays within the reach, is clear of the body and the boxes.
spec fn is_beyond(
  reach: Span,
  floor: Int,
  side: Side,
  body: Rect,
  taken: [Rect],
  style: Style,
) -> Bool {
  floor >= side.far_border(body) + style.point_gap + style.object_gap and every box in taken {
    side.along_span(box).is_apart(reach) or floor > side.far_border(box)
  }
}

// The fits are made for the chain's items.
spec fn is_fitted(
  chain: [Size],
  fitted: FittedChain,
  items: [Item],
  side: Side,
  body: Rect,
  style: Style,
) -> Bool {
  fitted.fits.size == chain.size
    and (every link, fit in fitted.fits {
      chain[link] < items.size
        and fit.suits(items[chain[link]], style)
        and fit.has_arrows_in(side.along_span(body), items[chain[link]].span, style)
        and fitted.covers(fit, style)
    })
    and (every i, one in fitted.fits, j, other in fitted.fits { i == j or one.clears(other) })
}

proof fn chain_is_fitted(
  chain: [Size],
  own: [Item],
  fitted: FittedChain,
  items: [Item],
  side: Side,
  body: Rect,
  style: Style,
) {
  require are_within(items, side, body) and own.size == chain.size
  require every link, member in chain { member < items.size and own[link] == items[member] }
  require fitting.are_fitted(fitted.fits, own, style)
  require every fit in fitted.fits { fitted.covers(fit, style) }
  claim is_fitted(chain, fitted, items, side, body, style)
}

// All that `place_side` has decided. The first three lists have an entry for each chain.
spec data Plan {
  joined: List<chains.Chain>,
  fitted: List<FittedChain>,
  tier_of: List<Size>,
  offsets: List<Int>,
}

spec fn Plan.has_chain(self, at: Int) -> Bool {
  0 <= at < min(@joined.size, min(@fitted.size, @tier_of.size)) and @tier_of[at] < @offsets.size
}

spec fn Plan.gives(self, entry: Entry, at: Int, link: Int, side: Side) -> Bool {
  @has_chain(at)
    and 0 <= link < min(@joined[at].size, @fitted[at].fits.size)
    and entry.0 == @joined[at][link]
    and entry.1.side == side
    and entry.1.tier == @tier_of[at]
    and entry.1.offset == @offsets[@tier_of[at]]
    and entry.1.fit == @fitted[at].fits[link]
}

spec fn Plan.has(self, entry: Entry, side: Side) -> Bool {
  any at, chain in @joined, link in 0..chain.size { @gives(entry, at, link, side) }
}

// How the chain at `at` stands to the one at `other`.
spec fn Plan.is_pair_sound(self, at: Int, other: Int, spans: [Span], style: Style) -> Bool {
  if not (@has_chain(at) and @has_chain(other)) { return false }
  if @tier_of[at] < @tier_of[other] {
    return @offsets[@tier_of[at]] + @fitted[at].depth + style.text_gap
      < @offsets[@tier_of[other]] - style.arrow_half_width
  }

  not chains.encloses(@joined[other], @joined[at], spans)
    and (at == other
      or @tier_of[at] != @tier_of[other]
      or @fitted[at].reach.is_apart(@fitted[other].reach))
}

spec fn Plan.is_sound(
  self,
  items: [Item],
  side: Side,
  body: Rect,
  taken: [Rect],
  style: Style,
) -> Bool {
  (every at, chain in @joined {
    @has_chain(at)
      and is_fitted(chain, @fitted[at], items, side, body, style)
      and is_beyond(
        @fitted[at].reach,
        @offsets[@tier_of[at]] - style.arrow_half_width,
        side,
        body,
        taken,
        style,
      )
  })
    and (every at in 0..@joined.size, other in 0..@joined.size {
      @is_pair_sound(at, other, items.map(item => item.span), style)
    })
}

// A chain comes after those that it encloses, and its reach overlaps theirs, so its tier is beyond.
proof fn stack_is_sound(
  plan: Plan,
  stack: Stack,
  floors: [Int],
  items: [Item],
  side: Side,
  body: Rect,
  taken: [Rect],
  style: Style,
) {
  spec spans = items.map(item => item.span)

  require plan.joined == stack.joined and plan.fitted == stack.fitted
  require plan.tier_of == stack.tier_of and floors.size == stack.fitted.size
  require are_within(items, side, body)
  require stack.is_fitted(spans, items, style) and stack.is_nested(spans)
  require every at, tier in plan.tier_of {
    tier < plan.offsets.size
      and plan.offsets[tier] - style.arrow_half_width >= floors[at]
      and is_beyond(plan.fitted[at].reach, floors[at], side, body, taken, style)
  }

  require every at, tier in plan.tier_of, outer in tier + 1..plan.offsets.size {
    plan.offsets[tier] + plan.fitted[at].depth + style.text_gap
      < plan.offsets[outer] - style.arrow_half_width
  }

  claim plan.is_sound(items, side, body, taken, style)

  prove every at, chain in plan.joined {
    is_fitted(chain, plan.fitted[at], items, side, body, style)
  } by {
    chain_is_fitted(
      chain,
      chain.map(member => items[member]),
      plan.fitted[at],
      items,
      side,
      body,
      style,
    )
  }
}

proof fn plan_is_placed(
  entries: [Entry],
  plan: Plan,
  items: [Item],
  side: Side,
  body: Rect,
  taken: [Rect],
  style: Style,
) {
  require plan.is_sound(items, side, body, taken, style) and are_within(items, side, body)
  require every member in 0..items.size { chains.times_used(plan.joined, member) == 1 }
  require every entry in entries { plan.has(entry, side) }
  require every chain in plan.joined, member in chain { has_entry(entries, member) }
  claim is_side_placed(entries, items, side, body, taken, style)

  prove every entry in entries { is_entry_placed(entry, items, side, body, taken, style) }

  prove every one in entries, other in entries { entries_agree(one, other, items, style) } by {
    prove every at, chain in plan.joined, link in 0..chain.size, other_at, other_chain in plan.joined, other_link in 0..other_chain.size {
      if plan.gives(one, at, link, side) and plan.gives(other, other_at, other_link, side) {
        entries_agree(one, other, items, style)
      }
    } by {
      prove plan.is_pair_sound(at, other_at, items.map(item => item.span), style)
      prove plan.is_pair_sound(other_at, at, items.map(item => item.span), style)
    }
  }
}

// All four sides

spec fn are_positions_of(members: [Size], side: Side, sides: [Side]) -> Bool {
  (every member in members { member < sides.size and sides[member] == side })
    and (every at, chosen in sides { chosen != side or members.has(at) })
}

spec fn is_taken(place: Place, taken: [Rect], style: Style) -> Bool {
  any box in taken { Area.of(box) == place.area(style) }
}

// The claims of `place` hold for the places that have been found so far.
spec fn are_placed(
  places: [Place?],
  measurements: [Measurement],
  sides: [Side],
  body: Rect,
  style: Style,
) -> Bool {
  places.size == measurements.size
    and sides.size == measurements.size
    and (every at, entry in places {
      if entry is some(found) { is_placed(found, measurements[at], sides[at], body, style) }
    })
    and (every i, first in places, j, second in places {
      if i != j and first is some(one) and second is some(other) {
        are_placed_apart(one, other, measurements[i], measurements[j], style)
      }
    })
}

// The entries have been written to their members' places, and nothing else has changed.
spec fn is_filled_in(
  places: [Place?],
  before: [Place?],
  members: [Size],
  entries: [Entry],
) -> Bool {
  places.size == before.size
    and (every entry in entries {
      entry.0 < members.size
        and members[entry.0] < places.size
        and places[members[entry.0]] is not none
    })
    and (every at, now in places {
      now == before[at] or any entry in entries {
        entry.0 < members.size and members[entry.0] == at and now == entry.1
      }
    })
}

proof fn side_is_added(
  places: [Place?],
  before: [Place?],
  members: [Size],
  entries: [Entry],
  items: [Item],
  taken: [Rect],
  side: Side,
  measurements: [Measurement],
  sides: [Side],
  body: Rect,
  style: Style,
) {
  require are_placed(before, measurements, sides, body, style)
  require are_positions_of(members, side, sides) and items.size == members.size
  require every at, member in members { items[at] == item_for(measurements[member], side, style) }
  require every at, entry in before {
    if entry is some(earlier) { sides[at] != side and is_taken(earlier, taken, style) }
  }

  require is_side_placed(entries, items, side, body, taken, style)
  require is_filled_in(places, before, members, entries)
  require every entry in entries { entry.1.tier >= measurements[members[entry.0]].tier }
  claim are_placed(places, measurements, sides, body, style)
  claim every at, entry in places {
    (entry is none) == (before[at] is none and sides[at] != side)
  }

  prove every at, entry in places {
    if entry is some(found) { is_placed(found, measurements[at], sides[at], body, style) }
  }
}
