// Tries NOTES.md's other rules on generated drawings: the choices that make a layout tidy. This
// only uses what a caller can see, and works each choice out again in a slow, plain way.

import dimensions { Dimension, Dot, Measurement, Point, Side, Style, TextSize, Tier }
import random
import ./helpers {
  Gap, Sketch, along, with_random_tiers, crowded_chains, extent, measurement_of, outward,
}
import ./helpers { style_of }

test "the choices hold in any style" (sketches: List<Sketch>, gaps: [Gap; 7], is_upright: Bool) {
  expect_choices(sketches.filter_map(measurement_of), style_of(gaps, is_upright))
}

test "the choices hold in crowded drawings" {
  expect_choices(crowded_chains(each(0..60)), Style.for_text_height(12))
}

test "the choices hold in tangled drawings" {
  expect_choices(tangle(each(0..300)), Style.for_text_height(12))
}

test "the choices hold when tiers are asked for" (
  sketches: List<Sketch>,
  gaps: [Gap; 7],
  seed: Int,
) {
  expect_choices(
    with_random_tiers(sketches.filter_map(measurement_of), seed),
    style_of(gaps, false),
  )
}

test "the choices hold in crowded drawings that ask for tiers" {
  seed = each(0..60)
  expect_choices(with_random_tiers(crowded_chains(seed), seed), Style.for_text_height(12))
}

test "the choices hold in tangled drawings that ask for tiers" {
  seed = each(0..300)
  expect_choices(with_random_tiers(tangle(seed), seed), Style.for_text_height(12))
}

// Many spans between a few stops make chains that have spans inside one another's.
fn tangle(seed: Int) -> List<Measurement> {
  var rng = random.new(seed)
  List.filled_by(6 + rng.below(20), _ => {
    low = rng.below(12)
    Measurement {
      from: Point { x: low * 15, y: 0 },
      to: Point { x: (low + 1 + rng.below(6)) * 15, y: 0 },
      text: TextSize { width: rng.below(40), height: 12 },
      placement: :on(:top),
    }
  })
}

fn expect_choices(measurements: [Measurement], style: Style) {
  layout = dimensions.arrange([], measurements, style)
  for side in Side.all {
    members =
      List.filled_by(measurements.size, at => at).filter(at => layout.dimensions[at].side == side)

    drawn = members.map(at => layout.dimensions[at])
    asked = members.map(at => measurements[at].tier)
    expect_chained(drawn, asked)
    expect_no_chains_to_join(drawn, asked)
    expect_first_tiers(drawn, asked, style)
    if side == :top { expect_packed(drawn, measurements, style) }
    for dimension in drawn {
      expect_marks(dimension, drawn, style)
      expect_number_placed(dimension, drawn, style)
    }
  }
}

// Arrows flip outward in a tight span, and two tight spans in a chain share a dot.
fn expect_marks(dimension: Dimension, drawn: [Dimension], style: Style) {
  side = dimension.side
  for end in [dimension.from, dimension.to] {
    stop = along(end.at, side)
    inward = if stop == low(dimension) { 1 } else { -1 }
    neighbor = drawn.first_where(other => {
      if inward > 0 { are_chained(other, dimension) } else { are_chained(dimension, other) }
    })

    is_flipped = is_tight(dimension, style)
    if is_flipped and neighbor is some(other) and is_tight(other, style) {
      expect end.mark == :dot(Dot { center: end.at, radius: style.arrow_half_width })
      continue
    }

    :arrow(head) = end.mark else panic("an arrow was expected")
    base = stop + style.arrow_length * if is_flipped { -inward } else { inward }
    line = outward(end.at, side)
    expect head.corners.map(corner => (along(corner, side), outward(corner, side) - line))
      == [(base, -style.arrow_half_width), (base, Int(style.arrow_half_width))]

    // An arrow always lies on a line, which is its own unless it has a neighbor.
    expect neighbor is not none
      or along(dimension.line.from, side) < base < along(dimension.line.to, side)
  }
}

fn is_tight(dimension: Dimension, style: Style) -> Bool {
  length(dimension) < 2 * style.arrow_length + style.text_gap
}

// A number is centered if it fits, and otherwise goes past a free end, or else is lifted.
fn expect_number_placed(dimension: Dimension, drawn: [Dimension], style: Style) {
  side = dimension.side
  expect dimension.is_text_turned == (side is :left | :right and not style.keeps_text_upright)

  (start, end) = extent(dimension.text, corner => along(corner, side))
  size = end - start
  margin = style.text_gap + if is_tight(dimension, style) { style.arrow_length } else { 0 }

  // These are where it may start, with the one that wins a tie first.
  var choices = List<Int>()
  if size + 2 * style.text_gap <= length(dimension) {
    choices.push((low(dimension) + high(dimension) - size).floor_div(2))
  } else {
    if not drawn.any(next => are_chained(dimension, next)) {
      choices.push(high(dimension) + margin)
    }

    if not drawn.any(one => are_chained(one, dimension)) {
      choices.push(low(dimension) - margin - size)
    }
  }

  stops = drawn.map(low) + drawn.map(high)
  best = choices.min_by(choice => {
    stops.count(stop => choice - style.text_gap < stop < choice + size + style.text_gap)
  })

  expect dimension.leader.is_empty() == (best is not none)
  if best is some(wanted) { expect start == wanted }
}

// Spans are chained as they're paired, unless nesting rules it out.
fn expect_chained(drawn: [Dimension], asked: [Tier]) {
  for (one, next) in pairs_of(drawn, asked) {
    expect are_chained(drawn[one], drawn[next]) == can_share_tier(drawn, one, next)
  }
}

// Where spans meet that ask for one tier, the shortest that ends is paired with the shortest that
// starts, and so on.
fn pairs_of(drawn: [Dimension], asked: [Tier]) -> List<(Int, Int)> {
  var pairs = List<(Int, Int)>()
  by_length = List.filled_by(drawn.size, at => at).sorted_by(at => length(drawn[at]))
  for (stop, tier) in Set.of(by_length.map(at => (high(drawn[at]), asked[at]))) {
    ending = by_length.filter(at => high(drawn[at]) == stop and asked[at] == tier)
    starting = by_length.filter(at => low(drawn[at]) == stop and asked[at] == tier)
    for rank, one in ending { pairs.push((one, starting.get(rank) else break)) }
  }

  pairs
}

// However the spans were paired, only nesting may keep apart two chains that meet end to end and
// ask for the same tier. Those that ask for different ones are never chained.
fn expect_no_chains_to_join(drawn: [Dimension], asked: [Tier]) {
  for one, ending in drawn {
    for next, starting in drawn {
      if asked[one] != asked[next] {
        expect not are_chained(ending, starting)
        continue
      }

      are_loose = high(ending) == low(starting)
        and not drawn.any(other => are_chained(ending, other) or are_chained(other, starting))

      if are_loose { expect not can_share_tier(drawn, one, next) }
    }
  }
}

// A chain stands in the first tier, from the one that it asks for, where those that went before it
// leave it room. The order isn't worked out again if nesting broke a chain, so then any other chain
// may have gone first.
fn expect_first_tiers(drawn: [Dimension], asked: [Tier], style: Style) {
  is_order_known = pairs_of(drawn, asked).all(((one, next)) => are_chained(drawn[one], drawn[next]))
  chains = chains_in_order(drawn)
  members = chains.map(chain => chain.map(at => drawn[at]))
  for rank, own in members {
    earlier = if is_order_known {
      copy members[..rank]
    } else {
      members[..rank] + members[rank + 1..]
    }

    var tier = Int(asked[chains[rank][0]])
    for other in earlier {
      if encloses(own, other) { tier = max(tier, other[0].tier + 1) }
    }

    while earlier.any(other => other[0].tier == tier and are_near(own, other, style)) { tier += 1 }

    expect own[0].tier == tier
  }
}

// The chain whose longest span is shorter goes first, and then the one that starts lower, but none
// goes before a span that it contains.
fn chains_in_order(drawn: [Dimension]) -> List<List<Int>> {
  var pending = List<List<Int>>()
  for at in List
      .filled_by(drawn.size, at => at)
      .sorted_by(at => (low(drawn[at]), length(drawn[at]))) {
    before = pending.find_where(chain => are_chained(drawn[chain[chain.size - 1]], drawn[at]))
    if before is some(chain) { pending[chain].push(at) } else { pending.push([at]) }
  }

  pending.sort_by(chain => chain.map(at => length(drawn[at])).max() else 0)
  var ordered = List<List<Int>>()
  while not pending.is_empty() {
    members = pending.map(chain => chain.map(at => drawn[at]))
    ready = members.find_where(own => not members.any(other => encloses(own, other)))
    ordered.push(pending.remove(ready else panic("chains can't be inside one another")))
  }

  ordered
}

fn encloses(outer: [Dimension], inner: [Dimension]) -> Bool {
  outer.any(one => inner.any(other => contains(one, other)))
}

fn are_near(one: [Dimension], other: [Dimension], style: Style) -> Bool {
  gap = style.text_gap + style.tier_gap
  (start, end) = reach(one, style)
  (other_start, other_end) = reach(other, style)
  start < other_end + gap and other_start < end + gap
}

// A line with a dot is given room for one at each end.
fn reach(chain: [Dimension], style: Style) -> (Int, Int) {
  var stops = List<Int>()
  for each in chain {
    room = if each.from.mark is :dot(_) or each.to.mark is :dot(_) {
      style.arrow_half_width
    } else {
      0
    }

    (start, end) = extent(each.text, corner => along(corner, each.side))
    stops.extend([start, end])
    stops.extend([along(each.line.from, each.side) - room, along(each.line.to, each.side) + room])
  }

  stops.sort()
  (stops[0], stops[stops.size - 1])
}

// The top gives way to no other side, so each of its tiers stands just beyond the last one that
// isn't empty.
fn expect_packed(drawn: [Dimension], measurements: [Measurement], style: Style) {
  border = measurements.map(each => -min(each.from.y, each.to.y)).max() else return
  var start = border + style.point_gap + style.object_gap
  for tier in Set.of(drawn.map(each => each.tier)).keys().sorted() {
    line = start + style.arrow_half_width
    for each in drawn.filter(each => each.tier == tier) {
      expect -each.line.from.y == line
      far = max(-each.text.top, line + style.overshoot)
      start = max(start, far + style.text_gap + style.tier_gap)
    }
  }
}

fn can_share_tier(drawn: [Dimension], one: Int, other: Int) -> Bool {
  not must_be_nearer(drawn, one, other) and not must_be_nearer(drawn, other, one)
}

// Whether nesting puts one dimension nearer than another, with the chains as they are. A path leads
// from a span to those that contain it, and along chains.
fn must_be_nearer(drawn: [Dimension], inner: Int, outer: Int) -> Bool {
  var pending: List<(Int, Bool)> = [(inner, false)], seen = Set<(Int, Bool)>()
  while pending.pop() is some((at, is_farther)) {
    if seen.has((at, is_farther)) { continue }
    seen.add((at, is_farther))
    for next, other in drawn {
      if contains(other, drawn[at]) { pending.push((next, true)) }
      if are_chained(drawn[at], other) or are_chained(other, drawn[at]) {
        pending.push((next, is_farther))
      }
    }
  }

  seen.has((outer, true))
}

fn are_chained(one: Dimension, next: Dimension) -> Bool {
  one.side == next.side and one.tier == next.tier and high(one) == low(next)
}

fn contains(outer: Dimension, inner: Dimension) -> Bool {
  low(outer) <= low(inner) and high(inner) <= high(outer) and length(inner) < length(outer)
}

fn low(dimension: Dimension) -> Int {
  min(along(dimension.from.at, dimension.side), along(dimension.to.at, dimension.side))
}

fn high(dimension: Dimension) -> Int {
  max(along(dimension.from.at, dimension.side), along(dimension.to.at, dimension.side))
}

fn length(dimension: Dimension) -> Int { high(dimension) - low(dimension) }
