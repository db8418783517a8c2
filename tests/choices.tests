// Tries NOTES.md's other rules on generated drawings: the choices that make a layout tidy. This
// only uses what a caller can see, and works each choice out again in a slow, plain way.

import dimensions { Dimension, Dot, Measurement, Point, Side, Style, TextSize }
import random
import ./helpers { Gap, Sketch, along, crowded_chains, extent, measurement_of, outward, style_of }

test "the choices hold in any style" (sketches: List<Sketch>, gaps: [Gap; 7], is_upright: Bool) {
  expect_choices(sketches.filter_map(measurement_of), style_of(gaps, is_upright))
}

test "the choices hold in crowded drawings" {
  expect_choices(crowded_chains(each(0..60)), Style.for_text_height(12))
}

// Many spans between a few stops make chains that have spans inside one another's.
test "the choices hold in tangled drawings" {
  var rng = random.new(each(0..300))
  measurements = List.filled_by(6 + rng.below(20), _ => {
    low = rng.below(12)
    Measurement {
      from: Point { x: low * 15, y: 0 },
      to: Point { x: (low + 1 + rng.below(6)) * 15, y: 0 },
      text: TextSize { width: rng.below(40), height: 12 },
      placement: :on(:top),
    }
  })

  expect_choices(measurements, Style.for_text_height(12))
}

fn expect_choices(measurements: [Measurement], style: Style) {
  layout = dimensions.arrange([], measurements, style)
  for side in Side.all {
    drawn = layout.dimensions.filter(each => each.side == side)
    expect_chained(drawn)
    expect_no_chains_to_join(drawn)
    for dimension in drawn {
      expect_marks(dimension, drawn, style)
      expect_number_placed(dimension, drawn, style)
    }
  }
}

// Arrows flip outward in a tight span, and two tight spans in a chain share a dot.
fn expect_marks(dimension: Dimension, drawn: [Dimension], style: Style) {
  side = dimension.side
  for end in [dimension.from, dimension.to] {
    stop = along(end.at, side)
    inward = if stop == low(dimension) { 1 } else { -1 }
    neighbor = drawn.first_where(other => {
      if inward > 0 { are_chained(other, dimension) } else { are_chained(dimension, other) }
    })

    is_flipped = is_tight(dimension, style)
    if is_flipped and neighbor is some(other) and is_tight(other, style) {
      expect end.mark == :dot(Dot { center: end.at, radius: style.arrow_half_width })
      continue
    }

    :arrow(head) = end.mark else panic("an arrow was expected")
    base = stop + style.arrow_length * if is_flipped { -inward } else { inward }
    line = outward(end.at, side)
    expect head.corners.map(corner => (along(corner, side), outward(corner, side) - line))
      == [(base, -style.arrow_half_width), (base, Int(style.arrow_half_width))]

    // An arrow always lies on a line, which is its own unless it has a neighbor.
    expect neighbor is not none
      or along(dimension.line.from, side) < base < along(dimension.line.to, side)
  }
}

fn is_tight(dimension: Dimension, style: Style) -> Bool {
  length(dimension) < 2 * style.arrow_length + style.text_gap
}

// A number is centered if it fits, and otherwise goes past a free end, or else is lifted.
fn expect_number_placed(dimension: Dimension, drawn: [Dimension], style: Style) {
  side = dimension.side
  expect dimension.is_text_turned == (side is :left | :right and not style.keeps_text_upright)

  (start, end) = extent(dimension.text, corner => along(corner, side))
  size = end - start
  margin = style.text_gap + if is_tight(dimension, style) { style.arrow_length } else { 0 }

  // These are where it may start, with the one that wins a tie first.
  var choices = List<Int>()
  if size + 2 * style.text_gap <= length(dimension) {
    choices.push((low(dimension) + high(dimension) - size).floor_div(2))
  } else {
    if not drawn.any(next => are_chained(dimension, next)) {
      choices.push(high(dimension) + margin)
    }

    if not drawn.any(one => are_chained(one, dimension)) {
      choices.push(low(dimension) - margin - size)
    }
  }

  stops = drawn.map(low) + drawn.map(high)
  best = choices.min_by(choice => {
    stops.count(stop => choice - style.text_gap < stop < choice + size + style.text_gap)
  })

  expect dimension.leader.is_empty() == (best is not none)
  if best is some(wanted) { expect start == wanted }
}

// Where spans meet, the shortest that ends is chained to the shortest that starts, and so on,
// unless nesting rules it out.
fn expect_chained(drawn: [Dimension]) {
  for stop in Set.of(drawn.map(high)) {
    by_length = List.filled_by(drawn.size, at => at).sorted_by(at => length(drawn[at]))
    ending = by_length.filter(at => high(drawn[at]) == stop)
    starting = by_length.filter(at => low(drawn[at]) == stop)
    for rank, one in ending {
      next = starting.get(rank) else break
      expect are_chained(drawn[one], drawn[next]) == can_share_tier(drawn, one, next)
    }
  }
}

// However the spans were paired, only nesting may keep apart two chains that meet end to end.
fn expect_no_chains_to_join(drawn: [Dimension]) {
  for one, ending in drawn {
    for next, starting in drawn {
      are_loose = high(ending) == low(starting)
        and not drawn.any(other => are_chained(ending, other) or are_chained(other, starting))

      if are_loose { expect not can_share_tier(drawn, one, next) }
    }
  }
}

fn can_share_tier(drawn: [Dimension], one: Int, other: Int) -> Bool {
  not must_be_nearer(drawn, one, other) and not must_be_nearer(drawn, other, one)
}

// Whether nesting puts one dimension nearer than another, with the chains as they are. A path leads
// from a span to those that contain it, and along chains.
fn must_be_nearer(drawn: [Dimension], inner: Int, outer: Int) -> Bool {
  var pending: List<(Int, Bool)> = [(inner, false)], seen = Set<(Int, Bool)>()
  while pending.pop() is some((at, is_farther)) {
    if seen.has((at, is_farther)) { continue }
    seen.add((at, is_farther))
    for next, other in drawn {
      if contains(other, drawn[at]) { pending.push((next, true)) }
      if are_chained(drawn[at], other) or are_chained(other, drawn[at]) {
        pending.push((next, is_farther))
      }
    }
  }

  seen.has((outer, true))
}

fn are_chained(one: Dimension, next: Dimension) -> Bool {
  one.side == next.side and one.tier == next.tier and high(one) == low(next)
}

fn contains(outer: Dimension, inner: Dimension) -> Bool {
  low(outer) <= low(inner) and high(inner) <= high(outer) and length(inner) < length(outer)
}

fn low(dimension: Dimension) -> Int {
  min(along(dimension.from.at, dimension.side), along(dimension.to.at, dimension.side))
}

fn high(dimension: Dimension) -> Int {
  max(along(dimension.from.at, dimension.side), along(dimension.to.at, dimension.side))
}

fn length(dimension: Dimension) -> Int { high(dimension) - low(dimension) }
