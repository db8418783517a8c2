// Tries NOTES.md's other rules on generated drawings: the choices that make a layout tidy. This
// only uses what a caller can see, and works each choice out again in a slow, plain way.

import dimensions { Dimension, Dot, Measurement, Point, Side, Style, TextSize }
import random
import ./helpers { Gap, Sketch, along, crowded_chains, extent, measurement_of, outward, style_of }

test "the choices hold in any style" (sketches: List<Sketch>, gaps: [Gap; 7], is_upright: Bool) {
  expect_choices(sketches.filter_map(measurement_of), style_of(gaps, is_upright))
}

test "the choices hold in crowded drawings" {
  expect_choices(crowded_chains(each(0..60)), Style.for_text_height(12))
}

// Many spans between a few stops make chains that have spans inside one another's.
test "the choices hold in tangled drawings" {
  var rng = random.new(each(0..300))
  measurements = List.filled_by(6 + rng.below(20), _ => {
    low = rng.below(12)
    Measurement {
      from: Point { x: low * 15, y: 0 },
      to: Point { x: (low + 1 + rng.below(6)) * 15, y: 0 },
      text: TextSize { width: rng.below(40), height: 12 },
      placement: :on(:top),
    }
  })

  expect_choices(measurements, Style.for_text_height(12))
}

fn expect_choices(measurements: [Measurement], style: Style) {
  layout = dimensions.arrange([], measurements, style)
  for side in Side.all {
    expect_chained(layout.dimensions.filter(each => each.side == side))
  }
}

// Where spans meet, the shortest that ends is chained to the shortest that starts, and so on,
// unless nesting rules it out.
fn expect_chained(drawn: [Dimension]) {
  for stop in Set.of(drawn.map(high)) {
    by_length = List.filled_by(drawn.size, at => at).sorted_by(at => length(drawn[at]))
    ending = by_length.filter(at => high(drawn[at]) == stop)
    starting = by_length.filter(at => low(drawn[at]) == stop)
    for rank, one in ending {
      for other_rank, other in starting {
        is_wanted = rank == other_rank
          and not must_be_nearer(drawn, one, other)
          and not must_be_nearer(drawn, other, one)

        expect are_chained(drawn[one], drawn[other]) == is_wanted
      }
    }
  }
}

// Whether nesting puts one dimension nearer than another, with the chains as they are. A path leads
// from a span to those that contain it, and along chains.
fn must_be_nearer(drawn: [Dimension], inner: Int, outer: Int) -> Bool {
  var pending: List<(Int, Bool)> = [(inner, false)], seen = Set<(Int, Bool)>()
  while pending.pop() is some((at, is_farther)) {
    if seen.has((at, is_farther)) { continue }
    seen.add((at, is_farther))
    for next, other in drawn {
      if contains(other, drawn[at]) { pending.push((next, true)) }
      if are_chained(drawn[at], other) or are_chained(other, drawn[at]) {
        pending.push((next, is_farther))
      }
    }
  }

  seen.has((outer, true))
}

fn are_chained(one: Dimension, next: Dimension) -> Bool {
  one.side == next.side and one.tier == next.tier and high(one) == low(next)
}

fn contains(outer: Dimension, inner: Dimension) -> Bool {
  low(outer) <= low(inner) and high(inner) <= high(outer) and length(inner) < length(outer)
}

fn low(dimension: Dimension) -> Int {
  min(along(dimension.from.at, dimension.side), along(dimension.to.at, dimension.side))
}

fn high(dimension: Dimension) -> Int {
  max(along(dimension.from.at, dimension.side), along(dimension.to.at, dimension.side))
}

fn length(dimension: Dimension) -> Int { high(dimension) - low(dimension) }
