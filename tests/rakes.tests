// Tries what a workshop would notice on generated windows whose points are rounded on to a rake.
// It's all judged against the rake itself, whatever edges the dimensions are given.

import dimensions { Dimension, Measurement, Point, Segment, Style }
import random
import /src/fixtures { workshop_text }
import ./helpers { with_random_tiers }
import ./slope_helpers { cross, dot, is_slanted, length, minus, turned }

// The usual distance to a first tier is 29.
const style = Style.for_text_height(20)

// The rake is the only wall that slopes. `stops` are along it, in order.
data Window { outline: List<Point>, rake: Segment, stops: List<Point> }

test "sizes on one rake line up and nest" { expect_tidy(each(0..300)) }

test "sizes on any rake line up and nest" (seed: Int) { expect_tidy(seed) }

test "widths and heights on a rake don't go through the object, however their points round" {
  expect_on_open_side(each(0..300))
}

test "widths and heights on any rake don't go through the object" (seed: Int) {
  expect_on_open_side(seed)
}

fn expect_on_open_side(seed: Int) {
  window = window_of(seed)

  // From beside a corner, a line may meet the next wall too.
  stops = window.stops.filter(stop => {
    [window.rake.from, window.rake.to].all(corner => stop.x != corner.x and stop.y != corner.y)
  })

  for axis in dimensions.Axis.all {
    measurements = List
      .filled_by(max(stops.size - 1, 0), at => {
        Measurement {
          from: stops[at],
          to: stops[at + 1],
          text: workshop_text,
          placement: :along(axis),
        }
      })
      .filter(each => if axis == :horizontal {
        each.from.x != each.to.x
      } else {
        each.from.y != each.to.y
      })

    for each in dimensions.arrange(window.outline, measurements, style).dimensions {
      expect window.beyond(each.from.at) > 0.0
    }
  }
}

fn expect_tidy(seed: Int) {
  window = window_of(seed)
  var rng = random.new(seed)
  stops = window.stops
  var pairs = List.filled_by(stops.size - 1, at => (at, at + 1))
  for _ in 0..rng.below(5) { pairs.push((rng.below(stops.size), rng.below(stops.size))) }

  plain = pairs
    .map(((from, to)) => Measurement {
      from: stops[from],
      to: stops[to],
      text: workshop_text,
      placement: :along_slope,
    })
    .filter(each => each.from != each.to)

  measurements = if rng.below(2) == 0 { plain } else { with_random_tiers(plain, seed) }
  drawn = dimensions.arrange(window.outline, measurements, style).dimensions
  shifts = List.filled_by(drawn.size, at => minus(drawn[at].from.at, measurements[at].from))
  spans = measurements.map(each => {
    [each.from, each.to].map(end => dot(end, minus(window.rake.to, window.rake.from))).sorted()
  })

  // On a slight slope, pairs may round to level or plumb. If they all do, they only have to nest.
  follows_rake = plain.any(is_slanted)
  for at, one in drawn {
    if follows_rake and drawn.all(other => one.tier <= other.tier) {
      expect (window.beyond(one.from.at) - 29.0).abs() < 3.0
    }

    for other_at, other in drawn {
      if follows_rake and one.tier == other.tier { expect shifts[at] == shifts[other_at] }

      (inner, outer) = (spans[at], spans[other_at])
      is_contained = outer[0] <= inner[0] and inner[1] <= outer[1] and inner != outer
      if is_contained or one.tier < other.tier {
        expect window.beyond(one.from.at) + 20.0 < window.beyond(other.from.at)
      }
    }
  }
}

// It's turned or mirrored in any way, and its corners are listed in either direction.
fn window_of(seed: Int) -> Window {
  var rng = random.new(seed)
  run = 200 + rng.below(1000)
  rise = 1 + rng.below(if rng.below(3) == 0 { 12 } else { run })
  flat = [0, 200][rng.below(2)]
  corners = [(-flat, 0), (0, 0), (run, rise), (run, rise + 700), (-flat, rise + 700)]

  var stops = List<(Int, Int)>(), x = [0, rng.below(run / 2)][rng.below(2)]
  while x < run and stops.size < 10 {
    stops.push((x, (2 * x * rise + run) / (2 * run)))
    x += 10 + rng.below([60, run / 4][rng.below(2)])
  }

  if rng.below(3) == 0 { stops.push((run, rise)) }

  turn = rng.below(8)
  outline = corners.map(corner => turned(corner, turn))
  Window {
    outline: if rng.below(2) == 0 { outline } else { outline.reversed() },
    rake: Segment { from: outline[1], to: outline[2] },
    stops: stops.map(stop => turned(stop, turn)),
  }
}

// How far the point is from the rake's line, on the side that's away from the window.
fn Window.beyond(self, point: Point) -> F64 {
  step = minus(@rake.to, @rake.from)
  inward = @outline.sum(corner => cross(step, minus(corner, @rake.from))).sign()
  F64(-inward * cross(step, minus(point, @rake.from))) / length(step)
}
