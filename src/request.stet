// What a caller asks for, and the reasons for refusing it.

import ./geometry { Axis, Point, Side, Span }
import ./rules

// No coordinate or size may be larger, so that a layout's sums fit in an Int. In micrometers, it's
// a kilometer.
pub const max_length = 1_000_000_000

pub type Length = Int where 0 <= it <= max_length

pub const max_tier = 100

// A tier that can be asked for. Tier 0 is the nearest to the object.
pub type Tier = Int where 0 <= it <= max_tier

// The size of a number's text as it's read, before any turning.
pub data TextSize { width: Length, height: Length }

// Where a measurement may go. `anywhere` needs two points that are level or plumb. The others take
// any pair. `along` and `on` measure its width or its height, and `along_slope` its true length.
pub type Placement = anywhere | along(Axis) | on(Side) | along_slope

pub data Measurement {
  from: Point,
  to: Point,
  text: TextSize,
  placement: Placement = :anywhere,

  // It stands in this tier if it can, and otherwise in the first one beyond where it can.
  tier: Tier = 0,
}

// Each case holds a position in the caller's list.
pub type Problem =
  | outline_out_of_range(Int)
  | measurement_out_of_range(Int)
  | slanted(Int)
  | zero_length(Int)

Problem is Shown {
  fn text(self) -> Text {
    match self {
      :outline_out_of_range(at) => "point {at} of the outline has a coordinate beyond ±{max_length}"
      :measurement_out_of_range(at) => "measurement {at} has a coordinate beyond ±{max_length}"
      :slanted(at) =>
        "measurement {at} is slanted, so its placement has to name an axis, a side or the slope"
      :zero_length(at) => "measurement {at} has no length along its axis"
    }
  }
}

// Returns none for a slanted pair whose placement names no axis.
internal fn Measurement.axis(self) -> Axis? {
  match @placement {
    :on(side) => side.axis
    :along(axis) => axis
    :anywhere | :along_slope if @from.y == @to.y => :horizontal
    :anywhere | :along_slope if @from.x == @to.x => :vertical
    :anywhere | :along_slope => none
  }
}

// A slanted pair that asks for the slope is sloped in any drawing. `gathering.is_sloped` says which
// others are.
internal fn Measurement.needs_slope(self) -> Bool { @placement is :along_slope and @axis() is none }

// Whether it's a slanted pair that asks for the slope. A level or plumb pair that asks may get a
// sloped dimension too, so ask its `Dimension` what was drawn.
pub fn Measurement.is_sloped(self) -> Bool { @needs_slope() }

internal fn Measurement.points(self) -> List<Point> { [@from, @to] }

internal fn Measurement.span(self, axis: Axis) -> Span {
  Span.between(axis.along(@from), axis.along(@to))
}

pub fn check(outline: [Point], measurements: [Measurement]) {
  claim succeeds == rules.is_drawable(outline, measurements)
  claim if fails problem { rules.is_true_of(problem, outline, measurements) }

  for at, point in outline {
    if not is_in_range(point) { fail Problem.outline_out_of_range(at) }
  }

  for at, measurement in measurements {
    if not is_in_range(measurement.from) or not is_in_range(measurement.to) {
      fail Problem.measurement_out_of_range(at)
    }

    if measurement.needs_slope() { continue }

    // Guessing an axis could put a true number on the wrong distance.
    axis = measurement.axis() else fail Problem.slanted(at)

    // This is what asking for the wrong axis gives, and its arrows would point at nothing.
    if axis.along(measurement.from) == axis.along(measurement.to) { fail Problem.zero_length(at) }
  }
}

fn is_in_range(point: Point) -> Bool {
  -max_length <= point.x <= max_length and -max_length <= point.y <= max_length
}
