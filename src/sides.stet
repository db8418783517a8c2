// Picks a side of the object for each measurement.

import ./geometry { Axis, Point, Rect, Segment, Side, Span }
import ./nearness
import ./outlines { Ray, walls_of }
import ./request { Measurement }
import ./rules

// What a side costs: how many extension lines meet the outline, and their total length.
type Cost { obstructed: Int = 0, length: Int = 0 }

Cost is Ordered

// A measurement takes the side where fewer of its extension lines meet the outline. If that's a
// tie, it takes the side that's best for its whole group, so that a chain isn't split between two.
// `body` is the box around the object, and the measurements have to have passed `request.check`.
pub fn choose(outline: [Point], body: Rect, measurements: [Measurement]) -> List<Side> {
  claim result.size == measurements.size
  claim every at, side in result { rules.is_allowed(side, measurements[at]) }

  axes = measurements.map(measurement => measurement.axis() else panic("the request was checked"))
  groups = groups_of(measurements, axes)
  walls = walls_of(outline)

  var group_costs = Map<(Int, Side), Cost>(), obstructed = Map<(Int, Side), Int>()
  for at, measurement in measurements {
    // A measurement mustn't draw its group to a side where it won't be itself.
    if asks_for_worse_side(measurement, walls, body) { continue }

    for side in sides_along(axes[at]) {
      cost = cost_of(measurement, side, walls, body)
      obstructed[(at, side)] = cost.obstructed

      edit total = group_costs.get_or_insert((groups[at], side), Cost {})
      total.obstructed += cost.obstructed
      total.length += cost.length
    }
  }

  List.filled_by(measurements.size, at => {
    if measurements[at].placement is :on(side) { return side }
    best = sides_along(axes[at]).min_by(side => {
      group = group_costs[(groups[at], side)]
      (obstructed[(at, side)], group.obstructed, group.length)
    })

    best else panic("an axis has two sides")
  })
}

// The first of the two wins a tie.
table sides_along(axis: Axis) -> [Side; 2] {
  :horizontal => [:bottom, :top]
  :vertical   => [:left, :right]
}

fn asks_for_worse_side(measurement: Measurement, walls: [Segment], body: Rect) -> Bool {
  :on(asked) = measurement.placement else return false
  cost = cost_of(measurement, asked, walls, body)
  sides_along(asked.axis).any(side => cost_of(measurement, side, walls, body) < cost)
}

fn cost_of(measurement: Measurement, side: Side, walls: [Segment], body: Rect) -> Cost {
  ends = [measurement.from, measurement.to]
  Cost {
    obstructed: ends.count(end => is_obstructed(end, side, walls)),
    length: ends.sum(end => side.outward_span(body).high - side.outward(end)),
  }
}

// Whether a line from the point out to the side would cross the outline, or touch or run along it.
// A slope that the point is near doesn't count, since rounding may have put the point behind it.
fn is_obstructed(point: Point, side: Side, walls: [Segment]) -> Bool {
  ray = Ray { point, along: side.point(1, 0), outward: side.point(0, 1) }
  axis = side.axis
  walls.any(wall => {
    // Most walls are nowhere near, and this says so faster than the ray can.
    span = Span.between(axis.along(wall.from), axis.along(wall.to))
    span.low <= axis.along(point) <= span.high
      and ray.meets(wall)
      and not (wall.is_slanted() and nearness.is_near_wall(point, wall))
  })
}

// Measurements on one axis are in a group if they share a point, directly or through others.
// Returns a number for each measurement, which is the same for all of its group.
fn groups_of(measurements: [Measurement], axes: [Axis]) -> List<Int> {
  var users = Map<(Axis, Point), List<Int>>()
  for at, measurement in measurements {
    for end in [measurement.from, measurement.to] {
      users.get_or_insert((axes[at], end), []).push(at)
    }
  }

  var groups = List.filled_by(measurements.size, at => at)
  for first in 0..measurements.size {
    var pending: List<Int> = [first]
    while pending.pop() is some(at) {
      decreases (users.size, pending.size)

      for end in [measurements[at].from, measurements[at].to] {
        // A point is removed when it's first reached, so a later search finds nothing there.
        if users.swap_remove((axes[at], end)) is some(neighbors) {
          for neighbor in neighbors { groups[neighbor] = first }
          pending.extend(neighbors)
        }
      }
    }
  }

  groups
}
