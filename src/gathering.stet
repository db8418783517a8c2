// Gathers sloped measurements on to edges. An edge is the straight line that some of them share.
// It's given as a segment that runs from left to right, but it goes on without end.

part proofs/gathering

import ./geometry { Point, Segment }
import ./nearness { is_near_line, is_near_wall }
import ./outlines { walls_of }
import ./request { Measurement }
import ./slope_rules

// `members` are positions in the list of measurements, in order.
pub data Group { edge: Segment, members: List<Size> }

// Returns the edges, in the order that they're started. Only a slanted pair starts one.
pub fn edges_for(outline: [Point], measurements: [Measurement]) -> List<Segment> {
  claim every rake in 0..outline.size {
    if slope_rules.are_on_one_rake(measurements, outline, rake) {
      is_one_for_all(result, measurements)
    }
  }

  var longest_first = measurements.filter(each => each.needs_slope())
  if longest_first.is_empty() { return [] }
  longest_first.sort_by(each => -line_of(each).squared_length())

  rakes = walls_of(outline).filter(wall => wall.is_slanted())
  var edges = List<Segment>()
  for each in longest_first {
    // On one rake, the first measurement takes the rake's line, and all the others fit that.
    invariant every rake in 0..outline.size {
      if slope_rules.are_on_one_rake(measurements, outline, rake) {
        is_one_for_all(edges, measurements)
      }
    }

    prove measurements.has(each) and each.placement is :along_slope
    if edges.any(edge => fits(each, edge)) { continue }
    prove edges.size == 0 or not slope_rules.is_along(each, edges[0])
    edge = edge_started_by(each, rakes)
    prove every rake in 0..outline.size, other in measurements {
      if slope_rules.are_on_one_rake(measurements, outline, rake)
          and other.placement is :along_slope {
        slope_rules.is_along(other, edge)
      }
    } by {
      either_way(other, edge, slope_rules.wall_of(outline, rake))
    }

    edges.push(edge)
  }

  edges
}

// Whether it gets a sloped dimension. On a slight slope, its points may have rounded to level or
// plumb.
pub fn is_sloped(measurement: Measurement, edges: [Segment]) -> Bool {
  claim result == slope_rules.is_sloped(measurement, edges)

  measurement.needs_slope()
    or (measurement.placement is :along_slope and edges.any(edge => fits(measurement, edge)))
}

// Returns a group for each edge. Each measurement joins the first that it fits.
pub fn gather(edges: [Segment], measurements: [Measurement]) -> List<Group> {
  claim every group in result { group.is_sound(edges, measurements) }

  var groups = edges.map(edge => Group { edge, members: [] })
  for at, measurement in measurements {
    invariant groups.size == edges.size and every index, group in groups {
      group.edge == edges[index] and group.is_sound(edges, measurements)
    }

    first = edges.find_where(edge => fits(measurement, edge)) else panic("it fits one of the edges")
    groups[first].members.push(at)
  }

  groups
}

fn fits(measurement: Measurement, edge: Segment) -> Bool {
  is_near_line(measurement.from, edge) and is_near_line(measurement.to, edge)
}

// Rounding can tilt a short measurement's own line away from the others on its rake, so it takes
// that rake's line if it can. A rake is a wall that slopes.
fn edge_started_by(measurement: Measurement, rakes: [Segment]) -> Segment {
  proved require every rake in rakes { rake.is_slanted() }
  claim if any rake in rakes { slope_rules.is_on_rake(measurement, rake) } {
    any rake in rakes {
      slope_rules.is_on_rake(measurement, rake) and is_line_of(result, rake)
    }
  }

  near = rakes.filter(
    rake => is_near_wall(measurement.from, rake) and is_near_wall(measurement.to, rake)
  )
  longest = near.max_by(rake => rake.squared_length()) else return line_of(measurement)
  line_between(longest.from, longest.to)
}

fn line_of(measurement: Measurement) -> Segment { line_between(measurement.from, measurement.to) }

fn line_between(from: Point, to: Point) -> Segment {
  if from.x < to.x { Segment { from, to } } else { Segment { from: to, to: from } }
}
