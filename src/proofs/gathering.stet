// The terms for what's claimed of an edge and its members.

part of gathering

// The edge is one of the edges, and is near both of the measurement's points.
pub spec fn is_on(edge: Segment, edges: [Segment], measurement: Measurement) -> Bool {
  edges.has(edge)
    and slope_rules.is_near_line(measurement.from, edge)
    and slope_rules.is_near_line(measurement.to, edge)
}

pub spec fn Group.is_sound(self, edges: [Segment], measurements: [Measurement]) -> Bool {
  every at in @members {
    at < measurements.size and is_on(@edge, edges, measurements[at])
  }
}

// There's at most one edge, and all that ask for the slope lie along it.
pub spec fn is_one_for_all(edges: [Segment], measurements: [Measurement]) -> Bool {
  edges.size <= 1 and every edge in edges, each in measurements {
    if each.placement is :along_slope { slope_rules.is_along(each, edge) }
  }
}

spec fn is_line_of(edge: Segment, wall: Segment) -> Bool {
  edge == wall or (edge.from == wall.to and edge.to == wall.from)
}

proof fn either_way(measurement: Measurement, edge: Segment, wall: Segment) {
  claim if is_line_of(edge, wall) {
    slope_rules.is_along(measurement, edge) == slope_rules.is_along(measurement, wall)
  }
}
