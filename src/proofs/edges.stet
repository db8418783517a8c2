// The terms for what's claimed of an edge's line and its members.

part of edges

// The edge is one of the lines, and is near both of the measurement's points.
pub spec fn is_on(edge: Segment, lines: [Segment], measurement: Measurement) -> Bool {
  lines.has(edge)
    and slope_rules.is_near_line(measurement.from, edge)
    and slope_rules.is_near_line(measurement.to, edge)
}

pub spec fn Group.is_sound(self, lines: [Segment], measurements: [Measurement]) -> Bool {
  every at in @members {
    at < measurements.size and is_on(@edge.line, lines, measurements[at])
  }
}

// What `takes` answers, in arithmetic that can't overflow.
pub spec fn is_taken(lines: [Segment], measurement: Measurement) -> Bool {
  opaque

  rules.is_sloped(measurement) or any line in lines { slope_rules.is_along(measurement, line) }
}

// There's at most one line, and all that ask for the slope lie along it.
pub spec fn is_one_for_all(lines: [Segment], measurements: [Measurement]) -> Bool {
  lines.size <= 1 and every line in lines, each in measurements {
    if each.placement is :along_slope { slope_rules.is_along(each, line) }
  }
}

spec fn is_line_of(line: Segment, side: Segment) -> Bool {
  line == side or (line.from == side.to and line.to == side.from)
}

proof fn either_way(measurement: Measurement, line: Segment, side: Segment) {
  claim if is_line_of(line, side) {
    slope_rules.is_along(measurement, line) == slope_rules.is_along(measurement, side)
  }
}
