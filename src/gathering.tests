import ./fixtures { measure, point, polygon, window }

// The measurements all ask for the slope.
fn gathered(outline: [Point], measurements: [Measurement]) -> List<Group> {
  on_slopes = measurements.map(each => Measurement { ..each, placement: :along_slope })
  gather(edges_for(outline, on_slopes), on_slopes)
}

fn members(measurements: [Measurement]) -> List<List<Size>> {
  gathered([], measurements).map(group => group.members)
}

test "the longest measurement starts an edge, which runs from left to right" {
  parts = [measure((200, 0), (333, 100)), measure((600, 300), (200, 0))]
  [group] = gathered([], parts) else panic("one edge was expected")
  expect group.edge == Segment { from: point(200, 0), to: point(600, 300) }
  expect group.members == [0, 1]
}

test "a measurement joins an edge just when both its points are within two units" {
  // (10, 10) is exactly two units off this line, and (7, 8) is 2.2.
  long = measure((0, 0), (400, 300))
  expect members([long, measure((10, 10), (410, 305))]) == [[0, 1]]
  expect members([long, measure((7, 8), (40, 30))]) == [[0], [1]]
  expect members([long, measure((4, 3), (47, 38))]) == [[0], [1]]
}

test "equal measurements start edges in order, and a shorter one joins the first that's near" {
  between = measure((0, 2), (40, 32))
  expect members([between, measure((0, 4), (400, 304)), measure((0, 0), (400, 300))])
    == [[0, 1], [2]]
}

fn edge_for(outline: [Point], measurement: Measurement) -> Segment {
  gathered(outline, [measurement])[0].edge
}

test "a measurement takes the line of a sloping wall that both its points are near" {
  rake = Segment { from: point(200, 0), to: point(600, 300) }
  outline = each(window(), window().reversed())
  expect edge_for(outline, measure((210, 10), (602, 300))) == rake

  // These are too far from the rake, past its corner, and along a level wall.
  own = each(
    measure((207, 8), (600, 300)),
    measure((210, 10), (604, 303)),
    measure((0, 0), (90, 1)),
  )
  expect edge_for(outline, own) == line_of(own)
}

test "of the walls that fit, it takes the longest, and then the first listed" {
  tip = measure((0, 0), (4, 3))
  sliver = polygon([(0, 0), (400, 300), (300, 400)])
  expect edge_for(sliver, tip).to == point(400, 300)
  expect edge_for(polygon([(0, 0), (300, 400), (400, 300)]), tip).to == point(300, 400)
  expect edge_for(polygon([(0, 0), (400, 300), (301, 400)]), tip).to == point(301, 400)
}

test "a measurement along a wall still joins an earlier edge that's near" {
  past_corner = measure((200, 1), (1000, 600))
  [group] = gathered(window(), [measure((200, 0), (240, 30)), past_corner])
    else panic("one edge was expected")

  expect group.edge == line_of(past_corner)
}

test "a level or plumb pair joins the first edge that's near, even if it's the longest" {
  upper = measure((0, 0), (1000, 1))
  lower = measure((0, 3), (900, 4))
  expect members([measure((0, 2), (2000, 2)), lower, upper]) == [[0, 2], [1]]
  expect members([measure((0, 0), (1, 1000)), measure((1, 0), (1, 2000))]) == [[0, 1]]
}

test "a level or plumb pair starts no edge, even along a sloping wall" {
  level = measure((0, 0), (150, 0), :along_slope)
  expect edges_for(polygon([(0, 0), (1200, 3), (0, 700)]), [level]).is_empty()
  expect not is_sloped(level, [])
}
