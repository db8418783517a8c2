import ./fixtures { measure, point, polygon, slotted_plate, window, workshop, worktop }
import ./request { max_length }

// The measurements all ask for the slope.
fn gathered(outline: [Point], measurements: [Measurement], style: Style) -> List<Group> {
  on_slopes = measurements.map(each => Measurement { ..each, placement: :along_slope })
  gather(lines_for(outline, on_slopes), outline, on_slopes, style)
}

fn members(measurements: [Measurement]) -> List<List<Size>> {
  gathered([], measurements, workshop).map(group => group.members)
}

fn facing(outline: [Point], measurements: [Measurement]) -> Side {
  [group] = gathered(outline, measurements, workshop) else panic("one edge was expected")
  group.edge.side
}

test "the longest measurement starts an edge, which runs from left to right" {
  parts = [measure((200, 0), (333, 100)), measure((600, 300), (200, 0))]
  [group] = gathered([], parts, workshop) else panic("one edge was expected")
  expect group.edge.line == Segment { from: point(200, 0), to: point(600, 300) }
  expect group.members == [0, 1]
}

test "a measurement joins an edge just when both its points are within two units" {
  // (10, 10) is exactly two units off this line, and (7, 8) is 2.2.
  long = measure((0, 0), (400, 300))
  expect members([long, measure((10, 10), (410, 305))]) == [[0, 1]]
  expect members([long, measure((7, 8), (40, 30))]) == [[0], [1]]
  expect members([long, measure((4, 3), (47, 38))]) == [[0], [1]]
}

test "equal measurements start edges in order, and a shorter one joins the first that's near" {
  between = measure((0, 2), (40, 32))
  expect members([between, measure((0, 4), (400, 304)), measure((0, 0), (400, 300))])
    == [[0, 1], [2]]
}

fn line_for(outline: [Point], measurement: Measurement) -> Segment {
  gathered(outline, [measurement], workshop)[0].edge.line
}

test "a measurement takes the line of a sloping side that both its points are near" {
  rake = Segment { from: point(200, 0), to: point(600, 300) }
  outline = each(window(), window().reversed())
  expect line_for(outline, measure((210, 10), (602, 300))) == rake

  // These are too far from the rake, past its corner, and along a level side.
  own = each(
    measure((207, 8), (600, 300)),
    measure((210, 10), (604, 303)),
    measure((0, 0), (90, 1)),
  )
  expect line_for(outline, own) == line_of(own)
}

test "of the sides that fit, it takes the longest, and then the first listed" {
  tip = measure((0, 0), (4, 3))
  sliver = polygon([(0, 0), (400, 300), (300, 400)])
  expect line_for(sliver, tip).to == point(400, 300)
  expect line_for(polygon([(0, 0), (300, 400), (400, 300)]), tip).to == point(300, 400)
  expect line_for(polygon([(0, 0), (400, 300), (301, 400)]), tip).to == point(301, 400)
}

test "a measurement along a side still joins an earlier edge that's near" {
  past_corner = measure((200, 1), (1000, 600))
  [group] = gathered(window(), [measure((200, 0), (240, 30)), past_corner], workshop)
    else panic("one edge was expected")

  expect group.edge.line == line_of(past_corner)
}

test "a level or plumb pair joins the first edge that's near, even if it's the longest" {
  upper = measure((0, 0), (1000, 1))
  lower = measure((0, 3), (900, 4))
  expect members([measure((0, 2), (2000, 2)), lower, upper]) == [[0, 2], [1]]
  expect members([measure((0, 0), (1, 1000)), measure((1, 0), (1, 2000))]) == [[0, 1]]
}

test "a level or plumb pair starts no edge, even along a sloping side" {
  level = measure((0, 0), (150, 0), :along_slope)
  expect lines_for(polygon([(0, 0), (1200, 3), (0, 700)]), [level]).is_empty()
  expect not takes([], level)
}

test "a level pair's extension lines have a say in the facing" {
  // This is only in the way below the level pair.
  block = polygon([(90, 50), (160, 50), (160, 60), (90, 60), (90, 50), (50, -90)])
  whole = measure((0, 0), (1200, 3))
  expect facing(block, [whole]) == :bottom
  expect facing(block, [whole, measure((100, 0), (150, 0))]) == :top
}

test "an edge faces the way where fewer extension lines start inside the object" {
  // Both lines meet the outline either way, and it reaches farther across the slot than behind it.
  wall = measure((260, 80), (380, 240))
  wide = slotted_plate().map(corner => if corner.x == 600 { point(2000, corner.y) } else { corner })
  expect facing(each(wide, wide.reversed()), [wall]) == :top
}

test "a line starts a point gap from its point, or two units if that's more" {
  // The edge is in a slot, whose walls are 2.12 above it and 7.07 below. The lines meet the outline
  // both ways, and it reaches farther below, so the edge faces up unless they start in that wall.
  slot = [(100, 97), (-100, -103), (-100, -90), (100, 110)]
  plate = polygon(slot + [(100, 900), (-200, 900), (-200, -300), (100, -300)])
  for (point_gap, side) in [(2, Side.top), (3, :bottom), (7, :bottom), (8, :top)] {
    style = Style { ..workshop, point_gap }
    expect gathered(plate, [measure((0, 0), (1, 1))], style)[0].edge.side == side
  }

  // This wall is 1.41 above it.
  narrow = polygon([(100, 98), (-100, -102)]) + plate[2..]
  style = Style { ..workshop, point_gap: 0 }
  expect gathered(narrow, [measure((0, 0), (1, 1))], style)[0].edge.side == :bottom
}

test "an edge faces the way where fewer extension lines meet the outline" {
  expect facing(window(), [measure((200, 0), (600, 300))]) == :top
  expect facing(worktop(), [measure((900, 620), (620, 900))]) == :bottom
  expect facing(slotted_plate(), [measure((200, 0), (440, 320))]) == :top
}

test "all of an edge's extension lines count" {
  // This reaches farther below the edge than above it, but is only in the way above the short one.
  hook = polygon([(70, -10), (-900, -700), (-900, 900), (-1000, -800), (130, 0)])
  long = measure((-400, -300), (800, 600))
  expect facing(hook, [long]) == :top
  expect facing(hook, [long, measure((40, 30), (80, 60))]) == :bottom
}

test "an extension line that only touches a corner meets the outline" {
  // The outline reaches much farther below the edge than above it.
  touching = polygon([(30, -40), (-900, 0), (-900, 900)])
  expect facing(touching, [measure((0, 0), (400, 300))]) == :bottom

  missing = polygon([(29, -40), (-900, 0), (-900, 900)])
  expect facing(missing, [measure((0, 0), (400, 300))]) == :top
}

test "a point that's rounded to just inside the object still faces out of it" {
  inside = [measure((800, 719), (700, 819))]
  expect gathered(worktop(), inside, Style { ..workshop, point_gap: each(0, 5) })[0].edge.side
    == :bottom
}

test "the outline isn't met within two units of even the shortest edge" {
  // Upward it's 1.5 away, and downward it touches at 2.8.
  tangle = polygon([(5, 3), (-2, 3), (-1, -4), (1, 2), (-2, -2), (-5, -4)])
  style = Style { ..workshop, point_gap: 0 }
  expect gathered(tangle, [measure((0, 1), (1, 2))], style)[0].edge.side == :top
}

test "in a tie it faces the way where the outline reaches less far, and then downward" {
  expect facing(window(), [measure((210, 70), (530, 310))]) == :top
  expect facing(window(), [measure((60, 400), (300, 640))]) == :bottom
  expect facing([], [measure((0, 0), (400, each(300, -300)))]) == :bottom

  far = max_length
  square = polygon([(-far, -far), (far, -far), (far, far), (-far, far)])
  expect facing(square, [measure((-far, -far), (far, far))]) == :bottom
  expect facing(square, [measure((-far, -far), (far, far - 1))]) == :top
}
