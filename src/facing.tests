import ./fixtures { measure, point, polygon, slotted_plate, window, workshop, worktop }
import ./gathering
import ./outlines { walls_of }
import ./request { Measurement, max_length }

// The measurements all ask for the slope, and share one edge.
fn facing(outline: [Point], measurements: [Measurement], style: Style = workshop) -> Side {
  on_slopes = measurements.map(each => Measurement { ..each, placement: :along_slope })
  [group] = gathering.gather(gathering.edges_for(outline, on_slopes), on_slopes)
    else panic("one edge was expected")

  ends = measurements.flat_map(each => each.points())
  Facing.choose(group.edge, ends, walls_of(outline), style).side
}

test "a level pair's extension lines have a say in the facing" {
  // This is only in the way below the level pair.
  block = polygon([(90, 50), (160, 50), (160, 60), (90, 60), (90, 50), (50, -90)])
  whole = measure((0, 0), (1200, 3))
  expect facing(block, [whole]) == :bottom
  expect facing(block, [whole, measure((100, 0), (150, 0))]) == :top
}

test "an edge faces the way where fewer extension lines start inside the object" {
  // Both lines meet the outline either way, and it reaches farther across the slot than behind it.
  wall = measure((260, 80), (380, 240))
  wide = slotted_plate().map(corner => if corner.x == 600 { point(2000, corner.y) } else { corner })
  expect facing(each(wide, wide.reversed()), [wall]) == :top
}

test "a line starts a point gap from its point, or two units if that's more" {
  // The edge is in a slot, whose walls are 2.12 above it and 7.07 below. The lines meet the outline
  // both ways, and it reaches farther below, so the edge faces up unless they start in that wall.
  slot = [(100, 97), (-100, -103), (-100, -90), (100, 110)]
  plate = polygon(slot + [(100, 900), (-200, 900), (-200, -300), (100, -300)])
  for (point_gap, side) in [(2, Side.top), (3, :bottom), (7, :bottom), (8, :top)] {
    style = Style { ..workshop, point_gap }
    expect facing(plate, [measure((0, 0), (1, 1))], style) == side
  }

  // This wall is 1.41 above it.
  narrow = polygon([(100, 98), (-100, -102)]) + plate[2..]
  style = Style { ..workshop, point_gap: 0 }
  expect facing(narrow, [measure((0, 0), (1, 1))], style) == :bottom
}

test "an edge faces the way where fewer extension lines meet the outline" {
  expect facing(window(), [measure((200, 0), (600, 300))]) == :top
  expect facing(worktop(), [measure((900, 620), (620, 900))]) == :bottom
  expect facing(slotted_plate(), [measure((200, 0), (440, 320))]) == :top
}

test "all of an edge's extension lines count" {
  // This reaches farther below the edge than above it, but is only in the way above the short one.
  hook = polygon([(70, -10), (-900, -700), (-900, 900), (-1000, -800), (130, 0)])
  long = measure((-400, -300), (800, 600))
  expect facing(hook, [long]) == :top
  expect facing(hook, [long, measure((40, 30), (80, 60))]) == :bottom
}

test "an extension line that only touches a corner meets the outline" {
  // The outline reaches much farther below the edge than above it.
  touching = polygon([(30, -40), (-900, 0), (-900, 900)])
  expect facing(touching, [measure((0, 0), (400, 300))]) == :bottom

  missing = polygon([(29, -40), (-900, 0), (-900, 900)])
  expect facing(missing, [measure((0, 0), (400, 300))]) == :top
}

test "a point that's rounded to just inside the object still faces out of it" {
  inside = [measure((800, 719), (700, 819))]
  expect facing(worktop(), inside, Style { ..workshop, point_gap: each(0, 5) }) == :bottom
}

test "the outline isn't met within two units of even the shortest edge" {
  // Upward it's 1.5 away, and downward it touches at 2.8.
  tangle = polygon([(5, 3), (-2, 3), (-1, -4), (1, 2), (-2, -2), (-5, -4)])
  style = Style { ..workshop, point_gap: 0 }
  expect facing(tangle, [measure((0, 1), (1, 2))], style) == :top
}

test "in a tie it faces the way where the outline reaches less far, and then downward" {
  expect facing(window(), [measure((210, 70), (530, 310))]) == :top
  expect facing(window(), [measure((60, 400), (300, 640))]) == :bottom
  expect facing([], [measure((0, 0), (400, each(300, -300)))]) == :bottom

  far = max_length
  square = polygon([(-far, -far), (far, -far), (far, far), (-far, far)])
  expect facing(square, [measure((-far, -far), (far, far))]) == :bottom
  expect facing(square, [measure((-far, -far), (far, far - 1))]) == :top
}
