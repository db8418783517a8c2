import ./fixtures { along_slope, point, polygon, slotted_plate, window, workshop, worktop }
import ./geometry { Rect }

fn drawn(outline: [Point], pairs: [((Int, Int), (Int, Int))]) -> List<Dimension> {
  measurements = pairs.map(((from, to)) => along_slope(from, to))
  arrange(gathering.edges_for(outline, measurements), outline, measurements, workshop)
}

fn shift(dimension: Dimension, from: (Int, Int)) -> (Int, Int) {
  (dimension.from.at.x - from.0, dimension.from.at.y - from.1)
}

const rake = ((200, 0), (600, 300))

test "a first tier stands the usual distance from its points, even in a corner" {
  expect shift(drawn(window(), [rake])[0], (200, 0)) == (18, -24)
  expect shift(drawn(worktop(), [((900, 620), (620, 900))])[0], (900, 620)) == (21, 21)
}

test "for points inside, it stands that far beyond the outline in front of them" {
  expect shift(drawn(window(), [((210, 70), (530, 310))])[0], (210, 70)) == (48, -64)
}

test "a tier with no room moves past the object" {
  // The corner (600, 0) is 320 beyond the wall, and 327 is a text gap and the slack beyond that.
  expect shift(drawn(slotted_plate(), [((200, 0), (440, 320))])[0], (200, 0)) == (262, -196)
}

test "a tier that fits in a notch stays there, though the next one has to leave" {
  // The slot is 100 wide, and the corner (1200, 0) is 800 beyond its left wall.
  plate = polygon([(0, 0), (200, 0), (500, 400), (580, 340), (325, 0), (1200, 0), (1200, 2000)])
  wide = plate + [point(-2000, 2000), point(-2000, 0)]
  [inner, outer] = drawn(wide, [((350, 200), (440, 320)), ((320, 160), (470, 360))])
    else panic("two were asked for")

  expect shift(inner, (350, 200)) == (24, -18)
  expect shift(outer, (320, 160)).0 > 400
}

test "the edge that was started later keeps its room" {
  pane = ((210, 70), (530, 310))
  [moved, kept] = drawn(window(), [rake, pane]) else panic("two were asked for")
  expect kept == drawn(window(), [pane])[0]
  expect (moved.tier, shift(moved, (200, 0))) == (0, (47, -62))
}

test "spans nest even if they differ by less than a unit" {
  // Along the rake, (333, 100) is at 166.4, and (332, 101) is at 166.2.
  longer = ((200, 0), (333, 100))
  shorter = ((200, 0), (332, 101))
  expect drawn(window(), [rake, longer, shorter]).map(each => each.tier) == [2, 1, 0]
  expect drawn(window(), [rake, shorter, longer]).map(each => each.tier) == [2, 0, 1]
}

test "a span that's square to its edge is inside those that it meets" {
  across = ((9, 11), (10, 10))
  found = drawn([], [((0, 0), (10, 10)), ((10, 10), (90, 90)), across, across])
  expect found.map(each => each.tier) == [2, 2, 0, 1]
  expect found.all(each => each.edge == found[0].edge)
}
