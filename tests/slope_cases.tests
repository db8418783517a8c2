// Worked examples of sloped dimensions. Their figures are exact geometry, rounded, so an answer may
// differ from them by 3 in x and in y, or by 6 in a second tier. Those that use `ends_of` are
// exact.

import dimensions { Dimension, End, Measurement, Point, Rect, Segment, Side, Style, TextSize }
import /src/fixtures { along_slope, measure, polygon, segment, slotted_plate, window, workshop }
import /src/fixtures { workshop_text, worktop }

const rake = along_slope((200, 0), (600, 300))

// This is a little out of square.
const opening = polygon([(0, 0), (1200, 3), (1200, 700), (0, 700)])
const lintel = along_slope((0, 0), (1200, 3))

fn drawn(outline: [Point], measurements: [Measurement]) -> List<Dimension> {
  dimensions.arrange(outline, measurements, workshop).dimensions
}

fn expect_near(found: Point, wanted: (Int, Int), tolerance: Int = 3) {
  expect (found.x - wanted.0).abs() <= tolerance and (found.y - wanted.1).abs() <= tolerance
}

fn expect_ends(dimension: Dimension, from: (Int, Int), to: (Int, Int), tolerance: Int = 3) {
  expect_near(dimension.from.at, from, tolerance)
  expect_near(dimension.to.at, to, tolerance)
}

fn ends_of(dimension: Dimension) -> Segment {
  Segment { from: dimension.from.at, to: dimension.to.at }
}

fn center(box: Rect) -> Point {
  Point { x: (box.left + box.right) / 2, y: (box.top + box.bottom) / 2 }
}

fn arrow_points_right(end: End) -> Bool {
  :arrow(head) = end.mark else panic("an arrow was expected")
  head.corners.all(corner => corner.x < head.tip.x)
}

// How far the point is above the rake, times 5.
fn beyond_rake(point: Point) -> Int { 3 * (point.x - 200) - 4 * point.y }

// One dimension, its arrows and its number

test "a rake is measured along its slope, from either end" {
  found = drawn(window(), [rake])[0]
  expect found.is_sloped() and found.tier == 0 and not found.is_text_turned
  expect_ends(found, (218, -24), (618, 276))
  expect not arrow_points_right(found.from) and arrow_points_right(found.to)
  expect_near(center(found.text), (431, 108))

  [first] = found.from.extension else panic("one piece was expected")
  expect_near(first.from, (203, -4))
  expect_near(first.to, (224, -32))

  [second] = found.to.extension else panic("one piece was expected")
  expect_near(second.from, (603, 296))
  expect_near(second.to, (624, 268))

  swapped = drawn(window(), [along_slope((600, 300), (200, 0))])[0]
  expect swapped == Dimension { ..found, from: found.to, to: found.from }
}

test "a short sloped span has flipped arrows, and its number past the right end" {
  found = drawn(window(), [along_slope((200, 0), (216, 12))])[0]
  expect_ends(found, (218, -24), (234, -12))
  expect arrow_points_right(found.from) and not arrow_points_right(found.to)
  expect_near(center(found.text), (278, -7))
}

test "a sloped number moves to the end where fewer extension lines would cross it" {
  found = drawn(window(), [along_slope((200, 0), (216, 12)), along_slope((240, 30), (600, 300))])[0]
  expect_near(center(found.text), (201, -64))
}

test "the longest slope is drawn, facing down and to the left" {
  longest = along_slope((-1_000_000_000, -1_000_000_000), (1_000_000_000, 999_999_999))
  expect_ends(drawn([], [longest])[0], (-1_000_000_021, -999_999_979), (999_999_979, 1_000_000_020))
}

test "the bounds hold a sloped dimension, and nothing more" {
  expect dimensions.arrange(window(), [rake], workshop).bounds
    == Rect { left: 0, top: -32, right: 624, bottom: 700 }

  expect dimensions.arrange([], [along_slope((1000, 1000), (1400, 1300))], workshop).bounds
    == Rect { left: 976, top: 1000, right: 1400, bottom: 1332 }
}

// Chains and tiers

test "the parts of a rake are chained inside the whole" {
  found =
    drawn(window(), [rake, along_slope((200, 0), (333, 100)), along_slope((333, 100), (600, 300))])
  expect found.map(each => each.tier) == [1, 0, 0]
  expect found.all(each => each.edge == found[0].edge)
  expect found[1].to.at == found[2].from.at
  expect_near(found[1].to.at, (351, 76))
  expect_ends(found[0], (253, -71), (653, 229), 6)
}

test "a part of a rake that asks for a tier stands there, and isn't chained" {
  upper = Measurement { ..along_slope((360, 120), (600, 300)), tier: 1 }
  found = drawn(window(), [along_slope((200, 0), (360, 120)), upper])
  expect found.map(each => each.tier) == [0, 1] and found[0].edge == found[1].edge
  expect_ends(found[0], (218, -24), (378, 96))
  expect_ends(found[1], (413, 49), (653, 229), 6)
}

test "a slope's empty tiers count, but take no room" {
  part = along_slope((200, 0), (360, 120))
  [inner, outer] = drawn(window(), [part, rake]) else panic("two were asked for")
  expect drawn(window(), [Measurement { ..part, tier: 3 }, Measurement { ..rake, tier: 100 }])
    == [Dimension { ..inner, tier: 3 }, Dimension { ..outer, tier: 100 }]
}

test "a sloped tier is as deep as its overshoot, if that's more than its numbers" {
  long = Style { ..workshop, overshoot: 100 }
  outer =
    dimensions.arrange(window(), [rake, along_slope((200, 0), (400, 150))], long).dimensions[0]
  expect_ends(outer, (290, -120), (690, 180))
}

// Points that are rounded on to a rake

test "short spans that are rounded on to a rake share its edge, and nest" {
  found = drawn(window(), [
    along_slope((200, 0), (250, 38)),
    along_slope((430, 173), (480, 210)),
    along_slope((430, 173), (470, 203)),
  ])

  expect found.map(each => each.tier) == [0, 1, 0]
  expect found.all(each => each.edge == Segment { from: rake.from, to: rake.to })
  expect_ends(found[0], (218, -24), (268, 14))
  expect_ends(found[1], (484, 100), (534, 137), 6)
  expect_ends(found[2], (448, 149), (488, 179))
}

test "a chain that's rounded on to a rake has no step in it" {
  stops = [(200, 0), (262, 47), (322, 91), (382, 136), (442, 181), (502, 226), (562, 271)]
  found = drawn(window(), List.filled_by(6, at => along_slope(stops[at], stops[at + 1])))
  for at, each in found {
    expect each.tier == 0 and each.edge == found[0].edge
    expect at == 0 or each.from.at == found[at - 1].to.at
    [from, to] =
      [at, at + 1].map(stop => (stops[stop].0 + 18, stops[stop].1 - 24)) else panic("there are two")

    expect_ends(each, from, to)
  }
}

test "spans at the two ends of a rake share its edge, but not away from the outline" {
  [on_rake, inside] = [0, 100].map(down => drawn(window(), [
    along_slope((200, down), (250, 38 + down)),
    Measurement { ..along_slope((550, 263 + down), (600, 300 + down)), tier: 1 },
  ])) else panic("there are two")

  expect on_rake[0].edge == on_rake[1].edge and inside[0].edge != inside[1].edge
  expect_ends(on_rake[0], (218, -24), (268, 14))
  expect_ends(on_rake[1], (604, 190), (654, 227), 6)
}

test "a width goes on the top if its points are within two units of the rake" {
  triangle = polygon([(0, 0), (600, 450), (0, 450)])
  (down, side, y) = each((0, Side.top, -30), (1, :top, -30), (3, :top, -30), (4, :bottom, 480))
  width = drawn(triangle, [
    measure((410, 307 + down), (510, 382 + down), :along(:horizontal), workshop_text),
  ])[0]
  expect (width.side, width.from.at.y) == (side, y)
}

test "a height goes through the object only if its points are over two units behind the rake" {
  triangle = polygon([(0, 0), (450, 600), (0, 600)])
  near = drawn(triangle, [measure((58, 80), (133, 180), :along(:vertical), workshop_text)])[0]
  expect near.side == :right and ends_of(near) == segment((480, 80), (480, 180))

  behind = drawn(triangle, [measure((57, 80), (132, 180), :along(:vertical), workshop_text)])[0]
  expect behind.side == :left and ends_of(behind) == segment((-30, 80), (-30, 180))
}

// Level and plumb pairs

test "a part whose points round to level stands inside the sloping whole" {
  [whole, part] =
    drawn(opening, [lintel, along_slope((0, 0), (150, 0))]) else panic("two were asked for")
  expect part.is_sloped() and part.edge == whole.edge and (part.tier, whole.tier) == (0, 1)
  expect_ends(part, (0, -30), (150, -30))
  expect_ends(whole, (0, -76), (1200, -73), 6)
}

test "a plumb part of a steep wall is sloped beside the whole, and straight by itself" {
  outline = polygon([(0, 0), (600, 0), (603, 1200), (0, 1200)])
  plumb = along_slope((600, 0), (600, 150))
  [part, whole] =
    drawn(outline, [plumb, along_slope((600, 0), (603, 1200))]) else panic("two were asked for")

  expect part.is_sloped() and part.edge == whole.edge and not part.is_text_turned
  expect (part.side, part.tier, whole.side, whole.tier) == (Side.top, 0, Side.top, 1)
  expect ends_of(part) == segment((630, 0), (630, 150))
  expect ends_of(whole) == segment((687, 0), (690, 1200))

  alone = drawn(outline, [plumb])[0]
  expect not alone.is_sloped() and alone.side == :right and alone.is_text_turned
  expect ends_of(alone) == segment((633, 0), (633, 150))
}

test "a level pair is chained to a slanted one, unless it asks for another tier" {
  level = along_slope((0, 0), (150, 0))
  rest = along_slope((150, 0), (1200, 3))
  chained = drawn(opening, [level, rest])
  expect chained.all(each => each.tier == 0 and each.edge == segment((0, 0), (1200, 3)))
  expect chained.map(ends_of) == [segment((0, -30), (150, -30)), segment((150, -30), (1200, -27))]

  parted = drawn(opening, [Measurement { ..level, tier: 1 }, rest])
  expect parted.map(each => each.tier) == [1, 0]
  expect parted.map(ends_of) == [segment((0, -77), (150, -77)), ends_of(chained[1])]
}

test "pairs that all round to level are straight, and may go on different sides" {
  recess = polygon([(0, 0), (200, 0), (200, 500), (1000, 502), (1000, 0)])
  outline = recess + polygon([(1200, 0), (1200, 700), (0, 700)])
  found =
    drawn(outline, [along_slope((200, 501), (1000, 501)), along_slope((300, 500), (400, 500))])
  expect found.all(each => not each.is_sloped() and each.tier == 0)
  expect found.map(each => (each.side, each.line.from.y)) == [(Side.bottom, 730), (:top, -30)]
}

test "a level pair is straight if it's alone, doesn't ask for the slope, or is off the edge" {
  for (measurements, y) in [
    ([along_slope((0, 0), (150, 0))][..], -30),
    ([measure((0, 0), (150, 0), :anywhere, workshop_text), lintel][..], -85),
    ([along_slope((0, 700), (150, 700)), lintel][..], 730),
  ] {
    level = drawn(opening, measurements)[0]
    expect not level.is_sloped() and level.from.at.y == y and level.to.at.y == y
  }
}

test "a level or plumb pair on no edge is treated as if it had no placement" {
  to = each((200, 0), (0, 700))
  expect dimensions.arrange(window(), [along_slope((0, 0), to)], workshop)
    == dimensions.arrange(window(), [measure((0, 0), to, :anywhere, workshop_text)], workshop)

  expect drawn(window(), [along_slope((5, 5), (5, 5))]) fails :zero_length(0)
}

test "a pair with no length is refused, even on an edge" {
  expect drawn(opening, [lintel, along_slope((0, 0), (0, 0))]) fails :zero_length(1)
}

// Which way an edge faces, and how far out it stands

test "a worktop's diagonal stands in the empty corner" {
  found = drawn(worktop(), [along_slope((900, 620), (620, 900))])[0]
  expect_ends(found, (921, 641), (641, 921))
  expect_near(center(found.text), (797, 797))
}

test "a U-shaped worktop's diagonals stand inside the U, though they face its other arm" {
  outer = polygon([(0, 3000), (0, 0), (3000, 0), (3000, 3000)])
  inner = polygon([(2380, 3000), (2380, 900), (2100, 620), (900, 620), (620, 900), (620, 3000)])
  found = drawn(outer + inner, [
    along_slope((900, 620), (620, 900)),
    along_slope((2380, 900), (2100, 620)),
  ])
  expect_ends(found[0], (921, 641), (641, 921))
  expect_ends(found[1], (2359, 921), (2079, 641))
}

test "a pane's edge is measured outside the frame, and the rake beyond it" {
  pane = along_slope((210, 70), (530, 310))
  alone = drawn(window(), [pane])[0]
  expect_ends(alone, (258, 6), (578, 246))

  both = drawn(window(), [pane, rake])
  expect both[0] == alone
  expect beyond_rake(both[1].from.at)
    > beyond_rake(Point { x: alone.text.right, y: alone.text.top })
}

test "the way to a hole is no way out, whichever way the corners are listed" {
  hole = polygon([(300, 400), (200, 400), (200, 600), (300, 600), (300, 400)])
  outline = window()[..2] + hole + window()[1..]
  found = drawn(each(outline, outline.reversed()), [along_slope((210, 370), (290, 430))])[0]
  expect_ends(found, (402, 114), (482, 174))
}

test "a narrow slot's wall is measured beyond the whole plate" {
  at = drawn(slotted_plate(), [along_slope((200, 0), (440, 320))])[0].from.at
  expect at.x > 200 and at.y < 0 and 4 * (at.x - 200) - 3 * at.y > 5 * 320
}

test "an undercut wall faces through the object" {
  dovetail = polygon([(0, 0), (500, 0), (400, 200), (800, 200), (700, 0)])
  outline = dovetail + polygon([(1200, 0), (1200, 700), (0, 700)])
  found = drawn(outline, [along_slope((500, 0), (400, 200))])[0]
  expect ends_of(found) == segment((73, -213), (-27, -13))
}

test "a sloping wall at a square inside corner stands beyond the other wall's end" {
  vee = polygon([(0, 100), (100, 0), (400, 300), (700, 0), (800, 100), (400, 500)])
  found = drawn(vee, [along_slope((100, 0), (400, 300))])[0]
  expect ends_of(found) == segment((421, -321), (721, -21))
}

// Beside straight dimensions

test "straight dimensions stand outside sloped ones, and have gaps for their numbers" {
  straight = [
    measure((0, 0), (200, 0), :anywhere, workshop_text),
    measure((600, 300), (600, 700), :anywhere, workshop_text),
    measure((200, 0), (431, 300), :on(:top), workshop_text),
  ]

  found = drawn(window(), [rake] + straight)
  expect found.map(each => each.is_sloped()) == [true, false, false, false]
  expect found[0] == drawn(window(), [rake])[0]
  expect found[1..].map(each => each.side) == [Side.top, :right, :top]
  expect found[1].to.at == found[3].from.at
  expect_ends(found[1], (0, -62), (200, -62))
  expect_ends(found[2], (654, 300), (654, 700))

  [below, above] = found[3].to.extension else panic("one gap was expected")
  expect_near(below.to, (431, 123))
  expect_near(above.from, (431, 93))

  alone = drawn(window(), straight)
  expect (alone[0].from.at.y, alone[1].from.at.x, alone[2].from.at.y) == (-30, 630, -30)
}

test "a sloped point outside the outline doesn't send a straight dimension to another side" {
  hole = measure((100, 400), (200, 400), :anywhere, workshop_text)
  expect drawn(window(), [hole])[0].side == :bottom
  expect drawn(window(), [hole, along_slope((0, 2000), (40, 2030))])[0].side == :bottom
}

test "a sloped number's gap never takes the end off a straight extension line" {
  // This number is the highest thing in the drawing, and is right under the top's first tier.
  airy = Style { ..workshop, text_gap: 50 }
  roof = along_slope((0, 0), (600, 10))
  width = measure((0, 0), (300, 5), :on(:top), workshop_text)
  end = dimensions.arrange(window(), [roof, width], airy).dimensions[1].to
  expect end.extension.any(piece => piece.from.y > end.at.y >= piece.to.y)
}

// Tight styles, which leave rounding the least room

test "an extension line that crosses a number reaches the next tier, even in a tight style" {
  inner = along_slope((0, 0), (292, 337), TextSize { width: 20, height: 12 })
  outer = along_slope((147, 170), (330, 380), TextSize { width: 22, height: 12 })
  expect_two_tight_tiers(each((584, 674), (330, 380)), inner, outer, text_gap: 2)
}

test "a tight style has room for lower numbers with a wider text gap" {
  inner = along_slope((0, 0), (198, 213), TextSize { width: 20, height: 8 })
  outer = along_slope((101, 109), (270, 290), TextSize { width: 20, height: 8 })
  expect_two_tight_tiers((270, 290), inner, outer, text_gap: 5)
}

test "a tight style has room for a shorter span in the first tier" {
  inner = along_slope((0, 0), (226, 261), TextSize { width: 20, height: 12 })
  outer = along_slope((114, 132), (330, 380), TextSize { width: 18, height: 12 })
  expect_two_tight_tiers((330, 380), inner, outer, text_gap: 2)
}

// The rake runs from (0, 0) to `corner`. `outer` will ask for tier 1, and starts behind the number
// of `inner`.
fn expect_two_tight_tiers(
  corner: (Int, Int),
  inner: Measurement,
  outer: Measurement,
  text_gap: dimensions.PositiveLength,
) {
  tight = Style {
    arrow_length: 5,
    arrow_half_width: 1,
    text_gap,
    object_gap: 8,
    tier_gap: 1,
    point_gap: 2,
    overshoot: 3,
  }

  triangle = polygon([(0, 0), corner, (0, corner.1)])
  found = dimensions.arrange(triangle, [inner, Measurement { ..outer, tier: 1 }], tight).dimensions
  expect found.map(each => (each.side, each.tier)) == [(Side.top, 0), (:top, 1)]
  expect found[0].is_sloped() and found[0].edge == found[1].edge
}
