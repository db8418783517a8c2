import ./src/fixtures { measure, plate, point, polygon, segment, workshop, workshop_text }

fn arrow(tip: (Int, Int), first: (Int, Int), second: (Int, Int)) -> Mark {
  corners = [point(first.0, first.1), point(second.0, second.1)]
  :arrow(Arrowhead { tip: point(tip.0, tip.1), corners })
}

test "a width is drawn in full" {
  layout = arrange(plate(), [measure((400, 300), (0, 300))])
  width = layout.dimensions[0]
  expect (width.side, width.tier, width.is_text_turned) == (Side.bottom, 0, false)
  expect width.lines()
    == [segment((0, 317), (400, 317)), segment((400, 303), (400, 321)), segment((0, 303), (0, 321))]

  expect width.from.mark == arrow((400, 317), (391, 315), (391, 319))
  expect width.text == Rect { left: 185, top: 320, right: 215, bottom: 332 }
  expect layout.bounds == Rect { left: 0, top: 0, right: 400, bottom: 332 }
}

test "short spans nest inside long ones, and come back in the order they were given" {
  layout = arrange(plate(), [
    measure((0, 0), (0, 300)),
    measure((0, 0), (0, 100)),
    measure((0, 0), (400, 0)),
    measure((0, 0), (0, 200)),
  ])

  found = layout.dimensions.map(each => (each.side.name, each.tier))
  expect found == [("left", 2), ("left", 0), ("top", 0), ("left", 1)]
}

test "a point outside the outline pushes the tiers out" {
  layout = arrange(plate(), [measure((0, 0), (200, -50), :on(:top))])
  expect layout.dimensions[0].line == segment((0, -67), (200, -67))
}

test "the outline and the measurements may be empty" {
  expect arrange(plate(), []).bounds == Rect { left: 0, top: 0, right: 400, bottom: 300 }
  expect arrange([], []).dimensions.is_empty()
  expect arrange([], [measure((50, 50), (90, 50))]).bounds.left == 50
}

test "one bad measurement fails the call, and is named" {
  measurements = [measure((0, 0), (400, 0)), measure((0, 0), (400, 300))]
  expect arrange(plate(), measurements) fails :slanted(1)
}

fn refusal(outline: [Point], measurements: [Measurement]) -> Text? {
  _ = arrange(outline, measurements, workshop) catch problem { return "{problem}" }
  none
}

test "the first fault is the one that's named, and the outline's come first" {
  var outline = polygon([(0, 0), (600, 0), (600, 400), (0, 400)])
  measurements = [
    measure((0, 400), (200, 400), text: workshop_text),
    measure((0, 0), (600, 400), text: workshop_text),
    measure((5, 400), (5, 400), text: workshop_text),
  ]

  expect refusal(outline, measurements)
    == "measurement 1 is slanted, so its placement has to name an axis, a side or the slope"

  outline[2].x = 1_000_000_001
  expect refusal(outline, measurements)
    == "point 2 of the outline has a coordinate beyond ±1000000000"
}

test "a chain shares one line, even if only one of its spans contains another" {
  layout = arrange(plate(), [
    measure((0, 0), (100, 0)),
    measure((100, 0), (300, 0)),
    measure((400, 0), (300, 0)),
    measure((170, 0), (230, 0)),
  ])

  expect layout.dimensions.map(each => each.line.from.y) == [-43, -43, -43, -17]
}

test "a span that nesting parts from its shortest neighbor is chained to another" {
  // 140 to 400 has to be two tiers beyond 100 to 140, but nothing keeps it from 0 to 140.
  spans = [(100, 140), (100, 360), (360, 400), (0, 140), (140, 400)]
  layout = arrange(plate(), spans.map(((low, high)) => measure((low, 0), (high, 0))))
  expect layout.dimensions.map(each => each.tier) == [0, 1, 1, 2, 2]
}

test "flipped arrows point back at their span, and a dot stands between two tight spans" {
  layout = arrange(plate(), [measure((110, 300), (100, 300)), measure((110, 300), (120, 300))])
  expect layout.dimensions[0].to.mark == arrow((100, 317), (91, 315), (91, 319))
  expect layout.dimensions[0].from.mark == :dot(Dot { center: point(110, 317), radius: 2 })
  expect layout.dimensions[1].to.mark == arrow((120, 317), (129, 315), (129, 319))
}

test "a leader joins a lifted number to its span" {
  stops = [0, 100, 110, 120, 400]
  chain = List.filled_by(4, at => measure((stops[at], 300), (stops[at + 1], 300)))
  lifted = arrange(plate(), chain).dimensions[1]
  expect lifted.text == Rect { left: 77, top: 340, right: 107, bottom: 352 }
  expect lifted.leader == [segment((105, 317), (105, 335)), segment((105, 335), (92, 340))]
}

test "an extension line has a gap where it would cross a number" {
  layout = arrange(plate(), [measure((0, 300), (200, 300)), measure((100, 300), (400, 300))])
  expect layout.dimensions[0].text == Rect { left: 85, top: 320, right: 115, bottom: 332 }
  expect layout.dimensions[1].from.extension
    == [segment((100, 303), (100, 317)), segment((100, 335), (100, 347))]

  expect layout.dimensions[1].to.extension == [segment((400, 303), (400, 347))]
}

test "a measurement goes to the side where its lines don't cross the outline" {
  // The floor of this notch is nearer to the bottom, but it's open to the top.
  angle = polygon([(0, 0), (60, 0), (60, 250), (400, 250), (400, 300), (0, 300)])
  expect arrange(angle, [measure((100, 250), (400, 250))]).dimensions[0].side == :top
}

test "spans that don't meet share a tier just when there's clear space between them" {
  for (start, tier) in [(109, 0), (108, 1)] {
    layout = arrange(plate(), [measure((0, 0), (100, 0)), measure((start, 0), (400, 0))])
    expect layout.dimensions[1].tier == tier
  }
}

test "a number moves away from an extension line at either end of another span" {
  other = each(measure((150, 0), (400, 0)), measure((0, 0), (150, 0)))
  expect arrange(plate(), [measure((100, 0), (130, 0)), other]).dimensions[0].text.right == 97
}
