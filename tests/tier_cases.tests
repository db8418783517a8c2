// Worked examples of the tiers that straight measurements ask for and get.

import dimensions { Dimension, Dot, End, Measurement, Point, Tier }
import /src/fixtures { measure, polygon, workshop, workshop_text }

const panel = polygon([(0, 0), (600, 0), (600, 400), (0, 400)])

// This is along the panel's bottom wall, and doesn't ask.
fn width(from: Int, to: Int) -> Measurement { measure((from, 400), (to, 400), text: workshop_text) }

fn asking_for(tier: Tier, measurement: Measurement) -> Measurement {
  Measurement { ..measurement, tier }
}

fn drawn(measurements: [Measurement]) -> List<Dimension> {
  dimensions.arrange(panel, measurements, workshop).dimensions
}

// Each dimension's tier, and the y of its line.
fn rows(measurements: [Measurement]) -> List<(Int, Int)> {
  drawn(measurements).map(each => (Int(each.tier), each.line.from.y))
}

// The x of the back of the end's arrowhead.
fn arrow_base(end: End) -> Int {
  :arrow(head) = end.mark else panic("an arrow was expected")
  head.corners[0].x
}

test "a measurement stands in the tier that it asks for, though a nearer one has room" {
  expect rows([width(0, 200), asking_for(1, width(300, 500))]) == [(0, 430), (1, 475)]
  expect rows([width(0, 200), asking_for(0, width(300, 500))]) == [(0, 430), (0, 430)]
  expect rows([width(0, 200), width(300, 500)]) == [(0, 430), (0, 430)]
}

test "only neighbors that ask for the same tier are chained" {
  expect rows([width(0, 200), asking_for(1, width(200, 400)), asking_for(1, width(400, 600))])
    == [(0, 430), (1, 475), (1, 475)]
}

test "empty tiers count, but take no room" {
  far = asking_for(100, width(0, 200))
  expect rows([far]) == [(100, 430)]
  expect drawn([far]) == [Dimension { ..drawn([width(0, 200)])[0], tier: 100 }]
  expect rows([far, asking_for(3, width(300, 500))]) == [(100, 475), (3, 430)]
}

test "only a tier from 0 to 100 can be given" {
  expect [-1, 0, 100, 101].map(number => Tier.of(number) is not none) == [false, true, true, false]
}

test "of two that want the same room, the shorter keeps it" {
  expect rows([asking_for(2, width(200, 600)), asking_for(2, width(0, 300))])
    == [(3, 475), (2, 430)]
}

test "tight neighbors only share a dot if they ask for the same tier" {
  chained = [asking_for(1, width(100, 120)), asking_for(1, width(120, 140))]
  dot = Dot { center: Point { x: 120, y: 430 }, radius: 5 }
  expect rows(chained) == [(1, 430), (1, 430)]
  expect drawn(chained)[0].to.mark == :dot(dot) and drawn(chained)[1].from.mark == :dot(dot)

  parted = [width(100, 120), asking_for(1, width(120, 140))]
  expect rows(parted) == [(0, 430), (1, 475)]
  expect drawn(parted).map(each => (arrow_base(each.from), arrow_base(each.to)))
    == [(85, 135), (105, 155)]
}

test "a chain goes beyond a span inside it that asks for a farther tier" {
  expect rows([width(0, 300), width(300, 600), asking_for(1, width(100, 200))])
    == [(2, 475), (2, 475), (1, 430)]
}

test "a neighbor that's pushed out to the tier that another asks for isn't chained to it" {
  expect rows([width(50, 150), width(0, 200), asking_for(1, width(200, 600))])
    == [(0, 430), (1, 475), (2, 520)]
}

test "where nesting breaks a chain, a longer span may get the nearer tier" {
  widths = [width(0, 200), width(100, 400), width(0, 500), width(500, 600), width(200, 600)]
  expect drawn(widths).all(each => each.side == :bottom)
  expect rows(widths) == [(1, 475), (0, 430), (2, 520), (2, 520), (3, 565)]
  expect rows(widths[..4])[..2] == [(0, 430), (1, 475)]
}
