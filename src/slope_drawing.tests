import ./fitting
import ./fixtures { point, segment, workshop, workshop_text }

const rake = Facing { edge: segment((200, 0), (600, 300)), side: :top }

// Draws a chain through the stops, which are distances along the rake, 30 beyond it.
fn chain(stops: [Int], texts: [Rect] = [], style: Style = workshop) -> List<Dimension> {
  frame = Frame.of(rake)
  items = List.filled_by(stops.size - 1, at => {
    item_for(Span { low: stops[at], high: stops[at + 1] }, workshop_text, frame)
  })

  fits = fitting.fit_chain(items, [], style).fits
  List.filled_by(items.size, at => {
    span = items[at].span
    ends = [span.low, span.high].map(along => frame.point(F64(along), 0.0))
    place = Place { facing: rake, tier: 0, shift: point(18, -24), span, crest: 0.0, fit: fits[at] }
    draw(Measurement { from: ends[0], to: ends[1], text: workshop_text }, place, texts, style)
  })
}

test "a sloped dimension is drawn in full" {
  drawn = chain([0, 500])[0]
  expect drawn.is_sloped() and drawn.edge == rake.edge and not drawn.is_text_turned
  expect drawn.lines() == [
    segment((218, -24), (618, 276)),
    segment((203, -4), (224, -32)),
    segment((603, 296), (624, 268)),
  ]

  expect drawn.from.mark
    == :arrow(Arrowhead { tip: point(218, -24), corners: [point(227, -11), point(233, -19)] })

  expect drawn.text == Rect { left: 417, top: 97, right: 447, bottom: 117 }
}

test "tight spans have tails, and share a dot" {
  [first, second] = chain([0, 10, 20]) else panic("two were asked for")
  expect first.from.mark
    == :arrow(Arrowhead { tip: point(218, -24), corners: [point(203, -29), point(209, -37)] })

  expect first.to.mark == :dot(Dot { center: point(226, -18), radius: 5 })
  expect second.line == segment((226, -18), (280, 23))
}

test "a leader runs from the middle of its span to its number's box" {
  lifted = chain([0, 200, 210, 220, 500])[1]
  expect lifted.text == Rect { left: 395, top: 20, right: 425, bottom: 40 }
  expect lifted.leader
    == [segment((382, 99), (410, 61)), segment((410, 61), (399, 44)), segment((399, 44), (403, 40))]
}

test "an extension line has a gap for a number, on the slant" {
  number = Rect { left: 208, top: -14, right: 210, bottom: -13 }
  expect chain([0, 500], [number])[0].from.extension
    == [segment((203, -4), (206, -8)), segment((214, -18), (224, -32))]
}

test "with no overshoot, an extension line only passes its end where the line does too" {
  flush = Style { ..workshop, point_gap: 0, overshoot: 0 }
  expect chain([0, 500], style: flush)[0].from.extension == [segment((200, 0), (218, -24))]
  expect chain([0, 20], style: flush)[0].from.extension == [segment((200, 0), (219, -26))]
}
