test "spans that only touch don't overlap" {
  expect not Span.between(0, 5).overlaps(Span.between(5, 9))
  expect Span.between(0, 6).overlaps(Span.between(9, 5))
}

test "a span is inside one that shares an end, but not inside its equal" {
  expect Span.between(0, 5).is_inside(Span.between(0, 9))
  expect not Span.between(0, 9).is_inside(Span.between(0, 9))
  expect not Span.between(-1, 5).is_inside(Span.between(0, 9))
}

test "outward leads away from the object on every side" {
  points = Side.all.map(side => side.point(1, 7))
  expect points.map(point => (point.x, point.y)) == [(1, -7), (1, 7), (-7, 1), (7, 1)]
}

test "a point and its box have the same coordinates on a side" (side: Side, x: i32, y: i32) {
  point = Point { x, y }
  along = side.axis.along(point)
  outward = side.outward(point)
  expect side.rect(Span.between(along, along), Span.between(outward, outward)) == Rect.at(point)
}
