// Checks a sloped layout in whole numbers. It's found with floats, which a proof can't follow.

import ./drawing { Dimension, End, Mark }
import ./geometry { Point, Rect, Segment }
import ./request { Measurement }
import ./rules
import ./slope_rules

pub fn passes(dimensions: [Dimension], measurements: [Measurement], outline: [Point]) -> Bool {
  require dimensions.size == measurements.size
  claim if result { slope_rules.are_legible(dimensions, measurements, outline) }

  texts = dimensions.map(each => each.text)
  for at, one in dimensions {
    measured = measurements[at]
    is_sound = reaches(one.from, measured.from)
      and reaches(one.to, measured.to)
      and is_outside(one.text, outline)
      and stays_out_of(one, texts)

    if not is_sound { return false }
    for other_at, other in dimensions {
      if at != other_at and not rules.is_apart(one.text, other.text) { return false }
      if not is_nested(one, measured, other, measurements[other_at]) { return false }
    }
  }

  true
}

fn reaches(end: End, point: Point) -> Bool {
  claim result == slope_rules.reaches(end, point)

  far = ahead(end.at, point, end.at)
  end.extension.any(
    piece => ahead(piece.from, point, end.at) < far <= ahead(piece.to, point, end.at)
  )
}

fn is_nested(
  inner: Dimension,
  measured: Measurement,
  outer: Dimension,
  around: Measurement,
) -> Bool {
  claim result == slope_rules.is_nested(inner, measured, outer, around)

  edge = inner.edge else return true
  if outer.edge != edge { return true }

  (low, high) = extent(measured, edge)
  (outer_low, outer_high) = extent(around, edge)
  if low < outer_low or outer_high < high or (low == outer_low and high == outer_high) {
    return true
  }

  (near_low, near_high) = levels(inner, edge)
  (far_low, far_high) = levels(outer, edge)
  inner.side == outer.side
    and if inner.side == :top { near_low > far_high } else { near_high < far_low }
}

fn extent(measurement: Measurement, edge: Segment) -> (i128, i128) {
  from = ahead(measurement.from, edge.from, edge.to)
  to = ahead(measurement.to, edge.from, edge.to)
  (min(from, to), max(from, to))
}

fn levels(dimension: Dimension, edge: Segment) -> (i128, i128) {
  from = aside(dimension.from.at, edge.from, edge.to)
  to = aside(dimension.to.at, edge.from, edge.to)
  (min(from, to), max(from, to))
}

fn is_outside(text: Rect, outline: [Point]) -> Bool {
  claim if result { slope_rules.is_outside(text, outline) }

  corner = Point { x: text.left, y: text.top }
  var winding = 0
  for at, from in outline {
    to = outline[if at + 1 == outline.size { 0 } else { at + 1 }]
    if not avoids(Segment { from, to }, text) { return false }
    if from.y <= corner.y < to.y and aside(corner, from, to) > 0 { winding += 1 }
    if to.y <= corner.y < from.y and aside(corner, from, to) < 0 { winding -= 1 }
  }

  winding == 0
}

fn stays_out_of(dimension: Dimension, boxes: [Rect]) -> Bool {
  claim if result {
    every box in boxes { slope_rules.stays_out_of(dimension, box) }
  }

  all_avoid(dimension.from.extension, boxes)
    and all_avoid(dimension.to.extension, boxes)
    and boxes.all(box => {
      avoids(dimension.line, box)
        and dimension.leader.all(piece => is_triangle_outside(piece.from, piece.to, piece.to, box))
        and is_mark_outside(dimension.from.mark, box)
        and is_mark_outside(dimension.to.mark, box)
    })
}

// An extension line can have a piece for every number, so trying each pair would take too long.
// This halves the line, and keeps just the boxes that are near it.
fn all_avoid(pieces: [Segment], boxes: [Rect]) -> Bool {
  decreases pieces.size
  claim if result {
    every piece in pieces, box in boxes { slope_rules.avoids(piece, box) }
  }

  if pieces.size <= 1 {
    return pieces.all(piece => boxes.all(box => avoids(piece, box)))
  }

  var around = Rect.at(pieces[0].from)
  for at, piece in pieces {
    invariant every done in pieces[..at] {
      rules.holds(around, done.from) and rules.holds(around, done.to)
    }

    around = around.union(Rect.at(piece.from)).union(Rect.at(piece.to))
  }

  near = boxes.filter(box => not rules.is_apart(box, around))
  half = pieces.size / 2
  all_avoid(pieces[..half], near) and all_avoid(pieces[half..], near)
}

fn avoids(line: Segment, box: Rect) -> Bool {
  claim result == slope_rules.avoids(line, box)

  rules.is_apart(Rect.at(line.from).union(Rect.at(line.to)), box)
    or is_to_right(box, line.from, line.to, 1)
    or is_to_right(box, line.to, line.from, 1)
}

fn is_mark_outside(mark: Mark, box: Rect) -> Bool {
  claim result == slope_rules.is_mark_outside(mark, box)

  match mark {
    :arrow(head) => is_triangle_outside(head.tip, head.corners[0], head.corners[1], box)
    :dot(dot) => {
      x = i128(max(0, max(box.left - dot.center.x, dot.center.x - box.right)))
      y = i128(max(0, max(box.top - dot.center.y, dot.center.y - box.bottom)))
      x * x + y * y >= i128(dot.radius) * dot.radius
    }
  }
}

fn is_triangle_outside(a: Point, b: Point, c: Point, box: Rect) -> Bool {
  claim result == slope_rules.is_triangle_outside(a, b, c, box)

  around = Rect.at(a).union(Rect.at(b)).union(Rect.at(c))
  around.right <= box.left
    or box.right <= around.left
    or around.bottom <= box.top
    or box.bottom <= around.top
    or parts(a, b, c, box)
    or parts(b, c, a, box)
    or parts(c, a, b, box)
}

fn parts(from: Point, to: Point, third: Point, box: Rect) -> Bool {
  claim result == slope_rules.parts(from, to, third, box)

  from != to
    and ((aside(third, from, to) <= 0 and is_to_right(box, from, to, 0))
      or (aside(third, to, from) <= 0 and is_to_right(box, to, from, 0)))
}

fn is_to_right(box: Rect, from: Point, to: Point, least: Int) -> Bool {
  claim result == slope_rules.is_to_right(box, from, to, least)

  box.corners().all(corner => aside(corner, from, to) >= least)
}

fn aside(point: Point, from: Point, to: Point) -> i128 {
  claim result == slope_rules.aside(point, from, to)

  i128(to.x - from.x) * (point.y - from.y) - i128(to.y - from.y) * (point.x - from.x)
}

fn ahead(point: Point, from: Point, to: Point) -> i128 {
  claim result == slope_rules.ahead(point, from, to)

  i128(to.x - from.x) * (point.x - from.x) + i128(to.y - from.y) * (point.y - from.y)
}
