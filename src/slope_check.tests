// Tries the check on wrong layouts, since one that passed everything would go unnoticed.

import ./drawing { Arrowhead, Dot }
import ./fixtures { measure, point, polygon, segment, window, workshop }
import ./slopes

const part = measure((200, 0), (400, 150))
const rake = measure((200, 0), (600, 300))
const box = Rect { left: 0, top: 0, right: 10, bottom: 10 }

fn good() -> List<Dimension> {
  slopes.arrange([Segment { from: rake.from, to: rake.to }], window(), [part, rake], workshop)
}

fn box_at(center: Point) -> Rect { Rect.at(center).widened(1) }

test "a contained span has to be nearer" {
  expect passes(good(), [part, rake], window())
  expect not is_nested(good()[1], part, good()[0], rake)
  expect not is_nested(good()[0], part, good()[0], rake)
  expect is_nested(good()[1], rake, good()[0], rake)
}

test "a number may not be on another, on a line or a mark, or in the object" {
  var wrong = good()
  wrong[0].text = each(
    wrong[1].text,
    box_at(point(318, 51)),
    box_at(point(612, 284)),
    box_at(point(233, -19)),
    box_at(point(500, 225)),
    box_at(point(300, 400)),
  )

  expect not passes(wrong, [part, rake], window())
}

test "an extension line has to reach its end" {
  var wrong = good()
  wrong[0].from.extension = [each(segment((203, -4), (217, -23)), segment((218, -24), (224, -32)))]
  expect not passes(wrong, [part, rake], window())
}

test "a line may not touch a box, though a leader or a mark may" {
  expect avoids(segment((21, 0), (0, 21)), box) and avoids(segment((0, 21), (21, 0)), box)
  expect not avoids(segment((20, 0), (0, 20)), box)

  for (far, is_clear) in [(20, true), (19, false)] {
    corners = [point(0, far), point(30, 30)]
    expect is_triangle_outside(point(far, 0), corners[0], corners[0], box) == is_clear
    expect is_mark_outside(:arrow(Arrowhead { tip: point(far, 0), corners }), box) == is_clear
  }

  expect is_mark_outside(:dot(Dot { center: point(13, 14), radius: 5 }), box)
  expect not is_mark_outside(:dot(Dot { center: point(13, 13), radius: 5 }), box)
  expect not is_triangle_outside(point(-50, -9), point(50, -9), point(0, 90), box)
}

test "every piece of an extension line is looked at" {
  pieces = List.filled_by(9, at => segment((at * 20, at * 20), (at * 20 + 10, at * 20 + 10)))
  at = each(0..9) * 20
  expect all_avoid(pieces, [box_at(point(at + 15, at + 15))])
  expect not all_avoid(pieces, [box_at(point(at + 5, at + 5))])
}

test "a number may be in a notch, but not in the object or around it" {
  angle = polygon([(-20, -20), (-5, -20), (-5, 15), (40, 15), (40, 30), (-20, 30)])
  outline = each(angle, angle.reversed())
  expect is_outside(box, outline)
  expect not is_outside(box_at(point(-10, 16)), outline)
  expect not is_outside(box.widened(each(5, 100)), outline)
}
