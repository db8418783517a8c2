// Gives each straight measurement a side and a place, and draws it.

import ./boxes
import ./drawing { Dimension }
import ./geometry { Point, Rect }
import ./mixing
import ./placing
import ./request { Measurement }
import ./rules
import ./sides
import ./style { Style }

// Returns a dimension for each measurement, and the box around the whole drawing. They stand
// outside `inner`, which holds the object and the sloped dimensions.
pub fn arrange(
  outline: [Point],
  measurements: [Measurement],
  sloped: [Dimension],
  inner: Rect,
  style: Style,
) -> (List<Dimension>, Rect) {
  proved require every corner in outline { rules.holds(inner, corner) }
  proved require every each in sloped { rules.holds_all(inner, each) }
  proved require every each in measurements {
    rules.is_measurable(each)
      and not rules.needs_slope(each)
      and rules.holds(inner, each.from)
      and rules.holds(inner, each.to)
  }

  claim mixing.stand_outside(result.0, measurements, sloped, outline, style)

  // Sloped measurements have no say in the sides.
  chosen = sides.choose(outline, boxes.around(outline, measurements), measurements)
  body = body_for(inner, sloped, style)
  places = placing.place(measurements, chosen, body, style)

  var bounds = inner
  for place in places { bounds = bounds.union(place.bounds(style)) }

  var texts = places.map(place => place.text())
  texts.append(sloped.map(dimension => dimension.text))

  dimensions = drawing.draw_all(measurements, places, texts, style)
  proof mixing.straight_are_sound(
    dimensions, places, measurements, sloped, texts, outline, body, style,
  )
  (dimensions, bounds)
}

// The box that the sides' tiers stand outside. It's just `inner`, unless the text gap is so wide
// that a sloped number's gap would take the end off a straight extension line.
fn body_for(inner: Rect, sloped: [Dimension], style: Style) -> Rect {
  claim rules.holds_box(result, inner)
  claim every each in sloped { drawing.leaves_room(each.text, result, style) }

  margin = max(0, style.text_gap + 1 - style.first_distance())
  var body = inner
  for dimension in sloped { body = body.union(dimension.text.widened(margin)) }

  body
}
