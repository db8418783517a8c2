// The boxes around an object and what's drawn for it.

import ./drawing { Dimension }
import ./geometry { Point, Rect }
import ./request { Measurement }
import ./rules

// A measured point may be outside the outline, as the center of an arc can be.
pub fn around(outline: [Point], measurements: [Measurement]) -> Rect {
  claim every corner in outline { rules.holds(result, corner) }
  claim every each in measurements {
    rules.holds(result, each.from) and rules.holds(result, each.to)
  }

  first = outline.first() else measurements.first()?.from else Point { x: 0, y: 0 }
  var box = Rect.at(first)
  for corner in outline { box = box.union(Rect.at(corner)) }
  for each in measurements { box = box.union(Rect.at(each.from)).union(Rect.at(each.to)) }

  box
}

pub fn with_dimensions(object: Rect, dimensions: [Dimension]) -> Rect {
  claim rules.holds_box(result, object)
  claim every each in dimensions { rules.holds_all(result, each) }

  var box = object
  for at, dimension in dimensions {
    invariant every done in dimensions[..at] { rules.holds_all(box, done) }

    box = box.union(dimension.bounds())
  }

  box
}
