// Tries the rules on wrong layouts, since a claim that allowed everything would go unnoticed.

import ./fitting { Fit }
import ./fixtures { measure, plate }
import ./geometry { Span }
import ./placing { Place }
import ./style { Style }

// A dimension whose line is at `offset`, with a number that's 10 square at its low end.
fn dimension(side: Side, low: Int, high: Int, offset: Int) -> Dimension {
  fit = Fit {
    line: Span { low, high },
    low_end: :arrow_inside,
    high_end: :arrow_inside,
    text_along: Span { low, high: low + 10 },
    text_outward: Span { low: 0, high: 10 },
  }

  place = Place { side, tier: 0, offset, fit }
  drawing.draw(measure((high, high), (low, low), :on(side)), place, [], Style.for_text_height(12))
}

test "a contained span has to be nearer, on its own side" {
  side = each(Side.all)
  outer = dimension(side, 0, 90, 500)
  expect is_legible([outer, dimension(side, 50, 90, 499)], plate())
  expect not is_legible([outer, dimension(side, 50, 90, each(500, 501))], plate())
  expect is_legible([outer, dimension(side, 50, 91, 600)], plate())
  expect is_legible([outer, dimension(side, 0, 90, 600)], plate())
}

test "numbers may not overlap or touch" {
  side = each(Side.all)
  first = dimension(side, 0, 90, 500)
  expect not is_legible([first, dimension(side, 10, 95, each(490, 500, 510))], plate())
  expect is_legible([first, dimension(side, 11, 95, 500)], plate())
  expect is_legible([first, dimension(side, 10, 95, each(489, 511))], plate())
}

test "a number may not touch the outline, or be inside it" {
  for (side, border) in [(Side.top, 0), (Side.bottom, 300), (Side.left, 0), (Side.right, 400)] {
    expect is_legible([dimension(side, 50, 90, border + 1)], plate())
    for depth in [0, 5, 100] {
      expect not is_legible([dimension(side, 50, 90, border - depth)], plate())
    }
  }
}
