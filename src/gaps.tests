const text = Rect { left: 10, top: 40, right: 30, bottom: 50 }
const whole = Span { low: 0, high: 100 }

test "a line breaks around a number that it would cross or graze" {
  expect clear_parts(:bottom, each(8, 20, 32), whole, [text], 3)
    == [Span { low: 0, high: 37 }, Span { low: 53, high: 100 }]

  expect clear_parts(:bottom, each(7, 33), whole, [text], 3) == [whole]
  expect clear_parts(:top, 20, Span { low: 0, high: 30 }, [text], 3) == [Span { low: 0, high: 30 }]
}

type Near = Int where -5 <= it <= 25
type Extent = Int where 0 <= it <= 6

test "just the stretches beside a number are left out" (drawn: List<(Near, Extent)>) {
  texts = drawn.map(((left, width)) => Rect { left, top: 0, right: left + width, bottom: 9 })
  parts = clear_parts(:right, 4, Span { low: 0, high: 20 }, texts, 1)
  for step in -9..35 {
    is_hidden = texts.any(box => box.left - 1 <= step < box.right + 1)
    expect parts.count(part => part.low <= step < part.high)
      == if 0 <= step < 20 and not is_hidden { 1 } else { 0 }
  }
}
