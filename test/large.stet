// Lays out far more measurements than a drawing has room for, all on one side, in the shapes that
// cost the most.

import dimensions { Measurement, Point, TextSize }
import random

const count = 2_000

fn main() {
  run("one tight chain", List.filled_by(count, at => width(at * 5, at * 5 + 5)))
  run("all nested", List.filled_by(count, at => width(0, at * 5 + 5)))
  run("all crossing", List.filled_by(count, at => width(at, at + count)))
  run("chains that have to be broken", List.filled_by(count, at => {
    middle = at / 2 * 50 + 50
    if at % 2 == 0 { width(0, middle) } else { width(middle, count * 50) }
  }))

  var rng = random.new(1)
  run("a tangle", List.filled_by(count, _ => {
    low = rng.below(200)
    width(low * 50, (low + 1 + rng.below(30)) * 50)
  }))

  // The sums are at their largest here, and would panic if they overflowed.
  far = dimensions.max_length
  run("the largest numbers", List.filled_by(count, at => {
    span = if at % 2 == 0 { width(at, at + 2) } else { width(-far, far - at) }
    Measurement { ..span, text: TextSize { width: far, height: far } }
  }))
}

fn width(from: Int, to: Int) -> Measurement {
  text = TextSize { width: 30, height: 12 }
  Measurement { from: Point { x: from, y: 0 }, to: Point { x: to, y: 0 }, text }
}

fn run(shape: Str, measurements: [Measurement]) {
  outline = List.filled_by(count, at => Point { x: at * 50, y: -(at % 2) * 100 })
  start = Clock.monotonic()
  layout = dimensions.arrange(outline, measurements)
  if layout.dimensions.size != count { panic("{shape}: a measurement is missing") }
  Console.print("{shape}: {Clock.monotonic() - start}")
}
