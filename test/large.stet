// Lays out far more measurements than a drawing has room for, on one side or along slopes, in the
// shapes that cost the most.

import dimensions { Measurement, Point, TextSize }
import random

const count = 2_000

fn main() {
  run("one tight chain", List.filled_by(count, at => width(at * 5, at * 5 + 5)))
  run("all nested", List.filled_by(count, at => width(0, at * 5 + 5)))
  run("all crossing", List.filled_by(count, at => width(at, at + count)))
  run("chains that have to be broken", List.filled_by(count, at => {
    middle = at / 2 * 50 + 50
    if at % 2 == 0 { width(0, middle) } else { width(middle, count * 50) }
  }))

  var rng = random.new(1)
  run("a tangle", List.filled_by(count, _ => {
    low = rng.below(200)
    width(low * 50, (low + 1 + rng.below(30)) * 50)
  }))

  run("a tangle that asks for every tier", List.filled_by(count, _ => {
    low = rng.below(200)
    Measurement { ..width(low * 50, (low + 1 + rng.below(30)) * 50), tier: rng.below(101) }
  }))

  // The sums are at their largest here, and would panic if they overflowed.
  far = dimensions.max_length
  run("the largest numbers", List.filled_by(count, at => {
    span = if at % 2 == 0 { width(at, at + 2) } else { width(-far, far - at) }
    Measurement { ..span, text: TextSize { width: far, height: far } }
  }))

  run("one tight sloping chain", List.filled_by(count, at => slope(at, at + 1)))
  run("all nested on a slope", List.filled_by(count, at => slope(0, at + 1)))
  run("neighbors on a slope that ask for different tiers", List.filled_by(count, at => {
    Measurement { ..slope(at, at + 1), tier: at % 101 }
  }))

  run("a gap for every number", List.filled_by(count, at => {
    low = at % 3 * 2 - 2
    Measurement { ..slope(low, low + 2), text: TextSize { width: 300, height: 120 } }
  }))

  run("a fan of edges", List.filled_by(count, at => {
    Measurement { ..slope(0, 1), to: Point { x: 50_000, y: at * 20 + 20 } }
  }))

  run("level pairs beside a fan of edges", List.filled_by(count, at => {
    if at % 2 == 0 {
      return Measurement { ..slope(0, 1), to: Point { x: 50_000, y: at * 20 + 20 } }
    }

    Measurement { ..width(at * 5, at * 5 + 10), placement: :along_slope }
  }))

  run("scattered edges with the largest numbers", List.filled_by(count, _ => {
    ends =
      List.filled_by(2, _ => Point { x: rng.below(2 * far) - far, y: rng.below(2 * far) - far })
    text = TextSize { width: far, height: far }
    Measurement { from: ends[0], to: ends[1], text, placement: :along_slope }
  }))

  run("slopes and sides with the largest numbers", List.filled_by(count, at => {
    span = if at % 2 == 0 { slope(at / 2, at / 2 + 1) } else { width(-far, far - at) }
    Measurement { ..span, text: TextSize { width: far, height: far } }
  }))
}

// These are in steps of five units, along one edge.
fn slope(from: Int, to: Int) -> Measurement {
  ends = [from, to].map(at => Point { x: 4 * at, y: 3 * at })
  Measurement { ..width(0, 0), from: ends[0], to: ends[1], placement: :along_slope }
}

fn width(from: Int, to: Int) -> Measurement {
  text = TextSize { width: 30, height: 12 }
  Measurement { from: Point { x: from, y: 0 }, to: Point { x: to, y: 0 }, text }
}

fn run(shape: Str, measurements: [Measurement]) {
  outline = List.filled_by(count, at => Point { x: at * 50, y: -(at % 2) * 100 })
  start = Clock.monotonic()
  layout = dimensions.arrange(outline, measurements)
  if layout.dimensions.size != count { panic("{shape}: a measurement is missing") }
  Console.print("{shape}: {Clock.monotonic() - start}")
}
