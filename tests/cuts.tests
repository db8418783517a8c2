// Tries generated outlines that have a cut with no width, which should change nothing.

import dimensions { Measurement, Style }
import random
import /src/fixtures { window, workshop_text }
import ./slope_helpers { turned }

const style = Style.for_text_height(20)

test "a cut that has no width moves no dimension" { expect_cut_ignored(each(0..300)) }

test "no cut that has no width moves a dimension" (seed: Int) { expect_cut_ignored(seed) }

// The outline goes in from a corner and back along one line, as it would to reach a hole. It may
// have a corner partway along that line.
fn expect_cut_ignored(seed: Int) {
  var rng = random.new(seed)
  scale = [1, 1_000, 1_000_000][rng.below(3)]
  turn = rng.below(8)
  corners = window().map(corner => (corner.x, corner.y))
  (x, y) = (rng.below(30) - 15, 30 + rng.below(30))
  var cut = corners[..2] + [(200 + 10 * x, 10 * y)] + corners[1..]
  if rng.below(2) == 0 { cut.insert(3, (200 + 3 * x, 3 * y)) }

  // This is never steep enough to lie along the cut.
  from = (5 + rng.below(200), 200 + rng.below(300))
  to = (from.0 + 40 + rng.below(100), from.1 + 20 + rng.below(40))
  [whole, with_cut, ends] = [corners[..], cut[..], [from, to][..]].map(places => {
    places.map(place => turned((place.0 * scale, place.1 * scale), turn))
  }) else panic("there are three")

  start = rng.below(with_cut.size)
  listed = with_cut[start..] + with_cut[..start]
  measurements = [
    Measurement { from: ends[0], to: ends[1], text: workshop_text, placement: :along_slope },
  ]
  for outline in [listed, listed.reversed()] {
    expect dimensions.arrange(outline, measurements, style)
      == dimensions.arrange(whole, measurements, style)
  }
}
