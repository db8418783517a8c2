// Arrowheads are 9 long, and a number needs 3 on each side.
const usual = Style.for_text_height(12)

// A chain through the stops, whose numbers are 12 high.
fn chain(stops: [Int], text_length: Int) -> List<Fit> {
  items = List.filled_by(stops.size - 1, at => {
    Item { span: Span { low: stops[at], high: stops[at + 1] }, text_length, text_depth: 12 }
  })

  fit_chain(items, usual).fits
}

fn endings(fits: [Fit]) -> List<Text> { fits.map(fit => "{fit.low_end.name} {fit.high_end.name}") }

test "arrows flip outward, onto tails, just when they no longer fit" {
  roomy = chain([0, 21], 4)
  expect endings(roomy) == ["arrow_inside arrow_inside"]
  expect roomy[0].line == Span { low: 0, high: 21 }

  tight = chain([0, 20], 4)
  expect endings(tight) == ["arrow_outside arrow_outside"]
  expect tight[0].line == Span { low: -18, high: 38 }
}

test "two tight neighbors share a dot, and only a chain's free end has a tail" {
  fits = chain([0, 10, 20, 100], 4)
  expect endings(fits) == ["arrow_outside dot", "dot arrow_outside", "arrow_inside arrow_inside"]
  expect fits.map(fit => (fit.line.low, fit.line.high)) == [(-18, 10), (10, 20), (20, 100)]
}
