// Arrowheads are 9 long, and a number needs 3 on each side.
const usual = Style.for_text_height(12)

// A chain through the stops, whose numbers are 12 high.
fn chain(stops: [Int], text_length: Int, others: [Int] = []) -> List<Fit> {
  items = List.filled_by(stops.size - 1, at => {
    Item { span: Span { low: stops[at], high: stops[at + 1] }, text_length, text_depth: 12 }
  })

  fit_chain(items, others, usual).fits
}

fn endings(fits: [Fit]) -> List<Text> { fits.map(fit => "{fit.low_end.name} {fit.high_end.name}") }

test "arrows flip outward, onto tails, just when they no longer fit" {
  roomy = chain([0, 21], 4)
  expect endings(roomy) == ["arrow_inside arrow_inside"]
  expect roomy[0].line == Span { low: 0, high: 21 }

  tight = chain([0, 20], 4)
  expect endings(tight) == ["arrow_outside arrow_outside"]
  expect tight[0].line == Span { low: -18, high: 38 }
}

test "two tight neighbors share a dot, and only a chain's free end has a tail" {
  fits = chain([0, 10, 20, 100], 4)
  expect endings(fits) == ["arrow_outside dot", "dot arrow_outside", "arrow_inside arrow_inside"]
  expect fits.map(fit => (fit.line.low, fit.line.high)) == [(-18, 10), (10, 20), (20, 100)]
}

fn texts(fits: [Fit]) -> List<(Int, Int)> {
  fits.map(fit => (fit.text_along.low, fit.text_outward.low))
}

test "a number moves past the end, over a longer line, just when it no longer fits" {
  expect texts(chain([0, 36], 30)) == [(3, 3)]

  moved = chain([0, 35], 30)
  expect texts(moved) == [(38, 3)]
  expect moved[0].line == Span { low: 0, high: 68 }
}

test "a number that moves clears a flipped arrow" { expect texts(chain([0, 10], 30)) == [(22, 3)] }

test "a number moves to the end where fewer extension lines would cross it" {
  expect texts(chain([0, 35], 30, others: [50])) == [(-33, 3)]
  expect texts(chain([0, 35], 30, others: [-10, 50])) == [(38, 3)]
}

test "in a chain, the end numbers move outward and the middle one is lifted" {
  fits = chain([0, 30, 60, 90], 30)
  expect texts(fits) == [(-33, 3), (30, 18), (93, 3)]
  expect fits[0].leader is none and fits[2].leader is none
  expect fits[1].leader == Leader { along: 45, bend: 18 }
}

test "lifted numbers fan out evenly" {
  expect texts(chain([-100, 0, 10, 20, 30, 130], 30)[1..4]) == [(-36, 27), (0, 27), (36, 27)]
}

test "spans that are already apart aren't spread" {
  wanted = [Span { low: 0, high: 5 }, Span { low: 7, high: 9 }, Span { low: 50, high: 51 }]
  expect spread(wanted, 2) == wanted
}
