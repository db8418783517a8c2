// The terms and lemmas that the proofs in fitting.stet use.

part of fitting

spec fn is_crowded(items: [Item], at: Int, style: Style) -> Bool {
  0 < at < items.size - 1
    and items[at].text_length + 2 * style.text_gap > items[at].span.high - items[at].span.low
}

// What's true of a fit before any number is lifted. A number that will stay is within its own span,
// or past an end of the chain.
spec fn starts_well(fit: Fit, items: [Item], at: Int, style: Style) -> Bool {
  if not (0 <= at < items.size) { return false }
  item = items[at]
  text = fit.text_along
  fit.leader is none
    and fit.has_arrows_in(extent(items), item.span, style)
    and fit.line.covers(item.span)
    and text.high - text.low == item.text_length
    and (is_crowded(items, at, style)
      or fit.suits(item, style)
        and ((item.span.low < text.low and text.high < item.span.high)
          or (at == 0 and text.high < item.span.low)
          or (at == items.size - 1 and item.span.high < text.low)))
}

spec fn is_lifted(fit: Fit, before: Fit, item: Item, bend: Int, base: Int) -> Bool {
  fit.line == before.line
    and fit.low_end == before.low_end
    and fit.high_end == before.high_end
    and fit.text_along.high - fit.text_along.low == item.text_length
    and fit.text_outward.low == base
    and fit.text_outward.high == base + item.text_depth
    and fit.leader is some(leader)
    and leader.along == (item.span.low + item.span.high).floor_div(2)
    and leader.bend == bend
}

spec fn leaves_room(starts: [Int], i: Int, j: Int, wanted: [Span], gap: Int) -> Bool {
  0 <= i < j < min(starts.size, wanted.size)
    and starts[i] + wanted[i].high - wanted[i].low + gap <= starts[j]
}

proof fn chain_is_sorted(items: [Item]) {
  require is_chain(items)
  claim every j in 0..items.size, i in 0..j { items[i].span.high <= items[j].span.low }
}

// The first row's numbers are apart because their spans are, and the second row is beyond them all.
proof fn lifting_clears(
  fits: [Fit],
  before: [Fit],
  items: [Item],
  bend: Int,
  base: Int,
  style: Style,
) {
  require is_chain(items) and fits.size == items.size and before.size == items.size and bend <= base
  require every at, each in before { starts_well(each, items, at, style) }
  require every at, each in fits {
    if is_crowded(items, at, style) {
      is_lifted(each, before[at], items[at], bend, base)
    } else {
      each == before[at] and each.text_outward.high < bend
    }
  }

  require every j in 0..fits.size, i in 0..j {
    if is_crowded(items, i, style) and is_crowded(items, j, style) {
      fits[i].text_along.is_apart(fits[j].text_along)
    }
  }

  claim are_fitted(fits, items, style)

  chain_is_sorted(items)
}
