// Decides where a measurement's arrows and number go, relative to its dimension line.

import ./geometry { Span }
import ./style { Style }

// A measurement in its side's coordinates. Its number is `text_length` along the side, and
// `text_depth` outward.
pub data Item { span: Span, text_length: Int, text_depth: Int }

pub type Ending = arrow_inside | arrow_outside | dot

// `text_outward` is measured from the dimension line.
pub data Fit { line: Span, low_end: Ending, high_end: Ending, text_along: Span, text_outward: Span }

// `reach` and `depth` cover all of the fits.
pub data FittedChain { fits: List<Fit>, reach: Span, depth: Int }

// The items have to meet end to end, from low to high.
pub fn fit_chain(items: [Item], style: Style) -> FittedChain {
  require not items.is_empty()

  fits = List.filled_by(items.size, at => fit(items, at, style))
  var reach = items[0].span, depth = 0
  for each in fits {
    reach = reach.union(each.reach())
    depth = max(depth, each.depth(style))
  }

  FittedChain { fits, reach, depth }
}

fn fit(items: [Item], at: Size, style: Style) -> Fit {
  item = items[at]
  before = items.get(at - 1)
  after = items.get(at + 1)

  // An outward arrow lies on the neighbor's line. With no neighbor, it needs a tail of its own.
  tail = if item.is_tight(style) { 2 * style.arrow_length } else { 0 }
  base = max(style.text_gap, style.arrow_half_width)
  Fit {
    line: Span {
      low: item.span.low - if before is none { tail } else { 0 },
      high: item.span.high + if after is none { tail } else { 0 },
    },
    low_end: ending(item, before, style),
    high_end: ending(item, after, style),
    text_along: item.text_at(item.centered_start()),
    text_outward: Span { low: base, high: base + item.text_depth },
  }
}

// Whether the span is too short to hold two arrowheads with some line between them.
fn Item.is_tight(self, style: Style) -> Bool {
  @span.length() < 2 * style.arrow_length + style.text_gap
}

// Between two tight spans there's room for neither's arrow, so they share a dot, as in ISO 129.
fn ending(item: Item, neighbor: Item?, style: Style) -> Ending {
  if not item.is_tight(style) { return :arrow_inside }
  if neighbor is some(other) and other.is_tight(style) { :dot } else { :arrow_outside }
}

// All that the measurement takes up along its side.
pub fn Fit.reach(self) -> Span { @line.union(@text_along) }

// How far the measurement reaches beyond its dimension line.
pub fn Fit.depth(self, style: Style) -> Int { max(@text_outward.high, style.overshoot) }

fn Item.centered_start(self) -> Int { (@span.low + @span.high - @text_length).floor_div(2) }

fn Item.text_at(self, start: Int) -> Span { Span { low: start, high: start + @text_length } }
