// Decides where a measurement's arrows and number go, relative to its dimension line.

import ./geometry { Span }
import ./style { Style }

// A measurement in its side's coordinates. Its number is `text_length` along the side, and
// `text_depth` outward.
pub data Item { span: Span, text_length: Int, text_depth: Int }

// `text_outward` is measured from the dimension line.
pub data Fit { line: Span, text_along: Span, text_outward: Span }

// `reach` and `depth` cover all of the fits.
pub data FittedChain { fits: List<Fit>, reach: Span, depth: Int }

// The items have to meet end to end, from low to high.
pub fn fit_chain(items: [Item], style: Style) -> FittedChain {
  require not items.is_empty()

  fits = items.map(item => fit(item, style))
  var reach = items[0].span, depth = 0
  for each in fits {
    reach = reach.union(each.reach())
    depth = max(depth, each.depth(style))
  }

  FittedChain { fits, reach, depth }
}

fn fit(item: Item, style: Style) -> Fit {
  base = max(style.text_gap, style.arrow_half_width)
  Fit {
    line: item.span,
    text_along: item.text_at(item.centered_start()),
    text_outward: Span { low: base, high: base + item.text_depth },
  }
}

// All that the measurement takes up along its side.
pub fn Fit.reach(self) -> Span { @line.union(@text_along) }

// How far the measurement reaches beyond its dimension line.
pub fn Fit.depth(self, style: Style) -> Int { max(@text_outward.high, style.overshoot) }

fn Item.centered_start(self) -> Int { (@span.low + @span.high - @text_length).floor_div(2) }

fn Item.text_at(self, start: Int) -> Span { Span { low: start, high: start + @text_length } }
