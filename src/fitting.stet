// Decides where a chain's arrows and numbers go, relative to its dimension line.

part proofs/fitting

import ./geometry { Span }
import ./style { Style }

// A measurement in the coordinates of its side or edge. Its number is `text_length` along that, and
// `text_depth` outward.
pub data Item { span: Span, text_length: Int, text_depth: Int }

pub type Ending = arrow_inside | arrow_outside | dot

// A line to a lifted number. It goes straight out from `along` as far as `bend`, which is beyond
// the chain's other numbers, and then slants to its own.
pub data Leader { along: Int, bend: Int }

// Outward distances are measured from the dimension line.
pub data Fit {
  line: Span,
  low_end: Ending,
  high_end: Ending,
  text_along: Span,
  text_outward: Span,
  leader: Leader? = none,
}

// `reach` and `depth` cover all of the fits.
pub data FittedChain { fits: List<Fit>, reach: Span, depth: Int }

pub spec fn Item.has_size(self) -> Bool {
  @span.low < @span.high and @text_length >= 0 and @text_depth >= 0
}

// On a slope, rounding can leave a span with no length.
pub spec fn is_chain(items: [Item]) -> Bool {
  (every item in items {
    item.span.low <= item.span.high and item.text_length >= 0 and item.text_depth >= 0
  }) and (every at in 1..items.size { items[at - 1].span.high == items[at].span.low })
}

// The line covers the span, and the number has its size. It stands on the line, or else has a
// leader from the middle of the span.
pub spec fn Fit.suits(self, item: Item, style: Style) -> Bool {
  base = max(style.text_gap, style.arrow_half_width)
  @line.covers(item.span)
    and @text_along.high - @text_along.low == item.text_length
    and @text_outward.high - @text_outward.low == item.text_depth
    and match @leader {
      none => @text_outward.low == base and @line.covers(@text_along)
      some(leader) => leader.along == (item.span.low + item.span.high).floor_div(2)
        and base < leader.bend <= @text_outward.low
    }
}

// Each arrow is on the fit's own line, or else within `extent`.
pub spec fn Fit.has_arrows_in(self, extent: Span, span: Span, style: Style) -> Bool {
  (if @low_end == :arrow_outside { span.low - style.arrow_length >= min(@line.low, extent.low) })
    and (if @high_end == :arrow_outside {
      span.high + style.arrow_length <= max(@line.high, extent.high)
    })
    and (if @low_end == :arrow_inside or @high_end == :arrow_inside {
      span.high - span.low >= style.arrow_length
    })
}

// Of two fits on one line, this one's number and leader stay out of the other's number.
pub spec fn Fit.clears(self, other: Fit) -> Bool {
  (@text_along.is_apart(other.text_along) or @text_outward.is_apart(other.text_outward))
    and if @leader is some(leader) {
      other.text_outward.low >= @text_outward.low
        or (other.text_outward.high < leader.bend
          and not (other.text_along.low <= leader.along <= other.text_along.high))
        or @line.union(@text_along).is_apart(other.text_along)
    }
}

pub spec fn are_fitted(fits: [Fit], items: [Item], style: Style) -> Bool {
  fits.size == items.size
    and (every at, each in fits {
      each.suits(items[at], style) and each.has_arrows_in(extent(items), items[at].span, style)
    })
    and (every i, one in fits, j, other in fits { i == j or one.clears(other) })
}

pub spec fn extent(items: [Item]) -> Span {
  if items.size == 0 { return Span { low: 0, high: 0 } }
  Span { low: items[0].span.low, high: items[items.size - 1].span.high }
}

pub spec fn FittedChain.covers(self, fit: Fit, style: Style) -> Bool {
  @reach.low <= fit.start(style) and fit.end(style) <= @reach.high and @depth >= fit.depth(style)
}

// The ends of `Fit.reach`, in arithmetic that can't overflow.
pub spec fn Fit.start(self, style: Style) -> Int {
  min(@line.low - @dot_radius(style), @text_along.low)
}

pub spec fn Fit.end(self, style: Style) -> Int {
  max(@line.high + @dot_radius(style), @text_along.high)
}

// The items have to meet end to end, from low to high. `stops` is where the side's extension lines
// are, which a number avoids if it has a choice.
pub fn fit_chain(items: [Item], stops: [Int], style: Style) -> FittedChain {
  require not items.is_empty()
  proved require is_chain(items)
  claim are_fitted(result.fits, items, style)
  claim result.depth >= 0 and every each in result.fits { result.covers(each, style) }

  var fits = List.filled_by(items.size, at => fit(items, at, stops, style))
  lift_crowded_texts(items, edit fits, style)

  var reach = items[0].span, depth = 0
  for each in fits {
    reach = reach.union(each.reach(style))
    depth = max(depth, each.depth(style))
  }

  FittedChain { fits, reach, depth }
}

// All that the measurement takes up along its side.
pub fn Fit.reach(self, style: Style) -> Span {
  @line.widened(@dot_radius(style)).union(@text_along)
}

fn Fit.dot_radius(self, style: Style) -> Int {
  if @low_end == :dot or @high_end == :dot { style.arrow_half_width } else { 0 }
}

// How far the measurement reaches beyond its dimension line.
pub fn Fit.depth(self, style: Style) -> Int { max(@text_outward.high, style.overshoot) }

fn fit(items: [Item], at: Size, stops: [Int], style: Style) -> Fit {
  proved require is_chain(items) and at < items.size
  claim starts_well(result, items, at, style)

  item = items[at]
  before = items.get(at - 1)
  after = items.get(at + 1)

  // An outward arrow lies on the neighbor's line. With no neighbor, it needs a tail of its own.
  tail = if item.is_tight(style) { 2 * style.arrow_length } else { 0 }
  line = Span {
    low: item.span.low - if before is none { tail } else { 0 },
    high: item.span.high + if after is none { tail } else { 0 },
  }

  beside = text_beside(item, before is none, after is none, stops, style)
  base = max(style.text_gap, style.arrow_half_width)
  Fit {
    line: if beside is some(text) { line.union(text) } else { line },
    low_end: ending(item, before, style),
    high_end: ending(item, after, style),
    text_along: beside else item.centered_text(),
    text_outward: Span { low: base, high: base + item.text_depth },
  }
}

// Between two tight spans there's room for neither's arrow, so they share a dot, as in ISO 129.
fn ending(item: Item, neighbor: Item?, style: Style) -> Ending {
  if not item.is_tight(style) { return :arrow_inside }
  if neighbor is some(other) and other.is_tight(style) { :dot } else { :arrow_outside }
}

// A number that's too long for its span goes past a free end of the chain. Returns none if it isn't
// too long, or if neither end is free.
fn text_beside(item: Item, is_first: Bool, is_last: Bool, stops: [Int], style: Style) -> Span? {
  if item.holds_text(style) { return none }

  margin = style.text_gap + if item.is_tight(style) { style.arrow_length } else { 0 }
  var choices = List<Span>()
  if is_last { choices.push(item.text_at(item.span.high + margin)) }
  if is_first {
    choices.push(item.text_at(item.span.low - margin - item.text_length))
  }

  choices.min_by(text => stops.count(stop => text.widened(style.text_gap).surrounds(stop)))
}

// A number that's too long for its span, and has a neighbor on each side, goes in a second row.
fn lift_crowded_texts(items: [Item], edit fits: [Fit], style: Style) {
  proved require fits.size == items.size
  proved require is_chain(items)
  proved require every at, each in fits { starts_well(each, items, at, style) }
  claim are_fitted(fits, items, style)

  spec before = fits
  var crowded = List<Size>(), first_row = style.overshoot
  for at, item in items {
    invariant every each in crowded { each < at and is_crowded(items, each, style) }
    invariant every i in 0..crowded.size, j in i + 1..crowded.size { crowded[i] < crowded[j] }
    invariant every done in 0..at {
      if is_crowded(items, done, style) {
        crowded.has(done)
      } else {
        first_row >= fits[done].text_outward.high
      }
    }

    if 0 < at < items.size - 1 and not item.holds_text(style) {
      crowded.push(at)
    } else {
      first_row = max(first_row, fits[at].text_outward.high)
    }
  }

  wanted = crowded.map(at => fits[at].text_along)
  given = spread(wanted, 2 * style.text_gap)

  // The row rises with the longest move, so that leaders aren't too flat to tell apart.
  var longest_move = 0
  for at, text in given {
    longest_move = max(longest_move, (text.low - wanted[at].low).abs())
  }

  bend = first_row + style.text_gap
  base = bend + longest_move.ceil_div(3)

  for link, at in crowded {
    invariant every other in 0..fits.size {
      crowded[..link].has(other) or fits[other] == before[other]
    }

    invariant every done in 0..link {
      is_lifted(fits[crowded[done]], before[crowded[done]], items[crowded[done]], bend, base)
        and fits[crowded[done]].text_along == given[done]
    }

    fits[at].text_along = given[link]
    fits[at].text_outward = Span { low: base, high: base + items[at].text_depth }
    fits[at].leader = Leader { along: items[at].span.middle(), bend }
  }

  proof lifting_clears(fits, before, items, bend, base, style)
}

// Slides spans apart until there's `gap` between each and the next, keeping their order and
// lengths. Pushing them all up would do that, and so would pushing them all down. Halfway between
// those, they stay centered on where they were.
fn spread(wanted: [Span], gap: Int) -> List<Span> {
  proved require gap >= 0 and every span in wanted { span.low <= span.high }
  claim result.size == wanted.size
  claim every at, span in result { span.high - span.low == wanted[at].high - wanted[at].low }
  claim every j in 0..result.size, i in 0..j { result[i].high + gap <= result[j].low }

  var up = wanted.map(span => span.low)
  for at in 1..wanted.size {
    invariant every j in 0..min(at, up.size), i in 0..j { leaves_room(up, i, j, wanted, gap) }

    up[at] = max(up[at], up[at - 1] + wanted[at - 1].length() + gap)
  }

  var down = wanted.map(span => span.low)
  for at in reverse 1..wanted.size {
    invariant every i in max(at - 1, 0)..down.size, j in i + 1..down.size {
      leaves_room(down, i, j, wanted, gap)
    }

    down[at - 1] = min(down[at - 1], down[at] - wanted[at - 1].length() - gap)
  }

  List.filled_by(wanted.size, at => {
    low = (up[at] + down[at]).floor_div(2)
    Span { low, high: low + wanted[at].length() }
  })
}

// Whether the span is too short to hold two arrowheads with some line between them.
fn Item.is_tight(self, style: Style) -> Bool {
  @span.length() < 2 * style.arrow_length + style.text_gap
}

fn Item.holds_text(self, style: Style) -> Bool {
  @text_length + 2 * style.text_gap <= @span.length()
}

fn Item.centered_text(self) -> Span {
  @text_at((@span.low + @span.high - @text_length).floor_div(2))
}

fn Item.text_at(self, start: Int) -> Span { Span { low: start, high: start + @text_length } }
