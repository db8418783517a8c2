// A set of spans that quickly says whether any of them is inside a given span.

import ./geometry { Span }

// A span that contains another changes no answer, so it isn't kept. The rest are in order of both
// their ends.
pub type Innermost { spans: List<Span> = [] }
  claim every i in 0..@spans.size, j in i + 1..@spans.size {
    @spans[i].low < @spans[j].low and @spans[i].high < @spans[j].high
  }

// What `has_one_inside` answers.
pub spec fn Innermost.fits_in(self, outer: Span) -> Bool {
  any span in @spans { span.is_inside(outer) }
}

pub fn Innermost.new() -> Innermost {
  claim every outer: Span { not result.fits_in(outer) }

  Innermost {}
}

pub fn Innermost.has_one_inside(self, outer: Span) -> Bool {
  claim result == @fits_in(outer)

  @spans.get(@spans.partition_point(span => span.low < outer.low)) is some(first)
    and first.is_inside(outer)
}

pub fn Innermost.add(edit self, span: Span) {
  claim every outer: Span {
    @fits_in(outer) == ((old self).fits_in(outer) or span.is_inside(outer))
  }

  if @has_one_inside(span) { return }

  start = @spans.partition_point(kept => kept.high < span.high)
  end = @spans.partition_point(kept => kept.low <= span.low)
  @spans.remove_range(start, end)
  @spans.insert(start, span)
}
