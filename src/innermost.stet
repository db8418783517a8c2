// A set of spans that quickly says whether any of them is inside a given span.

import ./geometry { Span }

// A span that contains another changes no answer, so it isn't kept. The rest are in order of both
// their ends.
pub type Innermost { spans: List<Span> = [] }

pub fn Innermost.new() -> Innermost { Innermost {} }

pub fn Innermost.has_one_inside(self, outer: Span) -> Bool {
  @spans.get(@spans.partition_point(span => span.low < outer.low)) is some(first)
    and first.is_inside(outer)
}

pub fn Innermost.add(edit self, span: Span) {
  if @has_one_inside(span) { return }

  start = @spans.partition_point(kept => kept.high < span.high)
  end = @spans.partition_point(kept => kept.low <= span.low)
  @spans.remove_range(start, end)
  @spans.insert(start, span)
}
