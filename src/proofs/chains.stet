// The terms and lemmas that the proofs in chains.stet use.

part of chains

spec fn count_inside(chains: [Chain], outer: Span, spans: [Span]) -> Int {
  chains.sum(chain => count_inside_one(chain, outer, spans))
}

spec fn count_inside_one(chain: [Size], outer: Span, spans: [Span]) -> Int {
  chain.count(member => member < spans.size and spans[member].is_inside(outer))
}

// These are different chains, which all end at the stop.
spec fn all_end_at(open: [Size], stop: Int, chains: [Chain], spans: [Span]) -> Bool {
  (every chain in open { chain < chains.size and ends_at(chains[chain], stop, spans) })
    and (every i in 0..open.size, j in i + 1..open.size { open[i] != open[j] })
}

spec fn ends_at(chain: [Size], stop: Int, spans: [Span]) -> Bool {
  chain.size > 0
    and chain[chain.size - 1] < spans.size
    and spans[chain[chain.size - 1]].high == stop
}

spec fn all_ask_for(open: [Size], tier: Int, chains: [Chain], asked: [Tier]) -> Bool {
  every chain in open {
    chain < chains.size
      and every member in chains[chain] { member < asked.size and asked[member] == tier }
  }
}

// Each part has its spans from just one of the wholes.
spec fn are_parts_of(parts: [Chain], wholes: [Chain]) -> Bool {
  every part in parts {
    any whole in wholes {
      every member in part { whole.has(member) }
    }
  }
}

spec fn counts_agree(chains: [Chain], spans: [Span]) -> Bool {
  every outer in spans {
    count_inside(chains, outer, spans) == spans.count(span => span.is_inside(outer))
  }
}

spec fn has_all(inner: Innermost, chain: [Size], spans: [Span]) -> Bool {
  every outer in spans {
    if has_inside(chain, outer, spans) { inner.fits_in(outer) }
  }
}

spec fn must_follow(chain: [Size], inner: Innermost, spans: [Span]) -> Bool {
  any member in chain { member < spans.size and inner.fits_in(spans[member]) }
}

spec fn is_passed_on(inner: Innermost, chain: [Size], spans: [Span]) -> Bool {
  not must_follow(chain, inner, spans) or has_all(inner, chain, spans)
}

// Nesting doesn't keep the chain at `last` after the one at `first`, even by way of others.
spec fn can_merge(
  ordered: [Chain],
  first: Int,
  last: Int,
  inner: Innermost,
  spans: [Span],
) -> Bool {
  0 <= first < last < ordered.size
    and has_all(inner, ordered[first], spans)
    and not must_follow(ordered[last], inner, spans)
    and every chain in ordered[first + 1..last] { is_passed_on(inner, chain, spans) }
}

spec fn all_precede(earlier: [Chain], later: [Chain], spans: [Span]) -> Bool {
  every one in earlier, other in later { not encloses(one, other, spans) }
}

proof fn uses_are_split(whole: [Size], start: Int, end: Int) {
  require 0 <= start <= end <= whole.size
  claim every member: Int {
    whole.count(each => each == member)
      == whole[..start].count(each => each == member)
        + whole[start..end].count(each => each == member)
        + whole[end..].count(each => each == member)
  }
}

// A span that waits has a shorter one inside it, and that can't go on forever.
proof fn some_span_is_ready(pending: [Chain], chain: [Size], member: Size, spans: [Span]) {
  require are_linked(pending, spans) and every span in spans { span.low < span.high }
  require (any each in pending { each == chain }) and chain.has(member)
  decreases spans[member].high - spans[member].low
  claim any each in pending, ready in each { count_inside(pending, spans[ready], spans) == 0 }

  if pending.first_where(other => has_inside(other, spans[member], spans)) is some(other) {
    if other.first_where(inner => spans[inner].is_inside(spans[member])) is some(inner) {
      some_span_is_ready(pending, other, inner, spans)
    }
  } else {
    prove every other in pending { count_inside_one(other, spans[member], spans) == 0 }
  }
}

// A chain that waits for nothing contains no span that's still to come.
proof fn goes_next(next: [Size], pending: [Chain], spans: [Span]) {
  require is_linked(next, spans)
  require every member in next {
    count_inside(pending, spans[member], spans) + count_inside_one(next, spans[member], spans) == 0
  }

  claim not encloses(next, next, spans)
  claim every chain in pending { not encloses(next, chain, spans) }
}

proof fn stays_in_order(earlier: [Chain], later: [Chain], spans: [Span]) {
  require are_in_order(earlier, spans) and are_in_order(later, spans)
  require all_precede(earlier, later, spans)
  claim are_in_order(earlier + later, spans)
}

proof fn each_goes_one_way(chains: [Chain], inner: Innermost, spans: [Span]) {
  decreases chains.size
  claim chains.size
    == chains.count(chain => must_follow(chain, inner, spans))
      + chains.count(chain => not must_follow(chain, inner, spans))

  if chains.size > 0 { each_goes_one_way(chains[..chains.size - 1], inner, spans) }
}

proof fn can_join(
  ordered: [Chain],
  low: Int,
  high: Int,
  inner: Innermost,
  before: [Chain],
  after: [Chain],
  spans: [Span],
) {
  spec first = min(low, high)
  spec last = max(low, high)

  require can_merge(ordered, first, last, inner, spans)

  spec between = ordered[first + 1..last]
  spec joined = ordered[low] + ordered[high]

  require are_chains_of(ordered, spans) and are_in_order(ordered, spans)
  require is_linked(joined, spans)
  require before == between.filter(chain => not must_follow(chain, inner, spans))
  require after == between.filter(chain => must_follow(chain, inner, spans))

  spec moved = before + [joined] + after
  spec whole = ordered[..first] + moved + ordered[last + 1..]
  claim are_linked(whole, spans)
  claim every member in 0..spans.size { times_used(whole, member) == 1 } by {
    prove times_used(before, member) + times_used(after, member) == times_used(between, member)
  }

  claim are_in_order(whole, spans)

  prove are_in_order([joined], spans)
  prove every chain in before { not encloses(chain, ordered[last], spans) }

  prove all_precede([joined], after, spans)
  prove all_precede(before, after, spans)
  prove all_precede(ordered[..first], moved, spans)
  stays_in_order(ordered[..first] + moved, ordered[last + 1..], spans)
}
