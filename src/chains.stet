// Joins spans that meet end to end and ask for the same tier into chains, each of which will share
// one tier.

part proofs/chains

import ./geometry { Span }
import ./innermost { Innermost }
import ./request { Tier }

// Positions in the list of spans, from the chain's low end to its high end.
pub type Chain = List<Size>

// Each span is in just one of the chains.
pub spec fn are_chains_of(chains: [Chain], spans: [Span]) -> Bool {
  are_linked(chains, spans) and every member in 0..spans.size { times_used(chains, member) == 1 }
}

pub spec fn times_used(chains: [Chain], member: Int) -> Int {
  chains.sum(chain => chain.count(each => each == member))
}

pub spec fn are_linked(chains: [Chain], spans: [Span]) -> Bool {
  every chain in chains { is_linked(chain, spans) }
}

pub spec fn is_linked(chain: [Size], spans: [Span]) -> Bool {
  chain.size > 0
    and (every member in chain { member < spans.size })
    and (every at in 1..chain.size { spans[chain[at - 1]].high == spans[chain[at]].low })
}

// All the spans of a chain ask for the same tier.
pub spec fn ask_alike(chains: [Chain], asked: [Tier]) -> Bool {
  every chain in chains { asks_alike(chain, asked) }
}

pub spec fn asks_alike(chain: [Size], asked: [Tier]) -> Bool {
  every one in chain, other in chain { asked.get(one) == asked.get(other) }
}

// No chain contains a span of its own, or of a later one.
pub spec fn are_in_order(chains: [Chain], spans: [Span]) -> Bool {
  every i in 0..chains.size, j in i..chains.size { not encloses(chains[i], chains[j], spans) }
}

// A span of one chain contains a span of the other.
pub spec fn encloses(outer: [Size], inner: [Size], spans: [Span]) -> Bool {
  any member in outer {
    member < spans.size and has_inside(inner, spans[member], spans)
  }
}

pub spec fn has_inside(chain: [Size], outer: Span, spans: [Span]) -> Bool {
  any member in chain { member < spans.size and spans[member].is_inside(outer) }
}

// Puts each span in one chain. A chain comes after all those that hold a span inside one of its
// own, which is the order that `tiers.assign` needs. `asked` has the tier that each span asks for.
pub fn join(spans: [Span], asked: [Tier]) -> List<Chain> {
  proved require asked.size == spans.size and every span in spans { span.low < span.high }
  claim never panics except [Span.length]
  claim are_chains_of(result, spans) and are_in_order(result, spans)
  claim ask_alike(result, asked)

  linked = link(spans, asked)
  var ordered = put_in_order(linked, spans)
  if ordered.size == linked.size { return ordered }

  for chain in linked {
    for at in 1..chain.size {
      rejoin(edit ordered, chain[at - 1], chain[at], spans, proof_only(asked))
    }
  }

  join_loose_ends(edit ordered, spans, asked)
  ordered
}

// Takes the chains with the shortest spans first, as far as nesting allows.
fn put_in_order(chains: [Chain], spans: [Span]) -> List<Chain> {
  proved require every span in spans { span.low < span.high }
  proved require are_chains_of(chains, spans) and counts_agree(chains, spans)
  claim are_chains_of(result, spans) and are_in_order(result, spans)
  claim are_parts_of(result, chains)

  var pending = chains.sorted_by(
    chain => chain.map(at => spans[at].length()).max() else panic("chains aren't empty")
  )

  // For each span, this counts those inside it that are still pending.
  var waiting_for = spans.map(outer => spans.count(span => span.is_inside(outer)))
  var ordered = List<Chain>()
  while not pending.is_empty() {
    decreases pending.sum(chain => chain.size)
    invariant are_linked(pending, spans) and are_linked(ordered, spans)
    invariant every member in 0..spans.size {
      times_used(pending, member) + times_used(ordered, member) == 1
    }

    invariant waiting_for.size == spans.size
      and every at, outer in spans { waiting_for[at] == count_inside(pending, outer, spans) }

    invariant are_parts_of(pending, chains) and are_parts_of(ordered, chains)
    invariant are_in_order(ordered, spans)
    invariant every done in ordered, chain in pending { not encloses(done, chain, spans) }

    proof some_span_is_ready(pending, pending[0], pending[0][0], spans)
    ready = pending.find_where(chain => chain.all(at => waiting_for[at] == 0))
    next = if ready is some(at) {
      pending.remove(at)
    } else {
      break_off(edit pending, waiting_for, proof_only(spans))
    }

    proof goes_next(next, pending, spans)
    prove every done in ordered { not encloses(done, next, spans) }
    count_off(edit waiting_for, next, spans)
    ordered.push(next)
  }

  ordered
}

// Nothing has to wait for this chain's spans any longer.
fn count_off(edit waiting_for: [Int], chain: Chain, spans: [Span]) {
  proved require waiting_for.size == spans.size
  claim every at, outer in spans {
    waiting_for[at] == (old waiting_for)[at] - count_inside_one(chain, outer, spans)
  }

  for link, member in chain {
    invariant every at, outer in spans {
      waiting_for[at] == (old waiting_for)[at] - count_inside_one(chain[..link], outer, spans)
    }

    for at, outer in spans {
      if spans[member].is_inside(outer) { waiting_for[at] -= 1 }
    }
  }
}

// Where several spans end and several start at one place, the shortest are linked to each other,
// and then the next shortest. So details are chained with details, and subtotals with subtotals.
fn link(spans: [Span], asked: [Tier]) -> List<Chain> {
  proved require asked.size == spans.size
  claim are_chains_of(result, spans) and counts_agree(result, spans) and ask_alike(result, asked)

  var order = List.filled_by(spans.size, at => at)
  order.sort_by(at => (spans[at].low, spans[at].length()))

  // The chains that end at each coordinate so far, by the tier that they ask for.
  var chains = List<Chain>(), ending_at = Map<(Int, Tier), List<Size>>()
  for done, at in order {
    invariant are_linked(chains, spans) and ask_alike(chains, asked)
    invariant every member in 0..spans.size {
      times_used(chains, member) == order[..done].count(each => each == member)
    }

    invariant every outer in spans {
      count_inside(chains, outer, spans) == count_inside_one(order[..done], outer, spans)
    }

    invariant every key, waiting in ending_at { all_end_at(waiting, key.0, chains, spans) }
    invariant every key, waiting in ending_at { all_ask_for(waiting, key.1, chains, asked) }

    edit open = ending_at.get_or_insert((spans[at].low, asked[at]), [])
    shortest = open.find_min_by(chain => spans[chains[chain][chains[chain].size - 1]].length())
    chain = if shortest is some(position) { open.remove(position) } else { chains.size }
    if chain == chains.size { chains.push([]) }
    chains[chain].push(at)
    ending_at.get_or_insert((spans[at].high, asked[at]), []).push(chain)
  }

  chains
}

// Two chains can each have a span inside one of the other's, and then neither can go first. Nesting
// matters more than chaining, so this breaks a chain, and removes and returns a part that's ready.
fn break_off(edit pending: List<Chain>, waiting_for: [Int], spans: ProofOnly<[Span]>) -> Chain {
  proved require are_linked(pending, spans) and waiting_for.size == spans.size
  proved require any chain in pending, member in chain { waiting_for[member] == 0 }
  claim are_linked(pending, spans) and is_linked(result, spans)
  claim every member in result { waiting_for[member] == 0 }
  claim pending.sum(chain => chain.size) < (old pending).sum(chain => chain.size)
  claim any whole in old pending {
    every member in result { whole.has(member) }
  }

  claim every part in pending {
    any whole in old pending {
      every member in part { whole.has(member) }
    }
  }

  claim every member in 0..spans.size {
    times_used(pending, member) + result.count(each => each == member)
      == times_used(old pending, member)
  }

  claim every outer in spans {
    count_inside(pending, outer, spans) + count_inside_one(result, outer, spans)
      == count_inside(old pending, outer, spans)
  }

  for at, chain in pending {
    invariant every done in pending[..at], member in done { waiting_for[member] != 0 }

    start = chain.find_where(member => waiting_for[member] == 0) else continue
    var end = start + 1
    while end < chain.size and waiting_for[chain[end]] == 0 { end += 1 }

    whole = pending.remove(at)
    if end < whole.size { pending.insert(at, copy whole[end..]) }
    if start > 0 { pending.insert(at, copy whole[..start]) }

    // The three parts hold just what the whole did. Without the lemma, this takes a long search.
    prove whole == whole[..start] + whole[start..end] + whole[end..]
    proof uses_are_split(whole, start, end)
    return copy whole[start..end]
  }

  // The loop always returns.
  prove false
  panic("the shortest pending span waits for nothing")
}

// `break_off` can't tell which links are to blame, so it may break more than it has to. If the link
// from `one` to `next` was broken, this restores it, unless a third chain has to come between them.
fn rejoin(
  edit ordered: List<Chain>,
  one: Size,
  next: Size,
  spans: [Span],
  asked: ProofOnly<[Tier]>,
) {
  proved require are_chains_of(ordered, spans) and are_in_order(ordered, spans)
  proved require every span in spans { span.low < span.high }
  proved require one < spans.size and next < spans.size and spans[one].high == spans[next].low
  proved require ask_alike(ordered, asked) and asked.get(one) == asked.get(next)
  claim are_chains_of(ordered, spans) and are_in_order(ordered, spans) and ask_alike(ordered, asked)

  low = ordered.find_where(chain => chain[chain.size - 1] == one) else return
  high = ordered.find_where(chain => chain[0] == next) else return
  first = min(low, high)
  last = max(low, high)

  inner = spans_from_first(ordered[first..last], spans)
  if not contains_any(ordered[last], inner, spans) { merge(edit ordered, low, high, inner, spans) }
}

// A span whose link stays broken may have other neighbors. This joins each chain to the first later
// one that meets it and asks for the same tier, and that nesting doesn't keep after it.
fn join_loose_ends(edit ordered: List<Chain>, spans: [Span], asked: [Tier]) {
  proved require are_chains_of(ordered, spans) and are_in_order(ordered, spans)
  proved require every span in spans { span.low < span.high }
  proved require asked.size == spans.size and ask_alike(ordered, asked)
  claim are_chains_of(ordered, spans) and are_in_order(ordered, spans) and ask_alike(ordered, asked)

  var at = 0
  while at < ordered.size {
    decreases ordered.size - at

    if not join_to_later(edit ordered, at, spans, asked) { at += 1 }
  }
}

// Returns false if there's no chain to join.
fn join_to_later(edit ordered: List<Chain>, first: Size, spans: [Span], asked: [Tier]) -> Bool {
  proved require are_chains_of(ordered, spans) and are_in_order(ordered, spans)
  proved require first < ordered.size and every span in spans { span.low < span.high }
  proved require asked.size == spans.size and ask_alike(ordered, asked)
  claim are_chains_of(ordered, spans) and are_in_order(ordered, spans) and ask_alike(ordered, asked)
  claim ordered.size == (old ordered).size - if result { 1 } else { 0 }

  inner = spans_from_first(ordered[first..], spans)
  for last in first + 1..ordered.size {
    if contains_any(ordered[last], inner, spans) { continue }
    for (low, high) in [(first, last), (last, first)] {
      if leads_to(ordered[low], ordered[high], spans)
          and asked[ordered[low][0]] == asked[ordered[high][0]] {
        merge(edit ordered, low, high, inner, spans)
        return true
      }
    }
  }

  false
}

fn leads_to(one: Chain, next: Chain, spans: [Span]) -> Bool {
  spans[one[one.size - 1]].high == spans[next[0]].low
}

// Makes one chain of those at `low` and `high`. `inner` is what `spans_from_first` gives, starting
// at the earlier of the two.
fn merge(edit ordered: List<Chain>, low: Size, high: Size, inner: Innermost, spans: [Span]) {
  proved require are_chains_of(ordered, spans) and are_in_order(ordered, spans)
  proved require can_merge(ordered, min(low, high), max(low, high), inner, spans)
  proved require leads_to(ordered[low], ordered[high], spans)
  claim are_chains_of(ordered, spans) and are_in_order(ordered, spans)
  claim ordered.size == (old ordered).size - 1
  claim every chain in ordered {
    (old ordered).has(chain) or chain == (old ordered)[low] + (old ordered)[high]
  }

  first = min(low, high)
  last = max(low, high)

  // Of the chains between the two, some have to stay after the first, and the rest can go before.
  before = ordered[first + 1..last].filter(chain => not contains_any(chain, inner, spans))
  after = ordered[first + 1..last].filter(chain => contains_any(chain, inner, spans))
  joined = ordered[low] + ordered[high]
  proof can_join(ordered, low, high, inner, before, after, spans)
  proof each_goes_one_way(ordered[first + 1..last], inner, spans)

  rest = ordered.split_off(last + 1)
  ordered.truncate(first)
  ordered.append(before + [joined] + after + rest)
}

// The spans of the first chain, and of each chain that nesting keeps after it.
fn spans_from_first(chains: [Chain], spans: [Span]) -> Innermost {
  proved require chains.size > 0 and are_linked(chains, spans) and are_in_order(chains, spans)
  claim has_all(result, chains[0], spans)
  claim every chain in chains { is_passed_on(result, chain, spans) }

  var inner = Innermost()
  for at, chain in chains {
    invariant at == 0 or has_all(inner, chains[0], spans)
    invariant every done in 0..at { is_passed_on(inner, chains[done], spans) }

    if at == 0 or contains_any(chain, inner, spans) { add_all(edit inner, chain, spans) }
  }

  inner
}

fn add_all(edit inner: Innermost, chain: Chain, spans: [Span]) {
  proved require is_linked(chain, spans)
  claim every outer in spans {
    inner.fits_in(outer) == ((old inner).fits_in(outer) or has_inside(chain, outer, spans))
  }

  for member in chain { inner.add(spans[member]) }
}

fn contains_any(chain: Chain, inner: Innermost, spans: [Span]) -> Bool {
  claim result == must_follow(chain, inner, spans)

  chain.any(member => inner.has_one_inside(spans[member]))
}
