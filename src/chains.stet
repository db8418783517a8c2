// Joins spans that meet end to end into chains, each of which will share one tier.

import ./geometry { Span }
import ./innermost { Innermost }

// Positions in the list of spans, from the chain's low end to its high end.
pub type Chain = List<Size>

// Puts each span in one chain. A chain comes after all those that hold a span inside one of its
// own, which is the order that `tiers.assign` needs.
pub fn join(spans: [Span]) -> List<Chain> {
  linked = link(spans)
  var ordered = put_in_order(linked, spans)
  if ordered.size == linked.size { return ordered }

  for chain in linked {
    for at in 1..chain.size { rejoin(edit ordered, chain[at - 1], chain[at], spans) }
  }

  ordered
}

// Takes the chains with the shortest spans first, as far as nesting allows.
fn put_in_order(chains: [Chain], spans: [Span]) -> List<Chain> {
  var pending = chains.sorted_by(
    chain => chain.map(at => spans[at].length()).max() else panic("chains aren't empty")
  )

  // For each span, this counts those inside it that are still pending.
  var waiting_for = spans.map(outer => spans.count(span => span.is_inside(outer)))
  var ordered = List<Chain>()
  while not pending.is_empty() {
    ready = pending.find_where(chain => chain.all(at => waiting_for[at] == 0))
    next = if ready is some(at) { pending.remove(at) } else { break_off(edit pending, waiting_for) }
    for member in next {
      for at, outer in spans {
        if spans[member].is_inside(outer) { waiting_for[at] -= 1 }
      }
    }

    ordered.push(next)
  }

  ordered
}

// Where several spans end and several start at one place, the shortest are linked to each other,
// and then the next shortest. So details are chained with details, and subtotals with subtotals.
fn link(spans: [Span]) -> List<Chain> {
  var order = List.filled_by(spans.size, at => at)
  order.sort_by(at => (spans[at].low, spans[at].length()))

  // The chains that end at each coordinate so far.
  var chains = List<Chain>(), ending_at = Map<Int, List<Size>>()
  for at in order {
    edit open = ending_at.get_or_insert(spans[at].low, [])
    shortest = open.find_min_by(chain => spans[chains[chain][chains[chain].size - 1]].length())
    chain = if shortest is some(position) { open.remove(position) } else { chains.size }
    if chain == chains.size { chains.push([]) }
    chains[chain].push(at)
    ending_at.get_or_insert(spans[at].high, []).push(chain)
  }

  chains
}

// Two chains can each have a span inside one of the other's, and then neither can go first. Nesting
// matters more than chaining, so this breaks a chain, and removes and returns a part that's ready.
fn break_off(edit pending: List<Chain>, waiting_for: [Int]) -> Chain {
  for at, chain in pending {
    start = chain.find_where(member => waiting_for[member] == 0) else continue
    var end = start + 1
    while end < chain.size and waiting_for[chain[end]] == 0 { end += 1 }

    whole = pending.remove(at)
    for rest in [whole[end..], whole[..start]] {
      if not rest.is_empty() { pending.insert(at, copy rest) }
    }

    return copy whole[start..end]
  }

  panic("the shortest pending span waits for nothing")
}

// `break_off` can't tell which links are to blame, so it may break more than it has to. If the link
// from `one` to `next` was broken, this restores it, unless a third chain has to come between them.
fn rejoin(edit ordered: List<Chain>, one: Size, next: Size, spans: [Span]) {
  low = ordered.find_where(chain => chain[chain.size - 1] == one) else return
  high = ordered.find_where(chain => chain[0] == next) else return
  first = min(low, high)
  last = max(low, high)

  // Of the chains between the two, some have to stay after the first, and the rest can go before.
  var before = List<Size>(), after = List<Size>(), inner = Innermost()
  for member in ordered[first] { inner.add(spans[member]) }
  for at in first + 1..last {
    if contains_any(ordered[at], inner, spans) {
      after.push(at)
      for member in ordered[at] { inner.add(spans[member]) }
    } else {
      before.push(at)
    }
  }

  if contains_any(ordered[last], inner, spans) { return }
  joined = ordered[low] + ordered[high]
  moved = before.map(at => ordered[at]) + [joined] + after.map(at => ordered[at])
  rest = ordered.split_off(last + 1)
  ordered.truncate(first)
  ordered.append(moved)
  ordered.append(rest)
}

fn contains_any(chain: Chain, inner: Innermost, spans: [Span]) -> Bool {
  chain.any(member => inner.has_one_inside(spans[member]))
}
