// Stacks the measurements of one side or one edge: joins them into chains, fits each chain's arrows
// and numbers, and gives it a tier.

import ./chains { Chain }
import ./fitting { FittedChain, Item }
import ./geometry { Span }
import ./request { Tier }
import ./style { Style }
import ./tiers { Block }

// Each list has an entry for each chain.
pub data Stack { joined: List<Chain>, fitted: List<FittedChain>, tier_of: List<Size> }

// Each list has an entry for each measurement, and `asked` has the tier that it asks for. Whether
// two meet or nest is judged by `spans`. On a side those are the items' own, but on an edge an
// item's span is rounded, which could hide a difference.
pub fn stack(spans: [Span], items: [Item], asked: [Tier], style: Style) -> Stack {
  proved require asked.size == spans.size and can_stack(spans, items)
  claim result.is_fitted(spans, items, style) and result.is_as_asked(asked)
  claim if spans.all(span => span.low < span.high) { result.is_nested(spans) }

  joined = join(spans, asked)
  stops = items.map(item => item.span.low) + items.map(item => item.span.high)
  fitted = joined.map(chain => fitting.fit_chain(chain.map(at => items[at]), stops, style))
  blocks = List.filled_by(joined.size, at => {
    chain = joined[at]
    Block {
      spans: chain.map(member => spans[member]),
      reach: fitted[at].reach,
      asked: asked[chain[0]],
    }
  })

  Stack { joined, fitted, tier_of: tiers.assign(blocks, style.clearance()) }
}

// Two points that are both near an edge can be square to it, and then their span has no length.
// It's inside any span that it meets, so it's a chain by itself, and comes before the others.
fn join(spans: [Span], asked: [Tier]) -> List<Chain> {
  proved require asked.size == spans.size
  claim chains.are_linked(result, spans) and chains.ask_alike(result, asked)
  claim if spans.all(span => span.low < span.high) {
    chains.are_chains_of(result, spans) and chains.are_in_order(result, spans)
  }

  if spans.all(span => span.low < span.high) { return chains.join(spans, asked) }

  var joined = List<Chain>(), rest = List<Size>()
  for at, span in spans {
    if span.low < span.high { rest.push(at) } else { joined.push([at]) }
  }

  linked = chains.join(rest.map(at => spans[at]), rest.map(at => asked[at]))
  joined + linked.map(chain => chain.map(link => rest[link]))
}

// Spans that meet exactly still meet once they're rounded.
pub spec fn can_stack(spans: [Span], items: [Item]) -> Bool {
  spans.size == items.size
    and (every item in items {
      item.span.low <= item.span.high and item.text_length >= 0 and item.text_depth >= 0
    })
    and (every i, one in spans, j, next in spans {
      if one.high == next.low { items[i].span.high == items[j].span.low }
    })
}

// Each chain has a tier, and fits that are made for its items.
pub spec fn Stack.is_fitted(self, spans: [Span], items: [Item], style: Style) -> Bool {
  chains.are_linked(@joined, spans)
    and spans.size == items.size
    and @fitted.size == @joined.size
    and @tier_of.size == @joined.size
    and every at, chain in @fitted {
      fitting.are_fitted(chain.fits, @joined[at].map(member => items[member]), style)
        and chain.depth >= 0
        and every fit in chain.fits { chain.covers(fit, style) }
    }
}

pub spec fn Stack.is_as_asked(self, asked: [Tier]) -> Bool {
  @tier_of.size == @joined.size and every at, chain in @joined, member in chain {
    member < asked.size and @tier_of[at] >= asked[member]
  }
}

// Each span is in one chain. Chains that overlap are in different tiers, and one that has a span
// inside another's is nearer.
pub spec fn Stack.is_nested(self, spans: [Span]) -> Bool {
  chains.are_chains_of(@joined, spans)
    and chains.are_in_order(@joined, spans)
    and @fitted.size == @joined.size
    and @tier_of.size == @joined.size
    and every later in 0..@joined.size, earlier in 0..later {
      if not @fitted[earlier].reach.is_apart(@fitted[later].reach) {
        @tier_of[earlier] != @tier_of[later]
          and (@tier_of[earlier] < @tier_of[later]
            or not chains.encloses(@joined[later], @joined[earlier], spans))
      }
    }
}
