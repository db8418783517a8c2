// Stacks the measurements of one side in tiers. Tier 0 is the nearest to the object.

import ./geometry { Span }

// Measurements that share a tier. `reach` is all that they take up along the side, with their
// arrows and numbers.
pub data Block { spans: List<Span>, reach: Span }

// Gives each block the nearest tier that's beyond every span it contains, and where it's at least
// `gap` from the others. A block has to come after those that hold a span inside one of its own.
pub fn assign(blocks: [Block], gap: Int) -> List<Size> {
  var tiers = List<Size>()
  for at, block in blocks {
    var nearest = 0, is_taken = List.filled(at + 1, false)
    for earlier, tier in tiers {
      // A block's reach covers its spans, so blocks that are apart have nothing nested.
      if not blocks[earlier].reach.widened(gap).overlaps(block.reach) { continue }
      is_taken[tier] = true
      if block.contains_any(blocks[earlier].spans) { nearest = max(nearest, tier + 1) }
    }

    while is_taken[nearest] { nearest += 1 }
    tiers.push(nearest)
  }

  tiers
}

fn Block.contains_any(self, inner: [Span]) -> Bool {
  inner.any(span => @spans.any(outer => span.is_inside(outer)))
}
