// Stacks the measurements of one side in tiers. Tier 0 is the nearest to the object.

import ./geometry { Span }

// Measurements that share a tier. `reach` is all that they take up along the side, with their
// arrows and numbers.
pub data Block { spans: List<Span>, reach: Span }

// Gives each block the nearest tier that's beyond every span it contains, and where it's at least
// `gap` from the others. A block has to come after those that hold a span inside one of its own.
pub fn assign(blocks: [Block], gap: Int) -> List<Size> {
  claim result.size == blocks.size and are_stacked(blocks, result, gap)
  claim skips_none(result)
  claim never panics except [Span.widened]

  var tiers = List<Size>()
  for at, block in blocks {
    var nearest = 0, is_taken = List.filled(at + 1, false)
    for earlier, tier in tiers {
      invariant every used, is_used in is_taken { not is_used or tiers.has(used) }
      invariant is_taken.size == at + 1 and every done in 0..earlier {
        if blocks[done].is_near(block, gap) {
          tiers[done] <= at
            and is_taken[tiers[done]]
            and (tiers[done] < nearest or not block.contains_any(blocks[done].spans))
        }
      }

      // A block's reach covers its spans, so blocks that are apart have nothing nested.
      if not blocks[earlier].reach.widened(gap).overlaps(block.reach) { continue }
      is_taken[tier] = true
      if block.contains_any(blocks[earlier].spans) { nearest = max(nearest, tier + 1) }
    }

    while is_taken[nearest] { nearest += 1 }

    tiers.push(nearest)
  }

  tiers
}

// Blocks that are near each other are in different tiers, and the later one is farther out if it
// contains a span of the earlier one.
pub spec fn are_stacked(blocks: [Block], tiers: [Size], gap: Int) -> Bool {
  tiers.size <= blocks.size and every later in 0..tiers.size, earlier in 0..later {
    if blocks[earlier].is_near(blocks[later], gap) {
      tiers[earlier] != tiers[later]
        and (tiers[earlier] < tiers[later] or not blocks[later].contains_any(blocks[earlier].spans))
    }
  }
}

// A tier is only used once the one inside it has been.
pub spec fn skips_none(tiers: [Size]) -> Bool {
  every at, tier in tiers {
    tier == 0 or any earlier in 0..at { tiers[earlier] == tier - 1 }
  }
}

pub spec fn Block.is_near(self, other: Block, gap: Int) -> Bool {
  @reach.low - gap < other.reach.high and other.reach.low < @reach.high + gap
}

pub fn Block.contains_any(self, inner: [Span]) -> Bool {
  inner.any(span => @spans.any(outer => span.is_inside(outer)))
}
