// Stacks the measurements of one side or edge in tiers. Tier 0 is the nearest to the object.

import ./geometry { Span }
import ./request { Tier }

// Measurements that share a tier. `reach` is all that they take up along the side, with their
// arrows and numbers, and `asked` is the tier that they ask for.
pub data Block { spans: List<Span>, reach: Span, asked: Tier = 0 }

// Gives each block the first tier, from the one that it asks for, that's beyond every span it
// contains, and where it's at least `gap` from the others. A block has to come after those that
// hold a span inside one of its own.
pub fn assign(blocks: [Block], gap: Int) -> List<Size> {
  claim result.size == blocks.size and are_stacked(blocks, result, gap)
  claim every at, tier in result { tier >= blocks[at].asked }
  claim skips_none(blocks, result, gap)
  claim never panics except [Span.widened]

  // No tier from `unused` on has been asked for or given.
  var tiers = List<Size>(), unused = 0
  for at, block in blocks {
    invariant tiers.size == at and every tier in tiers { tier < unused }

    unused = max(unused, block.asked)
    var nearest = Int(block.asked), is_taken = List.filled(unused + 1, false)
    for earlier, tier in tiers {
      invariant nearest >= block.asked and every wanted, is_used in is_taken {
        if is_used or block.asked <= wanted < nearest {
          is_kept_out(blocks, tiers, at, wanted, gap)
        }
      }

      invariant is_taken.size == unused + 1 and every done in 0..earlier {
        if blocks[done].is_near(block, gap) {
          tiers[done] < unused
            and is_taken[tiers[done]]
            and (tiers[done] < nearest or not block.contains_any(blocks[done].spans))
        }
      }

      // A block's reach covers its spans, so blocks that are apart have nothing nested.
      if not blocks[earlier].reach.widened(gap).overlaps(block.reach) { continue }
      is_taken[tier] = true
      if block.contains_any(blocks[earlier].spans) { nearest = max(nearest, tier + 1) }
    }

    while is_taken[nearest] { nearest += 1 }

    tiers.push(nearest)
    unused = max(unused, nearest + 1)
  }

  tiers
}

// Blocks that are near each other are in different tiers, and the later one is farther out if it
// contains a span of the earlier one.
pub spec fn are_stacked(blocks: [Block], tiers: [Size], gap: Int) -> Bool {
  tiers.size <= blocks.size and every later in 0..tiers.size, earlier in 0..later {
    if blocks[earlier].is_near(blocks[later], gap) {
      tiers[earlier] != tiers[later]
        and (tiers[earlier] < tiers[later] or not blocks[later].contains_any(blocks[earlier].spans))
    }
  }
}

// From the tier that it asks for, a block only passes over those that an earlier one keeps it from.
pub spec fn skips_none(blocks: [Block], tiers: [Size], gap: Int) -> Bool {
  tiers.size <= blocks.size and every at, tier in tiers, passed in blocks[at].asked..tier {
    is_kept_out(blocks, tiers, at, passed, gap)
  }
}

// An earlier block has the room that the one at `at` wants, or a span that it has to be beyond.
spec fn is_kept_out(blocks: [Block], tiers: [Size], at: Int, wanted: Int, gap: Int) -> Bool {
  at < blocks.size and at <= tiers.size and any earlier in 0..at {
    blocks[earlier].is_near(blocks[at], gap)
      and (tiers[earlier] == wanted
        or (tiers[earlier] > wanted and blocks[at].contains_any(blocks[earlier].spans)))
  }
}

pub spec fn Block.is_near(self, other: Block, gap: Int) -> Bool {
  @reach.low - gap < other.reach.high and other.reach.low < @reach.high + gap
}

pub fn Block.contains_any(self, inner: [Span]) -> Bool {
  inner.any(span => @spans.any(outer => span.is_inside(outer)))
}
