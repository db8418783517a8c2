// Puts sloped and straight dimensions together in one drawing.

part proofs/mixing

import ./drawing { Dimension }
import ./gathering
import ./geometry { Point, Rect, Segment }
import ./placing { Place }
import ./request { Measurement }
import ./rules
import ./slope_rules
import ./style { Style }

// Puts the two kinds of dimension back in the order of their measurements.
pub fn in_order(
  measurements: [Measurement],
  edges: [Segment],
  take straight: List<Dimension>,
  sloped: [Dimension],
) -> List<Dimension> {
  proved require sloped.size == measurements.count(each => slope_rules.is_sloped(each, edges))
  proved require straight.size == measurements.count(each => not slope_rules.is_sloped(each, edges))
  claim is_merged(result, measurements, edges, old straight, sloped)

  if sloped.is_empty() { return straight }

  var dimensions = List<Dimension>(), next_sloped = 0
  for at, measurement in measurements {
    invariant next_sloped == sloped_before(measurements, edges, at) and dimensions.size == at
    invariant every done in 0..next_sloped { done < sloped.size and dimensions.has(sloped[done]) }
    invariant every done in 0..at - next_sloped {
      done < straight.size and dimensions.has(straight[done])
    }

    if gathering.is_sloped(measurement, edges) {
      dimensions.push(sloped[next_sloped])
      next_sloped += 1
    } else {
      dimensions.push(straight[at - next_sloped])
    }
  }

  dimensions
}
