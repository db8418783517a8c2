fn spans_of(pairs: [(Int, Int)]) -> List<Span> { pairs.map(((low, high)) => Span { low, high }) }

fn join_unasked(spans: [Span]) -> List<Chain> { join(spans, List<Tier>.filled(spans.size, 0)) }

test "neighbors are joined from low to high, and a span that's apart isn't" {
  expect join_unasked(spans_of([(20, 30), (0, 10), (31, 50), (10, 20)])) == [[1, 3, 0], [2]]
}

test "details are chained with details, and subtotals with subtotals" {
  spans = spans_of([(0, 40), (0, 20), (20, 40), (0, 10), (10, 20), (20, 30), (30, 40)])
  expect join_unasked(spans) == [[3, 4, 5, 6], [1, 2], [0]]
}

test "a chain waits for a longer chain that has a span inside it" {
  expect join_unasked(spans_of([(0, 10), (8, 9), (9, 50)])) == [[1, 2], [0]]
}

test "a chain is broken where keeping it would spoil the nesting" {
  expect join_unasked(spans_of([(0, 1), (1, 10), (0, 9), (9, 10)])) == [[0], [2, 3], [1]]
}

test "a chain is only broken at the link that's to blame" {
  spans = spans_of([(0, 1), (1, 5), (5, 6), (2, 4), (4, 9)])
  expect join_unasked(spans) == [[2], [3, 4], [0, 1]]
}

test "a chain that only waits for two tangled ones isn't broken" {
  spans = spans_of([(0, 2), (2, 5), (4, 5), (5, 8), (3, 7), (7, 8)])
  expect join_unasked(spans).has([0, 1, 3])
}

test "a loose end takes the shortest neighbor that's left, at either end" {
  pairs = [(2, 4), (2, 11), (11, 12), (4, 12), (0, 4), (1, 4)]
  expect join_unasked(spans_of(pairs)).has([5, 3])
  expect join_unasked(spans_of(pairs.map(((low, high)) => (-high, -low)))).has([3, 5])
}

test "neighbors are only joined if they ask for the same tier" {
  spans = spans_of([(0, 10), (10, 20), (20, 30), (30, 40)])
  expect join(spans, [0, 1, 1, 0]) == [[0], [1, 2], [3]]
}

test "a span passes over a shorter neighbor that asks for another tier" {
  expect join(spans_of([(0, 10), (10, 20), (10, 40)]), [2, 0, 2]) == [[1], [0, 2]]
}

test "a loose end only takes a neighbor that asks for the same tier" {
  spans = spans_of([(2, 4), (2, 11), (11, 12), (4, 12), (0, 4), (1, 4)])
  expect join(spans, [0, 0, 0, 0, 0, 1]).has([4, 3])
  expect join(spans, [0, 0, 0, 0, 1, 1]).has([3])
}

type Start = Int where 0 <= it <= 8
type Extent = Int where 1 <= it <= 6

test "each span is in one unbroken chain, after those inside it" (drawn: List<(Start, Extent)>) {
  spans = drawn.map(((low, extent)) => Span { low, high: low + extent })
  var done = List<Int>()
  for chain in join_unasked(spans) {
    for link, member in chain {
      expect link == 0 or spans[chain[link - 1]].high == spans[member].low
      for at, span in spans { expect done.has(at) or not span.is_inside(spans[member]) }
    }

    for member in chain { done.push(member) }
  }

  expect done.sorted() == List.filled_by(spans.size, at => at)
}
