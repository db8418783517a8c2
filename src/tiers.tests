fn block(low: Int, high: Int, asked: Tier = 0) -> Block {
  span = Span { low, high }
  Block { spans: [span], reach: span, asked }
}

test "a span goes beyond those that it contains" {
  expect assign([block(0, 10), block(30, 50), block(0, 25), block(0, 50)], 2) == [0, 0, 1, 2]
}

test "overlapping and equal spans get tiers of their own" {
  expect assign([block(0, 10), block(5, 15), block(0, 10)], 2) == [0, 1, 2]
}

test "blocks in one tier keep the gap between them" {
  expect assign([block(0, 10), block(12, 22)], 2) == [0, 0]
  expect assign([block(0, 10), block(11, 21)], 2) == [0, 1]
}

test "a nearer tier is used if it has room" {
  expect assign([block(0, 10), block(5, 20), block(15, 40)], 2) == [0, 1, 0]
}

test "a nearer tier is passed over if the block contains a span beyond it" {
  number_before = Block { spans: [Span { low: 20, high: 22 }], reach: Span { low: 5, high: 22 } }
  expect assign([block(0, 10), number_before, block(18, 40)], 2) == [0, 1, 2]
}

test "a block takes the tier that it asks for, and leaves the nearer ones free" {
  expect assign([block(0, 10, 3), block(5, 15), block(30, 40, 100)], 2) == [3, 0, 100]
}

test "a block whose tier is taken goes to the first free one beyond, whatever the other asked" {
  expect assign([block(0, 10, 2), block(1, 11, 3), block(2, 12, 5), block(3, 13, 2)], 2)
    == [2, 3, 5, 4]

  expect assign([block(0, 10), block(1, 11), block(2, 12, 1)], 2) == [0, 1, 2]
  expect assign([block(0, 10, 100), block(1, 11, 100)], 2) == [100, 101]
}

test "a block goes beyond a span that it contains, however near it asks to be" {
  expect assign([block(10, 20, 100), block(0, 50, each(0, 99, 100))], 2) == [100, 101]
}
