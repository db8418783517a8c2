import ./fixtures { measure }

const body = Rect { left: 0, top: 0, right: 400, bottom: 300 }
const usual = Style.for_text_height(12)

test "a tier is as deep as its deepest number" {
  var tall = measure((200, 300), (300, 300))
  tall.text.height = 40
  measurements = [measure((0, 300), (400, 300)), measure((0, 300), (100, 300)), tall]

  places = place(measurements, [:bottom, :bottom, :bottom], body, usual)
  expect places.map(each => (each.tier, each.offset)) == [(1, 371), (0, 317), (0, 317)]
}

test "a number is centered on its span, on the far side of its line" {
  places = place([measure((0, 0), (400, 0))], [:top], body, usual)
  expect places[0].text() == Rect { left: 185, top: -32, right: 215, bottom: -20 }
}

test "a number beside the object is turned, unless the style keeps it upright" {
  height = [measure((400, 0), (400, 300))]
  turned = place(height, [:right], body, usual)[0].text()
  expect turned == Rect { left: 420, top: 135, right: 432, bottom: 165 }

  upright = place(height, [:right], body, Style { ..usual, keeps_text_upright: true })[0].text()
  expect upright == Rect { left: 420, top: 144, right: 450, bottom: 156 }
}

test "numbers that move past the same corner keep apart" {
  across = measure((390, 300), (400, 300))
  down = measure((400, 290), (400, 300))
  expect place([down], [:right], body, usual)[0].offset == 417

  // The number on the bottom runs out to 442.
  places = place([down, across], [:right, :bottom], body, usual)
  expect places[1].text() == Rect { left: 412, top: 320, right: 442, bottom: 332 }
  expect places[0].offset == 453
}

test "a side that stays clear of the corner isn't pushed out" {
  measurements = [measure((400, 0), (400, 300)), measure((390, 300), (400, 300))]
  expect place(measurements, [:right, :bottom], body, usual)[0].offset == 417
}

test "an empty tier takes no room" {
  shallow = FittedChain { fits: [], reach: Span { low: 0, high: 10 }, depth: 15 }
  offsets = tier_offsets([shallow, shallow, shallow], [315, 315, 400], [7, 2, 100], usual)
  expect (offsets[2], offsets[7], offsets[100]) == (317, 343, 402)
}
