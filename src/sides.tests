import ./helpers { measure, plate, point, polygon }
import ./request { max_length }

const body = Rect { left: 0, top: 0, right: 400, bottom: 300 }

test "an edge is measured on its own side" {
  edges = [
    measure((0, 0), (400, 0)),
    measure((400, 300), (0, 300)),
    measure((0, 0), (0, 300)),
    measure((400, 0), (400, 300)),
  ]

  expect choose(plate(), body, edges) == [:top, :bottom, :left, :right]
}

test "points inside go to the nearer side, and to the bottom or the left in a tie" {
  expect choose(plate(), body, [measure((50, 149), (90, 149))]) == [:top]
  expect choose(plate(), body, [measure((50, 150), (90, 150))]) == [:bottom]
  expect choose(plate(), body, [measure((201, 50), (201, 90))]) == [:right]
  expect choose(plate(), body, [measure((200, 50), (200, 90))]) == [:left]
}

test "a side that's asked for is kept" {
  expect choose(plate(), body, [measure((0, 0), (400, 0), :on(:bottom))]) == [:bottom]
}

test "a farther side is better than one across the object" {
  // The floor of this notch is nearer to the bottom, but it's open to the top.
  angle = polygon([(0, 0), (60, 0), (60, 250), (400, 250), (400, 300), (0, 300)])
  expect choose(angle, body, [measure((100, 250), (400, 250))]) == [:top]
}

test "measurements that share points stay together" {
  // By itself, the last would go to the bottom.
  holes = [
    measure((50, 20), (150, 20)),
    measure((150, 20), (250, 200), :along(:horizontal)),
    measure((250, 200), (350, 200)),
  ]

  expect choose(plate(), body, holes) == [:top, :top, :top]
  expect choose(plate(), body, holes[2..]) == [:bottom]
}

test "a sloping edge obstructs only the points that are behind it" {
  far = each(100, max_length)
  wedge = polygon([(-far, far), (far, -far), (far, far)])
  expect is_obstructed(point(0, 1), :top, wedge)
  expect not is_obstructed(point(0, 0), :top, wedge)
  expect not is_obstructed(point(0, -1), :top, wedge)
  expect is_obstructed(point(0, -far), :bottom, wedge)
}
