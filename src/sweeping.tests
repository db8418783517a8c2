import ./facing { Facing }
import ./fixtures { point, polygon, segment, slotted_plate, window }
import ./frames
import ./geometry { Segment }
import ./outlines { walls_of }

// Here a slide goes straight down.
const plain = Frame.out_along(Segment { from: point(0, 0), to: point(0, 1) })

fn hull(corners: [(Int, Int)], radius: Int = 0) -> Hull {
  Shape { corners: polygon(corners), radius }.seen_from(plain)
}

fn facing_up(from: (Int, Int), to: (Int, Int)) -> Frame {
  Frame.of(Facing { edge: segment(from, to), side: :top })
}

fn rounded(slides: Stretch?) -> (Int, Int)? {
  slides.map(each => (frames.whole(each.low), frames.whole(each.high)))
}

test "a frame turns a point into a spot and back" {
  frame = facing_up((200, 0), (600, 300))
  spot = frame.spot(point(618, 276))
  expect spot.along.is_near(500.0, 1e-9) and spot.outward.is_near(30.0, 1e-9)
  expect frame.point(500.0, 30.0) == point(618, 276)
}

test "a gap is round at the corners" {
  box = hull([(0, 100), (40, 100), (40, 120), (0, 120)])
  expect rounded(hull([(20, 0)]).slides_near(box, 5.0)) == (95, 125)
  expect rounded(hull([(43, 0)]).slides_near(box, 5.0)) == (96, 124)
  expect rounded(hull([(43, 0)], radius: 2).slides_near(box, 3.0)) == (96, 124)
  expect hull([(45, 0)]).slides_near(box, 5.0) is none
}

test "a shape is near another all the while that one holds the other" {
  small = hull([(10, 0), (12, 0), (11, 2)])
  large = hull([(0, 100), (40, 100), (40, 200), (0, 200)])
  expect rounded(small.slides_near(large, 1.0)) == (97, 201)
  expect rounded(large.slides_near(small, 1.0)) == (-201, -97)
}

test "a slanted side is kept at its true distance" {
  ramp = hull([(-400, 0), (400, 600)])
  expect rounded(hull([(0, 0)]).slides_near(ramp, 8.0)) == (290, 310)
}

test "a slide stops at the first place with room that's outside the object" {
  // This is a C that's open to the right, with 100 between its arms.
  clamp =
    polygon([(0, 0), (300, 0), (300, 50), (50, 50), (50, 150), (300, 150), (300, 200), (0, 200)])
  scene = Scene(plain, walls_of(clamp), [])
  for (height, slide) in [(20, 55.0), (90, 55.0), (91, 205.0)] {
    expect scene.first_clear([hull([(100, 0), (100, height)])], 10.0, 5.0) == slide
  }

  crowded = Scene(plain, walls_of(clamp), [Shape { corners: [point(150, 70)], radius: 3 }])
  expect crowded.first_clear([hull([(150, 0), (150, 20)])], 10.0, 5.0) == 78.0
}

test "the way out ends where the object first does" {
  rake = facing_up((200, 0), (600, 300))
  scene = Scene(rake, walls_of(window()), [])
  expect scene.way_out(rake.spot(point(210, 70)), 2.0).is_near(50.0, 0.01)
  expect scene.way_out(rake.spot(point(each(200, 900), 0)), 2.0).is_near(0.0, 0.01)

  wall = facing_up((200, 0), (440, 320))
  slotted = Scene(wall, walls_of(slotted_plate()), [])
  expect slotted.way_out(wall.spot(point(320, 160)), 2.0).is_near(0.0, 0.01)
  expect slotted.way_out(wall.spot(point(312, 166)), 2.0).is_near(10.0, 0.01)
}

test "a slit is a way out just when it has some width" {
  (width, distance) = each((0, 50.0), (1, 20.0))
  slit = [(50, 20), (10, 20), (10, 20 + width), (50, 20 + width)]
  square = polygon([(0, 0), (50, 0)] + slit + [(50, 50), (0, 50)])
  scene = Scene(plain, walls_of(each(square, square.reversed())), [])
  expect scene.way_out(plain.spot(point(30, 0)), 2.0) == distance
}

test "a spot that slides along the outline comes out at its end, on either hand" {
  square = Scene(plain, walls_of(polygon([(0, 0), (50, 0), (50, 50), (0, 50)])), [])
  expect square.way_out(plain.spot(point(each(0, 50), 0)), 2.0) == 50.0
}
