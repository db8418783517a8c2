import ./fixtures { plate, point, polygon, segment }

test "the last wall closes the outline, and a repeated corner makes none" {
  walls = [segment((0, 0), (4, 0)), segment((4, 0), (0, 3)), segment((0, 3), (0, 0))]
  expect walls_of(polygon([(0, 0), (4, 0), (0, 3)])) == walls
  expect walls_of(polygon([(0, 0), (4, 0), (4, 0), (0, 3), (0, 0)])) == walls
}

test "an outline that's just a point has that as its wall" {
  expect walls_of(List.filled(each(1, 3), point(1, 2))) == [segment((1, 2), (1, 2))]
  expect walls_of([]).is_empty()
}

const downward = Ray { point: point(100, -50), along: point(1, 0), outward: point(0, 1) }

test "a ray meets a wall that it crosses, touches or runs along, but only past its start" {
  wall = each(
    segment((90, -10), (130, 30)),
    segment((100, 0), (130, 30)),
    segment((100, -90), (100, 0)),
    segment((100, 0), (100, 0)),
  )

  expect downward.meets(wall, 49) and not downward.meets(wall, 50)
  expect not Ray { ..downward, point: point(131, -50) }.meets(wall)
}

test "a ray starts inside just where the walls wind around its start" {
  walls = walls_of(each(plate(), plate().reversed()))
  expect [49.5, 50.5, 349.5, 350.5].map(start => downward.starts_inside(walls, start))
    == [false, true, true, false]
}
