import ./fixtures { point }
import ./request { max_length }

const rake = Segment { from: point(0, 0), to: point(400, 300) }

test "a point is near a wall up to exactly two units from it" {
  expect is_near_wall(each(point(10, 10), point(10, 5)), rake)
  expect not is_near_wall(each(point(7, 8), point(9, 4)), rake)
}

test "a wall ends at its corners, but its line goes on" {
  expect is_near_wall(each(point(-2, 0), point(-1, -1), point(400, 302)), rake)

  past = each(point(-2, -1), point(402, 301), point(800, 600))
  expect is_near_line(past, rake) and not is_near_wall(past, rake)
}

test "nearness is exact at the largest coordinates" {
  far = max_length
  diagonal = Segment { from: point(-far, -far), to: point(far, far) }
  expect is_near_wall(point(far - 2, far), diagonal)
  expect not is_near_wall(each(point(far - 3, far), point(-far, far)), diagonal)
}
