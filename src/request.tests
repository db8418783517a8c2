import ./fixtures { measure, plate, point }

test "a level or plumb pair gives its own axis" {
  expect measure((0, 5), (9, 5)).axis() == :horizontal
  expect measure((5, 9), (5, 0)).axis() == :vertical
}

test "a slanted pair needs an axis or a side" {
  good = [measure((0, 0), (3, 4), :along(:vertical)), measure((0, 0), (3, 4), :on(:top))]
  check(plate(), good)
  expect good.map(each => each.axis()) == [some(Axis.vertical), some(Axis.horizontal)]
  expect check(plate(), [good[0], measure((0, 0), (3, 4))]) fails :slanted(1)
}

test "only a slanted pair is sloped by itself" {
  asked = [(3, 4), (3, 0), (0, 4)].map(to => measure((0, 0), to, :along_slope))
  check(plate(), asked)
  expect asked.map(each => each.needs_slope()) == [true, false, false]
  expect asked.map(each => each.is_sloped()) == [true, false, false]
  expect check(
    [],
    [measure((0, 0), (max_length + 1, 5), :along_slope)],
  ) fails :measurement_out_of_range(0)
}

test "a measurement with no length is refused" {
  expect check(plate(), [measure((2, 2), (2, 2))]) fails :zero_length(0)
  expect check(plate(), [measure((0, 0), (9, 0), :on(:left))]) fails :zero_length(0)
}

test "coordinates may reach the limit, but not pass it" {
  check([point(max_length, -max_length)], [measure((-max_length, 0), (max_length, 0))])

  far = each(max_length + 1, -max_length - 1, Int.min_value(), Int.max_value())
  expect check([point(0, 0), point(far, 0)], []) fails :outline_out_of_range(1)
  expect check([], [measure((0, far), (0, 0))]) fails :measurement_out_of_range(0)
  expect check([], [measure((0, 0), (far, 0))]) fails :measurement_out_of_range(0)
}

expect "{Problem.zero_length(3)}" == "measurement 3 has no length along its axis"
