import ./fixtures { measure, plate, point, polygon }
import ./request { max_length }

const body = Rect { left: 0, top: 0, right: 400, bottom: 300 }

fn is_obstructed_by(end: Point, side: Side, outline: [Point]) -> Bool {
  is_obstructed(end, side, walls_of(outline))
}

test "a wall is measured on its own side" {
  walls = [
    measure((0, 0), (400, 0)),
    measure((400, 300), (0, 300)),
    measure((0, 0), (0, 300)),
    measure((400, 0), (400, 300)),
  ]

  expect choose(plate(), body, walls) == [:top, :bottom, :left, :right]
}

test "points inside go to the nearer side, and to the bottom or the left in a tie" {
  expect choose(plate(), body, [measure((50, 149), (90, 149))]) == [:top]
  expect choose(plate(), body, [measure((50, 150), (90, 150))]) == [:bottom]
  expect choose(plate(), body, [measure((201, 50), (201, 90))]) == [:right]
  expect choose(plate(), body, [measure((200, 50), (200, 90))]) == [:left]
}

test "a side that's asked for is kept" {
  expect choose(plate(), body, [measure((0, 0), (400, 0), :on(:bottom))]) == [:bottom]
}

test "a farther side is better than one across the object" {
  // The floor of this notch is nearer to the bottom, but it's open to the top.
  angle = polygon([(0, 0), (60, 0), (60, 250), (400, 250), (400, 300), (0, 300)])
  expect choose(angle, body, [measure((100, 250), (400, 250))]) == [:top]
}

test "measurements that share points stay together" {
  // By itself, the last would go to the bottom.
  holes = [
    measure((50, 20), (150, 20)),
    measure((150, 20), (250, 200), :along(:horizontal)),
    measure((250, 200), (350, 200)),
  ]

  expect choose(plate(), body, holes) == [:top, :top, :top]
  expect choose(plate(), body, holes[2..]) == [:bottom]
}

test "a measurement that asks for a side doesn't send its neighbor to the other" {
  holes = [measure((100, 140), (200, 140)), measure((200, 140), (300, 290), :on(:top))]
  expect choose(plate(), body, holes[..1]) == [:top]
  expect choose(plate(), body, holes) == [:top, :top]
}

test "a measurement that asks for its own best side still draws its neighbor there" {
  holes = [measure((100, 160), (200, 160)), measure((200, 160), (300, 10), :on(:top))]
  expect choose(plate(), body, holes[..1]) == [:bottom]
  expect choose(plate(), body, holes) == [:top, :top]
}

test "a sloping wall obstructs only the points that are more than two units behind it" {
  far = each(100, max_length)
  wedge = polygon([(-far, far), (far, -far), (far, far)])
  expect is_obstructed_by(point(0, 3), :top, wedge)
  expect not is_obstructed_by(point(0, 2), :top, wedge)
  expect not is_obstructed_by(point(0, 0), :top, wedge)
  expect not is_obstructed_by(point(0, -1), :top, wedge)
  expect is_obstructed_by(point(0, -far), :bottom, wedge)
}

test "a level or plumb wall obstructs a point however near it is" {
  expect is_obstructed_by(point(50, 1), :top, plate())

  // This line meets the level wall just at the corner that it shares with a slope.
  cut = polygon([(0, 0), (200, 0), (400, 300), (0, 300)])
  expect is_obstructed_by(point(200, 1), :top, each(cut, cut.reversed()))
}

test "a point just under a gable's peak isn't obstructed, even if the peak is listed twice" {
  gable = polygon([(200, 0), (400, 300), (0, 300)])
  expect not is_obstructed_by(point(200, 1), :top, each(gable, gable + [gable[0]]))
  expect is_obstructed_by(point(200, 1), :top, gable[..1])
}

// With so few places, points are often shared, and lines often graze a corner or run along a wall.
type Stop = Int where 0 <= it <= 4
type Sketch { from: (Stop, Stop), to: (Stop, Stop), axis: Axis }

const grid = Rect { left: 0, top: 0, right: 4, bottom: 4 }

fn Sketch.measurement(self) -> Measurement {
  Measurement {
    ..measure((0, 0), (0, 0), :along(@axis)),
    from: point(@from.0, @from.1),
    to: point(@to.0, @to.1),
  }
}

test "sides are chosen as NOTES.md says" (corners: List<(Stop, Stop)>, sketches: List<Sketch>) {
  outline = corners.map(((x, y)) => point(x, y))
  measurements = sketches.map(sketch => sketch.measurement())
  for at, side in choose(outline, grid, measurements) {
    own = [measurements[at].from, measurements[at].to]
    shared_ends = ends_of_group(measurements[at], measurements)
    choices = if sketches[at].axis == :horizontal { [Side.bottom, :top] } else { [:left, :right] }
    expect side == choices.min_by(
      choice => (
        own.count(end => meets_outline(end, choice, outline)),
        shared_ends.count(end => meets_outline(end, choice, outline)),
        shared_ends.sum(end => to_border(end, choice)),
      )
    )
  }
}

// On the finest grid, most points are near most slopes, so this tries coarser ones too.
test "a line is obstructed just when it meets the outline" (
  corners: List<(Stop, Stop)>,
  place: (Stop, Stop),
  side: Side,
) {
  for scale in [1, 3, 100] {
    outline = corners.map(((x, y)) => point(x * scale, y * scale))
    end = point(place.0 * scale, place.1 * scale)
    expect is_obstructed_by(end, side, outline) == meets_outline(end, side, outline)
  }
}

test "a measurement only leaves its own best side to join one of its group" (
  corners: List<(Stop, Stop)>,
  sketches: List<(Sketch, Side?)>,
) {
  outline = corners.map(((x, y)) => point(x, y))
  measurements = sketches.map(((sketch, asked)) => {
    var measurement = sketch.measurement()
    if asked is some(side) { measurement.placement = :on(side) }
    measurement
  })

  chosen = choose(outline, grid, measurements)
  for at, side in chosen {
    if choose(outline, grid, [measurements[at]]) == [side] { continue }
    shared_ends = ends_of_group(measurements[at], measurements)
    others = List.filled_by(chosen.size, other => other).filter(other => other != at)
    expect others.any(other => chosen[other] == side and shared_ends.has(measurements[other].from))
  }
}

// Both ends of each measurement that shares a point with the first, directly or through others.
fn ends_of_group(first: Measurement, measurements: [Measurement]) -> List<Point> {
  var ends: List<Point> = [first.from, first.to]
  for _ in measurements {
    ends = measurements
      .filter(each => each.axis() == first.axis())
      .filter(each => ends.has(each.from) or ends.has(each.to))
      .flat_map(each => copy [each.from, each.to][..])
  }

  ends
}

fn to_border(end: Point, side: Side) -> Int {
  match side {
    :top => end.y
    :bottom => 4 - end.y
    :left => end.x
    :right => 4 - end.x
  }
}

// Walks along each wall in twelfths, which lands on every place where it crosses a grid line. It
// leaves out the slopes that the point is near, and the repeats of a corner.
fn meets_outline(end: Point, side: Side, outline: [Point]) -> Bool {
  for at, corner in outline {
    next = outline[(at + 1) % outline.size]
    if corner.x != next.x and corner.y != next.y and is_near(end, corner, next) { continue }
    if corner == next and Set.of(outline).size > 1 { continue }
    for step in 0..=12 {
      x = corner.x * (12 - step) + next.x * step - end.x * 12
      y = corner.y * (12 - step) + next.y * step - end.y * 12
      is_on_line = match side {
        :top => x == 0 and y < 0
        :bottom => x == 0 and y > 0
        :left => y == 0 and x < 0
        :right => y == 0 and x > 0
      }

      if is_on_line { return true }
    }
  }

  false
}

// Finds the nearest place on the wall. On these grids, no distance is just a little over 2.
fn is_near(end: Point, from: Point, to: Point) -> Bool {
  (x, y) = (F64(end.x - from.x), F64(end.y - from.y))
  (run, rise) = (F64(to.x - from.x), F64(to.y - from.y))
  share = ((x * run + y * rise) / (run * run + rise * rise)).clamp(0.0, 1.0)
  (x - share * run).hypot(y - share * rise) < 2.000_001
}
