// Prints a made-to-measure window and its sizes as an SVG file. The unit is the millimeter.

import dimensions { Dimension, Measurement, Placement, Point, Segment, TextSize }
import markup

const font_size = 48

// Something to measure, and the words to show for it.
data Note { measurement: Measurement, label: Text }

fn main() {
  // The top right corner is cut off, to go under a sloping roof.
  frame = polygon([(0, 0), (1100, 0), (1800, 500), (1800, 1300), (0, 1300)])
  panes = [
    polygon([(60, 60), (640, 60), (640, 860), (60, 860)]),
    polygon([(60, 930), (640, 930), (640, 1240), (60, 1240)]),
    polygon([(720, 60), (1081, 60), (1740, 531), (1740, 1240), (720, 1240)]),
  ]

  notes = [
    note((0, 1300), (1800, 1300)),
    note((0, 1240), (60, 1240)),
    note((60, 1240), (640, 1240)),
    note((640, 1240), (720, 1240)),
    note((720, 1240), (1740, 1240)),
    note((1740, 1240), (1800, 1240)),
    note((0, 1300), (680, 1300)),
    note((0, 0), (0, 1300)),
    note((60, 60), (60, 860)),
    note((60, 860), (60, 930)),
    note((60, 930), (60, 1240)),
    note((0, 0), (1100, 0)),
    note((1100, 0), (1800, 500), :along(:horizontal)),
    note((1100, 0), (1800, 500), :along(:vertical)),
    note((1100, 0), (1800, 500), :along_slope),
    note((1800, 500), (1800, 1300)),
    note((1740, 1240), (1740, 1300)),
  ]

  Console.print(picture(frame, panes, notes).text())
}

fn polygon(corners: [(Int, Int)]) -> List<Point> { corners.map(((x, y)) => Point { x, y }) }

fn note(from: (Int, Int), to: (Int, Int), placement: Placement = :anywhere) -> Note {
  ends = polygon([from, to])
  label = size_of(ends[0], ends[1], placement).to_fixed(0)

  // A monospaced digit is three fifths as wide as its font's size. Ask your own font for its sizes.
  text = TextSize { width: (label.size * font_size * 3).ceil_div(5), height: font_size }
  Note { measurement: Measurement { from: ends[0], to: ends[1], text, placement }, label }
}

// A placement that names an axis or a side measures along that. The others measure the straight
// distance.
fn size_of(from: Point, to: Point, placement: Placement) -> F64 {
  width = F64((to.x - from.x).abs())
  height = F64((to.y - from.y).abs())
  match placement {
    :along(:horizontal) | :on(:top) | :on(:bottom) => width
    :along(:vertical) | :on(:left) | :on(:right) => height
    :anywhere | :along_slope => width.hypot(height)
  }
}

fn picture(frame: [Point], panes: [List<Point>], notes: [Note]) -> Html {
  layout = dimensions.arrange(frame, notes.map(each => each.measurement))

  var shapes: List<Html> = [filled(frame, "#e8dcc8")]
  for pane in panes { shapes.push(filled(pane, "#dceefa")) }

  var marks = List<Html>()
  for at, dimension in layout.dimensions {
    for line in dimension.lines() { marks.push(stroked(line)) }
    for end in [dimension.from, dimension.to] { marks.push(end_mark(end.mark)) }
    marks.push(number(dimension, notes[at].label))
  }

  box = layout.bounds
  view = "{box.left - 40} {box.top - 40} {box.width() + 80} {box.height() + 80}"
  """
    <svg xmlns="http://www.w3.org/2000/svg" viewBox="{view}">
    <g stroke="#222" stroke-width="5">{shapes}</g>
    <g fill="#14508c" font-family="monospace" font-size="{font_size}" text-anchor="middle">{marks}</g>
    </svg>
    """
}

fn corner_list(points: [Point]) -> Text { points.map(point => "{point.x},{point.y}").join(" ") }

fn filled(points: [Point], color: Str) -> Html {
  "<polygon points='{corner_list(points)}' fill='{color}'/>\n"
}

fn stroked(line: Segment) -> Html {
  "<polyline points='{corner_list([line.from, line.to])}' stroke='#14508c' stroke-width='2'/>\n"
}

fn end_mark(mark: dimensions.Mark) -> Html {
  match mark {
    :arrow(head) =>
      "<polygon points='{corner_list([head.tip, head.corners[0], head.corners[1]])}'/>\n"
    :dot(dot) => "<circle cx='{dot.center.x}' cy='{dot.center.y}' r='{dot.radius}'/>\n"
  }
}

fn number(dimension: Dimension, label: Str) -> Html {
  box = dimension.text
  angle = if dimension.is_text_turned { -90 } else { 0 }
  place = "translate({(box.left + box.right) / 2} {(box.top + box.bottom) / 2}) rotate({angle})"
  "<text transform='{place}' dominant-baseline='central'>{label}</text>\n"
}
