import system { FakeStdout }

test "the picture shows every size of the window" {
  var stdout = FakeStdout.new()
  code = with Console = edit stdout { main() }
  expect code == 0

  svg = stdout.out.utf8_lossy()
  expect svg.starts_with("<svg ") and svg.count("</text>") == 17
  expect svg.contains(">1800</text>")
    and svg.contains(">500</text>")
    and svg.contains(">860</text>")
}

fn expect_true_label(given: Note) {
  drawn = dimensions.arrange([], [given.measurement]).dimensions[0]
  between_ends = F64(drawn.to.at.x - drawn.from.at.x).hypot(F64(drawn.to.at.y - drawn.from.at.y))
  expect given.label == between_ends.to_fixed(0)
}

test "a label is the distance between the ends that are drawn, whatever the placement" {
  placement: Placement =
    each(:along(each(dimensions.Axis.all)), :on(each(dimensions.Side.all)), :along_slope)

  expect_true_label(note((1100, 0), (1800, 500), placement))
}

test "a level or plumb pair is labeled with its length" {
  placement: Placement = each(:anywhere, :along_slope)
  expect_true_label(note((60, 60), each((10, 60), (60, 860)), placement))
}
