import system { FakeStdout }

test "the picture shows every size of the window" {
  var stdout = FakeStdout.new()
  code = with Console = edit stdout { main() }
  expect code == 0

  svg = stdout.out.utf8_lossy()
  expect svg.starts_with("<svg ") and svg.count("</text>") == 17
  expect svg.contains(">1800</text>")
    and svg.contains(">500</text>")
    and svg.contains(">860</text>")
}
