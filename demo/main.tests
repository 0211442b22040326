import system { FakeStdout }

test "the chart is only interrupted by the dropped connection and the revocation" {
  var stdout = FakeStdout.new()
  with Console = edit stdout { main() }
  expect stdout.out.utf8_lossy()
      .lines()
      .filter_map(line => line.strip_prefix("  tell chart: fx/eur "))
    == [
      "is loading",
      "is live",
      "is out of date",
      "is live again, so reload what you missed",
      "isn't available",
      "is loading",
      "is live again, so reload what you missed",
    ]
}
