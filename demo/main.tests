import system { FakeStdout }

test "the demo finds the towns in each shape" {
  var stdout = FakeStdout.new()
  code = with Console = edit stdout { main() }
  expect code == 0
  expect stdout.out.utf8_lossy().lines() == [
    "Within 400 km of Paris: Brussels, London, Paris",
    "Within 1200 km of Suva: Apia, Nuku'alofa, Suva",
    "Within 1500 km of the North Pole: Alert, Longyearbyen",
    "On a map of Fiji and Tonga: Nuku'alofa, Suva",
    "In a delivery zone: Amsterdam, Berlin, Brussels",
  ]
}
