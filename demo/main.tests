import system { FakeLog, FakeStdout }

test "the demo sizes traces, explains its refusals and marks what it extrapolates" {
  var stdout = FakeStdout.new()
  code = with Console = edit stdout, Log = FakeLog.new() { main() }
  expect code == 0
  expect stdout.out.utf8_lossy().lines() == [
    "microstrip: 0.359 mm gives 50.00 ohms",
    "stripline: 0.143 mm gives 50.00 ohms",
    "stripline: no width in range gives 120 ohms, only about 4.33 to 83.01",
    "stripline: 0.1 mm gives 57.13 ohms",
    "stripline: the width-to-height ratio is 25, but the formula is valid from 0.01 to 20",
    "stripline: 5 mm gives 3.50 ohms (extrapolated)",
    "USB: 0.279 mm traces, 0.15 mm apart, give 90.00 ohms differential",
    "USB: etched to within 0.02 mm, they give 84.42 to 95.66 ohms differential",
    "Ethernet: a gap of 0.195 mm gives 100.00 ohms differential",
  ]
}
