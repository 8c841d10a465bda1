import system { FakeLog, FakeStdout }

test "the partners agree until a width changes" {
  var stdout = FakeStdout.new()
  code = with Console = edit stdout, Log = FakeLog.new() { main() }
  expect code == 0
  expect stdout.out.utf8_lossy().lines() == [
    "Fare 4caa9182382a6e62, Price 4caa9182382a6e62: agreed",
    "Route ed8ef1abb6e8b940, Trip ed8ef1abb6e8b940: agreed",
    "The agency widens Cents.",
    "Fare 4caa9182382a6e62, Price f3c70f9e793636a4: they differ at rules[].fares[].amount: unsigned(32) versus unsigned(64)",
    "Route ed8ef1abb6e8b940, Trip ed8ef1abb6e8b940: agreed",
    "It hashed 4 of its 5 definitions again.",
  ]
}
