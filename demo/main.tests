import system { FakeLog, FakeStdout }

test "the demo prints a version, and finds nothing confounded" {
  var stdout = FakeStdout.new()
  code = with Console = edit stdout, Log = FakeLog.new() { main() }
  output = stdout.out.utf8_lossy()
  expect code == 0
  expect output.count("Which would you rent?") == 6
  expect output.contains(`rent ["$900", "$1,200", "$1,500"]: [24, 24, 24]`)
  expect output.contains("Errors of 0.1 need 351 respondents, or 198 once")
  expect output.ends_with("Every effect can be told apart.\n")
}
