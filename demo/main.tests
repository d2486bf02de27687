import system { FakeLog, FakeStdout }

test "the demo draws both kinds of ink" {
  var stdout = FakeStdout.new()
  code = with Console = edit stdout, Log = FakeLog.new() { main() }
  expect code == 0
  expect stdout.out.contains(`<g fill="#e0301e"><circle`)
  expect stdout.out.contains(`<g fill="#14141c"><circle cx='2000.0' cy='800.0'`)
}
