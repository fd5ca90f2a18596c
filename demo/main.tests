import system { FakeLog, FakeStdout }

test "the demo finds the rise in week 10, and keeps the week of the fix" {
  var stdout = FakeStdout.new()
  code = with Console = edit stdout, Log = FakeLog.new() { main() }
  expect code == 0

  report = stdout.out.utf8_lossy()
  expect percent_after("\n  18 ", report) == 100.0

  // These are exact values, from summing over every segmentation in a separate program.
  expect percent_after("\n  10 ", report).is_near(88.6, 4.0)
  expect percent_after("3 pieces:", report).is_near(46.1, 6.0)
  expect percent_after("4 pieces:", report).is_near(48.8, 6.0)
}

fn percent_after(label: Str, report: Str) -> F64 {
  rest = report.cut_text(label).1 else panic("the label is missing")
  rest.cut('%').0.trim().to_float() else panic("no number follows the label")
}
