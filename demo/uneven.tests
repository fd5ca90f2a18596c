import system { FakeLog, FakeStdout }

test "the example gives the shop's rates on closed days too, and the sensor's change" {
  var stdout = FakeStdout.new()
  code = with Console = edit stdout, Log = FakeLog.new() { main() }
  expect code == 0

  // The sales come to 296 in 59 hours before day 9, and to 327 in 43 hours after it.
  lines = stdout.out.utf8_lossy().lines().map(line => copy line)
  expect last_word_of(lines[6].trim_suffix(" sales an hour")).is_near(296.0 / 59.0, 0.2)
  expect last_word_of(lines[13].trim_suffix(" sales an hour")).is_near(327.0 / 43.0, 0.2)
  expect last_word_of(lines[17]) >= 0.98
}

fn last_word_of(line: Str) -> F64 {
  line.words().last()?.to_float() else panic("no number ends the line")
}
