import system { FakeLog, FakeStdout }

test "the merge shortens the way from Dates to the canal" {
  var stdout = FakeStdout.new()
  code = with Console = edit stdout, Log = FakeLog.new() { main() }
  expect code == 0

  printed = stdout.out.utf8_lossy()
  expect printed.count("Refused: ") == 2
  expect printed.lines().filter(line => line.starts_with("Dates")) == [
    "Dates: 40000 m²; borders Cotton, Barley; crosses Cotton, Alfalfa to reach water.",
    "Dates: 40000 m²; borders Alfalfa, Barley; crosses Alfalfa to reach water.",
  ]
}
