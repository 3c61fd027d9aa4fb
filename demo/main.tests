import system { FakeLog, FakeStdout }

test "the demo prints a day, two weeks and every place" {
  var stdout = FakeStdout.new()
  code = with Console = edit stdout, Log = FakeLog.new() { main() }
  expect code == 0

  text = stdout.out.utf8_lossy()
  expect text.contains("09:00  Works, for a commitment\n")
  expect text.count("\nWeek ") == 2 and text.count("\nsun ") == 2
  expect harbor().places.all(place => text.contains("\n{place.name} "))
}
