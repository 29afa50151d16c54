import system { FakeLog, FakeStdout }

test "the three dinners get the three verdicts" {
  var stdout = FakeStdout.new()
  code = with Console = edit stdout, Log = FakeLog.new() { main() }
  expect code == 0
  expect stdout.out.utf8_lossy() == """
    A fixed timetable works:
      at 0: bake
      at 25: sauce
      at 35: serve
    You have to react. If the pie takes 22 minutes:
      at 0: bake
      at 22: baked
      at 22: sauce
      at 27: serve
    You have to react. If the pie takes 30 minutes:
      at 0: bake
      at 25: sauce
      at 30: baked
      at 35: serve
    These can't be guaranteed together:
      baked happens 20 to 30 after bake
      sauce must be -5 to -1 after baked

    """
}
