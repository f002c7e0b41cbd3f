import system { FakeLog }

test "the demo logs a pass, an interruption and a drop" with Log = FakeLog.new() {
  expect main() == 0
  expect Log.lines.size == 9
  expect Log.lines[5].contains("(capacity test of string A): completed")
  expect Log.lines[7].contains("(equalize charge of string B): interrupted: the mains isn't on")
  expect Log.lines[8].contains("(capacity test of string C): dropped")
}
