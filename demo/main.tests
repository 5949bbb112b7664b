import system { FakeLog, FakeStdout }

test "the tour corrects, takes back and learns" {
  var stdout = FakeStdout.new()
  code = with Console = edit stdout, Log = FakeLog.new() { main() }
  lines = stdout.out.utf8_lossy().lines().map(line => "{line}")
  expect code == 0
  expect lines[1] == "text     The sign said “don’t walk”—I didn’t, of course."
  expect lines[2] == "         ~~~           ~~~~~~     ~~~ ~~~~~~~"
  expect lines[10] == "text     One more teh tarik, please."
  expect lines[12] == `learned  [word("teh")]`
}
