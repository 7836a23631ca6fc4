import system { FakeLog, FakeStdout }

test "the devices end with one list, and a stamp that's a single count" {
  var stdout = FakeStdout.new()
  code = with Console = edit stdout, Log = FakeLog.new() { main() }
  expect code == 0

  lines = stdout.out.utf8_lossy().lines().map(line => line.words().list().join(" "))
  expect lines[4].starts_with("phone is behind watch, and catches up tea jam (")
  expect lines[6].starts_with("laptop conflicts with phone, and merges tea eggs jam (")
  expect lines[7].starts_with("phone has nothing to learn from watch tea jam (")
  expect lines[11].starts_with("tablet is left on a train tea jam figs ((0, (0, 1)), ")
  expect lines[14].starts_with("laptop takes back what nobody reported tea eggs jam ((1, (0, 1)), ")
  expect lines.last() == "laptop adds rice tea eggs jam rice (1, 3)"
}
