import system { FakeLog, FakeStdout }

test "the demo reports its constants, their cycle and the one unread assignment" {
  var stdout = FakeStdout.new()
  code = with Console = edit stdout, Log = FakeLog.new() { main() }
  cycle = `value_of("egg") at node 0 -> value_of("hen") at node 0 -> value_of("egg") at node 0`
  expect code == 0
  expect stdout.out.utf8_lossy().lines() == [
    "line 1: outer is 42",
    "line 2: inner is 20",
    "line 3: undeclared cycle: {cycle}",
    "line 4: undeclared cycle: {cycle}",
    "line 9: nothing reads this value of spare",
  ]
}
