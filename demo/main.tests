import system { FakeLog, FakeStdout }

test "the demo finds both railways' faults, and verifies the rest" {
  var stdout = FakeStdout.new()
  code = with Console = edit stdout, Log = FakeLog.new() { main() }
  expect code == 0

  output = stdout.out.utf8_lossy()
  expect output.lines().filter(line => not line.starts_with(" ")) == [
    "hasty signals, no collision: violated (35 states, with reduction)",
    "hasty signals, no endless wait: violated (42 states, without reduction, because of fairness)",
    "locked signals, no collision: holds (24 states, with reduction)",
    "locked signals, no endless wait: violated (18 states, without reduction, because of fairness)",
    "courteous signals, no collision: holds (24 states, with reduction)",
    "courteous signals, no endless wait: holds (24 states, without reduction, because of fairness)",
    "the last of 7 nodes is elected: holds (2,861 states, without reduction)",
    "the last of 7 nodes is elected: holds (37 states, with reduction)",
  ]
}

test "an election stops only once the largest number has won" {
  reduce = each(false, true)
  model = election.model(4)
  expect interleave.check(model, :stops_only_when("leader3"), budget, reduce).verdict is :holds
  expect interleave.check(model, :invariant("not leader3"), budget, reduce).verdict is :violated(_)
}
