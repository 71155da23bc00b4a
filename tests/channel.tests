import interleave { Channel, Model, Transition, check }

test "messages come out in order, and a full channel takes no more" {
  var channel = Channel<Text>.new(2)
  expect channel.send("a") and channel.send("b") and not channel.send("c")
  expect channel.receive() == "a" and channel.receive() == "b" and channel.receive() is none
}

test "a channel of capacity 0 is both full and empty" {
  var channel = Channel<Int>.new(0)
  expect not channel.send(1) and channel.receive() is none and "{channel}" == "[]"
}

test "channels with the same messages differ if their capacities do" {
  expect Channel<Int>.new(1) != Channel<Int>.new(2)
}

fn send(channel: Channel<Bool>, message: Bool) -> List<Channel<Bool>> {
  var after = copy channel
  if after.send(message) { [after] } else { [] }
}

fn receive(channel: Channel<Bool>) -> List<Channel<Bool>> {
  var after = copy channel
  if after.receive() is none { [] } else { [after] }
}

test "a channel has one state for each list of messages that fits" {
  model = Model {
    initial: [Channel<Bool>.new(3)],
    transitions: [
      Transition { machine: "sender", name: "yes", next: send(_, true) },
      Transition { machine: "sender", name: "no", next: send(_, false) },
      Transition { machine: "receiver", name: "receive", next: receive },
    ],
  }

  report = check(model, :no_deadlock, 100)
  expect report.verdict is :holds and report.states == 1 + 2 + 4 + 8
}
