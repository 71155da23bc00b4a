import interleave { Channel, Model, Property, check }
import ./counters { endless, jumps }

fn printed(model: Model<Int>, property: Property) -> Text { "{check(model, property, 1000)}" }

test "a report without a counterexample takes one line" {
  expect printed(jumps([("a", 0, 0)]), :no_deadlock) == "holds (1 state, with reduction)"
  expect printed(endless(), :no_deadlock)
    == "unknown, as the budget ran out (1,000 states, with reduction)"
}

test "a counterexample has a line for each step, and says how it ends" {
  expect printed(jumps([("a", 0, 1)]), :temporal("next at0", :unfair)) == """
    violated (2 states, without reduction, because the formula uses next)
      start: 0
      a 0 to 1: 1
      and then no machine can move
    """

  expect printed(jumps([("a", 0, 1), ("b", 1, 0)]), :temporal("eventually at2", :unfair)) == """
    violated (2 states, with reduction)
      start: 0
      and then again and again:
      a 0 to 1: 1
      b 1 to 0: 0
    """
}

test "a channel prints as its messages" {
  var channel = Channel<Int>.new(3)
  expect channel.send(1) and channel.send(2)
  expect "{channel}" == "[1, 2]"
}
