import interleave { Channel, Counterexample, Model, Property, check, replay }
import ./counters { endless, jumps }

fn printed(model: Model<Int>, property: Property) -> Text { "{check(model, property, 1000)}" }

test "a report without a counterexample takes one line" {
  expect printed(jumps([("a", 0, 0)]), :no_deadlock) == "holds (1 state, with reduction)"
  expect printed(endless(), :no_deadlock)
    == "unknown, as the budget ran out (1,000 states, with reduction)"
}

test "a counterexample has a line for each step, and says how it ends" {
  expect printed(jumps([("a", 0, 1)]), :temporal("next at0", :unfair)) == """
    violated (2 states, without reduction, because the formula uses next)
      start: 0
      a 0 to 1: 1
      and then no machine can move
    """

  expect printed(jumps([("a", 0, 1), ("b", 1, 0)]), :temporal("eventually at2", :unfair)) == """
    violated (2 states, with reduction)
      start: 0
      and then again and again:
      a 0 to 1: 1
      b 1 to 0: 0
    """
}

test "a channel prints as its messages" {
  var channel = Channel<Int>.new(3)
  expect channel.send(1) and channel.send(2)
  expect "{channel}" == "[1, 2]"
}

fn refusal(property: Property) -> Text {
  replay(endless(), property, Counterexample { start: 0, path: [] }) catch e { return "{e}" }
  "accepted"
}

test refusal {
  :invariant("at1")                  => "accepted"
  :invariant("at0")                  => "the run doesn't break the property"
  :invariant("at0 or at10")          => "1:8 of the formula: the model has no proposition named at10"
  :temporal("at0", :weak_for(["b"])) => "the model has no machine named b"
}
