import interleave { Assumption, Channel, Counterexample, Model, Property, Step, check, replay }
import ./counters { endless, jumps }

fn printed(model: Model<Int>, property: Property) -> Text { "{check(model, property, 1000)}" }

test "a report without a counterexample takes one line" {
  expect printed(jumps([("a", 0, 0)]), :no_deadlock) == "holds (1 state, with reduction)"
  expect printed(endless(), :no_deadlock)
    == "unknown, as the budget ran out (1,000 states, with reduction)"
}

test "a counterexample has a line for each step, and says how it ends" {
  expect printed(jumps([("a", 0, 1)]), :temporal("next at0", :unfair)) == """
    violated (2 states, without reduction, because the formula uses next)
      start: 0
      a 0 to 1: 1
      and then no machine can move
    """

  expect printed(jumps([("a", 0, 1), ("b", 1, 0)]), :temporal("eventually at2", :unfair)) == """
    violated (2 states, with reduction)
      start: 0
      and then again and again:
      a 0 to 1: 1
      b 1 to 0: 0
    """
}

test "a channel prints as its messages" {
  var channel = Channel<Int>.new(3)
  expect channel.send(1) and channel.send(2)
  expect "{channel}" == "[1, 2]"
}

fn refusal(property: Property) -> Text {
  replay(endless(), property, Counterexample { start: 0, path: [] }) catch e { return "{e}" }
  "accepted"
}

test refusal {
  :invariant("at1")                  => "accepted"
  :invariant("at0")                  => "the run doesn't break the property"
  :invariant("at0 or at10")          => "1:8 of the formula: the model has no proposition named at10"
  :temporal("at0", :weak_for(["b"])) => "the model has no machine named b"
}

// Machine a idles forever, while b and c could each move.
fn neglect(assumption: Assumption) -> Text {
  model = jumps([("a", 0, 0), ("b", 0, 1), ("c", 0, 2)])
  idling = Step { machine: "a", transition: "0 to 0", state: 0 }
  run = Counterexample { start: 0, path: [], ending: :repeats([idling]) }
  replay(model, :temporal("false", :assuming([assumption])), run) catch e { return "{e}" }
  "accepted"
}

test neglect {
  :weak(:machine("a"))           => "accepted"
  :weak(:each_machine)           => "b can move all through the loop, and never does"
  :weak(:each_transition)        => "b 0 to 1 can move all through the loop, and never does"
  :strong(:machine("c"))         => "c can move somewhere in the loop, and never does"
  :weak(:group([("b", "hops")])) => "b has no transition named hops"
  :weak(:group([]))              => "an assumption's group has no transitions"
}

test "a neglected group prints all of its transitions" {
  expect neglect(:weak(:group([("c", "0 to 2"), ("b", "0 to 1")])))
    == "the group (c 0 to 2, b 0 to 1) can move all through the loop, and never does"
}
