import interleave {
  Assumption, Channel, Counterexample, Fairness, Model, Property, Step, check, replay,
}
import ./counters { endless, idles_or_goes, idling_run, jumps }

fn printed(model: Model<Int>, property: Property) -> Text { "{check(model, property, 1000)}" }

test "a report without a counterexample takes one line" {
  expect printed(jumps([("a", 0, 0)]), :no_deadlock) == "holds (1 state, with reduction)"
  expect printed(endless(), :no_deadlock)
    == "unknown, as the budget ran out (1,000 states, with reduction)"
}

test "a counterexample has a line for each step, and says how it ends" {
  expect printed(jumps([("a", 0, 1)]), :temporal("next at0", :unfair)) == """
    violated (2 states, without reduction, because the formula uses next)
      start: 0
      a 0 to 1: 1
      and then no machine can move
    """

  expect printed(jumps([("a", 0, 1), ("b", 1, 0)]), :temporal("eventually at2", :unfair)) == """
    violated (2 states, with reduction)
      start: 0
      and then again and again:
      a 0 to 1: 1
      b 1 to 0: 0
    """
}

test "a report gives the first reason why reduction was off" {
  (fairness, reduce, reason) = each(
    (Fairness.weak, true, ", because of fairness"),
    (Fairness.assuming([]), true, ", because the formula uses next"),
    (Fairness.weak_for([]), true, ", because the formula uses next"),
    (Fairness.weak, false, ""),
  )

  property = Property.temporal("always (done implies next done)", fairness)
  expect "{check(idles_or_goes(), property, 1000, reduce)}"
    == "holds (2 states, without reduction{reason})"
}

test "a channel prints as its messages" {
  var channel = Channel<Int>.new(3)
  expect channel.send(1) and channel.send(2)
  expect "{channel}" == "[1, 2]"
}

fn refusal(property: Property) -> Text {
  replay(endless(), property, Counterexample { start: 0, path: [] }) catch e { return "{e}" }
  "accepted"
}

test refusal {
  :invariant("at1")                  => "accepted"
  :invariant("at0")                  => "the run doesn't break the property"
  :invariant("at0 or at10")          => "1:8 of the formula: the model has no proposition named at10"
  :temporal("at0", :weak_for(["b"])) => "the model has no machine named b"
}

fn first_mistake(model: Model<Int>) -> Text {
  _ = check(model, :invariant("dnoe"), 1000) catch e { return "{e}" }
  "accepted"
}

test "five mistakes are refused one at a time, the model's before the question's" {
  var model = idles_or_goes()
  model.initial = []
  model.transitions.push(model.transitions[0])
  model.propositions["not"] = model.propositions["done"]
  model.propositions["done"].reads = ["x"]

  expect first_mistake(model) == "the model has no initial state"
  model.initial = [0]
  expect first_mistake(model) == "a has two transitions named idles"
  _ = model.transitions.pop()
  expect first_mistake(model) == "a formula couldn't refer to the proposition \"not\""
  _ = model.propositions.swap_remove("not")
  expect first_mistake(model) == "the model has no variable named x"
  model.variables = ["x"]
  expect first_mistake(model) == "1:1 of the formula: the model has no proposition named dnoe"
}

fn flaw_in(run: Counterexample<Int>) -> Text {
  replay(idles_or_goes(), :temporal("eventually done", :weak), run) catch e { return "{e}" }
  "accepted"
}

test "a flaw says what's wrong with the run" {
  idles = Step { machine: "a", transition: "idles", state: 0 }
  goes_nowhere = Step { machine: "b", transition: "goes", state: 0 }
  expect flaw_in(Counterexample { start: 1, path: [], ending: :stuck })
    == "the run doesn't start in an initial state"
  expect flaw_in(Counterexample { start: 0, path: [idles], ending: :repeats([goes_nowhere]) })
    == "the model can't take the step at index 1"
  expect flaw_in(Counterexample { start: 0, path: [], ending: :stuck })
    == "the run doesn't end as it says, or as this kind of property needs"
  expect flaw_in(Counterexample { start: 0, path: [], ending: :repeats([idles]) })
    == "b can move all through the loop, and never does"
}

// Machine a idles forever, while b and c could each move.
fn neglect(assumption: Assumption) -> Text {
  model = jumps([("a", 0, 0), ("b", 0, 1), ("c", 0, 2)])
  replay(model, :temporal("false", :assuming([assumption])), idling_run()) catch e { return "{e}" }
  "accepted"
}

test neglect {
  :weak(:machine("a"))           => "accepted"
  :weak(:each_machine)           => "b can move all through the loop, and never does"
  :weak(:each_transition)        => "b 0 to 1 can move all through the loop, and never does"
  :strong(:machine("c"))         => "c can move somewhere in the loop, and never does"
  :weak(:group([("b", "hops")])) => "b has no transition named hops"
  :weak(:group([]))              => "an assumption's group has no transitions"
}

test "a neglected group prints all of its transitions" {
  expect neglect(:weak(:group([("c", "0 to 2"), ("b", "0 to 1")])))
    == "the group (c 0 to 2, b 0 to 1) can move all through the loop, and never does"
}
