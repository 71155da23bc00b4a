import interleave { Condition, Counterexample, Footprint, Model, Property, Step, check }
import ./counters { endless, jumps }

test "a system that can always move has no deadlock" {
  report = check(jumps([("a", 0, 1), ("b", 1, 2), ("a", 2, 0)]), :no_deadlock, 100)
  expect report.verdict is :holds and report.states == 3
}

test "a deadlock comes with the shortest path to it" {
  model = jumps([("a", 0, 1), ("a", 1, 2), ("a", 2, 3), ("b", 0, 2)])
  path = [
    Step { machine: "b", transition: "0 to 2", state: 2 },
    Step { machine: "a", transition: "2 to 3", state: 3 },
  ]
  expect check(model, :no_deadlock, 100).verdict == :violated(Counterexample { start: 0, path })
}

test "every initial state is explored" {
  model = Model { ..jumps([("a", 0, 0)]), initial: [0, 0, 7] }
  expect check(model, :no_deadlock, 100).verdict == :violated(Counterexample { start: 7, path: [] })
}

test "success takes a budget with room for every state" {
  budget = each(0..=4)
  report = check(jumps([("a", 0, 1), ("b", 1, 2), ("a", 2, 0)]), :no_deadlock, budget)
  expect report.verdict == if budget >= 3 { :holds } else { :out_of_budget }
  expect report.states == min(budget, 3)
}

test "an endless system runs out of budget" {
  report = check(endless(), :no_deadlock, 1000)
  expect report.verdict is :out_of_budget and report.states == 1000
}

test "a stored state is examined even after the budget has run out" {
  expect check(jumps([("a", 0, 1), ("a", 0, 2)]), :no_deadlock, 2).verdict is :violated(_)
}

test "a model needs an initial state, and distinct names for a machine's transitions" {
  expect check(Model<Int> { initial: [] }, :no_deadlock, 100) fails :no_initial_state
  expect check(jumps([("a", 0, 0), ("a", 0, 0)]), :no_deadlock, 100) fails :duplicate_transition(
    "a",
    "0 to 0",
  )
  expect check(jumps([("a", 0, 0), ("b", 0, 0)]), :no_deadlock, 100).verdict is :holds
}

test "an invariant has to hold in every reachable state, and in no other" {
  model = jumps([("a", 0, 1), ("a", 1, 2), ("a", 3, 4)])
  expect check(model, :invariant("not (at3 or at4)"), 100).verdict is :holds
  expect check(model, :invariant("not at2"), 100).verdict is :violated(run) and run.path.size == 2
  expect check(model, :invariant("at1"), 100).verdict is :violated(first) and first.path == []
}

test "stopping is no deadlock where the user allows it" {
  model = jumps([("a", 0, 1), ("b", 0, 2)])
  expect check(model, :stops_only_when("at1 or at2"), 100).verdict is :holds
  expect check(model, :stops_only_when("at1"), 100).verdict is :violated(run)
    and run.path.map(step => step.state) == [2]
}

test "a formula that can't be read is refused" {
  text = each("at10", "always at0", "at0 and")
  property = each(Property.invariant(text), Property.stops_only_when(text))
  expect check(jumps([]), property, 100) fails :bad_formula(_)
}

test "a proposition's name has to be a word that isn't an operator" {
  name = each("true", "not at0", "")
  var model = jumps([])
  model.propositions[name] = model.propositions["at0"]
  expect check(model, :no_deadlock, 100) fails :bad_proposition_name(_)
}

test "a transition waits for all of its guards" {
  var model = endless()
  model.transitions[0].guards = [model.propositions["at0"]]
  expect check(model, :stops_only_when("at1"), 100).verdict is :holds
  model.transitions[0].guards.push(model.propositions["at1"])
  expect check(model, :stops_only_when("at0"), 100).verdict is :holds
}

test "a declaration can only name the model's variables" {
  var model = Model { ..endless(), variables: ["count"] }
  typo: List<Text> = ["count", "cuont"]
  match each(0..6) {
    0 => model.transitions[0].touches = Footprint { reads: typo }
    1 => model.transitions[0].touches = Footprint { writes: typo }
    2 => model.transitions[0].touches = Footprint { sends: typo }
    3 => model.transitions[0].touches = Footprint { receives: typo }
    4 => model.transitions[0].guards.push(Condition { ..model.propositions["at0"], reads: typo })
    else => model.propositions["at0"].reads = typo
  }

  expect check(model, :no_deadlock, 100) fails :unknown_variable("cuont")
}
