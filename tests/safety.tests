import interleave { Counterexample, Model, Step, check }
import ./counters { endless, jumps }

test "a system that can always move has no deadlock" {
  report = check(jumps([("a", 0, 1), ("b", 1, 2), ("a", 2, 0)]), 100)
  expect report.verdict is :holds and report.states == 3
}

test "a deadlock comes with the shortest path to it" {
  model = jumps([("a", 0, 1), ("a", 1, 2), ("a", 2, 3), ("b", 0, 2)])
  path = [
    Step { machine: "b", transition: "0 to 2", state: 2 },
    Step { machine: "a", transition: "2 to 3", state: 3 },
  ]
  expect check(model, 100).verdict == :violated(Counterexample { start: 0, path })
}

test "every initial state is explored" {
  model = Model { ..jumps([("a", 0, 0)]), initial: [0, 0, 7] }
  expect check(model, 100).verdict == :violated(Counterexample { start: 7, path: [] })
}

test "success takes a budget with room for every state" {
  budget = each(0..=4)
  report = check(jumps([("a", 0, 1), ("b", 1, 2), ("a", 2, 0)]), budget)
  expect report.verdict == if budget >= 3 { :holds } else { :out_of_budget }
  expect report.states == min(budget, 3)
}

test "an endless system runs out of budget" {
  report = check(endless(), 1000)
  expect report.verdict is :out_of_budget and report.states == 1000
}

test "a stored state is examined even after the budget has run out" {
  expect check(jumps([("a", 0, 1), ("a", 0, 2)]), 2).verdict is :violated(_)
}

test "a model needs an initial state, and distinct names for a machine's transitions" {
  expect check(Model<Int> { initial: [] }, 100) fails :no_initial_state
  expect check(jumps([("a", 0, 0), ("a", 0, 0)]), 100) fails :duplicate_transition("a", "0 to 0")
  expect check(jumps([("a", 0, 0), ("b", 0, 0)]), 100).verdict is :holds
}
