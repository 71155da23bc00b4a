import interleave { Model, check }
import ./counters { endless, jumps, verdict_of }

// From 0 to 1, and then round 1, 2, 3 forever.
fn ring() -> Model<Int> { jumps([("a", 0, 1), ("a", 1, 2), ("a", 2, 3), ("a", 3, 1)]) }

test "what's true of a model's only run holds, and its negation doesn't" {
  text = each(
    "true",
    "at0 and next at1",
    "always eventually at1 and always eventually at3",
    "eventually always not at0",
    "always (at1 implies eventually at3)",
    "not at3 until at2",
    "at2 release not at3",
  )

  expect verdict_of(ring(), text) is :holds
  expect verdict_of(ring(), "not ({text})") is :violated(_)
}

test "a failure of liveness is a path into a loop" {
  model = jumps([("a", 0, 1), ("a", 1, 2), ("a", 2, 1), ("b", 2, 3)])
  expect verdict_of(model, "eventually at3") is :violated(run)
    and run.ending is :repeats(steps)
    and steps.map(step => step.state).sorted() == [1, 2]
}

test "a system that's stuck stays in its last state forever" {
  model = jumps([("a", 0, 1)])
  expect verdict_of(model, "eventually always at1 and next next next at1") is :holds
  expect verdict_of(model, "eventually at2") is :violated(run)
    and run.path.size == 1
    and run.ending is :stuck
}

test "a formula has to hold from every initial state" {
  model = Model { ..ring(), initial: [0, 2] }
  expect verdict_of(model, "eventually at0") is :violated(run) and run.start == 2
}

test "an endless system runs out of budget, unless the formula is settled first" {
  report = check(endless(), :temporal("always eventually at1", :unfair), 1000)
  expect report.verdict is :out_of_budget and report.states <= 1000
  expect verdict_of(endless(), "eventually at9") is :holds
}

test "no budget is so small that a violation passes for a success" {
  verdict = check(ring(), :temporal("eventually always at1", :unfair), each(0..20)).verdict
  expect verdict is :out_of_budget | :violated(_)
}

test "a counterexample's path stops where its loop begins" {
  expect verdict_of(ring(), each("always not at3", "next next next next next at0"))
      is :violated(run)
    and run.path.map(step => step.state) == [1]
    and run.ending is :repeats(steps)
    and steps.map(step => step.state) == [2, 3, 1]
}

test "a formula that's nearly as deep as the parser allows can be checked" {
  text = each("always ", "eventually ", "next ", "at1 until ", "at1 release ").repeat(450) + "at5"
  expect check(ring(), :temporal(text, :weak), 100_000).verdict is :violated(_)
}
