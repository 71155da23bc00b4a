import interleave { Fairness, Model, Verdict, check }
import ./counters { jumps }

fn reaches_3(model: Model<Int>, take fairness: Fairness) -> Verdict<Int> {
  check(model, :temporal("eventually at3", fairness), 1000).verdict
}

test "a machine that can always move gets its turn, if fairness to it is asked for" {
  model = jumps([("idler", 0, 0), ("worker", 0, 3)])
  expect reaches_3(model, each(Fairness.weak, :weak_for(["worker"]))) is :holds
  expect reaches_3(model, each(Fairness.unfair, :weak_for([]), :weak_for(["idler"])))
    is :violated(_)
}

test "fairness is to a machine, even if no one transition of its stays enabled" {
  expect reaches_3(jumps([("a", 0, 1), ("a", 1, 0), ("b", 0, 3), ("b", 1, 3)]), :weak) is :holds
}

test "fairness doesn't choose among one machine's transitions" {
  expect reaches_3(jumps([("a", 0, 0), ("a", 0, 3)]), :weak) is :violated(_)
}

test "weak fairness owes nothing to a machine that's disabled again and again" {
  expect reaches_3(jumps([("a", 0, 1), ("a", 1, 0), ("b", 1, 3)]), :weak) is :violated(_)
}

test "a fair loop has a step of every machine that can always move" {
  verdict = reaches_3(jumps([("a", 0, 0), ("b", 0, 0), ("c", 0, 0)]), :weak)
  expect verdict is :violated(run)
    and run.ending is :repeats(steps)
    and steps.map(step => step.machine).sorted() == ["a", "b", "c"]
}

test "being stuck is fair" {
  expect reaches_3(jumps([("a", 0, 1), ("b", 2, 3)]), :weak) is :violated(run)
    and run.ending is :stuck
}

test "fairness to a machine that doesn't exist is refused" {
  expect reaches_3(jumps([("a", 0, 3)]), :weak_for(["A"])) fails :unknown_machine("A")
}
