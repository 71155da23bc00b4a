import interleave { Fairness, Model, replay }
import ./counters { idling_run, jumps, verdict_of }

const reaches_3 = "eventually at3"

test "a machine that can always move gets its turn, if fairness to it is asked for" {
  model = jumps([("idler", 0, 0), ("worker", 0, 3)])
  expect verdict_of(model, reaches_3, each(Fairness.weak, :weak_for(["worker"]))) is :holds
  expect verdict_of(model, reaches_3, each(Fairness.unfair, :weak_for([]), :weak_for(["idler"])))
    is :violated(_)
}

test "fairness is to a machine, even if no one transition of its stays enabled" {
  expect verdict_of(jumps([("a", 0, 1), ("a", 1, 0), ("b", 0, 3), ("b", 1, 3)]), reaches_3, :weak)
    is :holds
}

test "fairness doesn't choose among one machine's transitions" {
  expect verdict_of(jumps([("a", 0, 0), ("a", 0, 3)]), reaches_3, :weak) is :violated(_)
}

test "weak fairness owes nothing to a machine that's disabled again and again" {
  expect verdict_of(jumps([("a", 0, 1), ("a", 1, 0), ("b", 1, 3)]), reaches_3, :weak)
    is :violated(_)
}

test "a fair loop has a step of every machine that can always move" {
  verdict = verdict_of(jumps([("a", 0, 0), ("b", 0, 0), ("c", 0, 0)]), reaches_3, :weak)
  expect verdict is :violated(run)
    and run.ending is :repeats(steps)
    and steps.map(step => step.machine).sorted() == ["a", "b", "c"]
}

test "being stuck is fair" {
  expect verdict_of(jumps([("a", 0, 1), ("b", 2, 3)]), reaches_3, :weak) is :violated(run)
    and run.ending is :stuck
}

test "fairness to a machine that doesn't exist is refused" {
  fairness = each(Fairness.weak_for(["A"]), :weak_for(["a", "A"]))
  expect verdict_of(jumps([("a", 0, 3)]), reaches_3, fairness) fails :unknown_machine("A")
}

// Machine a can idle forever, and the others each have one step to take. State 7 is after them all.
fn three_errands() -> Model<Int> {
  var edges: List<(Str, Int, Int)> = []
  for done in 0..8 {
    edges.push(("a", done, done))
    for bit, machine in ["b", "c", "d"] {
      if (done >> bit) & 1 == 0 { edges.push((machine, done, done | (1 << bit))) }
    }
  }

  jumps(edges)
}

test "fairness is to every machine that's named, and to no other" {
  names: List<Text> = [each("a", "b", "c", "d"), each("b", "c", "d"), each("a", "b", "c", "d")]
  verdict = verdict_of(three_errands(), "eventually at7", :weak_for(names))
  expect if ["b", "c", "d"].all(name => names.has(name)) {
    verdict is :holds
  } else {
    verdict is :violated(_)
  }
}

test "replay refuses a loop that starves any machine that's named" {
  model = jumps([("a", 0, 0), ("b", 0, 3)])
  fairness = each(Fairness.weak_for(["a", "b"]), :weak_for(["b", "a"]), :weak_for(["a", "a", "b"]))
  expect replay(model, :temporal(reaches_3, fairness), idling_run()) fails :unfair_to("b")
}

test "fairness reaches the last of 300 machines" {
  names = List.filled_by(299, index => "idler{index}")
  model = jumps(names.map(name => (name[..], 0, 0)) + [("worker", 0, 3)])
  expect verdict_of(model, reaches_3, each(Fairness.weak, :weak_for(names + ["worker"]))) is :holds
  expect verdict_of(model, reaches_3, :weak_for(names)) is :violated(_)
}

test "replay reports the first starved machine in the order that they were named" {
  model = jumps([("a", 0, 0), ("b", 0, 3), ("c", 0, 3)])
  (fairness, first) = each((Fairness.weak_for(["c", "b"]), "c"), (Fairness.weak, "b"))
  expect replay(model, :temporal("false", fairness), idling_run()) fails :unfair_to(first)
}
