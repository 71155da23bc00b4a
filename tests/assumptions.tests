import interleave { Assumption, Counterexample, Fairness, Model, Property, Who, check, replay }
import ./counters { clock, idling_run, jumps, named_jumps, verdict_of }
import ./semaphore { p0_gets_in, semaphore_of }

const budget = 1_000_000

test "a group across machines can stay enabled when none of its transitions does" {
  expect verdict_of(clock(), "eventually at2", :assuming([:weak(:each_transition)])) is :violated(_)
  exits = Who.group([("a", "left"), ("b", "right")])
  expect verdict_of(clock(), "eventually at2", :assuming([:weak(exits)])) is :holds
}

test "an assumption can choose among one machine's transitions" {
  model = jumps([("a", 0, 0), ("a", 0, 3)])
  who = each(Who.each_transition, :group([("a", "0 to 3")]))
  expect verdict_of(model, "eventually at3", :assuming([:weak(who)])) is :holds
  expect verdict_of(model, "eventually at3", :assuming([:weak(:machine("a"))])) is :violated(_)
}

test "weak assumptions don't make a search explore everything" {
  var model = jumps([("b", 0, 0)])
  model.transitions += counters.endless().transitions
  report = check(model, :temporal("eventually at1", :assuming([:weak(:machine("b"))])), 100)
  expect report.verdict is :violated(_) and report.reduction is :off_for_fairness
}

test "repeats take nothing from the budget" {
  var assumptions = List.filled(50, Assumption.weak(:each_machine))
  for count in 1..50 {
    pairs: List<(Text, Text)> = [("p0", "frees"), ("p0", "takes")]
    assumptions.push(:weak(:group(pairs + List.filled(count, ("p0", "asks")))))
  }

  (model, tight) = (semaphore_of(2), each(0..40))
  expect check(model, p0_gets_in(:assuming(assumptions)), tight)
    == check(model, p0_gets_in(:weak), tight)
}

test "a name that's repeated in weak_for does cost budget" {
  names: List<Text> = ["a", "b", "c"]
  var model = named_jumps(names.map(name => (name[..], "idles", [(0, 0)].list())))
  model.propositions["done"] = model.propositions["at1"]
  for fairness in [
    Fairness.weak_for(names),
    :assuming(List.filled(2, Assumption.weak(:each_machine))),
  ] {
    expect check(model, :temporal("eventually done", fairness), 6).verdict is :violated(_)
  }

  expect check(model, :temporal("eventually done", :weak_for(names + names)), 6).verdict
    is :out_of_budget
}

test "assuming nothing is the same as no fairness" {
  report = check(semaphore_of(2), p0_gets_in(:assuming([])), budget)
  expect report.verdict is :violated(_) and report.reduction is :on
  expect report == check(semaphore_of(2), p0_gets_in(:unfair), budget)
}

test "any assumption turns reduction off, even if it comes to no groups" {
  property = Property.temporal("at0", :assuming([:weak(:each_machine)]))
  expect check(jumps([]), property, budget).reduction is :off_for_fairness
  expect check(jumps([]), property, budget, reduce: false).reduction is :off_by_request
  expect check(jumps([]), :temporal("at0", :weak), budget).reduction is :on
}

// Checking and replay have to give the same answer, though this run has a flaw too.
fn refusal(assumptions: List<Assumption>) -> interleave.ModelError? {
  (model, property) = (semaphore_of(2), p0_gets_in(:assuming(assumptions)))
  _ = check(model, property, budget) catch mistake {
    run = Counterexample { start: model.initial[0], path: [] }
    replay(model, property, run) catch interleave.ModelError(same) {
      expect same == mistake
      return mistake
    }

    panic("replay accepted the run")
  }

  none
}

test refusal {
  [:weak(:group([("p0", "takes")]))]                 => none
  [:weak(:group([("p0", "take")]))]                  => some(:unknown_transition("p0", "take"))
  [:weak(:group([("p9", "takes")]))]                 => some(:unknown_machine("p9"))
  [:weak(:each_machine), :weak(:machine("p9"))]      => some(:unknown_machine("p9"))
  [:weak(:group([("p0", "take"), ("p9", "takes")]))] => some(:unknown_transition("p0", "take"))
  [:weak(:group([])), :weak(:machine("p9"))]         => some(:empty_group)
  [:strong(:group([])), :weak(:machine("p9"))]       => some(:empty_group)
  [:weak(:machine("p9")), :weak(:group([]))]         => some(:unknown_machine("p9"))
}

test "a mistake in the model or the formula comes before one in an assumption" {
  fairness = Fairness.assuming([:weak(:group([]))])
  expect verdict_of(clock(), "at10", fairness) fails :bad_formula(_)
  expect verdict_of(Model { ..clock(), initial: [] }, "at0", fairness) fails :no_initial_state
}

test "replay names the first assumption that's neglected, as it was written" {
  model = jumps([("a", 0, 0), ("c", 0, 0), ("b", 0, 3), ("c", 0, 3)])
  written = Who.group([("c", "0 to 3"), ("b", "0 to 3"), ("c", "0 to 3")])
  (first, reported) = each(
    (Who.each_machine, Who.machine("c")),
    (Who.each_transition, Who.group([("c", "0 to 0")])),
    (Who.machine("a"), Who.machine("b")),
    (Who.group([("b", "0 to 3")]), Who.group([("b", "0 to 3")])),
    (written, written),
  )

  property = Property.temporal("eventually at3", :assuming([:weak(first), :weak(:machine("b"))]))
  expect replay(model, property, idling_run()) fails :neglects(:weak(reported))
}
