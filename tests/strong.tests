import interleave { Assumption, Counterexample, Fairness, Step, Verdict, Who, check, replay }
import ./counters { clock, endless, jumps, named_jumps, verdict_of }
import ./semaphore { Semaphore, p0_gets_in, semaphore_of }

const budget = 1_000_000

fn only(machine: Str, transition: Str) -> Who { :group([(machine, transition)]) }

// The steps of a counterexample's loop, each as its machine and its transition.
fn loop_of(found: Verdict<Int>) -> List<Text> {
  :violated(run) = found else panic("there's no counterexample")
  :repeats(cycle) = run.ending else panic("the counterexample has no loop")
  cycle.map(step => "{step.machine} {step.transition}")
}

test "a machine gets the lock under strong fairness to it, and only then" {
  model = semaphore_of(3)
  for fairness in [Fairness.weak, :assuming([:weak(:each_machine), :strong(:machine("p1"))])] {
    expect check(model, p0_gets_in(fairness), budget).verdict is :violated(_)
  }

  report = check(model, p0_gets_in(:strong), budget)
  expect report.verdict is :holds and report.states == 20 and report.reduction is :off_for_fairness
  takes = Fairness.assuming([:weak(:each_machine), :strong(only("p0", "takes"))])
  expect check(model, p0_gets_in(takes), budget).verdict is :holds
  expect check(model, p0_gets_in(:strong), 19).verdict is :out_of_budget
}

test "a lossy link delivers if that's strongly assumed of delivery alone" {
  link = named_jumps([
    ("sender", "sends", [(0, 1)]),
    ("link", "delivers", [(1, 2)]),
    ("link", "loses", [(1, 0)]),
  ])

  expect verdict_of(link, "eventually at2", :assuming([:strong(only("link", "delivers"))]))
    is :holds
  too_little = each(
    Fairness.assuming([:weak(only("link", "delivers"))]),
    :assuming([:strong(:group([("link", "delivers"), ("link", "loses")]))]),
    :strong,
  )

  expect verdict_of(link, "eventually at2", too_little) is :violated(_)
}

test "nothing is assumed of which outcome a transition chooses" {
  link = named_jumps([("sender", "sends", [(0, 1)]), ("link", "carries", [(1, 2), (1, 0)])])
  expect verdict_of(link, "eventually at2", :assuming([:strong(:each_transition)])) is :violated(_)
}

test "a run that stops keeps every assumption" {
  expect verdict_of(clock(), "always not at2", :strong) is :violated(run) and run.ending is :stuck
  report = check(jumps([]), :temporal("false", :strong), budget)
  expect report.verdict == :violated(Counterexample { start: 0, path: [], ending: :stuck })
  expect report.reduction is :off_for_fairness
}

test "a loop can be fair by staying away from where a group is enabled" {
  model = named_jumps([
    ("m", "up", [(0, 1)]),
    ("m", "down", [(1, 0)]),
    ("m", "on", [(1, 2)]),
    ("m", "back", [(2, 1)]),
    ("m", "out", [(2, 3)]),
  ])

  (out, on) = (Assumption.strong(only("m", "out")), Assumption.strong(only("m", "on")))
  expect loop_of(verdict_of(model, "eventually at3", :assuming([out]))) == ["m up", "m down"]
  expect verdict_of(model, "eventually at3", :assuming([out, on])) is :holds
}

test "a group doesn't move in another transition's step to the same state" {
  model = named_jumps([("a", "flips", [(0, 1), (1, 0)]), ("b", "flips", [(0, 1), (1, 0)])])
  steps = loop_of(verdict_of(model, "false", :strong))
  expect steps.has("a flips") and steps.has("b flips")

  flips = [1, 0].map(state => Step { machine: "a", transition: "flips", state })
  run = Counterexample { start: 0, path: [], ending: :repeats(flips) }
  expect replay(model, :temporal("false", :strong), run) fails :neglects(:strong(:machine("b")))
  expect replay(model, :temporal("false", :weak), run) fails :unfair_to("b")
}

test "a loop visits a state twice if it has to" {
  model = jumps([("a", 0, 1), ("a", 1, 0), ("b", 0, 2), ("b", 2, 0)])
  expect loop_of(verdict_of(model, "false", :strong)).sorted()
    == ["a 0 to 1", "a 1 to 0", "b 0 to 2", "b 2 to 0"]
}

test "a loop serves a group that's only enabled on its way back" {
  model = jumps([("a", 0, 1), ("a", 1, 2), ("a", 2, 0), ("b", 2, 3), ("a", 3, 0)])
  expect loop_of(verdict_of(model, "false", :strong)).has("b 2 to 3")
}

test "a strong assumption isn't taken for a repeat of a weak one" {
  model = jumps([("a", 0, 1), ("a", 1, 0), ("b", 1, 3)])
  both = Fairness.assuming([:weak(:machine("b")), :strong(:machine("b"))])
  expect verdict_of(model, "eventually at3", both) is :holds
}

test "a search under strong fairness stops where the formula is settled, or at its budget" {
  expect check(endless(), :temporal("eventually at3", :strong), 100).verdict is :holds
  report = check(endless(), :temporal("always eventually at3", :strong), 100)
  expect report.verdict is :out_of_budget and report.states <= 100
}

// p0 asks, and then again and again p1 asks, takes and frees.
fn replay_starvation(count: Size, take assumptions: List<Assumption>) {
  model = semaphore_of(count)
  var steps = List<Step<Semaphore>>()
  for index in [0, 3, 4, 5] {
    transition = model.transitions[index]
    [state] =
      transition.outcomes(steps.last()?.state else model.initial[0]) else panic("it can move")
    steps.push(Step { machine: transition.machine, transition: transition.name, state })
  }

  run = Counterexample { start: model.initial[0], path: steps[..1], ending: :repeats(steps[1..]) }
  replay(model, p0_gets_in(:assuming(assumptions)), run)
}

test "a starvation can be replayed under stronger assumptions" {
  (weak, strong) = (Assumption.weak(:each_machine), Assumption.strong(:machine("p0")))
  expect replay_starvation(2, [weak]) succeeds
  expect replay_starvation(2, [:strong(:each_transition)]) fails :neglects(:strong(:group([
    ("p0", "takes"),
  ])))
  expect replay_starvation(3, [weak, strong]) fails :neglects(:weak(:machine("p2")))
  expect replay_starvation(3, [strong, weak]) fails :neglects(:strong(:machine("p0")))
}

test "a semaphore of 12 is checked quickly, under as many as 36 strong assumptions" {
  set_time_limit(120s)
  fairness = each(Fairness.strong, :assuming([:strong(:each_transition)]))
  report = check(semaphore_of(12), p0_gets_in(fairness), budget)
  expect report.verdict is :holds and report.states == 28_672
}

test "eleven strong machines all move in the loop that starves a weak one" {
  set_time_limit(120s)
  others = List.filled_by(11, index => "p{index + 1}")
  assumptions =
    [Assumption.weak(:machine("p0"))].list() + others.map(name => Assumption.strong(:machine(name)))
  expect check(semaphore_of(12), p0_gets_in(:assuming(assumptions)), budget).verdict
      is :violated(run)
    and run.ending is :repeats(cycle)
    and others.all(name => cycle.any(step => step.machine == name))
}

// Each rung is only ruled out once the one above it is, so the search splits a component 200 times.
test "neither time nor budget doubles with each of 200 assumptions that depend on each other" {
  var edges: List<(Str, Int, Int)> = [("climber", 200, -1), ("climber", -1, -1)]
  for rung in 0..200 {
    edges += [("climber", rung, rung + 1), ("slipper", rung + 1, rung)]
  }

  var model = jumps(edges)
  model.propositions["out"] = interleave.Condition { holds: is_negative }
  climbs = List.filled_by(200, rung => Assumption.strong(only("climber", "{rung} to {rung + 1}")))
  all = climbs + [Assumption.strong(only("climber", "200 to -1"))]
  expect check(model, :temporal("eventually out", :assuming(all)), 202).verdict is :holds
  expect loop_of(verdict_of(model, "eventually out", :assuming(all[2..])))
    == ["climber 0 to 1", "slipper 1 to 0"]
}

fn is_negative(at: Int) -> Bool { at < 0 }
