import interleave {
  Condition, Counterexample, Fairness, Model, Property, Report, Transition, check, replay,
}
import ./counters { endless, idles_or_goes, jumps, named_jumps }
import ./independent { climbers }
import ./semaphore { Semaphore, p0_gets_in, semaphore_of }

const budget = 1000

type Status = trying | done | hung
data Client { status: Status = :trying, count: Int = 0 }

fn goes(now: Client, from: Status, to: Status, added: Int) -> List<Client> {
  if now.status == from { [Client { status: to, count: now.count + added }] } else { [] }
}

fn is_done(now: Client) -> Bool { now.status is :done }

fn has_few(now: Client) -> Bool { now.count < 3 }

fn client() -> Model<Client> {
  var model = Model<Client> { initial: [Client {}] }
  model.transitions = [
    Transition { machine: "client", name: "retries", next: goes(_, :trying, :trying, 1) },
    Transition { machine: "client", name: "succeeds", next: goes(_, :trying, :done, 0) },
    Transition { machine: "client", name: "hangs", next: goes(_, :trying, :hung, 0) },
    Transition { machine: "client", name: "spins", next: goes(_, :hung, :hung, 0) },
  ]

  model.propositions["done"] = Condition { holds: is_done }
  model.propositions["few"] = Condition { holds: has_few }
  model
}

fn is_small(at: Int) -> Bool { at < 5 }

fn detour() -> Model<Int> {
  var model = named_jumps([
    ("a", "jumps", [(0, 9)]),
    ("a", "lands", [(9, 3)]),
    ("a", "steps", [(0, 1), (1, 2), (2, 3)]),
  ])

  model.propositions["small"] = Condition { holds: is_small }
  model
}

fn run_in<State: Copy + Owned>(report: Report<State>) -> Counterexample<State> {
  :violated(run) = report.verdict else panic("there's no counterexample")
  run
}

fn path_in(report: Report<Int>) -> List<Text> { run_in(report).path.map(step => step.transition) }

test "a hang is found beside an endless counter" {
  property = Property.temporal("eventually done", each(Fairness.unfair, :weak, :strong))
  expect check(client(), property, budget).verdict is :out_of_budget

  run = run_in(check(client(), property, budget, within: "few"))
  :repeats(cycle) = run.ending else panic("the counterexample has no loop")
  expect cycle.all(step => step.transition == "spins")
  expect has_few(run.start) and (run.path + cycle).all(step => has_few(step.state))
}

test "a path is the shortest that the search may follow" {
  property = Property.invariant("not at3")
  whole = check(detour(), property, budget, false)
  kept = check(detour(), property, budget, false, "small")
  expect path_in(whole) == ["jumps", "lands"]
  expect path_in(kept) == ["steps", "steps", "steps"]
  expect "{kept}".lines()[0] == "violated (5 states, without reduction, within small)"
  expect replay(detour(), property, run_in(whole)) succeeds
  expect replay(detour(), property, run_in(kept)) succeeds
}

test "a state outside takes up a place" {
  expect check(detour(), :invariant("not at3"), 5, false, "small").verdict is :violated(_)
  expect check(detour(), :invariant("not at3"), 4, false, "small").verdict is :out_of_budget
}

test "a state outside can break an invariant, even an initial one" {
  expect path_in(check(detour(), :invariant("not at9"), budget, false, "small")) == ["jumps"]
  report = check(detour(), :invariant("not at0"), budget, false, "false")
  expect report.states == 1 and path_in(report).is_empty()
}

fn second_is_inside(now: Semaphore) -> Bool { now.phases[1] is :inside }

test "a formula that's true everywhere cuts nothing short" {
  var model = semaphore_of(3)
  model.propositions["in1"] = Condition { holds: second_is_inside }
  apart = "not (in0 and in1)"
  expect "{check(model, :no_deadlock, budget, false, apart)}"
    == "holds (20 states, without reduction, within not (in0 and in1))"
  expect check(model, p0_gets_in(:strong), budget, false, apart).verdict is :holds
  expect check(model, p0_gets_in(:weak), budget, false, apart).verdict is :violated(_)
}

test "a mistaken formula is refused, after any other mistake" {
  text = each("smal", "always small", "", " ")
  expect check(detour(), :no_deadlock, budget, false, text) fails :bad_formula(_)
  expect check(
    detour(),
    :temporal("eventually at3", :weak_for(["nobody"])),
    budget,
    false,
    text,
  ) fails :unknown_machine("nobody")
}

test "a search that missed a fault outside doesn't say that the property holds" {
  model = jumps([("a", 0, 1), ("a", 1, 2)])
  property = each(
    Property.no_deadlock,
    :stops_only_when("at0"),
    :invariant("not at2"),
    :temporal("always not at2", :unfair),
    :temporal("eventually at3", :weak),
    :temporal("eventually at3", :strong),
  )

  (within, states) = each(("at0", 2), ("false", 1))
  report = check(model, property, budget, each(false, true), within)
  expect report.verdict is :cut_short and report.states == states
}

test "a search with no room for a state is out of budget, and not cut short" {
  property = each(
    Property.no_deadlock,
    :invariant("false"),
    :temporal("false", :unfair),
    :temporal("false", :strong),
  )

  report = check(idles_or_goes(), property, 0, within: "false")
  expect report.verdict is :out_of_budget and report.states == 0
}

test "an open question says why, and gives the formula as it was written" {
  expect "{check(endless(), :no_deadlock, 4, within: " not  (at3)")}"
    == "unknown, as the search was cut short (4 states, with reduction, within  not  (at3))"
  expect "{check(endless(), :no_deadlock, 3, within: "not at3")}"
    == "unknown, as the budget ran out (3 states, with reduction, within not at3)"
}

test "a state outside is a deadlock if no machine could move there" {
  model = jumps([("a", 0, 1), ("a", 1, 2), ("a", 0, 9)])
  expect path_in(check(model, :no_deadlock, budget, false, "not at9")) == ["0 to 9"]
}

test "a machine whose only move leads outside is still owed its turn" {
  model = jumps([("a", 0, 0), ("b", 0, 1), ("b", 1, 2)])
  property = Property.temporal("eventually at2", each(Fairness.weak, :weak_for(["b"]), :strong))
  expect check(model, property, budget, within: "at0").verdict is :cut_short
}

test "a formula that's settled where the search stops still holds" {
  property = Property.temporal("eventually at3", each(Fairness.unfair, :weak, :strong))
  expect check(endless(), property, budget, within: "not at3").verdict is :holds
  expect check(endless(), property, budget, within: "not at2").verdict is :cut_short
}

test "reduction keeps the one order that stays within the formula" {
  property = each(Property.no_deadlock, :temporal("eventually false", :unfair))
  within = each("begun0 implies begun1", "begun1 implies begun0")
  report = check(climbers(2, 1), property, budget, within: within)
  expect report.verdict is :violated(_) and report.reduction is :on
}

test "a dishonest declaration doesn't take the search any further outside" {
  var model = climbers(2, 1_000_000)
  model.propositions["begun0"].reads = []
  property = each(Property.no_deadlock, :temporal("eventually false", :unfair))
  expect check(model, property, 3, within: "not begun0 and not begun1").verdict is :cut_short
}

fn leaves_only_0(at: Int) -> List<Int> {
  if at == 0 { [1] } else { panic("this state was asked for its moves") }
}

test "only a search for deadlocks asks a state outside for its moves" {
  var model = endless()
  model.transitions[0].next = leaves_only_0
  property = each(
    Property.invariant("true"),
    :temporal("eventually at2", :unfair),
    :temporal("eventually at2", :strong),
  )

  expect check(model, property, budget, within: "at0").verdict is :cut_short
}
