// Holds the package's reports on one system to the reference checker's answers, with reduction on
// and off.
import interleave { Counterexample, Fairness, Model, Property, Report, check }
import ./reference { Duty, Ltl, Space }

// The `within` that a check is given, and the states where it's false.
pub data Within { text: Text? = none, outside: List<Int> = [] }

// `has_fault` says whether there's any counterexample, and `should_find` whether the search may
// follow one.
pub data Truth { has_fault: Bool, should_find: Bool }

// The reports on one property.
pub data Reports<State> { full: Report<State>, reduced: Report<State> }

// What a batch of comparisons covered. The last three only count where `within` is false somewhere.
pub data Tally {
  held: Int = 0,
  violated: Int = 0,
  reduced: Int = 0,
  violated_inside: Int = 0,
  hid_a_fault: Int = 0,
  reduced_and_cut: Int = 0,
}

pub fn Tally.compare<State: Key + Copy + Owned>(
  edit self,
  model: Model<State>,
  property: Property,
  truth: Truth,
  within: Within = Within {},
) -> Reports<State> {
  full = checked_report(model, property, truth, within, false)
  reduced = checked_report(model, property, truth, within, true)
  expect truth.should_find or full.verdict == reduced.verdict

  @held += Int(full.verdict is :holds)
  @violated += Int(truth.should_find)
  @reduced += Int(full.verdict is :holds and reduced.states < full.states)
  @violated_inside += Int(truth.should_find and not within.outside.is_empty())
  @hid_a_fault += Int(truth.has_fault and not truth.should_find)
  @reduced_and_cut += Int(full.verdict is :cut_short and reduced.states < full.states)
  Reports { full, reduced }
}

fn checked_report<State: Key + Copy + Owned>(
  model: Model<State>,
  property: Property,
  truth: Truth,
  within: Within,
  reduce: Bool,
) -> Report<State> {
  report = check(model, property, 1_000_000, reduce, within.text)
  expect match report.verdict {
    :violated(_) => truth.should_find
    :holds => not truth.has_fault
    :cut_short => not truth.should_find and not within.outside.is_empty()
    :out_of_budget => false
  }

  // A tight budget may leave the question open, but can't change the answer.
  for budget in [report.states / 2, report.states - 1] {
    tight = check(model, property, budget, reduce, within.text)
    expect tight.states <= budget
    expect tight.verdict is :out_of_budget or (tight.verdict is :violated(_) and truth.should_find)
  }

  report
}

// Asks about deadlocks, and about invariants on the propositions p and q.
pub fn Tally.compare_safety<State: Key + Copy + Owned>(
  edit self,
  model: Model<State>,
  space: Space<State>,
  within: Within = Within {},
) {
  p = space.states.map(state => model.propositions["p"].holds(state))
  q = space.states.map(state => model.propositions["q"].holds(state))
  ids = List.filled_by(space.states.size, id => id)
  stuck = ids.filter(id => space.moves[id].is_empty())
  questions: List<(Property, List<Int>)> = [
    (:no_deadlock, stuck),
    (:stops_only_when("p"), stuck.filter(id => not p[id])),
    (:invariant("not p"), ids.filter(id => p[id])),
    (:invariant("p implies q"), ids.filter(id => p[id] and not q[id])),
  ]

  reached = space.distances(within.outside)
  for (property, bad) in questions {
    nearest = bad.filter_map(id => reached.get(id)).min()
    truth = Truth { has_fault: not bad.is_empty(), should_find: nearest is not none }
    reports = @compare(model, property, truth, within)

    // Replay would accept a path that went on past its bad state.
    for run in reports.runs() {
      end = run.path.last()?.state else run.start
      expect bad.any(id => space.states[id] == end) and not steps_from_outside(space, within, run)
    }

    // Without reduction, a search needs no more room than the states take, and its path is a
    // shortest one.
    exact = check(model, property, reached.size, false, within.text)
    expect exact == reports.full
    if exact.verdict is :violated(run) {
      expect run.path.size == nearest
    } else {
      expect exact.states == reached.size
      expect (exact.verdict is :cut_short) == within.outside.any(id => reached.has(id))
    }
  }
}

// `duties` are what the fairness comes to, for the reference.
pub fn Tally.compare_temporal<State: Key + Copy + Owned>(
  edit self,
  model: Model<State>,
  space: Space<State>,
  formula: Ltl,
  fairness: Fairness,
  duties: [Duty],
  within: Within = Within {},
) -> Reports<State> {
  has_fault = not reference.is_true_of_runs(model, space, formula, duties)
  should_find = if within.outside.is_empty() {
    has_fault
  } else {
    not reference.is_true_of_runs(model, space, formula, duties, within.outside)
  }

  property = Property.temporal(formula.written(), fairness)
  reports = @compare(model, property, Truth { has_fault, should_find }, within)

  // Replay shares the parser and the list of machines with the search, and the reference doesn't.
  for run in reports.runs() {
    expect not reference.is_true_of_runs(model, reference.space_of(run), formula, [])
    expect not duties.any(duty => reference.neglects(space, run, duty))
    expect not steps_from_outside(space, within, run)
  }

  reports
}

// The different counterexamples that were given.
fn Reports.runs<State: Key + Copy + Owned>(self) -> List<Counterexample<State>> {
  var runs = List<Counterexample<State>>()
  if @full.verdict is :violated(run) { runs.push(run) }
  if @reduced.verdict is :violated(run) { runs.push_unique(run) }
  runs
}

fn steps_from_outside<State: Key + Copy + Owned>(
  space: Space<State>,
  within: Within,
  run: Counterexample<State>,
) -> Bool {
  steps = if run.ending is :repeats(cycle) { run.path + cycle } else { copy run.path }
  states = [run.start].list() + steps.map(step => step.state)
  within.outside.any(id => states[..steps.size].has(space.states[id]))
}
