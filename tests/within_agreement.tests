// Compares checks that have a `within` with the reference checker, on random systems.
import interleave { Assumption, Counterexample, Model, Property, Verdict, check }
import random { Rng }
import ./reference { Space }
import ./worlds { Style, random_assumptions, random_liveness, random_tangle }

// What a batch of comparisons covered.
data Tally { held: Int = 0, violated: Int = 0, hid_a_fault: Int = 0, reduced: Int = 0 }

// `outside` lists the states where `within` is false.
data Bound { within: Text, outside: List<Int> }

// `has_fault` says whether there's any counterexample, and `should_find` whether the search may
// follow one. Returns the verdict without reduction.
fn Tally.compare<State: Key + Copy + Owned>(
  edit self,
  model: Model<State>,
  property: Property,
  bound: Bound,
  has_fault: Bool,
  should_find: Bool,
) -> Verdict<State> {
  reports = [false, true].map(reduce => {
    report = check(model, property, 1_000_000, reduce, bound.within)
    expect match report.verdict {
      :violated(_) => should_find
      :holds => not has_fault
      :cut_short => not should_find and not bound.outside.is_empty()
      :out_of_budget => false
    }

    tight = check(model, property, report.states - 1, reduce, bound.within).verdict
    expect tight is :out_of_budget or (tight is :violated(_) and should_find)
    report
  })

  expect should_find or reports[0].verdict == reports[1].verdict
  @held += Int(reports[0].verdict is :holds)
  @violated += Int(should_find and not bound.outside.is_empty())
  @hid_a_fault += Int(has_fault and not should_find)
  @reduced += Int(reports[0].verdict is :cut_short and reports[1].states < reports[0].states)
  reports[0].verdict
}

// The fewest steps to each state that can be reached with no step from one that's outside.
fn distances<State>(space: Space<State>, outside: [Int]) -> Map<Int, Int> {
  var found = Map<Int, Int>(), done = 0
  for id in 0..space.initial_count { found[id] = 0 }
  while done < found.size {
    (id, distance) = (found.key_at(done), found.value_at(done))
    done += 1
    if outside.has(id) { continue }
    for (_, target) in space.moves[id] { _ = found.get_or_insert(target, distance + 1) }
  }

  found
}

fn steps_from_outside<State: Key + Copy + Owned>(
  space: Space<State>,
  outside: [Int],
  run: Counterexample<State>,
) -> Bool {
  steps = if run.ending is :repeats(cycle) { run.path + cycle } else { copy run.path }
  states = [run.start].list() + steps.map(step => step.state)
  outside.any(id => states[..steps.size].has(space.states[id]))
}

fn Tally.compare_safety<State: Key + Copy + Owned>(
  edit self,
  model: Model<State>,
  space: Space<State>,
  bound: Bound,
) {
  p = space.states.map(state => model.propositions["p"].holds(state))
  ids = List.filled_by(space.states.size, id => id)
  stuck = ids.filter(id => space.moves[id].is_empty())
  reached = distances(space, bound.outside)
  questions: List<(Property, List<Int>)> = [
    (:no_deadlock, stuck),
    (:stops_only_when("p"), stuck.filter(id => not p[id])),
    (:invariant("not p"), ids.filter(id => p[id])),
  ]

  for (property, bad) in questions {
    nearest = bad.filter_map(id => reached.get(id)).min()
    verdict = @compare(model, property, bound, not bad.is_empty(), nearest is not none)
    if verdict is :violated(run) {
      expect run.path.size == nearest and not steps_from_outside(space, bound.outside, run)
    } else {
      expect (verdict is :cut_short) == bound.outside.any(id => reached.has(id))
      exact = check(model, property, reached.size, false, bound.within)
      expect exact.verdict == verdict and exact.states == reached.size
    }
  }
}

fn Tally.compare_temporal<State: Key + Copy + Owned>(
  edit self,
  model: Model<State>,
  space: Space<State>,
  bound: Bound,
  edit rng: Rng,
) {
  formula = random_liveness(edit rng)
  levels: List<List<Assumption>> = [[], [:weak(:each_machine)], random_assumptions(edit rng, model)]
  for level in levels {
    duties = reference.duties(model, level)
    has_fault = not reference.is_true_of_runs(model, space, formula, duties)
    should_find = not reference.is_true_of_runs(model, space, formula, duties, bound.outside)
    property = Property.temporal(formula.written(), :assuming(level))
    if @compare(model, property, bound, has_fault, should_find) is :violated(run) {
      expect not steps_from_outside(space, bound.outside, run)
    }
  }
}

// The formula's propositions come from another model, so that the property doesn't watch them.
fn Tally.compare_all<State: Key + Copy + Owned>(
  edit self,
  take model: Model<State>,
  other: Model<State>,
  edit rng: Rng,
) {
  (r, s) = (other.propositions["p"], other.propositions["q"])
  model.propositions["r"] = r
  model.propositions["s"] = s
  space = reference.explore(model)
  uses_s = rng.chance(0.5)
  bound = Bound {
    within: if uses_s { "r implies s" } else { "not r" },
    outside: List.filled_by(space.states.size, id => id).filter(id => {
      r.holds(space.states[id]) and not (uses_s and s.holds(space.states[id]))
    }),
  }

  @compare_safety(model, space, bound)
  @compare_temporal(model, space, bound, edit rng)
}

test "verdicts within a formula agree with the reference on tangles" {
  set_time_limit(120s)
  var tally = Tally {}
  for seed in 0..3000 {
    var rng = random.new(seed)
    (model, other) = (random_tangle(edit rng), random_tangle(edit rng))
    tally.compare_all(model, other, edit rng)
  }

  expect tally.held > 1000 and tally.violated > 1000 and tally.hid_a_fault > 1000
}

// Relaying systems are reduced less often, so it takes more of them to cover as much.
test "they agree on systems of machines, with reduction on and off" {
  set_time_limit(120s)
  var tally = Tally {}
  (style, count) = each((Style.simple, 1500), (Style.relaying, 2500), (Style.selecting, 2500))
  for seed in 0..count {
    var rng = random.new(seed)
    (model, other) = (worlds.random_model(edit rng, style), worlds.random_model(edit rng, style))
    tally.compare_all(model, other, edit rng)
  }

  expect tally.held > 500 and tally.violated > 500 and tally.hid_a_fault > 500
  expect tally.reduced > 200
}
