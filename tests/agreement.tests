// Compares the package with the reference checker, on random systems, with reduction on and off.
import interleave { Assumption, Condition, Fairness, Footprint, Model, Property, check }
import random { Rng }
import ./reference
import ./worlds { Style, World }

// What a batch of comparisons covered.
data Tally { held: Int = 0, violated: Int = 0, needed_fairness: Int = 0, reduced: Int = 0 }

fn Tally.compare(edit self, model: Model<World>, property: Property, should_hold: Bool) {
  sizes = [false, true].map(reduce => {
    report = check(model, property, 1_000_000, reduce)
    expect if should_hold { report.verdict is :holds } else { report.verdict is :violated(_) }

    // A tight budget may leave the question open, but can't change the answer.
    budget = report.states / 2
    tight = check(model, property, budget, reduce)
    expect tight.states <= budget
    expect tight.verdict is :out_of_budget or (tight.verdict is :violated(_) and not should_hold)
    report.states
  })

  if should_hold { @held += 1 } else { @violated += 1 }
  if should_hold and sizes[1] < sizes[0] { @reduced += 1 }
}

fn Tally.compare_safety(edit self, model: Model<World>) {
  space = reference.explore(model)
  p = space.states.map(world => model.propositions["p"].holds(world))
  q = space.states.map(world => model.propositions["q"].holds(world))
  ids = List.filled_by(space.states.size, id => id)
  stuck = ids.filter(id => space.moves[id].is_empty())

  distances = space.distances()
  questions: List<(Property, List<Int>)> = [
    (:no_deadlock, stuck),
    (:stops_only_when("p"), stuck.filter(id => not p[id])),
    (:invariant("not p"), ids.filter(id => p[id])),
    (:invariant("p implies q"), ids.filter(id => p[id] and not q[id])),
  ]

  for (property, bad) in questions {
    @compare(model, property, bad.is_empty())

    // Replay would accept a path that went on past its bad state.
    if check(model, property, 1_000_000).verdict is :violated(run) {
      end = run.path.last()?.state else run.start
      expect bad.any(id => space.states[id] == end)
    }

    // Without reduction, a search needs no more room than the states take, and its path is a
    // shortest one.
    report = check(model, property, space.states.size, reduce: false)
    if bad.map(id => distances[id]).min() is some(nearest) {
      expect report.verdict is :violated(run) and run.path.size == nearest
    } else {
      expect report.verdict is :holds and report.states == space.states.size
    }
  }
}

fn Tally.compare_temporal(edit self, model: Model<World>, edit rng: Rng) {
  space = reference.explore(model)
  formula = worlds.random_formula(edit rng, 1 + rng.below(4))
  one = "m{rng.below(3)}"
  two = ["m0", "m1", "m2"].filter(machine => machine != one).map(machine => "{machine}")
  levels: List<(Fairness, List<Text>)> = [
    (:unfair, []),
    (:weak_for([one]), [one]),
    (:weak_for(two), two),
    (:weak, ["m0", "m1", "m2"]),
  ]

  answers = levels.map(((fairness, machines)) => {
    duties = reference.duties(model, machines.map(name => Assumption.weak(:machine(name))))
    should_hold = reference.is_true_of_runs(model, space, formula, duties)
    property = Property.temporal(formula.written(), fairness)
    @compare(model, property, should_hold)

    // Replay shares the parser and the list of machines with the search, and the reference doesn't.
    if check(model, property, 1_000_000).verdict is :violated(run) {
      expect not reference.is_true_of_runs(model, reference.space_of(run), formula, [])
      expect not duties.any(duty => reference.neglects(space, run, duty))
    }

    should_hold
  })

  if answers[0] != answers[3] { @needed_fairness += 1 }
}

// Relaying systems are reduced less often, so it takes more of them to cover as much.
test "safety verdicts agree with the reference" {
  set_time_limit(120s)
  var tally = Tally {}
  (style, count) = each((Style.simple, 3000), (Style.relaying, 6000), (Style.selecting, 6000))
  for seed in 0..count {
    var rng = random.new(seed)
    tally.compare_safety(worlds.random_model(edit rng, style))
  }

  expect tally.held > 2000 and tally.violated > 2000 and tally.reduced > 2000
}

test "temporal verdicts agree with the reference" {
  set_time_limit(120s)
  var tally = Tally {}
  style = each(Style.all)
  for seed in 0..4000 {
    var rng = random.new(seed)
    tally.compare_temporal(worlds.random_model(edit rng, style), edit rng)
  }

  expect tally.held > 2000 and tally.violated > 2000

  // Relaying systems soon wait on a full or an empty channel, so fewer of them loop at all.
  (least_needing_fairness, least_reduced) = if style is :simple { (100, 200) } else { (40, 100) }
  expect tally.needed_fairness > least_needing_fairness and tally.reduced > least_reduced
}

// Many random formulas are settled by the first state. These need the whole graph.
test "common temporal properties keep their verdicts under reduction" {
  set_time_limit(120s)
  texts = [
    "always not p",
    "eventually p",
    "always eventually p",
    "eventually always p",
    "always (p implies eventually q)",
    "always (p implies p until q)",
    "always eventually p implies always eventually q",
  ]

  var tally = Tally {}
  style = each(Style.all)
  for seed in 0..1500 {
    var rng = random.new(seed)
    model = worlds.random_model(edit rng, style)
    for text in texts {
      property = Property.temporal(text, :unfair)
      tally.compare(
        model,
        property,
        check(model, property, 1_000_000, reduce: false).verdict is :holds,
      )
    }
  }

  expect tally.reduced > 500 and tally.violated > 2000
}

test "they agree on systems with over a hundred transitions, variables and propositions" {
  set_time_limit(120s)
  var tally = Tally {}
  (style, count) = each((Style.simple, 60), (Style.relaying, 100), (Style.selecting, 100))
  for seed in 0..count {
    var rng = random.new(seed)
    var model = worlds.random_model(edit rng, style)
    worlds.crowd(edit rng, edit model)
    tally.compare_safety(model)
    tally.compare_temporal(model, edit rng)
  }

  expect tally.held > 100 and tally.violated > 100 and tally.reduced > 25
}

// A search can run out anywhere: in its states, its pairs or its automaton.
test "each budget leaves the question open or gives the answer, and one more never loses it" {
  set_time_limit(120s)
  (style, reduce) = (each(Style.all), each(false, true))
  for seed in 0..100 {
    var rng = random.new(seed)
    model = worlds.random_model(edit rng, style)
    text = worlds.random_formula(edit rng, 3).written()
    properties: List<Property> = [
      :no_deadlock,
      :invariant("not p"),
      :temporal(text, :unfair),
      :temporal(text, :weak),
    ]
    for property in properties {
      should_hold = check(model, property, 1_000_000, reduce).verdict is :holds
      var is_answered = false
      for budget in 0..40 {
        report = check(model, property, budget, reduce)
        expect report.states <= budget
        if report.verdict is not :out_of_budget { is_answered = true }
        if is_answered {
          expect if should_hold { report.verdict is :holds } else { report.verdict is :violated(_) }
        }
      }
    }
  }
}

fn is_same(world: World, other: World) -> Bool { world == other }

// A random proposition seldom tells who won a race, so this asks about each ending by itself.
test "reduction misses no state that a system can stop in" {
  set_time_limit(120s)
  style = each(Style.all)
  for seed in 0..2000 {
    var rng = random.new(seed)
    var model = worlds.random_model(edit rng, style)
    space = reference.explore(model)
    for id, world in space.states {
      if not space.moves[id].is_empty() { continue }
      model.propositions["there"] = Condition { holds: is_same(_, world) }
      expect check(model, :stops_only_when("not there"), 1_000_000).verdict is :violated(_)
    }
  }
}

// Lists under `writes` all the channels of each transition that receives from several.
fn with_selects_writing(take model: Model<World>) -> Model<World> {
  for edit transition in model.transitions {
    own = transition.touches else continue
    if Set.of(own.receives).size < 2 { continue }
    transition.touches = Footprint {
      reads: own.reads,
      writes: own.writes + own.sends + own.receives,
    }
  }

  model
}

test "receiving from several channels gives the same report as writing them all" {
  set_time_limit(120s)
  properties: List<Property> = [
    :no_deadlock,
    :stops_only_when("p"),
    :invariant("p implies q"),
    :temporal("always eventually p", :unfair),
  ]

  (style, budget) = (each(Style.relaying, :selecting), each(10, 1_000_000))
  for seed in 0..1000 {
    var rng = random.new(seed)
    model = worlds.random_model(edit rng, style)
    plain = with_selects_writing(model)
    for property in properties {
      expect check(model, property, budget) == check(plain, property, budget)
    }
  }
}

test "they agree from any seed" (seed: Int, style: Style) {
  var tally = Tally {}, rng = random.new(seed)
  model = worlds.random_model(edit rng, style)
  tally.compare_safety(model)
  tally.compare_temporal(model, edit rng)
}
