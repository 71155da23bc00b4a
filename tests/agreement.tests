// Compares the package with the reference checker, on random systems, with reduction on and off.
import interleave { Assumption, Condition, Fairness, Footprint, Model, Property, check }
import random { Rng }
import ./comparison { Tally, Truth }
import ./reference
import ./worlds { Style, World }

// Asks about a random formula under each kind of weak fairness. Returns whether that mattered.
fn compare_fairness(edit tally: Tally, model: Model<World>, edit rng: Rng) -> Bool {
  space = reference.explore(model)
  formula = worlds.random_formula(edit rng, 1 + rng.below(4))
  one = "m{rng.below(3)}"
  two = ["m0", "m1", "m2"].filter(machine => machine != one).map(machine => "{machine}")
  levels: List<(Fairness, List<Text>)> = [
    (:unfair, []),
    (:weak_for([one]), [one]),
    (:weak_for(two), two),
    (:weak, ["m0", "m1", "m2"]),
  ]

  answers = levels.map(((fairness, machines)) => {
    duties = reference.duties(model, machines.map(name => Assumption.weak(:machine(name))))
    tally.compare_temporal(model, space, formula, fairness, duties).full.verdict is :holds
  })

  answers[0] != answers[3]
}

// Relaying systems are reduced less often, so it takes more of them to cover as much.
test "safety verdicts agree with the reference" {
  set_time_limit(120s)
  var tally = Tally {}
  (style, count) = each((Style.simple, 3000), (Style.relaying, 6000), (Style.selecting, 6000))
  for seed in 0..count {
    var rng = random.new(seed)
    model = worlds.random_model(edit rng, style)
    tally.compare_safety(model, reference.explore(model))
  }

  expect tally.held > 2000 and tally.violated > 2000 and tally.reduced > 2000
}

test "temporal verdicts agree with the reference" {
  set_time_limit(120s)
  var tally = Tally {}, needed_fairness = 0
  style = each(Style.all)
  for seed in 0..4000 {
    var rng = random.new(seed)
    model = worlds.random_model(edit rng, style)
    needed_fairness += Int(compare_fairness(edit tally, model, edit rng))
  }

  expect tally.held > 2000 and tally.violated > 2000

  // Relaying systems soon wait on a full or an empty channel, so fewer of them loop at all.
  (least_needing_fairness, least_reduced) = if style is :simple { (100, 200) } else { (40, 100) }
  expect needed_fairness > least_needing_fairness and tally.reduced > least_reduced
}

// Many random formulas are settled by the first state. These need the whole graph.
test "common temporal properties keep their verdicts under reduction" {
  set_time_limit(120s)
  texts = [
    "always not p",
    "eventually p",
    "always eventually p",
    "eventually always p",
    "always (p implies eventually q)",
    "always (p implies p until q)",
    "always eventually p implies always eventually q",
  ]

  var tally = Tally {}
  style = each(Style.all)
  for seed in 0..1500 {
    var rng = random.new(seed)
    model = worlds.random_model(edit rng, style)
    for text in texts {
      property = Property.temporal(text, :unfair)
      has_fault = check(model, property, 1_000_000, reduce: false).verdict is not :holds
      _ = tally.compare(model, property, Truth { has_fault, should_find: has_fault })
    }
  }

  expect tally.reduced > 500 and tally.violated > 2000
}

test "they agree on systems with over a hundred transitions, variables and propositions" {
  set_time_limit(120s)
  var tally = Tally {}
  (style, count) = each((Style.simple, 60), (Style.relaying, 100), (Style.selecting, 100))
  for seed in 0..count {
    var rng = random.new(seed)
    var model = worlds.random_model(edit rng, style)
    worlds.crowd(edit rng, edit model)
    tally.compare_safety(model, reference.explore(model))
    _ = compare_fairness(edit tally, model, edit rng)
  }

  expect tally.held > 100 and tally.violated > 100 and tally.reduced > 25
}

// A search can run out anywhere: in its states, its pairs or its automaton.
test "each budget leaves the question open or gives the answer, and one more never loses it" {
  set_time_limit(120s)
  (style, reduce) = (each(Style.all), each(false, true))
  for seed in 0..100 {
    var rng = random.new(seed)
    model = worlds.random_model(edit rng, style)
    text = worlds.random_formula(edit rng, 3).written()
    properties: List<Property> = [
      :no_deadlock,
      :invariant("not p"),
      :temporal(text, :unfair),
      :temporal(text, :weak),
    ]
    for property in properties {
      should_hold = check(model, property, 1_000_000, reduce).verdict is :holds
      var is_answered = false
      for budget in 0..40 {
        report = check(model, property, budget, reduce)
        expect report.states <= budget
        if report.verdict is not :out_of_budget { is_answered = true }
        if is_answered {
          expect if should_hold { report.verdict is :holds } else { report.verdict is :violated(_) }
        }
      }
    }
  }
}

fn is_same(world: World, other: World) -> Bool { world == other }

// A random proposition seldom tells who won a race, so this asks about each ending by itself.
test "reduction misses no state that a system can stop in" {
  set_time_limit(120s)
  style = each(Style.all)
  for seed in 0..2000 {
    var rng = random.new(seed)
    var model = worlds.random_model(edit rng, style)
    space = reference.explore(model)
    for id, world in space.states {
      if not space.moves[id].is_empty() { continue }
      model.propositions["there"] = Condition { holds: is_same(_, world) }
      expect check(model, :stops_only_when("not there"), 1_000_000).verdict is :violated(_)
    }
  }
}

// Lists under `writes` all the channels of each transition that receives from several.
fn with_selects_writing(take model: Model<World>) -> Model<World> {
  for edit transition in model.transitions {
    own = transition.touches else continue
    if Set.of(own.receives).size < 2 { continue }
    transition.touches = Footprint {
      reads: own.reads,
      writes: own.writes + own.sends + own.receives,
    }
  }

  model
}

test "receiving from several channels gives the same report as writing them all" {
  set_time_limit(120s)
  properties: List<Property> = [
    :no_deadlock,
    :stops_only_when("p"),
    :invariant("p implies q"),
    :temporal("always eventually p", :unfair),
  ]

  (style, budget) = (each(Style.relaying, :selecting), each(10, 1_000_000))
  for seed in 0..1000 {
    var rng = random.new(seed)
    model = worlds.random_model(edit rng, style)
    plain = with_selects_writing(model)
    for property in properties {
      expect check(model, property, budget) == check(plain, property, budget)
    }
  }
}

test "they agree from any seed" (seed: Int, style: Style) {
  var tally = Tally {}, rng = random.new(seed)
  model = worlds.random_model(edit rng, style)
  tally.compare_safety(model, reference.explore(model))
  _ = compare_fairness(edit tally, model, edit rng)
}
