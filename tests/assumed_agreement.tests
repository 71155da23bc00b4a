// Compares checking and replay with the reference checker, under random assumptions.
import interleave { Assumption, Model, Property, Transition, check, replay }
import random { Rng }
import ./comparison { Tally }
import ./counters { jump_any }
import ./reference
import ./worlds { Style, random_assumptions, random_liveness, random_tangle }

// How often the assumptions mattered in a batch of comparisons, and what replay made of them.
data Effects {
  violated: Int = 0,
  needed_weak: Int = 0,
  needed_strong: Int = 0,
  accepted: Int = 0,
  refused: Int = 0,
}

fn Effects.try_assumptions<State: Key + Copy + Owned>(
  edit self,
  model: Model<State>,
  edit rng: Rng,
) {
  space = reference.explore(model)
  formula = random_liveness(edit rng)
  assumptions = random_assumptions(edit rng, model)
  weakened = assumptions.map(assumption => match assumption {
    :weak(who) | :strong(who) => Assumption.weak(who)
  })

  levels: List<List<Assumption>> = [[], weakened, assumptions]
  var tally = Tally {}
  answers = levels.map(level => {
    duties = reference.duties(model, level)
    report = tally.compare_temporal(model, space, formula, :assuming(level), duties).reduced

    // A temporal search stops at once if it runs out, so any budget that's enough gives one report.
    property = Property.temporal(formula.written(), :assuming(level))
    budget = rng.below(2 * report.states + 1)
    tight = check(model, property, budget)
    expect tight.states <= budget and (tight.verdict is :out_of_budget or tight == report)

    if report.verdict is :violated(run) {
      // The run may or may not keep the full assumptions.
      stronger = Property.temporal(formula.written(), :assuming(assumptions))
      all_duties = reference.duties(model, assumptions)
      if all_duties.first_where(duty => reference.neglects(space, run, duty)) is some(first) {
        expect replay(model, stronger, run) fails :neglects(first.assumption)
        @refused += 1
      } else {
        expect replay(model, stronger, run) succeeds
        @accepted += 1
      }
    }

    report.verdict is :holds
  })

  @violated += Int(not answers[2])
  @needed_weak += Int(answers[1] and not answers[0])
  @needed_strong += Int(answers[2] and not answers[1])
}

test "verdicts and flaws agree with the reference on tangles" {
  set_time_limit(120s)
  var effects = Effects {}
  for seed in 0..10_000 {
    var rng = random.new(seed)
    effects.try_assumptions(random_tangle(edit rng), edit rng)
  }

  expect effects.violated > 4000 and effects.needed_weak > 500 and effects.needed_strong > 200
  expect effects.accepted > 10_000 and effects.refused > 3000
}

test "they agree on systems of machines" {
  set_time_limit(120s)
  var effects = Effects {}
  style = each(Style.all)
  for seed in 0..1000 {
    var rng = random.new(seed)
    effects.try_assumptions(worlds.random_model(edit rng, style), edit rng)
  }

  expect effects.violated > 300 and effects.needed_weak > 5 and effects.refused > 30
}

// These groups never move, and put the others in later words of a bit set.
test "assumptions about transitions that are never enabled change no report" {
  set_time_limit(120s)
  for seed in 0..300 {
    var rng = random.new(seed)
    var model = random_tangle(edit rng)
    text = random_liveness(edit rng).written()
    assumptions = random_assumptions(edit rng, model) + [Assumption.strong(:machine("m0"))]
    report = check(model, :temporal(text, :assuming(assumptions)), 1_000_000)

    var crowded = copy assumptions
    for index in 0..140 {
      model.transitions.push(Transition {
        machine: "idle{index}",
        name: "never",
        next: jump_any(_, []),
      })

      crowded.insert(0, :strong(:machine("idle{index}")))
    }

    expect check(model, :temporal(text, :assuming(crowded)), 1_000_000) == report
  }
}

test "they agree from any seed" (seed: Int) {
  var effects = Effects {}, rng = random.new(seed)
  effects.try_assumptions(random_tangle(edit rng), edit rng)
}
