// Compares checking and replay with the reference checker, under random assumptions.
import interleave { Assumption, Model, Property, Transition, check, replay }
import random { Rng }
import ./counters { jump_any }
import ./reference
import ./worlds { Style, random_assumptions, random_liveness, random_tangle }

// What a batch of comparisons covered.
data Tally {
  violated: Int = 0,
  needed_weak: Int = 0,
  needed_strong: Int = 0,
  accepted: Int = 0,
  refused: Int = 0,
}

fn Tally.compare<State: Key + Copy + Owned>(edit self, model: Model<State>, edit rng: Rng) {
  space = reference.explore(model)
  formula = random_liveness(edit rng)
  assumptions = random_assumptions(edit rng, model)
  weakened = assumptions.map(assumption => match assumption {
    :weak(who) | :strong(who) => Assumption.weak(who)
  })

  levels: List<List<Assumption>> = [[], weakened, assumptions]
  answers = levels.map(level => {
    duties = reference.duties(model, level)
    should_hold = reference.is_true_of_runs(model, space, formula, duties)
    property = Property.temporal(formula.written(), :assuming(level))
    report = check(model, property, 1_000_000)
    expect if should_hold { report.verdict is :holds } else { report.verdict is :violated(_) }

    // A tight budget may leave the question open, but can't change the answer.
    budget = rng.below(2 * report.states + 1)
    tight = check(model, property, budget)
    expect tight.states <= budget and (tight.verdict is :out_of_budget or tight == report)

    if report.verdict is :violated(run) {
      expect not reference.is_true_of_runs(model, reference.space_of(run), formula, [])
      expect not duties.any(duty => reference.neglects(space, run, duty))

      // The run may or may not keep the full assumptions.
      stronger = Property.temporal(formula.written(), :assuming(assumptions))
      all_duties = reference.duties(model, assumptions)
      if all_duties.first_where(duty => reference.neglects(space, run, duty)) is some(first) {
        expect replay(model, stronger, run) fails :neglects(first.assumption)
        @refused += 1
      } else {
        expect replay(model, stronger, run) succeeds
        @accepted += 1
      }
    }

    should_hold
  })

  @violated += Int(not answers[2])
  @needed_weak += Int(answers[1] and not answers[0])
  @needed_strong += Int(answers[2] and not answers[1])
}

test "verdicts and flaws agree with the reference on tangles" {
  set_time_limit(120s)
  var tally = Tally {}
  for seed in 0..10_000 {
    var rng = random.new(seed)
    tally.compare(random_tangle(edit rng), edit rng)
  }

  expect tally.violated > 4000 and tally.needed_weak > 500 and tally.needed_strong > 200
  expect tally.accepted > 10_000 and tally.refused > 3000
}

test "they agree on systems of machines" {
  set_time_limit(120s)
  var tally = Tally {}
  style = each(Style.all)
  for seed in 0..1000 {
    var rng = random.new(seed)
    tally.compare(worlds.random_model(edit rng, style), edit rng)
  }

  expect tally.violated > 300 and tally.needed_weak > 5 and tally.refused > 30
}

// These groups never move, and put the others in later words of a bit set.
test "assumptions about transitions that are never enabled change no report" {
  set_time_limit(120s)
  for seed in 0..300 {
    var rng = random.new(seed)
    var model = random_tangle(edit rng)
    text = random_liveness(edit rng).written()
    assumptions = random_assumptions(edit rng, model) + [Assumption.strong(:machine("m0"))]
    report = check(model, :temporal(text, :assuming(assumptions)), 1_000_000)

    var crowded = copy assumptions
    for index in 0..140 {
      model.transitions.push(Transition {
        machine: "idle{index}",
        name: "never",
        next: jump_any(_, []),
      })

      crowded.insert(0, :strong(:machine("idle{index}")))
    }

    expect check(model, :temporal(text, :assuming(crowded)), 1_000_000) == report
  }
}

test "they agree from any seed" (seed: Int) {
  var tally = Tally {}, rng = random.new(seed)
  tally.compare(random_tangle(edit rng), edit rng)
}
